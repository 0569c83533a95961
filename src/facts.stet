// The kinds of fact that staff can define, and the answers to them.
//
// Every answer is kept as a number: 0 or 1 for no or yes, a choice's position, or a date's day
// number. So one kind of test, whether a number is in a range, serves for all of them.
import time
import ./logic { Range }
import ./names { Name }
import ./rejection

const max_choices = 300  // enough for every country
const max_number = 1_000_000_000_000

// The first and last days that a date can have.
pub const real_days: Range = Range { low: -719_528, high: 2_932_896 }

// The answer `none` to a date, as from someone who has no doctorate. It's after every deadline.
pub const no_date = 2_932_897

// These have a meaning in conditions, so no fact can have one as its name.
const reserved_words: List<Text> = [
  "and", "anyone", "breaks", "in", "less", "months", "not", "or", "since", "years",
]

// An event is a date that counts as `none` for any call whose deadline is before it.
pub type Kind = flag | number | date | choice(List<Name>) | event

pub fn Kind.is_date(self) -> Bool { self is :date | :event }

pub data Fact { kind: Kind, question: Text }

pub fn Fact.describe(self, name: Str) -> Text { "{name} {@kind.describe()} {@question}" }

pub fn parse_name(text: Str) -> Name {
  if reserved_words.has(text) { fail rejection.invalid("'{text}' can't be a fact's name") }
  names.parse(text)
}

// Reads `flag`, `number`, `date`, `event` or `choice:a,b,c`.
pub fn Kind.parse(text: Str) -> Kind {
  match text.cut(':') {
    ("flag", none) => :flag
    ("number", none) => :number
    ("date", none) => :date
    ("event", none) => :event
    ("choice", some(list)) => {
      choices = names.parse_list(list)
      if not 2 <= choices.size <= max_choices {
        fail rejection.invalid("a fact has 2 to {max_choices} choices")
      }

      :choice(choices)
    }
    else => fail rejection.invalid("a fact's kind is flag, number, date, event or choice:a,b,c")
  }
}

pub fn Kind.describe(self) -> Text {
  match self {
    :flag => "flag"
    :number => "number"
    :date => "date"
    :event => "event"
    :choice(choices) => "choice:{names.join(choices)}"
  }
}

// Whether this number stands for an answer that someone could give.
pub spec fn Kind.allows(self, answer: Int) -> Bool {
  first_day = time.epoch_day(time.Date { year: 0, month: 1, day: 1 })
  last_day = time.epoch_day(time.Date { year: 9999, month: 12, day: 31 })
  match self {
    :flag => answer == 0 or answer == 1
    :number => 0 <= answer <= 1_000_000_000_000
    :date | :event => first_day <= answer <= last_day or answer == no_date
    :choice(choices) => 0 <= answer < choices.size
  }
}

spec fn Kind.is_spelled(self, answer: Int, text: Str) -> Bool {
  match self {
    :flag => (answer == 0 and text == "no") or (answer == 1 and text == "yes")
    :number => text.parse_digits(10) == answer
    :date | :event => (answer == no_date and text == "none")
      or (time.parsed_date(text) is some(date) and answer == time.epoch_day(date) < no_date)
    :choice(choices) => choices.get(answer) is some(choice) and choice == text
  }
}

// All the answers that can be given.
pub fn Kind.answers(self) -> Range {
  claim every answer: Int { (result.low <= answer <= result.high) == @allows(answer) }

  match self {
    :flag => Range { low: 0, high: 1 }
    :number => Range { low: 0, high: max_number }
    :date | :event => Range { low: real_days.low, high: no_date }
    :choice(choices) => Range { low: 0, high: choices.size - 1 }
  }
}

// Whether these are the answers to a fact with three or more choices. A saved call has only their
// range to tell that by. Two choices look like a flag, and have no order that could matter.
pub fn are_choices(answers: Range) -> Bool { answers.low == 0 and 2 <= answers.high < max_choices }

pub fn Kind.parse_answer(self, text: Str) -> Int {
  claim if succeeds { @answers().low <= result <= @answers().high }

  // It's the answer that was written, and no answer of this kind is refused.
  claim if succeeds { @is_spelled(result, text) }
  claim if fails {
    every answer: Int { not (@allows(answer) and @is_spelled(answer, text)) }
  }

  match self {
    :flag => match text {
      "no" => 0
      "yes" => 1
      else => fail rejection.invalid("expected yes or no")
    }
    :number => {
      if text.parse_digits(10) is some(number) and number <= max_number { return Int(number) }
      fail rejection.invalid("expected a whole number from 0 to {max_number}")
    }
    :date | :event => if text == "none" { no_date } else { parse_date(text).day_number() }
    :choice(choices) => choices.find_where(choice => choice == text)
      else fail rejection.invalid("expected one of {names.join(choices)}")
  }
}

pub fn Kind.describe_answer(self, answer: Int) -> Text {
  match self {
    :flag => if answer == 1 { "yes" } else { "no" }
    :number => "{answer}"
    :date | :event => if answer == no_date { "none" } else { "{time.Date.from_day_number(answer)}" }
    :choice(choices) => choices[answer]
  }
}

pub fn parse_date(text: Str) -> time.Date {
  time.Date.parse(text) else fail rejection.invalid("expected a real date, as YYYY-MM-DD")
}
