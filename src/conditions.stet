// Reads the conditions that staff write, such as
//
//     post in (postdoc, lecturer) and (clinical or years since doctorate less breaks <= 7)
import scan
import time
import ./eligibility { Criteria, Measure }
import ./facts { Kind }
import ./logic { Condition, Range, Test }
import ./names { Name }
import ./profiles { Profile }
import ./rejection { Rejection }

// These keep the work of assessing one researcher small.
const max_tests = 64
const max_cases = 1_024
const max_nesting = 32

const max_years = 150
const word_bytes = ascii_set("abcdefghijklmnopqrstuvwxyzABCDEFGHIJKLMNOPQRSTUVWXYZ0123456789-_.")

// Looks up a fact's kind by its name.
type Kinds = fn(Name) -> Kind fails Rejection

// A symbol comes before any other that it begins with.
table Comparison | symbol: Str {
  at_most        | "<="
  at_least       | ">="
  below          | "<"
  above          | ">"
  equal          | "="
  unequal        | "!="
}

type Parser {
  input: scan.Scanner,
  deadline: time.Date,
  measures: List<Measure> = [],
  tests: Int = 0,
}

pub fn parse(text: Str, deadline: time.Date, kind_of: Kinds) -> Criteria {
  var parser = Parser { input: scan.new(text), deadline }
  condition: Condition = if parser.eat("anyone") {
    :settled(true)
  } else {
    parser.group(kind_of, 0)
  }

  if parser.input.skip_to_token() is not none { fail parser.expected("'and', 'or' or the end") }

  criteria = Criteria { deadline: deadline.day_number(), measures: parser.measures, condition }
  if not logic.has_few_cases(condition, eligibility.bounds_for(criteria, Profile {}), max_cases) {
    fail rejection.invalid("the facts that are tested twice make over {max_cases} cases")
  }

  if eligibility.assess(criteria, Profile {}) is :ineligible {
    fail rejection.invalid("nobody could meet these conditions")
  }

  criteria
}

// ## And, or and not

// Neither `and` nor `or` binds tighter, since a wrong guess about that would exclude people unseen.
fn Parser.group(edit self, kind_of: Kinds, depth: Int) -> Condition {
  // allow(may-not-terminate): `term` refuses to go deeper than `max_nesting`.
  var condition = @term(kind_of, depth)
  if @eat("and") {
    condition = :both(condition, @term(kind_of, depth))
    while @eat("and") { condition = :both(condition, @term(kind_of, depth)) }
  } else {
    while @eat("or") { condition = :either(condition, @term(kind_of, depth)) }
  }

  if @eat("and") or @eat("or") {
    fail rejection.invalid("use parentheses to mix 'and' with 'or'")
  }

  condition
}

fn Parser.term(edit self, kind_of: Kinds, depth: Int) -> Condition {
  if depth > max_nesting {
    fail rejection.invalid("conditions can nest {max_nesting} deep at most")
  }

  if @eat("not") { return :opposite(@term(kind_of, depth + 1)) }
  if @input.eat_token("(") {
    inner = @group(kind_of, depth + 1)
    @expect_symbol(")")
    return inner
  }

  @tests += 1
  if @tests > max_tests {
    fail rejection.invalid("there can be {max_tests} tests at most")
  }

  if @eat("years") { return @time_since(kind_of, months_per_unit: 12) }
  if @eat("months") { return @time_since(kind_of, months_per_unit: 1) }

  fact = facts.parse_name(@word("a fact"))
  @fact_test(fact, kind_of(fact))
}

// ## Tests

fn Parser.fact_test(edit self, fact: Name, kind: Kind) -> Condition {
  measure = Measure.answer(fact, kind.answers())
  if kind is :choice(_) and @eat("in") { return @test(measure, @choices(kind)) }

  comparison = @comparison() else {
    if kind is not :flag { fail @expected("a comparison") }
    return @test(measure, [Range { low: 1, high: 1 }])
  }

  value = kind.parse_answer(@word("a value"))
  if comparison is :equal | :unequal {
    return @test(measure, comparison.select(value, kind.answers()))
  }

  match kind {
    :number => @test(measure, comparison.select(value, kind.answers()))
    :date if value != facts.no_date => @test(measure, comparison.select(value, facts.real_days))
    else => fail rejection.invalid("only numbers and real dates can be compared with < or >")
  }
}

// Reads `(a, b, c)`, and joins neighboring choices into one range.
fn Parser.choices(edit self, kind: Kind) -> List<Range> {
  @expect_symbol("(")
  var chosen: List<Int> = [kind.parse_answer(@word("a choice"))]
  while @input.eat_token(",") { chosen.push(kind.parse_answer(@word("a choice"))) }
  @expect_symbol(")")

  var ranges = List<Range>()
  for choice in chosen.sorted() {
    if edit ranges.last() is some(last) and choice <= last.high + 1 {
      last.high = choice
    } else {
      ranges.push(Range { low: choice, high: choice })
    }
  }

  ranges
}

// Reads `since doctorate less breaks <= 7`. The limit becomes a number of days, by counting back
// from the deadline on the calendar.
fn Parser.time_since(edit self, kind_of: Kinds, months_per_unit: Int) -> Condition {
  @expect_word("since")
  fact = facts.parse_name(@word("a fact"))
  if kind_of(fact) is not :date { fail rejection.invalid("{fact} isn't a date") }
  deducts_breaks = @eat("less")
  if deducts_breaks { @expect_word("breaks") }

  // "= 7" would be true for one day only, which is never what's meant.
  comparison = @comparison() else fail @expected("<, <=, > or >=")
  if comparison is :equal | :unequal {
    fail rejection.invalid("compare a time with <, <=, > or >=")
  }

  count = Kind.number.parse_answer(@word("a whole number"))
  months = count * months_per_unit
  if months > max_years * 12 {
    fail rejection.invalid("a time can be {max_years} years at most")
  }

  cutoff = @deadline.plus_months(-months) else fail rejection.invalid("that's before the year 0")

  // No time has passed since a date that's after the deadline, so it fails every comparison.
  deadline = @deadline.day_number()
  any_time = Range { low: 0, high: deadline - facts.real_days.low }
  days = comparison.select(time.days_between(cutoff, @deadline), any_time)
  if deducts_breaks { return @test(:days_since_less_breaks(fact), days) }

  dates = days.map(range => Range { low: deadline - range.high, high: deadline - range.low })
  @test(:answer(fact, Kind.date.answers()), dates)
}

// The values in `all` that compare with `value` in this way.
fn Comparison.select(self, value: Int, all: Range) -> List<Range> {
  match self {
    :at_most => [Range { ..all, high: value }]
    :at_least => [Range { ..all, low: value }]
    :below => [Range { ..all, high: value - 1 }]
    :above => [Range { ..all, low: value + 1 }]
    :equal => [Range { low: value, high: value }]
    :unequal => [Range { ..all, high: value - 1 }, Range { ..all, low: value + 1 }]
  }
}

fn Parser.test(edit self, measure: Measure, take accepted: List<Range>) -> Condition {
  @measures.push_unique(measure)
  position = @measures.find(measure) else panic("it has just been added")
  :check(Test { measure: position, accepted })
}

// ## Words and symbols

fn Parser.eat(edit self, keyword: Str) -> Bool { @input.eat_keyword(keyword, word_bytes) }

fn Parser.comparison(edit self) -> Comparison? {
  for comparison in Comparison.all {
    if @input.eat_token(comparison.symbol) { return comparison }
  }

  none
}

fn Parser.word(edit self, what: Str) -> Text {
  word = @input.eat_word(word_bytes)
  if word.is_empty() { fail @expected(what) }
  word
}

fn Parser.expect_word(edit self, keyword: Str) {
  if not @eat(keyword) { fail @expected("'{keyword}'") }
}

fn Parser.expect_symbol(edit self, symbol: Str) {
  if not @input.eat_token(symbol) { fail @expected("'{symbol}'") }
}

fn Parser.expected(self, what: Str) -> Rejection {
  rest = @input.rest.trim_start().first_bytes(30)
  rejection.invalid(
    if rest.is_empty() { "expected {what} at the end" } else { "expected {what} at '{rest}'" }
  )
}
