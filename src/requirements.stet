// A call's conditions in the terms that staff wrote them, and their translation into tests on
// ranges of numbers.
import time
import ./eligibility { Criteria, Measure }
import ./facts { Kind }
import ./logic { Condition, Range, Test }
import ./names { Name }
import ./rejection

// A symbol comes before any other that it begins with.
pub table Comparison | symbol: Str {
  at_most            | "<="
  at_least           | ">="
  below              | "<"
  above              | ">"
  equal              | "="
  unequal            | "!="
}

pub table Unit | in_months: Int {
  years        | 12
  months       | 1
}

// Such as `papers >= 3`. The date `none` can only be compared with `=` or `!=`.
pub data FactTest { fact: Name, kind: Kind, comparison: Comparison, value: Int }
  where kind is not :date or value < facts.no_date or comparison is :equal | :unequal

// Such as `years since doctorate less breaks <= 7`.
pub data TimeLimit {
  unit: Unit,
  fact: Name,
  deducts_breaks: Bool,
  comparison: Comparison,
  count: Size,
}

// A value or a choice is a number, as an answer is.
pub type Requirement =
  | anyone
  | compare(FactTest)
  | one_of(fact: Name, kind: Kind, choices: List<Int>)
  | time_since(TimeLimit)
  | opposite(Requirement)
  | both(Requirement, Requirement)
  | either(Requirement, Requirement)

// ## Translating

pub fn translate(requirement: Requirement, deadline: time.Date) -> Criteria {
  var measures = List<Measure>()
  condition = to_condition(requirement, deadline, edit measures)
  Criteria { deadline: deadline.day_number(), measures, condition }
}

fn to_condition(
  requirement: Requirement,
  deadline: time.Date,
  edit measures: List<Measure>,
) -> Condition {
  match requirement {
    :anyone => :settled(true)
    :compare(FactTest { fact, kind, comparison, value }) => {
      // `none` is neither before nor after a date.
      is_real_date = kind is :date and comparison is not (:equal | :unequal)
      accepted =
        comparison.select(value, if is_real_date { facts.real_days } else { kind.answers() })
      add_test(:answer(fact, kind.answers()), accepted, edit measures)
    }
    :one_of(fact, kind, choices) =>
      add_test(:answer(fact, kind.answers()), runs_of(choices), edit measures)
    :time_since(limit) => add_test(limit.measure(), limit.accepted(deadline), edit measures)
    :opposite(inner) => :opposite(to_condition(inner, deadline, edit measures))
    :both(left, right) => {
      first = to_condition(left, deadline, edit measures)
      :both(first, to_condition(right, deadline, edit measures))
    }
    :either(left, right) => {
      first = to_condition(left, deadline, edit measures)
      :either(first, to_condition(right, deadline, edit measures))
    }
  }
}

fn add_test(
  measure: Measure,
  take accepted: List<Range>,
  edit measures: List<Measure>,
) -> Condition {
  measures.push_unique(measure)
  position = measures.find(measure) else panic("it has just been added")
  :check(Test { measure: position, accepted })
}

// The values in `all` that compare with `value` in this way.
fn Comparison.select(self, value: Int, all: Range) -> List<Range> {
  match self {
    :at_most => [Range { ..all, high: value }]
    :at_least => [Range { ..all, low: value }]
    :below => [Range { ..all, high: value - 1 }]
    :above => [Range { ..all, low: value + 1 }]
    :equal => [Range { low: value, high: value }]
    :unequal => [Range { ..all, high: value - 1 }, Range { ..all, low: value + 1 }]
  }
}

// Joins neighboring choices into one range.
fn runs_of(choices: [Int]) -> List<Range> {
  var ranges = List<Range>()
  for choice in choices.sorted() {
    if edit ranges.last() is some(last) and choice <= last.high + 1 {
      last.high = choice
    } else {
      ranges.push(Range { low: choice, high: choice })
    }
  }

  ranges
}

fn TimeLimit.measure(self) -> Measure {
  if @deducts_breaks { :days_since_less_breaks(@fact) } else { :answer(@fact, Kind.date.answers()) }
}

// The limit becomes a number of days, by counting back from the deadline on the calendar.
fn TimeLimit.accepted(self, deadline: time.Date) -> List<Range> {
  cutoff = deadline.plus_months(-@count * @unit.in_months)
    else fail rejection.invalid("that's before the year 0")

  // No time has passed since a date that's after the deadline, so it fails every comparison.
  last_day = deadline.day_number()
  any_time = Range { low: 0, high: last_day - facts.real_days.low }
  days = @comparison.select(time.days_between(cutoff, deadline), any_time)
  if @deducts_breaks { return days }

  days.map(range => Range { low: last_day - range.high, high: last_day - range.low })
}
