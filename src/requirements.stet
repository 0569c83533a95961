// A call's conditions in the terms that staff wrote them, and their translation into tests on
// ranges of numbers.
part proofs/requirements

import time
import ./breaks { Break }
import ./deductions { Rule }
import ./eligibility { Criteria, Measure }
import ./facts { Kind }
import ./logic { Condition, is_among, Range, Test }
import ./names { Name }
import ./profiles { Profile }
import ./rejection
import ./times

// A symbol comes before any other that it begins with.
pub table Comparison | symbol: Str {
  at_most            | "<="
  at_least           | ">="
  below              | "<"
  above              | ">"
  equal              | "="
  unequal            | "!="
}

pub table Unit | in_months: Int {
  years        | 12
  months       | 1
}

// Such as `papers >= 3`. The date `none` can only be compared with `=` or `!=`.
pub data FactTest { fact: Name, kind: Kind, comparison: Comparison, value: Int }
  where not kind.is_date() or value < facts.no_date or comparison is :equal | :unequal

// Such as `years since doctorate less breaks <= 7`.
pub data TimeLimit {
  unit: Unit,
  fact: Name,
  deducts_breaks: Bool,
  comparison: Comparison,
  count: Size,
}

// A value or a choice is a number, as an answer is.
pub type Requirement =
  | anyone
  | compare(FactTest)
  | one_of(fact: Name, kind: Kind, choices: List<Int>)
  | time_since(TimeLimit)
  | opposite(Requirement)
  | both(Requirement, Requirement)
  | either(Requirement, Requirement)

// ## What a requirement means

// Whether someone meets the requirement at the deadline, given the whole truth about them.
pub spec fn meets(
  truth: Profile,
  requirement: Requirement,
  rule: Rule,
  deadline: time.Date,
) -> Bool {
  match requirement {
    :anyone => true
    :compare(test) =>
      truth.answers.get(test.fact) is some(answer) and passes(answer, test, deadline)
    :one_of(fact, _, choices) => truth.answers.get(fact) is some(answer) and choices.has(answer)
    :time_since(limit) => truth.answers.get(limit.fact) is some(date)
      and keeps_to(limit, date, truth.breaks else [], rule, deadline)
    :opposite(inner) => not meets(truth, inner, rule, deadline)
    :both(left, right) => meets(truth, left, rule, deadline) and meets(truth, right, rule, deadline)
    :either(left, right) =>
      meets(truth, left, rule, deadline) or meets(truth, right, rule, deadline)
  }
}

spec fn passes(answer: Int, test: FactTest, deadline: time.Date) -> Bool {
  is_yet_to_happen = test.kind is :event and answer > time.epoch_day(deadline)
  counted = if is_yet_to_happen { facts.no_date } else { answer }
  has_no_date = test.kind is :date | :event and counted == facts.no_date
  if has_no_date and test.comparison is not (:equal | :unequal) { return false }
  compares(counted, test.comparison, test.value)
}

// The date moves forward by the days deducted. The later it then is, the less time has passed.
spec fn keeps_to(
  limit: TimeLimit,
  date: Int,
  taken: [Break],
  rule: Rule,
  deadline: time.Date,
) -> Bool {
  if date == facts.no_date or date > time.epoch_day(deadline) { return false }
  days_away = deductions.days_deducted(rule, taken, date, time.epoch_day(deadline))
  moved = if limit.deducts_breaks { date + days_away } else { date }
  cutoff_of(limit, deadline) is some(cutoff)
    and compares(time.epoch_day(cutoff), limit.comparison, moved)
}

// The deadline's day of the month, that many years or months earlier, or that month's last day.
spec fn cutoff_of(limit: TimeLimit, deadline: time.Date) -> time.Date? {
  months_into_year = deadline.month - 1 - limit.count
  (year, month) = match limit.unit {
    :years => (deadline.year - limit.count, Int(deadline.month))
    :months => (deadline.year + months_into_year.floor_div(12), months_into_year.floor_mod(12) + 1)
  }

  if year < 0 { return none }
  time.Date { year, month, day: min(deadline.day, time.month_length(year, month)) }
}

spec fn compares(left: Int, comparison: Comparison, right: Int) -> Bool {
  match comparison {
    :at_most => left <= right
    :at_least => left >= right
    :below => left < right
    :above => left > right
    :equal => left == right
    :unequal => left != right
  }
}

// Whether each fact in the requirement has an answer of its kind.
pub spec fn answers_all(truth: Profile, requirement: Requirement) -> Bool {
  match requirement {
    :anyone => true
    :compare(FactTest { fact, kind, .. }) | :one_of(fact, kind, _) =>
      truth.answers.get(fact) is some(answer) and kind.allows(answer)
    :time_since(limit) => truth.answers.get(limit.fact) is some(date) and Kind.date.allows(date)
    :opposite(inner) => answers_all(truth, inner)
    :both(left, right) | :either(left, right) =>
      answers_all(truth, left) and answers_all(truth, right)
  }
}

// Nobody is excluded if the facts that they haven't given could meet what staff asked for, and
// nobody is called eligible if those could fail it.
pub proof fn verdict_follows_requirement(
  requirement: Requirement,
  rule: Rule,
  deadline: time.Date,
  profile: Profile,
  truth: Profile,
) {
  require answers_all(truth, requirement)
  require every fact, answer in profile.answers { truth.answers.get(fact) == answer }
  require truth.breaks is some(taken) and deductions.could_be(taken, profile.breaks)
  claim if translate(requirement, rule, deadline) returns criteria
      and eligibility.assess(criteria, profile) returns verdict {
    match verdict {
      :ineligible => not meets(truth, requirement, rule, deadline)
      :eligible => meets(truth, requirement, rule, deadline)
      :uncertain(_) => true
    }
  }
}

// ## Translating

pub fn translate(requirement: Requirement, rule: Rule, deadline: time.Date) -> Criteria {
  // The criteria pass just those who meet the requirement, and allow for every answer.
  claim if succeeds {
    every truth: Profile {
      if answers_all(truth, requirement) {
        eligibility.qualifies(truth, result) == meets(truth, requirement, rule, deadline)
          and has_possible_answers(truth, result.measures)
      }
    }
  }

  claim if succeeds {
    eligibility.is_well_formed(result)
      and result.deadline == deadline.day_number()
      and result.rule == rule
  }

  var measures = List<Measure>()
  condition = to_condition(requirement, deadline, edit measures)
  Criteria { deadline: deadline.day_number(), measures, condition, rule }
}

fn to_condition(
  requirement: Requirement,
  deadline: time.Date,
  edit measures: List<Measure>,
) -> Condition {
  claim (old measures).is_prefix_of(measures)
  claim if succeeds {
    every truth: Profile {
      every rule: Rule {
        every world: [Int] {
          if answers_all(truth, requirement)
              and is_true_of(world, measures, rule, deadline, truth) {
            logic.holds(result, world) == meets(truth, requirement, rule, deadline)
          }
        }
      }
    }
  }

  claim every truth: Profile {
    if answers_all(truth, requirement) and has_possible_answers(truth, old measures) {
      has_possible_answers(truth, measures)
    }
  }

  claim if can_be_answered(old measures) { can_be_answered(measures) }
  claim if eligibility.are_distinct(old measures) { eligibility.are_distinct(measures) }
  claim if succeeds {
    logic.is_well_formed(result) and logic.measures_needed(result) <= measures.size
  }

  match requirement {
    :anyone => :settled(true)
    :compare(test) =>
      add_test(:answer(test.fact, test.kind.answers()), test.accepted(deadline), edit measures)
    :one_of(fact, kind, choices) =>
      add_test(:answer(fact, kind.answers()), runs_of(choices), edit measures)
    :time_since(limit) => add_test(limit.measure(), limit.accepted(deadline), edit measures)
    :opposite(inner) => :opposite(to_condition(inner, deadline, edit measures))
    :both(left, right) => {
      first = to_condition(left, deadline, edit measures)
      :both(first, to_condition(right, deadline, edit measures))
    }
    :either(left, right) => {
      first = to_condition(left, deadline, edit measures)
      :either(first, to_condition(right, deadline, edit measures))
    }
  }
}

fn add_test(
  measure: Measure,
  take accepted: List<Range>,
  edit measures: List<Measure>,
) -> Condition {
  require if measure is :answer(_, possible) { possible.low <= possible.high }

  measures.push_unique(measure)
  position = measures.find(measure) else panic("it has just been added")
  :check(Test { measure: position, accepted })
}

fn FactTest.accepted(self, deadline: time.Date) -> List<Range> {
  claim every answer: Int {
    if @kind.allows(answer) { is_among(answer, result) == passes(answer, self, deadline) }
  }

  claim logic.are_apart(result)

  if not @kind.is_date() { return @comparison.select(@value, @kind.answers()) }

  // Every answer after these days counts as `none`, which is neither before nor after a date.
  last_day = if @kind is :event { deadline.day_number() } else { facts.real_days.high }
  days = Range { ..facts.real_days, high: last_day }
  match @comparison {
    :equal if @value == facts.no_date => [Range { low: last_day + 1, high: facts.no_date }]
    :unequal if @value == facts.no_date => [days]
    :unequal if @value > last_day => [@kind.answers()]
    :unequal => @comparison.select(@value, @kind.answers())
    else => @comparison.select(@value, days)
      .map(range => Range { ..range, high: min(range.high, last_day) })
  }
}

// The values in `all` that compare with `value` in this way.
fn Comparison.select(self, value: Int, all: Range) -> List<Range> {
  match self {
    :at_most => [Range { ..all, high: value }]
    :at_least => [Range { ..all, low: value }]
    :below => [Range { ..all, high: value - 1 }]
    :above => [Range { ..all, low: value + 1 }]
    :equal => [Range { low: value, high: value }]
    :unequal => [Range { ..all, high: value - 1 }, Range { ..all, low: value + 1 }]
  }
}

// Joins neighboring choices into one range.
fn runs_of(choices: [Int]) -> List<Range> {
  claim every value: Int { choices.has(value) == is_among(value, result) }
  claim logic.are_apart(result)

  sorted = choices.sorted()
  var ranges = List<Range>()
  for done, choice in sorted {
    invariant every value: Int { sorted[..done].has(value) == is_among(value, ranges) }
    invariant if ranges.last() is some(last) { done > 0 and last.high == sorted[done - 1] }
    invariant every range in ranges { range.low <= range.high }
    invariant every j in 0..ranges.size {
      every i in 0..j { ranges[i].high + 1 < ranges[j].low }
    }

    if edit ranges.last() is some(last) and choice <= last.high + 1 {
      last.high = choice
    } else {
      ranges.push(Range { low: choice, high: choice })
    }
  }

  ranges
}

fn TimeLimit.measure(self) -> Measure {
  if @deducts_breaks { :days_since_less_breaks(@fact) } else { :answer(@fact, Kind.date.answers()) }
}

// The limit becomes a number of days, by counting back from the deadline on the calendar.
fn TimeLimit.accepted(self, deadline: time.Date) -> List<Range> {
  claim if succeeds {
    every truth: Profile {
      every rule: Rule {
        if truth.answers.get(@fact) is some(date) and Kind.date.allows(date) {
          is_among(
            eligibility.true_value(@measure(), rule, time.epoch_day(deadline), truth),
            result,
          ) == keeps_to(self, date, truth.breaks else [], rule, deadline)
        }
      }
    }
  }

  claim if succeeds { logic.are_apart(result) }

  cutoff = deadline.plus_months(-@count * @unit.in_months)
    else fail rejection.invalid("that's before the year 0")
  prove cutoff_of(self, deadline) == cutoff
  proof time.epoch_day_is_monotonic(deadline, cutoff)

  // No time has passed since a date that's after the deadline, so it fails every comparison.
  last_day = deadline.day_number()
  days = @comparison.select(time.days_between(cutoff, deadline), times.any_time(last_day))
  if @deducts_breaks { return days }

  days.map(range => Range { low: last_day - range.high, high: last_day - range.low })
}
