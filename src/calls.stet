// A funding call.
import time
import ./deductions
import ./eligibility { Criteria }
import ./names { Name }
import ./profiles { Profile }

// A call as staff wrote it.
pub data Posting { deadline: time.Date, topics: List<Name>, title: Text, conditions: Text }

// `serial` tells a call from an earlier one with the same name, which was withdrawn.
pub data Call { serial: Int, posting: Posting, criteria: Criteria }

// A call with one of the deadlines that it has had. Nothing else in its posting ever changes. Each
// feed keeps one for every open call, and a day number is smaller than a Date.
pub data Edition { serial: Int, deadline: time.DayNumber }

pub fn Call.edition(self) -> Edition {
  Edition { serial: @serial, deadline: @posting.deadline.day_number() }
}

pub fn Call.is_open(self, today: time.Date) -> Bool { today <= @posting.deadline }

pub fn Call.is_extension_of(self, earlier: Call) -> Bool {
  @serial == earlier.serial
    and @posting.deadline > earlier.posting.deadline
    and @posting == Posting { ..earlier.posting, deadline: @posting.deadline }
}

pub fn Posting.summary(self, name: Str) -> Text {
  "{name} {@deadline} {names.describe_topics(@topics)} {@title}"
}

// The fewest and the most days that the call could deduct from each of its times less breaks.
pub fn Call.describe_deducted(self, profile: Profile) -> List<Text> {
  deduction = @criteria.rule.apply(profile.breaks, @criteria.deadline)
  times = @criteria.measures.filter(measure => measure is :days_since_less_breaks(_))
  times.map(measure => measure.fact()).sorted().map(fact => {
    date = profile.answers.get(fact) else return "{fact} unknown"
    "{fact} {deduction.least(date)} {deduction.most(date)}"
  })
}

// Breaks of kinds that a call doesn't deduct can't change its verdict, its questions or its sums.
pub proof fn other_kinds_change_nothing(call: Call, profile: Profile, other: Profile) {
  spec rule = call.criteria.rule

  require identical(profile.answers, other.answers)
  require profile.breaks is some(first)
    and other.breaks is some(second)
    and deductions.without_other_kinds(first, rule) == deductions.without_other_kinds(second, rule)

  claim if eligibility.assess(call.criteria, profile) returns verdict
      and eligibility.assess(call.criteria, other) returns other_verdict {
    verdict == other_verdict
  }

  claim call.describe_deducted(profile) == call.describe_deducted(other)

  deductions.other_kinds_are_left_out(
    rule,
    profile.breaks else [],
    other.breaks else [],
    call.criteria.deadline,
  )
}
