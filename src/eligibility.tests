import ./breaks { Break }
import ./logic { Test }

// At most 100 days since the doctorate on day 1,000, not counting breaks.
const early_career: Criteria = Criteria {
  deadline: 1_000,
  measures: [:days_since_less_breaks("doctorate")],
  condition: :check(Test { measure: 0, accepted: [Range { low: 0, high: 100 }] }),
}

fn graduate(day: Int, take taken: List<Break>? = none) -> Profile {
  var profile = Profile { breaks: taken }
  profile.answers["doctorate"] = day
  profile
}

test "someone who has told us nothing is asked, and not excluded" {
  expect assess(early_career, Profile {}) == :uncertain([:fact("doctorate"), :breaks])
  expect assess(early_career, Profile { breaks: [] }) == :uncertain([:fact("doctorate")])
}

test "breaks are only asked about if they could change the answer" {
  expect assess(early_career, graduate(900)) == :eligible
  expect assess(early_career, graduate(899)) == :uncertain([:breaks])
  expect assess(early_career, graduate(899, [])) == :ineligible
}

test "overlapping breaks extend the limit by the days that they cover" {
  taken: List<Break> = [Break { first: 950, last: 959 }, Break { first: 955, last: 969 }]
  expect assess(early_career, graduate(880, taken)) == :eligible
  expect assess(early_career, graduate(879, taken)) == :ineligible
}

test "a doctorate counts if it's awarded by the deadline" {
  expect assess(early_career, graduate(1_000)) == :eligible
  expect assess(early_career, graduate(1_001)) == :ineligible
  expect assess(early_career, graduate(facts.no_date)) == :ineligible
}

test "a date isn't asked for if the breaks leave too little time, whatever it is" {
  experienced = Criteria {
    ..early_career,
    condition: :check(Test { measure: 0, accepted: [Range { low: 100, high: 1_000_000 }] }),
  }

  away_until_900 = Profile { breaks: [Break { first: facts.real_days.low, last: 900 }] }
  away_until_901 = Profile { breaks: [Break { first: facts.real_days.low, last: 901 }] }
  expect assess(experienced, away_until_900) == :uncertain([:fact("doctorate")])
  expect assess(experienced, away_until_901) == :ineligible
}
