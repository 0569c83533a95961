import random
import ./breaks { Break, BreakKind }
import ./logic { Test }

// At most 100 days since the doctorate on day 1,000, not counting breaks.
const early_career: Criteria = Criteria {
  deadline: 1_000,
  measures: [:days_since_less_breaks("doctorate")],
  condition: :check(Test { measure: 0, accepted: [Range { low: 0, high: 100 }] }),
}

fn graduate(day: Int, take taken: List<Break>? = none) -> Profile {
  var profile = Profile { breaks: taken }
  profile.answers["doctorate"] = day
  profile
}

test "someone who has told us nothing is asked, and not excluded" {
  expect assess(early_career, Profile {}) == :uncertain([:fact("doctorate"), :breaks])
  expect assess(early_career, Profile { breaks: [] }) == :uncertain([:fact("doctorate")])
}

test "breaks are only asked about if they could change the answer" {
  expect assess(early_career, graduate(900)) == :eligible
  expect assess(early_career, graduate(899)) == :uncertain([:breaks])
  expect assess(early_career, graduate(899, [])) == :ineligible
}

test "overlapping breaks extend the limit by the days that they cover" {
  taken: List<Break> = [Break { first: 950, last: 959 }, Break { first: 955, last: 969 }]
  expect assess(early_career, graduate(880, taken)) == :eligible
  expect assess(early_career, graduate(879, taken)) == :ineligible
}

test "a cap settles a time that no breaks within it could save" {
  capped = Criteria { ..early_career, rule: Rule { cap: 30 } }
  expect assess(capped, graduate(870)) == :uncertain([:breaks])
  expect assess(capped, graduate(869)) == :ineligible
}

test "kinds are only asked for if they could change the answer" {
  parental = Criteria { ..early_career, rule: Rule { kinds: [:parental] } }
  leave = Break { first: 950, last: 969 }
  expect assess(parental, graduate(900, [leave])) == :eligible
  expect assess(parental, graduate(each(899, 880), [leave])) == :uncertain([:kinds_of_breaks])
  expect assess(parental, graduate(879, [leave])) == :ineligible
  expect assess(parental, graduate(880, [Break { ..leave, kind: :parental }])) == :eligible
  expect assess(parental, graduate(899, [Break { ..leave, kind: :other }])) == :ineligible
}

test "kinds are asked for with a missing date, unless no day's worth depends on them" {
  parental = Criteria { ..early_career, rule: Rule { kinds: [:parental] } }
  leave = Break { first: 950, last: 969 }
  expect assess(parental, Profile { breaks: [leave] })
    == :uncertain([:fact("doctorate"), :kinds_of_breaks])

  harmless: List<List<Break>> = [
    [Break { ..leave, share: 99 }],
    [Break { first: 1_001, last: 1_100 }],
    [leave, Break { ..leave, kind: :parental }],
  ]
  for taken in harmless {
    expect assess(parental, Profile { breaks: taken }) == :uncertain([:fact("doctorate")])
  }
}

test "a doctorate counts if it's awarded by the deadline" {
  expect assess(early_career, graduate(1_000)) == :eligible
  expect assess(early_career, graduate(1_001)) == :ineligible
  expect assess(early_career, graduate(facts.no_date)) == :ineligible
}

test "a date isn't asked for if the breaks leave too little time, whatever it is" {
  experienced = Criteria {
    ..early_career,
    condition: :check(Test { measure: 0, accepted: [Range { low: 100, high: 1_000_000 }] }),
  }

  away_until_900 = Profile { breaks: [Break { first: facts.real_days.low, last: 900 }] }
  away_until_901 = Profile { breaks: [Break { first: facts.real_days.low, last: 901 }] }
  expect assess(experienced, away_until_900) == :uncertain([:fact("doctorate")])
  expect assess(experienced, away_until_901) == :ineligible
}

test "a saved call with too many linked cases is still assessed, with each time by itself" {
  var criteria = Criteria { deadline: 1_000, measures: [], condition: :settled(false) }
  var profile = Profile {}
  for pair in 0..32 {
    tests = [2 * pair, 2 * pair + 1].map(at => {
      criteria.measures.push(:days_since_less_breaks("date{at}"))
      profile.answers["date{at}"] = -1_000 * at
      Condition.check(Test { measure: at, accepted: [Range { low: 0, high: 500 * at }] })
    })

    criteria.condition = :either(criteria.condition, :both(tests[0], tests[1]))
  }

  expect criteria.is_exempt_from_links()
  expect assess(criteria, profile) == :uncertain([:breaks])
  expect assess(criteria, Profile { ..profile, breaks: [] }) == :ineligible
}

// ## Against a model that tries every way to fill in a profile
//
// There are three dates and a flag. The deadline is day 4, and breaks are on the days from 1 to 4.
// What's missing of them has a bit for each day, which is set if it was parental leave. Tests have
// their limits among those days, so no other date or break could show anything new.

const model_facts: List<Name> = ["a", "b", "c", "flag"]
const last_day = 4

fn is_away(days_off: Int, day: Int) -> Bool { day >= 1 and ((days_off >> (day - 1)) & 1) == 1 }

fn worth_of(day: Int, rule: Rule, given: List<Break>?, days_off: Int) -> Int {
  is_parental = is_away(days_off, day)
  taken = given else return if is_parental { 100 } else { 0 }
  true_kind: BreakKind = if is_parental { :parental } else { :other }
  var worth = 0
  for gap in taken {
    counts = rule.kinds.has(gap.kind else true_kind) and (gap.share == 100 or rule.is_pro_rata)
    if counts and gap.first <= day <= gap.last { worth = max(worth, gap.share) }
  }

  worth
}

fn days_worked(date: Int, rule: Rule, given: List<Break>?, days_off: Int) -> Int {
  if date > last_day { return -1 }
  var hundredths = 0
  for day in max(date, 0) + 1..=last_day { hundredths += worth_of(day, rule, given, days_off) }
  last_day - date - min((hundredths + 99) / 100, rule.cap else last_day)
}

fn is_true_of(condition: Condition, values: [Int]) -> Bool {
  match condition {
    :settled(truth) => truth
    :check(test) => test.accepted.any(range => range.low <= values[test.measure] <= range.high)
    :opposite(inner) => not is_true_of(inner, values)
    :both(left, right) => is_true_of(left, values) and is_true_of(right, values)
    :either(left, right) => is_true_of(left, values) or is_true_of(right, values)
  }
}

data Unknown { question: Question, options: List<Int> }

fn lacks_kinds(profile: Profile, rule: Rule) -> Bool {
  not rule.kinds.has(:other)
    and profile.breaks is some(taken)
    and taken.any(gap => gap.kind is none)
}

// Lists the four facts, then the breaks, and then each date's own breaks. Those are -1 if it shares
// the others', as it does unless both it and the breaks are missing, or it's in `apart`.
fn unknowns_of(profile: Profile, rule: Rule, apart: [Name] = []) -> List<Unknown> {
  on_breaks: Question = if profile.breaks is none { :breaks } else { :kinds_of_breaks }
  is_shared = profile.breaks is none or (lacks_kinds(profile, rule) and apart.is_empty())
  early_dates: List<Int> = if profile.breaks is none { [] } else { [-4, -3, -2, -1] }
  dates = early_dates + [0, 1, 2, 3, 4, 5, facts.no_date]
  var unknowns = model_facts.map(fact => {
    all: List<Int> = if fact == "flag" { [0, 1] } else { dates }
    Unknown {
      question: :fact(fact),
      options: if profile.answers.get(fact) is some(given) { [given] } else { all },
    }
  })

  unknowns.push(Unknown {
    question: on_breaks,
    options: if is_shared { List.filled_by(16, bits => bits) } else { [0] },
  })

  for fact in model_facts[..3] {
    is_apart = apart.has(fact) or (profile.breaks is none and not profile.answers.has(fact))
    unknowns.push(Unknown {
      question: on_breaks,
      options: if is_apart { [0, 1, 3, 7, 15] } else { [-1] },
    })
  }

  unknowns
}

fn model_verdict(criteria: Criteria, given: List<Break>?, unknowns: [Unknown]) -> Verdict {
  // A world is a number, with a digit for each unknown.
  var strides: List<Int> = [1]
  for at, unknown in unknowns { strides.push(strides[at] * unknown.options.size) }
  places =
    criteria.measures.map(measure => model_facts.find(measure.fact()) else panic("no such fact"))
  outcomes = List.filled_by(strides[unknowns.size], world => {
    picks = List.filled_by(unknowns.size, at => {
      unknowns[at].options[world / strides[at] % unknowns[at].options.size]
    })

    is_true_of(criteria.condition, List.filled_by(places.size, at => {
      if criteria.measures[at] is :answer(_, _) { return picks[places[at]] }
      own = picks[5 + places[at]]
      days_worked(picks[places[at]], criteria.rule, given, if own < 0 { picks[4] } else { own })
    }))
  })

  if not outcomes.has(false) { return :eligible }
  if not outcomes.has(true) { return :ineligible }

  var questions = List<Question>()
  for at, unknown in unknowns {
    for world, outcome in outcomes {
      digit = world / strides[at] % unknown.options.size
      if outcome != outcomes[world - digit * strides[at]] {
        questions.push_unique(unknown.question)
        break
      }
    }
  }

  :uncertain(questions)
}

fn pick(edit rng: random.Rng, options: [Int]) -> Int { options[rng.below(options.size)] }

fn random_range(edit rng: random.Rng, measure: Measure) -> Range {
  if measure.fact() == "flag" { return Range { low: 1, high: 1 } }
  edges: List<Int> = if measure is :answer(_, _) {
    [facts.real_days.low, 1, 2, 3, 4, 5, facts.no_date, facts.no_date + 1]
  } else {
    [0, 1, 2, 3, 4, last_day - facts.real_days.low + 1]
  }

  first = rng.below(edges.size - 1)
  Range { low: edges[first], high: pick(edit rng, edges[first + 1..]) - 1 }
}

fn random_condition(edit rng: random.Rng, measures: [Measure], tests: Int) -> Condition {
  if rng.below(4) == 0 {
    return :opposite(random_condition(edit rng, measures, tests))
  }

  if tests == 1 {
    measure = rng.below(measures.size)
    return :check(Test { measure, accepted: [random_range(edit rng, measures[measure])] })
  }

  on_left = 1 + rng.below(tests - 1)
  left = random_condition(edit rng, measures, on_left)
  right = random_condition(edit rng, measures, tests - on_left)
  if rng.below(2) == 0 { :both(left, right) } else { :either(left, right) }
}

// Six tests make 729 cases at most, so none of these has too many to publish.
fn random_criteria(edit rng: random.Rng) -> Criteria {
  var measures: List<Measure> = [:answer("flag", facts.Kind.flag.answers())]
  for fact in model_facts[..3] {
    measures.push(:answer(fact, facts.Kind.date.answers()))
    measures.push(:days_since_less_breaks(fact))
  }

  rng.shuffle(edit measures)
  measures.truncate(2 + rng.below(5))
  tests = 1 + rng.below(6)
  condition = random_condition(edit rng, measures, tests)
  Criteria { deadline: last_day, measures, condition }
}

fn random_profile(edit rng: random.Rng, days_off: Int?) -> Profile {
  var profile = Profile {}
  if days_off is some(bits) {
    profile.breaks =
      [1, 2, 3, 4].filter(day => is_away(bits, day)).map(day => Break { first: day, last: day })
  }

  if rng.below(2) == 0 { profile.answers["flag"] = rng.below(2) }
  for fact in model_facts[..3] {
    // A third missing date would make a million worlds.
    if fact == "c" or rng.below(3) > 0 {
      profile.answers[fact] = pick(edit rng, [0, 0, 1, 1, 2, 3, 4, 5, facts.no_date])
    }
  }

  profile
}

fn check_against_model(criteria: Criteria, profile: Profile) {
  model = model_verdict(criteria, profile.breaks, unknowns_of(profile, criteria.rule))
  match (assess(criteria, profile), model) {
    (:uncertain(asked), :uncertain(needed)) => expect Set.of(asked) == Set.of(needed)
    (verdict, expected) => expect verdict == expected
  }
}

test "just what could change the verdict is asked for, and it's definite if nothing could" (
  seed: u64,
) {
  set_time_limit(120s)
  var rng = random.new(seed)
  for _ in 0..500 {
    criteria = random_criteria(edit rng)
    days_off: Int? = if rng.below(3) == 0 { rng.below(16) } else { none }
    check_against_model(criteria, random_profile(edit rng, days_off))
  }
}

// Every rule deducts parental leave.
fn random_rule(edit rng: random.Rng) -> Rule {
  var rule = Rule { is_pro_rata: rng.below(2) == 0 }
  if rng.below(4) > 0 { rule.kinds = [:parental, :illness] }
  if rng.below(2) == 0 { rule.cap = 1 + rng.below(3) }
  rule
}

fn random_break(edit rng: random.Rng, kinds: [BreakKind?]) -> Break {
  first = 1 + rng.below(last_day)
  last = first + rng.below(last_day)
  kind = kinds[rng.below(kinds.size)]
  Break { first, last, kind, share: pick(edit rng, [30, 50, 70, 100, 100, 100]) }
}

// Returns a call with a rule, and someone whose breaks, if they've given any, have these kinds.
fn random_case(edit rng: random.Rng, kinds: [BreakKind?]) -> (Criteria, Profile) {
  var criteria = random_criteria(edit rng), profile = random_profile(edit rng, none)
  criteria.rule = random_rule(edit rng)
  count = rng.below(4)
  if count > 0 {
    profile.breaks = List.filled_by(count, _ => random_break(edit rng, kinds))
  }

  (criteria, profile)
}

test "under any rule, just what could change the verdict is asked for" (seed: u64) {
  set_time_limit(120s)
  var rng = random.new(seed)
  for _ in 0..500 {
    (criteria, profile) = random_case(edit rng, [:parental, :illness, :other, none, none])
    if lacks_kinds(profile, criteria.rule) {
      check_within_limits(criteria, profile)
    } else {
      check_against_model(criteria, profile)
    }
  }
}

fn questions_in(verdict: Verdict) -> Set<Question> {
  if verdict is :uncertain(questions) { Set.of(questions) } else { Set() }
}

// While a kind is missing, all that matters is asked for, and no more than the two limits allow.
fn check_within_limits(criteria: Criteria, profile: Profile) {
  verdict = assess(criteria, profile)
  exact = model_verdict(criteria, profile.breaks, unknowns_of(profile, criteria.rule))
  expect verdict is :uncertain(_) or verdict == exact
  expect questions_in(verdict).has_all(questions_in(exact))

  dates = model_facts.filter(fact => criteria.measures.has(:days_since_less_breaks(fact)))
  unknowns = unknowns_of(profile, criteria.rule, apart: dates)
  var allowed = questions_in(model_verdict(criteria, profile.breaks, unknowns))
  if dates.any(date => allowed.has(:fact(date))) { allowed.add(:kinds_of_breaks) }
  expect allowed.has_all(questions_in(verdict))
}

test "a break of a kind that isn't deducted changes neither a verdict nor its questions" (
  seed: u64,
) {
  var rng = random.new(seed)
  for _ in 0..500 {
    (criteria, profile) = random_case(edit rng, [:parental, :other, none])
    if criteria.rule.kinds.has(:other) { continue }

    without = profile.breaks.map(taken => taken.filter(gap => gap.kind is not some(:other)))
    expect assess(criteria, profile) == assess(criteria, Profile { ..profile, breaks: without })
  }
}
