// Terms for the proof that a translation keeps a requirement's meaning.
part of requirements

spec fn has_possible_answers(truth: Profile, measures: [Measure]) -> Bool {
  every measure in measures {
    possible = eligibility.possible_answers(measure)
    truth.answers.get(measure.fact()) is some(answer) and possible.low <= answer <= possible.high
  }
}

spec fn can_be_answered(measures: [Measure]) -> Bool {
  every measure in measures {
    eligibility.possible_answers(measure).low <= eligibility.possible_answers(measure).high
  }
}

// Whether the world begins with these measures' true values.
spec fn is_true_of(
  world: [Int],
  measures: [Measure],
  rule: Rule,
  deadline: time.Date,
  truth: Profile,
) -> Bool {
  measures.size <= world.size and every at in 0..measures.size {
    world[at] == eligibility.true_value(measures[at], rule, time.epoch_day(deadline), truth)
  }
}
