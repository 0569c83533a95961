part of eligibility

// ## Answering

proof fn answer_narrows(
  measure: Measure,
  deadline: DayNumber,
  profile: Profile,
  later: Profile,
  wide: Range,
  narrow: Range,
) {
  require possible_answers(measure).low <= possible_answers(measure).high
  require adds_to(later, profile, [measure])
  require is_exact(wide, measure, deadline, profile), is_exact(narrow, measure, deadline, later)
  claim wide.low <= narrow.low <= narrow.high <= wide.high

  if measure is :days_since_less_breaks(fact) {
    spec date = later.answers.get(fact)
    times.time_is_possible(date else deadline, later.breaks else [], date, later.breaks, deadline)
  }
}
