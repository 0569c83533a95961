part of times

// ## The values that a time less breaks can have

proof fn later_date_leaves_less_time(early: Int, late: Int, taken: [Break], deadline: Int) {
  about time_less_breaks(early, taken, deadline), time_less_breaks(late, taken, deadline)

  require early <= late

  claim 0
    <= time_less_breaks(early, taken, deadline) - time_less_breaks(late, taken, deadline)
    <= late - early
}

// The first date from `from` on that leaves at most `days` days. Each day takes one off the time at
// most, so none is skipped.
spec fn date_leaving(days: Int, from: Int, taken: [Break], deadline: DayNumber) -> Int {
  claim if from <= facts.no_date
      and deadline - facts.no_date <= days <= time_less_breaks(from, taken, deadline) {
    from <= result <= facts.no_date and time_less_breaks(result, taken, deadline) == days
  }

  decreases facts.no_date - from

  if from >= facts.no_date or time_less_breaks(from, taken, deadline) <= days { return from }
  date_leaving(days, from + 1, taken, deadline)
}

proof fn times_for_any_date(taken: List<Break>?, deadline: DayNumber) {
  spec longest = time_less_breaks(facts.real_days.low, taken else [], deadline)
  claim every days: Int {
    (deadline - facts.no_date <= days <= longest) == is_possible_time(days, none, taken, deadline)
  }

  prove every days in deadline - facts.no_date..=longest {
    is_possible_time(days, none, taken, deadline)
  } by {
    spec date = date_leaving(days, facts.real_days.low, taken else [], deadline)
    time_is_possible(date, taken else [], none, taken, deadline)
  }
}

proof fn times_for_any_breaks(date: Int, deadline: DayNumber) {
  claim if facts.real_days.low <= date < deadline {
    every days: Int {
      (0 <= days <= deadline - date) == is_possible_time(days, date, none, deadline)
    }
  }

  if facts.real_days.low <= date < deadline {
    time_is_possible(date, [], date, none, deadline)
    prove every days in 0..deadline - date { is_possible_time(days, date, none, deadline) } by {
      spec gap = Break { first: date + days + 1, last: deadline }
      breaks.none_away([gap], date, date + days)
      breaks.all_away([gap], date + days, deadline)
    }
  }
}

pub proof fn time_is_possible(
  true_date: Int,
  true_breaks: List<Break>,
  date: Int?,
  taken: List<Break>?,
  deadline: Int,
) {
  require facts.real_days.low <= true_date <= facts.no_date
  require date is none or date == true_date, taken is none or taken == true_breaks
  claim is_possible_time(time_less_breaks(true_date, true_breaks, deadline), date, taken, deadline)
}
