// The days since a date less career breaks, when the date or the breaks may be missing.
part proofs/times

import time { DayNumber }
import ./breaks { Break }
import ./facts
import ./logic { Range }

pub spec fn time_less_breaks(date: Int, taken: [Break], deadline: Int) -> Int {
  deadline - date - breaks.count_days_away(taken, date, deadline)
}

// Whether there's a way to fill in the date and the breaks, where missing, that leaves `days` days.
spec fn is_possible_time(days: Int, date: Int?, taken: List<Break>?, deadline: Int) -> Bool {
  any true_date in facts.real_days.low..=facts.no_date {
    any true_breaks: List<Break> {
      (date is none or date == true_date)
        and (taken is none or taken == true_breaks)
        and days == time_less_breaks(true_date, true_breaks, deadline)
    }
  }
}

// Whether the range has every possible time, and no other. It says nothing of a date that nobody
// could have given.
pub spec fn are_possible_times(
  times: Range,
  date: Int?,
  taken: List<Break>?,
  deadline: Int,
) -> Bool {
  if date is some(day) and not facts.real_days.low <= day <= facts.no_date { return true }
  every days: Int {
    (times.low <= days <= times.high) == is_possible_time(days, date, taken, deadline)
  }
}

pub fn time_bounds(date: Int?, taken: List<Break>?, deadline: DayNumber) -> Range {
  claim are_possible_times(result, date, taken, deadline)

  // The time is longest if a missing date is the earliest, and there have been no untold breaks.
  earliest = date else facts.real_days.low
  elapsed = deadline - earliest
  longest = if elapsed > 0 and taken is some(list) {
    elapsed - breaks.days_away(list, earliest, deadline)
  } else {
    elapsed
  }

  if date is none {
    proof times_for_any_date(taken, deadline)
    return Range { low: deadline - facts.no_date, high: longest }
  }

  // Breaks that we haven't been told about could cover all of that time.
  if elapsed > 0 and taken is none {
    proof times_for_any_breaks(earliest, deadline)
    return Range { low: 0, high: longest }
  }

  prove longest == time_less_breaks(earliest, taken else [], deadline)
  logic.exactly(longest)
}

// ## Links

// Two measures, by position, that rest on the same answer. `to` is a time less breaks.
pub data Link { from: Size, to: Size, tie: Tie }

pub type Tie =
  | own_date(taken: List<Break>?, deadline: DayNumber)  // `from` is the date that `to` counts from.
  | same_breaks(days_later: Int)  // `from` is a time too, and `to` counts from this much later.
  | loose  // There's nothing to weigh for this profile.

pub fn Link.joins(self, measure: Size) -> Bool { @from == measure or @to == measure }

// The values that a link's `to` could have, if its `from` is in this range.
pub fn Tie.reach(self, from: Range) -> Range {
  match self {
    :own_date(taken, deadline) => Range {
      low: time_bounds(from.high, taken, deadline).low,
      high: time_bounds(from.low, taken, deadline).high,
    }
    // The times differ by those days between their dates that aren't on a break.
    :same_breaks(days_later) => Range {
      low: from.low - max(days_later, 0),
      high: from.high - min(days_later, 0),
    }
    :loose => Range { low: Int.min_value(), high: Int.max_value() }
  }
}
