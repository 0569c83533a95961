// The days since a date less career breaks, when the date or the breaks may be missing.
part proofs/times

import time { DayNumber }
import ./breaks { Break }
import ./facts
import ./logic { Range }

pub spec fn time_less_breaks(date: Int, taken: [Break], deadline: Int) -> Int {
  deadline - date - breaks.count_days_away(taken, date, deadline)
}

// Whether there's a way to fill in the date and the breaks, where missing, that leaves `days` days.
pub spec fn is_possible_time(days: Int, date: Int?, taken: List<Break>?, deadline: Int) -> Bool {
  any true_date in facts.real_days.low..=facts.no_date {
    any true_breaks: List<Break> {
      (date is none or date == true_date)
        and (taken is none or taken == true_breaks)
        and days == time_less_breaks(true_date, true_breaks, deadline)
    }
  }
}

// Whether the range has every possible time, and no other. It says nothing of a date that nobody
// could have given.
pub spec fn are_possible_times(
  times: Range,
  date: Int?,
  taken: List<Break>?,
  deadline: Int,
) -> Bool {
  if date is some(day) and not facts.real_days.low <= day <= facts.no_date { return true }
  every days: Int {
    (times.low <= days <= times.high) == is_possible_time(days, date, taken, deadline)
  }
}

// The times since all of the dates that aren't after the deadline.
pub fn any_time(deadline: DayNumber) -> Range {
  Range { low: 0, high: deadline - facts.real_days.low }
}

pub fn time_bounds(date: Int?, taken: List<Break>?, deadline: DayNumber) -> Range {
  claim are_possible_times(result, date, taken, deadline)
  claim if date is some(day) {
    result.low == least_time(day, taken, deadline)
      and result.high == most_time(day, taken, deadline)
  }

  // The time is longest if a missing date is the earliest, and there have been no untold breaks.
  earliest = date else facts.real_days.low
  elapsed = deadline - earliest
  longest = if elapsed > 0 and taken is some(list) {
    elapsed - breaks.days_away(list, earliest, deadline)
  } else {
    elapsed
  }

  if date is none {
    proof times_for_any_date(taken, deadline)
    return Range { low: deadline - facts.no_date, high: longest }
  }

  // Breaks that we haven't been told about could cover all of that time.
  if elapsed > 0 and taken is none {
    proof times_for_any_breaks(earliest, deadline)
    return Range { low: 0, high: longest }
  }

  prove longest == time_less_breaks(earliest, taken else [], deadline)
  logic.exactly(longest)
}

// ## Links

// Two measures, by position, that rest on the same answer. `to` is a time less breaks.
pub data Link { from: Size, to: Size, tie: Tie }

pub type Tie =
  | own_date(taken: List<Break>?, deadline: DayNumber)  // `from` is the date that `to` counts from.
  | same_breaks(days_later: Int)  // `from` is a time too, and `to` counts from this much later.
  | loose  // There's nothing to weigh for this profile.

// Whether a link's two measures can have these values together.
pub spec fn Tie.allows(self, from: Int, to: Int) -> Bool {
  match self {
    :own_date(some(taken), deadline) => to == time_less_breaks(from, taken, deadline)
    :own_date(none, deadline) => min(deadline - from, 0) <= to <= deadline - from
    :same_breaks(days_later) => min(days_later, 0) <= from - to <= max(days_later, 0)
    :loose => true
  }
}

pub spec fn keeps_links(world: [Int], links: [Link]) -> Bool {
  every link in links {
    link.from < world.size
      and link.to < world.size
      and link.tie.allows(world[link.from], world[link.to])
  }
}

// Whether the bounds have a pair of values that the link allows.
pub spec fn can_hold(link: Link, bounds: [Range]) -> Bool {
  link.from < bounds.size
    and link.to < bounds.size
    and any from in bounds[link.from].low..=bounds[link.from].high {
      any to in bounds[link.to].low..=bounds[link.to].high { link.tie.allows(from, to) }
    }
}

// Whether no chain of links says more than one link does, so that they can be checked one by one.
pub spec fn are_complete(links: [Link]) -> Bool {
  every link in links {
    match link.tie {
      :own_date(_, _) => link.from != link.to and every other in links {
        other.tie is :loose or other == link or not (other.joins(link.from) or other.joins(link.to))
      }
      :same_breaks(days) => has_gap(links, link.to, link.from, -days) and every next in links {
        if next.tie is :same_breaks(more) and next.from == link.to and next.to != link.from {
          has_gap(links, link.from, next.to, days + more)
        }
      }
      :loose => true
    }
  }
}

pub spec fn has_gap(links: [Link], from: Int, to: Int, days: Int) -> Bool {
  any link in links {
    link.from == from and link.to == to and link.tie is :same_breaks(gap) and gap == days
  }
}

pub fn Link.joins(self, measure: Size) -> Bool { @from == measure or @to == measure }

pub fn Link.fits(self, bounds: [Range]) -> Bool {
  claim if logic.has_values(bounds) { result == can_hold(self, bounds) }

  reach = @tie.reach(bounds[@from])
  proof overlap_holds(self, bounds, reach)
  reach.overlaps(bounds[@to])
}

// The values that a link's `to` could have, if its `from` is in this range.
fn Tie.reach(self, from: Range) -> Range {
  claim if from.low <= from.high {
    every to: Int {
      (result.low <= to <= result.high) == is_reached(to, self, from)
    }
  }

  proof reaches_all_between(self, from)
  match self {
    :own_date(taken, deadline) => Range {
      low: time_bounds(from.high, taken, deadline).low,
      high: time_bounds(from.low, taken, deadline).high,
    }
    // The times differ by those days between their dates that aren't on a break.
    :same_breaks(days_later) => Range {
      low: from.low - max(days_later, 0),
      high: from.high - min(days_later, 0),
    }
    :loose => Range { low: Int.min_value(), high: Int.max_value() }
  }
}
