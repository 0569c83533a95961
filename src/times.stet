// The days since a date less career breaks, when the date or the breaks may be missing.
part proofs/times

import time { DayNumber }
import ./deductions { Deduction }
import ./facts
import ./logic { Range }

pub spec fn least_time(date: Int, deduction: Deduction) -> Int {
  deduction.deadline - date - deductions.most_days(deduction, date)
}

pub spec fn most_time(date: Int, deduction: Deduction) -> Int {
  deduction.deadline - date - deductions.least_days(deduction, date)
}

// Whether there's a way to fill in the date and the breaks, where missing, that leaves `days` days.
// `Rule.apply` claims that the breaks could give each time from the least to the most.
pub spec fn is_possible_time(days: Int, date: Int?, deduction: Deduction) -> Bool {
  any true_date in facts.real_days.low..=facts.no_date {
    (date is none or date == true_date)
      and least_time(true_date, deduction) <= days <= most_time(true_date, deduction)
  }
}

// Whether the range has every possible time, and no other. It says nothing of a date that nobody
// could have given.
pub spec fn are_possible_times(times: Range, date: Int?, deduction: Deduction) -> Bool {
  if date is some(day) and not facts.real_days.low <= day <= facts.no_date { return true }
  every days: Int {
    (times.low <= days <= times.high) == is_possible_time(days, date, deduction)
  }
}

// The times since all of the dates that aren't after the deadline.
pub fn any_time(deadline: DayNumber) -> Range {
  Range { low: 0, high: deadline - facts.real_days.low }
}

pub fn time_bounds(date: Int?, deduction: Deduction) -> Range {
  claim are_possible_times(result, date, deduction)
  claim if date is some(day) {
    result.low == least_time(day, deduction) and result.high == most_time(day, deduction)
  }

  any_date = Range { low: facts.real_days.low, high: facts.no_date }
  proof times_for_any_date(deduction)
  times_since(if date is some(day) { logic.exactly(day) } else { any_date }, deduction)
}

// The time is shortest for the latest date, with the most days deducted.
fn times_since(dates: Range, deduction: Deduction) -> Range {
  Range {
    low: deduction.deadline - dates.high - deduction.most(dates.high),
    high: deduction.deadline - dates.low - deduction.least(dates.low),
  }
}

// ## Links

// Two measures, by position, that rest on the same answer. `to` is a time less breaks.
pub data Link { from: Size, to: Size, tie: Tie }

pub type Tie =
  | own_date(Deduction)           // `from` is the date that `to` counts from.
  | same_breaks(days_later: Int)  // `from` is a time too, and `to` counts from this much later.
  | loose                         // There's nothing to weigh for this profile.

// Whether a link's two measures can have these values together.
pub spec fn Tie.allows(self, from: Int, to: Int) -> Bool {
  match self {
    :own_date(deduction) => least_time(from, deduction) <= to <= most_time(from, deduction)
    :same_breaks(days_later) => min(days_later, 0) <= from - to <= max(days_later, 0)
    :loose => true
  }
}

pub spec fn keeps_links(world: [Int], links: [Link]) -> Bool {
  every link in links {
    link.from < world.size
      and link.to < world.size
      and link.tie.allows(world[link.from], world[link.to])
  }
}

// Whether the bounds have a pair of values that the link allows.
pub spec fn can_hold(link: Link, bounds: [Range]) -> Bool {
  link.from < bounds.size
    and link.to < bounds.size
    and any from in bounds[link.from].low..=bounds[link.from].high {
      any to in bounds[link.to].low..=bounds[link.to].high { link.tie.allows(from, to) }
    }
}

// Whether no chain of links says more than one link does, so that they can be checked one by one.
pub spec fn are_complete(links: [Link]) -> Bool {
  every link in links {
    match link.tie {
      :own_date(_) => link.from != link.to and every other in links {
        other.tie is :loose or other == link or not (other.joins(link.from) or other.joins(link.to))
      }
      :same_breaks(days) => has_gap(links, link.to, link.from, -days) and every next in links {
        if next.tie is :same_breaks(more) and next.from == link.to and next.to != link.from {
          has_gap(links, link.from, next.to, days + more)
        }
      }
      :loose => true
    }
  }
}

pub spec fn has_gap(links: [Link], from: Int, to: Int, days: Int) -> Bool {
  any link in links {
    link.from == from and link.to == to and link.tie is :same_breaks(gap) and gap == days
  }
}

pub fn Link.joins(self, measure: Size) -> Bool { @from == measure or @to == measure }

pub fn Link.fits(self, bounds: [Range]) -> Bool {
  claim if logic.has_values(bounds) { result == can_hold(self, bounds) }

  reach = @tie.reach(bounds[@from])
  proof overlap_holds(self, bounds, reach)
  reach.overlaps(bounds[@to])
}

// The values that a link's `to` could have, if its `from` is in this range.
fn Tie.reach(self, from: Range) -> Range {
  claim if from.low <= from.high {
    every to: Int {
      (result.low <= to <= result.high) == is_reached(to, self, from)
    }
  }

  proof reaches_all_between(self, from)
  match self {
    :own_date(deduction) => times_since(from, deduction)
    // The times differ by those days between their dates that aren't deducted.
    :same_breaks(days_later) => Range {
      low: from.low - max(days_later, 0),
      high: from.high - min(days_later, 0),
    }
    :loose => Range { low: Int.min_value(), high: Int.max_value() }
  }
}
