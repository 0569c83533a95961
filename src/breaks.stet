// Career breaks, and how much time they take off a period.
part proofs/breaks

import time { DayNumber }
import ./facts

pub const full_time = 100

pub type BreakKind = parental | caring | illness | service | training | other

// The percentage of working time that's spent away.
pub type Share = Int where 1 <= it <= full_time

// Both days are part of the break.
pub data Break {
  first: DayNumber,
  last: DayNumber,
  kind: BreakKind? = none,  // none if they haven't said
  share: Share = full_time,
} where first <= last

// ## What breaks are worth

pub spec fn Break.covers(self, day: Int) -> Bool { @first <= day <= @last }

// The largest share among the breaks that cover the day.
pub spec fn share_on(breaks: [Break], day: Int) -> Int {
  claim 0 <= result <= 100
  claim every gap in breaks {
    if gap.covers(day) { gap.share <= result }
  }

  claim result == 0 or any gap in breaks { gap.covers(day) and gap.share == result }

  gap = breaks.last() else return 0
  others = share_on(breaks[..breaks.size - 1], day)
  if gap.covers(day) { max(others, gap.share) } else { others }
}

// What the days after `start`, up to and including `end`, are worth, in hundredths of a day.
pub spec fn sum_shares(breaks: [Break], start: Int, end: Int) -> Int {
  // No day is worth more than one, however many breaks cover it.
  claim 0 <= result <= 100 * max(end - start, 0)

  decreases end - start

  if end <= start { 0 } else { sum_shares(breaks, start, end - 1) + share_on(breaks, end) }
}

// ## Adding them up

// Days in a row that are each worth the same share, which may be 0.
data Stretch { first: Int, last: Int, share: Int }

// Breaks with their overlaps worked out, so that they're quick to add up from many dates.
pub type Tally {
  pub readonly breaks: List<Break>,
  pub readonly end: DayNumber,
  stretches: List<Stretch>,
}
  claim every start: Int {
    sum_stretches(@stretches, start) == sum_shares(@breaks, start, @end)
  }

// The breaks may overlap, be in any order, and go on after the end.
pub fn Tally.new(take breaks: List<Break>, end: DayNumber) -> Tally {
  claim result.breaks == breaks and result.end == end

  sorted = breaks.sorted_by(gap => gap.first)
  var stretches = List<Stretch>(), counted_to = facts.real_days.low - 1, ended = 0
  stretches.reserve(sorted.size)

  while counted_to < end {
    invariant every gap in sorted[..ended] { gap.last <= counted_to }
    invariant every start: Int {
      sum_stretches(stretches, start) == sum_shares(breaks, start, counted_to)
    }

    if ended < sorted.size and sorted[ended].last <= counted_to {
      ended += 1
      continue
    }

    stretch = stretch_from(counted_to + 1, sorted[ended..], end)

    proof one_more_stretch(breaks, stretches, stretch)
    if stretch.share > 0 { stretches.push(stretch) }
    counted_to = stretch.last
  }

  Tally { breaks, end, stretches }
}

// The stretch lasts until the break with the largest share ends, or a larger one could begin.
fn stretch_from(first: Int, sorted: [Break], end: DayNumber) -> Stretch {
  proved require first <= end
  proved require every j in 0..sorted.size {
    every i in 0..j { sorted[i].first <= sorted[j].first }
  }

  claim result.first == first and first <= result.last <= end
  claim every day in first..=result.last { share_on(sorted, day) == result.share }

  var stretch = Stretch { first, last: end, share: 0 }
  for at, gap in sorted {
    // The stretch lies inside a break that has its share.
    invariant stretch.share == 0 or any seen in sorted[..at] {
      seen.share == stretch.share and seen.covers(first) and stretch.last <= seen.last
    }

    if stretch.share == full_time { break }
    if gap.first > first {
      return Stretch { ..stretch, last: min(stretch.last, gap.first - 1) }
    }

    if gap.last >= first and gap.share > stretch.share {
      stretch = Stretch { first, last: min(gap.last, end), share: gap.share }
    }
  }

  stretch
}

// What the days after `start` are worth, in hundredths of a day.
pub fn Tally.after(self, start: Int) -> Int {
  claim result == sum_shares(@breaks, start, @end)

  var total = 0
  for at, stretch in @stretches {
    invariant total == sum_stretches(@stretches[..at], start)

    if stretch.last > start {
      total += stretch.share * (stretch.last - max(stretch.first - 1, start))
    }
  }

  total
}
