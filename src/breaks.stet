// Career breaks, and how many days they take off a period.
import time { DayNumber }

// Both days are part of the break.
pub data Break { first: DayNumber, last: DayNumber } where first <= last

pub spec fn is_on_break(breaks: [Break], day: Int) -> Bool {
  any gap in breaks { gap.first <= day <= gap.last }
}

// The number of days after `start`, up to and including `end`, that are in at least one break.
pub spec fn count_days_away(breaks: [Break], start: Int, end: Int) -> Int {
  range_list(start + 1, end + 1).count(day => is_on_break(breaks, day))
}

// The breaks may overlap, be in any order, and reach outside the period.
pub fn days_away(breaks: [Break], start: DayNumber, end: DayNumber) -> Int {
  // Each day is deducted once, however many breaks cover it.
  claim result == count_days_away(breaks, start, end)

  // No list of breaks adds time, or takes off more than has passed.
  claim 0 <= result <= max(end - start, 0)

  if end <= start { return 0 }

  sorted = breaks.sorted_by(gap => gap.first)
  var total = 0, counted_to: Int = start
  for at, gap in sorted {
    invariant start <= counted_to <= end
    invariant total == count_days_away(breaks, start, counted_to)
    invariant every earlier in sorted[..at] {
      earlier.first > end or min(earlier.last, end) <= counted_to
    }

    first = max(gap.first, counted_to + 1)
    last = min(gap.last, end)
    if first <= last {
      // No break covers the days that are skipped, since the later ones begin no sooner than this.
      proof none_away(breaks, counted_to, first - 1)
      proof all_away(breaks, first - 1, last)
      total += last - first + 1
      counted_to = last
    }
  }

  proof none_away(breaks, counted_to, end)
  total
}

pub proof fn none_away(breaks: [Break], start: Int, end: Int) {
  require every day in start + 1..end + 1 { not is_on_break(breaks, day) }
  claim count_days_away(breaks, start, end) == 0
}

pub proof fn all_away(breaks: [Break], start: Int, end: Int) {
  require start <= end, every day in start + 1..end + 1 { is_on_break(breaks, day) }
  claim count_days_away(breaks, start, end) == end - start
}
