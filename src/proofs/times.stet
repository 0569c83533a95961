part of times

// ## The values that a time less breaks can have

proof fn later_date_leaves_less_time(early: Int, late: Int, deduction: Deduction) {
  about least_time(early, deduction), least_time(late, deduction)

  require early <= late

  claim 0 <= least_time(early, deduction) - least_time(late, deduction) <= late - early
}

proof fn later_date_allows_less_time(early: Int, late: Int, deduction: Deduction) {
  about most_time(early, deduction), most_time(late, deduction)

  require early <= late

  claim most_time(late, deduction) <= most_time(early, deduction)
}

// The first date from `from` to `last` that could leave at most `days` days. Each day takes one off
// the time at most, so none is skipped.
spec fn date_leaving(days: Int, from: Int, last: Int, deduction: Deduction) -> Int {
  claim if from <= last and least_time(last, deduction) <= days <= most_time(from, deduction) {
    from <= result <= last and least_time(result, deduction) <= days <= most_time(result, deduction)
  }

  decreases last - from

  if from >= last or least_time(from, deduction) <= days { return from }
  date_leaving(days, from + 1, last, deduction)
}

proof fn times_for_any_date(deduction: Deduction) {
  spec shortest = least_time(facts.no_date, deduction)
  spec longest = most_time(facts.real_days.low, deduction)
  claim every days: Int {
    (shortest <= days <= longest) == is_possible_time(days, none, deduction)
  }

  prove every days in shortest..=longest { is_possible_time(days, none, deduction) } by {
    spec date = date_leaving(days, facts.real_days.low, facts.no_date, deduction)

    // That date could leave just this many days.
    time_is_possible(days, date, none, deduction)
  }
}

pub proof fn time_is_possible(days: Int, true_date: Int, date: Int?, deduction: Deduction) {
  require facts.real_days.low <= true_date <= facts.no_date, date is none or date == true_date
  require least_time(true_date, deduction) <= days <= most_time(true_date, deduction)
  claim is_possible_time(days, date, deduction)
}

// ## The values that a link allows

spec fn is_reached(to: Int, tie: Tie, from: Range) -> Bool {
  any value in from.low..=from.high { tie.allows(value, to) }
}

// A value in `from` that allows `to`, if any does.
spec fn source_of(tie: Tie, from: Range, to: Int) -> Int {
  claim if from.low <= from.high and (is_between_ends(tie, from, to) or is_reached(to, tie, from)) {
    from.low <= result <= from.high and tie.allows(result, to)
  }

  match tie {
    :own_date(deduction) => date_leaving(to, from.low, from.high, deduction)
    :same_breaks(days_later) => max(to + min(days_later, 0), from.low)
    :loose => from.low
  }
}

spec fn is_between_ends(tie: Tie, from: Range, to: Int) -> Bool {
  match tie {
    :own_date(deduction) => least_time(from.high, deduction) <= to <= most_time(from.low, deduction)
    :same_breaks(days) => from.low - max(days, 0) <= to <= from.high - min(days, 0)
    :loose => true
  }
}

proof fn reaches_all_between(tie: Tie, from: Range) {
  claim every to: Int {
    if from.low <= from.high and is_between_ends(tie, from, to) { is_reached(to, tie, from) }
  } by {
    spec value = source_of(tie, from, to)
    prove from.low <= value <= from.high and tie.allows(value, to)
  }
}

proof fn overlap_holds(link: Link, bounds: [Range], reach: Range) {
  claim if bounds.get(link.from) is some(sources) and bounds.get(link.to) is some(targets) {
    to = max(reach.low, targets.low)
    if to <= targets.high and is_reached(to, link.tie, sources) { can_hold(link, bounds) }
  }
}

pub proof fn holds_at(link: Link, bounds: [Range], from: Int, to: Int) {
  require bounds.get(link.from) is some(sources) and sources.low <= from <= sources.high
  require bounds.get(link.to) is some(targets) and targets.low <= to <= targets.high
  require link.tie.allows(from, to)
  claim can_hold(link, bounds)
}

// ## Links that can each hold can hold together
//
// A date and its own time take any pair that their link allows. Each time that shares the breaks
// takes the least value that its links leave it.

spec fn least_value(links: [Link], bounds: [Range], at: Int) -> Int {
  claim result >= low_of(bounds, at)
  claim every link in links {
    if link.to == at and link.tie is :same_breaks(days) {
      result >= low_of(bounds, link.from) - max(days, 0)
    }
  }

  claim result == low_of(bounds, at) or any link in links {
    link.to == at
      and link.tie is :same_breaks(days)
      and result == low_of(bounds, link.from) - max(days, 0)
  }

  last = links.last() else return low_of(bounds, at)
  before = least_value(links[..links.size - 1], bounds, at)
  if last.to == at and last.tie is :same_breaks(days) {
    max(before, low_of(bounds, last.from) - max(days, 0))
  } else {
    before
  }
}

spec fn low_of(bounds: [Range], at: Int) -> Int { bounds.get(at)?.low else 0 }

spec fn allowed_pair(link: Link, bounds: [Range]) -> (Int, Int) {
  opaque

  claim if can_hold(link, bounds) {
    bounds[link.from].low <= result.0 <= bounds[link.from].high
      and bounds[link.to].low <= result.1 <= bounds[link.to].high
      and link.tie.allows(result.0, result.1)
  }

  (some(sources), some(targets)) = (bounds.get(link.from), bounds.get(link.to)) else return (0, 0)
  to = first_reached(link.tie, sources, targets.low, targets.high)
  (source_of(link.tie, sources, to), to)
}

spec fn first_reached(tie: Tie, from: Range, first: Int, last: Int) -> Int {
  claim if any to in first..=last { is_reached(to, tie, from) } {
    first <= result <= last and is_reached(result, tie, from)
  }

  decreases last - first

  if first >= last or is_reached(first, tie, from) { return first }
  first_reached(tie, from, first + 1, last)
}

spec fn linked_value(links: [Link], bounds: [Range], at: Int) -> Int {
  own = links.first_where(link => link.tie is :own_date(_) and (link.from == at or link.to == at))
    else return least_value(links, bounds, at)
  if own.from == at { allowed_pair(own, bounds).0 } else { allowed_pair(own, bounds).1 }
}

proof fn least_values_keep_gap(links: [Link], bounds: [Range], from: Int, to: Int, days: Int) {
  require are_complete(links), has_gap(links, from, to, days)
  claim least_value(links, bounds, from) - least_value(links, bounds, to) <= max(days, 0)
}

pub proof fn hold_together(links: [Link], bounds: [Range]) {
  require logic.fits_in_a_list(bounds), logic.has_values(bounds), are_complete(links)
  require every link in links { can_hold(link, bounds) }
  claim any world: [Int] {
    logic.is_possible(world, bounds) and keeps_links(world, links)
  }

  spec world = range_list(0, bounds.size).map(at => linked_value(links, bounds, at))
  prove every at in 0..bounds.size {
    bounds[at].low <= linked_value(links, bounds, at) <= bounds[at].high
  }

  prove every link in links {
    link.tie.allows(linked_value(links, bounds, link.from), linked_value(links, bounds, link.to))
  } by {
    if link.tie is :same_breaks(days) {
      least_values_keep_gap(links, bounds, link.from, link.to, days)
      least_values_keep_gap(links, bounds, link.to, link.from, -days)
      prove linked_value(links, bounds, link.from) == least_value(links, bounds, link.from)
      prove linked_value(links, bounds, link.to) == least_value(links, bounds, link.to)
    }

    if link.tie is :own_date(_) {
      prove linked_value(links, bounds, link.from) == allowed_pair(link, bounds).0
      prove linked_value(links, bounds, link.to) == allowed_pair(link, bounds).1
    }
  }

  prove logic.is_possible(world, bounds) and keeps_links(world, links)
}
