part of eligibility

// ## Links

// Whether the link is the one that these two measures have, for this profile.
spec fn is_link(link: Link, criteria: Criteria, profile: Profile) -> Bool {
  some(:days_since_less_breaks(fact)) = criteria.measures.get(link.to) else return false
  from = criteria.measures.get(link.from) else return false
  is_date = from is :answer(own, possible) and own == fact and possible == Kind.date.answers()
  is_other_time = from is :days_since_less_breaks(other) and other != fact
  date = profile.answers.get(fact)
  from_date = profile.answers.get(from.fact())
  match link.tie {
    :own_date(taken, deadline) =>
      is_date and date is none and taken == profile.breaks and deadline == criteria.deadline
    :same_breaks(days) =>
      is_other_time and from_date is some(first) and date is some(second) and days == second - first
    :loose =>
      (is_date and date is not none) or (is_other_time and (date is none or from_date is none))
  }
}

spec fn are_links_of(links: [Link], criteria: Criteria, profile: Profile) -> Bool {
  every link: Link { links.has(link) == is_link(link, criteria, profile) }
}

spec fn are_exact(bounds: [Range], criteria: Criteria, profile: Profile) -> Bool {
  bounds.size == criteria.measures.size and every at, measure in criteria.measures {
    is_exact(bounds[at], measure, criteria.deadline, profile)
  }
}

proof fn truth_keeps_links(criteria: Criteria, profile: Profile, truth: Profile, links: [Link]) {
  require completes(truth, profile, criteria)
  require every link in links { is_link(link, criteria, profile) }
  claim times.keeps_links(true_world(criteria, truth), links)
}

proof fn links_are_complete(criteria: Criteria, profile: Profile, links: [Link]) {
  require are_distinct(criteria.measures), are_links_of(links, criteria, profile)
  require adds_to(profile, profile, criteria.measures)
  claim times.are_complete(links)

  prove every link in links {
    if link.tie is :same_breaks(days) { times.has_gap(links, link.to, link.from, -days) }
  } by {
    if link.tie is :same_breaks(days) {
      prove links.has(Link { from: link.to, to: link.from, tie: :same_breaks(-days) })
    }
  }

  prove every link in links {
    every next in links {
      if link.tie is :same_breaks(days)
          and next.tie is :same_breaks(more)
          and next.from == link.to
          and next.to != link.from {
        times.has_gap(links, link.from, next.to, days + more)
      }
    }
  } by {
    if link.tie is :same_breaks(days) and next.tie is :same_breaks(more) {
      prove links.has(Link { from: link.from, to: next.to, tie: :same_breaks(days + more) })
    }
  }
}

proof fn links_can_hold(criteria: Criteria, profile: Profile, bounds: [Range], links: [Link]) {
  require are_exact(bounds, criteria, profile), are_links_of(links, criteria, profile)
  require adds_to(profile, profile, criteria.measures)
  claim every link in links { times.can_hold(link, bounds) } by {
    prove is_link(link, criteria, profile)
    spec deadline = criteria.deadline
    spec taken = profile.breaks else []
    spec first = profile.answers.get(criteria.measures[link.from].fact())
    spec second = profile.answers.get(criteria.measures[link.to].fact())
    spec to = times.time_less_breaks(second else deadline, taken, deadline)
    times.time_is_possible(second else deadline, taken, second, profile.breaks, deadline)
    if link.tie is :own_date(_, _) {
      times.holds_at(link, bounds, deadline, to)
    } else if criteria.measures[link.from] is :days_since_less_breaks(_) {
      times.time_is_possible(first else deadline, taken, first, profile.breaks, deadline)
      times.holds_at(link, bounds, times.time_less_breaks(first else deadline, taken, deadline), to)
    }
  }
}

// ## Answering

proof fn answer_narrows(
  measure: Measure,
  deadline: DayNumber,
  profile: Profile,
  later: Profile,
  wide: Range,
  narrow: Range,
) {
  require possible_answers(measure).low <= possible_answers(measure).high
  require adds_to(later, profile, [measure])
  require is_exact(wide, measure, deadline, profile), is_exact(narrow, measure, deadline, later)
  claim wide.low <= narrow.low <= narrow.high <= wide.high

  if measure is :days_since_less_breaks(fact) {
    spec date = later.answers.get(fact)
    times.time_is_possible(date else deadline, later.breaks else [], date, later.breaks, deadline)
  }
}

proof fn answers_tighten_links(
  criteria: Criteria,
  profile: Profile,
  later: Profile,
  narrow: [Range],
  links: [Link],
  later_links: [Link],
) {
  require adds_to(later, profile, criteria.measures), are_exact(narrow, criteria, later)
  require are_links_of(links, criteria, profile), are_links_of(later_links, criteria, later)
  claim every world: [Int] {
    if logic.is_possible(world, narrow) and times.keeps_links(world, later_links) {
      times.keeps_links(world, links)
    }
  } by {
    prove every link in links { link.tie.allows(world[link.from], world[link.to]) } by {
      if link.tie is :own_date(_, deadline) {
        if later.answers.get(criteria.measures[link.to].fact()) is some(date) {
          prove times.is_possible_time(world[link.to], date, later.breaks, deadline)
        } else {
          prove later_links.has(Link { ..link, tie: :own_date(later.breaks, deadline) })
        }
      }
    }
  }
}
