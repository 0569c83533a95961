part of eligibility

// Whether `truth` has the answers that are known, and breaks that the deduction allows for.
spec fn agrees_with(truth: Profile, known: Known, criteria: Criteria) -> Bool {
  known.deduction.deadline == criteria.deadline
    and (every measure in criteria.measures { is_answered_in(truth, known.answers, measure) })
    and every date: Int {
      deductions.least_days(known.deduction, date)
        <= deductions.days_deducted(criteria.rule, truth.breaks else [], date, criteria.deadline)
        <= deductions.most_days(known.deduction, date)
    }
}

// ## Links

// Whether the link is the one that these two measures have, for this profile.
spec fn is_link(link: Link, criteria: Criteria, known: Known) -> Bool {
  some(:days_since_less_breaks(fact)) = criteria.measures.get(link.to) else return false
  from = criteria.measures.get(link.from) else return false
  is_date = from is :answer(own, possible) and own == fact and possible == Kind.date.answers()
  is_other_time = from is :days_since_less_breaks(other) and other != fact
  date = known.answers.get(fact)
  from_date = known.answers.get(from.fact())
  match link.tie {
    :own_date(deduction) => is_date and date is none and deduction == known.deduction
    :same_breaks(days) =>
      is_other_time and from_date is some(first) and date is some(second) and days == second - first
    :loose =>
      (is_date and date is not none) or (is_other_time and (date is none or from_date is none))
  }
}

spec fn are_links_of(links: [Link], criteria: Criteria, known: Known) -> Bool {
  every link: Link { links.has(link) == is_link(link, criteria, known) }
}

spec fn are_exact(bounds: [Range], criteria: Criteria, known: Known) -> Bool {
  bounds.size == criteria.measures.size
    and every at, measure in criteria.measures { is_exact(bounds[at], measure, known) }
}

proof fn truth_keeps_links(criteria: Criteria, known: Known, truth: Profile, links: [Link]) {
  require agrees_with(truth, known, criteria)
  require every link in links { is_link(link, criteria, known) }
  claim times.keeps_links(true_world(criteria, truth), links)

  spec world = true_world(criteria, truth)
  prove every link in links { link.tie.allows(world[link.from], world[link.to]) } by {
    spec first = truth.answers.get(criteria.measures[link.from].fact()) else 0
    spec second = truth.answers.get(criteria.measures[link.to].fact()) else 0
    spec (early, late) = (min(first, second), max(first, second))
    spec taken = truth.breaks else []
    deductions.later_date_deducts_less(criteria.rule, taken, early, late, criteria.deadline)
  }
}

proof fn links_are_complete(criteria: Criteria, known: Known, links: [Link]) {
  require are_distinct(criteria.measures), are_links_of(links, criteria, known)
  require adds_answers(known.answers, known.answers, criteria.measures)
  claim times.are_complete(links)

  prove every link in links {
    if link.tie is :same_breaks(days) { times.has_gap(links, link.to, link.from, -days) }
  } by {
    if link.tie is :same_breaks(days) {
      prove links.has(Link { from: link.to, to: link.from, tie: :same_breaks(-days) })
    }
  }

  prove every link in links {
    every next in links {
      if link.tie is :same_breaks(days)
          and next.tie is :same_breaks(more)
          and next.from == link.to
          and next.to != link.from {
        times.has_gap(links, link.from, next.to, days + more)
      }
    }
  } by {
    if link.tie is :same_breaks(days) and next.tie is :same_breaks(more) {
      prove links.has(Link { from: link.from, to: next.to, tie: :same_breaks(days + more) })
    }
  }
}

proof fn links_can_hold(criteria: Criteria, known: Known, bounds: [Range], links: [Link]) {
  require are_exact(bounds, criteria, known), are_links_of(links, criteria, known)
  require adds_answers(known.answers, known.answers, criteria.measures)
  claim every link in links { times.can_hold(link, bounds) } by {
    prove is_link(link, criteria, known)
    spec first = known.answers.get(criteria.measures[link.from].fact())
    spec second = known.answers.get(criteria.measures[link.to].fact())
    spec to = times.least_time(second else 0, known.deduction)
    times.time_is_possible(to, second else 0, second, known.deduction)
    if link.tie is :own_date(_) {
      times.holds_at(link, bounds, 0, to)
    } else if criteria.measures[link.from] is :days_since_less_breaks(_) {
      spec from = times.least_time(first else 0, known.deduction)
      times.time_is_possible(from, first else 0, first, known.deduction)
      times.holds_at(link, bounds, from, to)
    }
  }
}

// ## Answering

spec fn knows_more(later: Known, known: Known, measures: [Measure]) -> Bool {
  adds_answers(later.answers, known.answers, measures)
    and deductions.narrows(later.deduction, known.deduction)
}

spec fn knows(known: Known, question: Question) -> Bool {
  if question is :fact(name) {
    known.answers.has(name)
  } else {
    not deductions.has_doubt(known.deduction)
  }
}

proof fn answer_narrows(measure: Measure, known: Known, later: Known, wide: Range, narrow: Range) {
  require possible_answers(measure).low <= possible_answers(measure).high
  require knows_more(later, known, [measure])
  require is_exact(wide, measure, known), is_exact(narrow, measure, later)
  claim wide.low <= narrow.low <= narrow.high <= wide.high

  if measure is :days_since_less_breaks(fact) {
    spec date = later.answers.get(fact)
    spec day = date else 0
    times.time_is_possible(times.least_time(day, later.deduction), day, date, later.deduction)
    prove every days in narrow.low..=narrow.high { wide.low <= days <= wide.high } by {
      prove times.is_possible_time(days, date, later.deduction)
      prove times.is_possible_time(days, known.answers.get(fact), known.deduction)
    }
  }
}

proof fn answers_tighten_links(
  criteria: Criteria,
  known: Known,
  later: Known,
  narrow: [Range],
  links: [Link],
  later_links: [Link],
) {
  require knows_more(later, known, criteria.measures), are_exact(narrow, criteria, later)
  require are_links_of(links, criteria, known), are_links_of(later_links, criteria, later)
  claim every world: [Int] {
    if logic.is_possible(world, narrow) and times.keeps_links(world, later_links) {
      times.keeps_links(world, links)
    }
  } by {
    prove every link in links { link.tie.allows(world[link.from], world[link.to]) } by {
      if link.tie is :own_date(_) {
        if later.answers.get(criteria.measures[link.to].fact()) is some(date) {
          prove times.is_possible_time(world[link.to], date, later.deduction)
        } else {
          prove later_links.has(Link { ..link, tie: :own_date(later.deduction) })
        }
      }
    }
  }
}

proof fn knowing_settles(criteria: Criteria, known: Known, later: Known) {
  require is_well_formed(criteria), knows_more(later, known, criteria.measures)
  require known.deduction.deadline == criteria.deadline
  claim if judge(criteria, known) is :uncertain(questions)
      and every question in questions { knows(later, question) } {
    judge(criteria, later) is :eligible | :ineligible
  }

  if bounds_for(criteria, known) returns wide
      and bounds_for(criteria, later) returns narrow
      and links_for(criteria, known) returns links
      and links_for(criteria, later) returns later_links
      and logic.reduce(
        criteria.condition,
        wide,
        links,
        criteria.choice_measures(),
      ) returns remaining
      and judge(criteria, known) returns :uncertain(questions)
      and every question in questions { knows(later, question) } {
    // Answers only rule worlds out, so what remained still means what the whole condition does.
    prove every at in 0..criteria.measures.size {
      wide[at].low <= narrow[at].low <= narrow[at].high <= wide[at].high
    } by {
      answer_narrows(criteria.measures[at], known, later, wide[at], narrow[at])
    }

    if all_links(criteria, known) returns all and all_links(criteria, later) returns later_all {
      answers_tighten_links(criteria, known, later, narrow, all, later_all)
      links_are_complete(criteria, later, later_all)
      links_can_hold(criteria, later, narrow, later_all)
    }

    prove every truth: Bool {
      if logic.is_always(remaining, narrow, [], truth) {
        logic.is_always(criteria.condition, narrow, later_links, truth)
      }
    }

    spec any_time = times.any_time(criteria.deadline)
    prove every at in 0..criteria.measures.size {
      if logic.depends_on(remaining, at) and narrow[at].low != narrow[at].high {
        any_time.low <= narrow[at].low
          and narrow[at].high <= any_time.high
          and logic.treats_alike(remaining, at, any_time)
      }
    } by {
      spec measure = criteria.measures[at]
      prove if awaits(known, measure, :fact(measure.fact())) {
        questions.has(:fact(measure.fact()))
      }

      prove not is_known(later, measure)
      deductions.no_doubt_leaves_one_number(
        known.deduction,
        later.answers.get(measure.fact()) else 0,
      )
      prove deductions.has_doubt(known.deduction) and deductions.has_doubt(later.deduction)
      spec on_breaks: Question = if known.deduction.has_list { :kinds_of_breaks } else { :breaks }
      prove awaits(known, measure, on_breaks) and not questions.has(on_breaks)
    }

    // Nothing that remained can go either way now, so all worlds agree, and `reduce` sees that.
    logic.known_measures_decide(remaining, narrow, any_time)
    prove if logic.reduce(
      criteria.condition,
      narrow,
      later_links,
      criteria.choice_measures(),
    ) returns rest {
      rest is :settled(_)
    }
  }
}
