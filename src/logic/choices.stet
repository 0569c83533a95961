// The cases of a measure whose values are choices. Their order mustn't matter, so the stretches
// between its cuts are gathered into groups, and each group is one case.
part of logic

// Choices that every test treats alike, so that one can stand for them all.
data Group { example: Int, members: List<Range> = [] }

data Grouping { measure: Size, groups: List<Group> }

fn grouping_of(condition: Condition, measure: Size, bounds: [Range], cuts: [Cut]) -> Grouping {
  claim result.measure == measure
  claim if has_cuts_for(measure, cuts, condition, bounds) {
    is_grouping_of(result, condition, bounds)
  }

  stretches = stretches_of(measure, bounds, cuts)
  groups = group_choices(condition, measure, stretches)
  proof groups_are_uniform(groups, stretches, condition, measure)
  Grouping { measure, groups }
}

fn stretches_of(measure: Size, bounds: [Range], cuts: [Cut]) -> List<Range> {
  spec known = bounds[measure]
  claim every value in known.low..=known.high { is_among(value, result) }
  claim every stretch in result {
    known.low <= stretch.low <= stretch.high <= known.high and every cut in cuts {
      cut.measure != measure or not stretch.low < cut.at <= stretch.high
    }
  }

  var stretches = List<Range>(), rest = bounds[measure]
  points = cuts.filter(cut => cut.measure == measure).map(cut => cut.at).sorted()
  for done, at in points {
    invariant known.low <= rest.low and rest.high == known.high
    invariant every point in points[..done] { point <= rest.low or point > rest.high }

    if rest.low < at <= rest.high {
      stretches.push(Range { ..rest, high: at - 1 })
      rest.low = at
    }
  }

  if rest.low <= rest.high { stretches.push(rest) }
  stretches
}

fn group_choices(condition: Condition, measure: Size, stretches: [Range]) -> List<Group> {
  claim every stretch in stretches {
    any group in result { group.members.has(stretch) }
  }

  claim every group in result { is_group_of(group, stretches, condition, measure) }

  var groups = Map<List<Bool>, Group>()
  for done, stretch in stretches {
    invariant every earlier in stretches[..done] {
      groups.get(results_of(condition, measure, earlier.low)) is some(group)
        and group.members.has(earlier)
    }

    invariant every key, group in groups {
      key == results_of(condition, measure, group.example)
        and is_group_of(group, stretches, condition, measure)
    }

    var results = List<Bool>()
    condition.list_results(measure, stretch.low, edit results)
    groups.get_or_insert(results, Group { example: stretch.low }).members.push(stretch)
  }

  groups.values()
}

// Lists whether the value passes each of the measure's tests.
fn Condition.list_results(self, measure: Size, value: Int, edit results: List<Bool>) {
  claim results == old results + results_of(self, measure, value)

  match self {
    :settled(_) => {}
    :check(test) => if test.measure == measure {
      results.push(test.accepted.any(range => range.low <= value <= range.high))
    }
    :opposite(inner) => inner.list_results(measure, value, edit results)
    :both(left, right) | :either(left, right) => {
      left.list_results(measure, value, edit results)
      right.list_results(measure, value, edit results)
    }
  }
}

// Works out one choice from each group, and leaves the cuts to `split_at_cuts`. Every case takes
// the same later groupings, so cases that mean the same come out equal, and then the choice doesn't
// matter.
fn split_by_groups(
  condition: Condition,
  bounds: [Range],
  links: [Link],
  groupings: [Grouping],
  cuts: [Cut],
) -> Condition {
  spec is_sound = are_groupings_of(groupings, condition, bounds, links, cuts)
  spec is_complete = is_sound and is_ready_for_cases(condition, bounds, links, groupings, cuts)

  claim if is_sound { agree(result, condition, bounds, links) }
  claim adds_only_cuts(result, condition, cuts)
  claim if is_settled_or_has_test(condition) { is_settled_or_has_test(result) }
  claim every truth: Bool {
    if is_complete and is_always(condition, bounds, links, truth) { result == :settled(truth) }
  }

  claim terminates
  decreases groupings.size

  Grouping { measure, groups } =
    groupings.first() else return split_at_cuts(condition, bounds, links, cuts)
  later = groupings[1..]

  // allow(deep-input): Each level uses up a grouping, and a call has fewer of those than tests.
  if not condition.mentions(measure) {
    return split_by_groups(condition, bounds, links, later, cuts)
  }

  var outcomes = List<Condition>()
  for done, group in groups {
    invariant outcomes.size == done
    invariant every at, outcome in outcomes {
      if is_sound {
        stands_for(outcome, groups[at], measure, condition, bounds, links)
      }
    }

    invariant every truth: Bool {
      if is_complete and is_always(condition, bounds, links, truth) {
        every outcome in outcomes { outcome == :settled(truth) }
      }
    }

    var narrow = copy bounds
    narrow[measure] = exactly(group.example)
    open = simplify(condition, narrow)
    outcome = split_by_groups(open, narrow, links, later, cuts)
    proof choosing_keeps_cases(condition, bounds, links, groupings, cuts, group, open, narrow)
    proof example_stands_for_group(outcome, group, measure, condition, bounds, narrow, links)
    outcomes.push(outcome)
  }

  join_outcomes(measure, groups, outcomes)
}

fn join_outcomes(measure: Size, groups: [Group], take outcomes: List<Condition>) -> Condition {
  spec all = old outcomes
  require groups.size == outcomes.size > 0

  claim every world: [Int] {
    if any group in groups { is_in_group(world, measure, group) } {
      holds(result, world) == any at in 0..groups.size {
        is_in_group(world, measure, groups[at]) and holds(all[at], world)
      }
    }
  }

  claim every other: Int {
    if depends_on(result, other) {
      other == measure or any outcome in all { depends_on(outcome, other) }
    }
  }

  claim if every outcome in all { outcome == all[0] } {
    result == all[0]
  } else {
    depends_on(result, measure)
  }

  if outcomes[1..].all(outcome => outcome == outcomes[0]) { return outcomes.swap_remove(0) }

  var joined = Condition.settled(false)
  for done, outcome in take outcomes {
    invariant every world: [Int] {
      holds(joined, world) == any at in 0..done {
        is_in_group(world, measure, groups[at]) and holds(all[at], world)
      }
    }

    invariant done == 0 or depends_on(joined, measure)

    is_member = Condition.check(Test { measure, accepted: groups[done].members })
    joined = :either(joined, :both(is_member, outcome))
  }

  joined
}
