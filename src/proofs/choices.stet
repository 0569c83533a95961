// Why `reduce` need only try one choice from each group.
//
// No test tells a group's choices apart, and no link involves them. So swapping one for the group's
// example leaves a world possible, and changes nothing about the condition in it.
part of logic

// ## Choices that are alike

spec fn has_test(condition: Condition, test: Test) -> Bool {
  claim if result { depends_on(condition, test.measure) }

  match condition {
    :settled(_) => false
    :check(own) => own == test
    :opposite(inner) => has_test(inner, test)
    :both(left, right) | :either(left, right) => has_test(left, test) or has_test(right, test)
  }
}

spec fn are_alike(first: Int, second: Int, condition: Condition, measure: Int) -> Bool {
  every test: Test {
    if has_test(condition, test) and test.measure == measure {
      is_among(first, test.accepted) == is_among(second, test.accepted)
    }
  }
}

spec fn results_of(condition: Condition, measure: Int, value: Int) -> [Bool] {
  claim result.size == count_tests(condition, measure)

  match condition {
    :settled(_) => []
    :check(test) => if test.measure == measure { [is_among(value, test.accepted)] } else { [] }
    :opposite(inner) => results_of(inner, measure, value)
    :both(left, right) | :either(left, right) =>
      results_of(left, measure, value) + results_of(right, measure, value)
  }
}

proof fn alike_by_results(first: Int, second: Int, condition: Condition, measure: Int) {
  require results_of(condition, measure, first) == results_of(condition, measure, second)
  claim are_alike(first, second, condition, measure)

  match condition {
    :settled(_) | :check(_) => {}
    :opposite(inner) => alike_by_results(first, second, inner, measure)
    :both(left, right) | :either(left, right) => {
      alike_by_results(first, second, left, measure)
      alike_by_results(first, second, right, measure)
    }
  }
}

proof fn alike_between_edges(low: Int, high: Int, condition: Condition, measure: Size) {
  require low <= high
  require every cut: Cut {
    if cut.measure == measure and has_edge(condition, cut) { not low < cut.at <= high }
  }

  claim are_alike(low, high, condition, measure)

  match condition {
    :settled(_) => {}
    :check(test) => prove every range in test.accepted {
      has_edge(condition, Cut { measure: test.measure, at: range.low })
        and (range.high >= high
          or has_edge(condition, Cut { measure: test.measure, at: range.high + 1 }))
    }
    :opposite(inner) => alike_between_edges(low, high, inner, measure)
    :both(left, right) | :either(left, right) => {
      alike_between_edges(low, high, left, measure)
      alike_between_edges(low, high, right, measure)
    }
  }
}

proof fn alike_worlds_agree(condition: Condition, measure: Int, world: [Int], other: [Int]) {
  require 0 <= measure < world.size == other.size
  require every at in 0..world.size { at == measure or world[at] == other[at] }
  require are_alike(world[measure], other[measure], condition, measure)
  claim holds(condition, world) == holds(condition, other)

  match condition {
    :settled(_) => {}
    :check(test) => prove has_test(condition, test)
    :opposite(inner) => alike_worlds_agree(inner, measure, world, other)
    :both(left, right) | :either(left, right) => {
      alike_worlds_agree(left, measure, world, other)
      alike_worlds_agree(right, measure, world, other)
    }
  }
}

// ## Making the groups

spec fn has_cuts_for(measure: Int, cuts: [Cut], condition: Condition, bounds: [Range]) -> Bool {
  every cut: Cut {
    if cut.measure == measure and has_edge(condition, cut) and is_inside(cut, bounds) {
      cuts.has(cut)
    }
  }
}

spec fn is_group_of(group: Group, stretches: [Range], condition: Condition, measure: Int) -> Bool {
  (any stretch in stretches { stretch.low == group.example }) and every member in group.members {
    stretches.has(member)
      and results_of(condition, measure, member.low)
        == results_of(condition, measure, group.example)
  }
}

// Whether each choice is in a group, and is like that group's example.
spec fn is_grouping_of(grouping: Grouping, condition: Condition, bounds: [Range]) -> Bool {
  known = bounds.get(grouping.measure) else return false
  (every value in known.low..=known.high {
    any group in grouping.groups { is_among(value, group.members) }
  })
    and every group in grouping.groups {
      known.low <= group.example <= known.high and is_uniform(group, condition, grouping.measure)
    }
}

spec fn is_uniform(group: Group, condition: Condition, measure: Int) -> Bool {
  every value: Int {
    if is_among(value, group.members) { are_alike(group.example, value, condition, measure) }
  }
}

proof fn groups_are_uniform(
  groups: [Group],
  stretches: [Range],
  condition: Condition,
  measure: Size,
) {
  require every group in groups { is_group_of(group, stretches, condition, measure) }

  spec have_no_edges = every stretch in stretches {
    every cut: Cut {
      if cut.measure == measure and has_edge(condition, cut) {
        not stretch.low < cut.at <= stretch.high
      }
    }
  }

  claim if have_no_edges {
    every group in groups { is_uniform(group, condition, measure) }
  }

  if have_no_edges {
    prove every group in groups {
      every member in group.members {
        every value in member.low..=member.high {
          are_alike(group.example, value, condition, measure)
        }
      }
    } by {
      alike_by_results(group.example, member.low, condition, measure)
      alike_between_edges(member.low, value, condition, measure)
    }
  }
}

spec fn are_groupings_of(
  groupings: [Grouping],
  condition: Condition,
  bounds: [Range],
  links: [Link],
  cuts: [Cut],
) -> Bool {
  every grouping in groupings {
    (not depends_on(condition, grouping.measure) or is_grouping_of(grouping, condition, bounds))
      and (every link in links { not link.joins(grouping.measure) })
      and every cut in cuts { cut.measure != grouping.measure }
  }
}

spec fn has_all_cases(
  groupings: [Grouping],
  cuts: [Cut],
  condition: Condition,
  bounds: [Range],
  links: [Link],
) -> Bool {
  every cut: Cut {
    if needs_cut(condition, bounds, links, cut) {
      cuts.has(cut) or any grouping in groupings { grouping.measure == cut.measure }
    }
  }
}

// ## Trying each group

spec fn is_ready_for_cases(
  condition: Condition,
  bounds: [Range],
  links: [Link],
  groupings: [Grouping],
  cuts: [Cut],
) -> Bool {
  is_well_formed(condition)
    and are_consistent(bounds, links)
    and (condition is :settled(_) or has_only_open_tests(condition, bounds))
    and has_all_cases(groupings, cuts, condition, bounds, links)
}

spec fn is_in_group(world: [Int], measure: Int, group: Group) -> Bool {
  world.get(measure) is some(value) and is_among(value, group.members)
}

// Whether the outcome means what the condition does, for all of the group's choices.
spec fn stands_for(
  outcome: Condition,
  group: Group,
  measure: Int,
  condition: Condition,
  bounds: [Range],
  links: [Link],
) -> Bool {
  every world: [Int] {
    if is_possible(world, bounds)
        and keeps_links(world, links)
        and is_in_group(world, measure, group) {
      holds(outcome, world) == holds(condition, world)
    }
  }
}

proof fn example_stands_for_group(
  outcome: Condition,
  group: Group,
  measure: Size,
  condition: Condition,
  bounds: [Range],
  narrow: [Range],
  links: [Link],
) {
  require measure < bounds.size,
    fits_in_a_list(bounds),
    is_side(narrow, bounds, measure, group.example, group.example)

  spec is_right_for_example = is_uniform(group, condition, measure)
    and (every link in links { not link.joins(measure) })
    and not depends_on(outcome, measure)
    and agree(outcome, condition, narrow, links)
  claim if is_right_for_example {
    stands_for(outcome, group, measure, condition, bounds, links)
  }

  prove every world: [Int] {
    if is_right_for_example
        and is_possible(world, bounds)
        and keeps_links(world, links)
        and is_in_group(world, measure, group) {
      holds(outcome, world) == holds(condition, world)
    }
  } by {
    spec swapped =
      range_list(0, world.size).map(at => if at == measure { group.example } else { world[at] })
    alike_worlds_agree(condition, measure, swapped, world)
    alike_worlds_agree(outcome, measure, swapped, world)
  }
}

// `open` is what's left of the condition once the first grouping has been narrowed to one choice.
proof fn choosing_keeps_cases(
  condition: Condition,
  bounds: [Range],
  links: [Link],
  groupings: [Grouping],
  cuts: [Cut],
  group: Group,
  open: Condition,
  narrow: [Range],
) {
  require groupings.size > 0, groupings[0].groups.has(group)

  spec measure = groupings[0].measure

  require depends_on(condition, measure),
    is_side(narrow, bounds, measure, group.example, group.example)
  require every test: Test {
    if has_test(open, test) { has_test(condition, test) }
  }

  require every cut: Cut {
    if has_edge(open, cut) { has_edge(condition, cut) }
  }

  require every other: Int { count_tests(open, other) <= count_tests(condition, other) }
  require not depends_on(open, measure)

  spec is_sound = are_groupings_of(groupings, condition, bounds, links, cuts)
  claim if is_sound { are_groupings_of(groupings[1..], open, narrow, links, cuts) }
  claim if is_sound {
    every world: [Int] {
      if is_possible(world, narrow) { is_possible(world, bounds) }
    }
  }

  claim if is_sound and are_consistent(bounds, links) { are_consistent(narrow, links) }
  claim if has_all_cases(groupings, cuts, condition, bounds, links) {
    has_all_cases(groupings[1..], cuts, open, narrow, links)
  }
}
