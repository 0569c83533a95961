// Why `reduce` settles all that can be settled.
//
// An open test has an edge inside its measure's bounds. So when `split_at_cuts` has no cut left, no
// measure has two tests, and no linked measure has any. Each test can then be passed or failed
// without regard to the others, and so the whole condition can be made true or false.
part of logic

// A proof's lists can be of any size, but the program's hold 2^48 items at most. Real bounds always
// fit, and a lemma has to be told so before it can make a world for them.
pub spec fn fits_in_a_list(bounds: [Range]) -> Bool { bounds.size <= 1 << 48 }

spec fn tests_in(condition: Condition) -> [Test] {
  claim every measure: Int {
    result.count(test => test.measure == measure) == count_tests(condition, measure)
  }

  claim every test in result { depends_on(condition, test.measure) }
  claim every cut: Cut {
    if has_edge(condition, cut) {
      any test in result { is_edge(test, cut) }
    }
  }

  match condition {
    :settled(_) => []
    :check(test) => [test]
    :opposite(inner) => tests_in(inner)
    :both(left, right) | :either(left, right) => tests_in(left) + tests_in(right)
  }
}

spec fn count_tests(condition: Condition, measure: Int) -> Int {
  claim result >= 0 and (result > 0) == depends_on(condition, measure)

  match condition {
    :settled(_) => 0
    :check(test) => if test.measure == measure { 1 } else { 0 }
    :opposite(inner) => count_tests(inner, measure)
    :both(left, right) | :either(left, right) =>
      count_tests(left, measure) + count_tests(right, measure)
  }
}

spec fn is_edge(test: Test, cut: Cut) -> Bool {
  cut.measure == test.measure
    and any range in test.accepted { cut.at == range.low or cut.at == range.high + 1 }
}

spec fn has_edge(condition: Condition, cut: Cut) -> Bool {
  match condition {
    :settled(_) => false
    :check(test) => is_edge(test, cut)
    :opposite(inner) => has_edge(inner, cut)
    :both(left, right) | :either(left, right) => has_edge(left, cut) or has_edge(right, cut)
  }
}

spec fn is_inside(cut: Cut, bounds: [Range]) -> Bool {
  bounds.get(cut.measure) is some(known) and known.low < cut.at <= known.high
}

spec fn makes_cases(measure: Size, condition: Condition, links: [Link]) -> Bool {
  count_tests(condition, measure) > 1 or any link in links { link.joins(measure) }
}

spec fn needs_cut(condition: Condition, bounds: [Range], links: [Link], cut: Cut) -> Bool {
  makes_cases(cut.measure, condition, links) and has_edge(condition, cut) and is_inside(cut, bounds)
}

spec fn has_all_cuts(cuts: [Cut], condition: Condition, bounds: [Range], links: [Link]) -> Bool {
  every cut: Cut {
    if needs_cut(condition, bounds, links, cut) { cuts.has(cut) }
  }
}

// Whether the outcome tests no measures but the condition's and those that are cut.
spec fn adds_only_cuts(outcome: Condition, condition: Condition, cuts: [Cut]) -> Bool {
  every measure: Int {
    if depends_on(outcome, measure) {
      depends_on(condition, measure) or any cut in cuts { cut.measure == measure }
    }
  }
}

spec fn has_only_open_tests(condition: Condition, bounds: [Range]) -> Bool {
  match condition {
    :settled(_) => false
    :check(_) => truth_of(condition, bounds) is none
    :opposite(inner) => has_only_open_tests(inner, bounds)
    :both(left, right) | :either(left, right) =>
      has_only_open_tests(left, bounds) and has_only_open_tests(right, bounds)
  }
}

spec fn is_ready_for_cuts(
  condition: Condition,
  bounds: [Range],
  links: [Link],
  cuts: [Cut],
) -> Bool {
  is_well_formed(condition)
    and are_consistent(bounds, links)
    and (condition is :settled(_) or has_only_open_tests(condition, bounds))
    and has_all_cuts(cuts, condition, bounds, links)
}

// A value in `known` for which an open test has this result.
spec fn value_for_test(accepted: [Range], known: Range, truth: Bool) -> Int {
  claim if known.low <= known.high { known.low <= result <= known.high }

  if truth {
    range = accepted.first_where(range => max(range.low, known.low) <= min(range.high, known.high))
      else return known.low
    max(range.low, known.low)
  } else {
    range =
      accepted.first_where(range => range.low <= known.low <= range.high) else return known.low
    min(range.high + 1, known.high)
  }
}

// The value that the measure needs, for every part of the condition to pull towards `truth`.
spec fn value_for(condition: Condition, measure: Int, known: Range, truth: Bool) -> Int {
  claim if known.low <= known.high { known.low <= result <= known.high }

  match condition {
    :settled(_) => known.low
    :check(test) => value_for_test(test.accepted, known, truth)
    :opposite(inner) => value_for(inner, measure, known, not truth)
    :both(left, right) | :either(left, right) => if depends_on(left, measure) {
      value_for(left, measure, known, truth)
    } else {
      value_for(right, measure, known, truth)
    }
  }
}

proof fn values_decide(condition: Condition, bounds: [Range], world: [Int], truth: Bool) {
  require is_well_formed(condition), has_only_open_tests(condition, bounds)
  require every measure: Int { count_tests(condition, measure) <= 1 }
  require world.size == bounds.size
  require every at in 0..bounds.size {
    if depends_on(condition, at) { world[at] == value_for(condition, at, bounds[at], truth) }
  }

  claim holds(condition, world) == truth

  match condition {
    :settled(_) => {}
    :check(test) => prove depends_on(condition, test.measure)
    :opposite(inner) => values_decide(inner, bounds, world, not truth)
    :both(left, right) | :either(left, right) => {
      values_decide(left, bounds, world, truth)
      values_decide(right, bounds, world, truth)
    }
  }
}

proof fn open_test_has_edge(condition: Condition, bounds: [Range], measure: Int) {
  require has_only_open_tests(condition, bounds), depends_on(condition, measure)
  claim any cut: Cut {
    cut.measure == measure and has_edge(condition, cut) and is_inside(cut, bounds)
  }

  match condition {
    :settled(_) => {}
    :check(test) => {
      spec known = bounds[measure]
      if test.accepted.first_where(
        range => max(range.low, known.low) <= min(range.high, known.high)
      ) is some(range) {
        spec cut = Cut {
          measure: test.measure,
          at: if range.low > known.low { range.low } else { range.high + 1 },
        }

        prove has_edge(condition, cut) and is_inside(cut, bounds)
      }
    }
    :opposite(inner) => open_test_has_edge(inner, bounds, measure)
    :both(left, right) | :either(left, right) => if depends_on(left, measure) {
      open_test_has_edge(left, bounds, measure)
    } else {
      open_test_has_edge(right, bounds, measure)
    }
  }
}

// `start` gives a value to each measure that the condition doesn't test.
proof fn can_be(condition: Condition, bounds: [Range], links: [Link], start: [Int], truth: Bool) {
  require is_well_formed(condition), has_only_open_tests(condition, bounds)
  require fits_in_a_list(bounds), is_possible(start, bounds), keeps_links(start, links)
  require has_all_cuts([], condition, bounds, links)
  claim not is_always(condition, bounds, links, not truth)

  prove every measure: Int {
    if depends_on(condition, measure) {
      count_tests(condition, measure) == 1
        and every link in links { link.from != measure and link.to != measure }
    }
  } by {
    open_test_has_edge(condition, bounds, measure)
  }

  spec world = range_list(0, bounds.size).map(at => {
    if depends_on(condition, at) { value_for(condition, at, bounds[at], truth) } else { start[at] }
  })

  values_decide(condition, bounds, world, truth)
}

proof fn can_go_either_way(condition: Condition, bounds: [Range], links: [Link]) {
  require fits_in_a_list(bounds), condition is not :settled(_)
  claim if is_ready_for_cuts(condition, bounds, links, []) {
    every truth: Bool { not is_always(condition, bounds, links, truth) }
  }

  if is_ready_for_cuts(condition, bounds, links, []) {
    has_a_world(bounds, links)
    prove every start: [Int] {
      if is_possible(start, bounds) and keeps_links(start, links) {
        not is_always(condition, bounds, links, true)
          and not is_always(condition, bounds, links, false)
      }
    } by {
      can_be(condition, bounds, links, start, true)
      can_be(condition, bounds, links, start, false)
    }
  }
}

proof fn has_a_world(bounds: [Range], links: [Link]) {
  require fits_in_a_list(bounds)
  claim if are_consistent(bounds, links) {
    any world: [Int] { is_possible(world, bounds) and keeps_links(world, links) }
  }

  if are_consistent(bounds, links) { times.hold_together(links, bounds) }
}

spec fn can_hold_at(measure: Size, bounds: [Range], links: [Link]) -> Bool {
  every link in links { not link.joins(measure) or times.can_hold(link, bounds) }
}

// Whether `side` is `bounds`, with the measure limited to these values.
spec fn is_side(side: [Range], bounds: [Range], measure: Int, low: Int, high: Int) -> Bool {
  side.size == bounds.size and every at in 0..bounds.size {
    if at == measure {
      side[at].low == low and side[at].high == high
    } else {
      side[at] == bounds[at]
    }
  }
}

// A side of a cut is only left out if it has no world, and then the other side has one.
proof fn sides_keep_links(
  bounds: [Range],
  links: [Link],
  cut: Cut,
  lower: [Range],
  upper: [Range],
) {
  require fits_in_a_list(bounds), is_inside(cut, bounds)
  require is_side(lower, bounds, cut.measure, bounds[cut.measure].low, cut.at - 1)
  require is_side(upper, bounds, cut.measure, cut.at, bounds[cut.measure].high)
  claim every world: [Int] {
    if is_possible(world, bounds) and keeps_links(world, links) {
      side = if world[cut.measure] < cut.at { lower } else { upper }
      has_values(lower)
        and has_values(upper)
        and is_possible(world, side)
        and can_hold_at(cut.measure, side, links)
    }
  }

  claim if are_consistent(bounds, links) {
    (can_hold_at(cut.measure, lower, links) or can_hold_at(cut.measure, upper, links))
      and has_values(lower)
      and has_values(upper)
      and are_consistent(lower, links) == can_hold_at(cut.measure, lower, links)
      and are_consistent(upper, links) == can_hold_at(cut.measure, upper, links)
  }

  has_a_world(bounds, links)
}

// A condition has one value in every world, once it can't tell any measure's values apart.
pub proof fn known_measures_decide(condition: Condition, bounds: [Range], alike: Range) {
  require fits_in_a_list(bounds)

  spec are_known = every at in 0..bounds.size {
    if depends_on(condition, at) and bounds[at].low != bounds[at].high {
      alike.low <= bounds[at].low
        and bounds[at].high <= alike.high
        and treats_alike(condition, at, alike)
    }
  }

  claim if are_known {
    is_always(condition, bounds, [], true) or is_always(condition, bounds, [], false)
  }
}
