// Why `reduce` settles all that can be settled.
//
// An open test has an edge inside its measure's bounds. So when `split` has no cut left, no measure
// has two tests. Each test can then be passed or failed without regard to the others, and so the
// whole condition can be made true or false.
part of logic

spec fn tests_in(condition: Condition) -> [Test] {
  claim every measure: Int {
    result.count(test => test.measure == measure) == count_tests(condition, measure)
  }

  claim every cut: Cut {
    if has_edge(condition, cut) {
      any test in result { is_edge(test, cut) }
    }
  }

  match condition {
    :settled(_) => []
    :check(test) => [test]
    :opposite(inner) => tests_in(inner)
    :both(left, right) | :either(left, right) => tests_in(left) + tests_in(right)
  }
}

spec fn count_tests(condition: Condition, measure: Int) -> Int {
  claim result >= 0 and (result > 0) == depends_on(condition, measure)

  match condition {
    :settled(_) => 0
    :check(test) => if test.measure == measure { 1 } else { 0 }
    :opposite(inner) => count_tests(inner, measure)
    :both(left, right) | :either(left, right) =>
      count_tests(left, measure) + count_tests(right, measure)
  }
}

spec fn is_edge(test: Test, cut: Cut) -> Bool {
  cut.measure == test.measure
    and any range in test.accepted { cut.at == range.low or cut.at == range.high + 1 }
}

spec fn has_edge(condition: Condition, cut: Cut) -> Bool {
  match condition {
    :settled(_) => false
    :check(test) => is_edge(test, cut)
    :opposite(inner) => has_edge(inner, cut)
    :both(left, right) | :either(left, right) => has_edge(left, cut) or has_edge(right, cut)
  }
}

spec fn is_inside(cut: Cut, bounds: [Range]) -> Bool {
  bounds.get(cut.measure) is some(known) and known.low < cut.at <= known.high
}

spec fn needs_cut(condition: Condition, bounds: [Range], cut: Cut) -> Bool {
  count_tests(condition, cut.measure) > 1 and has_edge(condition, cut) and is_inside(cut, bounds)
}

spec fn has_all_cuts(cuts: [Cut], condition: Condition, bounds: [Range]) -> Bool {
  every cut: Cut {
    if needs_cut(condition, bounds, cut) { cuts.has(cut) }
  }
}

spec fn has_only_open_tests(condition: Condition, bounds: [Range]) -> Bool {
  match condition {
    :settled(_) => false
    :check(_) => truth_of(condition, bounds) is none
    :opposite(inner) => has_only_open_tests(inner, bounds)
    :both(left, right) | :either(left, right) =>
      has_only_open_tests(left, bounds) and has_only_open_tests(right, bounds)
  }
}

spec fn is_ready_to_split(condition: Condition, bounds: [Range], cuts: [Cut]) -> Bool {
  is_well_formed(condition)
    and has_values(bounds)
    and (condition is :settled(_) or has_only_open_tests(condition, bounds))
    and has_all_cuts(cuts, condition, bounds)
}

// A value in `known` for which an open test has this result.
spec fn value_for_test(accepted: [Range], known: Range, truth: Bool) -> Int {
  claim if known.low <= known.high { known.low <= result <= known.high }

  if truth {
    range = accepted.first_where(range => max(range.low, known.low) <= min(range.high, known.high))
      else return known.low
    max(range.low, known.low)
  } else {
    range =
      accepted.first_where(range => range.low <= known.low <= range.high) else return known.low
    min(range.high + 1, known.high)
  }
}

// The value that the measure needs, for every part of the condition to pull towards `truth`.
spec fn value_for(condition: Condition, measure: Int, known: Range, truth: Bool) -> Int {
  claim if known.low <= known.high { known.low <= result <= known.high }

  match condition {
    :settled(_) => known.low
    :check(test) => value_for_test(test.accepted, known, truth)
    :opposite(inner) => value_for(inner, measure, known, not truth)
    :both(left, right) | :either(left, right) => if depends_on(left, measure) {
      value_for(left, measure, known, truth)
    } else {
      value_for(right, measure, known, truth)
    }
  }
}

proof fn values_decide(condition: Condition, bounds: [Range], world: [Int], truth: Bool) {
  require is_well_formed(condition), has_only_open_tests(condition, bounds)
  require every measure: Int { count_tests(condition, measure) <= 1 }
  require world.size == bounds.size
  require every at in 0..bounds.size {
    if depends_on(condition, at) { world[at] == value_for(condition, at, bounds[at], truth) }
  }

  claim holds(condition, world) == truth

  match condition {
    :settled(_) => {}
    :check(test) => prove depends_on(condition, test.measure)
    :opposite(inner) => values_decide(inner, bounds, world, not truth)
    :both(left, right) | :either(left, right) => {
      values_decide(left, bounds, world, truth)
      values_decide(right, bounds, world, truth)
    }
  }
}

proof fn open_test_has_edge(condition: Condition, bounds: [Range], measure: Int) {
  require has_only_open_tests(condition, bounds), depends_on(condition, measure)
  claim any cut: Cut {
    cut.measure == measure and has_edge(condition, cut) and is_inside(cut, bounds)
  }

  match condition {
    :settled(_) => {}
    :check(test) => {
      spec known = bounds[measure]
      if test.accepted.first_where(
        range => max(range.low, known.low) <= min(range.high, known.high)
      ) is some(range) {
        spec cut = Cut {
          measure: test.measure,
          at: if range.low > known.low { range.low } else { range.high + 1 },
        }

        prove has_edge(condition, cut) and is_inside(cut, bounds)
      }
    }
    :opposite(inner) => open_test_has_edge(inner, bounds, measure)
    :both(left, right) | :either(left, right) => if depends_on(left, measure) {
      open_test_has_edge(left, bounds, measure)
    } else {
      open_test_has_edge(right, bounds, measure)
    }
  }
}

proof fn can_be(condition: Condition, bounds: [Range], truth: Bool) {
  require is_well_formed(condition), has_values(bounds), has_only_open_tests(condition, bounds)
  require bounds.size <= 1 << 48
  require has_all_cuts([], condition, bounds)
  claim not is_always(condition, bounds, not truth)

  prove every measure: Int { count_tests(condition, measure) <= 1 } by {
    if depends_on(condition, measure) { open_test_has_edge(condition, bounds, measure) }
  }

  spec world = range_list(0, bounds.size).map(at => value_for(condition, at, bounds[at], truth))
  values_decide(condition, bounds, world, truth)
}

proof fn can_go_either_way(condition: Condition, bounds: [Range]) {
  require bounds.size <= 1 << 48
  claim if is_ready_to_split(condition, bounds, []) {
    every truth: Bool {
      if is_always(condition, bounds, truth) { condition == :settled(truth) }
    }
  }

  if is_ready_to_split(condition, bounds, []) {
    if condition is :settled(_) {
      has_a_world(bounds)
    } else {
      can_be(condition, bounds, true)
      can_be(condition, bounds, false)
    }
  }
}

proof fn has_a_world(bounds: [Range]) {
  require bounds.size <= 1 << 48
  claim if has_values(bounds) {
    any world: [Int] { is_possible(world, bounds) }
  }

  if has_values(bounds) { prove is_possible(bounds.map(range => range.low), bounds) }
}

// A condition has one value in every world, once all of its measures are known.
pub proof fn known_measures_decide(condition: Condition, bounds: [Range]) {
  require bounds.size <= 1 << 48

  spec are_known = every at in 0..bounds.size {
    if depends_on(condition, at) { bounds[at].low == bounds[at].high }
  }

  claim if are_known {
    is_always(condition, bounds, true) or is_always(condition, bounds, false)
  }
}
