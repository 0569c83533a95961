// Drops the settled parts of a condition, by looking at one test at a time.
part of logic

// Returns the condition without the parts that the bounds settle.
pub fn simplify(condition: Condition, bounds: [Range]) -> Condition {
  claim every world: [Int] {
    if is_possible(world, bounds) { holds(result, world) == holds(condition, world) }
  }

  claim match result {
    :settled(truth) => truth_of(condition, bounds) == truth
    else => truth_of(condition, bounds) is none
  }

  claim every measure: Int {
    depends_on(result, measure) == is_open(condition, bounds, measure)
  }

  claim is_settled_or_has_test(result)

  // It keeps only open tests, and adds none.
  claim result is :settled(_) or has_only_open_tests(result, bounds)
  claim if is_well_formed(condition) { is_well_formed(result) }
  claim every measure: Int {
    count_tests(result, measure) <= count_tests(condition, measure)
  }

  claim every cut: Cut {
    if has_edge(result, cut) { has_edge(condition, cut) }
  }

  claim every test: Test {
    if has_test(result, test) { has_test(condition, test) }
  }

  match condition {
    :settled(_) => condition
    :check(test) => {
      known = bounds[test.measure]
      if test.accepted.any(range => range.covers(known)) { return :settled(true) }
      if test.accepted.any(range => range.overlaps(known)) { condition } else { :settled(false) }
    }
    :opposite(inner) => match simplify(inner, bounds) {
      :settled(truth) => :settled(not truth)
      open => :opposite(open)
    }
    :both(left, right) => match (simplify(left, bounds), simplify(right, bounds)) {
      (:settled(false), _) | (_, :settled(false)) => :settled(false)
      (:settled(true), other) | (other, :settled(true)) => other
      (open_left, open_right) => :both(open_left, open_right)
    }
    :either(left, right) => match (simplify(left, bounds), simplify(right, bounds)) {
      (:settled(true), _) | (_, :settled(true)) => :settled(true)
      (:settled(false), other) | (other, :settled(false)) => other
      (open_left, open_right) => :either(open_left, open_right)
    }
  }
}
