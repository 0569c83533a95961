// Conditions on numbered measures whose values may be only partly known.
//
// A *world* gives each measure a value, and in it a condition is simply true or false. What's known
// is a list of *bounds*, with the range that each measure's value has to be in, and of *links*,
// which limit the values that two measures can have together.
//
// This file says what a condition means, and the parts in logic/ decide one.
part logic/cases, logic/choices, logic/cuts, logic/simplify, proofs/choices, proofs/logic

import ./times { keeps_links, Link }

// Both ends are included. It's empty if `high` is below `low`.
pub data Range { low: Int, high: Int }

pub fn exactly(value: Int) -> Range { Range { low: value, high: value } }

fn Range.covers(self, other: Range) -> Bool { @low <= other.low and other.high <= @high }

pub fn Range.overlaps(self, other: Range) -> Bool { max(@low, other.low) <= min(@high, other.high) }

// It passes if the measure's value is in any of the ranges, which mustn't touch each other.
pub data Test { measure: Size, accepted: List<Range> }

pub type Condition =
  | settled(Bool)
  | check(Test)
  | opposite(Condition)
  | both(Condition, Condition)
  | either(Condition, Condition)

// ## What a condition means

pub spec fn holds(condition: Condition, world: [Int]) -> Bool {
  match condition {
    :settled(truth) => truth
    :check(test) => world.get(test.measure) is some(value) and is_among(value, test.accepted)
    :opposite(inner) => not holds(inner, world)
    :both(left, right) => holds(left, world) and holds(right, world)
    :either(left, right) => holds(left, world) or holds(right, world)
  }
}

pub spec fn is_among(value: Int, ranges: [Range]) -> Bool {
  any range in ranges { range.low <= value <= range.high }
}

pub spec fn is_possible(world: [Int], bounds: [Range]) -> Bool {
  world.size == bounds.size
    and every i in 0..bounds.size { bounds[i].low <= world[i] <= bounds[i].high }
}

pub spec fn depends_on(condition: Condition, measure: Int) -> Bool {
  match condition {
    :settled(_) => false
    :check(test) => test.measure == measure
    :opposite(inner) => depends_on(inner, measure)
    :both(left, right) | :either(left, right) =>
      depends_on(left, measure) or depends_on(right, measure)
  }
}

// Whether each test of the measure has one result for all of these values.
pub spec fn treats_alike(condition: Condition, measure: Int, values: Range) -> Bool {
  match condition {
    :settled(_) => true
    :check(test) => test.measure != measure
      or (every value in values.low..=values.high { is_among(value, test.accepted) })
      or (every value in values.low..=values.high { not is_among(value, test.accepted) })
    :opposite(inner) => treats_alike(inner, measure, values)
    :both(left, right) | :either(left, right) =>
      treats_alike(left, measure, values) and treats_alike(right, measure, values)
  }
}

pub spec fn is_settled_or_has_test(condition: Condition) -> Bool {
  condition is :settled(_) or any measure: Int { depends_on(condition, measure) }
}

pub spec fn is_always(condition: Condition, bounds: [Range], links: [Link], truth: Bool) -> Bool {
  every world: [Int] {
    if is_possible(world, bounds) and keeps_links(world, links) { holds(condition, world) == truth }
  }
}

// Whether the two mean the same in every possible world.
spec fn agree(outcome: Condition, condition: Condition, bounds: [Range], links: [Link]) -> Bool {
  every world: [Int] {
    if is_possible(world, bounds) and keeps_links(world, links) {
      holds(outcome, world) == holds(condition, world)
    }
  }
}

pub spec fn are_apart(ranges: [Range]) -> Bool {
  every range in ranges {
    range.high < range.low
      or every other in ranges { not other.low <= range.high + 1 <= other.high }
  }
}

// Whether no test has ranges that touch.
pub spec fn is_well_formed(condition: Condition) -> Bool {
  match condition {
    :settled(_) => true
    :check(test) => are_apart(test.accepted)
    :opposite(inner) => is_well_formed(inner)
    :both(left, right) | :either(left, right) => is_well_formed(left) and is_well_formed(right)
  }
}

// One more than the highest measure that's tested.
pub spec fn measures_needed(condition: Condition) -> Int {
  match condition {
    :settled(_) => 0
    :check(test) => test.measure + 1
    :opposite(inner) => measures_needed(inner)
    :both(left, right) | :either(left, right) => max(measures_needed(left), measures_needed(right))
  }
}

pub spec fn has_values(bounds: [Range]) -> Bool {
  every range in bounds { range.low <= range.high }
}

// Whether each measure has a value, each link can hold, and no link has been left out.
pub spec fn are_consistent(bounds: [Range], links: [Link]) -> Bool {
  has_values(bounds)
    and times.are_complete(links)
    and every link in links { times.can_hold(link, bounds) }
}

// A part's value in three-valued logic, where none is "unknown".
pub spec fn truth_of(condition: Condition, bounds: [Range]) -> Bool? {
  match condition {
    :settled(truth) => truth
    :check(test) => {
      known = bounds.get(test.measure) else return false
      if any range in test.accepted { range.low <= known.low and known.high <= range.high } {
        return true
      }

      if every range in test.accepted { max(range.low, known.low) > min(range.high, known.high) } {
        return false
      }

      none
    }
    :opposite(inner) => not (try truth_of(inner, bounds))
    :both(left, right) => {
      if truth_of(left, bounds) == false or truth_of(right, bounds) == false { return false }
      if truth_of(left, bounds) == true and truth_of(right, bounds) == true { true } else { none }
    }
    :either(left, right) => {
      if truth_of(left, bounds) == true or truth_of(right, bounds) == true { return true }
      if truth_of(left, bounds) == false and truth_of(right, bounds) == false {
        false
      } else {
        none
      }
    }
  }
}

// Whether the measure has a test that's unknown, and isn't inside any part that's settled.
pub spec fn is_open(condition: Condition, bounds: [Range], measure: Int) -> Bool {
  claim if result { depends_on(condition, measure) }
  claim if result {
    bounds.get(measure) is some(known) and known.low < known.high
  }

  if truth_of(condition, bounds) is not none { return false }
  match condition {
    :settled(_) => false
    :check(test) => test.measure == measure
    :opposite(inner) => is_open(inner, bounds, measure)
    :both(left, right) | :either(left, right) =>
      is_open(left, bounds, measure) or is_open(right, bounds, measure)
  }
}

// ## Looking into a condition

pub fn Condition.mentions(self, measure: Int) -> Bool {
  claim result == depends_on(self, measure)

  match self {
    :settled(_) => false
    :check(test) => test.measure == measure
    :opposite(inner) => inner.mentions(measure)
    :both(left, right) | :either(left, right) => left.mentions(measure) or right.mentions(measure)
  }
}

// Whether the measure has a test that some of these values pass, and others fail.
pub fn Condition.tells_apart(self, measure: Int, values: Range) -> Bool {
  claim if not result { treats_alike(self, measure, values) }

  match self {
    :settled(_) => false
    :check(test) => test.measure == measure
      and test.accepted.any(range => range.overlaps(values))
      and not test.accepted.any(range => range.covers(values))
    :opposite(inner) => inner.tells_apart(measure, values)
    :both(left, right) | :either(left, right) =>
      left.tells_apart(measure, values) or right.tells_apart(measure, values)
  }
}
