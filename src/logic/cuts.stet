// The cases of a measure whose values have an order. Each stretch between two cuts is one case.
part of logic

// Divides a measure's values into those below `at`, and the rest.
data Cut { measure: Size, at: Int }

// The points where a test's result changes, for each measure that has several tests or a link.
fn cuts_of(condition: Condition, bounds: [Range], links: [Link]) -> List<Cut> {
  claim has_all_cuts(result, condition, bounds, links)
  claim every cut in result { depends_on(condition, cut.measure) }
  claim every cut in result { makes_cases(cut.measure, condition, links) }

  var tests = List<Test>(), cuts = List<Cut>()
  condition.list_tests(edit tests)
  for done, test in tests {
    invariant every cut: Cut {
      if needs_cut(condition, bounds, links, cut)
          and any earlier in tests[..done] { is_edge(earlier, cut) } {
        cuts.has(cut)
      }
    }

    invariant every cut in cuts { depends_on(condition, cut.measure) }
    invariant every cut in cuts { makes_cases(cut.measure, condition, links) }

    is_repeated = tests.count(other => other.measure == test.measure) > 1
    if is_repeated or is_linked(test.measure, links) { test.list_cuts(bounds, edit cuts) }
  }

  // A time comes after its date, so that it's only left open where the date can't decide.
  cuts.sort_by(cut => (links.any(link => link.to == cut.measure), cut.measure, cut.at))
  cuts.dedup()
  cuts
}

fn Test.list_cuts(self, bounds: [Range], edit cuts: List<Cut>) {
  claim every cut: Cut {
    if (old cuts).has(cut) or (is_edge(self, cut) and is_inside(cut, bounds)) { cuts.has(cut) }
  }

  claim every cut in cuts { (old cuts).has(cut) or cut.measure == @measure }

  for range in @accepted {
    below = Cut { measure: @measure, at: range.low }
    above = Cut { measure: @measure, at: range.high + 1 }
    if below.divides(bounds) { cuts.push(below) }
    if above.divides(bounds) { cuts.push(above) }
  }
}

fn Condition.list_tests(self, edit tests: List<Test>) {
  claim tests == old tests + tests_in(self)

  match self {
    :settled(_) => {}
    :check(test) => tests.push(test)
    :opposite(inner) => inner.list_tests(edit tests)
    :both(left, right) | :either(left, right) => {
      left.list_tests(edit tests)
      right.list_tests(edit tests)
    }
  }
}

fn Cut.divides(self, bounds: [Range]) -> Bool {
  bounds[@measure].low < @at <= bounds[@measure].high
}

fn is_linked(measure: Size, links: [Link]) -> Bool { links.any(link => link.joins(measure)) }

// Whether the links can still hold, now that this measure's bounds have narrowed.
fn can_keep(links: [Link], measure: Size, bounds: [Range]) -> Bool {
  claim if has_values(bounds) { result == can_hold_at(measure, bounds, links) }

  links.all(link => not link.joins(measure) or link.fits(bounds))
}

// Works out both sides of each cut. Both take the later cuts in the same order, so if they mean the
// same they come out equal, and then the cut doesn't matter.
fn split_at_cuts(condition: Condition, bounds: [Range], links: [Link], cuts: [Cut]) -> Condition {
  claim agree(result, condition, bounds, links)
  claim adds_only_cuts(result, condition, cuts)
  claim if is_settled_or_has_test(condition) { is_settled_or_has_test(result) }

  claim if is_ready_for_cuts(condition, bounds, links, cuts) {
    every truth: Bool {
      if is_always(condition, bounds, links, truth) { result == :settled(truth) }
    }
  }

  claim terminates
  decreases cuts.size

  proof has_a_world(bounds, links)
  if condition is :settled(_) { return condition }

  // Linked measures can say the same in different terms, so each is cut even if it isn't mentioned.
  next = cuts.find_where(cut => {
    cut.divides(bounds) and (is_linked(cut.measure, links) or condition.mentions(cut.measure))
  }) else {
    proof can_go_either_way(condition, bounds, links)
    return condition
  }

  Cut { measure, at } = cuts[next]
  lower = Range { low: bounds[measure].low, high: at - 1 }
  upper = Range { low: at, high: bounds[measure].high }

  var lower_bounds = copy bounds, upper_bounds = copy bounds
  lower_bounds[measure] = lower
  upper_bounds[measure] = upper

  proof sides_keep_links(bounds, links, cuts[next], lower_bounds, upper_bounds)
  later_cuts = cuts[next + 1..]
  if not can_keep(links, measure, lower_bounds) {
    // allow(deep-input): Each level uses up a cut, and `has_few_cases` limits those in a call.
    return split_at_cuts(simplify(condition, upper_bounds), upper_bounds, links, later_cuts)
  }

  if_lower = split_at_cuts(simplify(condition, lower_bounds), lower_bounds, links, later_cuts)
  if not can_keep(links, measure, upper_bounds) { return if_lower }

  if_upper = split_at_cuts(simplify(condition, upper_bounds), upper_bounds, links, later_cuts)
  if if_lower == if_upper { return if_lower }

  is_lower = Condition.check(Test { measure, accepted: [lower] })
  :either(:both(is_lower, if_lower), :both(:opposite(is_lower), if_upper))
}
