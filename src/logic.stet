// Conditions on numbered measures whose values may be only partly known.
//
// A *world* gives each measure a value, and in it a condition is simply true or false. What's known
// is a list of *bounds*, with the range that each measure's value has to be in, and of *links*,
// which limit the values that two measures can have together.
part proofs/choices, proofs/logic

import ./times { keeps_links, Link }

// Both ends are included. It's empty if `high` is below `low`.
pub data Range { low: Int, high: Int }

pub fn exactly(value: Int) -> Range { Range { low: value, high: value } }

// It passes if the measure's value is in any of the ranges, which mustn't touch each other.
pub data Test { measure: Size, accepted: List<Range> }

pub type Condition =
  | settled(Bool)
  | check(Test)
  | opposite(Condition)
  | both(Condition, Condition)
  | either(Condition, Condition)

// ## What a condition means

pub spec fn holds(condition: Condition, world: [Int]) -> Bool {
  match condition {
    :settled(truth) => truth
    :check(test) => world.get(test.measure) is some(value) and passes(value, test)
    :opposite(inner) => not holds(inner, world)
    :both(left, right) => holds(left, world) and holds(right, world)
    :either(left, right) => holds(left, world) or holds(right, world)
  }
}

spec fn passes(value: Int, test: Test) -> Bool {
  any range in test.accepted { range.low <= value <= range.high }
}

pub spec fn is_possible(world: [Int], bounds: [Range]) -> Bool {
  world.size == bounds.size
    and every i in 0..bounds.size { bounds[i].low <= world[i] <= bounds[i].high }
}

pub spec fn depends_on(condition: Condition, measure: Int) -> Bool {
  match condition {
    :settled(_) => false
    :check(test) => test.measure == measure
    :opposite(inner) => depends_on(inner, measure)
    :both(left, right) | :either(left, right) =>
      depends_on(left, measure) or depends_on(right, measure)
  }
}

// Whether each test of the measure has one result for all of these values.
pub spec fn treats_alike(condition: Condition, measure: Int, values: Range) -> Bool {
  match condition {
    :settled(_) => true
    :check(test) => test.measure != measure
      or (every value in values.low..=values.high { passes(value, test) })
      or (every value in values.low..=values.high { not passes(value, test) })
    :opposite(inner) => treats_alike(inner, measure, values)
    :both(left, right) | :either(left, right) =>
      treats_alike(left, measure, values) and treats_alike(right, measure, values)
  }
}

pub spec fn is_settled_or_has_test(condition: Condition) -> Bool {
  condition is :settled(_) or any measure: Int { depends_on(condition, measure) }
}

pub spec fn is_always(condition: Condition, bounds: [Range], links: [Link], truth: Bool) -> Bool {
  every world: [Int] {
    if is_possible(world, bounds) and keeps_links(world, links) { holds(condition, world) == truth }
  }
}

pub spec fn are_apart(ranges: [Range]) -> Bool {
  every range in ranges {
    range.high < range.low
      or every other in ranges { not other.low <= range.high + 1 <= other.high }
  }
}

// Whether no test has ranges that touch.
pub spec fn is_well_formed(condition: Condition) -> Bool {
  match condition {
    :settled(_) => true
    :check(test) => are_apart(test.accepted)
    :opposite(inner) => is_well_formed(inner)
    :both(left, right) | :either(left, right) => is_well_formed(left) and is_well_formed(right)
  }
}

// One more than the highest measure that's tested.
pub spec fn measures_needed(condition: Condition) -> Int {
  match condition {
    :settled(_) => 0
    :check(test) => test.measure + 1
    :opposite(inner) => measures_needed(inner)
    :both(left, right) | :either(left, right) => max(measures_needed(left), measures_needed(right))
  }
}

pub spec fn has_values(bounds: [Range]) -> Bool {
  every range in bounds { range.low <= range.high }
}

// Whether each measure has a value, each link can hold, and no link has been left out.
pub spec fn are_consistent(bounds: [Range], links: [Link]) -> Bool {
  has_values(bounds)
    and times.are_complete(links)
    and every link in links { times.can_hold(link, bounds) }
}

// A part's value in three-valued logic, where none is "unknown".
pub spec fn truth_of(condition: Condition, bounds: [Range]) -> Bool? {
  match condition {
    :settled(truth) => truth
    :check(test) => {
      known = bounds.get(test.measure) else return false
      if any range in test.accepted { range.low <= known.low and known.high <= range.high } {
        return true
      }

      if every range in test.accepted { max(range.low, known.low) > min(range.high, known.high) } {
        return false
      }

      none
    }
    :opposite(inner) => not (try truth_of(inner, bounds))
    :both(left, right) => {
      if truth_of(left, bounds) == false or truth_of(right, bounds) == false { return false }
      if truth_of(left, bounds) == true and truth_of(right, bounds) == true { true } else { none }
    }
    :either(left, right) => {
      if truth_of(left, bounds) == true or truth_of(right, bounds) == true { return true }
      if truth_of(left, bounds) == false and truth_of(right, bounds) == false {
        false
      } else {
        none
      }
    }
  }
}

// Whether the measure has a test that's unknown, and isn't inside any part that's settled.
pub spec fn is_open(condition: Condition, bounds: [Range], measure: Int) -> Bool {
  claim if result { depends_on(condition, measure) }
  claim if result {
    bounds.get(measure) is some(known) and known.low < known.high
  }

  if truth_of(condition, bounds) is not none { return false }
  match condition {
    :settled(_) => false
    :check(test) => test.measure == measure
    :opposite(inner) => is_open(inner, bounds, measure)
    :both(left, right) | :either(left, right) =>
      is_open(left, bounds, measure) or is_open(right, bounds, measure)
  }
}

// ## Dropping the settled parts

// Returns the condition without the parts that the bounds settle.
pub fn simplify(condition: Condition, bounds: [Range]) -> Condition {
  claim every world: [Int] {
    if is_possible(world, bounds) { holds(result, world) == holds(condition, world) }
  }

  claim match result {
    :settled(truth) => truth_of(condition, bounds) == truth
    else => truth_of(condition, bounds) is none
  }

  claim every measure: Int {
    depends_on(result, measure) == is_open(condition, bounds, measure)
  }

  claim is_settled_or_has_test(result)

  // It keeps only open tests, and adds none.
  claim result is :settled(_) or has_only_open_tests(result, bounds)
  claim if is_well_formed(condition) { is_well_formed(result) }
  claim every measure: Int {
    count_tests(result, measure) <= count_tests(condition, measure)
  }

  claim every cut: Cut {
    if has_edge(result, cut) { has_edge(condition, cut) }
  }

  claim every test: Test {
    if has_test(result, test) { has_test(condition, test) }
  }

  match condition {
    :settled(_) => condition
    :check(test) => {
      known = bounds[test.measure]
      if test.accepted.any(range => range.covers(known)) { return :settled(true) }
      if test.accepted.any(range => range.overlaps(known)) { condition } else { :settled(false) }
    }
    :opposite(inner) => match simplify(inner, bounds) {
      :settled(truth) => :settled(not truth)
      open => :opposite(open)
    }
    :both(left, right) => match (simplify(left, bounds), simplify(right, bounds)) {
      (:settled(false), _) | (_, :settled(false)) => :settled(false)
      (:settled(true), other) | (other, :settled(true)) => other
      (open_left, open_right) => :both(open_left, open_right)
    }
    :either(left, right) => match (simplify(left, bounds), simplify(right, bounds)) {
      (:settled(true), _) | (_, :settled(true)) => :settled(true)
      (:settled(false), other) | (other, :settled(false)) => other
      (open_left, open_right) => :either(open_left, open_right)
    }
  }
}

fn Range.covers(self, other: Range) -> Bool { @low <= other.low and other.high <= @high }

pub fn Range.overlaps(self, other: Range) -> Bool { max(@low, other.low) <= min(@high, other.high) }

pub fn Condition.mentions(self, measure: Int) -> Bool {
  claim result == depends_on(self, measure)

  match self {
    :settled(_) => false
    :check(test) => test.measure == measure
    :opposite(inner) => inner.mentions(measure)
    :both(left, right) | :either(left, right) => left.mentions(measure) or right.mentions(measure)
  }
}

// Whether the measure has a test that some of these values pass, and others fail.
pub fn Condition.tells_apart(self, measure: Int, values: Range) -> Bool {
  claim if not result { treats_alike(self, measure, values) }

  match self {
    :settled(_) => false
    :check(test) => test.measure == measure
      and test.accepted.any(range => range.overlaps(values))
      and not test.accepted.any(range => range.covers(values))
    :opposite(inner) => inner.tells_apart(measure, values)
    :both(left, right) | :either(left, right) =>
      left.tells_apart(measure, values) or right.tells_apart(measure, values)
  }
}

// ## Trying each case
//
// `simplify` looks at one test at a time, which is exact unless a measure has several. It leaves
// `(clinical and years <= 9) or (not clinical and years <= 7)` open at 5 years, though either
// answer passes. So `reduce` tries each stretch of such a measure's values in turn. It does the
// same for a linked measure, and leaves out the cases that a link rules out.
//
// The measures in `unordered` are choices, whose order mustn't matter. So their stretches are
// gathered into groups, and each group is one case.

// Divides a measure's values into those below `at`, and the rest.
data Cut { measure: Size, at: Int }

// Choices that every test treats alike, so that one can stand for them all.
data Group { example: Int, members: List<Range> = [] }

data Grouping { measure: Size, groups: List<Group> }

// A measure has either a grouping or cuts.
data Cases { groupings: List<Grouping>, cuts: List<Cut> }

// Returns what's left to decide. It's settled if every possible world agrees, and otherwise it
// mentions only the measures that could change the answer.
pub fn reduce(
  condition: Condition,
  bounds: [Range],
  links: [Link],
  unordered: [Size],
) -> Condition {
  claim every world: [Int] {
    if is_possible(world, bounds) and keeps_links(world, links) {
      holds(result, world) == holds(condition, world)
    }
  }

  claim if truth_of(condition, bounds) is some(truth) { result == :settled(truth) }
  claim every measure: Int {
    if depends_on(result, measure) { is_open(condition, bounds, measure) }
  }

  claim is_settled_or_has_test(result)

  // Nothing is left open if every possible world agrees.
  claim if is_well_formed(condition) and are_consistent(bounds, links) {
    every truth: Bool {
      if is_always(condition, bounds, links, truth) { result == :settled(truth) }
    }
  }

  proof has_a_world(bounds, links)
  open = simplify(condition, bounds)
  if open is :settled(_) { return open }

  cases = cases_of(open, bounds, links, unordered)
  split_choices(open, bounds, links, cases.groupings, cases.cuts)
}

// Whether `reduce` tries at most `limit` cases, for these bounds or any narrower ones.
pub fn has_few_cases(
  condition: Condition,
  bounds: [Range],
  links: [Link],
  unordered: [Size],
  limit: u32,
) -> Bool {
  Cases { groupings, cuts } = cases_of(condition, bounds, links, unordered)
  counts = groupings.map(grouping => grouping.groups.size)
    + cuts.chunks_by(cut => cut.measure).map(own => own.size + 1)

  var cases = 1
  for count in counts {
    cases *= count
    if cases > limit { return false }
  }

  cases <= limit
}

fn cases_of(condition: Condition, bounds: [Range], links: [Link], unordered: [Size]) -> Cases {
  claim are_groupings_of(result.groupings, condition, bounds, links, result.cuts)
  claim has_all_cases(result.groupings, result.cuts, condition, bounds, links)
  claim every cut in result.cuts { depends_on(condition, cut.measure) }

  var cuts = cuts_of(condition, bounds, links)
  grouped = unordered.filter(measure => {
    cuts.any(cut => cut.measure == measure) and not is_linked(measure, links)
  })

  groupings = grouped.map(measure => grouping_of(condition, measure, bounds, cuts))
  cuts.retain(cut => not grouped.has(cut.measure))
  Cases { groupings, cuts }
}

fn grouping_of(condition: Condition, measure: Size, bounds: [Range], cuts: [Cut]) -> Grouping {
  claim result.measure == measure
  claim if has_cuts_for(measure, cuts, condition, bounds) {
    is_grouping_of(result, condition, bounds)
  }

  stretches = stretches_of(measure, bounds, cuts)
  groups = group_choices(condition, measure, stretches)
  proof groups_are_uniform(groups, stretches, condition, measure)
  Grouping { measure, groups }
}

fn stretches_of(measure: Size, bounds: [Range], cuts: [Cut]) -> List<Range> {
  spec known = bounds[measure]
  claim every value in known.low..=known.high { is_among(value, result) }
  claim every stretch in result {
    known.low <= stretch.low <= stretch.high <= known.high and every cut in cuts {
      cut.measure != measure or not stretch.low < cut.at <= stretch.high
    }
  }

  var stretches = List<Range>(), rest = bounds[measure]
  points = cuts.filter(cut => cut.measure == measure).map(cut => cut.at).sorted()
  for done, at in points {
    invariant known.low <= rest.low and rest.high == known.high
    invariant every point in points[..done] { point <= rest.low or point > rest.high }

    if rest.low < at <= rest.high {
      stretches.push(Range { ..rest, high: at - 1 })
      rest.low = at
    }
  }

  if rest.low <= rest.high { stretches.push(rest) }
  stretches
}

fn group_choices(condition: Condition, measure: Size, stretches: [Range]) -> List<Group> {
  claim every stretch in stretches {
    any group in result { group.members.has(stretch) }
  }

  claim every group in result { is_group_of(group, stretches, condition, measure) }

  var groups = Map<List<Bool>, Group>()
  for done, stretch in stretches {
    invariant every earlier in stretches[..done] {
      groups.get(results_of(condition, measure, earlier.low)) is some(group)
        and group.members.has(earlier)
    }

    invariant every key, group in groups {
      key == results_of(condition, measure, group.example)
        and is_group_of(group, stretches, condition, measure)
    }

    var results = List<Bool>()
    condition.list_results(measure, stretch.low, edit results)
    groups.get_or_insert(results, Group { example: stretch.low }).members.push(stretch)
  }

  groups.values()
}

// Lists whether the value passes each of the measure's tests.
fn Condition.list_results(self, measure: Size, value: Int, edit results: List<Bool>) {
  claim results == old results + results_of(self, measure, value)

  match self {
    :settled(_) => {}
    :check(test) => if test.measure == measure {
      results.push(test.accepted.any(range => range.low <= value <= range.high))
    }
    :opposite(inner) => inner.list_results(measure, value, edit results)
    :both(left, right) | :either(left, right) => {
      left.list_results(measure, value, edit results)
      right.list_results(measure, value, edit results)
    }
  }
}

// The points where a test's result changes, for each measure that has several tests or a link.
fn cuts_of(condition: Condition, bounds: [Range], links: [Link]) -> List<Cut> {
  claim has_all_cuts(result, condition, bounds, links)
  claim every cut in result { depends_on(condition, cut.measure) }
  claim every cut in result { makes_cases(cut.measure, condition, links) }

  var tests = List<Test>(), cuts = List<Cut>()
  condition.list_tests(edit tests)
  for done, test in tests {
    invariant every cut: Cut {
      if needs_cut(condition, bounds, links, cut)
          and any earlier in tests[..done] { is_edge(earlier, cut) } {
        cuts.has(cut)
      }
    }

    invariant every cut in cuts { depends_on(condition, cut.measure) }
    invariant every cut in cuts { makes_cases(cut.measure, condition, links) }

    is_repeated = tests.count(other => other.measure == test.measure) > 1
    if is_repeated or is_linked(test.measure, links) { test.list_cuts(bounds, edit cuts) }
  }

  // A time comes after its date, so that it's only left open where the date can't decide.
  cuts.sort_by(cut => (links.any(link => link.to == cut.measure), cut.measure, cut.at))
  cuts.dedup()
  cuts
}

fn Test.list_cuts(self, bounds: [Range], edit cuts: List<Cut>) {
  claim every cut: Cut {
    if (old cuts).has(cut) or (is_edge(self, cut) and is_inside(cut, bounds)) { cuts.has(cut) }
  }

  claim every cut in cuts { (old cuts).has(cut) or cut.measure == @measure }

  for range in @accepted {
    below = Cut { measure: @measure, at: range.low }
    above = Cut { measure: @measure, at: range.high + 1 }
    if below.divides(bounds) { cuts.push(below) }
    if above.divides(bounds) { cuts.push(above) }
  }
}

fn Condition.list_tests(self, edit tests: List<Test>) {
  claim tests == old tests + tests_in(self)

  match self {
    :settled(_) => {}
    :check(test) => tests.push(test)
    :opposite(inner) => inner.list_tests(edit tests)
    :both(left, right) | :either(left, right) => {
      left.list_tests(edit tests)
      right.list_tests(edit tests)
    }
  }
}

fn Cut.divides(self, bounds: [Range]) -> Bool {
  bounds[@measure].low < @at <= bounds[@measure].high
}

fn is_linked(measure: Size, links: [Link]) -> Bool { links.any(link => link.joins(measure)) }

// Whether the links can still hold, now that this measure's bounds have narrowed.
fn can_keep(links: [Link], measure: Size, bounds: [Range]) -> Bool {
  claim if has_values(bounds) { result == can_hold_at(measure, bounds, links) }

  links.all(link => not link.joins(measure) or link.fits(bounds))
}

// Works out one choice from each group, and leaves the cuts to `split`. Every case takes the same
// later groupings, so cases that mean the same come out equal, and then the choice doesn't matter.
fn split_choices(
  condition: Condition,
  bounds: [Range],
  links: [Link],
  groupings: [Grouping],
  cuts: [Cut],
) -> Condition {
  spec is_sound = are_groupings_of(groupings, condition, bounds, links, cuts)
  spec is_complete = is_sound and is_ready_for_cases(condition, bounds, links, groupings, cuts)

  claim every world: [Int] {
    if is_sound and is_possible(world, bounds) and keeps_links(world, links) {
      holds(result, world) == holds(condition, world)
    }
  }

  claim adds_only_cuts(result, condition, cuts)
  claim if is_settled_or_has_test(condition) { is_settled_or_has_test(result) }
  claim every truth: Bool {
    if is_complete and is_always(condition, bounds, links, truth) { result == :settled(truth) }
  }

  claim terminates
  decreases groupings.size

  Grouping { measure, groups } = groupings.first() else return split(condition, bounds, links, cuts)
  later = groupings[1..]

  // allow(deep-input): Each level uses up a grouping, and a call has fewer of those than tests.
  if not condition.mentions(measure) { return split_choices(condition, bounds, links, later, cuts) }

  var outcomes = List<Condition>()
  for done, group in groups {
    invariant outcomes.size == done
    invariant every at, outcome in outcomes {
      if is_sound {
        stands_for(outcome, groups[at], measure, condition, bounds, links)
      }
    }

    invariant every truth: Bool {
      if is_complete and is_always(condition, bounds, links, truth) {
        every outcome in outcomes { outcome == :settled(truth) }
      }
    }

    var narrow = copy bounds
    narrow[measure] = exactly(group.example)
    open = simplify(condition, narrow)
    outcome = split_choices(open, narrow, links, later, cuts)
    proof choosing_keeps_cases(condition, bounds, links, groupings, cuts, group, open, narrow)
    proof example_stands_for_group(outcome, group, measure, condition, bounds, narrow, links)
    outcomes.push(outcome)
  }

  join_outcomes(measure, groups, outcomes)
}

fn join_outcomes(measure: Size, groups: [Group], take outcomes: List<Condition>) -> Condition {
  spec all = old outcomes
  require groups.size == outcomes.size > 0

  claim every world: [Int] {
    if any group in groups { is_in_group(world, measure, group) } {
      holds(result, world) == any at in 0..groups.size {
        is_in_group(world, measure, groups[at]) and holds(all[at], world)
      }
    }
  }

  claim every other: Int {
    if depends_on(result, other) {
      other == measure or any outcome in all { depends_on(outcome, other) }
    }
  }

  claim if every outcome in all { outcome == all[0] } {
    result == all[0]
  } else {
    depends_on(result, measure)
  }

  if outcomes[1..].all(outcome => outcome == outcomes[0]) { return outcomes.swap_remove(0) }

  var joined = Condition.settled(false)
  for done, outcome in take outcomes {
    invariant every world: [Int] {
      holds(joined, world) == any at in 0..done {
        is_in_group(world, measure, groups[at]) and holds(all[at], world)
      }
    }

    invariant done == 0 or depends_on(joined, measure)

    is_member = Condition.check(Test { measure, accepted: groups[done].members })
    joined = :either(joined, :both(is_member, outcome))
  }

  joined
}

// Works out both sides of each cut. Both take the later cuts in the same order, so if they mean the
// same they come out equal, and then the cut doesn't matter.
fn split(condition: Condition, bounds: [Range], links: [Link], cuts: [Cut]) -> Condition {
  claim every world: [Int] {
    if is_possible(world, bounds) and keeps_links(world, links) {
      holds(result, world) == holds(condition, world)
    }
  }

  claim every measure: Int {
    if depends_on(result, measure) {
      depends_on(condition, measure) or any cut in cuts { cut.measure == measure }
    }
  }

  claim if is_settled_or_has_test(condition) { is_settled_or_has_test(result) }

  claim if is_ready_to_split(condition, bounds, links, cuts) {
    every truth: Bool {
      if is_always(condition, bounds, links, truth) { result == :settled(truth) }
    }
  }

  claim terminates
  decreases cuts.size

  proof has_a_world(bounds, links)
  if condition is :settled(_) { return condition }

  // Linked measures can say the same in different terms, so each is cut even if it isn't mentioned.
  next = cuts.find_where(cut => {
    cut.divides(bounds) and (is_linked(cut.measure, links) or condition.mentions(cut.measure))
  }) else {
    proof can_go_either_way(condition, bounds, links)
    return condition
  }

  Cut { measure, at } = cuts[next]
  lower = Range { low: bounds[measure].low, high: at - 1 }
  upper = Range { low: at, high: bounds[measure].high }

  var lower_bounds = copy bounds, upper_bounds = copy bounds
  lower_bounds[measure] = lower
  upper_bounds[measure] = upper

  proof sides_keep_links(bounds, links, cuts[next], lower_bounds, upper_bounds)
  later_cuts = cuts[next + 1..]
  if not can_keep(links, measure, lower_bounds) {
    // allow(deep-input): Each level uses up a cut, and `has_few_cases` limits those in a call.
    return split(simplify(condition, upper_bounds), upper_bounds, links, later_cuts)
  }

  if_lower = split(simplify(condition, lower_bounds), lower_bounds, links, later_cuts)
  if not can_keep(links, measure, upper_bounds) { return if_lower }

  if_upper = split(simplify(condition, upper_bounds), upper_bounds, links, later_cuts)
  if if_lower == if_upper { return if_lower }

  is_lower = Condition.check(Test { measure, accepted: [lower] })
  :either(:both(is_lower, if_lower), :both(:opposite(is_lower), if_upper))
}
