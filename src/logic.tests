import random

const no = Range { low: 0, high: 0 }
const yes = Range { low: 1, high: 1 }
const unknown = Range { low: 0, high: 1 }

fn within(measure: Size, low: Int, high: Int) -> Condition {
  :check(Test { measure, accepted: [Range { low, high }] })
}

fn flag(measure: Size) -> Condition { within(measure, 1, 1) }

test "an unknown part only matters while the other part leaves the answer open" {
  both = Condition.both(flag(0), flag(1))
  expect simplify(both, [no, unknown]) == :settled(false)
  expect simplify(both, [yes, unknown]) == flag(1)
  expect simplify(both, [unknown, unknown]) == both

  either = Condition.either(flag(0), flag(1))
  expect simplify(either, [unknown, yes]) == :settled(true)
  expect simplify(either, [unknown, no]) == flag(0)

  expect simplify(:opposite(flag(0)), [unknown]) == :opposite(flag(0))
  expect simplify(:opposite(flag(0)), [no]) == :settled(true)
}

test "a settled part is dropped, though the whole is still open" {
  condition = Condition.both(:either(flag(0), flag(1)), flag(2))
  expect simplify(condition, [yes, unknown, unknown]) == flag(2)
}

test "a value that's only partly known can settle a test" {
  expect simplify(within(0, 0, 7), [Range { low: 0, high: 7 }]) == :settled(true)
  expect simplify(within(0, 0, 7), [Range { low: 7, high: 8 }]) == within(0, 0, 7)
  expect simplify(within(0, 0, 7), [Range { low: 8, high: 9 }]) == :settled(false)
  expect simplify(within(0, 5, 4), [Range { low: 0, high: 9 }]) == :settled(false)
}

test "a measure that's tested twice isn't open if its value can't matter" {
  condition =
    Condition.either(:both(flag(0), within(1, 0, 9)), :both(:opposite(flag(0)), within(1, 0, 7)))
  expect reduce(condition, [unknown, Range { low: 5, high: 5 }], [], []) == :settled(true)
  expect reduce(condition, [unknown, Range { low: 10, high: 20 }], [], []) == :settled(false)

  undecided = reduce(condition, [unknown, Range { low: 8, high: 9 }], [], [])
  expect undecided.mentions(0) and not undecided.mentions(1)
}

test "only the measures that are tested twice add cases" {
  bounds = [unknown, Range { low: 0, high: 20 }]
  expect has_few_cases(:both(flag(0), within(1, 2, 7)), bounds, [], [], 1)

  twice = Condition.both(:either(flag(0), within(1, 2, 7)), :either(flag(0), within(1, 0, 9)))
  expect has_few_cases(twice, bounds, [], [], 2 * 4)
    and not has_few_cases(twice, bounds, [], [], 2 * 4 - 1)
}

// ## Against a model that tries every world
//
// There are four measures, each from 0 to 3, so a world is a number below 4 ** 4.

type Small = Int where 0 <= it <= 3

type Formula =
  | one_of(Small, List<Bool>)
  | negated(Formula)
  | all_of(Formula, Formula)
  | any_of(Formula, Formula)

fn value_in(world: Int, measure: Int) -> Int { (world >> (2 * measure)) & 3 }

fn Formula.is_true_in(self, world: Int) -> Bool {
  match self {
    :one_of(measure, passes) => passes[value_in(world, measure)]
    :negated(inner) => not inner.is_true_in(world)
    :all_of(left, right) => left.is_true_in(world) and right.is_true_in(world)
    :any_of(left, right) => left.is_true_in(world) or right.is_true_in(world)
  }
}

fn Formula.condition(self) -> Condition {
  match self {
    :one_of(measure, passes) => {
      var accepted = List<Range>()
      for value, does_pass in passes {
        if not does_pass { continue }
        if value == 0 or not passes[value - 1] { accepted.push(Range { low: value, high: value }) }
        accepted[accepted.size - 1].high = value
      }

      :check(Test { measure, accepted })
    }
    :negated(inner) => :opposite(inner.condition())
    :all_of(left, right) => :both(left.condition(), right.condition())
    :any_of(left, right) => :either(left.condition(), right.condition())
  }
}

fn random_formula(edit rng: random.Rng, depth: Int) -> Formula {
  if depth == 0 {
    measure = Small.of(rng.below(4)) else panic("it's below 4")
    passing = rng.below(16)
    return :one_of(measure, [1, 2, 4, 8].map(bit => (passing & bit) != 0))
  }

  left = random_formula(edit rng, depth - 1)
  match rng.below(5) {
    0 => :negated(left)
    1 | 2 => :all_of(left, random_formula(edit rng, rng.below(depth)))
    else => :any_of(left, random_formula(edit rng, rng.below(depth)))
  }
}

fn check_every_world(formula: Formula, bounds: [Range], choice_measures: [Size]) {
  worlds = List.filled_by(256, world => world).filter(world => {
    [0, 1, 2, 3].all(at => bounds[at].low <= value_in(world, at) <= bounds[at].high)
  })

  left = reduce(formula.condition(), bounds, [], choice_measures)
  expect (left == :settled(true)) == worlds.all(world => formula.is_true_in(world))
  expect (left == :settled(false)) == worlds.all(world => not formula.is_true_in(world))
  for measure in 0..4 {
    could_matter = worlds.any(world => {
      at_lowest = world - ((value_in(world, measure) - bounds[measure].low) << (2 * measure))
      formula.is_true_in(world) != formula.is_true_in(at_lowest)
    })

    expect left.mentions(measure) == could_matter
  }
}

test "what's left mentions exactly the measures that could change the answer" (
  seed: u64,
  ends: [(Small, Small); 4],
) {
  var rng = random.new(seed)
  mixes: List<List<Size>> = [[], [1, 3], [0, 1, 2, 3]]
  for depth in 0..7 {
    formula = random_formula(edit rng, depth)
    for choice_measures in mixes {
      check_every_world(
        formula,
        ends.map(((a, b)) => Range { low: min(a, b), high: max(a, b) }),
        choice_measures,
      )
      check_every_world(formula, List.filled(4, Range { low: 0, high: 3 }), choice_measures)
    }
  }
}

// What each of the measure's tests makes of the value.
fn Formula.results_for(self, measure: Int, value: Int) -> List<Bool> {
  match self {
    :one_of(tested, passes) => if tested == measure { [passes[value]] } else { [] }
    :negated(inner) => inner.results_for(measure, value)
    :all_of(left, right) | :any_of(left, right) =>
      left.results_for(measure, value) + right.results_for(measure, value)
  }
}

test "choices make one case for each way that their tests treat them" (seed: u64) {
  var rng = random.new(seed)
  bounds = List.filled(4, Range { low: 0, high: 3 })
  choice_measures: List<Size> = [0, 1, 2, 3]
  for depth in 0..7 {
    formula = random_formula(edit rng, depth)
    var cases = 1
    for measure in choice_measures {
      results = [0, 1, 2, 3].map(value => formula.results_for(measure, value))
      if results[0].size > 1 { cases *= Set.of(results).size }
    }

    condition = formula.condition()
    expect has_few_cases(condition, bounds, [], choice_measures, u32(cases))
    expect not has_few_cases(condition, bounds, [], choice_measures, u32(cases - 1))

    // Taking them in order never makes fewer.
    expect not has_few_cases(condition, bounds, [], [], u32(cases - 1))
  }
}
