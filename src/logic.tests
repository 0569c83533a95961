const no = Range { low: 0, high: 0 }
const yes = Range { low: 1, high: 1 }
const unknown = Range { low: 0, high: 1 }

fn within(measure: Size, low: Int, high: Int) -> Condition {
  :check(Test { measure, accepted: [Range { low, high }] })
}

fn flag(measure: Size) -> Condition { within(measure, 1, 1) }

test "an unknown part only matters while the other part leaves the answer open" {
  both = Condition.both(flag(0), flag(1))
  expect simplify(both, [no, unknown]) == :settled(false)
  expect simplify(both, [yes, unknown]) == flag(1)
  expect simplify(both, [unknown, unknown]) == both

  either = Condition.either(flag(0), flag(1))
  expect simplify(either, [unknown, yes]) == :settled(true)
  expect simplify(either, [unknown, no]) == flag(0)

  expect simplify(:opposite(flag(0)), [unknown]) == :opposite(flag(0))
  expect simplify(:opposite(flag(0)), [no]) == :settled(true)
}

test "a settled part is dropped, though the whole is still open" {
  condition = Condition.both(:either(flag(0), flag(1)), flag(2))
  expect simplify(condition, [yes, unknown, unknown]) == flag(2)
}

test "a value that's only partly known can settle a test" {
  expect simplify(within(0, 0, 7), [Range { low: 0, high: 7 }]) == :settled(true)
  expect simplify(within(0, 0, 7), [Range { low: 7, high: 8 }]) == within(0, 0, 7)
  expect simplify(within(0, 0, 7), [Range { low: 8, high: 9 }]) == :settled(false)
  expect simplify(within(0, 5, 4), [Range { low: 0, high: 9 }]) == :settled(false)
}
