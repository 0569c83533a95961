const today: time.Date = time.Date { year: 2027, month: 3, day: 1 }

// Returns whether the rules allow this edit, to a State that has the flag "clinical".
fn is_allowed(make_edit: fn(edit State)) -> Bool {
  var before = State.new()
  before.facts.put("clinical", Fact { kind: :flag, question: "Clinical?" })

  var after = copy before, tx = saved_state.fake_tx("", Moment.epoch())
  make_edit(edit after)
  saved_state.run_rules(before, after, edit tx)
  tx.broken_rule is none
}

test "no change can remove a fact or alter its kind" {
  expect is_allowed(state => state.facts.put("clinical", Fact {
    kind: :flag,
    question: "Are you?",
  }))

  expect not is_allowed(state => state.facts.put("clinical", Fact {
    kind: :date,
    question: "When?",
  }))

  expect not is_allowed(state => state.facts.remove("clinical"))
}

test "a call that has closed doesn't count against the quota" {
  var state = State.new()
  posting = Posting { deadline: today, topics: [], title: "T", conditions: "anyone" }
  for i in 0..max_open_calls { state.publish("c{i}", posting, today) }
  expect state.publish("extra", posting, today) fails Rejection { code: :full, .. }

  tomorrow = today.with_day(2)
  state.publish("extra", Posting { ..posting, deadline: tomorrow }, tomorrow)
  expect state.open_calls(tomorrow).size == 1
}
