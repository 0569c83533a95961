const today: time.Date = time.Date { year: 2027, month: 3, day: 1 }

// Returns whether the rules allow this edit, to a State that has the flag "clinical" and the call
// "travel".
fn is_allowed(make_edit: fn(edit State)) -> Bool {
  var before = State.new()
  before.facts.put("clinical", Fact { kind: :flag, question: "Clinical?" })
  before.publish(
    "travel",
    Posting { deadline: today, topics: [], title: "T", conditions: "anyone" },
    today,
  )

  var after = copy before, tx = saved_state.fake_tx("", Moment.epoch())
  make_edit(edit after)
  saved_state.run_rules(before, after, edit tx)
  tx.broken_rule is none
}

test "no change can remove a fact or alter its kind" {
  expect is_allowed(state => state.facts.put("clinical", Fact {
    kind: :flag,
    question: "Are you?",
  }))

  expect not is_allowed(state => state.facts.put("clinical", Fact {
    kind: :date,
    question: "When?",
  }))

  expect not is_allowed(state => state.facts.remove("clinical"))
}

test "no change can save an answer that its fact doesn't allow" {
  (fact, answer, is_valid) = each(
    ("clinical", 0, true),
    ("clinical", 1, true),
    ("clinical", 2, false),
    ("clinical", -1, false),
    ("papers", 0, false),
  )
  var profile = Profile {}
  profile.answers[fact] = answer
  expect is_allowed(state => state.profiles.put(ResearcherId("ann"), profile)) == is_valid
}

// Replaces "travel" with a call that's listed for this day of the month, and judged at the first.
fn State.amend(edit self, version: Int, serial: Int, day: Int) {
  call = @call("travel") else panic("it's been published")
  posting = Posting { ..call.posting, title: "Amended", deadline: today.with_day(day) }
  @calls_version = version
  @calls.put("travel", Frozen.of(Call { serial, posting, criteria: call.criteria }))
}

test "no change can have a call judged on another day, or hide it from the feeds" {
  expect is_allowed(state => state.amend(version: 2, serial: 2, day: 1))
  expect not is_allowed(state => state.amend(version: 2, serial: 2, day: 2))
  expect not is_allowed(state => state.amend(version: 2, serial: 1, day: 1))
  expect not is_allowed(state => state.amend(version: 1, serial: 2, day: 1))
  expect not is_allowed(state => state.calls.remove("travel"))
  expect not is_allowed(state => state.calls_version = 0)
}

// Gives "travel" this title and moves its deadline, under the same serial.
fn State.move_deadline(edit self, version: Int, days: Int, title: Str = "T") {
  call = @call("travel") else panic("it's been published")
  posting = Posting { ..call.posting, title, deadline: today.plus_days(days) else panic("too far") }
  criteria = Criteria { ..call.criteria, deadline: posting.deadline.day_number() }
  @calls_version = version
  @calls.put("travel", Frozen.of(Call { serial: call.serial, posting, criteria }))
}

test "a call that keeps its serial can only get a later deadline, in a new version" {
  expect is_allowed(state => state.move_deadline(version: 2, days: 1))
  expect not is_allowed(state => state.move_deadline(version: 1, days: 1))
  expect not is_allowed(state => state.move_deadline(version: 2, days: -1))
  expect not is_allowed(state => state.move_deadline(version: 2, days: 1, title: "Amended"))
}

test "an extended call is judged as one that was published with its new deadline" (days: u16) {
  var state = State.new()
  state.define_fact("viva", Fact { kind: :event, question: "When?" })
  text = each(
    "viva = none",
    "months since viva > 18",
    "years since viva less breaks <= 7; deduct parental pro rata up to 30 days",
  )
  posting = Posting { deadline: today, topics: [], title: "T", conditions: text }
  deadline = today.plus_days(days) else panic("too far")
  state.publish("fresh", Posting { ..posting, deadline }, today)
  state.publish("extended", posting, today)
  state.extend("extended", deadline, today)
  expect state.call("extended")?.posting == state.call("fresh")?.posting
  expect state.call("extended")?.criteria == state.call("fresh")?.criteria
}

test "a call that has closed doesn't count against the quota" {
  var state = State.new()
  posting = Posting { deadline: today, topics: [], title: "T", conditions: "anyone" }
  for i in 0..max_open_calls { state.publish("c{i}", posting, today) }
  expect state.publish("extra", posting, today) fails Rejection { code: :full, .. }

  tomorrow = today.with_day(2)
  state.publish("extra", Posting { ..posting, deadline: tomorrow }, tomorrow)
  expect state.open_calls(tomorrow).size == 1
}

test "only the most recent changes are remembered" {
  var state = State.new()
  posting = Posting { deadline: today, topics: [], title: "T", conditions: "anyone" }
  state.publish("first", posting, today)
  for _ in 0..max_recent_changes / 2 {
    state.publish("other", posting, today)
    state.withdraw("other")
  }

  expect state.recent_changes.size() == max_recent_changes
  expect state.calls_changed_since(0) is none
  expect state.calls_changed_since(1)?.keys() == ["other"]
  expect state.calls_changed_since(state.calls_version)?.size == 0
}

// Has the call "a", as it could be saved before links counted towards the limit on cases. It makes
// this test of each of 11 events.
fn state_with_eleven(test_of: fn(Str) -> Text) -> State {
  var state = State.new()
  events = List.filled_by(11, i => names.parse("event{i}"))
  for event in events {
    state.define_fact(event, Fact { kind: :event, question: "When?" })
  }

  text = events.map(event => test_of(event)).join(" or ")
  posting = Posting { deadline: today, topics: [], title: "T", conditions: text }
  criteria = criteria_of(posting, state.facts)
  state.calls.put("a", Frozen.of(Call { serial: 0, posting, criteria }))
  state
}

test "an old call whose links make too many cases can still be extended" {
  var state = state_with_eleven(event => "years since {event} less breaks >= 5")
  expect state.call("a") is some(call) and call.criteria.is_exempt_from_links()
  state.extend("a", today.with_day(2), today)
  expect state.call("a")?.posting.deadline == today.with_day(2)
}

test "no extension can take a call over the limit on cases, even an old one" {
  // Everyone passes `!=` a day after the deadline, so it makes no cases until that's reached.
  link = each("", " and years since EVENT less breaks >= 5")
  part = "(EVENT != 2027-03-03 and EVENT != 2027-03-04{link})"
  var state = state_with_eleven(event => part.replace("EVENT", event))
  state.extend("a", today.with_day(2), today)
  expect state.extend("a", today.with_day(3), today) fails Rejection {
    message: "the facts that are tested twice make over 1024 cases",
    ..,
  }
}
