// Compares what a client would have on its screen with a plain model, after any run of steps.
import ./calls { Posting }
import ./facts { Fact }

type Slot = a | b
type Topic = all | art | law
type Flag = x | y
type Rule = anyone | needs_both | needs_either
type Days = Int where 0 <= it <= 2

type Step =
  | publish(Slot, Topic, Rule, Days)
  | extend(Slot, Days)
  | withdraw(Slot)
  | answer(Flag, Bool?)
  | interest(Topic)
  | next_day
  | subscribe_again
  | send_one  // A round waits between its calls, so anything may happen there.
  | catch_up

data ModelCall { topic: Topic, rule: Rule, deadline: time.Date }
data Shown { deadline: time.Date, announced: Int, questions: List<Text> }

type World {
  state: State,
  feed: Feed,
  round: List<Name> = [],
  screen: Map<Text, Shown> = Map(),
  today: time.Date = time.Date { year: 2027, month: 2, day: 27 },
  calls: Map<Text, ModelCall> = Map(),
  withdrawn: Set<Text> = Set(),  // since each was last shown
  answers: Map<Text, Bool> = Map(),
  interest: Topic = :all,
}

fn ann() -> ResearcherId { ResearcherId("ann") }

fn World.new() -> World {
  var state = State.new()
  for topic in ["art", "law"] { state.add_topic(topic) }
  for flag in ["x", "y"] { state.define_fact(flag, Fact { kind: :flag, question: "?" }) }
  state.add_profile(ann())
  World { state, feed: Feed(ann()) }
}

fn World.take_step(edit self, step: Step) {
  match step {
    :publish(slot, topic, rule, days) => {
      @take_step(:withdraw(slot))
      deadline = @today.plus_days(days) else panic("too late")
      conditions = match rule {
        :anyone => "anyone"
        :needs_both => "x and y"
        :needs_either => "x or y"
      }

      @state.publish(
        slot.name,
        Posting { deadline, topics: names.parse_topics(topic.name), title: "T", conditions },
        @today,
      )
      @calls[slot.name] = ModelCall { topic, rule, deadline }
    }
    :extend(slot, days) => {
      deadline = @today.plus_days(days) else panic("too late")
      if edit @calls.get(slot.name) is some(call) and call.deadline <= deadline {
        call.deadline = deadline
        @state.extend(slot.name, deadline, @today)
      } else {
        expect @state.extend(slot.name, deadline, @today) fails _
      }
    }
    :withdraw(slot) => if @calls.swap_remove(slot.name) is not none {
      @state.withdraw(slot.name)
      @withdrawn.add(slot.name)
    }
    :answer(flag, some(answer)) => {
      @answers[flag.name] = answer
      @state.update_profile(ann(), profile => profile.answers[flag.name] = Int(answer))
    }
    :answer(flag, none) => {
      _ = @answers.swap_remove(flag.name)
      @state.update_profile(ann(), profile => _ = profile.answers.swap_remove(flag.name))
    }
    :interest(topic) => {
      @interest = topic
      @state.update_profile(ann(), profile => profile.interests = names.parse_topics(topic.name))
    }
    :next_day => @today = @today.plus_days(1) else panic("too late")
    :subscribe_again => {
      while not @round.is_empty() { @send_one() }  // A request is only read between rounds.
      @feed.repeat_offers()
    }
    :send_one => @send_one()
    :catch_up => {
      @catch_up()
      @screen.retain((_, shown) => shown.deadline >= @today)
      expect @screen == @expected_screen()
    }
  }
}

// Finishes any round that has begun. One more is then enough.
fn World.catch_up(edit self) {
  while not @round.is_empty() { @send_one() }
  @send_one()
  while not @round.is_empty() { @send_one() }
  expect not @feed.is_behind(@state)
}

fn World.send_one(edit self) {
  if @round.is_empty() and @feed.is_behind(@state) {
    @round = @feed.begin_round(@state, @today) else panic("Ann hasn't left")
  }

  if @round.is_empty() { return }
  name = @round.remove(0)
  notice = @feed.notice_for(name, @state, @today) else return
  for line in notice.lines() {
    match line.words().list() {
      ["ELIGIBLE", call, date, "T"] => @show(call, date, 0)
      ["UNCERTAIN", call, date, count, "T"] =>
        @show(call, date, count.to_int() else panic("that isn't a count"))
      ["ASK", call, fact, "flag", "?"] => @screen[call].questions.push(fact)
      ["DROP", call, reason] => {
        expect reason != "withdrawn" or @withdrawn.has(call)
        dropped = @screen.swap_remove(call)
        expect dropped is some(shown) and shown.deadline >= @today
      }
      else => panic("that isn't a notice")
    }
  }
}

fn World.show(edit self, call: Str, date: Str, announced: Int) {
  deadline = facts.parse_date(date)
  expect deadline >= @today
  _ = @withdrawn.swap_remove(call)
  @screen[call] = Shown { deadline, announced, questions: [] }
}

fn World.expected_screen(self) -> Map<Text, Shown> {
  var screen = Map<Text, Shown>()
  x = @answers.get("x")
  y = @answers.get("y")
  missing: List<Text> = ["x", "y"].filter(flag => not @answers.has(flag)).map(flag => "{flag}")
  for name, call in @calls {
    if call.deadline < @today { continue }
    if call.topic != :all and @interest != :all and call.topic != @interest { continue }
    if call.rule == :needs_both and (x == false or y == false) { continue }
    if call.rule == :needs_either and x == false and y == false { continue }
    is_sure = call.rule == :anyone or (call.rule == :needs_either and (x == true or y == true))
    questions: List<Text> = if is_sure { [] } else { missing }
    screen[name] = Shown { deadline: call.deadline, announced: questions.size, questions }
  }

  screen
}

fn run_steps(steps: [Step]) {
  var world = World.new()
  for step in steps { world.take_step(step) }
  world.take_step(:catch_up)
}

test "once it has caught up, a client shows just the open calls that are for it" (
  steps: List<Step>,
) {
  run_steps(steps)
}

test "a call is dropped if it was replaced by one that closed before the feed looked" {
  run_steps([:publish(:a, :all, :anyone, 2), :catch_up, :publish(:a, :all, :anyone, 0), :next_day])
}

test "a call isn't said to be withdrawn if it was extended, and closed before the feed looked" {
  run_steps([:publish(:a, :all, :anyone, 0), :catch_up, :extend(:a, 1), :next_day, :next_day])
}

test "a client is still right after a long run" (steps: [Step; 60]) { run_steps(steps) }

test "nothing that happens partway through a round is missed" {
  changes: List<Step> = [
    :publish(:a, :all, :needs_either, 1),
    :publish(:b, :law, :anyone, 0),
    :extend(:a, 1),
    :extend(:b, 2),
    :withdraw(:a),
    :withdraw(:b),
    :answer(:x, none),
    :answer(:y, false),
    :interest(:law),
    :next_day,
    :subscribe_again,
    :send_one,
  ]
  for first in changes {
    for second in changes {
      run_steps([
        :publish(:a, :art, :needs_both, 0),
        :publish(:b, :all, :needs_both, 1),
        :catch_up,
        :answer(:x, true),
        :send_one,
        first,
        second,
      ])
    }
  }
}

test "a client misses nothing, even if it falls further behind than the changes that are kept" {
  first = each(Step.withdraw(:a), :extend(:a, 2), :publish(:a, :all, :needs_both, 1))
  others = List.filled(each(1_000, 1_001), Step.publish(:b, :all, :anyone, 1))
  run_steps([Step.publish(:a, :all, :anyone, 1), :catch_up, first] + others)
}

test "a round has the calls that have gone, and then the soonest deadlines" {
  var world = World.new()
  last = each(Step.withdraw(:b), :extend(:b, 1))
  steps: List<Step> = [
    :publish(:b, :all, :anyone, 0),
    :catch_up,
    :publish(:a, :all, :anyone, 2),
    last,
  ]
  for step in steps { world.take_step(step) }
  expect world.feed.begin_round(world.state, world.today) == ["b", "a"]
}

test "a call that was saved with a bar in its title is still offered and extended" {
  var state = State.new(), feed = Feed(ann())
  post = facts.Kind.parse("choice:a,b,c,d,e")
  state.define_fact("post", Fact { kind: post, question: "?" })
  state.define_fact("papers", Fact { kind: :number, question: "?" })

  today = facts.parse_date("2030-10-01")
  conditions = "post in (a, c) or (post = d and papers >= 3)"
  posting = Posting {
    deadline: today.with_day(14),
    topics: [],
    title: "Health | Round 2",
    conditions,
  }

  state.publish("old", posting, today)

  (choice, notice) = each(
    ("c", "ELIGIBLE old DATE Health | Round 2\n"),
    ("d", "UNCERTAIN old DATE 1 Health | Round 2\nASK old papers number ?\n"),
    ("b", ""),
  )
  answer = post.parse_answer(choice)
  state.add_profile(ann())
  state.update_profile(ann(), profile => profile.answers["post"] = answer)
  for date in ["2030-10-14", "2030-11-01"] {
    state.extend("old", facts.parse_date(date), today)
    expect feed.begin_round(state, today) == ["old"]
    expect (feed.notice_for("old", state, today) else "") == notice.replace("DATE", date)
  }
}
