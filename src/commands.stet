// What each request reads or changes. A change edits a draft of the State, which is discarded if
// the request is refused.
import time
import ./names { Name }
import ./profiles
import ./protocol { ProfileEdit, Query, StaffCommand }
import ./rejection
import ./replies { Row }
import ./state { ResearcherId, State }

pub fn run_query(state: State, query: Query, today: time.Date) -> List<Row> {
  match query {
    :topics => state.topic_names().map(name => Row.text("{name}"))
    :facts => state.fact_names().map(name => Row.fact(name))
    :calls => state.open_calls(today).map(((name, call)) => Row.call(name, call))
    :show_call(name) => {
      call = state.call(name) else fail rejection.unknown("call", name)
      [:text("{call.posting.summary(name)} | {call.posting.conditions}")]
    }
  }
}

pub fn run_staff_command(edit state: State, command: StaffCommand, today: time.Date) {
  // Staff can't change a profile.
  claim every id: ResearcherId {
    identical(state.find_profile(id), (old state).find_profile(id))
  }

  match command {
    :add_topic(name) => state.add_topic(name)
    :define_fact(name, fact) => state.define_fact(name, fact)
    :publish(name, posting) => state.publish(name, posting, today)
    :extend(name, deadline) => state.extend(name, deadline, today)
    :withdraw(name) => state.withdraw(name)
  }
}

pub fn edit_profile(edit state: State, id: ResearcherId, change: ProfileEdit) {
  // It changes nothing but this researcher's profile.
  claim state.differs_only_in(id, old state)

  match change {
    :set_interests(topics) => {
      state.check_topics(topics)
      state.update_profile(id, profile => profile.interests = topics)
    }
    :set_answer(name, text) => {
      answer = state.fact(name).kind.parse_answer(text)
      state.update_profile(id, profile => profile.answers[name] = answer)
    }
    :forget_answer(name) => {
      _ = state.fact(name)  // Otherwise a misspelled name would seem to have been forgotten.
      state.update_profile(id, profile => _ = profile.answers.swap_remove(name))
    }
    :set_breaks(list) => state.update_profile(id, profile => profile.breaks = list)
  }
}

pub fn describe_profile(state: State, id: ResearcherId) -> List<Text> {
  profile = state.profile(id)
  var lines: List<Text> = ["INTERESTS {names.describe_topics(profile.interests)}"]
  lines.append(profile.answers.keys().sorted().map(name => {
    "SET {name} {state.fact(name).kind.describe_answer(profile.answers[name])}"
  }))

  if profile.breaks is some(list) { lines.push("SET breaks {profiles.describe_breaks(list)}") }
  lines
}

pub fn describe_deducted(state: State, id: ResearcherId, name: Name) -> List<Text> {
  call = state.call(name) else fail rejection.unknown("call", name)
  call.describe_deducted(state.profile(id))
}
