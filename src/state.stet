// The saved data.
import server/saved_state
import server/store
import ./facts { Fact }
import ./names { Name }
import ./profiles { Profile }
import ./rejection { Rejection }

const max_topics = 1_000
const max_facts = 1_000
const max_profiles = 200_000

// The hash of a researcher's token. The token itself is never saved.
pub type ResearcherId = distinct Text

data Topic {}

pub type State {
  topics: store.Table<Name, Topic> = store.Table(),
  facts: store.Table<Name, Fact> = store.Table(),
  profiles: store.Table<ResearcherId, Profile> = store.Table(),
}

pub State is store.Tables

pub const database = saved_state.Database<State>.new()

pub State is saved_state.Stored {
  // This runs after every change, and nothing is saved if a rule is broken.
  fn rules(before: State, after: State, edit tx: saved_state.Tx) {
    // Answers are saved as numbers, so under another kind they would mean something else.
    kinds_are_fixed = after.facts.all_changes(
      before.facts,
      (_, old_fact, new_fact) => old_fact is none or old_fact?.kind == new_fact?.kind,
    )
    tx.guard_rule("a fact is never removed, and its kind never changes", kinds_are_fixed)
  }
}

// ## Topics

pub fn State.add_topic(edit self, name: Name) {
  if name == "all" { fail rejection.invalid("'all' can't be a topic's name") }
  if not @topics.has(name) { check_room(@topics.size(), max_topics, "topics") }
  @topics.put(name, Topic {})
}

pub fn State.topic_names(self) -> List<Name> { @topics.all().keys() }

// A misspelled topic would keep a call from people without anyone noticing.
pub fn State.check_topics(self, topics: [Name]) {
  for topic in topics {
    if not @topics.has(topic) { fail rejection.unknown("topic", topic) }
  }
}

// ## Facts

// Adds a fact, or rewords its question.
pub fn State.define_fact(edit self, name: Name, take fact: Fact) {
  if @facts.get(name) is some(earlier) {
    if earlier.kind != fact.kind {
      fail Rejection { code: :exists, message: "{name} is already a {earlier.kind.describe()}" }
    }
  } else {
    check_room(@facts.size(), max_facts, "facts")
  }

  @facts.put(name, fact)
}

pub fn State.fact(self, name: Name) -> Fact {
  @facts.get(name) else fail rejection.unknown("fact", name)
}

pub fn State.all_facts(self) -> List<(Name, Fact)> { @facts.all().to_list() }

// ## Profiles

pub fn State.add_profile(edit self, id: ResearcherId) {
  check_room(@profiles.size(), max_profiles, "researchers")
  @profiles.insert(id, Profile {})
}

pub fn State.has_profile(self, id: ResearcherId) -> Bool { @profiles.has(id) }

pub fn State.profile(self, id: ResearcherId) -> Profile {
  @profiles.get(id) else fail rejection.wrong_token()
}

pub fn State.profile_to_edit(edit self, id: ResearcherId) -> edit Profile fails Rejection {
  edit profile = @profiles.get_to_edit(id) else fail rejection.wrong_token()
  profile
}

pub fn State.remove_profile(edit self, id: ResearcherId) { @profiles.remove(id) }

// ## Quotas

fn check_room(count: Int, limit: Int, things: Str) {
  if count >= limit {
    fail Rejection { code: :full, message: "there are already {limit} {things}" }
  }
}
