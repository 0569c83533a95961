// The saved data.
import server/saved_state
import server/store
import ./facts { Fact }
import ./names { Name }
import ./rejection { Rejection }

const max_topics = 1_000
const max_facts = 1_000

data Topic {}

pub type State {
  topics: store.Table<Name, Topic> = store.Table(),
  facts: store.Table<Name, Fact> = store.Table(),
}

pub State is store.Tables

pub const database = saved_state.Database<State>.new()

pub State is saved_state.Stored {
  // This runs after every change, and nothing is saved if a rule is broken.
  fn rules(before: State, after: State, edit tx: saved_state.Tx) {
    // Answers are saved as numbers, so under another kind they would mean something else.
    kinds_are_fixed = after.facts.all_changes(
      before.facts,
      (_, old_fact, new_fact) => old_fact is none or old_fact?.kind == new_fact?.kind,
    )
    tx.guard_rule("a fact is never removed, and its kind never changes", kinds_are_fixed)
  }
}

// ## Topics

pub fn State.add_topic(edit self, name: Name) {
  if not @topics.has(name) { check_room(@topics.size(), max_topics, "topics") }
  @topics.put(name, Topic {})
}

pub fn State.topic_names(self) -> List<Name> { @topics.all().keys() }

// ## Facts

// Adds a fact, or rewords its question.
pub fn State.define_fact(edit self, name: Name, take fact: Fact) {
  if @facts.get(name) is some(earlier) {
    if earlier.kind != fact.kind {
      fail Rejection { code: :exists, message: "{name} is already a {earlier.kind.describe()}" }
    }
  } else {
    check_room(@facts.size(), max_facts, "facts")
  }

  @facts.put(name, fact)
}

pub fn State.all_facts(self) -> List<(Name, Fact)> { @facts.all().to_list() }

// ## Quotas

fn check_room(count: Int, limit: Int, things: Str) {
  if count >= limit {
    fail Rejection { code: :full, message: "there are already {limit} {things}" }
  }
}
