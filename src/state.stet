// The saved data.
import server/saved_state
import server/store
import ./names { Name }
import ./rejection { Rejection }

const max_topics = 1_000

data Topic {}

pub type State { topics: store.Table<Name, Topic> = store.Table() }

pub State is store.Tables

pub const database = saved_state.Database<State>.new()

pub State is saved_state.Stored {
  fn rules(_before: State, _after: State, edit _tx: saved_state.Tx) {}
}

// ## Topics

pub fn State.add_topic(edit self, name: Name) {
  if not @topics.has(name) { check_room(@topics.size(), max_topics, "topics") }
  @topics.put(name, Topic {})
}

pub fn State.topic_names(self) -> List<Name> { @topics.all().keys() }

fn check_room(count: Int, limit: Int, things: Str) {
  if count >= limit {
    fail Rejection { code: :full, message: "there are already {limit} {things}" }
  }
}
