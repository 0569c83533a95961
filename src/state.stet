// The saved data.
import time
import server/saved_state
import server/store
import ./calls { Call, Posting }
import ./conditions
import ./eligibility { Criteria }
import ./facts { Fact }
import ./names { Name }
import ./profiles { Profile }
import ./rejection { Rejection }

const max_topics = 1_000
const max_facts = 1_000
const max_profiles = 200_000
const max_open_calls = 2_000

// A feed that's further behind than this looks at every open call, which is then no more work.
const max_recent_changes = max_open_calls

// The hash of a researcher's token. The token itself is never saved.
pub type ResearcherId = distinct Text

data Topic {}

// The key is a day number, since a proof can follow a range of Ints but not of Dates.
data CallIndexes { deadline: store.Index<Int> }

CallIndexes is store.Indexes<Name, Frozen<Call>> {
  fn add_keys(edit self, _name: Name, call: Frozen<Call>) {
    @deadline.add(call.posting.deadline.day_number())
  }
}

pub type State {
  topics: store.Table<Name, Topic> = store.Table(),
  facts: store.Table<Name, Fact> = store.Table(),
  profiles: store.Table<ResearcherId, Profile> = store.Table(),
  calls: store.Table<Name, Frozen<Call>, store.InMemory, CallIndexes> = store.Table(),
  pub readonly calls_version: Int = 0,  // It goes up with each change to a call.

  // The call that each recent version changed. Only feeds read it, and none outlives a restart.
  recent_changes: store.Table<Int, Name, store.Unsaved> = store.Table(),
}

pub State is store.Tables

pub fn State.new() -> State { State {} }

pub const database = saved_state.Database<State>.new()

// ## Rules

pub State is saved_state.Stored {
  // These are proved for every change that the program can make. They also run after each one, and
  // nothing is saved if a rule is broken. A `proved require` can't move to its rule's function,
  // where it would have to hold of any two States.
  fn rules(before: State, after: State, edit tx: saved_state.Tx) {
    kept_kinds = tx.keeps_rule(
      "a fact is never removed, and its kind never changes",
      kinds_are_fixed(before, after),
    )
    proved require kept_kinds

    kept_answers = tx.keeps_rule("an answer is of its fact's kind", answers_fit(before, after))
    proved require kept_answers

    kept_deadlines =
      tx.keeps_rule("a call is judged at its own deadline", deadlines_match(before, after))
    proved require kept_deadlines

    kept_versions =
      tx.keeps_rule("each change to a call has a new version", feeds_will_notice(before, after))
    proved require kept_versions

    // A feed may look only at the calls that are noted as changed. This is proved, but doesn't run.
    if not tx.skips_proof {
      proved require after.follows(before)
    }
  }
}

// Answers are saved as numbers, so under another kind they would mean something else.
fn kinds_are_fixed(before: State, after: State) -> Bool {
  after.facts.all_changes(
    before.facts,
    (_, old_fact, new_fact) => old_fact is none or old_fact?.kind == new_fact?.kind,
  )
}

// An answer outside its kind would fail every test, and so exclude its owner.
fn answers_fit(before: State, after: State) -> Bool {
  after.profiles.all_changes(before.profiles, (_, old_profile, new_profile) => {
    profile = new_profile else return true
    profile.answers.all((name, answer) => {
      (old_profile is some(earlier) and earlier.answers.get(name) == answer)
        or after.is_answer_to(name, answer)
    })
  })
}

fn State.is_answer_to(self, name: Name, answer: Int) -> Bool {
  @facts.get(name) is some(fact) and fact.kind.answers().low <= answer <= fact.kind.answers().high
}

fn deadlines_match(before: State, after: State) -> Bool {
  after.calls.all_changes(before.calls, (_, _, new_call) => {
    new_call is not some(call) or call.criteria.deadline == call.posting.deadline.day_number()
  })
}

// A feed only looks when the version moves, and only at calls whose edition is new to it. So a call
// can only keep its serial if it's extended.
fn feeds_will_notice(before: State, after: State) -> Bool {
  after.calls_version >= before.calls_version
    and after.calls.all_changes(before.calls, (_, old_call, new_call) => {
      if old_call is some(earlier) and new_call is some(call) and call.is_extension_of(earlier) {
        return before.calls_version < after.calls_version
      }

      serial = new_call?.serial else after.calls_version
      before.calls_version < serial <= after.calls_version
    })
}

// ## Topics

pub fn State.add_topic(edit self, name: Name) {
  if name == "all" { fail rejection.invalid("'all' can't be a topic's name") }
  if not @topics.has(name) { check_room(@topics.size(), max_topics, "topics") }
  @topics.put(name, Topic {})
}

pub fn State.topic_names(self) -> List<Name> { @topics.all().keys() }

// A misspelled topic would keep a call from people without anyone noticing.
pub fn State.check_topics(self, topics: [Name]) {
  if topics.first_where(topic => not @topics.has(topic)) is some(unknown) {
    fail rejection.unknown("topic", unknown)
  }
}

// ## Facts

// Adds a fact, or rewords its question.
pub fn State.define_fact(edit self, name: Name, take fact: Fact) {
  if @facts.get(name) is some(earlier) {
    if earlier.kind != fact.kind {
      article = if earlier.kind is :event { "an" } else { "a" }
      fail Rejection {
        code: :exists,
        message: "{name} is already {article} {earlier.kind.describe()}",
      }
    }
  } else {
    check_room(@facts.size(), max_facts, "facts")
  }

  @facts.put(name, fact)
}

pub spec fn State.find_fact(self, name: Name) -> Fact? { @facts.row(name) }

pub fn State.fact(self, name: Name) -> Fact { fact_in(@facts, name) }

fn fact_in(known: store.Table<Name, Fact>, name: Name) -> Fact {
  known.get(name) else fail rejection.unknown("fact", name)
}

pub fn State.fact_names(self) -> List<Name> { @facts.all().keys() }

pub fn State.describe_fact(self, name: Name) -> Text {
  (@facts.get(name) else panic("a fact is never removed")).describe(name)
}

// ## Profiles

pub fn State.add_profile(edit self, id: ResearcherId) {
  check_room(@profiles.size(), max_profiles, "researchers")
  @profiles.insert(id, Profile {})
}

pub fn State.has_profile(self, id: ResearcherId) -> Bool { @profiles.has(id) }

pub fn State.find_profile(self, id: ResearcherId) -> Profile? { @profiles.get(id) }

pub fn State.profile(self, id: ResearcherId) -> Profile {
  @profiles.get(id) else fail rejection.wrong_token()
}

pub fn State.update_profile(edit self, id: ResearcherId, change: fn(edit Profile)) {
  if not @profiles.update(id, change) { fail rejection.wrong_token() }
}

pub fn State.remove_profile(edit self, id: ResearcherId) { @profiles.remove(id) }

// Whether two states are the same, apart from this researcher's profile.
pub spec fn State.differs_only_in(self, id: ResearcherId, other: State) -> Bool {
  identical(self, State { ..other, profiles: @profiles })
    and @profiles.size() == other.profiles.size()
    and @profiles.differs_only_at(other.profiles, id)
}

// ## Calls

pub fn State.publish(edit self, name: Name, take posting: Posting, today: time.Date) {
  if @calls.has(name) {
    fail Rejection { code: :exists, message: "there's already a call named '{name}'" }
  }

  if posting.deadline < today { fail rejection.invalid("that deadline has passed") }
  @check_topics(posting.topics)
  criteria = criteria_of(posting, @facts)
  criteria.check_acceptable()
  @check_room_for_call(today)

  @note_change(name)
  @calls.insert(name, Frozen.of(Call { serial: @calls_version, posting, criteria }))
}

pub fn State.extend(edit self, name: Name, deadline: time.Date, today: time.Date) {
  // Only the date changes in what staff wrote, and it never moves earlier.
  claim if succeeds {
    (old @calls).row(name) is some(earlier)
      and @calls.row(name) is some(later)
      and later.serial == earlier.serial
      and later.posting == Posting { ..earlier.posting, deadline }
      and earlier.posting.deadline <= deadline
  }

  claim every other: Name {
    other == name or identical(@calls.row(other), (old @calls).row(other))
  }

  // A refusal or a repeat changes nothing. Otherwise the call is open, and has the criteria that
  // its conditions give at the new deadline.
  claim if fails or (old @calls).row(name)?.posting.deadline == deadline {
    identical(self, old self)
  } else {
    today <= deadline
      and @calls.row(name) is some(later)
      and (if criteria_of(later.posting, @facts) returns fresh { later.criteria == fresh })
  }

  call = @calls.get(name) else fail rejection.unknown("call", name)
  if deadline == call.posting.deadline { return }
  if deadline < call.posting.deadline { fail rejection.invalid("a deadline can't move earlier") }
  if deadline < today { fail rejection.invalid("that deadline has passed") }

  // Times and events were translated for the old deadline, so the conditions are read again.
  posting = Posting { ..call.posting, deadline }
  criteria = criteria_of(posting, @facts)
  criteria.check_acceptable(before: call.criteria)
  if not call.is_open(today) { @check_room_for_call(today) }

  @note_change(name)
  @calls.put(name, Frozen.of(Call { serial: call.serial, posting, criteria }))
}

// This is given only the facts, so that the proof of privacy needn't look inside the parser.
fn criteria_of(posting: Posting, known: store.Table<Name, Fact>) -> Criteria {
  conditions.parse(posting.conditions, posting.deadline, name => fact_in(known, name).kind)
}

pub fn State.withdraw(edit self, name: Name) {
  if not @calls.has(name) { fail rejection.unknown("call", name) }
  @note_change(name)
  @calls.remove(name)
}

pub fn State.call(self, name: Name) -> Frozen<Call>? { @calls.get(name) }

// The calls whose deadline is today or later, soonest first.
pub fn State.open_calls(self, today: time.Date) -> List<(Name, Frozen<Call>)> {
  claim every name: Name {
    if @calls.row(name) is some(call) and today <= call.posting.deadline {
      any listed in result { listed.0 == name and identical(listed.1, call) }
    }
  }

  claim every (name, call) in result {
    identical(@calls.row(name), call) and today <= call.posting.deadline
  }

  open = @calls.all_by(it => it.deadline).from(today.day_number()).to_list()
  prove every name: Name {
    if @calls.row(name) is some(call) and today <= call.posting.deadline {
      open.map(row => row.0).has(name)
    }
  } by {
    if @calls.row(name) is some(call) { time.epoch_day_is_monotonic(call.posting.deadline, today) }
  }

  open
}

// ## Recent changes

// Whether a version after this one changed the call, or has been forgotten.
pub spec fn State.may_have_changed(self, name: Name, version: Int) -> Bool {
  any later in version + 1..=@calls_version {
    @recent_changes.row(later) is not some(changed) or changed == name
  }
}

// Whether this State accounts for each call that differs from an earlier State's.
pub spec fn State.follows(self, earlier: State) -> Bool {
  earlier.calls_version <= @calls_version
    and (every name: Name {
      identical(@calls.row(name), earlier.calls.row(name))
        or @may_have_changed(name, earlier.calls_version)
    })
    and every version: Int {
      if version <= earlier.calls_version and @recent_changes.row(version) is some(name) {
        earlier.recent_changes.row(version) == name
      }
    }
}

fn State.note_change(edit self, name: Name) {
  @calls_version += 1
  @recent_changes.put(@calls_version, name)
  @recent_changes.remove(@calls_version - max_recent_changes)
}

// Returns none if that version was too long ago to tell.
pub fn State.calls_changed_since(self, version: Int) -> Set<Name>? {
  claim if result is some(changed) {
    every name: Name { changed.has(name) == @may_have_changed(name, version) }
  }

  var changed = Set<Name>()
  for later in version + 1..@calls_version + 1 {
    invariant every name in changed { @may_have_changed(name, version) }

    changed.add(try @recent_changes.get(later))
  }

  changed
}

// ## Quotas

fn State.check_room_for_call(self, today: time.Date) {
  open = @calls.all_by(it => it.deadline).from(today.day_number()).count()
  check_room(open, max_open_calls, "open calls")
}

fn check_room(count: Int, limit: Int, things: Str) {
  if count >= limit {
    fail Rejection { code: :full, message: "there are already {limit} {things}" }
  }
}
