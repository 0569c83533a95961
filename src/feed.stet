// What one subscribed connection has been told, and the notices that bring it up to date.
//
// Notices are worked out from the saved calls and profile, and are never queued. So none can be
// lost in a crash or a disconnection, and a slow reader holds up nobody else.
import time
import ./calls { Call, Edition, Posting }
import ./eligibility { Question, Verdict }
import ./names { Name }
import ./profiles { Profile }
import ./state { ResearcherId, State }

// The answer is taken as complete, so this asks for all that any rule or deadline could need.
const breaks_question = "breaks periods Which career breaks have you had, or do you expect? Include part-time work, with the share of time away."

const kinds_question = "breaks kinds:parental,caring,illness,service,training,other What kind was each of your career breaks?"

// A feed has one of these for each open call, so they share a profile, from which a verdict can be
// worked out again, and don't each keep their questions.
data Standing {
  edition: Edition,
  is_offered: Bool,
  judged_for: Frozen<Profile>?,  // none if the client has asked to hear it again
}

data Round { calls_version: Int, day: time.Date }

// Why a call isn't offered. One that has closed is told from others of its name by its serial.
type NoOffer = withdrawn | closed(serial: Int) | uninterested | ineligible

pub type Feed {
  pub readonly researcher: ResearcherId,
  profile: Frozen<Profile>,
  last_round: Round? = none,  // none until the first round after a SUBSCRIBE
  standings: Map<Name, Standing> = Map(),
}

pub fn Feed.new(researcher: ResearcherId) -> Feed {
  Feed { researcher, profile: Frozen.of(Profile {}) }
}

// ## What a subscriber is owed

// The edition of the call that the client has been offered under this name, and still holds.
pub spec fn Feed.offered(self, name: Name) -> Edition? {
  standing = try @standings.get(name)
  if standing.is_offered { standing.edition } else { none }
}

// Whether the last round left the call judged, if it was open, and otherwise forgotten. That's not
// asked of a call that has changed since. Each round makes this true, and the next relies on it.
pub spec fn Feed.is_in_step(self, name: Name, state: State) -> Bool {
  last = @last_round else return true
  last.calls_version <= state.calls_version
    and (state.may_have_changed(name, last.calls_version)
      or @standings.get(name)?.edition == open_edition(name, state, last.day))
}

// Every change follows the State before it, so no run of changes can slip past a feed.
pub proof fn changes_keep_step(feed: Feed, name: Name, state: State, later: State) {
  require feed.is_in_step(name, state), later.follows(state)
  claim feed.is_in_step(name, later)
}

spec fn is_for(call: Call, profile: Profile, today: time.Date) -> Bool {
  topics = call.posting.topics
  today <= call.posting.deadline
    and (topics.size == 0
      or profile.interests.size == 0
      or any interest in profile.interests { topics.has(interest) })
}

// The lines that offer a call, or none if the verdict is against it.
spec fn offer(name: Name, call: Call, verdict: Verdict, state: State) -> [u8]? {
  Posting { deadline, title, .. } = call.posting
  match verdict {
    :eligible => "ELIGIBLE {name} {deadline} {title}\n".bytes
    :uncertain(questions) => "UNCERTAIN {name} {deadline} {questions.size} {title}\n".bytes
      + questions.flat_map(question => ask_line(name, question, state))
    :ineligible => none
  }
}

// One answer serves every call, so a question's words can't depend on the call that asks it.
spec fn ask_line(call: Name, question: Question, state: State) -> [u8] {
  match question {
    :fact(name) => {
      fact = state.find_fact(name) else return []
      "ASK {call} {name} {fact.kind.describe()} {fact.question}\n".bytes
    }
    :breaks => "ASK {call} {breaks_question}\n".bytes
    :kinds_of_breaks => "ASK {call} {kinds_question}\n".bytes
  }
}

// ## Catching up

// Has the next round offer every call again.
pub fn Feed.repeat_offers(edit self) {
  claim every name: Name { @offered(name) == (old self).offered(name) }

  @last_round = none
  for _, edit standing in @standings { standing.judged_for = none }
}

pub fn Feed.is_behind(self, state: State) -> Bool {
  @last_round?.calls_version != state.calls_version
    or state.find_profile(@researcher) != @profile.value
}

// Returns the calls that may need a notice, each of which then has to go to `notice_for`. Returns
// none if the researcher has left.
pub fn Feed.begin_round(edit self, state: State, today: time.Date) -> List<Name>? {
  // The round uses the researcher's own profile, as it is now.
  claim @researcher == old @researcher and identical(@standings, old @standings)
  claim if state.has_profile(@researcher) {
    result is not none and state.find_profile(@researcher) == @profile.value
  }

  // A call is only skipped if that very call has been judged, and the profile is the same, or if
  // it isn't open and has been forgotten.
  claim if result is some(due) {
    every name: Name {
      if (old self).is_in_step(name, state) and not due.has(name) {
        @standings.get(name)?.edition == open_edition(name, state, today)
          and (@profile == old @profile or not @standings.has(name))
      }
    }
  }

  // The next round goes on from this one.
  claim if result is not none {
    @last_round == Round { calls_version: state.calls_version, day: today }
  }

  profile = try state.find_profile(@researcher)
  has_new_profile = profile != @profile.value
  if has_new_profile { @profile = Frozen.of(profile) }
  last_round = replace(edit @last_round, Round { calls_version: state.calls_version, day: today })
  are_all_due = has_new_profile or last_round is none

  // Every feed has a round for each change, so most rounds mustn't cost more as more calls are
  // open. A day's first does look at them all, to forget those that have closed.
  if not are_all_due
      and last_round is some(last)
      and last.day == today
      and state.calls_changed_since(last.calls_version) is some(changed) {
    return @changes_due(changed, state, today)
  }

  @calls_due(state.open_calls(today), are_all_due)
}

// Like `calls_due`, this puts the calls that have gone first, and then the soonest deadlines.
fn Feed.changes_due(self, changed: Set<Name>, state: State, today: time.Date) -> List<Name> {
  claim every name in changed {
    result.has(name) or @standings.get(name)?.edition == open_edition(name, state, today)
  }

  var gone = List<Name>(), open = List<(time.DayNumber, Name)>()
  for name in changed {
    invariant every done in changed {
      _rest.has(done)
        or gone.has(done)
        or (any listed in open { listed.1 == done })
        or @standings.get(done)?.edition == open_edition(done, state, today)
    }

    edition = open_edition(name, state, today)
    if @standings.get(name)?.edition == edition { continue }
    if edition is some(latest) { open.push((latest.deadline, name)) } else { gone.push(name) }
  }

  gone + open.sorted().map(((_, name)) => name)
}

fn open_edition(name: Name, state: State, today: time.Date) -> Edition? {
  claim if state.call(name) is some(call) and today <= call.posting.deadline {
    result == call.edition()
  } else {
    result is none
  }

  call = try state.call(name)
  if call.is_open(today) { call.edition() } else { none }
}

fn Feed.calls_due(self, open: [(Name, Frozen<Call>)], are_all_due: Bool) -> List<Name> {
  claim every (name, call) in open {
    result.has(name) or (not are_all_due and @standings.get(name)?.edition == call.edition())
  }

  claim every name: Name {
    if @standings.has(name) and not result.has(name) {
      any listed in open { listed.0 == name }
    }
  }

  var due = List<Name>(), unlisted = copy @standings
  for (name, call) in open {
    judged = unlisted.swap_remove(name)?.edition
    if are_all_due or judged != call.edition() { due.push(name) }
  }

  unlisted.keys() + due
}

// Returns the lines to send about a call, or none if there's nothing new to say.
pub fn Feed.notice_for(edit self, name: Name, state: State, today: time.Date) -> Text? {
  // An open call of interest is offered, with all of its questions, unless the verdict is against
  // it or the same offer already stands.
  claim if state.call(name) is some(call) and is_for(call, @profile, today) {
    verdict = eligibility.assess(call.criteria, @profile)
    is_offered = verdict is not :ineligible
    already_stands = (old self).offered(name) == call.edition()
      and (old @standings).get(name)?.judged_for is some(earlier)
      and eligibility.assess(call.criteria, earlier) == verdict
    is_sent = result is some(text) and offer(name, call, verdict, state) == text.bytes
    @standings.get(name) == Standing { edition: call.edition(), is_offered, judged_for: @profile }
      and (not is_offered or if already_stands { result is none } else { is_sent })
  }

  // No other call is offered, or is remembered as if it had been.
  claim (state.call(name) is some(call)
      and is_for(call, @profile, today)
      and eligibility.assess(call.criteria, @profile) is not :ineligible)
    or ((result is not some(text) or text.starts_with("DROP ")) and @offered(name) is none)

  // An offer that no longer holds is taken back, unless it has lapsed or its call has closed.
  claim if (old self).offered(name) is some(held) and @offered(name) is none {
    (result is some(text) and text.starts_with("DROP {name} "))
      or held.deadline < time.epoch_day(today)
      or (state.call(name) is some(call)
        and call.serial == held.serial
        and call.posting.deadline < today)
  }

  // Nobody is told that their call was withdrawn while it's still there, whatever its deadline.
  claim if state.call(name) is some(call) and (old self).offered(name)?.serial == call.serial {
    result != "DROP {name} withdrawn\n"
  }

  // Nothing else is dropped, and no offer is once the deadline in its notice has passed.
  claim if @offered(name) is none and result is not none {
    (old self).offered(name) is some(held) and time.epoch_day(today) <= held.deadline
  }

  // An offer is remembered by its own call, and by the deadline that's in its notice.
  claim if @offered(name) is some(held) {
    state.call(name) is some(call)
      and held.serial == call.serial
      and held.deadline == time.epoch_day(call.posting.deadline)
  }

  // The feed is then in step on this call.
  claim @standings.get(name)?.edition == open_edition(name, state, today)

  claim @researcher == old @researcher and identical(@profile, old @profile)
  claim @last_round == old @last_round
  claim every other: Name {
    other == name or @standings.get(other) == (old @standings).get(other)
  }

  earlier = @standings.swap_remove(name)
  why: NoOffer = match state.call(name) {
    none => :withdrawn
    some(call) if not call.is_open(today) => :closed(call.serial)
    some(call) => {
      verdict = verdict_on(call, @profile)
      is_offered = verdict is some(:eligible | :uncertain(_))
      @standings[name] = Standing { edition: call.edition(), is_offered, judged_for: @profile }
      if is_offered and earlier is some(standing) and standing.offer_on(call) == verdict {
        return none
      }

      match verdict {
        some(:eligible) => return "ELIGIBLE {name} {call.posting.deadline} {call.posting.title}\n"
        some(:uncertain(questions)) => return uncertain_notice(name, call, questions, state)
        some(:ineligible) => :ineligible
        none => :uninterested
      }
    }
  }

  earlier?.drop_notice(name, why, today)
}

// A DROP is only owed for an offer that was sent, and only until the deadline in its notice.
fn Standing.drop_notice(self, name: Name, why: NoOffer, today: time.Date) -> Text? {
  if not @is_offered or @edition.deadline < today.day_number() { return none }
  match why {
    // Nothing is said when the offered call closes. If another has its name, it was withdrawn.
    :closed(serial) if serial == @edition.serial => none
    :closed(_) | :withdrawn => "DROP {name} withdrawn\n"
    :uninterested => "DROP {name} uninterested\n"
    :ineligible => "DROP {name} ineligible\n"
  }
}

// The verdict that this call was last offered with, unless it has to be offered afresh.
fn Standing.offer_on(self, call: Call) -> Verdict? {
  if not @is_offered or @edition != call.edition() { return none }
  eligibility.assess(call.criteria, try @judged_for)
}

fn uncertain_notice(name: Name, call: Call, questions: List<Question>, state: State) -> Text {
  claim offer(name, call, :uncertain(questions), state) == result.bytes

  var lines = "UNCERTAIN {name} {call.posting.deadline} {questions.size} {call.posting.title}\n"
  spec heading = lines.bytes
  for done, question in questions {
    invariant lines.bytes
      == heading + questions[..done].flat_map(asked => ask_line(name, asked, state))

    lines.add("ASK {name} {describe(question, state)}\n")
  }

  lines
}

fn verdict_on(call: Call, profile: Profile) -> Verdict? {
  if not is_of_interest(call.posting.topics, profile.interests) { return none }
  eligibility.assess(call.criteria, profile)
}

fn is_of_interest(topics: [Name], interests: [Name]) -> Bool {
  topics.is_empty() or interests.is_empty() or topics.any(topic => interests.has(topic))
}

fn describe(question: Question, state: State) -> Text {
  match question {
    :fact(name) => state.describe_fact(name)
    :breaks => breaks_question
    :kinds_of_breaks => kinds_question
  }
}
