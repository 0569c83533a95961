// What one subscribed connection has been told, and the notices that bring it up to date.
//
// Notices are worked out from the saved calls and profile, and are never queued. So none can be
// lost in a crash or a disconnection, and a slow reader holds up nobody else.
import time
import ./calls { Call, Edition, Posting }
import ./eligibility { Question, Verdict }
import ./names { Name }
import ./profiles { Profile }
import ./state { ResearcherId, State }

// The answer is taken as complete, so this asks for all that any rule or deadline could need.
const breaks_question = "breaks periods Which career breaks have you had, or do you expect? Include part-time work, with the share of time away."

const kinds_question = "breaks kinds:parental,caring,illness,service,training,other What kind was each of your career breaks?"

// A feed has one of these for each open call, so they share a profile, from which a verdict can be
// worked out again, and don't each keep their questions.
data Standing {
  edition: Edition,
  is_offered: Bool,
  judged_for: Frozen<Profile>?,  // none if the client has asked to hear it again
}

data Round { calls_version: Int, day: time.Date }

// A call that a round looks at. It has no edition if it has gone, by closing or being withdrawn.
data Candidate { name: Name, edition: Edition? }

// Why a call isn't offered. One that has closed is told from others of its name by its serial.
type NoOffer = withdrawn | closed(serial: Int) | uninterested | ineligible

pub type Feed {
  pub readonly researcher: ResearcherId,
  profile: Frozen<Profile>,
  last_round: Round? = none,  // none if every call has to be judged afresh
  standings: Map<Name, Standing> = Map(),
}

pub fn Feed.new(researcher: ResearcherId) -> Feed {
  Feed { researcher, profile: Frozen.of(Profile {}) }
}

// ## What a subscriber is owed

// The edition of the call that the client has been offered under this name, and still holds.
pub spec fn Feed.offered(self, name: Name) -> Edition? {
  standing = try @standings.get(name)
  if standing.is_offered { standing.edition } else { none }
}

// Whether the last round left the call judged, if it was open, and otherwise forgotten. That's not
// asked of a call that has changed since. Each round makes this true, and the next relies on it.
pub spec fn Feed.is_in_step(self, name: Name, state: State) -> Bool {
  last = @last_round else return true
  last.calls_version <= state.calls_version
    and (state.may_have_changed(name, last.calls_version)
      or @standings.get(name)?.edition == open_edition(name, state, last.day))
}

// Every change follows the State before it, so no run of changes can slip past a feed.
pub proof fn changes_keep_step(feed: Feed, name: Name, state: State, later: State) {
  require feed.is_in_step(name, state), later.follows(state)
  claim feed.is_in_step(name, later)
}

spec fn is_for(call: Call, profile: Profile, today: time.Date) -> Bool {
  topics = call.posting.topics
  today <= call.posting.deadline
    and (topics.size == 0
      or profile.interests.size == 0
      or any interest in profile.interests { topics.has(interest) })
}

// The lines that offer a call, or none if the verdict is against it.
spec fn offer(name: Name, call: Call, verdict: Verdict, state: State) -> [u8]? {
  Posting { deadline, title, .. } = call.posting
  match verdict {
    :eligible => "ELIGIBLE {name} {deadline} {title}\n".bytes
    :uncertain(questions) => "UNCERTAIN {name} {deadline} {questions.size} {title}\n".bytes
      + questions.flat_map(question => ask_line(name, question, state))
    :ineligible => none
  }
}

// One answer serves every call, so a question's words can't depend on the call that asks it.
spec fn ask_line(call: Name, question: Question, state: State) -> [u8] {
  match question {
    :fact(name) => {
      fact = state.find_fact(name) else return []
      "ASK {call} {name} {fact.kind.describe()} {fact.question}\n".bytes
    }
    :breaks => "ASK {call} {breaks_question}\n".bytes
    :kinds_of_breaks => "ASK {call} {kinds_question}\n".bytes
  }
}

// ## Choosing a round's calls

// Has the next round offer every call again.
pub fn Feed.repeat_offers(edit self) {
  claim every name: Name { @offered(name) == (old self).offered(name) }

  @last_round = none
  for _, edit standing in @standings { standing.judged_for = none }
}

pub fn Feed.is_behind(self, state: State) -> Bool {
  @last_round?.calls_version != state.calls_version
    or state.find_profile(@researcher) != @profile.value
}

// Returns the calls that may need a notice, each of which then has to go to `notice_for`. Returns
// none if the researcher has left.
pub fn Feed.begin_round(edit self, state: State, today: time.Date) -> List<Name>? {
  // The round uses the researcher's own profile, as it is now.
  claim @researcher == old @researcher and identical(@standings, old @standings)
  claim if state.has_profile(@researcher) {
    result is not none and state.find_profile(@researcher) == @profile.value
  }

  // A call is only skipped if that very call has been judged, and the profile is the same, or if
  // it isn't open and has been forgotten.
  claim if result is some(due) {
    every name: Name {
      if (old self).is_in_step(name, state) and not due.has(name) {
        @standings.get(name)?.edition == open_edition(name, state, today)
          and (@profile == old @profile or not @standings.has(name))
      }
    }
  }

  // The next round goes on from this one.
  claim if result is not none {
    @last_round == Round { calls_version: state.calls_version, day: today }
  }

  profile = try state.find_profile(@researcher)
  if profile != @profile.value {
    @profile = Frozen.of(profile)
    @last_round = none
  }

  due = match @last_round {
    none => @all_calls(state, today)
    some(last) => @keep_stale(last.calls_changed(state, today) else @all_calls(state, today))
  }

  @last_round = Round { calls_version: state.calls_version, day: today }
  names_in_order(due)
}

// The calls that the feed has judged and that have gone since, and all that are open.
fn Feed.all_calls(self, state: State, today: time.Date) -> List<Candidate> {
  claim every name: Name {
    if @standings.has(name) or open_edition(name, state, today) is not none {
      result.has(Candidate { name, edition: open_edition(name, state, today) })
    }
  }

  open = state.open_calls(today)
  spec all_open = open
  var unlisted = copy @standings, listed = List<Candidate>()
  listed.reserve(open.size)
  for done, (name, call) in take open {
    invariant every (earlier, _) in all_open[..done] {
      listed.has(Candidate { name: earlier, edition: open_edition(earlier, state, today) })
    }

    invariant every judged: Name {
      if @standings.has(judged) and not unlisted.has(judged) {
        open_edition(judged, state, today) is not none
      }
    }

    unlisted.swap_remove(name)
    listed.push(Candidate { name, edition: call.edition() })
  }

  unlisted.map((name, _) => Candidate { name, edition: none }) + listed
}

// The calls that staff have changed since this round. Every feed has a round for each change, so
// most rounds mustn't cost more as more calls are open. Returns none if a new day has begun, when
// any call may have closed, or if the changes are too old to be remembered.
fn Round.calls_changed(self, state: State, today: time.Date) -> List<Candidate>? {
  claim if result is some(candidates) {
    @day == today and every name: Name {
      if state.may_have_changed(name, @calls_version) {
        candidates.has(Candidate { name, edition: open_edition(name, state, today) })
      }
    }
  }

  if @day != today { return none }
  changed = try state.calls_changed_since(@calls_version)
  changed.map(name => Candidate { name, edition: open_edition(name, state, today) })
}

fn open_edition(name: Name, state: State, today: time.Date) -> Edition? {
  claim if state.call(name) is some(call) and today <= call.posting.deadline {
    result == call.edition()
  } else {
    result is none
  }

  call = try state.call(name)
  if call.is_open(today) { call.edition() } else { none }
}

fn Feed.keep_stale(self, take candidates: List<Candidate>) -> List<Candidate> {
  candidates.retain(candidate => @standings.get(candidate.name)?.edition != candidate.edition)
  candidates
}

fn names_in_order(take candidates: List<Candidate>) -> List<Name> {
  claim every candidate in old candidates { result.has(candidate.name) }

  candidates.sort_with((first, second) => first.place() < second.place())
  var ordered = List<Name>()
  ordered.reserve(candidates.size)
  for candidate in take candidates { ordered.push(candidate.name) }
  ordered
}

// A round takes the calls that have gone first, and then the rest by deadline and name.
fn Candidate.place(self) -> (Int, Str) {
  if @edition is some(open) { (open.deadline, @name) } else { (Int.min_value(), "") }
}

// ## One call's notice

// Returns the lines to send about a call, or none if there's nothing new to say.
pub fn Feed.notice_for(edit self, name: Name, state: State, today: time.Date) -> Text? {
  // An open call of interest is offered, with all of its questions, unless the verdict is against
  // it or the same offer already stands.
  claim if state.call(name) is some(call) and is_for(call, @profile, today) {
    verdict = eligibility.assess(call.criteria, @profile)
    is_offered = verdict is not :ineligible
    already_stands = (old self).offered(name) == call.edition()
      and (old @standings).get(name)?.judged_for is some(earlier)
      and eligibility.assess(call.criteria, earlier) == verdict
    is_sent = result is some(text) and offer(name, call, verdict, state) == text.bytes
    @standings.get(name) == Standing { edition: call.edition(), is_offered, judged_for: @profile }
      and (not is_offered or if already_stands { result is none } else { is_sent })
  }

  // No other call is offered, or is remembered as if it had been.
  claim (state.call(name) is some(call)
      and is_for(call, @profile, today)
      and eligibility.assess(call.criteria, @profile) is not :ineligible)
    or ((result is not some(text) or text.starts_with("DROP ")) and @offered(name) is none)

  // An offer that no longer holds is taken back, unless it has lapsed or its call has closed.
  claim if (old self).offered(name) is some(held) and @offered(name) is none {
    (result is some(text) and text.starts_with("DROP {name} "))
      or held.deadline < time.epoch_day(today)
      or (state.call(name) is some(call)
        and call.serial == held.serial
        and call.posting.deadline < today)
  }

  // Nobody is told that their call was withdrawn while it's still there, whatever its deadline.
  claim if state.call(name) is some(call) and (old self).offered(name)?.serial == call.serial {
    result != "DROP {name} withdrawn\n"
  }

  // Nothing else is dropped, and no offer is once the deadline in its notice has passed.
  claim if @offered(name) is none and result is not none {
    (old self).offered(name) is some(held) and time.epoch_day(today) <= held.deadline
  }

  // An offer is remembered by its own call, and by the deadline that's in its notice.
  claim if @offered(name) is some(held) {
    state.call(name) is some(call)
      and held.serial == call.serial
      and held.deadline == time.epoch_day(call.posting.deadline)
  }

  // The feed is then in step on this call.
  claim @standings.get(name)?.edition == open_edition(name, state, today)

  claim @researcher == old @researcher and identical(@profile, old @profile)
  claim @last_round == old @last_round
  claim every other: Name {
    other == name or @standings.get(other) == (old @standings).get(other)
  }

  earlier = @standings.swap_remove(name)
  why: NoOffer = match state.call(name) {
    none => :withdrawn
    some(call) if not call.is_open(today) => :closed(call.serial)
    some(call) => {
      verdict = verdict_on(call, @profile)
      is_offered = verdict is some(:eligible | :uncertain(_))
      @standings[name] = Standing { edition: call.edition(), is_offered, judged_for: @profile }
      if is_offered and earlier is some(standing) and standing.offer_on(call) == verdict {
        return none
      }

      match verdict {
        some(:eligible) => return "ELIGIBLE {name} {call.posting.deadline} {call.posting.title}\n"
        some(:uncertain(questions)) => return uncertain_notice(name, call, questions, state)
        some(:ineligible) => :ineligible
        none => :uninterested
      }
    }
  }

  earlier?.drop_notice(name, why, today)
}

// A DROP is only owed for an offer that was sent, and only until the deadline in its notice.
fn Standing.drop_notice(self, name: Name, why: NoOffer, today: time.Date) -> Text? {
  if not @is_offered or @edition.deadline < today.day_number() { return none }
  match why {
    // Nothing is said when the offered call closes. If another has its name, it was withdrawn.
    :closed(serial) if serial == @edition.serial => none
    :closed(_) | :withdrawn => "DROP {name} withdrawn\n"
    :uninterested => "DROP {name} uninterested\n"
    :ineligible => "DROP {name} ineligible\n"
  }
}

// The verdict that this call was last offered with, unless it has to be offered afresh.
fn Standing.offer_on(self, call: Call) -> Verdict? {
  if not @is_offered or @edition != call.edition() { return none }
  eligibility.assess(call.criteria, try @judged_for)
}

fn uncertain_notice(name: Name, call: Call, questions: List<Question>, state: State) -> Text {
  claim offer(name, call, :uncertain(questions), state) == result.bytes

  var lines = "UNCERTAIN {name} {call.posting.deadline} {questions.size} {call.posting.title}\n"
  spec heading = lines.bytes
  for done, question in questions {
    invariant lines.bytes
      == heading + questions[..done].flat_map(asked => ask_line(name, asked, state))

    lines.add("ASK {name} {describe(question, state)}\n")
  }

  lines
}

fn verdict_on(call: Call, profile: Profile) -> Verdict? {
  if not is_of_interest(call.posting.topics, profile.interests) { return none }
  eligibility.assess(call.criteria, profile)
}

fn is_of_interest(topics: [Name], interests: [Name]) -> Bool {
  topics.is_empty() or interests.is_empty() or topics.any(topic => interests.has(topic))
}

fn describe(question: Question, state: State) -> Text {
  match question {
    :fact(name) => state.describe_fact(name)
    :breaks => breaks_question
    :kinds_of_breaks => kinds_question
  }
}
