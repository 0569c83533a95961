// What one subscribed connection has been told, and the notices that bring it up to date.
//
// Notices are worked out from the saved calls and profile, and are never queued. So none can be
// lost in a crash or a disconnection, and a slow reader holds up nobody else.
import time
import ./calls { Call }
import ./eligibility { Question, Verdict }
import ./names { Name }
import ./profiles { Profile }
import ./state { ResearcherId, State }

const breaks_question =
  "breaks periods Which career breaks have you had, or will you have by the deadline?"

// `verdict` is none if the call is outside the researcher's interests.
data Standing { serial: Int, verdict: Verdict? }

pub type Feed {
  researcher: ResearcherId,
  profile: Profile = Profile {},
  calls_version: Int? = none,  // none until the first round
  standings: Map<Name, Standing> = Map(),
}

pub fn Feed.new(researcher: ResearcherId) -> Feed { Feed { researcher } }

pub fn Feed.is_behind(self, state: State) -> Bool {
  @calls_version != state.calls_version or state.find_profile(@researcher) != @profile
}

// Returns the calls that may need a notice, each of which then has to go to `notice_for`. Returns
// none if the researcher has left.
pub fn Feed.begin_round(edit self, state: State, today: time.Date) -> List<Name>? {
  profile = try state.find_profile(@researcher)
  has_new_profile = profile != @profile
  @profile = profile
  @calls_version = state.calls_version

  var due = List<Name>(), still_open = 0
  for (name, call) in state.open_calls(today) {
    serial = @standings.get(name)?.serial
    if serial is not none { still_open += 1 }
    if has_new_profile or serial != call.serial { due.push(name) }
  }

  if still_open == @standings.size { return due }
  ended =
    @standings.keys().filter(name => not (state.call(name) is some(call) and call.is_open(today)))
  ended + due
}

// Returns the lines to send about a call, or none if there's nothing new to say.
pub fn Feed.notice_for(edit self, name: Name, state: State, today: time.Date) -> Text? {
  earlier = @standings.swap_remove(name)
  was_offered = earlier?.verdict is some(:eligible | :uncertain(_))
  call = state.call(name) else return drop_notice(name, "withdrawn", was_offered)
  if not call.is_open(today) {
    // The client knows when its call closes, but this may be another that took the name.
    return drop_notice(name, "withdrawn", was_offered and earlier?.serial != call.serial)
  }

  standing = Standing { serial: call.serial, verdict: verdict_on(call, @profile) }
  @standings[name] = standing
  if earlier == standing { return none }

  heading = "{name} {call.posting.deadline}"
  match standing.verdict {
    some(:eligible) => "ELIGIBLE {heading} {call.posting.title}\n"
    some(:uncertain(questions)) => {
      var lines = "UNCERTAIN {heading} {questions.size} {call.posting.title}\n"
      for question in questions { lines.add("ASK {name} {describe(question, state)}\n") }
      lines
    }
    some(:ineligible) => drop_notice(name, "ineligible", was_offered)
    none => drop_notice(name, "uninterested", was_offered)
  }
}

fn drop_notice(name: Name, reason: Str, was_offered: Bool) -> Text? {
  if was_offered { "DROP {name} {reason}\n" } else { none }
}

fn verdict_on(call: Call, profile: Profile) -> Verdict? {
  if not is_of_interest(call.posting.topics, profile.interests) { return none }
  eligibility.assess(call.criteria, profile)
}

fn is_of_interest(topics: [Name], interests: [Name]) -> Bool {
  topics.is_empty() or interests.is_empty() or topics.any(topic => interests.has(topic))
}

fn describe(question: Question, state: State) -> Text {
  match question {
    :fact(name) => (state.fact(name) catch _ { panic("a fact is never removed") }).describe(name)
    :breaks => breaks_question
  }
}
