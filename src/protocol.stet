// Parses a line into a request. Requests are grouped by who may make them.
import time
import ./breaks { Break }
import ./calls { Posting }
import ./facts { Fact, Kind }
import ./names { Name }
import ./profiles
import ./rejection { Rejection }

const max_text_size = 500  // for a question or a title

pub type Request =
  | ping
  | sign_in(SignIn)  // for a connection that hasn't signed in
  | query(Query)     // for anyone who has
  | staff(StaffCommand)
  | researcher(ResearcherRequest)

pub type SignIn = staff(token: Text) | join | log_in(token: Text)
pub type Query = topics | facts | calls | show_call(Name)

pub type StaffCommand =
  | add_topic(Name)
  | define_fact(Name, Fact)
  | publish(Name, Posting)
  | extend(Name, deadline: time.Date)
  | withdraw(Name)

pub type ResearcherRequest =
  | show_profile
  | show_deducted(Name)
  | edit_profile(ProfileEdit)
  | subscribe
  | leave

pub type ProfileEdit =
  | set_interests(List<Name>)
  | set_answer(Name, Text)
  | forget_answer(Name)
  | set_breaks(List<Break>?)

pub fn parse(bytes: [u8]) -> Request {
  line = bytes.utf8() else fail not_a_command("a line has to be UTF-8")

  // Staff's text is passed on to researchers, and mustn't be able to forge a line or an escape.
  if line.chars.any(c => c.is_unsafe_to_print()) {
    fail not_a_command("a line can't have control characters")
  }

  var arguments = Arguments { rest: line.trim() }
  request: Request = match arguments.word("a command").upper_ascii() {
    "PING" => :ping
    "STAFF" => :sign_in(:staff(arguments.word("a token")))
    "JOIN" => :sign_in(:join)
    "LOGIN" => :sign_in(:log_in(arguments.word("a token")))
    "TOPICS" => :query(:topics)
    "FACTS" => :query(:facts)
    "DEFINE" => {
      name = facts.parse_name(arguments.word("a fact's name"))
      kind = Kind.parse(arguments.word("the fact's kind"))
      :staff(:define_fact(name, Fact { kind, question: free_text(arguments.all(), "a question") }))
    }
    "TOPIC" => :staff(:add_topic(arguments.name("a topic")))
    "CALLS" => :query(:calls)
    "SHOW" => :query(:show_call(arguments.name("a call")))
    "PUBLISH" => {
      (name, posting) = parse_posting(edit arguments)
      :staff(:publish(name, posting))
    }
    "EXTEND" => {
      name = arguments.name("a call")
      :staff(:extend(name, facts.parse_date(arguments.word("a deadline"))))
    }
    "WITHDRAW" => :staff(:withdraw(arguments.name("a call")))
    "PROFILE" => :researcher(:show_profile)
    "DEDUCTED" => :researcher(:show_deducted(arguments.name("a call")))
    "INTERESTS" => edit_profile(:set_interests(names.parse_topics(arguments.word("topics"))))
    "SET" => {
      name = arguments.name("a fact")
      answer = arguments.word("an answer")
      if name == "breaks" {
        edit_profile(:set_breaks(profiles.parse_breaks(answer)))
      } else {
        edit_profile(:set_answer(name, answer))
      }
    }
    "FORGET" => {
      name = arguments.name("a fact")
      edit_profile(if name == "breaks" { :set_breaks(none) } else { :forget_answer(name) })
    }
    "SUBSCRIBE" => :researcher(:subscribe)
    "LEAVE" => :researcher(:leave)
    else => fail not_a_command("there's no such command")
  }

  if not arguments.rest.is_empty() { fail rejection.invalid("there are too many arguments") }
  request
}

// Reads `call deadline TOPICS title | conditions`.
fn parse_posting(edit arguments: Arguments) -> (Name, Posting) {
  // Conditions follow a bar, so a title that held one could have swallowed some of them.
  claim if succeeds { not result.1.title.has('|') }

  if arguments.rest.count("|") > 1 {
    fail rejection.invalid("expected only one '|': a title can't hold one, and conditions use 'or'")
  }

  name = arguments.name("a call's name")
  deadline = facts.parse_date(arguments.word("a deadline"))
  topics = names.parse_topics(arguments.word("topics"))
  rest = arguments.all()
  (title, some(conditions)) =
    rest.cut('|') else fail rejection.invalid("expected a title, '|' and the conditions")
  posting = Posting {
    deadline,
    topics,
    title: free_text(title.trim(), "a title"),
    conditions: conditions.trim(),
  }

  (name, posting)
}

fn edit_profile(take change: ProfileEdit) -> Request { :researcher(:edit_profile(change)) }

fn not_a_command(message: Str) -> Rejection { Rejection { code: :command, message } }

fn free_text(text: Str, what: Str) -> Text {
  if not 1 <= text.size <= max_text_size {
    fail rejection.invalid("expected {what} of 1 to {max_text_size} bytes")
  }

  text
}

// The part of a line that has yet to be read, with no spaces around it.
type Arguments { rest: Str }

fn Arguments.word(edit self, what: Str) -> Text {
  if @rest.is_empty() { fail rejection.invalid("expected {what}") }
  (word, rest) = @rest.cut(' ')
  @rest = (rest else "").trim_start()
  word
}

fn Arguments.name(edit self, what: Str) -> Name { names.parse(@word(what)) }

fn Arguments.all(edit self) -> Text { replace(edit @rest, "") }
