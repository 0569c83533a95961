// Who is on a connection, and what they may do. Every request goes through `Session.respond`. A
// write gets its reply only once it's on disk, and a read sees only what's on disk.
import net
import server/auth_throttle
import server/config
import server/rules
import ./protocol { Query, Request, SignIn, StaffCommand }
import ./rejection { Rejection }
import ./state { database, State }

type Role = guest | staff

pub type Session { role: Role = :guest }

pub fn Session.new() -> Session { Session {} }

// Returns the reply, without its last line ending.
pub fn Session.respond(
  edit self,
  request: Request,
  socket: net.Conn,
  staff_tokens: config.Tokens,
) -> Text {
  match request {
    :ping => "OK"
    :sign_in(sign_in) => {
      if @role is not :guest { fail denied("this connection has already signed in") }
      @sign_in(sign_in, socket, staff_tokens)
    }
    :query(query) => {
      if @role is :guest { fail denied("sign in first") }
      listing(run_query(database.state(), query))
    }
    :staff(command) => {
      if @role is not :staff { fail denied("only staff may do that") }
      database.change(rules.no_caller(), (state, _) => run_staff_command(edit state, command))
      "OK"
    }
  }
}

fn denied(message: Str) -> Rejection { Rejection { code: :denied, message } }

fn wrong_token() -> Rejection {
  Rejection { code: :token, message: "that token isn't valid" }
}

fn listing(lines: [Text]) -> Text {
  var reply = "OK {lines.size}"
  for line in lines { reply.add("\n{line}") }
  reply
}

fn Session.sign_in(
  edit self,
  sign_in: SignIn,
  socket: net.Conn,
  staff_tokens: config.Tokens,
) -> Text {
  match sign_in {
    :staff(token) => {
      match auth_throttle.verify_token_text(socket, token, staff_tokens) {
        :valid(_) => @role = :staff
        :invalid => fail wrong_token()
        :try_later => fail Rejection { code: :later, message: "there were too many wrong tokens" }
      }

      "OK"
    }
  }
}

fn run_query(state: State, query: Query) -> List<Text> {
  match query {
    :topics => state.topic_names().map(name => "{name}")
    :facts => state.all_facts().map(((name, fact)) => fact.describe(name))
  }
}

fn run_staff_command(edit state: State, command: StaffCommand) {
  match command {
    :add_topic(name) => state.add_topic(name)
    :define_fact(name, fact) => state.define_fact(name, fact)
  }
}
