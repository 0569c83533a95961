// Who is on a connection, and what they may do. Every request goes through `Session.respond`. A
// write gets its reply only once it's on disk, and a read sees only what's on disk.
import codec
import time
import server/auth_throttle
import server/config
import server/listener
import server/rate
import server/rules
import ./commands
import ./feed { Feed }
import ./names { Name }
import ./protocol { Request, ResearcherRequest, SignIn }
import ./rejection { Rejection }
import ./replies { Reply, Row }
import ./state { database, ResearcherId, State }

// Anyone may join, so this keeps one address from using up the room for profiles in a day.
const joins = rate.Rate { name: "joins", n: 10_000, per: 24h }

type Role = guest | staff | researcher(ResearcherId)

pub type Session {
  role: Role = :guest,
  pub feed: Feed? = none,  // none until a researcher subscribes
}

pub fn Session.new() -> Session { Session {} }

pub fn Session.respond(
  edit self,
  request: Request,
  connection: listener.Connection,
  staff_tokens: config.Tokens,
) -> Reply {
  // A connection gets its role once, from a staff token, its profile's token or a new profile.
  claim @role == old @role
    or (old @role is :guest and match (request, @role) {
      (:sign_in(:staff(token)), :staff) => any auth_throttle.verify_token_text(
        _, checked, _,
      ) returned :valid(_) {
        checked == token
      }
      (:sign_in(:log_in(token)), :researcher(id)) => id == ResearcherId(rules.hash_key(token))
      (:sign_in(:join), :researcher(id)) => State.add_profile(_, id) returned _
      else => false
    })

  // Only staff change the topics, the facts and the calls.
  claim before State.add_topic { old @role is :staff }
  claim before State.define_fact { old @role is :staff }
  claim before State.publish { old @role is :staff }
  claim before State.extend { old @role is :staff }
  claim before State.withdraw { old @role is :staff }

  // A profile is only shown, added up, changed, removed or followed for its owner.
  claim before State.profile(_, id) { old @role == :researcher(id) }
  claim before State.update_profile(_, id, _) { old @role == :researcher(id) }
  claim before State.remove_profile(_, id) { old @role == :researcher(id) }
  claim before Feed.new(id) { old @role == :researcher(id) }

  // No request makes the feed forget an offer, which it may yet have to take back.
  claim if old @feed is some(earlier) {
    @feed is some(later) and every name: Name { later.offered(name) == earlier.offered(name) }
  }

  // The researcher may have left since signing in, on this connection or another.
  if @role is :researcher(id) and not database.state().has_profile(id) {
    fail rejection.wrong_token()
  }

  match request {
    :ping => replies.line("OK")
    :sign_in(sign_in) => {
      if @role is not :guest { fail denied("this connection has already signed in") }
      replies.line(@sign_in(sign_in, connection, staff_tokens))
    }
    :query(query) => {
      if @role is :guest { fail denied("sign in first") }
      replies.listing(commands.run_query(database.state(), query, time.date(Clock.now())))
    }
    :staff(command) => {
      if @role is not :staff { fail denied("only staff may do that") }
      database.change(rules.no_caller(), (state, tx) => {
        // These add no call, so noting them for the feeds mustn't get them refused.
        if command is :extend(_, _) | :withdraw(_) { tx.allow_when_full() }
        commands.run_staff_command(edit state, command, time.date(tx.now))
      })

      replies.line("OK")
    }
    :researcher(own_request) => {
      :researcher(id) = @role else fail denied("only a researcher may do that")
      @respond_to_researcher(id, own_request)
    }
  }
}

fn Session.respond_to_researcher(edit self, id: ResearcherId, request: ResearcherRequest) -> Reply {
  match request {
    :show_profile => {
      lines = commands.describe_profile(database.state(), id)
      return replies.listing(lines.map(line => Row.text(line)))
    }
    :show_deducted(call) => {
      lines = commands.describe_deducted(database.state(), id, call)
      return replies.listing(lines.map(line => Row.text(line)))
    }
    :edit_profile(change) => {
      database.change(
        rules.no_caller(),
        (state, _) => commands.edit_profile(edit state, id, change),
      )
    }
    :subscribe => if edit @feed is some(feed) { feed.repeat_offers() } else { @feed = Feed(id) }
    :leave => database.change(rules.no_caller(), (state, _) => state.remove_profile(id))
  }

  replies.line("OK")
}

fn denied(message: Str) -> Rejection { Rejection { code: :denied, message } }

fn Session.sign_in(
  edit self,
  sign_in: SignIn,
  connection: listener.Connection,
  staff_tokens: config.Tokens,
) -> Text {
  match sign_in {
    :staff(token) => {
      match auth_throttle.verify_token_text(connection.socket, token, staff_tokens) {
        :valid(_) => @role = :staff
        :invalid => fail rejection.wrong_token()
        :try_later => fail Rejection { code: :later, message: "there were too many wrong tokens" }
      }

      "OK"
    }
    :join => {
      if not rate.spend(joins, "{connection.source()}", 1) {
        fail Rejection { code: :later, message: "too many have joined from this address" }
      }

      token = codec.hex(Random.bytes(16))
      id = ResearcherId(rules.hash_key(token))
      database.change(rules.no_caller(), (state, _) => state.add_profile(id))
      @role = :researcher(id)
      "OK {token}"
    }
    :log_in(token) => {
      id = ResearcherId(rules.hash_key(token))
      if not database.state().has_profile(id) { fail rejection.wrong_token() }
      @role = :researcher(id)
      "OK"
    }
  }
}
