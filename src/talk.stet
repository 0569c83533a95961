// Handles one connection: it reads each line and sends the reply, and between requests it sends a
// subscriber's notices.
import error
import net
import tasks
import time
import server/config
import server/listener
import ./feed { Feed }
import ./protocol
import ./rejection { Rejection }
import ./replies { Reply }
import ./session { Session }
import ./state { database }

const max_line_size = 8_192
const batch_size = 32 << 10

pub const options: listener.Options = listener.Options {
  idle_timeout: 10m,
  request_read_timeout: 30s,
  shutdown_timeout: 4s,
  files_per_connection: 0,
  // The largest feed, which test/memory.py makes, takes 1.3 MB.
  memory_per_connection: 1_536 << 10,
}

pub fn handle_connection(edit connection: listener.Connection, staff_tokens: config.Tokens) {
  var session = Session.new()
  loop {
    line = if edit session.feed is some(feed) {
      if not send_notices(edit connection, edit feed) { return connection.send("BYE left\n") }
      read_line_or_news(edit connection, feed) else continue
    } else {
      connection.mark_idle()  // A shutdown doesn't wait for a connection that is between requests.
      connection.read_line(max_line_size)
    }

    if line.trim().is_empty() { continue }

    reply = session.respond(protocol.parse(line), connection, staff_tokens) catch e {
      match e {
        Rejection(rejection) => {
          refusal = "ERR {rejection.code.name} {rejection.message}"

          // The client may be speaking another protocol, or guessing tokens.
          if rejection.code is :command | :token { return connection.send("{refusal}\n") }
          replies.line(refusal)
        }
        error.Error(failure) => {
          Log.line("can't save a change: {failure}")
          if failure.had_no_effect() {
            replies.line("ERR later that couldn't be saved")
          } else {
            replies.line("ERR unsure that may or may not have been saved")
          }
        }
      }
    }

    send_reply(edit connection, reply)
  }
}

fn send_reply(edit connection: listener.Connection, reply: Reply) {
  var batch = "{reply.heading}\n"
  for row in reply.rows {
    if batch.size >= batch_size {
      connection.send(batch)
      batch.clear()
    }

    batch.add("{row.describe(database.state())}\n")
  }

  connection.send(batch)
}

// Returns false if the researcher has left.
fn send_notices(edit connection: listener.Connection, edit feed: Feed) -> Bool {
  // Each notice is sent, since the feed now takes it as told.
  claim after Feed.notice_for returned some(notice) {
    listener.Connection.send(_, notice.bytes) called
  }

  // No call is left out of a round.
  claim after Feed.begin_round returned some(due) {
    fails or every name in due { Feed.notice_for(name: name) called }
  }

  if not feed.is_behind(database.state()) { return true }

  due = feed.begin_round(database.state(), time.date(Clock.now())) else return false
  for done, name in due {
    invariant every earlier in due[..done] { Feed.notice_for(name: earlier) called }

    if feed.notice_for(name, database.state(), time.date(Clock.now())) is some(notice) {
      connection.send(notice)
    }

    if not tasks.yield_now() { fail listener.EndReason.aborted }
  }

  true
}

// Returns none if the feed may have fallen behind before a line arrives.
fn read_line_or_news(edit connection: listener.Connection, feed: Feed) -> List<u8>? {
  news = database.watch(state => feed.is_behind(state)) catch e {
    Log.line("can't watch for changes: {e}")
    fail listener.EndReason.aborted
  }

  // A subscriber may only listen. TCP keepalive drops a dead one.
  connection.idle_timeout = forever
  connection.mark_idle()
  connection.read_line_or(max_line_size, news.key, () => news.is_due())
}

pub fn send_goodbye(socket: net.Conn, reason: listener.EndReason) {
  match reason {
    :full => _ = Net.write(socket, "BYE full\n")
    :draining => _ = Net.write(socket, "BYE shutdown\n")
    :idle => _ = Net.write(socket, "BYE idle\n")
    :too_long => _ = Net.write(socket, "BYE too-long\n")
    :stopped(_) | :closed | :aborted => {}
  }
}
