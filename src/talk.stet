// Handles one connection: it reads each line, and sends the reply.
import error
import net
import server/config
import server/listener
import ./protocol
import ./rejection { Rejection }
import ./session { Session }

const max_line_size = 8_192

pub const options: listener.Options = listener.Options {
  idle_timeout: 10m,
  request_read_timeout: 30s,
  shutdown_timeout: 4s,
  files_per_connection: 0,
}

pub fn handle_connection(edit connection: listener.Connection, staff_tokens: config.Tokens) {
  var session = Session.new()
  loop {
    connection.mark_idle()  // A shutdown doesn't wait for a connection that is between requests.
    line = connection.read_line(max_line_size)
    if line.trim().is_empty() { continue }

    reply = session.respond(protocol.parse(line), connection, staff_tokens) catch e {
      match e {
        Rejection(rejection) => {
          refusal = "ERR {rejection.code.name} {rejection.message}"

          // The client may be speaking another protocol, or guessing tokens.
          if rejection.code is :command | :token { return connection.send("{refusal}\n") }
          refusal
        }
        error.Error(failure) => {
          Log.line("can't save a change: {failure}")
          if failure.had_no_effect() {
            "ERR later that couldn't be saved"
          } else {
            "ERR unsure that may or may not have been saved"
          }
        }
      }
    }

    connection.send("{reply}\n")
  }
}

pub fn send_goodbye(socket: net.Conn, reason: listener.EndReason) {
  match reason {
    :full => _ = Net.write(socket, "BYE full\n")
    :draining => _ = Net.write(socket, "BYE shutdown\n")
    :idle => _ = Net.write(socket, "BYE idle\n")
    :too_long => _ = Net.write(socket, "BYE too-long\n")
    :stopped(_) | :closed | :aborted => {}
  }
}
