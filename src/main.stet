// broker --listen HOST:PORT
//
// Sends funding calls to the researchers who may be eligible. STAFF_TOKENS has the grants office's
// tokens, and DATA names the folder for what's saved. README.md describes the protocol.
import cli
import net
import system
import tasks
import server/config
import server/listener
import server/saved_state
import ./feed { Feed }
import ./privacy
import ./session { Session }
import ./state { database, State }
import ./talk

// Nothing gets round the claims of `Session.respond`, on who may do what.
claim never uses saved_state.Database.change except [Session.respond]
claim never uses State.profile except [Session.respond]
claim never uses Feed.new except [Session.respond]
claim never uses State.find_profile except [Feed.is_behind, Feed.begin_round]

data Options is cli.Cli {
  listen: net.Address,  // where clients connect
}

fn serve(address: net.Address, staff_tokens: config.Tokens) {
  has_listened = listener.serve(
    address.host,
    address.port,
    talk.options,
    port => Console.line("listening on {address.line_with_port(port)}"),
    connection => talk.handle_connection(edit connection, staff_tokens),
    talk.send_goodbye,
  )
  if not has_listened { tasks.quit(1) }
}

fn main() {
  system.private_file_modes()  // so that this machine's other users can't read what it saves
  Options { listen: address } = cli.read<Options>("broker")
  staff_tokens = config.tokens_from_env("STAFF_TOKENS")
  with saved_state.Store = database.open() {
    database.upkeep().run(() => serve(address, staff_tokens))
  }
}
