// These tests run the real main on a simulated network, disk and clock. Each begins on 2027-03-01.
import server/scenarios { checkpoint, power_loss, send_sigterm, start, write_bytes }

with scenarios

const staff_token = "0123456789abcdef0123456789abcdef"

// Starts the server, and signs the connection "office" in as staff.
fn with_server(scenario: fn()) {
  tokens = "STAFF_TOKENS=office:{staff_token}"
  scenarios.run(main, settings: ["--listen", "127.0.0.1:8090", tokens], () => {
    sign_in_staff("office")
    scenario()
  })
}

// Sends a request on the named connection, which stays open, and returns all that comes back.
fn send(connection: Str, request: Str) -> Text {
  write_bytes(connection, "{request}\n", 10s).bytes().utf8_lossy().trim_end()
}

fn sign_in_staff(connection: Str) { expect send(connection, "STAFF {staff_token}") == "OK" }

// Returns what the server says before it closes the connection, or none if it stays open.
fn last_words(connection: Str, bytes: [u8]) -> Text? {
  reply = write_bytes(connection, bytes, 10s)
  if reply.is_closed() { reply.bytes().utf8_lossy() } else { none }
}

// ## Connections

test "a guest can't read or write, and a wrong token closes the connection" {
  with_server(() => {
    expect send("guest", "PING") == "OK"
    expect send("guest", "TOPICS") == "ERR denied sign in first"
    expect send("guest", "TOPIC biology") == "ERR denied only staff may do that"
    expect last_words("guest", "STAFF guess\nPING\n") == "ERR token that token isn't valid\n"
    expect send("office", "TOPICS") == "OK 0"
  })
}

test "a line that isn't a command closes the connection, and a bad argument doesn't" {
  with_server(() => {
    expect send("office", "\r\n  ping \r") == "OK"
    expect send("office", "TOPIC") == "ERR invalid expected a topic"
    expect send("office", "TOPIC a b") == "ERR invalid there are too many arguments"
    expect send("office", "TOPIC Art")
      == "ERR invalid a name is 1 to 40 of a-z, 0-9, - and _, not 'Art'"
    expect last_words("a", "HELLO\nPING\n") == "ERR command there's no such command\n"
    expect last_words("b", "TOPIC a\rb\n") == "ERR command a line can't have control characters\n"
    expect last_words("c", [255, '\n']) == "ERR command a line has to be UTF-8\n"
    expect last_words("d", "TOPIC {"a".repeat(8_192)}\n") == "BYE too-long\n"
  })
}

test "a shutdown doesn't wait for an idle client" {
  with_server(() => {
    since = checkpoint()
    send_sigterm()
    expect since.exit_codes() == [0]
    expect checkpoint().at - since.at < 1000
    expect last_words("office", "") == "BYE shutdown\n"
  })
}

// ## Topics and facts

test "topics survive a power failure" {
  with_server(() => {
    for topic in ["physics", "art", "physics"] { expect send("office", "TOPIC {topic}") == "OK" }
    power_loss()
    start([])
    sign_in_staff("after")
    expect send("after", "TOPICS") == "OK 2\nart\nphysics"
  })
}

test "a fact's question can be reworded, but its kind is fixed" {
  with_server(() => {
    expect send("office", "DEFINE post choice:postdoc,lecturer Post?") == "OK"
    expect send("office", "DEFINE doctorate date When was your doctorate awarded?") == "OK"
    expect send("office", "DEFINE post choice:postdoc,lecturer What is your post?") == "OK"
    expect send("office", "DEFINE post choice:lecturer,postdoc Post?")
      == "ERR exists post is already a choice:postdoc,lecturer"
    expect send("office", "DEFINE years number How many?")
      == "ERR invalid 'years' can't be a fact's name"
    expect send("office", "DEFINE papers number")
      == "ERR invalid expected a question of 1 to 500 bytes"
    expect send("office", "FACTS") == """
      OK 2
      doctorate date When was your doctorate awarded?
      post choice:postdoc,lecturer What is your post?
      """
  })
}
