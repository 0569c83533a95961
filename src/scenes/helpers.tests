// What the scenes in this folder share. A scene runs the real main on a simulated network, disk and
// clock. A helper that only one subject needs is at the top of that subject's file.
import server/scenarios { move_clock, write_bytes }
import ../main

pub const staff_token = "0123456789abcdef0123456789abcdef"

// ## Starting a scene

// Starts the server at 09:00 on 2030-10-01, and signs the connection "office" in as staff. It has
// no data, unless that's among the `files` that its disk begins with.
pub fn with_server(files: [(Str, [u8])] = [], scenario: fn()) {
  tokens = "STAFF_TOKENS=office:{staff_token}"
  scenarios.run(main.main, settings: ["--listen", "127.0.0.1:8090", tokens], files: files, () => {
    move_clock(24h * 1_310)  // The simulated clock begins on 2027-03-01.
    sign_in_staff("office")
    scenario()
  })
}

// Like with_server, with some topics and facts.
pub fn with_office(scenario: fn()) {
  with_server(() => {
    send_all("office", [
      "TOPIC art",
      "TOPIC biology",
      "DEFINE doctorate event When?",
      "DEFINE clinical flag Well?",
      "DEFINE papers number How many?",
      "DEFINE degree date When did you graduate?",
      "DEFINE hired date When were you hired?",
      "DEFINE job choice:postdoc,lecturer,other What is your job?",
    ])
    scenario()
  })
}

// ## Talking to the server

// Sends a request on the named connection, which stays open, and returns all that comes back.
pub fn send(connection: Str, request: Str) -> Text {
  write_bytes(connection, "{request}\n", 10s).bytes().utf8_lossy().trim_end()
}

pub fn send_all(connection: Str, requests: [Str]) {
  for request in requests { expect send(connection, request) == "OK" }
}

pub fn receive(connection: Str) -> Text {
  write_bytes(connection, "", 1s).bytes().utf8_lossy().trim_end()
}

// Returns what the server says before it closes the connection, or none if it stays open.
pub fn last_words(connection: Str, bytes: [u8]) -> Text? {
  reply = write_bytes(connection, bytes, 10s)
  if reply.is_closed() { reply.bytes().utf8_lossy() } else { none }
}

// ## Signing in

pub fn sign_in_staff(connection: Str) { expect send(connection, "STAFF {staff_token}") == "OK" }

// Returns the new researcher's token.
pub fn join(connection: Str) -> Text {
  send(connection, "JOIN").strip_prefix("OK ") else panic("couldn't join")
}

// Joins, makes these requests and subscribes. `hears` has the notices that should come at once, for
// the calls that are already open. Returns the new researcher's token.
pub fn subscribe(connection: Str, requests: [Str], hears: Str = "") -> Text {
  token = join(connection)
  send_all(connection, requests)
  expect send(connection, "SUBSCRIBE") == "OK\n{hears}".trim_end()
  token
}

// ## Calls and their notices

pub const seven = "years since doctorate less breaks <= 7"

pub const publish_fellowship =
  "PUBLISH fellowship 2030-10-14 biology Fellowship | (clinical or papers >= 3) and {seven}"

// Has the office publish a call on every topic, and returns the reply.
pub fn publish(name: Str, conditions: Str, deadline: Str = "2030-10-14") -> Text {
  send("office", "PUBLISH {name} {deadline} all Grant | {conditions}")
}

// The notice that someone gets after `publish("a", …)`, if they're eligible.
pub const offers_a = "ELIGIBLE a 2030-10-14 Grant"

// The notice for that call, if it has just this question for them.
pub fn asks_only(question: Str) -> Text { "UNCERTAIN a 2030-10-14 1 Grant\nASK a {question}" }

pub const for_breaks = "breaks periods Which career breaks have you had, or do you expect? Include part-time work, with the share of time away."

pub const for_kinds = "breaks kinds:parental,caring,illness,service,training,other What kind was each of your career breaks?"
