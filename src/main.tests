// These tests run the real main on a simulated network, disk and clock.
import tasks
import server/rules
import server/scenarios {
  checkpoint, count_files_containing, kill, move_clock, power_loss, send_sigterm, set_disk_fault,
  start, wait, write_bytes,
}

with scenarios

const staff_token = "0123456789abcdef0123456789abcdef"

// ## Starting a scene

// Starts an empty server at 09:00 on 2030-10-01, and signs the connection "office" in as staff.
fn with_server(scenario: fn()) {
  tokens = "STAFF_TOKENS=office:{staff_token}"
  scenarios.run(main, settings: ["--listen", "127.0.0.1:8090", tokens], () => {
    move_clock(24h * 1_310)  // The simulated clock begins on 2027-03-01.
    sign_in_staff("office")
    scenario()
  })
}

// Like with_server, with some topics and facts.
fn with_office(scenario: fn()) {
  with_server(() => {
    send_all("office", [
      "TOPIC art",
      "TOPIC biology",
      "DEFINE doctorate event When?",
      "DEFINE clinical flag Well?",
      "DEFINE papers number How many?",
      "DEFINE degree date When did you graduate?",
      "DEFINE hired date When were you hired?",
      "DEFINE job choice:postdoc,lecturer,other What is your job?",
    ])
    scenario()
  })
}

// ## Talking to the server

// Sends a request on the named connection, which stays open, and returns all that comes back.
fn send(connection: Str, request: Str) -> Text {
  write_bytes(connection, "{request}\n", 10s).bytes().utf8_lossy().trim_end()
}

fn send_all(connection: Str, requests: [Str]) {
  for request in requests { expect send(connection, request) == "OK" }
}

fn receive(connection: Str) -> Text {
  write_bytes(connection, "", 1s).bytes().utf8_lossy().trim_end()
}

// Returns what the server says before it closes the connection, or none if it stays open.
fn last_words(connection: Str, bytes: [u8]) -> Text? {
  reply = write_bytes(connection, bytes, 10s)
  if reply.is_closed() { reply.bytes().utf8_lossy() } else { none }
}

// ## Signing in

fn sign_in_staff(connection: Str) { expect send(connection, "STAFF {staff_token}") == "OK" }

// Returns the new researcher's token.
fn join(connection: Str) -> Text {
  send(connection, "JOIN").strip_prefix("OK ") else panic("couldn't join")
}

// Joins, makes these requests and subscribes. `hears` has the notices that should come at once, for
// the calls that are already open. Returns the new researcher's token.
fn subscribe(connection: Str, requests: [Str], hears: Str = "") -> Text {
  token = join(connection)
  send_all(connection, requests)
  expect send(connection, "SUBSCRIBE") == "OK\n{hears}".trim_end()
  token
}

// ## Calls and their notices

const seven = "years since doctorate less breaks <= 7"

const publish_fellowship =
  "PUBLISH fellowship 2030-10-14 biology Fellowship | (clinical or papers >= 3) and {seven}"

// Has the office publish a call on every topic, and returns the reply.
fn publish(name: Str, conditions: Str, deadline: Str = "2030-10-14") -> Text {
  send("office", "PUBLISH {name} {deadline} all Grant | {conditions}")
}

// The notice that someone gets after `publish("a", …)`, if they're eligible.
const offers_a = "ELIGIBLE a 2030-10-14 Grant"

// The notice for that call, if it has just this question for them.
fn asks_only(question: Str) -> Text { "UNCERTAIN a 2030-10-14 1 Grant\nASK a {question}" }

const for_breaks = "breaks periods Which career breaks have you had, or do you expect? Include part-time work, with the share of time away."

// ## Connections

test "a guest can't read or write, and a wrong token closes the connection" {
  with_server(() => {
    expect send("guest", "PING") == "OK"
    expect send("guest", "TOPICS") == "ERR denied sign in first"
    expect send("guest", "TOPIC biology") == "ERR denied only staff may do that"
    expect last_words("guest", "STAFF guess\nPING\n") == "ERR token that token isn't valid\n"
    expect send("office", "TOPICS") == "OK 0"
  })
}

test "a line that isn't a command closes the connection, and a bad argument doesn't" {
  with_server(() => {
    expect send("office", "\r\n  ping \r") == "OK"
    expect send("office", "TOPIC") == "ERR invalid expected a topic"
    expect send("office", "TOPIC a b") == "ERR invalid there are too many arguments"
    expect send("office", "TOPIC Art")
      == "ERR invalid a name is 1 to 40 of a-z, 0-9, - and _, not 'Art'"
    expect last_words("a", "HELLO\nPING\n") == "ERR command there's no such command\n"
    expect last_words("b", "TOPIC a\rb\n") == "ERR command a line can't have control characters\n"
    expect last_words("c", [255, '\n']) == "ERR command a line has to be UTF-8\n"
    expect last_words("d", "TOPIC {"a".repeat(8_192)}\n") == "BYE too-long\n"
  })
}

test "a shutdown doesn't wait for an idle client" {
  with_server(() => {
    since = checkpoint()
    send_sigterm()
    expect since.exit_codes() == [0]
    expect checkpoint().at - since.at < 1000
    expect last_words("office", "") == "BYE shutdown\n"
  })
}

// ## Topics and facts

test "topics survive a power failure" {
  with_server(() => {
    for topic in ["physics", "art", "physics"] { expect send("office", "TOPIC {topic}") == "OK" }
    power_loss()
    start([])
    sign_in_staff("after")
    expect send("after", "TOPICS") == "OK 2\nart\nphysics"
  })
}

test "a fact's question can be reworded, but its kind is fixed" {
  with_server(() => {
    expect send("office", "DEFINE post choice:postdoc,lecturer Post?") == "OK"
    expect send("office", "DEFINE degree date When did you graduate?") == "OK"
    expect send("office", "DEFINE post choice:postdoc,lecturer What is your post?") == "OK"
    expect send("office", "DEFINE post choice:lecturer,postdoc Post?")
      == "ERR exists post is already a choice:postdoc,lecturer"
    expect send("office", "DEFINE years number How many?")
      == "ERR invalid 'years' can't be a fact's name"
    expect send("office", "DEFINE papers number")
      == "ERR invalid expected a question of 1 to 500 bytes"
    expect send("office", "FACTS") == """
      OK 2
      degree date When did you graduate?
      post choice:postdoc,lecturer What is your post?
      """
  })
}

// ## Profiles

test "a profile can be filled in bit by bit, and survives a power failure" {
  with_office(() => {
    token = join("ann")
    expect send("ann", "PROFILE") == "OK 1\nINTERESTS all"
    send_all("ann", [
      "INTERESTS biology,art",
      "SET job lecturer",
      "SET papers 3",
      "SET degree 2019-06-30",
      "SET breaks 2021-01-01..2021-06-30,2021-03-01..2021-09-30",
      "FORGET papers",
    ])

    power_loss()
    start([])
    expect send("later", "LOGIN {token}") == "OK"
    expect send("later", "PROFILE") == """
      OK 4
      INTERESTS biology,art
      SET degree 2019-06-30
      SET job lecturer
      SET breaks 2021-01-01..2021-06-30,2021-03-01..2021-09-30
      """

    send_all("later", ["INTERESTS all", "FORGET degree", "FORGET job", "SET breaks none"])
    expect send("later", "PROFILE") == "OK 2\nINTERESTS all\nSET breaks none"
  })
}

test "a slip in a profile is refused, and changes nothing" {
  with_office(() => {
    _ = join("ann")
    expect send("ann", "INTERESTS art,biolgy") == "ERR unknown there's no topic named 'biolgy'"
    expect send("ann", "SET phd 2019-06-30") == "ERR unknown there's no fact named 'phd'"
    expect send("ann", "FORGET phd") == "ERR unknown there's no fact named 'phd'"
    expect send("ann", "SET job dean") == "ERR invalid expected one of postdoc,lecturer,other"
    expect send("ann", "SET breaks 2021-01-02..2021-01-01")
      == "ERR invalid a break can't end before it begins"
    expect send("ann", "SET breaks 2021-01-01..")
      == "ERR invalid expected a real date, as YYYY-MM-DD"
    expect send("ann", "SET breaks {"2021-01-01..2021-01-01,".repeat(100)}2022-01-01..2022-01-01")
      == "ERR invalid there can be 100 breaks at most"
    expect send("ann", "PROFILE") == "OK 1\nINTERESTS all"
  })
}

test "a profile is its owner's alone, and a researcher isn't staff" {
  with_office(() => {
    token = join("ann")
    _ = join("bob")
    expect send("ann", "SET clinical yes") == "OK"
    expect send("bob", "PROFILE") == "OK 1\nINTERESTS all"
    for connection in ["office", "guest"] {
      for request in ["PROFILE", "DEDUCTED a", "SET clinical no", "LEAVE"] {
        expect send(connection, request) == "ERR denied only a researcher may do that"
      }
    }

    expect send("ann", "TOPIC law") == "ERR denied only staff may do that"
    expect send("ann", "JOIN") == "ERR denied this connection has already signed in"
    expect last_words("a", "STAFF {token}\n") == "ERR token that token isn't valid\n"
    expect last_words("b", "LOGIN {staff_token}\n") == "ERR token that token isn't valid\n"
  })
}

test "after a researcher leaves, their token stops working everywhere" {
  with_office(() => {
    token = join("desk")
    expect send("laptop", "LOGIN {token}") == "OK"
    expect send("desk", "LEAVE") == "OK"
    expect last_words("laptop", "FACTS\n") == "ERR token that token isn't valid\n"
    expect last_words("phone", "LOGIN {token}\n") == "ERR token that token isn't valid\n"
  })
}

test "answers that are given at once on two connections are both kept" {
  with_office(() => {
    token = join("desk")
    expect send("laptop", "LOGIN {token}") == "OK"
    simulate(only: [], () => {
      _ = tasks.all(() => send("desk", "SET papers 3"), () => send("laptop", "SET clinical no"))
    })

    expect send("desk", "PROFILE") == "OK 3\nINTERESTS all\nSET clinical no\nSET papers 3"
  })
}

test "breaks that are forgotten are unknown again, and not none" {
  with_office(() => {
    _ = subscribe("ann", ["SET clinical yes", "SET doctorate 2018-01-01", "SET breaks none"])
    expect send("office", publish_fellowship) == "OK"
    expect send("ann", "FORGET breaks")
      == "OK\nUNCERTAIN fellowship 2030-10-14 1 Fellowship\nASK fellowship {for_breaks}"
  })
}

test "an answer that's given while leaving doesn't bring the profile back" {
  with_office(() => {
    token = join("desk")
    expect send("laptop", "LOGIN {token}") == "OK"
    (left, answered) = simulate(only: [], () => {
      tasks.all(() => send("desk", "LEAVE"), () => send("laptop", "SET clinical no"))
    })

    expect left == "OK"
    expect answered == "OK" or answered == "ERR token that token isn't valid"
    expect send("phone", "LOGIN {token}") == "ERR token that token isn't valid"
  })
}

// ## Calls

test "a call is listed from when it's published until it's withdrawn or its deadline is over" {
  with_office(() => {
    send_all("office", [
      "PUBLISH fellowship 2030-10-14 art,biology Fellowship, 5 years | years since doctorate <= 7",
      "PUBLISH travel 2030-10-01 all Travel grant | anyone",
    ])
    expect send("office", "SHOW fellowship")
      == "OK 1\nfellowship 2030-10-14 art,biology Fellowship, 5 years | years since doctorate <= 7"

    move_clock(14h + 50m)
    expect send("office", "CALLS") == """
      OK 2
      travel 2030-10-01 all Travel grant
      fellowship 2030-10-14 art,biology Fellowship, 5 years
      """

    move_clock(10m)
    expect send("office", "WITHDRAW fellowship") == "OK"
    expect send("office", "CALLS") == "OK 0"
    expect send("office", "SHOW fellowship") == "ERR unknown there's no call named 'fellowship'"
  })
}

test "a long list is of the calls that were open when it was asked for" {
  with_server(() => {
    rows = List.filled_by(300, i => "c{100 + i} 2030-12-01 all {"x".repeat(500)}")
    for row in rows { expect send("office", "PUBLISH {row} | anyone") == "OK" }

    // Ann stops reading partway through it.
    _ = join("ann")
    before = write_bytes("ann", "CALLS\n", 0s).bytes().utf8_lossy()
    wait(1s)
    send_all("office", ["WITHDRAW c399", "PUBLISH z 2030-12-01 all Z | anyone"])
    expect before + receive("ann") == "OK 300\n{rows.join("\n")}"
  })
}

test "a call with a slip in it, or from a researcher, isn't published" {
  with_office(() => {
    expect send("office", "PUBLISH a 2030-09-30 all A | anyone")
      == "ERR invalid that deadline has passed"
    expect send("office", "PUBLISH a 2030-10-14 law A | anyone")
      == "ERR unknown there's no topic named 'law'"
    expect send("office", "PUBLISH a 2030-10-14 all A | phd")
      == "ERR unknown there's no fact named 'phd'"
    expect send("office", "PUBLISH a 2030-10-14 all A")
      == "ERR invalid expected a title, '|' and the conditions"
    expect send("office", "WITHDRAW a") == "ERR unknown there's no call named 'a'"

    _ = join("ann")
    expect send("ann", "PUBLISH a 2030-10-14 all A | anyone") == "ERR denied only staff may do that"
    expect send("ann", "WITHDRAW a") == "ERR denied only staff may do that"
    expect send("ann", "CALLS") == "OK 0"
  })
}

test "a call with a second bar is refused, though a question may hold one" {
  with_office(() => {
    _ = subscribe("ann", ["SET clinical yes", "SET papers 0"])
    for ending in [
      "Starting Grant | clinical || papers >= 3",
      "Starting Grant | clinical | papers >= 3",
      "Starting Grant || clinical",
      "Health|Round 2 | anyone",
    ] {
      expect send("office", "PUBLISH grant 2030-10-14 all {ending}")
        == "ERR invalid expected only one '|': a title can't hold one, and conditions use 'or'"
    }

    expect send("ann", "CALLS") == "OK 0"
    send_all("office", ["PUBLISH grant 2030-10-14 all Starting Grant | clinical or papers >= 3"])
    expect receive("ann") == "ELIGIBLE grant 2030-10-14 Starting Grant"

    expect send("office", "DEFINE papers number Articles | books || both?") == "OK"
    expect send("ann", "FACTS").ends_with("\npapers number Articles | books || both?")
  })
}

test "when two staff publish under one name at once, only one succeeds" {
  with_server(() => {
    sign_in_staff("annex")
    replies = simulate(only: [], () => {
      tasks.map(["office", "annex"], name => send(name, "PUBLISH a 2030-10-14 all {name} | anyone"))
    })

    expect replies.sorted() == ["ERR exists there's already a call named 'a'", "OK"]

    winner = if replies[0] == "OK" { "office" } else { "annex" }
    expect send("office", "CALLS") == "OK 1\na 2030-10-14 all {winner}"
  })
}

test "the most deeply nested conditions can be read back after a restart" {
  with_office(() => {
    conditions = "{"not ".repeat(31)}(clinical{" or clinical".repeat(63)})"
    expect send("office", "PUBLISH deep 2030-10-14 all Deep | {conditions}") == "OK"
    power_loss()
    start([])
    sign_in_staff("after")
    expect send("after", "SHOW deep") == "OK 1\ndeep 2030-10-14 all Deep | {conditions}"
  })
}

// ## Subscriptions

const offers_fellowship = "ELIGIBLE fellowship 2030-10-14 Fellowship"

test "a new call reaches the eligible and the uncertain, and nobody else" {
  with_office(() => {
    _ = subscribe("eligible", [
      "INTERESTS art,biology",
      "SET clinical yes",
      "SET doctorate 2023-10-14",
    ])

    // This one is within seven years today, but won't be at the deadline.
    _ = subscribe("uncertain", ["SET papers 3", "SET doctorate 2023-10-13"])
    _ = subscribe("ineligible", ["SET papers 2", "SET clinical no"])
    _ = subscribe("uninterested", ["INTERESTS art"])
    _ = join("unsubscribed")

    expect send("office", publish_fellowship) == "OK"
    expect receive("eligible") == offers_fellowship
    expect receive("uncertain")
      == "UNCERTAIN fellowship 2030-10-14 1 Fellowship\nASK fellowship {for_breaks}"
    for connection in ["ineligible", "uninterested", "unsubscribed"] {
      expect receive(connection) == ""
    }

    expect send("office", "WITHDRAW fellowship") == "OK"
    for connection in ["eligible", "uncertain"] {
      expect receive(connection) == "DROP fellowship withdrawn"
    }

    for connection in ["ineligible", "uninterested"] { expect receive(connection) == "" }
  })
}

test "each answer narrows the questions, until there's a verdict" {
  with_office(() => {
    expect send("office", publish_fellowship) == "OK"
    _ = join("ann")
    expect send("ann", "SUBSCRIBE") == """
      OK
      UNCERTAIN fellowship 2030-10-14 4 Fellowship
      ASK fellowship clinical flag Well?
      ASK fellowship papers number How many?
      ASK fellowship doctorate event When?
      ASK fellowship {for_breaks}
      """

    expect send("ann", "SET papers 5") == """
      OK
      UNCERTAIN fellowship 2030-10-14 2 Fellowship
      ASK fellowship doctorate event When?
      ASK fellowship {for_breaks}
      """

    expect send("ann", "SET job other") == "OK"
    expect send("ann", "SET doctorate 2023-09-04")
      == "OK\nUNCERTAIN fellowship 2030-10-14 1 Fellowship\nASK fellowship {for_breaks}"
    expect send("ann", "SET breaks 2025-03-01..2025-03-31,2025-03-20..2025-04-08")
      == "OK\nDROP fellowship ineligible"
    expect send("ann", "SET breaks 2025-03-01..2025-03-31,2025-03-20..2025-04-09")
      == "OK\n{offers_fellowship}"
    expect send("ann", "INTERESTS art") == "OK\nDROP fellowship uninterested"
    expect send("ann", "INTERESTS all\nPING") == "OK\n{offers_fellowship}\nOK"
  })
}

test "someone who was away gets the calls that are still open, soonest first" {
  with_office(() => {
    token = subscribe("before", [])
    power_loss()
    start([])
    sign_in_staff("after")
    send_all("after", [
      "PUBLISH a 2030-12-01 all A | anyone",
      "PUBLISH b 2030-10-02 all B | anyone",
      "PUBLISH c 2030-10-01 all C | anyone",
    ])

    move_clock(24h)
    expect send("ann", "LOGIN {token}\nSUBSCRIBE")
      == "OK\nOK\nELIGIBLE b 2030-10-02 B\nELIGIBLE a 2030-12-01 A"
  })
}

test "each SUBSCRIBE sends the same offers again, and no others" {
  with_office(() => {
    send_all("office", [
      "PUBLISH a 2030-12-03 all A | anyone",
      "PUBLISH b 2030-12-02 all B | papers > 0",
      "PUBLISH c 2030-12-01 all C | clinical",
    ])
    _ = join("ann")
    expect send("ann", "SET clinical no") == "OK"
    for _ in 0..3 {
      expect send("ann", "SUBSCRIBE") == """
        OK
        UNCERTAIN b 2030-12-02 1 B
        ASK b papers number How many?
        ELIGIBLE a 2030-12-03 A
        """
    }

    expect send("ann", "SET job other") == "OK"
  })
}

test "a subscriber may stay silent, and isn't asked about a call that has closed" {
  with_office(() => {
    _ = subscribe("ann", ["SET clinical yes"])
    expect send("office", "PUBLISH a 2030-10-01 all A | clinical") == "OK"
    expect receive("ann") == "ELIGIBLE a 2030-10-01 A"

    wait(24h, jumps: 10)
    expect last_words("office", "") == "BYE idle\n"
    expect send("ann", "FORGET clinical") == "OK"
  })
}

test "a subscriber hears of changes that are made on their other connections" {
  with_office(() => {
    expect send("office", "PUBLISH a 2030-12-01 all A | clinical") == "OK"
    token = subscribe("desk", ["SET clinical no"])
    send_all("laptop", ["LOGIN {token}", "SET clinical yes"])
    expect receive("desk") == "ELIGIBLE a 2030-12-01 A"
    expect send("laptop", "LEAVE") == "OK"
    expect last_words("desk", "") == "BYE left\n"
  })
}

test "a call that's published while someone subscribes, or answers, reaches them once" {
  with_office(() => {
    send_all("ann", ["LOGIN {join("earlier")}", "SET clinical yes"])
    _ = subscribe("bob", ["SET clinical no"])
    (ann, bob, _) = simulate(
      only: [],
      () => tasks.all(
        () => send("ann", "SUBSCRIBE"),
        () => send("bob", "SET clinical yes"),
        () => send("office", "PUBLISH a 2030-12-01 all A | clinical"),
      ),
    )
    expect "{ann}\n{receive("ann")}".trim_end() == "OK\nELIGIBLE a 2030-12-01 A"
    expect "{bob}\n{receive("bob")}".trim_end() == "OK\nELIGIBLE a 2030-12-01 A"
  })
}

// The offers that stand after these notices.
fn offers_after(notices: Str) -> Map<Text, Text> {
  var offers = Map<Text, Text>()
  for line in notices.lines() {
    match line.words().list() {
      ["ELIGIBLE" | "UNCERTAIN", call, ..] => offers[call] = line
      ["ASK", call, ..] => offers[call].add(line)
      ["DROP", call, _] => expect offers.swap_remove(call) is not none
      else => expect line == "OK"
    }
  }

  offers
}

test "however fast several staff change calls, a subscriber ends up as a fresh one would" (
  picks: [[u8; 8]; 3],
) {
  changes: List<Str> = [
    "PUBLISH CALL 2030-10-14 all Open | anyone",
    "PUBLISH CALL 2030-10-15 all Clinical | clinical",
    "PUBLISH CALL 2030-10-16 all Senior | papers >= 3",
    "PUBLISH CALL 2030-10-17 all Junior | papers < 3",
    "EXTEND CALL 2030-11-01",
    "EXTEND CALL 2030-12-01",
    "WITHDRAW CALL",
  ]
  with_office(() => {
    token = subscribe("ann", ["SET papers 1"])
    var batches: List<(Text, Text)> = [("laptop", "LOGIN {token}\nSET papers 5")]
    for i, own in picks {
      sign_in_staff("staff{i}")
      requests = own.map(pick => changes[Int(pick) % changes.size].replace("CALL", "c{pick % 3}"))
      batches.push(("staff{i}", requests.join("\n")))
    }

    _ = simulate(only: [], () => tasks.map(batches, ((name, batch)) => send(name, batch)))
    wait(1s)
    expect offers_after(receive("ann")) == offers_after(send("fresh", "LOGIN {token}\nSUBSCRIBE"))
  })
}

test "a subscriber who stops reading holds up nobody, and misses nothing" {
  with_server(() => {
    for connection in ["slow", "quick"] { _ = subscribe(connection, []) }
    title = "x".repeat(500)
    var notices = List<Text>()
    for i in 100..300 {
      expect send("office", "PUBLISH c{i} 2030-12-01 all {title} | anyone") == "OK"
      notices.push("ELIGIBLE c{i} 2030-12-01 {title}")
      expect receive("quick") == notices[notices.size - 1]
    }

    expect receive("slow") == notices.join("\n")
  })
}

test "a call that's withdrawn just as someone subscribes again is still dropped" {
  with_server(() => {
    expect send("office", "PUBLISH a 2030-11-01 all A | anyone") == "OK"
    for i in 0..200 {
      expect send("office", "PUBLISH c{i} 2030-12-01 all {"x".repeat(500)} | anyone") == "OK"
    }

    // Ann stops reading, so her second request is still waiting when the call is withdrawn.
    _ = join("ann")
    before = write_bytes("ann", "SUBSCRIBE\nSUBSCRIBE\n", 0s).bytes().utf8_lossy()
    expect send("office", "WITHDRAW a") == "OK"
    heard = before + receive("ann")
    expect heard.lines().filter(line => line.words().has("a"))
      == ["ELIGIBLE a 2030-11-01 A", "DROP a withdrawn"]
  })
}

// ## Choices that count as one case

test "a call for EU members works though they're scattered among the countries" {
  countries = List.filled_by(193, i => "c{i + 1}").join(",")
  members = List.filled_by(27, i => "c{7 * (i + 1)}").join(", ")
  in_eu = "(nationality in ({members}) or residence in ({members}))"
  cases: List<(List<Str>, Text)> = [
    (["SET nationality c7", "SET papers 3"], offers_a),
    (["SET papers 5"], offers_a),
    (["SET nationality c1", "SET papers 3"], asks_only("residence choice:{countries} Where?")),
    (["SET papers 2"], ""),
    (["SET nationality c1", "SET residence c2", "SET papers 4"], ""),
  ]

  with_office(() => {
    for fact in ["nationality", "residence"] {
      expect send("office", "DEFINE {fact} choice:{countries} Where?") == "OK"
    }

    tokens = List.filled_by(cases.size, i => subscribe("before{i}", cases[i].0))
    expect publish("a", "({in_eu} and papers >= 3) or (not {in_eu} and papers >= 5)") == "OK"
    for i, (_, notice) in cases { expect receive("before{i}") == notice }

    kill()
    start([])
    for i, (_, notice) in cases {
      expect send("after{i}", "LOGIN {tokens[i]}\nSUBSCRIBE") == "OK\nOK\n{notice}".trim_end()
    }
  })
}

test "scattered choices can make 1,024 cases, and no more" {
  with_server(() => {
    for i in 0..11 {
      expect send("office", "DEFINE f{i} choice:a,b,c,d Which?") == "OK"
    }

    parts = List.filled_by(11, i => "(f{i} in (a, c) or not f{i} in (b, d))")
    expect publish("ten", parts[..10].join(" and ")) == "OK"
    expect publish("eleven", parts.join(" and "))
      == "ERR invalid the facts that are tested twice make over 1024 cases"
  })
}

// ## Linked times

const far_apart = "years since degree less breaks >= 10 and years since hired less breaks <= 3"
const for_degree = "degree date When did you graduate?"

test "breaks are only asked for if some could meet both times" {
  with_office(() => {
    expect publish("a", far_apart) == "OK"
    _ = subscribe("ann", ["SET degree 2015-01-01", "SET hired 2019-01-01"])
    expect send("ann", "SET hired 2021-12-31") == "OK\n{asks_only(for_breaks)}"
    expect send("ann", "SET hired 2021-12-30") == "OK\nDROP a ineligible"
  })
}

test "a part that two times settle is settled wherever it stands" {
  with_office(() => {
    _ = subscribe("ann", ["SET degree 2015-01-01", "SET hired 2019-01-01"])
    expect publish("a", "clinical or ({far_apart})") == "OK"
    expect receive("ann") == asks_only("clinical flag Well?")
    expect publish("b", "not ({far_apart})") == "OK"
    expect receive("ann") == "ELIGIBLE b 2030-10-14 Grant"
  })
}

test "two times can settle the whole without being a part by themselves" {
  with_office(() => {
    _ = subscribe("ann", ["SET degree 2020-01-01", "SET hired 2022-01-01"])
    times = "years since degree less breaks <= 2 and years since hired less breaks >= 3"
    expect publish("a", "clinical and {times}") == "OK"
    expect receive("ann") == ""
  })
}

test "a call for returners isn't offered to someone who has had no breaks" {
  with_office(() => {
    returners = "years since degree > 7 and years since degree less breaks <= 7"
    expect publish("a", returners) == "OK"
    _ = subscribe("ann", ["SET breaks none"])
    expect send("ann", "SET breaks 2025-03-01..2025-03-01") == "OK\n{asks_only(for_degree)}"
    expect send("ann", "SET degree 2023-10-13") == "OK\nELIGIBLE a 2030-10-14 Grant"
    expect send("ann", "SET degree 2023-10-12") == "OK\nDROP a ineligible"
  })
}

test "a call is refused if a time contradicts another test on its date" {
  with_office(() => {
    for conditions in [
      "years since degree <= 2 and years since degree less breaks > 7",
      "degree = none and years since degree less breaks <= 7",
    ] {
      expect publish("a", conditions) == "ERR invalid nobody could meet these conditions"
    }
  })
}

test "a test that no break could change doesn't ask for breaks" {
  with_office(() => {
    _ = subscribe("ann", [])
    expect publish("a", "years since degree less breaks >= 0") == "OK"
    expect receive("ann") == asks_only(for_degree)
  })
}

// ## Events

test "an event is a kind of its own, which a fact can't change to or from" {
  with_server(() => {
    send_all("office", ["DEFINE viva event When is it?", "DEFINE hired date When?"])
    expect send("office", "DEFINE viva date When?") == "ERR exists viva is already an event"
    expect send("office", "DEFINE hired event When?") == "ERR exists hired is already a date"
    expect send("office", "FACTS") == "OK 2\nhired date When?\nviva event When is it?"

    _ = subscribe("ann", [])
    expect publish("a", "viva >= 2030-10-15") == "ERR invalid nobody could meet these conditions"
    expect publish("a", "viva >= 2030-10-14") == "OK"
    expect receive("ann") == asks_only("viva event When is it?")
  })
}

test "an event counts as none for just those calls that close before it" {
  with_server(() => {
    expect send("office", "DEFINE viva event When?") == "OK"
    token = subscribe("ann", ["SET viva 2030-10-15"])
    expect publish("a", "viva = none") == "OK"
    expect publish("b", "viva != none") == "OK"
    expect publish("c", "viva >= 2020-01-01") == "OK"
    expect publish("d", "viva != none", deadline: "2030-10-15") == "OK"
    offers = "ELIGIBLE a 2030-10-14 Grant\nELIGIBLE d 2030-10-15 Grant"
    expect receive("ann") == offers

    power_loss()
    start([])
    expect send("later", "LOGIN {token}\nSUBSCRIBE") == "OK\nOK\n{offers}"
    expect send("later", "PROFILE") == "OK 2\nINTERESTS all\nSET viva 2030-10-15"
    expect send("later", "SET viva 2030-10-14")
      == "OK\nDROP a ineligible\nELIGIBLE b 2030-10-14 Grant\nELIGIBLE c 2030-10-14 Grant"
  })
}

test "a plain date after the deadline is still a date" {
  with_office(() => {
    _ = subscribe("ann", ["SET hired 2030-10-15"])
    expect publish("a", "hired != none") == "OK"
    expect publish("b", "hired >= 2030-10-15") == "OK"
    expect publish("c", "hired = none") == "OK"
    expect receive("ann") == "ELIGIBLE a 2030-10-14 Grant\nELIGIBLE b 2030-10-14 Grant"
  })
}

// ## Each funder's own rule

// Someone with this answer needs 40 days of breaks to meet `seven`.
const needs_40_days = "SET doctorate 2023-09-04"

const for_kinds = "breaks kinds:parental,caring,illness,service,training,other What kind was each of your career breaks?"

// The fewest and the most days, for a call whose only time is since the doctorate.
fn deducted(call: Str, connection: Str = "ann") -> Text? {
  reply = send(connection, "DEDUCTED {call}")
  reply.strip_prefix("OK 1\ndoctorate ")
}

test "the sum is shown for any call that can be, and only to a researcher" {
  with_office(() => {
    _ = subscribe("ann", [needs_40_days])
    send_all("ann", ["INTERESTS art", "SET breaks 2030-09-22..2030-11-01"])
    conditions =
      "months since hired less breaks > 1 and {seven} and years since hired less breaks < 9"
    expect send("office", "PUBLISH a 2030-10-01 biology A | {conditions}") == "OK"
    expect send("office", "DEDUCTED a") == "ERR denied only a researcher may do that"

    move_clock(24h)
    expect send("ann", "CALLS") == "OK 0"
    for (hired, days) in [("none", 0), ("2030-10-02", 0), ("2030-10-01", 0), ("2030-09-30", 1)] {
      expect send("ann", "SET hired {hired}\nDEDUCTED a")
        == "OK\nOK 2\ndoctorate 10 10\nhired {days} {days}"
    }
  })
}

test "a call deducts only the kinds that it names" {
  with_office(() => {
    _ = subscribe("ann", [needs_40_days])
    taken = "SET breaks 2025-03-01..2025-03-31:parental,2025-03-20..2025-04-09"
    expect send("ann", "{taken}:other") == "OK"
    expect publish("b", seven) == "OK"
    expect receive("ann") == "ELIGIBLE b 2030-10-14 Grant"
    expect deducted("b") == "40 40"
    expect publish("a", "{seven}; deduct parental,illness") == "OK"
    expect receive("ann") == ""
    expect deducted("a") == "31 31"
    expect send("ann", "{taken}:illness") == "OK\n{offers_a}"
    expect deducted("a") == "40 40"
    expect send("ann", "SHOW a")
      == "OK 1\na 2030-10-14 all Grant | {seven}; deduct parental,illness"
  })
}

test "a missing kind is asked for just while it could change the verdict" {
  with_office(() => {
    _ = subscribe("ann", [needs_40_days])
    expect publish("a", "{seven}; deduct parental,illness") == "OK"
    expect receive("ann") == asks_only(for_breaks)
    expect send("ann", "SET breaks 2025-03-01..2025-03-31:parental,2025-03-20..2025-04-09")
      == "OK\n{asks_only(for_kinds)}"
    expect deducted("a") == "31 40"
    expect send("ann", "SET doctorate 2023-09-13") == "OK\n{offers_a}"
    expect send("ann", "SET doctorate 2023-09-03") == "OK\nDROP a ineligible"
  })
}

test "part-time work counts for a pro rata call, rounded up, and for no other" {
  with_office(() => {
    _ = subscribe("ann", [needs_40_days])
    expect publish("a", "{seven}; deduct all pro rata") == "OK"
    expect receive("ann") == asks_only(for_breaks)
    expect send("ann", "SET breaks 2025-01-01..2025-04-08:40%") == "OK\n{offers_a}"
    expect publish("b", seven) == "OK"
    expect receive("ann") == ""
    expect deducted("a") == "40 40" and deducted("b") == "0 0"
    expect send("ann", "SET breaks 2025-01-01..2025-04-07:40%") == "OK\nDROP a ineligible"
    expect deducted("a") == "39 39" and deducted("b") == "0 0"
  })
}

test "calls ask for breaks in the same words, and one answer serves them all" {
  with_office(() => {
    expect publish("starter", seven) == "OK"
    expect publish("flex", "{seven}; deduct all pro rata") == "OK"
    _ = join("ann")
    expect send("ann", "SET doctorate 2023-09-04") == "OK"

    expect send("ann", "SUBSCRIBE") == """
      OK
      UNCERTAIN flex 2030-10-14 1 Grant
      ASK flex {for_breaks}
      UNCERTAIN starter 2030-10-14 1 Grant
      ASK starter {for_breaks}
      """
    expect send("ann", "SET breaks 2025-01-01..2025-12-31:caring:40%")
      == "OK\nELIGIBLE flex 2030-10-14 Grant\nDROP starter ineligible"
    expect deducted("flex") == "146 146"
  })
}

test "overlapping shares are added up by each call's rule, and survive a power failure" {
  with_office(() => {
    token = subscribe("ann", [needs_40_days])
    taken = "SET breaks 2025-01-01..2025-01-10:caring:50%,2025-01-06..2025-01-15:illness:30%,2025-01-10..2025-01-11:parental"
    expect send("ann", "{taken}:100%") == "OK"
    calls = [
      ("a", "all pro rata", "8 8"),
      ("b", "parental,illness pro rata", "5 5"),
      ("c", "all", "2 2"),
      ("d", "all pro rata up to 6 days", "6 6"),
    ]
    for (name, rule, days) in calls {
      expect publish(name, "{seven}; deduct {rule}") == "OK"
      expect receive("ann") == ""
      expect deducted(name) == days
    }

    power_loss()
    start([])
    expect send("later", "LOGIN {token}") == "OK"
    for (name, _, days) in calls { expect deducted(name, "later") == days }
    expect send("later", "PROFILE") == "OK 3\nINTERESTS all\nSET doctorate 2023-09-04\n{taken}"
  })
}

test "nobody is asked for breaks if none within the cap could matter" {
  with_office(() => {
    _ = subscribe("ann", [needs_40_days])
    expect send("ann", "SET doctorate 2021-10-14") == "OK"
    capped = "{seven}; deduct all up to 730 days"
    expect publish("a", capped) == "OK"
    expect receive("ann") == asks_only(for_breaks)
    expect deducted("a") == "0 730"
    expect publish("b", capped.replace("<=", ">=")) == "OK"
    expect receive("ann") == "ELIGIBLE b 2030-10-14 Grant"
    expect send("ann", "SET doctorate 2021-10-13") == "OK\nDROP a ineligible"
  })
}

test "a break with no kind could turn out to be several" {
  with_office(() => {
    _ = subscribe("ann", [needs_40_days])
    send_all("ann", ["SET doctorate 2022-10-14", "SET breaks 2024-01-01..2026-12-31"])
    window = "years since doctorate less breaks >= 6 and {seven}"
    expect publish("a", "clinical or ({window}); deduct parental") == "OK"
    expect receive("ann")
      == "UNCERTAIN a 2030-10-14 2 Grant\nASK a clinical flag Well?\nASK a {for_kinds}"
    expect send("ann", "SET breaks 2024-01-01..2024-12-31:parental,2025-01-01..2026-12-31:other")
      == "OK\n{offers_a}"
    expect send("ann", "SET breaks 2024-01-01..2024-01-31")
      == "OK\n{asks_only("clinical flag Well?")}"
  })
}

test "breaks with no kinds aren't asked about if the cap rules the call out" {
  with_office(() => {
    _ = subscribe("ann", [needs_40_days])
    expect send("ann", "SET breaks 2025-03-01..2025-03-31,2025-03-20..2025-04-09") == "OK"
    both = "years since hired less breaks <= 6 and {seven}"
    expect publish("b", "{both}; deduct parental up to 35 days") == "OK"
    expect receive("ann") == ""
    expect send("ann", "DEDUCTED b") == "OK 2\ndoctorate 0 35\nhired unknown"
    expect send("ann", "SET hired 2025-03-10\nDEDUCTED b") == "OK\nOK 2\ndoctorate 0 35\nhired 0 30"
    expect publish("a", seven) == "OK"
    expect receive("ann") == offers_a

    expect publish("c", "clinical") == "OK"
    expect receive("ann") == "UNCERTAIN c 2030-10-14 1 Grant\nASK c clinical flag Well?"
    expect send("ann", "DEDUCTED c") == "OK 0"
    expect send("ann", "DEDUCTED d") == "ERR unknown there's no call named 'd'"
  })
}

test "a malformed break or rule is refused, and changes nothing" {
  with_office(() => {
    _ = subscribe("ann", [needs_40_days])
    taken = "SET breaks 2025-03-01..2025-03-31"
    expect send("ann", taken) == "OK"
    for ending in [":holiday", ":0%", ":101%", ":50%:caring"] {
      expect send("ann", "{taken}{ending}").starts_with("ERR invalid a break's ")
    }

    for (conditions, message) in [
      ("clinical; deduct all", "a rule on breaks needs a test with 'less breaks'"),
      (
        "SEVEN; deduct holiday",
        "a break's kind is one of parental,caring,illness,service,training,other",
      ),
      ("SEVEN; deduct all up to 0 days", "a cap is from 1 to 50000 days"),
      (
        "years since doctorate > 10 and SEVEN; deduct all up to 730 days",
        "nobody could meet these conditions",
      ),
    ] {
      expect publish("a", conditions.replace("SEVEN", seven)) == "ERR invalid {message}"
    }

    expect send("ann", "CALLS\nPROFILE")
      == "OK 0\nOK 3\nINTERESTS all\nSET doctorate 2023-09-04\n{taken}"
  })
}

// ## Extensions

const starter = "biology Starting Grant | clinical and {seven}; deduct parental"
const offers_travel = "ELIGIBLE travel 2030-10-20 Travel Fund"
const offers_both = "ELIGIBLE starter 2030-10-14 Starting Grant\n{offers_travel}"
const offers_extended_starter = "ELIGIBLE starter 2030-11-01 Starting Grant"

// Has "ann" hold the calls "starter" and "travel", and returns her token.
fn offer_two_calls() -> Text {
  send_all("office", [
    "PUBLISH starter 2030-10-14 {starter}",
    "PUBLISH travel 2030-10-20 all Travel Fund | anyone",
  ])
  subscribe("ann", ["SET clinical yes", "SET doctorate 2026-01-15"], hears: offers_both)
}

test "an extension reaches those who hold the call, once, and nobody else" {
  with_office(() => {
    _ = offer_two_calls()
    asks_clinical = "1 Starting Grant\nASK starter clinical flag Well?"
    _ = subscribe(
      "uncertain",
      ["SET doctorate 2026-01-15"],
      hears: "UNCERTAIN starter 2030-10-14 {asks_clinical}\n{offers_travel}",
    )
    _ = subscribe("ineligible", ["SET clinical no"], hears: offers_travel)
    _ = subscribe("uninterested", ["INTERESTS art"], hears: offers_travel)

    expect send("office", "EXTEND starter 2030-11-01") == "OK"
    expect receive("ann") == offers_extended_starter
    expect receive("uncertain") == "UNCERTAIN starter 2030-11-01 {asks_clinical}"
    for connection in ["ann", "uncertain", "ineligible", "uninterested"] {
      expect send(connection, "PING") == "OK"
    }
  })
}

test "an extension changes just the date, and the call's place in the list" {
  with_office(() => {
    _ = offer_two_calls()
    expect send("office", "EXTEND starter 2030-11-01") == "OK"
    expect send("office", "SHOW starter") == "OK 1\nstarter 2030-11-01 {starter}"
    expect send("office", "CALLS")
      == "OK 2\ntravel 2030-10-20 all Travel Fund\nstarter 2030-11-01 biology Starting Grant"
  })
}

test "an extension that's repeated or refused changes nothing, and sends nothing" {
  with_office(() => {
    _ = offer_two_calls()
    expect send("office", "EXTEND starter 2030-11-01") == "OK"
    expect receive("ann") == offers_extended_starter
    listing = send("office", "CALLS")

    for (request, reply) in [
      ("EXTEND starter 2030-11-01", "OK"),
      ("EXTEND starter 2030-10-31", "ERR invalid a deadline can't move earlier"),
      ("EXTEND starter 2030-11-31", "ERR invalid expected a real date, as YYYY-MM-DD"),
      ("EXTEND starter", "ERR invalid expected a deadline"),
      ("EXTEND starter 2030-12-01 art", "ERR invalid there are too many arguments"),
      ("EXTEND nothing 2030-12-01", "ERR unknown there's no call named 'nothing'"),
    ] {
      expect send("office", request) == reply
    }

    for connection in ["ann", "guest"] {
      expect send(connection, "EXTEND starter 2030-12-01") == "ERR denied only staff may do that"
    }

    expect send("ann", "CALLS") == listing
  })
}

test "an extension survives a crash" {
  with_office(() => {
    token = offer_two_calls()
    expect send("office", "EXTEND starter 2030-11-01") == "OK"
    kill()
    start([])
    expect send("later", "LOGIN {token}\nSUBSCRIBE")
      == "OK\nOK\n{offers_travel}\n{offers_extended_starter}"
  })
}

test "a closed call stays closed unless its new deadline is today or later" {
  with_office(() => {
    _ = offer_two_calls()
    expect send("office", "EXTEND starter 2030-11-01") == "OK"
    expect receive("ann") == offers_extended_starter

    move_clock(24h * 21)
    expect send("office", "EXTEND travel 2030-10-20") == "OK"
    expect send("office", "EXTEND travel 2030-10-21") == "ERR invalid that deadline has passed"
    expect send("ann", "CALLS") == "OK 1\nstarter 2030-11-01 biology Starting Grant"

    expect send("office", "EXTEND travel 2030-10-22") == "OK"
    expect receive("ann") == "ELIGIBLE travel 2030-10-22 Travel Fund"
  })
}

test "a closed call needs room to open again, and an open one needs none" {
  set_time_limit(120s)
  with_office(() => {
    _ = offer_two_calls()
    expect send("office", "EXTEND starter 2030-11-01") == "OK"
    expect receive("ann") == offers_extended_starter

    move_clock(24h * 21)
    for i in 0..1_999 { expect publish("c{i}", "not clinical", "2030-12-31") == "OK" }

    expect send("office", "EXTEND travel 2030-10-20") == "OK"
    expect send("office", "EXTEND travel 2030-10-22")
      == "ERR full there are already 2000 open calls"
    expect send("office", "EXTEND starter 2030-11-15") == "OK"
    expect receive("ann") == "ELIGIBLE starter 2030-11-15 Starting Grant"

    send_all("office", ["WITHDRAW c0", "EXTEND travel 2030-10-22"])
    expect receive("ann") == "ELIGIBLE travel 2030-10-22 Travel Fund"
    expect send("office", "EXTEND c0 2031-01-01") == "ERR unknown there's no call named 'c0'"
  })
}

test "times, events and breaks are all counted to the new deadline" {
  with_office(() => {
    _ = offer_two_calls()
    senior = ["SET clinical yes", "SET doctorate 2023-10-31"]
    _ = subscribe("too late", senior + ["SET breaks none"], hears: offers_both)
    _ = subscribe("in doubt", senior, hears: offers_both)
    _ = subscribe(
      "on leave",
      senior + ["SET breaks 2030-11-01..2030-12-31:parental"],
      hears: offers_both,
    )
    _ = subscribe(
      "graduate",
      ["SET clinical yes", "SET doctorate 2030-11-01"],
      hears: offers_travel,
    )

    expect send("office", "EXTEND starter 2030-11-01") == "OK"
    expect receive("too late") == "DROP starter ineligible"
    expect receive("in doubt")
      == "UNCERTAIN starter 2030-11-01 1 Starting Grant\nASK starter {for_breaks}"
    expect receive("on leave") == offers_extended_starter
    expect send("on leave", "DEDUCTED starter") == "OK 1\ndoctorate 1 1"
    expect receive("graduate") == offers_extended_starter
  })
}

test "a call that opens again isn't dropped for someone whose offer had lapsed" {
  with_office(() => {
    _ = offer_two_calls()
    _ = subscribe(
      "bob",
      ["SET clinical yes", "SET doctorate 2023-10-31", "SET breaks none"],
      hears: offers_both,
    )
    (days, notice) = each((13, "DROP starter ineligible"), (14, ""))
    move_clock(24h * days)
    expect send("office", "EXTEND starter 2030-11-01") == "OK"
    expect receive("ann") == offers_extended_starter
    expect receive("bob") == notice
  })
}

test "a call isn't extended to a day when nobody could meet it" {
  with_office(() => {
    _ = offer_two_calls()
    expect publish("a", "doctorate <= 2023-10-31 and years since doctorate <= 7") == "OK"
    expect send("office", "EXTEND a 2030-11-01") == "ERR invalid nobody could meet these conditions"
    expect send("office", "EXTEND a 2030-10-31") == "OK"
  })
}

test "when two staff extend a call at once, the later deadline stands" {
  with_office(() => {
    _ = offer_two_calls()
    sign_in_staff("annex")
    (sooner, later) = simulate(
      only: [],
      () => tasks.all(
        () => send("office", "EXTEND starter 2030-10-31"),
        () => send("annex", "EXTEND starter 2030-11-01"),
      ),
    )

    expect later == "OK"
    expect sooner == "OK" or sooner == "ERR invalid a deadline can't move earlier"
    expect send("office", "SHOW starter") == "OK 1\nstarter 2030-11-01 {starter}"

    first_notice = if sooner == "OK" { "ELIGIBLE starter 2030-10-31 Starting Grant\n" } else { "" }
    expect receive("ann").trim_prefix(first_notice) == offers_extended_starter
  })
}

test "an extension doesn't bring back a call that's withdrawn at the same time" {
  with_office(() => {
    _ = offer_two_calls()
    sign_in_staff("annex")
    (extended, withdrawn) = simulate(
      only: [],
      () => tasks.all(
        () => send("office", "EXTEND starter 2030-11-01"),
        () => send("annex", "WITHDRAW starter"),
      ),
    )

    unknown = "ERR unknown there's no call named 'starter'"
    expect withdrawn == "OK" and (extended == "OK" or extended == unknown)
    expect send("office", "SHOW starter") == unknown
    expect receive("ann").trim_prefix("{offers_extended_starter}\n") == "DROP starter withdrawn"
  })
}

// ## Lapsed offers

fn offer_travel_to_ann_and_bob() {
  _ = subscribe("ann", ["SET papers 5"])
  _ = subscribe("bob", ["SET papers 0"])
  expect send("office", "PUBLISH travel 2030-10-20 all Travel Fund | anyone") == "OK"
  for name in ["ann", "bob"] {
    expect receive(name) == "ELIGIBLE travel 2030-10-20 Travel Fund"
  }
}

test "an offer that has lapsed isn't dropped when staff reuse its name" {
  withdraw = "WITHDRAW travel"
  publish_again = "PUBLISH travel 2031-01-20 all Travel Fund | papers >= 3"
  with_office(() => {
    offer_travel_to_ann_and_bob()
    move_clock(24h * 21)
    if each(true, false) { expect send("bob", "SET papers 1") == "OK" }
    if each(true, false) {
      expect send("office", withdraw) == "OK"
      for name in ["ann", "bob"] { expect receive(name) == "" }
      expect send("office", publish_again) == "OK"
    } else {
      expect send("office", "{withdraw}\n{publish_again}") == "OK\nOK"
    }

    expect receive("ann") == "ELIGIBLE travel 2031-01-20 Travel Fund"
    expect receive("bob") == ""
  })
}

test "an offer is still dropped in the last hour of its deadline" {
  with_office(() => {
    offer_travel_to_ann_and_bob()
    (hour, notice) = each((23, "DROP travel withdrawn"), (24, ""))
    move_clock(24h * 19 + 1h * (hour - 9))
    expect send("office", "WITHDRAW travel") == "OK"
    for name in ["ann", "bob"] { expect receive(name) == notice }
  })
}

// ## Failures

// Whether the reply to a write told the truth. After no reply, or `ERR unsure`, either is allowed.
fn is_honest(reply: Str, was_saved: Bool) -> Bool {
  if reply == "OK" { return was_saved }
  if reply.starts_with("ERR") and not reply.starts_with("ERR unsure") { return not was_saved }
  true
}

// A shutdown may add its goodbye to a reply.
fn without_goodbye(heard: Str) -> Text { heard.trim_suffix("BYE shutdown").trim_end() }

// A write that got no answer may still be on its way to a slow disk.
fn wait_if_unsure(reply: Str) {
  if reply.is_empty() or reply.starts_with("ERR unsure") { wait(1m) }
}

test "whatever fails, a confirmed call is kept and a refused one isn't" {
  with_server(() => {
    reply = without_goodbye(simulate(() => publish("a", "anyone")))

    sign_in_staff("after")
    listing = send("after", "CALLS")
    was_saved = listing == "OK 1\na 2030-10-14 all Grant"
    expect was_saved or listing == "OK 0"
    expect is_honest(reply, was_saved)
  })
}

test "whatever fails, a token that's been given out works" {
  with_server(() => {
    reply = without_goodbye(simulate(() => send("ann", "JOIN")))
    if reply.strip_prefix("OK ") is some(token) { expect send("after", "LOGIN {token}") == "OK" }
  })
}

test "whatever fails, a confirmed answer is kept and a refused one isn't" {
  with_office(() => {
    token = join("ann")
    expect send("ann", "SET papers 2") == "OK"
    reply = without_goodbye(simulate(() => send("ann", "SET papers 3")))

    profile = send("after", "LOGIN {token}\nPROFILE")
    was_saved = profile.ends_with("3")
    expect profile == "OK\nOK 2\nINTERESTS all\nSET papers {if was_saved { 3 } else { 2 }}"
    expect is_honest(reply, was_saved)
  })
}

test "whatever fails, someone who's told that they've left has left" {
  with_server(() => {
    token = join("ann")
    reply = without_goodbye(simulate(() => send("ann", "LEAVE")))
    expect is_honest(reply, was_saved: send("after", "LOGIN {token}").starts_with("ERR token"))
  })
}

fn check_subscriber_after(try_to_publish: fn() -> Text) {
  with_server(() => {
    token = subscribe("ann", [])
    reply = without_goodbye(try_to_publish())
    wait_if_unsure(reply)

    sign_in_staff("after")
    was_saved = send("after", "CALLS") != "OK 0"
    expect is_honest(reply, was_saved)

    notice = if was_saved { "ELIGIBLE a 2030-10-14 Grant\n" } else { "" }
    heard = write_bytes("ann", "", 1s)
    if heard.bytes().contains("ELIGIBLE") or not heard.is_closed() {
      expect heard.bytes().utf8_lossy().trim_suffix("BYE shutdown\n") == notice
    }

    expect send("again", "LOGIN {token}\nSUBSCRIBE\nPING") == "OK\nOK\n{notice}OK"
  })
}

test "whatever fails, a subscriber gets a call that was saved, and never one that wasn't" {
  check_subscriber_after(() => simulate(() => publish("a", "anyone")))
}

test "a call that's saved after its connection was reset still reaches a subscriber" {
  check_subscriber_after(
    () => simulate(
      replay: "random_fault(step, 1), random_fault(step, 2), random_fault(step, 7), order(4078161472), dice(214234)",
      () => publish("a", "anyone"),
    )
  )
}

test "whatever fails, a confirmed extension is kept, and it's safe to ask again" {
  with_server(() => {
    expect publish("a", "anyone") == "OK"
    reply = without_goodbye(simulate(() => send("office", "EXTEND a 2030-11-01")))
    wait_if_unsure(reply)

    sign_in_staff("after")
    extended = "OK 1\na 2030-11-01 all Grant"
    listing = send("after", "CALLS")
    expect listing == extended or listing == "OK 1\na 2030-10-14 all Grant"
    expect is_honest(reply, was_saved: listing == extended)

    expect send("after", "EXTEND a 2030-11-01") == "OK"
    power_loss()
    start([])
    sign_in_staff("last")
    expect send("last", "CALLS") == extended
  })
}

test "a repeated extension isn't confirmed until the first is on disk" {
  with_server(() => {
    expect publish("a", "anyone") == "OK"
    sign_in_staff("annex")
    set_disk_fault(:slow(2s))
    _ = write_bytes("office", "EXTEND a 2030-11-01\n", 100ms)
    expect send("annex", "EXTEND a 2030-11-01") == "OK"

    power_loss()
    set_disk_fault(:ok)
    start([])
    sign_in_staff("after")
    expect send("after", "CALLS") == "OK 1\na 2030-11-01 all Grant"
  })
}

// ## Privacy
//
// privacy.stet covers the functions that make the replies. This covers what's really sent.

const secret_requests: List<Text> = [
  "SET clinical yes",
  "SET clinical no",
  "SET papers 7",
  "SET job other",
  "SET doctorate 2018-01-01",
  "SET breaks 2019-01-01..2025-01-01",
  "SET breaks 2019-01-01..2025-01-01:illness:50%",
  "INTERESTS art",
  "FORGET clinical",
  "SUBSCRIBE",
]

const outsider_requests: List<Text> = [
  "TOPICS",
  "FACTS",
  "CALLS",
  "TOPIC art",
  "DEFINE clinical flag Clinical?",
  "DEFINE papers flag Any papers?",
  publish_fellowship,
  "EXTEND fellowship 2030-11-01",
  "SHOW fellowship",
  "SET doctorate 2017-01-01",
  "DEDUCTED fellowship",
  "PROFILE",
  "SUBSCRIBE",
  "SET clinical yes",
  "SET papers 7",
  "SET job dean",
  "SET breaks none",
  "FORGET papers",
  "INTERESTS art,biology",
  "WITHDRAW fellowship",
]

// Ann makes a request before each of the others', if she has a secret.
fn heard_by_outsiders(picks: [(u8, u8)], has_secret: Bool) -> List<Text> {
  var heard = List<Text>()
  with_office(() => {
    for name in ["ann", "bob"] { _ = join(name) }
    for (secret, request) in picks {
      if has_secret {
        expect send("ann", secret_requests[Int(secret) % secret_requests.size]).contains("OK")
      }

      heard.append(ask_outsiders(outsider_requests[Int(request) % outsider_requests.size]))
    }

    for request in outsider_requests { heard.append(ask_outsiders(request)) }
  })

  heard
}

fn ask_outsiders(request: Str) -> List<Text> {
  ["office", "bob", "guest"].map(name => send(name, request))
}

test "nothing that anyone else is sent depends on Ann's profile" (picks: [(u8, u8); 8]) {
  expect heard_by_outsiders(picks, has_secret: true) == heard_by_outsiders(picks, has_secret: false)
}

test "neither a token nor an answer is logged, and a token isn't saved" {
  with_office(() => {
    since = checkpoint()
    token = join("desk")
    send_all("laptop", ["LOGIN {token}", "SET papers 424242"])
    expect send("laptop", "SET job 424242").starts_with("ERR invalid")
    for secret in [token[..], staff_token, "424242"] { expect not since.was_logged(secret) }
    for secret in [token[..], staff_token] { expect count_files_containing(secret) == 0 }
  })
}

test "a profile is erased from the files within a day of leaving" {
  with_office(() => {
    id = rules.hash_key(join("ann"))
    send_all("ann", ["SET clinical yes", "LEAVE"])
    expect count_files_containing(id) > 0

    wait(24h)
    expect count_files_containing(id) == 0
  })
}

test "a token that's nearly right, or the hash that's saved, opens nothing" {
  with_server(() => {
    token = join("ann")
    (command, right) = each(("STAFF", staff_token), ("LOGIN", token[..]))
    guesses: List<Text> = [right.first_bytes(31), "{right}0", rules.hash_key(right)]
    for guess in guesses {
      expect last_words(guess, "{command} {guess}\n") == "ERR token that token isn't valid\n"
    }

    expect send("owner", "{command} {right}") == "OK"
  })
}
