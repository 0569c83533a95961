// Which notices a subscriber gets, and when.
import tasks
import server/scenarios { close, move_clock, power_loss, start, wait, write_bytes }
import ./helpers {
  for_breaks, join, last_words, publish_fellowship, receive, send, send_all, sign_in_staff,
  subscribe, with_office, with_server,
}

with scenarios

const offers_fellowship = "ELIGIBLE fellowship 2030-10-14 Fellowship"

// The offers that stand after these notices.
fn offers_after(notices: Str) -> Map<Text, Text> {
  var offers = Map<Text, Text>()
  for line in notices.lines() {
    match line.words().list() {
      ["ELIGIBLE" | "UNCERTAIN", call, ..] => offers[call] = line
      ["ASK", call, ..] => offers[call].add(line)
      ["DROP", call, _] => expect offers.swap_remove(call) is not none
      else => expect line == "OK"
    }
  }

  offers
}

test "a new call reaches the eligible and the uncertain, and nobody else" {
  with_office(() => {
    _ = subscribe("eligible", [
      "INTERESTS art,biology",
      "SET clinical yes",
      "SET doctorate 2023-10-14",
    ])

    // This one is within seven years today, but won't be at the deadline.
    _ = subscribe("uncertain", ["SET papers 3", "SET doctorate 2023-10-13"])
    _ = subscribe("ineligible", ["SET papers 2", "SET clinical no"])
    _ = subscribe("uninterested", ["INTERESTS art"])
    _ = join("unsubscribed")

    expect send("office", publish_fellowship) == "OK"
    expect receive("eligible") == offers_fellowship
    expect receive("uncertain")
      == "UNCERTAIN fellowship 2030-10-14 1 Fellowship\nASK fellowship {for_breaks}"
    for connection in ["ineligible", "uninterested", "unsubscribed"] {
      expect receive(connection) == ""
    }

    expect send("office", "WITHDRAW fellowship") == "OK"
    for connection in ["eligible", "uncertain"] {
      expect receive(connection) == "DROP fellowship withdrawn"
    }

    for connection in ["ineligible", "uninterested"] { expect receive(connection) == "" }
  })
}

test "each answer narrows the questions, until there's a verdict" {
  with_office(() => {
    expect send("office", publish_fellowship) == "OK"
    _ = join("ann")
    expect send("ann", "SUBSCRIBE") == """
      OK
      UNCERTAIN fellowship 2030-10-14 4 Fellowship
      ASK fellowship clinical flag Well?
      ASK fellowship papers number How many?
      ASK fellowship doctorate event When?
      ASK fellowship {for_breaks}
      """

    expect send("ann", "SET papers 5") == """
      OK
      UNCERTAIN fellowship 2030-10-14 2 Fellowship
      ASK fellowship doctorate event When?
      ASK fellowship {for_breaks}
      """

    expect send("ann", "SET job other") == "OK"
    expect send("ann", "SET doctorate 2023-09-04")
      == "OK\nUNCERTAIN fellowship 2030-10-14 1 Fellowship\nASK fellowship {for_breaks}"
    expect send("ann", "SET breaks 2025-03-01..2025-03-31,2025-03-20..2025-04-08")
      == "OK\nDROP fellowship ineligible"
    expect send("ann", "SET breaks 2025-03-01..2025-03-31,2025-03-20..2025-04-09")
      == "OK\n{offers_fellowship}"
    expect send("ann", "INTERESTS art") == "OK\nDROP fellowship uninterested"
    expect send("ann", "INTERESTS all\nPING") == "OK\n{offers_fellowship}\nOK"
  })
}

test "someone who was away gets the calls that are still open, soonest first" {
  with_office(() => {
    token = subscribe("before", [])
    power_loss()
    start([])
    sign_in_staff("after")
    send_all("after", [
      "PUBLISH a 2030-12-01 all A | anyone",
      "PUBLISH b 2030-10-02 all B | anyone",
      "PUBLISH c 2030-10-01 all C | anyone",
    ])

    move_clock(24h)
    expect send("ann", "LOGIN {token}\nSUBSCRIBE")
      == "OK\nOK\nELIGIBLE b 2030-10-02 B\nELIGIBLE a 2030-12-01 A"
  })
}

test "each SUBSCRIBE sends the same offers again, and no others" {
  with_office(() => {
    send_all("office", [
      "PUBLISH a 2030-12-03 all A | anyone",
      "PUBLISH b 2030-12-02 all B | papers > 0",
      "PUBLISH c 2030-12-01 all C | clinical",
    ])
    _ = join("ann")
    expect send("ann", "SET clinical no") == "OK"
    for _ in 0..3 {
      expect send("ann", "SUBSCRIBE") == """
        OK
        UNCERTAIN b 2030-12-02 1 B
        ASK b papers number How many?
        ELIGIBLE a 2030-12-03 A
        """
    }

    expect send("ann", "SET job other") == "OK"
  })
}

test "a question's new words aren't sent until the next notice" {
  with_office(() => {
    expect send("office", "PUBLISH a 2030-10-14 all A | clinical") == "OK"
    asks = "UNCERTAIN a 2030-10-14 1 A\nASK a clinical flag"
    _ = subscribe("ann", [], hears: "{asks} Well?")

    expect send("office", "DEFINE clinical flag Are you a clinician?") == "OK"
    expect receive("ann") == ""
    expect send("ann", "SET papers 1") == "OK"
    expect send("ann", "SUBSCRIBE") == "OK\n{asks} Are you a clinician?"
  })
}

test "an offer from an earlier connection isn't dropped" {
  with_office(() => {
    token = subscribe("before", [])
    send_all("office", [
      "PUBLISH a 2030-10-14 all A | anyone",
      "PUBLISH b 2030-10-14 all B | anyone",
    ])
    expect receive("before") == "ELIGIBLE a 2030-10-14 A\nELIGIBLE b 2030-10-14 B"
    close("before")

    expect send("office", "WITHDRAW a") == "OK"
    expect send("after", "LOGIN {token}\nSUBSCRIBE") == "OK\nOK\nELIGIBLE b 2030-10-14 B"
  })
}

test "calls are listed, offered and dropped by deadline, and then by name" {
  with_office(() => {
    send_all("office", [
      "PUBLISH c 2030-10-14 all C | clinical",
      "PUBLISH a 2030-10-20 all A | clinical",
      "PUBLISH b 2030-10-14 all B | clinical",
    ])
    expect send("office", "CALLS")
      == "OK 3\nb 2030-10-14 all B\nc 2030-10-14 all C\na 2030-10-20 all A"

    offers = "ELIGIBLE b 2030-10-14 B\nELIGIBLE c 2030-10-14 C\nELIGIBLE a 2030-10-20 A"
    _ = subscribe("ann", ["SET clinical yes"], hears: offers)
    expect send("ann", "SET clinical no")
      == "OK\nDROP b ineligible\nDROP c ineligible\nDROP a ineligible"
  })
}

test "a subscriber may stay silent, and isn't asked about a call that has closed" {
  with_office(() => {
    _ = subscribe("ann", ["SET clinical yes"])
    expect send("office", "PUBLISH a 2030-10-01 all A | clinical") == "OK"
    expect receive("ann") == "ELIGIBLE a 2030-10-01 A"

    wait(24h, jumps: 10)
    expect last_words("office", "") == "BYE idle\n"
    expect send("ann", "FORGET clinical") == "OK"
  })
}

test "a subscriber hears of changes that are made on their other connections" {
  with_office(() => {
    expect send("office", "PUBLISH a 2030-12-01 all A | clinical") == "OK"
    token = subscribe("desk", ["SET clinical no"])
    send_all("laptop", ["LOGIN {token}", "SET clinical yes"])
    expect receive("desk") == "ELIGIBLE a 2030-12-01 A"
    expect send("laptop", "LEAVE") == "OK"
    expect last_words("desk", "") == "BYE left\n"
  })
}

test "a call that's published while someone subscribes, or answers, reaches them once" {
  with_office(() => {
    send_all("ann", ["LOGIN {join("earlier")}", "SET clinical yes"])
    _ = subscribe("bob", ["SET clinical no"])
    (ann, bob, _) = simulate(
      only: [],
      () => tasks.all(
        () => send("ann", "SUBSCRIBE"),
        () => send("bob", "SET clinical yes"),
        () => send("office", "PUBLISH a 2030-12-01 all A | clinical"),
      ),
    )
    expect "{ann}\n{receive("ann")}".trim_end() == "OK\nELIGIBLE a 2030-12-01 A"
    expect "{bob}\n{receive("bob")}".trim_end() == "OK\nELIGIBLE a 2030-12-01 A"
  })
}

test "however fast several staff change calls, a subscriber ends up as a fresh one would" (
  picks: [[u8; 8]; 3],
) {
  changes: List<Str> = [
    "PUBLISH CALL 2030-10-14 all Open | anyone",
    "PUBLISH CALL 2030-10-15 all Clinical | clinical",
    "PUBLISH CALL 2030-10-16 all Senior | papers >= 3",
    "PUBLISH CALL 2030-10-17 all Junior | papers < 3",
    "EXTEND CALL 2030-11-01",
    "EXTEND CALL 2030-12-01",
    "WITHDRAW CALL",
  ]
  with_office(() => {
    token = subscribe("ann", ["SET papers 1"])
    var batches: List<(Text, Text)> = [("laptop", "LOGIN {token}\nSET papers 5")]
    for i, own in picks {
      sign_in_staff("staff{i}")
      requests = own.map(pick => changes[Int(pick) % changes.size].replace("CALL", "c{pick % 3}"))
      batches.push(("staff{i}", requests.join("\n")))
    }

    _ = simulate(only: [], () => tasks.map(batches, ((name, batch)) => send(name, batch)))
    wait(1s)
    expect offers_after(receive("ann")) == offers_after(send("fresh", "LOGIN {token}\nSUBSCRIBE"))
  })
}

test "a subscriber who stops reading holds up nobody, and misses nothing" {
  with_server(() => {
    for connection in ["slow", "quick"] { _ = subscribe(connection, []) }
    title = "x".repeat(500)
    var notices = List<Text>()
    for i in 100..300 {
      expect send("office", "PUBLISH c{i} 2030-12-01 all {title} | anyone") == "OK"
      notices.push("ELIGIBLE c{i} 2030-12-01 {title}")
      expect receive("quick") == notices[notices.size - 1]
    }

    expect receive("slow") == notices.join("\n")
  })
}

test "a call that's withdrawn just as someone subscribes again is still dropped" {
  with_server(() => {
    expect send("office", "PUBLISH a 2030-11-01 all A | anyone") == "OK"
    for i in 0..200 {
      expect send("office", "PUBLISH c{i} 2030-12-01 all {"x".repeat(500)} | anyone") == "OK"
    }

    // Ann stops reading, so her second request is still waiting when the call is withdrawn.
    _ = join("ann")
    before = write_bytes("ann", "SUBSCRIBE\nSUBSCRIBE\n", 0s).bytes().utf8_lossy()
    expect send("office", "WITHDRAW a") == "OK"
    heard = before + receive("ann")
    expect heard.lines().filter(line => line.words().has("a"))
      == ["ELIGIBLE a 2030-11-01 A", "DROP a withdrawn"]
  })
}
