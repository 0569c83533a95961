// Each funder's own rule on career breaks.
import server/scenarios { move_clock, power_loss, start }
import ./helpers {
  asks_only, for_breaks, for_kinds, join, offers_a, publish, receive, send, send_all, seven,
  subscribe, with_office,
}

with scenarios

// Someone with this answer needs 40 days of breaks to meet `seven`.
const needs_40_days = "SET doctorate 2023-09-04"

// The fewest and the most days, for a call whose only time is since the doctorate.
fn deducted(call: Str, connection: Str = "ann") -> Text? {
  reply = send(connection, "DEDUCTED {call}")
  reply.strip_prefix("OK 1\ndoctorate ")
}

test "the sum is shown for any call that can be, and only to a researcher" {
  with_office(() => {
    _ = subscribe("ann", [needs_40_days])
    send_all("ann", ["INTERESTS art", "SET breaks 2030-09-22..2030-11-01"])
    conditions =
      "months since hired less breaks > 1 and {seven} and years since hired less breaks < 9"
    expect send("office", "PUBLISH a 2030-10-01 biology A | {conditions}") == "OK"
    expect send("office", "DEDUCTED a") == "ERR denied only a researcher may do that"

    move_clock(24h)
    expect send("ann", "CALLS") == "OK 0"
    for (hired, days) in [("none", 0), ("2030-10-02", 0), ("2030-10-01", 0), ("2030-09-30", 1)] {
      expect send("ann", "SET hired {hired}\nDEDUCTED a")
        == "OK\nOK 2\ndoctorate 10 10\nhired {days} {days}"
    }
  })
}

test "a call deducts only the kinds that it names" {
  with_office(() => {
    _ = subscribe("ann", [needs_40_days])
    taken = "SET breaks 2025-03-01..2025-03-31:parental,2025-03-20..2025-04-09"
    expect send("ann", "{taken}:other") == "OK"
    expect publish("b", seven) == "OK"
    expect receive("ann") == "ELIGIBLE b 2030-10-14 Grant"
    expect deducted("b") == "40 40"
    expect publish("a", "{seven}; deduct parental,illness") == "OK"
    expect receive("ann") == ""
    expect deducted("a") == "31 31"
    expect send("ann", "{taken}:illness") == "OK\n{offers_a}"
    expect deducted("a") == "40 40"
    expect send("ann", "SHOW a")
      == "OK 1\na 2030-10-14 all Grant | {seven}; deduct parental,illness"
  })
}

test "a missing kind is asked for just while it could change the verdict" {
  with_office(() => {
    _ = subscribe("ann", [needs_40_days])
    expect publish("a", "{seven}; deduct parental,illness") == "OK"
    expect receive("ann") == asks_only(for_breaks)
    expect send("ann", "SET breaks 2025-03-01..2025-03-31:parental,2025-03-20..2025-04-09")
      == "OK\n{asks_only(for_kinds)}"
    expect deducted("a") == "31 40"
    expect send("ann", "SET doctorate 2023-09-13") == "OK\n{offers_a}"
    expect send("ann", "SET doctorate 2023-09-03") == "OK\nDROP a ineligible"
  })
}

test "part-time work counts for a pro rata call, rounded up, and for no other" {
  with_office(() => {
    _ = subscribe("ann", [needs_40_days])
    expect publish("a", "{seven}; deduct all pro rata") == "OK"
    expect receive("ann") == asks_only(for_breaks)
    expect send("ann", "SET breaks 2025-01-01..2025-04-08:40%") == "OK\n{offers_a}"
    expect publish("b", seven) == "OK"
    expect receive("ann") == ""
    expect deducted("a") == "40 40" and deducted("b") == "0 0"
    expect send("ann", "SET breaks 2025-01-01..2025-04-07:40%") == "OK\nDROP a ineligible"
    expect deducted("a") == "39 39" and deducted("b") == "0 0"
  })
}

test "calls ask for breaks in the same words, and one answer serves them all" {
  with_office(() => {
    expect publish("starter", seven) == "OK"
    expect publish("flex", "{seven}; deduct all pro rata") == "OK"
    _ = join("ann")
    expect send("ann", "SET doctorate 2023-09-04") == "OK"

    expect send("ann", "SUBSCRIBE") == """
      OK
      UNCERTAIN flex 2030-10-14 1 Grant
      ASK flex {for_breaks}
      UNCERTAIN starter 2030-10-14 1 Grant
      ASK starter {for_breaks}
      """
    expect send("ann", "SET breaks 2025-01-01..2025-12-31:caring:40%")
      == "OK\nELIGIBLE flex 2030-10-14 Grant\nDROP starter ineligible"
    expect deducted("flex") == "146 146"
  })
}

test "overlapping shares are added up by each call's rule, and survive a power failure" {
  with_office(() => {
    token = subscribe("ann", [needs_40_days])
    taken = "SET breaks 2025-01-01..2025-01-10:caring:50%,2025-01-06..2025-01-15:illness:30%,2025-01-10..2025-01-11:parental"
    expect send("ann", "{taken}:100%") == "OK"
    calls = [
      ("a", "all pro rata", "8 8"),
      ("b", "parental,illness pro rata", "5 5"),
      ("c", "all", "2 2"),
      ("d", "all pro rata up to 6 days", "6 6"),
    ]
    for (name, rule, days) in calls {
      expect publish(name, "{seven}; deduct {rule}") == "OK"
      expect receive("ann") == ""
      expect deducted(name) == days
    }

    power_loss()
    start([])
    expect send("later", "LOGIN {token}") == "OK"
    for (name, _, days) in calls { expect deducted(name, "later") == days }
    expect send("later", "PROFILE") == "OK 3\nINTERESTS all\nSET doctorate 2023-09-04\n{taken}"
  })
}

test "nobody is asked for breaks if none within the cap could matter" {
  with_office(() => {
    _ = subscribe("ann", [needs_40_days])
    expect send("ann", "SET doctorate 2021-10-14") == "OK"
    capped = "{seven}; deduct all up to 730 days"
    expect publish("a", capped) == "OK"
    expect receive("ann") == asks_only(for_breaks)
    expect deducted("a") == "0 730"
    expect publish("b", capped.replace("<=", ">=")) == "OK"
    expect receive("ann") == "ELIGIBLE b 2030-10-14 Grant"
    expect send("ann", "SET doctorate 2021-10-13") == "OK\nDROP a ineligible"
  })
}

test "a break with no kind could turn out to be several" {
  with_office(() => {
    _ = subscribe("ann", [needs_40_days])
    send_all("ann", ["SET doctorate 2022-10-14", "SET breaks 2024-01-01..2026-12-31"])
    window = "years since doctorate less breaks >= 6 and {seven}"
    expect publish("a", "clinical or ({window}); deduct parental") == "OK"
    expect receive("ann")
      == "UNCERTAIN a 2030-10-14 2 Grant\nASK a clinical flag Well?\nASK a {for_kinds}"
    expect send("ann", "SET breaks 2024-01-01..2024-12-31:parental,2025-01-01..2026-12-31:other")
      == "OK\n{offers_a}"
    expect send("ann", "SET breaks 2024-01-01..2024-01-31")
      == "OK\n{asks_only("clinical flag Well?")}"
  })
}

test "breaks with no kinds aren't asked about if the cap rules the call out" {
  with_office(() => {
    _ = subscribe("ann", [needs_40_days])
    expect send("ann", "SET breaks 2025-03-01..2025-03-31,2025-03-20..2025-04-09") == "OK"
    both = "years since hired less breaks <= 6 and {seven}"
    expect publish("b", "{both}; deduct parental up to 35 days") == "OK"
    expect receive("ann") == ""
    expect send("ann", "DEDUCTED b") == "OK 2\ndoctorate 0 35\nhired unknown"
    expect send("ann", "SET hired 2025-03-10\nDEDUCTED b") == "OK\nOK 2\ndoctorate 0 35\nhired 0 30"
    expect publish("a", seven) == "OK"
    expect receive("ann") == offers_a

    expect publish("c", "clinical") == "OK"
    expect receive("ann") == "UNCERTAIN c 2030-10-14 1 Grant\nASK c clinical flag Well?"
    expect send("ann", "DEDUCTED c") == "OK 0"
    expect send("ann", "DEDUCTED d") == "ERR unknown there's no call named 'd'"
  })
}

test "a malformed break or rule is refused, and changes nothing" {
  with_office(() => {
    _ = subscribe("ann", [needs_40_days])
    taken = "SET breaks 2025-03-01..2025-03-31"
    expect send("ann", taken) == "OK"
    for ending in [":holiday", ":0%", ":101%", ":50%:caring"] {
      expect send("ann", "{taken}{ending}").starts_with("ERR invalid a break's ")
    }

    for (conditions, message) in [
      ("clinical; deduct all", "a rule on breaks needs a test with 'less breaks'"),
      (
        "SEVEN; deduct holiday",
        "a break's kind is one of parental,caring,illness,service,training,other",
      ),
      ("SEVEN; deduct all up to 0 days", "a cap is from 1 to 50000 days"),
      (
        "years since doctorate > 10 and SEVEN; deduct all up to 730 days",
        "nobody could meet these conditions",
      ),
    ] {
      expect publish("a", conditions.replace("SEVEN", seven)) == "ERR invalid {message}"
    }

    expect send("ann", "CALLS\nPROFILE")
      == "OK 0\nOK 3\nINTERESTS all\nSET doctorate 2023-09-04\n{taken}"
  })
}
