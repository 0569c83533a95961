// Giving a call a later deadline.
import tasks
import server/scenarios { kill, move_clock, start }
import ./helpers {
  for_breaks, publish, receive, send, send_all, seven, sign_in_staff, subscribe, with_office,
}

with scenarios

const starter = "biology Starting Grant | clinical and {seven}; deduct parental"
const offers_travel = "ELIGIBLE travel 2030-10-20 Travel Fund"
const offers_both = "ELIGIBLE starter 2030-10-14 Starting Grant\n{offers_travel}"
const offers_extended_starter = "ELIGIBLE starter 2030-11-01 Starting Grant"

// Has "ann" hold the calls "starter" and "travel", and returns her token.
fn offer_two_calls() -> Text {
  send_all("office", [
    "PUBLISH starter 2030-10-14 {starter}",
    "PUBLISH travel 2030-10-20 all Travel Fund | anyone",
  ])
  subscribe("ann", ["SET clinical yes", "SET doctorate 2026-01-15"], hears: offers_both)
}

test "an extension reaches those who hold the call, once, and nobody else" {
  with_office(() => {
    _ = offer_two_calls()
    asks_clinical = "1 Starting Grant\nASK starter clinical flag Well?"
    _ = subscribe(
      "uncertain",
      ["SET doctorate 2026-01-15"],
      hears: "UNCERTAIN starter 2030-10-14 {asks_clinical}\n{offers_travel}",
    )
    _ = subscribe("ineligible", ["SET clinical no"], hears: offers_travel)
    _ = subscribe("uninterested", ["INTERESTS art"], hears: offers_travel)

    expect send("office", "EXTEND starter 2030-11-01") == "OK"
    expect receive("ann") == offers_extended_starter
    expect receive("uncertain") == "UNCERTAIN starter 2030-11-01 {asks_clinical}"
    for connection in ["ann", "uncertain", "ineligible", "uninterested"] {
      expect send(connection, "PING") == "OK"
    }
  })
}

test "an extension changes just the date, and the call's place in the list" {
  with_office(() => {
    _ = offer_two_calls()
    expect send("office", "EXTEND starter 2030-11-01") == "OK"
    expect send("office", "SHOW starter") == "OK 1\nstarter 2030-11-01 {starter}"
    expect send("office", "CALLS")
      == "OK 2\ntravel 2030-10-20 all Travel Fund\nstarter 2030-11-01 biology Starting Grant"
  })
}

test "an extension that's repeated or refused changes nothing, and sends nothing" {
  with_office(() => {
    _ = offer_two_calls()
    expect send("office", "EXTEND starter 2030-11-01") == "OK"
    expect receive("ann") == offers_extended_starter
    listing = send("office", "CALLS")

    for (request, reply) in [
      ("EXTEND starter 2030-11-01", "OK"),
      ("EXTEND starter 2030-10-31", "ERR invalid a deadline can't move earlier"),
      ("EXTEND starter 2030-11-31", "ERR invalid expected a real date, as YYYY-MM-DD"),
      ("EXTEND starter", "ERR invalid expected a deadline"),
      ("EXTEND starter 2030-12-01 art", "ERR invalid there are too many arguments"),
      ("EXTEND nothing 2030-12-01", "ERR unknown there's no call named 'nothing'"),
    ] {
      expect send("office", request) == reply
    }

    for connection in ["ann", "guest"] {
      expect send(connection, "EXTEND starter 2030-12-01") == "ERR denied only staff may do that"
    }

    expect send("ann", "CALLS") == listing
  })
}

test "an extension survives a crash" {
  with_office(() => {
    token = offer_two_calls()
    expect send("office", "EXTEND starter 2030-11-01") == "OK"
    kill()
    start([])
    expect send("later", "LOGIN {token}\nSUBSCRIBE")
      == "OK\nOK\n{offers_travel}\n{offers_extended_starter}"
  })
}

test "a closed call stays closed unless its new deadline is today or later" {
  with_office(() => {
    _ = offer_two_calls()
    expect send("office", "EXTEND starter 2030-11-01") == "OK"
    expect receive("ann") == offers_extended_starter

    move_clock(24h * 21)
    expect send("office", "EXTEND travel 2030-10-20") == "OK"
    expect send("office", "EXTEND travel 2030-10-21") == "ERR invalid that deadline has passed"
    expect send("ann", "CALLS") == "OK 1\nstarter 2030-11-01 biology Starting Grant"

    expect send("office", "EXTEND travel 2030-10-22") == "OK"
    expect receive("ann") == "ELIGIBLE travel 2030-10-22 Travel Fund"
  })
}

test "a closed call needs room to open again, and an open one needs none" {
  set_time_limit(120s)
  with_office(() => {
    _ = offer_two_calls()
    expect send("office", "EXTEND starter 2030-11-01") == "OK"
    expect receive("ann") == offers_extended_starter

    move_clock(24h * 21)
    for i in 0..1_999 { expect publish("c{i}", "not clinical", "2030-12-31") == "OK" }

    expect send("office", "EXTEND travel 2030-10-20") == "OK"
    expect send("office", "EXTEND travel 2030-10-22")
      == "ERR full there are already 2000 open calls"
    expect send("office", "EXTEND starter 2030-11-15") == "OK"
    expect receive("ann") == "ELIGIBLE starter 2030-11-15 Starting Grant"

    send_all("office", ["WITHDRAW c0", "EXTEND travel 2030-10-22"])
    expect receive("ann") == "ELIGIBLE travel 2030-10-22 Travel Fund"
    expect send("office", "EXTEND c0 2031-01-01") == "ERR unknown there's no call named 'c0'"
  })
}

test "times, events and breaks are all counted to the new deadline" {
  with_office(() => {
    _ = offer_two_calls()
    senior = ["SET clinical yes", "SET doctorate 2023-10-31"]
    _ = subscribe("too late", senior + ["SET breaks none"], hears: offers_both)
    _ = subscribe("in doubt", senior, hears: offers_both)
    _ = subscribe(
      "on leave",
      senior + ["SET breaks 2030-11-01..2030-12-31:parental"],
      hears: offers_both,
    )
    _ = subscribe(
      "graduate",
      ["SET clinical yes", "SET doctorate 2030-11-01"],
      hears: offers_travel,
    )

    expect send("office", "EXTEND starter 2030-11-01") == "OK"
    expect receive("too late") == "DROP starter ineligible"
    expect receive("in doubt")
      == "UNCERTAIN starter 2030-11-01 1 Starting Grant\nASK starter {for_breaks}"
    expect receive("on leave") == offers_extended_starter
    expect send("on leave", "DEDUCTED starter") == "OK 1\ndoctorate 1 1"
    expect receive("graduate") == offers_extended_starter
  })
}

test "a call that opens again isn't dropped for someone whose offer had lapsed" {
  with_office(() => {
    _ = offer_two_calls()
    _ = subscribe(
      "bob",
      ["SET clinical yes", "SET doctorate 2023-10-31", "SET breaks none"],
      hears: offers_both,
    )
    (days, notice) = each((13, "DROP starter ineligible"), (14, ""))
    move_clock(24h * days)
    expect send("office", "EXTEND starter 2030-11-01") == "OK"
    expect receive("ann") == offers_extended_starter
    expect receive("bob") == notice
  })
}

test "a call isn't extended to a day when nobody could meet it" {
  with_office(() => {
    _ = offer_two_calls()
    expect publish("a", "doctorate <= 2023-10-31 and years since doctorate <= 7") == "OK"
    expect send("office", "EXTEND a 2030-11-01") == "ERR invalid nobody could meet these conditions"
    expect send("office", "EXTEND a 2030-10-31") == "OK"
  })
}

test "when two staff extend a call at once, the later deadline stands" {
  with_office(() => {
    _ = offer_two_calls()
    sign_in_staff("annex")
    (sooner, later) = simulate(
      only: [],
      () => tasks.all(
        () => send("office", "EXTEND starter 2030-10-31"),
        () => send("annex", "EXTEND starter 2030-11-01"),
      ),
    )

    expect later == "OK"
    expect sooner == "OK" or sooner == "ERR invalid a deadline can't move earlier"
    expect send("office", "SHOW starter") == "OK 1\nstarter 2030-11-01 {starter}"

    first_notice = if sooner == "OK" { "ELIGIBLE starter 2030-10-31 Starting Grant\n" } else { "" }
    expect receive("ann").trim_prefix(first_notice) == offers_extended_starter
  })
}

test "an extension doesn't bring back a call that's withdrawn at the same time" {
  with_office(() => {
    _ = offer_two_calls()
    sign_in_staff("annex")
    (extended, withdrawn) = simulate(
      only: [],
      () => tasks.all(
        () => send("office", "EXTEND starter 2030-11-01"),
        () => send("annex", "WITHDRAW starter"),
      ),
    )

    unknown = "ERR unknown there's no call named 'starter'"
    expect withdrawn == "OK" and (extended == "OK" or extended == unknown)
    expect send("office", "SHOW starter") == unknown
    expect receive("ann").trim_prefix("{offers_extended_starter}\n") == "DROP starter withdrawn"
  })
}
