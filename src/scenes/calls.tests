// Publishing, listing and withdrawing calls.
import tasks
import server/scenarios { move_clock, power_loss, start, wait, write_bytes }
import ./helpers {
  join, receive, send, send_all, sign_in_staff, subscribe, with_office, with_server,
}

with scenarios

const second_bar =
  "ERR invalid expected only one '|': a title can't hold one, and conditions use 'or'"

test "a call is listed from when it's published until it's withdrawn or its deadline is over" {
  with_office(() => {
    send_all("office", [
      "PUBLISH fellowship 2030-10-14 art,biology Fellowship, 5 years | years since doctorate <= 7",
      "PUBLISH travel 2030-10-01 all Travel grant | anyone",
    ])
    expect send("office", "SHOW fellowship")
      == "OK 1\nfellowship 2030-10-14 art,biology Fellowship, 5 years | years since doctorate <= 7"

    move_clock(14h + 50m)
    expect send("office", "CALLS") == """
      OK 2
      travel 2030-10-01 all Travel grant
      fellowship 2030-10-14 art,biology Fellowship, 5 years
      """

    move_clock(10m)
    expect send("office", "WITHDRAW fellowship") == "OK"
    expect send("office", "CALLS") == "OK 0"
    expect send("office", "SHOW fellowship") == "ERR unknown there's no call named 'fellowship'"
  })
}

test "a closed call can still be shown, and keeps its name" {
  with_office(() => {
    travel = "travel 2030-10-20 all Travel Fund | anyone"
    expect send("office", "PUBLISH {travel}") == "OK"
    _ = subscribe("ann", [], hears: "ELIGIBLE travel 2030-10-20 Travel Fund")

    move_clock(24h * 21)
    expect send("office", "CALLS") == "OK 0"
    expect send("office", "SHOW travel") == "OK 1\n{travel}"
    expect send("office", "PUBLISH travel 2031-01-20 all Travel Fund | anyone")
      == "ERR exists there's already a call named 'travel'"
    expect receive("ann") == ""
  })
}

test "a long list is of the calls that were open when it was asked for" {
  with_server(() => {
    rows = List.filled_by(300, i => "c{100 + i} 2030-12-01 all {"x".repeat(500)}")
    for row in rows { expect send("office", "PUBLISH {row} | anyone") == "OK" }

    // Ann stops reading partway through it.
    _ = join("ann")
    before = write_bytes("ann", "CALLS\n", 0s).bytes().utf8_lossy()
    wait(1s)
    send_all("office", ["WITHDRAW c399", "PUBLISH z 2030-12-01 all Z | anyone"])
    expect before + receive("ann") == "OK 300\n{rows.join("\n")}"
  })
}

test "a call with a slip in it, or from a researcher, isn't published" {
  with_office(() => {
    expect send("office", "PUBLISH a 2030-09-30 all A | anyone")
      == "ERR invalid that deadline has passed"
    expect send("office", "PUBLISH a 2030-10-14 law A | anyone")
      == "ERR unknown there's no topic named 'law'"
    expect send("office", "PUBLISH a 2030-10-14 all A | phd")
      == "ERR unknown there's no fact named 'phd'"
    expect send("office", "PUBLISH a 2030-10-14 all A")
      == "ERR invalid expected a title, '|' and the conditions"
    expect send("office", "WITHDRAW a") == "ERR unknown there's no call named 'a'"

    _ = join("ann")
    expect send("ann", "PUBLISH a 2030-10-14 all A | anyone") == "ERR denied only staff may do that"
    expect send("ann", "WITHDRAW a") == "ERR denied only staff may do that"
    expect send("ann", "CALLS") == "OK 0"
  })
}

test "a call with several slips is refused for one at a time" {
  with_office(() => {
    for (posting, refusal) in [
      ("2020-01-01 law A | phd || clinical", second_bar),
      ("2020-01-01 law A | phd", "ERR invalid that deadline has passed"),
      ("2030-10-14 law A | phd", "ERR unknown there's no topic named 'law'"),
      ("2030-10-14 art A | phd", "ERR unknown there's no fact named 'phd'"),
    ] {
      expect send("office", "PUBLISH a {posting}") == refusal
    }
  })
}

test "the limit on a title counts bytes" {
  with_office(() => {
    title = "é".repeat(250)
    expect send("office", "PUBLISH a 2030-10-14 all {title} | anyone") == "OK"
    expect send("office", "PUBLISH b 2030-10-14 all {title}x | anyone")
      == "ERR invalid expected a title of 1 to 500 bytes"
  })
}

test "a call with a second bar is refused, though a question may hold one" {
  with_office(() => {
    _ = subscribe("ann", ["SET clinical yes", "SET papers 0"])
    for ending in [
      "Starting Grant | clinical || papers >= 3",
      "Starting Grant | clinical | papers >= 3",
      "Starting Grant || clinical",
      "Health|Round 2 | anyone",
    ] {
      expect send("office", "PUBLISH grant 2030-10-14 all {ending}") == second_bar
    }

    expect send("ann", "CALLS") == "OK 0"
    send_all("office", ["PUBLISH grant 2030-10-14 all Starting Grant | clinical or papers >= 3"])
    expect receive("ann") == "ELIGIBLE grant 2030-10-14 Starting Grant"

    expect send("office", "DEFINE papers number Articles | books || both?") == "OK"
    expect send("ann", "FACTS").ends_with("\npapers number Articles | books || both?")
  })
}

test "when two staff publish under one name at once, only one succeeds" {
  with_server(() => {
    sign_in_staff("annex")
    replies = simulate(only: [], () => {
      tasks.map(["office", "annex"], name => send(name, "PUBLISH a 2030-10-14 all {name} | anyone"))
    })

    expect replies.sorted() == ["ERR exists there's already a call named 'a'", "OK"]

    winner = if replies[0] == "OK" { "office" } else { "annex" }
    expect send("office", "CALLS") == "OK 1\na 2030-10-14 all {winner}"
  })
}

test "the most deeply nested conditions can be read back after a restart" {
  with_office(() => {
    conditions = "{"not ".repeat(31)}(clinical{" or clinical".repeat(63)})"
    expect send("office", "PUBLISH deep 2030-10-14 all Deep | {conditions}") == "OK"
    power_loss()
    start([])
    sign_in_staff("after")
    expect send("after", "SHOW deep") == "OK 1\ndeep 2030-10-14 all Deep | {conditions}"
  })
}
