// Offers whose deadline has passed, which get no DROP.
import server/scenarios { move_clock }
import ./helpers { receive, send, subscribe, with_office }

with scenarios

fn offer_travel_to_ann_and_bob() {
  _ = subscribe("ann", ["SET papers 5"])
  _ = subscribe("bob", ["SET papers 0"])
  expect send("office", "PUBLISH travel 2030-10-20 all Travel Fund | anyone") == "OK"
  for name in ["ann", "bob"] {
    expect receive(name) == "ELIGIBLE travel 2030-10-20 Travel Fund"
  }
}

test "an offer that has lapsed isn't dropped when staff reuse its name" {
  withdraw = "WITHDRAW travel"
  publish_again = "PUBLISH travel 2031-01-20 all Travel Fund | papers >= 3"
  with_office(() => {
    offer_travel_to_ann_and_bob()
    move_clock(24h * 21)
    if each(true, false) { expect send("bob", "SET papers 1") == "OK" }
    if each(true, false) {
      expect send("office", withdraw) == "OK"
      for name in ["ann", "bob"] { expect receive(name) == "" }
      expect send("office", publish_again) == "OK"
    } else {
      expect send("office", "{withdraw}\n{publish_again}") == "OK\nOK"
    }

    expect receive("ann") == "ELIGIBLE travel 2031-01-20 Travel Fund"
    expect receive("bob") == ""
  })
}

test "an offer is still dropped in the last hour of its deadline" {
  with_office(() => {
    offer_travel_to_ann_and_bob()
    (hour, notice) = each((23, "DROP travel withdrawn"), (24, ""))
    move_clock(24h * 19 + 1h * (hour - 9))
    expect send("office", "WITHDRAW travel") == "OK"
    for name in ["ann", "bob"] { expect receive(name) == notice }
  })
}
