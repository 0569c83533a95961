// How an event differs from a plain date.
import server/scenarios { power_loss, start }
import ./helpers {
  asks_only, publish, receive, send, send_all, subscribe, with_office, with_server,
}

with scenarios

test "an event is a kind of its own, which a fact can't change to or from" {
  with_server(() => {
    send_all("office", ["DEFINE viva event When is it?", "DEFINE hired date When?"])
    expect send("office", "DEFINE viva date When?") == "ERR exists viva is already an event"
    expect send("office", "DEFINE hired event When?") == "ERR exists hired is already a date"
    expect send("office", "FACTS") == "OK 2\nhired date When?\nviva event When is it?"

    _ = subscribe("ann", [])
    expect publish("a", "viva >= 2030-10-15") == "ERR invalid nobody could meet these conditions"
    expect publish("a", "viva >= 2030-10-14") == "OK"
    expect receive("ann") == asks_only("viva event When is it?")
  })
}

test "an event counts as none for just those calls that close before it" {
  with_server(() => {
    expect send("office", "DEFINE viva event When?") == "OK"
    token = subscribe("ann", ["SET viva 2030-10-15"])
    expect publish("a", "viva = none") == "OK"
    expect publish("b", "viva != none") == "OK"
    expect publish("c", "viva >= 2020-01-01") == "OK"
    expect publish("d", "viva != none", deadline: "2030-10-15") == "OK"
    offers = "ELIGIBLE a 2030-10-14 Grant\nELIGIBLE d 2030-10-15 Grant"
    expect receive("ann") == offers

    power_loss()
    start([])
    expect send("later", "LOGIN {token}\nSUBSCRIBE") == "OK\nOK\n{offers}"
    expect send("later", "PROFILE") == "OK 2\nINTERESTS all\nSET viva 2030-10-15"
    expect send("later", "SET viva 2030-10-14")
      == "OK\nDROP a ineligible\nELIGIBLE b 2030-10-14 Grant\nELIGIBLE c 2030-10-14 Grant"
  })
}

test "a plain date after the deadline is still a date" {
  with_office(() => {
    _ = subscribe("ann", ["SET hired 2030-10-15"])
    expect publish("a", "hired != none") == "OK"
    expect publish("b", "hired >= 2030-10-15") == "OK"
    expect publish("c", "hired = none") == "OK"
    expect receive("ann") == "ELIGIBLE a 2030-10-14 Grant\nELIGIBLE b 2030-10-14 Grant"
  })
}
