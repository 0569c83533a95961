// Times less breaks that are weighed together, since they share a date or the breaks.
import server/scenarios
import ./helpers { asks_only, for_breaks, publish, receive, send, subscribe, with_office }

with scenarios

const far_apart = "years since degree less breaks >= 10 and years since hired less breaks <= 3"
const for_degree = "degree date When did you graduate?"

test "breaks are only asked for if some could meet both times" {
  with_office(() => {
    expect publish("a", far_apart) == "OK"
    _ = subscribe("ann", ["SET degree 2015-01-01", "SET hired 2019-01-01"])
    expect send("ann", "SET hired 2021-12-31") == "OK\n{asks_only(for_breaks)}"
    expect send("ann", "SET hired 2021-12-30") == "OK\nDROP a ineligible"
  })
}

test "a part that two times settle is settled wherever it stands" {
  with_office(() => {
    _ = subscribe("ann", ["SET degree 2015-01-01", "SET hired 2019-01-01"])
    expect publish("a", "clinical or ({far_apart})") == "OK"
    expect receive("ann") == asks_only("clinical flag Well?")
    expect publish("b", "not ({far_apart})") == "OK"
    expect receive("ann") == "ELIGIBLE b 2030-10-14 Grant"
  })
}

test "two times can settle the whole without being a part by themselves" {
  with_office(() => {
    _ = subscribe("ann", ["SET degree 2020-01-01", "SET hired 2022-01-01"])
    times = "years since degree less breaks <= 2 and years since hired less breaks >= 3"
    expect publish("a", "clinical and {times}") == "OK"
    expect receive("ann") == ""
  })
}

test "a call for returners isn't offered to someone who has had no breaks" {
  with_office(() => {
    returners = "years since degree > 7 and years since degree less breaks <= 7"
    expect publish("a", returners) == "OK"
    _ = subscribe("ann", ["SET breaks none"])
    expect send("ann", "SET breaks 2025-03-01..2025-03-01") == "OK\n{asks_only(for_degree)}"
    expect send("ann", "SET degree 2023-10-13") == "OK\nELIGIBLE a 2030-10-14 Grant"
    expect send("ann", "SET degree 2023-10-12") == "OK\nDROP a ineligible"
  })
}

test "a call is refused if a time contradicts another test on its date" {
  with_office(() => {
    for conditions in [
      "years since degree <= 2 and years since degree less breaks > 7",
      "degree = none and years since degree less breaks <= 7",
    ] {
      expect publish("a", conditions) == "ERR invalid nobody could meet these conditions"
    }
  })
}

test "a test that no break could change doesn't ask for breaks" {
  with_office(() => {
    _ = subscribe("ann", [])
    expect publish("a", "years since degree less breaks >= 0") == "OK"
    expect receive("ann") == asks_only(for_degree)
  })
}
