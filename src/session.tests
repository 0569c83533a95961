import tasks

// test/joins.py reaches this limit on the built server, but can't wait for a day.
test "an address that has used up its joins gets them back after a day" {
  expect rate.spend(joins, "campus", 10_000)
  _ = tasks.sleep(23h + 59m)
  expect not rate.spend(joins, "campus", 1)
  _ = tasks.sleep(2m)
  expect rate.spend(joins, "campus", 10_000)
}
