fn day(text: Str) -> DayNumber {
  (time.Date.parse(text) else panic("not a date")).day_number()
}

fn between(first: Str, last: Str) -> Break { Break { first: day(first), last: day(last) } }

// The days away between a doctorate on 2019-06-30 and a deadline on 2027-06-30.
fn away(breaks: [Break]) -> Int { days_away(breaks, day("2019-06-30"), day("2027-06-30")) }

test "a break includes its first day, its last day and any leap day" {
  expect away([]) == 0
  expect away([between("2021-05-05", "2021-05-05")]) == 1
  expect away([between("2020-01-01", "2020-12-31")]) == 366
}

test "breaks that overlap, nest, touch or repeat are deducted once, in any order" {
  leave = between("2021-01-01", "2021-01-31")
  expect away([between("2021-01-20", "2021-02-10"), leave]) == 41
  expect away([leave, between("2021-01-10", "2021-01-12"), between("2021-01-20", "2021-01-22")])
    == 31
  expect away([leave, between("2021-01-31", "2021-02-01")]) == 32
  expect away([leave, between("2021-02-01", "2021-02-01")]) == 32
  expect away([leave, leave]) == 31
}

test "only the days after the start, and up to the end, are deducted" {
  expect away([between("2018-01-01", "2019-06-30"), between("2027-07-01", "2028-01-01")]) == 0
  expect away([between("2018-01-01", "2019-07-01"), between("2027-06-30", "2028-01-01")]) == 2
  expect away([between("0000-01-01", "9999-12-31")]) == 8 * 365 + 2
  expect days_away([between("0000-01-01", "9999-12-31")], day("2028-01-01"), day("2027-01-01")) == 0
}
