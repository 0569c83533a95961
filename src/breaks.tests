fn day(text: Str) -> DayNumber {
  (time.Date.parse(text) else panic("not a date")).day_number()
}

fn between(first: Str, last: Str) -> Break { Break { first: day(first), last: day(last) } }

// The days away between a doctorate on 2019-06-30 and a deadline on 2027-06-30.
fn away(breaks: [Break]) -> Int {
  hundredths = Tally(breaks, day("2027-06-30")).after(day("2019-06-30"))
  expect hundredths % 100 == 0
  hundredths / 100
}

test "a break includes its first day, its last day and any leap day" {
  expect away([]) == 0
  expect away([between("2021-05-05", "2021-05-05")]) == 1
  expect away([between("2020-01-01", "2020-12-31")]) == 366
}

test "breaks that overlap, nest, touch or repeat are deducted once, in any order" {
  leave = between("2021-01-01", "2021-01-31")
  expect away([between("2021-01-20", "2021-02-10"), leave]) == 41
  expect away([leave, between("2021-01-10", "2021-01-12"), between("2021-01-20", "2021-01-22")])
    == 31
  expect away([leave, between("2021-01-31", "2021-02-01")]) == 32
  expect away([leave, between("2021-02-01", "2021-02-01")]) == 32
  expect away([leave, leave]) == 31
}

test "only the days after the start, and up to the end, are deducted" {
  expect away([between("2018-01-01", "2019-06-30"), between("2027-07-01", "2028-01-01")]) == 0
  expect away([between("2018-01-01", "2019-07-01"), between("2027-06-30", "2028-01-01")]) == 2
  expect away([between("0000-01-01", "9999-12-31")]) == 8 * 365 + 2
  expect Tally([between("0000-01-01", "9999-12-31")], day("2027-01-01")).after(day("2028-01-01"))
    == 0
}

test "a day is worth the largest share that covers it" {
  half = Break { ..between("2021-01-01", "2021-01-10"), share: 50 }
  less = Break { ..between("2021-01-06", "2021-01-15"), share: 30 }
  tally = Tally([less, between("2021-01-10", "2021-01-11"), half], day("2027-06-30"))
  expect tally.after(day("2019-06-30")) == 9 * 50 + 2 * 100 + 4 * 30
  expect tally.after(day("2021-01-10")) == 100 + 4 * 30
}

type Day = Int where 0 <= it <= 20

test "a tally agrees with adding up one day at a time" (
  periods: List<(Day, Day, Share)>,
  end: Day,
) {
  breaks = periods.map(((a, b, share)) => Break { first: min(a, b), last: max(a, b), share })
  tally = Tally(breaks, end)
  expect tally.after(end + 1) == 0

  var total = 0
  for start in reverse -2..end + 1 {
    expect tally.after(start) == total
    shares = breaks.filter(gap => gap.first <= start <= gap.last).map(gap => Int(gap.share))
    total += (shares.max() else 0)
  }
}
