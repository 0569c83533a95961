import ./rejection { Rejection }

test "breaks are read as they were written, in any order" (periods: List<(time.Date, time.Date)>) {
  var texts = List<Text>(), expected = List<Break>()
  for (a, b) in periods.first_items(100) {
    (first, last) = if a <= b { (a, b) } else { (b, a) }
    texts.push("{first}..{last}")
    expected.push(Break { first: first.day_number(), last: last.day_number() })
  }

  text = if texts.is_empty() { "none" } else { texts.join(",") }
  expect parse_breaks(text) == expected
  expect describe_breaks(expected) == text
}

test "a list with one bad break is refused whole" {
  bad = each("", "none", "2021-01-01", "2021-02-29..2021-03-01", "2021-01-02..2021-01-01")
  expect parse_breaks("2020-01-01..2020-01-31,{bad}") fails Rejection { code: :invalid, .. }
}

test "a break may have a kind, a share or both, and is shown without 100%" {
  name = each("", "parental", "caring", "illness", "service", "training", "other")
  (percentage, share) = each(("", 100), (":1%", 1), (":99%", 99), (":100%", 100))
  text = "1970-01-01..1970-01-03{if name.is_empty() { "" } else { ":" }}{name}{percentage}"
  [gap] = parse_breaks(text) else panic("there's one break")
  expect gap.first == 0 and gap.last == 2 and gap.share == share
  expect (gap.kind?.name else "") == name
  expect describe_breaks([gap]) == text.trim_suffix(":100%")
}

test "a slip in a break's kind or share is refused" {
  ending = each(
    ":holiday",
    ":0%",
    ":101%",
    ":50%:caring",
    ":",
    ":%",
    ":50",
    ":+5%",
    ":2.5%",
    ":all",
    "::50%",
    ":caring:",
    ":caring:50",
    ":caring:other",
    ":50%:50%",
    ":caring:50%:50%",
    ":Caring",
    ":18446744073709551666%",
  )
  expect parse_breaks("2020-01-01..2020-01-31{ending}") fails Rejection { code: :invalid, .. }
}
