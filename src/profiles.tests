import ./rejection { Rejection }

test "breaks are read as they were written, in any order" (periods: List<(time.Date, time.Date)>) {
  var texts = List<Text>(), expected = List<Break>()
  for (a, b) in periods.first_items(100) {
    (first, last) = if a <= b { (a, b) } else { (b, a) }
    texts.push("{first}..{last}")
    expected.push(Break { first: first.day_number(), last: last.day_number() })
  }

  text = if texts.is_empty() { "none" } else { texts.join(",") }
  expect parse_breaks(text) == expected
  expect describe_breaks(expected) == text
}

test "a list with one bad break is refused whole" {
  bad = each("", "none", "2021-01-01", "2021-02-29..2021-03-01", "2021-01-02..2021-01-01")
  expect parse_breaks("2020-01-01..2020-01-31,{bad}") fails Rejection { code: :invalid, .. }
}
