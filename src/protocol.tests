test "a call is split at its one bar, and is refused if it has another anywhere" {
  line = "PUBLISH a 2030-10-14 art,law Starting Grant | clinical or papers >= 3"
  :staff(:publish(_, posting)) = parse(line) else panic("that isn't a call")
  expect posting.title == "Starting Grant" and posting.conditions == "clinical or papers >= 3"

  at = each("PUBLISH ".size..=line.size)
  bars = each("|", "||", " | ")
  expect parse("{line[..at]}{bars}{line[at..]}") fails Rejection {
    code: :invalid,
    message: "expected only one '|': a title can't hold one, and conditions use 'or'",
  }
}
