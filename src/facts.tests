import ./rejection { Rejection }

test "an answer reads back as it was written" {
  (kind_text, answer) = each(
    ("flag", "yes"),
    ("flag", "no"),
    ("number", "0"),
    ("number", "1000000000000"),
    ("date", "0000-01-01"),
    ("date", "2024-02-29"),
    ("date", "9999-12-31"),
    ("date", "none"),
    ("event", "9999-12-31"),
    ("event", "none"),
    ("choice:postdoc,lecturer", "lecturer"),
  )
  kind = Kind.parse(kind_text)
  expect kind.describe() == kind_text
  expect kind.describe_answer(kind.parse_answer(answer)) == answer
}

test "an answer of the wrong kind is refused, so a slip can't exclude anyone" {
  (kind, answer) = each(
    ("flag", "1"),
    ("number", "-1"),
    ("number", "2.5"),
    ("number", "1000000000001"),
    ("number", "99999999999999999999999"),
    ("date", "2023-02-29"),
    ("date", "2023"),
    ("event", "soon"),
    ("choice:postdoc,lecturer", "post-doc"),
  )
  expect Kind.parse(kind).parse_answer(answer) fails Rejection { code: :invalid, .. }
}

test "a kind has to be well formed" {
  text = each("text", "flag:a,b", "choice", "choice:", "choice:a", "choice:a,a", "choice:a,,b")
  expect Kind.parse(text) fails Rejection { code: :invalid, .. }
}

test "three or more choices can be told from any other kind by their range" {
  count = each(2..=max_choices)
  choices = List.filled_by(count, i => "c{i}").join(",")
  expect are_choices(Kind.parse("choice:{choices}").answers()) == (count > 2)
  expect not [Kind.flag, :number, :date, :event].any(kind => are_choices(kind.answers()))
}
