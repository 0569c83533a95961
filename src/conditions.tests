import ./eligibility { Question }

fn test_kind(name: Name) -> Kind {
  if name.starts_with("flag") { return :flag }
  match name[..] {
    "doctorate" | "birth" => :date
    "clinical" | "resident" => :flag
    "papers" => :number
    "post" => Kind.parse("choice:student,postdoc,lecturer,other")
    else => fail rejection.unknown("fact", name)
  }
}

fn criteria_for(text: Str, deadline: Str = "2027-10-14") -> Criteria {
  parse(text, facts.parse_date(deadline), name => test_kind(name))
}

// Assesses a profile such as "papers=3 breaks=none". Returns "yes", "no" or the open questions.
fn verdict(text: Str, answers: Str, deadline: Str = "2027-10-14") -> Text {
  var profile = Profile {}
  for pair in answers.words() {
    (name, some(answer)) = pair.cut('=') else panic("there's no answer")
    if name == "breaks" {
      profile.breaks = profiles.parse_breaks(answer)
    } else {
      profile.answers[name] = test_kind(name).parse_answer(answer)
    }
  }

  match eligibility.assess(criteria_for(text, deadline), profile) {
    :eligible => "yes"
    :ineligible => "no"
    :uncertain(questions) => questions.map(question => question_name(question)).join(" ")
  }
}

fn question_name(question: Question) -> Text {
  if question is :fact(name) { "{name}?" } else { "breaks?" }
}

fn refusal(text: Str) -> Text {
  _ = criteria_for(text) catch e { return e.message }
  "accepted"
}

test "each comparison is right below, at and above its limit" {
  (symbol, expected) = each(
    ("<", "yes no no"),
    ("<=", "yes yes no"),
    (">", "no no yes"),
    (">=", "no yes yes"),
    ("=", "no yes no"),
    ("!=", "yes no yes"),
  )
  expect ["4", "5", "6"].map(n => verdict("papers{symbol}5", "papers={n}")).join(" ") == expected

  days = ["2020-10-13", "2020-10-14", "2020-10-15"]
  expect days.map(day => verdict("doctorate {symbol} 2020-10-14", "doctorate={day}")).join(" ")
    == expected

  if symbol != "=" and symbol != "!=" {
    limit =
      each("years since doctorate {symbol} 7", "months since doctorate less breaks {symbol} 84")
    expect days.reversed().map(day => verdict(limit, "doctorate={day} breaks=none")).join(" ")
      == expected
  }
}

test "time is measured at the call's own deadline" {
  expect verdict("years since birth < 40", "birth=1987-10-15", "2027-10-14") == "yes"
  expect verdict("years since birth < 40", "birth=1987-10-15", "2027-10-15") == "no"
  expect verdict("years since birth >= 150", "birth=0000-01-01", "9999-12-31") == "yes"
}

test "counting back to a day that the month lacks stops at its last day" {
  expect verdict("years since doctorate <= 7", "doctorate=2021-02-28", "2028-02-29") == "yes"
  expect verdict("years since doctorate <= 7", "doctorate=2021-02-27", "2028-02-29") == "no"
  expect verdict("months since doctorate <= 1", "doctorate=2027-02-28", "2027-03-31") == "yes"
}

test "overlapping breaks are deducted once, to the day" {
  // Together these cover 1 March to 9 April, which is 40 days.
  taken = "breaks=2022-03-20..2022-04-09,2022-03-01..2022-03-31"
  expect verdict("years since doctorate less breaks <= 7", "doctorate=2020-09-04 {taken}") == "yes"
  expect verdict("years since doctorate less breaks <= 7", "doctorate=2020-09-03 {taken}") == "no"
  expect verdict("years since doctorate <= 7", "doctorate=2020-09-04 {taken}") == "no"
}

test "unknown breaks are asked about whichever way they could tip the answer" {
  window = "years since doctorate less breaks >= 2 and years since doctorate less breaks <= 7"
  expect verdict(window, "doctorate=2010-01-01") == "breaks?"
  expect verdict(window, "doctorate=2023-01-01") == "breaks?"
  expect verdict(window, "doctorate=2026-01-01") == "no"
  expect verdict(window, "") == "doctorate? breaks?"
}

test "no time has passed since a date that's none, or after the deadline" {
  answer = each("doctorate=none", "doctorate=2027-10-15")
  less = each("", "less breaks")
  expect verdict("years since doctorate {less} <= 7", answer) == "no"
  expect verdict("years since doctorate {less} >= 0", answer) == "no"
  expect verdict("not years since doctorate {less} < 3", answer) == "yes"
  expect verdict("doctorate > 2020-01-01", "doctorate=none") == "no"
  expect verdict("doctorate = none", "doctorate=none") == "yes"
}

test "flags and choices" {
  expect verdict("anyone", "") == "yes"
  expect verdict("clinical and resident = no", "clinical=yes resident=no") == "yes"
  expect verdict("not clinical and resident", "clinical=no resident=no") == "no"
  expect ["student", "postdoc", "lecturer", "other"]
      .map(post => verdict("post in (other,student, postdoc, other)", "post={post}"))
      .join(" ")
    == "yes yes no yes"
}

test "nothing is asked about a part that's settled" {
  text = "(clinical or papers >= 10) and (resident or (post = lecturer and years since birth < 40))"
  expect verdict(text, "") == "clinical? papers? resident? post? birth?"
  expect verdict(text, "clinical=yes") == "resident? post? birth?"
  expect verdict(text, "papers=3 post=other") == "clinical? resident?"
  expect verdict(text, "papers=3 clinical=no") == "no"
}

test "nothing is asked if every answer would lead to the same verdict" {
  text = "(clinical and years since doctorate less breaks <= 9) or (not clinical and years since doctorate less breaks <= 7)"
  expect verdict(text, "doctorate=2022-01-01") == "yes"
  expect verdict(text, "doctorate=2019-01-01 breaks=none") == "clinical?"
  expect verdict("post in (other, lecturer, postdoc, student) and papers >= 0", "") == "yes"
  expect verdict("post != student or post != other", "") == "yes"
}

test "a slip in the conditions is refused" {
  expect refusal("") == "expected a fact at the end"
  expect refusal("phd") == "there's no fact named 'phd'"
  expect refusal("clinical resident") == "expected 'and', 'or' or the end at 'resident'"
  expect refusal("clinical and resident or papers > 1") == "use parentheses to mix 'and' with 'or'"
  expect refusal("clinical or resident and papers > 1") == "use parentheses to mix 'and' with 'or'"
  expect refusal("(clinical") == "expected ')' at the end"
  expect refusal("papers") == "expected a comparison at the end"
  expect refusal("post = dean") == "expected one of student,postdoc,lecturer,other"
  expect refusal(each("post < other", "doctorate < none"))
    == "only numbers and real dates can be compared with < or >"
  expect refusal("years since papers < 2") == "papers isn't a date"
  expect refusal("years since birth = 2") == "compare a time with <, <=, > or >="
  expect refusal("years since birth < 2.5") == "expected a whole number from 0 to 1000000000000"
  expect refusal("years since birth < 151") == "a time can be 150 years at most"
  expect refusal("years since birth < 2 and years since birth > 7")
    == "nobody could meet these conditions"
}

fn flags(count: Int) -> Text { List.filled_by(count, i => "flag{i}").join(" or ") }

test "conditions are accepted up to each limit" {
  expect refusal(flags(64)) == "accepted"
  expect refusal(flags(65)) == "there can be 64 tests at most"
  expect refusal("{"not ".repeat(32)}clinical") == "accepted"
  expect refusal("(".repeat(4_000)) == "conditions can nest 32 deep at most"
  expect refusal("({flags(10)}) and ({flags(10)})") == "accepted"
  expect refusal("({flags(11)}) and ({flags(11)})")
    == "the facts that are tested twice make over 1024 cases"
}

const pieces: List<Text> = [
  "(",
  ")",
  ",",
  "and",
  "or",
  "not",
  "in",
  "years since doctorate",
  "less breaks",
  "clinical",
  "papers",
  "post",
  "other",
  "doctorate",
  "none",
  "2020-02-29",
  "<",
  ">=",
  "!=",
  "0",
  "7",
  "é",
]

test "no text makes the parser panic" (picks: List<u8>, noise: Text) {
  _ = refusal(picks.map(pick => pieces[Int(pick) % pieces.size]).join(" "))
  _ = refusal(noise)
}
