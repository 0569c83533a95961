import random
import ./eligibility { Question }
import ./profiles { Profile }

fn test_kind(name: Name) -> Kind {
  if name.starts_with("flag") { return :flag }
  if name.starts_with("date") { return :date }
  match name[..] {
    "doctorate" | "degree" | "birth" => :date
    "viva" => :event
    "clinical" | "resident" => :flag
    "papers" => :number
    "post" => Kind.parse("choice:student,postdoc,lecturer,other")
    else => fail rejection.unknown("fact", name)
  }
}

// Reads conditions and checks them, as PUBLISH does.
fn accepted_criteria(text: Str, deadline: Str, kind_of: Kinds) -> Criteria {
  criteria = parse(text, facts.parse_date(deadline), kind_of)
  criteria.check_acceptable()
  criteria
}

fn criteria_for(text: Str, deadline: Str = "2027-10-14") -> Criteria {
  accepted_criteria(text, deadline, name => test_kind(name))
}

// Assesses a profile such as "papers=3 breaks=none". Returns "yes", "no" or the open questions.
fn verdict(text: Str, answers: Str, deadline: Str = "2027-10-14") -> Text {
  var profile = Profile {}
  for pair in answers.words() {
    (name, some(answer)) = pair.cut('=') else panic("there's no answer")
    if name == "breaks" {
      profile.breaks = profiles.parse_breaks(answer)
    } else {
      profile.answers[name] = test_kind(name).parse_answer(answer)
    }
  }

  match eligibility.assess(criteria_for(text, deadline), profile) {
    :eligible => "yes"
    :ineligible => "no"
    :uncertain(questions) => questions.map(question => question_name(question)).join(" ")
  }
}

fn question_name(question: Question) -> Text {
  match question {
    :fact(name) => "{name}?"
    :breaks => "breaks?"
    :kinds_of_breaks => "kinds?"
  }
}

fn refusal(text: Str) -> Text {
  _ = criteria_for(text) catch e { return e.message }
  "accepted"
}

test "each comparison is right below, at and above its limit" {
  (symbol, expected) = each(
    ("<", "yes no no"),
    ("<=", "yes yes no"),
    (">", "no no yes"),
    (">=", "no yes yes"),
    ("=", "no yes no"),
    ("!=", "yes no yes"),
  )
  expect ["4", "5", "6"].map(n => verdict("papers{symbol}5", "papers={n}")).join(" ") == expected

  days = ["2020-10-13", "2020-10-14", "2020-10-15"]
  expect days.map(day => verdict("doctorate {symbol} 2020-10-14", "doctorate={day}")).join(" ")
    == expected

  if symbol != "=" and symbol != "!=" {
    limit =
      each("years since doctorate {symbol} 7", "months since doctorate less breaks {symbol} 84")
    expect days.reversed().map(day => verdict(limit, "doctorate={day} breaks=none")).join(" ")
      == expected
  }
}

test "time is measured at the call's own deadline" {
  expect verdict("years since birth < 40", "birth=1987-10-15", "2027-10-14") == "yes"
  expect verdict("years since birth < 40", "birth=1987-10-15", "2027-10-15") == "no"
  expect verdict("years since birth >= 150", "birth=0000-01-01", "9999-12-31") == "yes"
}

test "counting back to a day that the month lacks stops at its last day" {
  expect verdict("years since doctorate <= 7", "doctorate=2021-02-28", "2028-02-29") == "yes"
  expect verdict("years since doctorate <= 7", "doctorate=2021-02-27", "2028-02-29") == "no"
  expect verdict("months since doctorate <= 1", "doctorate=2027-02-28", "2027-03-31") == "yes"
}

test "overlapping breaks are deducted once, to the day" {
  // Together these cover 1 March to 9 April, which is 40 days.
  taken = "breaks=2022-03-20..2022-04-09,2022-03-01..2022-03-31"
  expect verdict("years since doctorate less breaks <= 7", "doctorate=2020-09-04 {taken}") == "yes"
  expect verdict("years since doctorate less breaks <= 7", "doctorate=2020-09-03 {taken}") == "no"
  expect verdict("years since doctorate <= 7", "doctorate=2020-09-04 {taken}") == "no"
}

test "unknown breaks are asked about whichever way they could tip the answer" {
  window = "years since doctorate less breaks >= 2 and years since doctorate less breaks <= 7"
  expect verdict(window, "doctorate=2010-01-01") == "breaks?"
  expect verdict(window, "doctorate=2023-01-01") == "breaks?"
  expect verdict(window, "doctorate=2026-01-01") == "no"
  expect verdict(window, "") == "doctorate? breaks?"
}

test "no time has passed since a date that's none, or after the deadline" {
  answer = each("doctorate=none", "doctorate=2027-10-15")
  less = each("", "less breaks")
  expect verdict("years since doctorate {less} <= 7", answer) == "no"
  expect verdict("years since doctorate {less} >= 0", answer) == "no"
  expect verdict("not years since doctorate {less} < 3", answer) == "yes"
  expect verdict("doctorate > 2020-01-01", "doctorate=none") == "no"
  expect verdict("doctorate = none", "doctorate=none") == "yes"
}

test "flags and choices" {
  expect verdict("anyone", "") == "yes"
  expect verdict("clinical and resident = no", "clinical=yes resident=no") == "yes"
  expect verdict("not clinical and resident", "clinical=no resident=no") == "no"
  expect ["student", "postdoc", "lecturer", "other"]
      .map(post => verdict("post in (other,student, postdoc, other)", "post={post}"))
      .join(" ")
    == "yes yes no yes"
}

test "nothing is asked about a part that's settled" {
  text = "(clinical or papers >= 10) and (resident or (post = lecturer and years since birth < 40))"
  expect verdict(text, "") == "clinical? papers? resident? post? birth?"
  expect verdict(text, "clinical=yes") == "resident? post? birth?"
  expect verdict(text, "papers=3 post=other") == "clinical? resident?"
  expect verdict(text, "papers=3 clinical=no") == "no"
}

test "nothing is asked if every answer would lead to the same verdict" {
  text = "(clinical and years since doctorate less breaks <= 9) or (not clinical and years since doctorate less breaks <= 7)"
  expect verdict(text, "doctorate=2022-01-01") == "yes"
  expect verdict(text, "doctorate=2019-01-01 breaks=none") == "clinical?"
  expect verdict("post in (other, lecturer, postdoc, student) and papers >= 0", "") == "yes"
  expect verdict("post != student or post != other", "") == "yes"
}

test "a slip in the conditions is refused" {
  expect refusal("") == "expected a fact at the end"
  expect refusal("phd") == "there's no fact named 'phd'"
  expect refusal("clinical resident") == "expected 'and', 'or' or the end at 'resident'"
  expect refusal("clinical and resident or papers > 1") == "use parentheses to mix 'and' with 'or'"
  expect refusal("clinical or resident and papers > 1") == "use parentheses to mix 'and' with 'or'"
  expect refusal("(clinical") == "expected ')' at the end"
  expect refusal("papers") == "expected a comparison at the end"
  expect refusal("post = dean") == "expected one of student,postdoc,lecturer,other"
  expect refusal(each("post < other", "doctorate < none", "viva >= none"))
    == "only numbers and real dates can be compared with < or >"
  expect refusal("years since papers < 2") == "papers isn't a date"
  expect refusal("years since birth = 2") == "compare a time with <, <=, > or >="
  expect refusal("years since birth < 2.5") == "expected a whole number from 0 to 1000000000000"
  expect refusal("years since birth < 151") == "a time can be 150 years at most"
  expect refusal("years since birth < 2 and years since birth > 7")
    == "nobody could meet these conditions"
}

fn flags(count: Int) -> Text { List.filled_by(count, i => "flag{i}").join(" or ") }

test "conditions are accepted up to each limit" {
  expect refusal(flags(64)) == "accepted"
  expect refusal(flags(65)) == "there can be 64 tests at most"
  expect refusal("{"not ".repeat(32)}clinical") == "accepted"
  expect refusal("(".repeat(4_000)) == "conditions can nest 32 deep at most"
  expect refusal("({flags(10)}) and ({flags(10)})") == "accepted"
  expect refusal("({flags(11)}) and ({flags(11)})")
    == "the facts that are tested twice make over 1024 cases"
}

const pieces: List<Text> = [
  "(",
  ")",
  ",",
  "and",
  "or",
  "not",
  "in",
  "years since doctorate",
  "less breaks",
  "; deduct",
  "all",
  "pro rata",
  "up to",
  "days",
  "clinical",
  "papers",
  "post",
  "other",
  "doctorate",
  "none",
  "2020-02-29",
  "<",
  ">=",
  "!=",
  "0",
  "7",
  "é",
]

test "no text makes the parser panic" (picks: List<u8>, noise: Text) {
  _ = refusal(picks.map(pick => pieces[Int(pick) % pieces.size]).join(" "))
  _ = refusal(noise)
  _ = refusal("{seven}; deduct {noise}")
}

// ## Writing a requirement out, and reading it back
//
// The meaning of a Requirement is proved, so this is what ties that proof to the text.

// These are spelled out here so that a slip in the parser's own table would show.
table symbol_of(comparison: Comparison) -> Str {
  :below    => "<"
  :at_most  => "<="
  :above    => ">"
  :at_least => ">="
  :equal    => "="
  :unequal  => "!="
}

const orderings: List<Comparison> = [:below, :at_most, :above, :at_least]
const posts: List<Text> = ["student", "postdoc", "lecturer", "other"]

data Written { text: Text, meaning: Requirement }

type Writer { rng: random.Rng }

fn Writer.pick<T: Copy>(edit self, options: [T]) -> T { options[@rng.below(options.size)] }

fn Writer.space(edit self) -> Text { " ".repeat(@rng.below(3)) }

fn Writer.group(edit self, depth: Int) -> Written {
  is_and = @pick([true, false])
  var group = @term(depth)
  for _ in 0..@rng.below(4) {
    next = @term(depth)
    group = if is_and {
      Written { text: "{group.text} and {next.text}", meaning: :both(group.meaning, next.meaning) }
    } else {
      Written { text: "{group.text} or {next.text}", meaning: :either(group.meaning, next.meaning) }
    }
  }

  group
}

fn Writer.term(edit self, depth: Int) -> Written {
  match @rng.below(if depth == 0 { 5 } else { 9 }) {
    0 => Written {
      text: "clinical",
      meaning: :compare(FactTest { fact: "clinical", kind: :flag, comparison: :equal, value: 1 }),
    }
    1 => @choices()
    2 => @time_limit()
    3 | 4 => @fact_test()
    5 | 6 => {
      inner = @term(depth - 1)
      Written { text: "not {inner.text}", meaning: :opposite(inner.meaning) }
    }
    else => {
      inner = @group(depth - 1)
      space = @space()
      Written { ..inner, text: "({space}{inner.text}{space})" }
    }
  }
}

fn Writer.fact_test(edit self) -> Written {
  (fact, spelling, value, is_ordered) = @pick([
    ("resident", "no", 0, false),
    ("clinical", "yes", 1, false),
    ("post", "lecturer", 2, false),
    ("papers", "0", 0, true),
    ("papers", "1000000000000", 1_000_000_000_000, true),
    ("birth", "1969-12-31", -1, true),
    ("doctorate", "2020-02-29", 18_321, true),
    ("doctorate", "none", facts.no_date, false),
    ("viva", "2020-02-29", 18_321, true),
    ("viva", "2027-10-15", 21_106, true),
    ("viva", "none", facts.no_date, false),
  ])
  comparison = if is_ordered { @pick(Comparison.all) } else { @pick([Comparison.equal, :unequal]) }
  space = @space()
  Written {
    text: "{fact}{space}{symbol_of(comparison)}{space}{spelling}",
    meaning: :compare(FactTest { fact, kind: test_kind(fact), comparison, value }),
  }
}

fn Writer.choices(edit self) -> Written {
  var chosen = List<Int>()
  for _ in 0..=@rng.below(4) { chosen.push(@rng.below(posts.size)) }
  space = @space()
  Written {
    text: "post in{space}({chosen.map(at => posts[at]).join(",{space}")})",
    meaning: :one_of("post", test_kind("post"), chosen),
  }
}

fn Writer.time_limit(edit self) -> Written {
  (word, unit, max_count) = @pick([("years", Unit.years, 150), ("months", Unit.months, 1_800)])
  fact = @pick(["doctorate", "birth", "viva"])
  deducts_breaks = @pick([true, false])
  comparison = @pick(orderings)
  any_count = @rng.below(max_count)
  count = @pick([0, any_count, max_count])
  less = if deducts_breaks { " less breaks" } else { "" }
  space = @space()
  Written {
    text: "{word} since {fact}{less}{space}{symbol_of(comparison)}{space}{count}",
    meaning: :time_since(TimeLimit { unit, fact, deducts_breaks, comparison, count }),
  }
}

test "conditions are read as they were meant" (seed: u64) {
  var writer = Writer { rng: random.new(seed) }
  for depth in 0..=2 {
    Written { text, meaning } = writer.group(depth)
    expect read(text, name => test_kind(name)) == Reading { requirement: meaning, rule: none }
  }
}

test "a fact's name may begin with a keyword" {
  fact = each("notable", "anyone-else", "or_not", "android", "years-abroad", "months2", "in-post")
  test = Requirement.compare(FactTest { fact, kind: :flag, comparison: :equal, value: 1 })
  expect read("{fact} or {fact}", _ => test_kind("flag")).requirement == :either(test, test)
}

test "a missing date could be none, or after the deadline" {
  expect verdict("doctorate = none", "") == "doctorate?"
  expect verdict("doctorate <= 9999-12-31", "") == "doctorate?"
  expect verdict("not years since doctorate {each("", "less breaks")} >= 0", "breaks=none")
    == "doctorate?"
}

test "a date after the deadline isn't none, but a test of the time since it can tell" {
  expect verdict("doctorate = none", "doctorate=2027-10-15") == "no"
  expect ["none", "2027-10-15", "2027-10-14"]
      .map(date => verdict("not years since doctorate >= 0", "doctorate={date}"))
      .join(" ")
    == "yes yes no"
}

// ## The order of choices

const letters: List<Name> = ["a", "b", "c", "d", "e", "f", "g", "h"]
const lists: List<Name> = ["list0", "list1", "list2", "list3"]

fn Writer.tests_on_lists(edit self, count: Int) -> Text {
  if count > 1 {
    on_left = 1 + @rng.below(count - 1)
    left = @tests_on_lists(on_left)
    word = @pick(["and", "or", "and not", "or not"])
    return "({left} {word} {@tests_on_lists(count - on_left)})"
  }

  list = @pick(lists)
  chosen = List.filled_by(1 + @rng.below(letters.size), _ => @pick(letters))
  match @rng.below(6) {
    0 => @pick(["clinical", "years since doctorate > 7", seven])
    1 => "{list} {@pick(["=", "!="])} {chosen[0]}"
    else => "{list} in ({names.join(chosen)})"
  }
}

type Outcome = refused(Text) | judged(eligibility.Verdict)

// What comes of these conditions and answers, if each list has its choices in this order.
fn outcome_in(order: [Name], text: Str, answers: [(Name, Name)]) -> Outcome {
  kind = Kind.choice(order)
  criteria = accepted_criteria(text, "2027-10-14", name => {
    if lists.has(name) { kind } else { test_kind(name) }
  }) catch e {
    return :refused(e.message)
  }

  var profile = Profile {}
  for (list, choice) in answers { profile.answers[list] = kind.parse_answer(choice) }
  :judged(eligibility.assess(criteria, profile))
}

test "the order of choices decides no refusal, verdict or question" (seed: u64) {
  var writer = Writer { rng: random.new(seed) }, shuffled = copy letters
  for count in 1..=16 {
    text = writer.tests_on_lists(count)
    answers = lists[..writer.rng.below(lists.size)].map(list => (list, writer.pick(letters)))
    writer.rng.shuffle(edit shuffled)
    expect outcome_in(shuffled, text, answers) == outcome_in(letters, text, answers)
  }
}

// ## Linked times

test "times that depend on each other are weighed together" {
  // The degree is four years before the doctorate, so no breaks could meet both tests.
  both = "years since degree less breaks >= 10 and years since doctorate less breaks <= 3"
  expect verdict(both, "degree=2010-06-01 doctorate=2014-06-01") == "no"
  expect verdict(both, "degree=2010-06-01 doctorate=2014-06-01 breaks=none") == "no"

  // Without breaks, the second part can't pass unless the first does.
  either = "years since doctorate <= 7 or (clinical and years since doctorate less breaks <= 7)"
  expect verdict(either, "breaks=none") == "doctorate?"
  expect verdict(either, "breaks=none doctorate=2014-06-01") == "no"
}

test "a settled part doesn't ask for breaks, though another part needs its date" {
  settled = "(years since doctorate less breaks > 10 and years since doctorate <= 2)"
  expect verdict("{settled} or years since doctorate > 7", "") == "doctorate?"
}

test "a time that no break could change is still weighed with the others" {
  text = "not years since degree less breaks >= 0 and years since doctorate less breaks <= 7"
  expect verdict(text, "doctorate=2010-01-01") == "degree? breaks?"
  expect verdict(text, "doctorate=2025-01-01") == "degree?"
}

fn long_careers(count: Int) -> Text {
  List.filled_by(count, i => "years since date{i} less breaks >= 5").join(" or ")
}

test "a time adds cases only if it's linked" {
  expect refusal("({flags(10)}) and ({flags(10)}) and {long_careers(1)}") == "accepted"
  expect refusal(long_careers(10)) == "accepted"
  expect refusal(long_careers(11)) == "the facts that are tested twice make over 1024 cases"
}

// ## Events

test "an event on the deadline has happened, and one after it hasn't" {
  (text, expected) = each(
    ("viva = none", "no yes yes"),
    ("viva != none", "yes no no"),
    ("viva = 2027-10-14", "yes no no"),
    ("viva != 2027-10-14", "no yes yes"),
    ("viva != 2027-10-15", "yes yes yes"),
    ("viva <= 2030-01-01", "yes no no"),
    ("viva > 2020-01-01", "yes no no"),
    ("years since viva less breaks <= 7", "yes no no"),
  )
  expect ["2027-10-14", "2027-10-15", "none"].map(day => verdict(text, "viva={day}")).join(" ")
    == expected
}

test "an event isn't asked for if only a day after the deadline could matter" {
  expect verdict("clinical or viva = 2027-10-15", "") == "clinical?"
  expect verdict("viva = none or years since viva less breaks >= 0", "") == "yes"
  expect verdict("doctorate = none or years since doctorate less breaks >= 0", "") == "doctorate?"
  expect verdict("viva = none", "viva=9999-12-31", "9999-12-31") == "no"
}

test "an event after the deadline gives the same verdict and questions as none" (seed: u64) {
  var writer = Writer { rng: random.new(seed) }
  for _ in 0..10 {
    text = writer.group(1).text
    if refusal(text) != "accepted" { continue }

    taken = writer.pick(["", "breaks=none", "breaks=2021-01-01..2029-01-01"])
    other = writer.pick(["", "doctorate=2015-01-01", "doctorate=2020-02-29 birth=1990-01-01"])
    day = writer.pick(["2027-10-15", "2027-10-16", "9999-12-31"])
    expect verdict(text, "viva={day} {taken} {other}") == verdict(text, "viva=none {taken} {other}")
  }
}

// ## Rules on breaks

const seven = "years since doctorate less breaks <= 7"

fn rule_of(ending: Str) -> Rule { criteria_for("{seven}{ending}").rule }

test "a rule is read as it was written, and no rule deducts all" {
  expect rule_of("") == rule_of("; deduct all")
  expect rule_of("") == rule_of("; deduct parental,caring,illness,service,training,other")
  expect rule_of(" ;deduct other , caring") == Rule { kinds: [:other, :caring] }
  expect rule_of("; deduct all pro rata") == Rule { is_pro_rata: true }
  expect rule_of("; deduct all up to 1 days") == Rule { cap: 1 }
  expect rule_of("; deduct service pro rata up to 50000 days")
    == Rule { kinds: [:service], is_pro_rata: true, cap: 50_000 }
}

test "a slip in a rule is refused" {
  (ending, message) = each(
    ("", "expected 'deduct' at the end"),
    ("deduct", "expected a kind of break at the end"),
    ("deduct caring,", "expected a kind of break at the end"),
    ("deduct caring,caring", "'caring' is listed twice"),
    (
      "deduct caring,all",
      "a break's kind is one of parental,caring,illness,service,training,other",
    ),
    ("deduct all,caring", "expected the rule's end at ',caring'"),
    ("deduct all pro", "expected 'rata' at the end"),
    ("deduct all up to 5", "expected 'days' at the end"),
    ("deduct all up to -5 days", "a cap is from 1 to 50000 days"),
    ("deduct all up to 50001 days", "a cap is from 1 to 50000 days"),
    ("deduct all up to 5 days pro rata", "expected the rule's end at 'pro rata'"),
    ("deduct all; deduct all", "expected the rule's end at '; deduct all'"),
  )
  expect refusal("{seven}; {ending}") == message
}

test "a rule's words are still free to be facts' names" {
  fact = each("deduct", "all", "pro", "rata", "up", "to", "days", "kinds", "parental", "other")
  text = "years since {fact} less breaks <= 7 or {fact} = none; deduct all pro rata up to 9 days"
  criteria = accepted_criteria(text, "2027-10-14", _ => test_kind("date"))
  expect eligibility.assess(criteria, Profile {}) == :uncertain([:fact(fact), :breaks])
}

test "a cap settles a part even while its date is missing" {
  returners = "clinical or (years since doctorate > 9 and {seven}); deduct all up to"
  expect verdict("{returners} 731 days", "") == "clinical?"
  expect verdict("{returners} 732 days", "") == "clinical? doctorate? breaks?"
}
