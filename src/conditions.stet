// Reads the conditions that staff write, such as
//
//     post in (postdoc, lecturer) and (clinical or years since doctorate less breaks <= 7)
//
// They may end with a rule on breaks, such as `; deduct parental,illness pro rata up to 730 days`.
import scan
import time
import ./breaks { BreakKind }
import ./deductions { Cap, max_cap, Rule }
import ./eligibility { Criteria }
import ./facts { Kind }
import ./names { Name }
import ./profiles
import ./rejection { Rejection }
import ./requirements { Comparison, FactTest, Requirement, TimeLimit, Unit }

// These keep the work of assessing one researcher small.
const max_tests = 64
const max_nesting = 32

const max_years = 150
const word_bytes = ascii_set("abcdefghijklmnopqrstuvwxyzABCDEFGHIJKLMNOPQRSTUVWXYZ0123456789-_.")

// Looks up a fact's kind by its name.
type Kinds = fn(Name) -> Kind fails Rejection

data Reading { requirement: Requirement, rule: Rule? }

type Parser { input: scan.Scanner, tests: Int = 0 }

// Whether a call may have these conditions is left to `Criteria.check_acceptable`.
pub fn parse(text: Str, deadline: time.Date, kind_of: Kinds) -> Criteria {
  // The criteria are the translation of what was read, at this deadline.
  claim if succeeds {
    reading = read(text, kind_of)
    result == requirements.translate(reading.requirement, reading.rule else Rule {}, deadline)
  }

  claim if succeeds { result.deadline == deadline.day_number() }

  Reading { requirement, rule } = read(text, kind_of)
  criteria = requirements.translate(requirement, rule else Rule {}, deadline)
  if rule is not none and not criteria.tests_breaks() {
    fail rejection.invalid("a rule on breaks needs a test with 'less breaks'")
  }

  criteria
}

fn read(text: Str, kind_of: Kinds) -> Reading {
  var parser = Parser { input: scan.new(text) }
  requirement: Requirement = if parser.eat("anyone") { :anyone } else { parser.group(kind_of, 0) }
  rule: Rule? = if parser.input.eat_token(";") { parser.rule() } else { none }
  if parser.input.skip_to_token() is not none {
    fail parser.expected(if rule is none { "'and', 'or' or the end" } else { "the rule's end" })
  }

  Reading { requirement, rule }
}

// ## And, or and not

// Neither `and` nor `or` binds tighter, since a wrong guess about that would exclude people unseen.
fn Parser.group(edit self, kind_of: Kinds, depth: Int) -> Requirement {
  // allow(may-not-terminate): `term` refuses to go deeper than `max_nesting`.
  var joined = @term(kind_of, depth)
  if @eat("and") {
    joined = :both(joined, @term(kind_of, depth))
    while @eat("and") { joined = :both(joined, @term(kind_of, depth)) }
  } else {
    while @eat("or") { joined = :either(joined, @term(kind_of, depth)) }
  }

  if @eat("and") or @eat("or") {
    fail rejection.invalid("use parentheses to mix 'and' with 'or'")
  }

  joined
}

fn Parser.term(edit self, kind_of: Kinds, depth: Int) -> Requirement {
  if depth > max_nesting {
    fail rejection.invalid("conditions can nest {max_nesting} deep at most")
  }

  if @eat("not") { return :opposite(@term(kind_of, depth + 1)) }
  if @input.eat_token("(") {
    inner = @group(kind_of, depth + 1)
    @expect_symbol(")")
    return inner
  }

  @tests += 1
  if @tests > max_tests {
    fail rejection.invalid("there can be {max_tests} tests at most")
  }

  if @eat("years") { return @time_since(kind_of, :years) }
  if @eat("months") { return @time_since(kind_of, :months) }

  fact = facts.parse_name(@word("a fact"))
  @fact_test(fact, kind_of(fact))
}

// ## Tests

fn Parser.fact_test(edit self, fact: Name, kind: Kind) -> Requirement {
  if kind is :choice(_) and @eat("in") { return :one_of(fact, kind, @choices(kind)) }

  comparison = @comparison() else {
    if kind is not :flag { fail @expected("a comparison") }
    return :compare(FactTest { fact, kind, comparison: :equal, value: kind.parse_answer("yes") })
  }

  value = kind.parse_answer(@word("a value"))
  is_ordered = kind is :number or (kind.is_date() and value != facts.no_date)
  if not is_ordered and comparison is not (:equal | :unequal) {
    fail rejection.invalid("only numbers and real dates can be compared with < or >")
  }

  :compare(FactTest { fact, kind, comparison, value })
}

// Reads `(a, b, c)`.
fn Parser.choices(edit self, kind: Kind) -> List<Int> {
  @expect_symbol("(")
  var chosen: List<Int> = [kind.parse_answer(@word("a choice"))]
  while @input.eat_token(",") { chosen.push(kind.parse_answer(@word("a choice"))) }
  @expect_symbol(")")
  chosen
}

// Reads `since doctorate less breaks <= 7`.
fn Parser.time_since(edit self, kind_of: Kinds, unit: Unit) -> Requirement {
  @expect_word("since")
  fact = facts.parse_name(@word("a fact"))
  if not kind_of(fact).is_date() { fail rejection.invalid("{fact} isn't a date") }
  deducts_breaks = @eat("less")
  if deducts_breaks { @expect_word("breaks") }

  // "= 7" would be true for one day only, which is never what's meant.
  comparison = @comparison() else fail @expected("<, <=, > or >=")
  if comparison is :equal | :unequal {
    fail rejection.invalid("compare a time with <, <=, > or >=")
  }

  count = Kind.number.parse_answer(@word("a whole number"))
  if count * unit.in_months > max_years * 12 {
    fail rejection.invalid("a time can be {max_years} years at most")
  }

  :time_since(TimeLimit { unit, fact, deducts_breaks, comparison, count })
}

// ## The rule on breaks

// Reads `deduct KINDS [pro rata] [up to N days]`.
fn Parser.rule(edit self) -> Rule {
  @expect_word("deduct")
  kinds: List<BreakKind> = if @eat("all") { BreakKind.all } else { @break_kinds() }
  is_pro_rata = @eat("pro")
  if is_pro_rata { @expect_word("rata") }
  Rule { kinds, is_pro_rata, cap: @cap() }
}

fn Parser.break_kinds(edit self) -> List<BreakKind> {
  var kinds = List<BreakKind>()
  loop {
    kind = profiles.parse_kind(@word("a kind of break"))
    if kinds.has(kind) { fail rejection.invalid("'{kind.name}' is listed twice") }
    kinds.push(kind)
    if not @input.eat_token(",") { return kinds }
  }
}

fn Parser.cap(edit self) -> Cap? {
  if not @eat("up") { return none }
  @expect_word("to")
  count = @word("a number of days").parse_digits(10)
  @expect_word("days")
  if count is some(days) and 1 <= days <= max_cap { return Int(days) }
  fail rejection.invalid("a cap is from 1 to {max_cap} days")
}

// ## Words and symbols

fn Parser.eat(edit self, keyword: Str) -> Bool { @input.eat_keyword(keyword, word_bytes) }

fn Parser.comparison(edit self) -> Comparison? {
  for comparison in Comparison.all {
    if @input.eat_token(comparison.symbol) { return comparison }
  }

  none
}

fn Parser.word(edit self, what: Str) -> Text {
  word = @input.eat_word(word_bytes)
  if word.is_empty() { fail @expected(what) }
  word
}

fn Parser.expect_word(edit self, keyword: Str) {
  if not @eat(keyword) { fail @expected("'{keyword}'") }
}

fn Parser.expect_symbol(edit self, symbol: Str) {
  if not @input.eat_token(symbol) { fail @expected("'{symbol}'") }
}

fn Parser.expected(self, what: Str) -> Rejection {
  rest = @input.rest.trim_start().first_bytes(30)
  rejection.invalid(
    if rest.is_empty() { "expected {what} at the end" } else { "expected {what} at '{rest}'" }
  )
}
