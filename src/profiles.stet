// What a researcher has told the broker. Any of it may be missing.
import time
import ./breaks { Break, BreakKind, full_time, Share }
import ./facts
import ./names { Name }
import ./rejection

const max_breaks = 100

pub data Profile {
  interests: List<Name> = [],  // Someone who has named none hears about every topic.
  answers: Map<Name, Int> = Map(),
  breaks: List<Break>? = none,  // none if they haven't said, and empty if they've had no breaks
}

// Reads `none`, or breaks with commas between them.
pub fn parse_breaks(text: Str) -> List<Break> {
  if text == "none" { return [] }
  if text.count(",") >= max_breaks {
    fail rejection.invalid("there can be {max_breaks} breaks at most")
  }

  text.split(',').map(period => parse_break(period))
}

// Reads `first..last[:kind][:N%]`.
fn parse_break(text: Str) -> Break {
  parts = text.split(':').list()
  period = parse_period(parts[0])
  match parts[1..] {
    [] => period
    [share] if share.ends_with("%") => Break { ..period, share: parse_share(share) }
    [kind] => Break { ..period, kind: parse_kind(kind) }
    [kind, share] => Break { ..period, kind: parse_kind(kind), share: parse_share(share) }
    else => fail rejection.invalid("a break has one kind and one share at most")
  }
}

fn parse_period(text: Str) -> Break {
  (first_text, some(last_text)) = text.cut_text("..")
    else fail rejection.invalid("expected none, or breaks as YYYY-MM-DD..YYYY-MM-DD")
  first = facts.parse_date(first_text).day_number()
  last = facts.parse_date(last_text).day_number()
  if last < first { fail rejection.invalid("a break can't end before it begins") }
  Break { first, last }
}

pub fn parse_kind(text: Str) -> BreakKind {
  BreakKind.from_name(text) else {
    kinds = BreakKind.all.map(kind => kind.name).join(",")
    fail rejection.invalid("a break's kind is one of {kinds}")
  }
}

fn parse_share(text: Str) -> Share {
  if text.strip_suffix("%") is some(digits)
      and digits.parse_digits(10) is some(share)
      and 1 <= share <= full_time {
    return Int(share)
  }

  fail rejection.invalid("a break's share is from 1% to {full_time}%")
}

pub fn describe_breaks(list: [Break]) -> Text {
  if list.is_empty() { return "none" }
  list.map(gap => describe_break(gap)).join(",")
}

fn describe_break(gap: Break) -> Text {
  var text = "{time.Date.from_day_number(gap.first)}..{time.Date.from_day_number(gap.last)}"
  if gap.kind is some(kind) { text.add(":{kind.name}") }
  if gap.share < full_time { text.add(":{gap.share}%") }
  text
}
