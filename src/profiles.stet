// What a researcher has told the broker. Any of it may be missing.
import time
import ./breaks { Break }
import ./facts
import ./names { Name }
import ./rejection

const max_breaks = 100

pub data Profile {
  interests: List<Name> = [],  // Someone who has named none hears about every topic.
  answers: Map<Name, Int> = Map(),
  breaks: List<Break>? = none,  // none if they haven't said, and empty if they've had no breaks
}

// Reads `none`, or periods such as `2020-01-01..2020-06-30` with commas between them.
pub fn parse_breaks(text: Str) -> List<Break> {
  if text == "none" { return [] }
  if text.count(",") >= max_breaks {
    fail rejection.invalid("there can be {max_breaks} breaks at most")
  }

  text.split(',').map(period => parse_break(period))
}

fn parse_break(text: Str) -> Break {
  (first_text, some(last_text)) = text.cut_text("..")
    else fail rejection.invalid("expected none, or breaks as YYYY-MM-DD..YYYY-MM-DD")
  first = facts.parse_date(first_text).day_number()
  last = facts.parse_date(last_text).day_number()
  if last < first { fail rejection.invalid("a break can't end before it begins") }
  Break { first, last }
}

pub fn describe_breaks(list: [Break]) -> Text {
  if list.is_empty() { return "none" }
  list
    .map(gap => "{time.Date.from_day_number(gap.first)}..{time.Date.from_day_number(gap.last)}")
    .join(",")
}
