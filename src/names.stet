// The names of topics, facts, choices and calls. They have one spelling, so they compare exactly.
import ./rejection

const max_name_size = 40

pub type Name = Text where is_name(it)

fn is_name(text: Str) -> Bool {
  1 <= text.size <= max_name_size and text.bytes.all(c => c is 'a'..='z' | '0'..='9' | '-' | '_')
}

pub fn parse(text: Str) -> Name {
  Name.of(text)
    else fail rejection.invalid("a name is 1 to {max_name_size} of a-z, 0-9, - and _, not '{text}'")
}

// Reads names that are separated by commas.
pub fn parse_list(text: Str) -> List<Name> {
  var list = List<Name>(), seen = Set<Text>()
  for part in text.split(',') {
    list.push(parse(part))
    if not seen.add(part) { fail rejection.invalid("'{part}' is listed twice") }
  }

  list
}

pub fn join(list: [Name]) -> Text { list.map(name => "{name}").join(",") }

// A list of topics is written as `all` if it's empty.
pub fn parse_topics(text: Str) -> List<Name> {
  if text == "all" { [] } else { parse_list(text) }
}

pub fn describe_topics(topics: [Name]) -> Text {
  if topics.is_empty() { "all" } else { join(topics) }
}
