// The reply to a request. A list can run to megabytes, and a slow client may take its time over it,
// so a long row only refers to what's saved until it's sent.
import ./calls { Call }
import ./names { Name }
import ./state { State }

pub data Reply { heading: Text, rows: List<Row> = [] }

pub type Row = text(Text) | fact(Name) | call(Name, Frozen<Call>)

pub fn line(text: Str) -> Reply { Reply { heading: text } }

pub fn listing(take rows: List<Row>) -> Reply { Reply { heading: "OK {rows.size}", rows } }

pub fn Row.describe(self, state: State) -> Text {
  match self {
    :text(text) => text
    :fact(name) => state.describe_fact(name)
    :call(name, call) => call.posting.summary(name)
  }
}
