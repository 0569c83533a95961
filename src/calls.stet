// A funding call.
import time
import ./eligibility { Criteria }
import ./names { Name }

// A call as staff wrote it.
pub data Posting { deadline: time.Date, topics: List<Name>, title: Text, conditions: Text }

// `serial` tells a call from an earlier one with the same name, which was withdrawn.
pub data Call { serial: Int, posting: Posting, criteria: Criteria }

pub fn Call.is_open(self, today: time.Date) -> Bool { today <= @posting.deadline }

pub fn Posting.summary(self, name: Str) -> Text {
  "{name} {@deadline} {names.describe_topics(@topics)} {@title}"
}
