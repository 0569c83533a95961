// Keeping profiles and tokens secret. src/privacy.stet covers the functions that make the replies,
// and this covers what's really sent, logged and saved.
import server/rules
import server/scenarios { checkpoint, count_files_containing, wait }
import ./helpers {
  join, last_words, publish_fellowship, send, send_all, staff_token, with_office, with_server,
}

with scenarios

const secret_requests: List<Text> = [
  "SET clinical yes",
  "SET clinical no",
  "SET papers 7",
  "SET job other",
  "SET doctorate 2018-01-01",
  "SET breaks 2019-01-01..2025-01-01",
  "SET breaks 2019-01-01..2025-01-01:illness:50%",
  "INTERESTS art",
  "FORGET clinical",
  "SUBSCRIBE",
]

const outsider_requests: List<Text> = [
  "TOPICS",
  "FACTS",
  "CALLS",
  "TOPIC art",
  "DEFINE clinical flag Clinical?",
  "DEFINE papers flag Any papers?",
  publish_fellowship,
  "EXTEND fellowship 2030-11-01",
  "SHOW fellowship",
  "SET doctorate 2017-01-01",
  "DEDUCTED fellowship",
  "PROFILE",
  "SUBSCRIBE",
  "SET clinical yes",
  "SET papers 7",
  "SET job dean",
  "SET breaks none",
  "FORGET papers",
  "INTERESTS art,biology",
  "WITHDRAW fellowship",
]

// Ann makes a request before each of the others', if she has a secret.
fn heard_by_outsiders(picks: [(u8, u8)], has_secret: Bool) -> List<Text> {
  var heard = List<Text>()
  with_office(() => {
    for name in ["ann", "bob"] { _ = join(name) }
    for (secret, request) in picks {
      if has_secret {
        expect send("ann", secret_requests[Int(secret) % secret_requests.size]).contains("OK")
      }

      heard.append(ask_outsiders(outsider_requests[Int(request) % outsider_requests.size]))
    }

    for request in outsider_requests { heard.append(ask_outsiders(request)) }
  })

  heard
}

fn ask_outsiders(request: Str) -> List<Text> {
  ["office", "bob", "guest"].map(name => send(name, request))
}

test "nothing that anyone else is sent depends on Ann's profile" (picks: [(u8, u8); 8]) {
  expect heard_by_outsiders(picks, has_secret: true) == heard_by_outsiders(picks, has_secret: false)
}

test "neither a token nor an answer is logged, and a token isn't saved" {
  with_office(() => {
    since = checkpoint()
    token = join("desk")
    send_all("laptop", ["LOGIN {token}", "SET papers 424242"])
    expect send("laptop", "SET job 424242").starts_with("ERR invalid")
    for secret in [token[..], staff_token, "424242"] { expect not since.was_logged(secret) }
    for secret in [token[..], staff_token] { expect count_files_containing(secret) == 0 }
  })
}

test "a profile is erased from the files within a day of leaving" {
  with_office(() => {
    id = rules.hash_key(join("ann"))
    send_all("ann", ["SET clinical yes", "LEAVE"])
    expect count_files_containing(id) > 0

    wait(24h)
    expect count_files_containing(id) == 0
  })
}

test "a token that's nearly right, or the hash that's saved, opens nothing" {
  with_server(() => {
    token = join("ann")
    (command, right) = each(("STAFF", staff_token), ("LOGIN", token[..]))
    guesses: List<Text> = [right.first_bytes(31), "{right}0", rules.hash_key(right)]
    for guess in guesses {
      expect last_words(guess, "{command} {guess}\n") == "ERR token that token isn't valid\n"
    }

    expect send("owner", "{command} {right}") == "OK"
  })
}
