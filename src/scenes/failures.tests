// Writes that go wrong. A "whatever fails" test runs many times, with a crash, a power loss or a
// disk fault at each step.
import server/scenarios { power_loss, set_disk_fault, start, wait, write_bytes }
import ./helpers { join, publish, send, sign_in_staff, subscribe, with_office, with_server }

with scenarios

// Whether the reply to a write told the truth. After no reply, or `ERR unsure`, either is allowed.
fn is_honest(reply: Str, was_saved: Bool) -> Bool {
  if reply == "OK" { return was_saved }
  if reply.starts_with("ERR") and not reply.starts_with("ERR unsure") { return not was_saved }
  true
}

// A shutdown may add its goodbye to a reply.
fn without_goodbye(heard: Str) -> Text { heard.trim_suffix("BYE shutdown").trim_end() }

// A write that got no answer may still be on its way to a slow disk.
fn wait_if_unsure(reply: Str) {
  if reply.is_empty() or reply.starts_with("ERR unsure") { wait(1m) }
}

fn check_subscriber_after(try_to_publish: fn() -> Text) {
  with_server(() => {
    token = subscribe("ann", [])
    reply = without_goodbye(try_to_publish())
    wait_if_unsure(reply)

    sign_in_staff("after")
    was_saved = send("after", "CALLS") != "OK 0"
    expect is_honest(reply, was_saved)

    notice = if was_saved { "ELIGIBLE a 2030-10-14 Grant\n" } else { "" }
    heard = write_bytes("ann", "", 1s)
    if heard.bytes().contains("ELIGIBLE") or not heard.is_closed() {
      expect heard.bytes().utf8_lossy().trim_suffix("BYE shutdown\n") == notice
    }

    expect send("again", "LOGIN {token}\nSUBSCRIBE\nPING") == "OK\nOK\n{notice}OK"
  })
}

test "whatever fails, a confirmed call is kept and a refused one isn't" {
  with_server(() => {
    reply = without_goodbye(simulate(() => publish("a", "anyone")))

    sign_in_staff("after")
    listing = send("after", "CALLS")
    was_saved = listing == "OK 1\na 2030-10-14 all Grant"
    expect was_saved or listing == "OK 0"
    expect is_honest(reply, was_saved)
  })
}

test "whatever fails, a token that's been given out works" {
  with_server(() => {
    reply = without_goodbye(simulate(() => send("ann", "JOIN")))
    if reply.strip_prefix("OK ") is some(token) { expect send("after", "LOGIN {token}") == "OK" }
  })
}

test "whatever fails, a confirmed answer is kept and a refused one isn't" {
  with_office(() => {
    token = join("ann")
    expect send("ann", "SET papers 2") == "OK"
    reply = without_goodbye(simulate(() => send("ann", "SET papers 3")))

    profile = send("after", "LOGIN {token}\nPROFILE")
    was_saved = profile.ends_with("3")
    expect profile == "OK\nOK 2\nINTERESTS all\nSET papers {if was_saved { 3 } else { 2 }}"
    expect is_honest(reply, was_saved)
  })
}

test "whatever fails, someone who's told that they've left has left" {
  with_server(() => {
    token = join("ann")
    reply = without_goodbye(simulate(() => send("ann", "LEAVE")))
    expect is_honest(reply, was_saved: send("after", "LOGIN {token}").starts_with("ERR token"))
  })
}

test "whatever fails, a subscriber gets a call that was saved, and never one that wasn't" {
  check_subscriber_after(() => simulate(() => publish("a", "anyone")))
}

test "a call that's saved after its connection was reset still reaches a subscriber" {
  check_subscriber_after(
    () => simulate(
      replay: "random_fault(step, 1), random_fault(step, 2), random_fault(step, 7), order(4078161472), dice(214234)",
      () => publish("a", "anyone"),
    )
  )
}

test "whatever fails, a confirmed extension is kept, and it's safe to ask again" {
  with_server(() => {
    expect publish("a", "anyone") == "OK"
    reply = without_goodbye(simulate(() => send("office", "EXTEND a 2030-11-01")))
    wait_if_unsure(reply)

    sign_in_staff("after")
    extended = "OK 1\na 2030-11-01 all Grant"
    listing = send("after", "CALLS")
    expect listing == extended or listing == "OK 1\na 2030-10-14 all Grant"
    expect is_honest(reply, was_saved: listing == extended)

    expect send("after", "EXTEND a 2030-11-01") == "OK"
    power_loss()
    start([])
    sign_in_staff("last")
    expect send("last", "CALLS") == extended
  })
}

test "a repeated extension isn't confirmed until the first is on disk" {
  with_server(() => {
    expect publish("a", "anyone") == "OK"
    sign_in_staff("annex")
    set_disk_fault(:slow(2s))
    _ = write_bytes("office", "EXTEND a 2030-11-01\n", 100ms)
    expect send("annex", "EXTEND a 2030-11-01") == "OK"

    power_loss()
    set_disk_fault(:ok)
    start([])
    sign_in_staff("after")
    expect send("after", "CALLS") == "OK 1\na 2030-11-01 all Grant"
  })
}
