// Guests, lines that aren't requests, and shutting down.
import server/scenarios { checkpoint, send_sigterm }
import ./helpers { last_words, send, with_server }

with scenarios

test "a guest can't read or write, and a wrong token closes the connection" {
  with_server(() => {
    expect send("guest", "PING") == "OK"
    expect send("guest", "TOPICS") == "ERR denied sign in first"
    expect send("guest", "TOPIC biology") == "ERR denied only staff may do that"
    expect last_words("guest", "STAFF guess\nPING\n") == "ERR token that token isn't valid\n"
    expect send("office", "TOPICS") == "OK 0"
  })
}

test "a line that isn't a command closes the connection, and a bad argument doesn't" {
  with_server(() => {
    expect send("office", "\r\n  ping \r") == "OK"
    expect send("office", "TOPIC") == "ERR invalid expected a topic"
    expect send("office", "TOPIC a b") == "ERR invalid there are too many arguments"
    expect send("office", "TOPIC Art")
      == "ERR invalid a name is 1 to 40 of a-z, 0-9, - and _, not 'Art'"
    expect last_words("a", "HELLO\nPING\n") == "ERR command there's no such command\n"
    expect last_words("b", "TOPIC a\rb\n") == "ERR command a line can't have control characters\n"
    expect last_words("c", [255, '\n']) == "ERR command a line has to be UTF-8\n"
    expect last_words("d", "TOPIC {"a".repeat(8_192)}\n") == "BYE too-long\n"
  })
}

test "a shutdown doesn't wait for an idle client" {
  with_server(() => {
    since = checkpoint()
    send_sigterm()
    expect since.exit_codes() == [0]
    expect checkpoint().at - since.at < 1000
    expect last_words("office", "") == "BYE shutdown\n"
  })
}
