// The topics and the facts that staff define.
import server/scenarios { power_loss, start }
import ./helpers { send, sign_in_staff, with_server }

with scenarios

test "topics survive a power failure" {
  with_server(() => {
    for topic in ["physics", "art", "physics"] { expect send("office", "TOPIC {topic}") == "OK" }
    power_loss()
    start([])
    sign_in_staff("after")
    expect send("after", "TOPICS") == "OK 2\nart\nphysics"
  })
}

test "no topic can be named `all`" {
  with_server(() => {
    expect send("office", "TOPIC all") == "ERR invalid 'all' can't be a topic's name"
  })
}

test "a fact's question can be reworded, but its kind is fixed" {
  with_server(() => {
    expect send("office", "DEFINE post choice:postdoc,lecturer Post?") == "OK"
    expect send("office", "DEFINE degree date When did you graduate?") == "OK"
    expect send("office", "DEFINE post choice:postdoc,lecturer What is your post?") == "OK"
    expect send("office", "DEFINE post choice:lecturer,postdoc Post?")
      == "ERR exists post is already a choice:postdoc,lecturer"
    expect send("office", "DEFINE years number How many?")
      == "ERR invalid 'years' can't be a fact's name"
    expect send("office", "DEFINE papers number")
      == "ERR invalid expected a question of 1 to 500 bytes"
    expect send("office", "FACTS") == """
      OK 2
      degree date When did you graduate?
      post choice:postdoc,lecturer What is your post?
      """
  })
}

test "a fact can have 300 choices, and no more" {
  with_server(() => {
    choices = List.filled_by(300, i => "c{i}").join(",")
    expect send("office", "DEFINE most choice:{choices} Which?") == "OK"
    expect send("office", "DEFINE more choice:{choices},extra Which?")
      == "ERR invalid a fact has 2 to 300 choices"
  })
}
