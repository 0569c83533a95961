// Filling in a profile, and leaving.
import tasks
import server/scenarios { power_loss, start }
import ./helpers {
  for_breaks, join, last_words, publish_fellowship, send, send_all, staff_token, subscribe,
  with_office,
}

with scenarios

test "a profile can be filled in bit by bit, and survives a power failure" {
  with_office(() => {
    token = join("ann")
    expect send("ann", "PROFILE") == "OK 1\nINTERESTS all"
    send_all("ann", [
      "INTERESTS biology,art",
      "SET job lecturer",
      "SET papers 3",
      "SET degree 2019-06-30",
      "SET breaks 2021-01-01..2021-06-30,2021-03-01..2021-09-30",
      "FORGET papers",
    ])

    power_loss()
    start([])
    expect send("later", "LOGIN {token}") == "OK"
    expect send("later", "PROFILE") == """
      OK 4
      INTERESTS biology,art
      SET degree 2019-06-30
      SET job lecturer
      SET breaks 2021-01-01..2021-06-30,2021-03-01..2021-09-30
      """

    send_all("later", ["INTERESTS all", "FORGET degree", "FORGET job", "SET breaks none"])
    expect send("later", "PROFILE") == "OK 2\nINTERESTS all\nSET breaks none"
  })
}

test "a slip in a profile is refused, and changes nothing" {
  with_office(() => {
    _ = join("ann")
    expect send("ann", "INTERESTS art,biolgy") == "ERR unknown there's no topic named 'biolgy'"
    expect send("ann", "INTERESTS art,art") == "ERR invalid 'art' is listed twice"
    expect send("ann", "SET phd 2019-06-30") == "ERR unknown there's no fact named 'phd'"
    expect send("ann", "FORGET phd") == "ERR unknown there's no fact named 'phd'"
    expect send("ann", "SET job dean") == "ERR invalid expected one of postdoc,lecturer,other"
    expect send("ann", "SET breaks 2021-01-02..2021-01-01")
      == "ERR invalid a break can't end before it begins"
    expect send("ann", "SET breaks 2021-01-01..")
      == "ERR invalid expected a real date, as YYYY-MM-DD"
    expect send("ann", "SET breaks {"2021-01-01..2021-01-01,".repeat(100)}2022-01-01..2022-01-01")
      == "ERR invalid there can be 100 breaks at most"
    expect send("ann", "PROFILE") == "OK 1\nINTERESTS all"
  })
}

test "a profile is its owner's alone, and a researcher isn't staff" {
  with_office(() => {
    token = join("ann")
    _ = join("bob")
    expect send("ann", "SET clinical yes") == "OK"
    expect send("bob", "PROFILE") == "OK 1\nINTERESTS all"
    for connection in ["office", "guest"] {
      for request in ["PROFILE", "DEDUCTED a", "SET clinical no", "LEAVE"] {
        expect send(connection, request) == "ERR denied only a researcher may do that"
      }
    }

    expect send("ann", "TOPIC law") == "ERR denied only staff may do that"
    expect send("ann", "JOIN") == "ERR denied this connection has already signed in"
    expect last_words("a", "STAFF {token}\n") == "ERR token that token isn't valid\n"
    expect last_words("b", "LOGIN {staff_token}\n") == "ERR token that token isn't valid\n"
  })
}

test "after a researcher leaves, their token stops working everywhere" {
  with_office(() => {
    token = join("desk")
    expect send("laptop", "LOGIN {token}") == "OK"
    expect send("desk", "LEAVE") == "OK"
    expect last_words("laptop", "FACTS\n") == "ERR token that token isn't valid\n"
    expect last_words("phone", "LOGIN {token}\n") == "ERR token that token isn't valid\n"
  })
}

test "answers that are given at once on two connections are both kept" {
  with_office(() => {
    token = join("desk")
    expect send("laptop", "LOGIN {token}") == "OK"
    simulate(only: [], () => {
      _ = tasks.all(() => send("desk", "SET papers 3"), () => send("laptop", "SET clinical no"))
    })

    expect send("desk", "PROFILE") == "OK 3\nINTERESTS all\nSET clinical no\nSET papers 3"
  })
}

test "breaks that are forgotten are unknown again, and not none" {
  with_office(() => {
    _ = subscribe("ann", ["SET clinical yes", "SET doctorate 2018-01-01", "SET breaks none"])
    expect send("office", publish_fellowship) == "OK"
    expect send("ann", "FORGET breaks")
      == "OK\nUNCERTAIN fellowship 2030-10-14 1 Fellowship\nASK fellowship {for_breaks}"
  })
}

test "an answer that's given while leaving doesn't bring the profile back" {
  with_office(() => {
    token = join("desk")
    expect send("laptop", "LOGIN {token}") == "OK"
    (left, answered) = simulate(only: [], () => {
      tasks.all(() => send("desk", "LEAVE"), () => send("laptop", "SET clinical no"))
    })

    expect left == "OK"
    expect answered == "OK" or answered == "ERR token that token isn't valid"
    expect send("phone", "LOGIN {token}") == "ERR token that token isn't valid"
  })
}
