// Choices that a call treats alike, which count as one case.
import server/scenarios { kill, start }
import ./helpers {
  asks_only, for_kinds, offers_a, publish, receive, send, send_all, seven, subscribe, with_office,
  with_server,
}

with scenarios

test "a call for EU members works though they're scattered among the countries" {
  countries = List.filled_by(193, i => "c{i + 1}").join(",")
  members = List.filled_by(27, i => "c{7 * (i + 1)}").join(", ")
  in_eu = "(nationality in ({members}) or residence in ({members}))"
  cases: List<(List<Str>, Text)> = [
    (["SET nationality c7", "SET papers 3"], offers_a),
    (["SET papers 5"], offers_a),
    (["SET nationality c1", "SET papers 3"], asks_only("residence choice:{countries} Where?")),
    (["SET papers 2"], ""),
    (["SET nationality c1", "SET residence c2", "SET papers 4"], ""),
  ]

  with_office(() => {
    for fact in ["nationality", "residence"] {
      expect send("office", "DEFINE {fact} choice:{countries} Where?") == "OK"
    }

    tokens = List.filled_by(cases.size, i => subscribe("before{i}", cases[i].0))
    expect publish("a", "({in_eu} and papers >= 3) or (not {in_eu} and papers >= 5)") == "OK"
    for i, (_, notice) in cases { expect receive("before{i}") == notice }

    kill()
    start([])
    for i, (_, notice) in cases {
      expect send("after{i}", "LOGIN {tokens[i]}\nSUBSCRIBE") == "OK\nOK\n{notice}".trim_end()
    }
  })
}

test "a choice can decide whether the kinds of breaks matter" {
  with_office(() => {
    conditions = "(post in (a, c) and {seven}) or (post in (b, d) and years since doctorate <= 7)"
    send_all("office", [
      "DEFINE post choice:a,b,c,d,e Post?",
      "PUBLISH a 2030-10-14 all A | {conditions}; deduct parental",
    ])

    _ = subscribe(
      "ann",
      ["SET doctorate 2023-09-04", "SET breaks 2025-03-01..2025-04-09"],
      hears: "UNCERTAIN a 2030-10-14 2 A\nASK a post choice:a,b,c,d,e Post?\nASK a {for_kinds}",
    )
    expect send("ann", "SET post c") == "OK\nUNCERTAIN a 2030-10-14 1 A\nASK a {for_kinds}"
    expect send("ann", "SET breaks 2025-03-01..2025-04-09:parental")
      == "OK\nELIGIBLE a 2030-10-14 A"
    expect send("ann", "SET post d") == "OK\nDROP a ineligible"
  })
}

test "scattered choices can make 1,024 cases, and no more" {
  with_server(() => {
    for i in 0..11 {
      expect send("office", "DEFINE f{i} choice:a,b,c,d Which?") == "OK"
    }

    parts = List.filled_by(11, i => "(f{i} in (a, c) or not f{i} in (b, d))")
    expect publish("ten", parts[..10].join(" and ")) == "OK"
    expect publish("eleven", parts.join(" and "))
      == "ERR invalid the facts that are tested twice make over 1024 cases"
  })
}
