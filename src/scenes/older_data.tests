// Data that an earlier build saved. older_data/ has its files, without their padding.
import server/scenarios
import ./helpers { send, seven, with_server }

with scenarios

const snapshot: [u8] = embed "older_data/state.0"
const journal: [u8] = embed "older_data/state.1"
const journal_end: [u8] = embed "older_data/state.end"

// This opens the one profile in that data.
const token = "822412b55d072c25f79fd2649dac313e"

// The call was published for 2030-10-10, and then extended.
test "a call and a profile that an earlier build saved give the same answers" {
  files = [("data/state.0", snapshot), ("data/state.1", journal), ("data/state.end", journal_end)]
  with_server(files, () => {
    expect send("ann", "LOGIN {token}\nSUBSCRIBE") == "OK\nOK\nELIGIBLE a 2030-10-14 A"
    expect send("ann", "DEDUCTED a") == "OK 1\ndoctorate 146 146"
    expect send("ann", "PROFILE") == """
      OK 4
      INTERESTS all
      SET doctorate 2023-09-04
      SET post c
      SET breaks 2025-01-01..2025-12-31:caring:40%
      """

    conditions = "post in (a, c) and {seven}; deduct caring pro rata up to 730 days"
    expect send("ann", "SHOW a") == "OK 1\na 2030-10-14 art A | {conditions}"
  })
}
