// An operator gets no reply to a COMMIT, and finds out what happened as README.md says.
import server/scenarios { close, write_bytes }
import ./scenes { send, sign_in, with_server }

with scenarios

fn plan_to_halve_a() {
  for connection in ["op", "other"] { sign_in(connection) }
  expect send("op", "INIT a=100 b=100 c=100") == "OK"
  expect send("op", "TRACK {List.filled_by(1_000, i => "{i}").join(" ")}") == "OK 1000"
  expect send("op", "PLAN a 50").starts_with("OK plan=1 ")
}

// The nodes' present names, by their places in NODES.
fn names() -> List<Text> {
  send("op", "NODES").lines()[1..].map(row => Text(row.cut(' ').0))
}

// This is README.md's check.
fn check_says_committed() -> Bool {
  expect send("op", "COMMIT 1") == "ERR no_plan"
  send("op", "STEPS").contains(" node={names()[0]} from=100 to=50 ")
}

test "a plan that was cancelled isn't taken for a later step that looks the same" {
  with_server(() => {
    plan_to_halve_a()
    for request in ["CANCEL 1", "DRAIN b 0", "DRAIN a 50"] {
      expect send("other", request).starts_with("OK")
    }

    expect not check_says_committed()
  })
}

test "a plan that was committed is still known to be once its node has been renamed" {
  with_server(() => {
    plan_to_halve_a()
    sign_in("lost")
    _ = write_bytes("lost", "COMMIT 1\n", 1s)
    close("lost")
    expect send("other", "RENAME a x") == "OK"
    expect check_says_committed()
  })
}
