// An operator gets no reply to a COMMIT, and finds out what happened as README.md says.
import server/scenarios { close, write_bytes }
import ./scenes { Stop, field, last_node, owners, restart, routes, send, sign_in, with_server }

with scenarios

fn plan_to_halve_a() {
  for connection in ["op", "other"] { sign_in(connection) }
  expect send("op", "INIT a=100 b=100 c=100") == "OK"
  expect send("op", "TRACK {List.filled_by(1_000, i => "{i}").join(" ")}") == "OK 1000"
  expect send("op", "PLAN a 50").starts_with("OK plan=1 ")
}

// The nodes' present names, by their places in NODES.
fn names() -> List<Text> {
  send("op", "NODES").lines()[1..].map(row => Text(row.cut(' ').0))
}

// This is README.md's check.
fn check_says_committed() -> Bool {
  expect send("op", "COMMIT 1") == "ERR no_plan"
  send("op", "COMMITTED 1").starts_with("OK 1\n")
}

test "a plan that was cancelled isn't taken for a later step that looks the same" {
  with_server(() => {
    plan_to_halve_a()
    for request in ["CANCEL 1", "DRAIN b 0", "DRAIN a 50"] {
      expect send("other", request).starts_with("OK")
    }

    expect not check_says_committed()
  })
}

test "a plan that was committed is still known to be once its node has been renamed" {
  with_server(() => {
    plan_to_halve_a()
    sign_in("lost")
    _ = write_bytes("lost", "COMMIT 1\n", 1s)
    close("lost")
    expect send("other", "RENAME a x") == "OK"
    expect check_says_committed()
    expect send("op", "COMMITTED 1").starts_with("OK 1\nstep=1 node=x from=100 to=50 ")
  })
}

type Place = Int where 0 <= it <= 2
type Action = halve(Place) | halve_by_plan(Place) | swap_names(Place) | restart(Stop)
type Actions = List<Action> where it.size <= 5

// The other operator may be refused, as when a node is already at that weight.
fn take_action(action: Action) {
  match action {
    :halve(place) => _ = send("op", "DRAIN {names()[place]} 50")
    :halve_by_plan(place) => {
      plan = send("op", "PLAN {names()[place]} 50")
      if plan.starts_with("OK") { _ = send("op", "COMMIT {field(plan, "plan")}") }
    }
    :swap_names(place) => {
      (first, other) = (names()[0], names()[place])
      _ = send("op", "RENAME {first} t\nRENAME {other} {first}\nRENAME t {other}")
    }
    :restart(stop) => restart(stop)
  }
}

fn places_of(nodes: [Text]) -> List<Int?> {
  all = names()
  nodes.map(node => all.find(node))
}

test "whatever other operators do, the check says that the keys moved as ROUTE said only if they did" (
  is_committed: Bool,
  actions: Actions,
) {
  with_server(() => {
    plan_to_halve_a()
    routed = places_of(routes("client").map(last_node))
    expect send("other", if is_committed { "COMMIT 1" } else { "CANCEL 1" }).starts_with("OK")
    var have_moved = places_of(owners("client")) == routed
    for action in actions {
      take_action(action)
      if places_of(owners("client")) == routed { have_moved = true }
    }

    expect if check_says_committed() { have_moved } else { not is_committed }
  })
}
