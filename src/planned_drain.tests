// Makes, commits and cancels plans on the real main. The cases that need a slow count are in
// test/slow_plan.py.
import tasks
import server/scenarios { power_loss, start }
import ./scenes {
  Stop, ask_each, field, last_node, owners, restart, routes, send, send_in_order, sign_in,
  track_keys, with_server,
}

with scenarios

test "a plan moves no key, holds back other steps, and stays as it was counted" {
  with_server(() => {
    sign_in("op")
    for request in ["PLAN a 0", "PLANNED", "COMMIT 1", "COMMITTED 1", "CANCEL 1"] {
      expect send("op", request) == "ERR no_fleet"
    }

    expect send("op", "INIT b=9 old=0 a=9") == "OK"
    track_keys("op")
    before = owners("client")
    held = before.count(owner => owner == "a")
    expect send("op", "PLANNED") == "OK 0"

    plan = "plan=1 node=a from=9 to=0 moved={held} kept=0 tracked=60"
    expect send("op", "PLAN a 0") == "OK {plan}"
    expect send("op", "TRACK j k l") == "OK 63"
    expect send("op", "UNTRACK key-0") == "OK 62"
    if each(true, false) { restart(each(Stop.all)) }

    expect send("op", "PLANNED") == "OK 2\n{plan}\nb {held}"
    for command in ["DRAIN", "PLAN"] {
      for step in ["b 5", "b 9", "nobody 0"] {
        expect send("op", "{command} {step}") == "ERR plan_open"
      }
    }

    expect owners("client") == before
    expect send("op", "NODES") == "OK 3\nb 9\nold 0\na 9"
    expect send("op", "STEPS") == "OK 0"
  })
}

test "a plan's number is never used twice, and a refused plan uses none" {
  with_server(() => {
    sign_in("op")
    expect send("op", "INIT a=9 b=0") == "OK"
    expect send("op", "PLAN x 0") == "ERR unknown_node"
    expect send("op", "PLAN a 9") == "ERR not_lower"
    expect send("op", "PLAN a 0") == "ERR no_live_node"
    expect send("op", "PLAN a 1") == "OK plan=1 node=a from=9 to=1 moved=0 kept=0 tracked=0"
    for number in [0, 2] { expect send("op", "CANCEL {number}") == "ERR no_plan" }
    expect send("op", "CANCEL 1") == "OK"
    expect send("client", "OWNER k") == "OK a"

    restart(each(Stop.all))
    expect send("op", "PLANNED") == "OK 0"
    expect send("op", "DRAIN a 8").starts_with("OK step=1 ")
    expect send("op", "PLAN a 7").starts_with("OK plan=2 ")
    expect send("op", "CANCEL 1") == "ERR no_plan"
  })
}

test "anyone can ask where the open plan would move a key, whether or not it's tracked" {
  with_server(() => {
    expect send("client", "ROUTE k") == "ERR no_fleet"
    sign_in("op")
    expect send("op", "INIT a=9 b=9 c=9") == "OK"
    before = owners("client")
    expect routes("client") == before

    expect send("op", "PLAN a 2").starts_with("OK plan=1 ")
    planned = routes("client")
    expect planned != before
    track_keys("op")
    restart(each(Stop.all))
    expect routes("client") == planned

    expect send("op", "CANCEL 1") == "OK"
    expect routes("client") == before

    // The same step, taken without a plan, moves those very keys.
    expect send("op", "DRAIN a 2").starts_with("OK step=1 ")
    for i, owner in owners("client") {
      expect planned[i] == if owner == before[i] { owner } else { "{before[i]} {owner}" }
    }
  })
}

test "a commit is counted afresh, and sends each key where ROUTE said" {
  with_server(() => {
    sign_in("op")
    expect send("op", "INIT a=9 b=9 c=9") == "OK"
    expect send("op", "PLAN a 3") == "OK plan=1 node=a from=9 to=3 moved=0 kept=0 tracked=0"
    planned = routes("client")
    track_keys("op")
    for number in [0, 2] { expect send("op", "COMMIT {number}") == "ERR no_plan" }

    moved = planned.count(route => route.contains(" "))
    kept = planned.count(route => route == "a")
    step = "step=1 node=a from=9 to=3 moved={moved} kept={kept} tracked=60"
    expect send("op", "COMMIT 1") == "OK {step}"
    if each(true, false) { restart(each(Stop.all)) }

    expect owners("client") == planned.map(last_node)
    expect routes("client") == owners("client")
    expect send("op", "STEPS") == "OK 1\n{step}"
    expect send("op", "PLANNED") == "OK 0"
    expect send("op", "{each("COMMIT", "CANCEL")} 1") == "ERR no_plan"
  })
}

test "a number may have leading zeros but no sign, and tabs may separate words" {
  with_server(() => {
    sign_in("op")
    expect send("op", "INIT a=009") == "OK"
    expect send("op", "PLAN a +7") == "ERR bad_weight"
    counts = "node=a from=9 to=7 moved=0 kept=0 tracked=0"
    expect send("op", "PLAN\ta\t007") == "OK plan=1 {counts}"
    expect send("op", "COMMITTED 1") == "OK 0"
    expect send("op", "COMMIT 01") == "OK step=1 {counts}"
    expect send("op", "COMMITTED 001") == "OK 1\nstep=1 {counts}"
  })
}

// ## Whole drains

fn users(first: Int, last: Int) -> List<Text> {
  List.filled_by(last - first + 1, i => "user:{first + i}")
}

fn track(first: Int, last: Int) {
  expect send("op", "TRACK {users(first, last).join(" ")}") == "OK {last}"
}

// Asks about the first 2,000 users.
fn ask_all(command: Str) -> List<Text> {
  ask_each("client", command, users(1, 1_000)) + ask_each("client", command, users(1_001, 2_000))
}

// Returns the plan's counts.
fn plan_to_halve_c() -> Text {
  before = ask_all("OWNER")
  expect send("op", "PLANNED") == "OK 0"
  expect ask_all("ROUTE") == before
  expect send("op", "PLAN c 200") == "ERR not_lower"

  reply = send("op", "PLAN c 100")
  routes = ask_each("client", "ROUTE", users(1, 1_000))
  [to_a, to_b, kept] = ["c a", "c b", "c"].map(wanted => routes.count(route => route == wanted))
    else panic("there are three counts")
  counts = "node=c from=200 to=100 moved={to_a + to_b} kept={kept} tracked=1000"
  expect reply == "OK plan=1 {counts}"
  expect send("op", "PLANNED") == "OK 3\nplan=1 {counts}\na {to_a}\nb {to_b}"

  expect ask_all("OWNER") == before
  expect send("op", "NODES") == "OK 3\na 100\nb 100\nc 200"
  expect send("op", "STEPS") == "OK 0"
  counts
}

fn commit_after_a_crash(counts: Str) {
  for request in ["DRAIN a 50", "PLAN a 50", "DRAIN nobody 0"] {
    expect send("op", request) == "ERR plan_open"
  }

  for request in ["COMMIT 2", "CANCEL 0"] { expect send("op", request) == "ERR no_plan" }
  expect send("op", "COMMIT x") == "ERR bad_arguments"

  (planned, routes) = (send("op", "PLANNED"), ask_all("ROUTE"))
  restart(:kill)
  expect send("op", "PLANNED") == planned
  expect ask_all("ROUTE") == routes

  expect send("op", "COMMIT 1") == "OK step=1 {counts}"
  expect ask_all("OWNER") == routes.map(last_node)
  expect send("op", "COMMIT 1") == "ERR no_plan"
  expect send("op", "PLANNED") == "OK 0"
}

fn try_a_budget() {
  before = ask_all("OWNER")
  within = send("op", "PLAN c MAX 100")
  expect within.starts_with("OK plan=2 node=c from=100 ") and field(within, "moved") <= 100
  expect send("op", "CANCEL 2") == "OK"

  restart(:sigterm)
  over = send("op", "PLAN c {field(within, "to") - 1}")
  expect over.starts_with("OK plan=3 ") and field(over, "moved") > 100
  expect send("op", "CANCEL 3") == "OK"
  expect ask_all("OWNER") == before
}

fn finish_with_more_keys(kept: Int) {
  expect send("op", "PLAN c MAX {kept}")
    == "OK plan=4 node=c from=100 to=0 moved={kept} kept=0 tracked=1000"
  planned = send("op", "PLANNED")
  track(1_001, 2_000)
  expect send("op", "PLANNED") == planned

  held = ask_all("OWNER").count(owner => owner == "c")
  expect held > kept
  expect send("op", "COMMIT 4") == "OK step=2 node=c from=100 to=0 moved={held} kept=0 tracked=2000"
  expect send("op", "PLAN c MAX 5") == "ERR not_lower"
  expect send("op", "DRAIN a 50").starts_with("OK step=3 ")
}

test "a node is drained by plans, with a crash, a restart and new keys on the way" {
  with_server(() => {
    sign_in("op")
    expect send("op", "INIT a=100 b=100 c=200") == "OK"
    track(1, 1_000)
    counts = plan_to_halve_c()
    commit_after_a_crash(counts)
    try_a_budget()
    finish_with_more_keys(field(counts, "kept"))
  })
}

// ## Budgets

test "a budget needs tracked keys, and room for the smallest step" {
  with_server(() => {
    sign_in("op")
    expect send("op", "INIT a=1 b=1") == "OK"
    expect send("op", "PLAN a MAX 10") == "ERR nothing_tracked"
    expect send("op", "PLAN a 0") == "OK plan=1 node=a from=1 to=0 moved=0 kept=0 tracked=0"
    expect Set.of(ask_all("ROUTE")) == Set.of(["a b", "b"])
    expect send("op", "CANCEL 1") == "OK"

    track(1, 1_000)
    expect send("op", "PLAN a MAX 10") == "ERR over_budget"
    for n in [-1, 1_000_001] { expect send("op", "PLAN a MAX {n}") == "ERR bad_arguments" }
    expect send("op", "PLAN a MAX 1000").starts_with("OK plan=2 node=a from=1 to=0 ")
  })
}

test "a plan leaves the last live node at weight 1, and only an operator can take it" {
  with_server(() => {
    sign_in("op")
    expect send("op", "INIT a=5 b=0") == "OK"
    expect send("op", "TRACK x y z") == "OK 3"
    expect send("op", "PLAN a 0") == "ERR no_live_node"
    counts = "node=a from=5 to=1 moved=0 kept=3 tracked=3"
    expect send("op", "PLAN a MAX 0") == "OK plan=1 {counts}"
    expect send("op", "PLANNED") == "OK 1\nplan=1 {counts}"

    expect send("client", "ROUTE x") == "OK a"
    for request in ["PLAN a 2", "PLANNED", "COMMIT 1", "CANCEL 1"] {
      expect send("client", request) == "ERR not_operator"
    }

    expect send("op", "COMMIT 1") == "OK step=1 {counts}"
    expect send("op", "PLAN a MAX 0") == "ERR no_live_node"
  })
}

// ## Several operators

test "of a plan and another plan or step that are sent at once, nothing gets in behind the plan" {
  with_server(() => {
    requests = ["PLAN a 5", "PLAN b 5", "DRAIN c 5"]
    for i in 0..3 { sign_in("op-{i}") }
    expect send("op-0", "INIT a=9 b=9 c=9") == "OK"
    replies = simulate(only: [], () => tasks.map_index(3, i => send("op-{i}", requests[i])))

    made = if replies[0].starts_with("OK") { 0 } else { 1 }
    expect replies[1 - made] == "ERR plan_open"
    expect send("op-0", "PLANNED") == "OK 1\n{replies[made].trim_prefix("OK ")}"
    expect field(replies[made], "plan") == 1
    if replies[2] != "ERR plan_open" { expect replies[2].starts_with("OK step=1 ") }
    expect send("op-0", "NODES").ends_with(if replies[2].starts_with("OK") { "c 5" } else { "c 9" })
  })
}

test "a step or plan that was already waiting its turn gets plan_open, ahead of any other error" {
  with_server(() => {
    sign_in("op")
    expect send("op", "INIT a=9 b=9") == "OK"

    // The others all arrive while the TRACK is being saved, and find no plan open.
    got = send_in_order(["TRACK", "PLAN a 5", "DRAIN b 5", "DRAIN nobody 0", "PLAN b 9"])
    expect got[0] == "OK 0" and got[1].starts_with("OK plan=1 ")
    expect got[2..].all(reply => reply == "ERR plan_open")
    expect send("op", "NODES") == "OK 2\na 9\nb 9"
  })
}

test "of a commit and a cancel or a second commit that are sent at once, just one works" {
  with_server(() => {
    requests = ["COMMIT 1", each("CANCEL 1", "COMMIT 1")]
    for i in 0..2 { sign_in("op-{i}") }
    expect send("op-0", "INIT a=9") == "OK"
    expect send("op-0", "PLAN a 5").starts_with("OK plan=1 ")
    replies = simulate(only: [], () => tasks.map_index(2, i => send("op-{i}", requests[i])))

    winner = if replies[0].starts_with("OK") { 0 } else { 1 }
    expect replies[1 - winner] == "ERR no_plan"
    expect send("op-0", "PLANNED") == "OK 0"
    if requests[winner] == "COMMIT 1" {
      expect replies[winner] == "OK step=1 node=a from=9 to=5 moved=0 kept=0 tracked=0"
      expect send("op-0", "NODES") == "OK 1\na 5"
    } else {
      expect replies[winner] == "OK"
      expect send("op-0", "NODES") == "OK 1\na 9"
    }
  })
}

// ## Failures

test "whatever fails during a PLAN, it's saved whole or not at all, and stays once it's been seen" {
  with_server(() => {
    sign_in("op")
    expect send("op", "INIT a=1 b=1") == "OK"
    track_keys("op")
    before = owners("op")
    key = before.find("a") else panic("a owns some keys")
    held = before.count(owner => owner == "a")
    plan = "plan=1 node=a from=1 to=0 moved={held} kept=0 tracked=60"

    (reply, seen) = simulate(
      () => tasks.all(() => send("op", "PLAN a 0"), () => send("client", "ROUTE key-{key}"))
    )

    // An operator who got no answer can send it again, and then look at PLANNED.
    sign_in("after")
    again = send("after", "PLAN a 0")
    expect again == "OK {plan}" or again == "ERR plan_open"
    if reply.starts_with("OK") { expect reply == "OK {plan}" }
    if reply.starts_with("OK") or seen == "OK a b" { expect again == "ERR plan_open" }
    if reply == "ERR try_later" { expect again == "OK {plan}" }

    power_loss()
    start([])
    sign_in("last")
    expect send("last", "PLANNED") == "OK 2\n{plan}\nb {held}"
    expect owners("last") == before
  })
}

test "whatever fails during a COMMIT or CANCEL, it's done whole or not at all, and stays once seen" {
  with_server(() => {
    request = each("COMMIT 1", "CANCEL 1")
    sign_in("op")
    expect send("op", "INIT a=1 b=1") == "OK"
    track_keys("op")
    before = owners("op")
    key = before.find("a") else panic("a owns some keys")
    counts = send("op", "PLAN a 0").trim_prefix("OK plan=1 ")
    (planned, planned_routes) = (send("op", "PLANNED"), routes("op"))
    (done, steps, after) = if request == "COMMIT 1" {
      ("OK step=1 {counts}", "OK 1\nstep=1 {counts}", planned_routes.map(last_node))
    } else {
      ("OK", "OK 0", before)
    }

    (reply, seen) =
      simulate(() => tasks.all(() => send("op", request), () => send("client", "ROUTE key-{key}")))

    sign_in("after")
    is_open = send("after", "PLANNED") == planned
    if reply.starts_with("OK") { expect reply == done }
    if reply.starts_with("OK") or seen is "OK a" | "OK b" { expect not is_open }
    if reply == "ERR try_later" { expect is_open }
    if is_open {
      expect send("after", "STEPS") == "OK 0" and routes("after") == planned_routes
    }

    expect send("after", request) == if is_open { done } else { "ERR no_plan" }

    power_loss()
    start([])
    sign_in("last")
    expect send("last", "PLANNED") == "OK 0"
    expect send("last", "STEPS") == steps and send("last", "COMMITTED 1") == steps
    expect routes("last") == after
  })
}
