// Renames nodes on the real main.
import tasks
import server/scenarios { power_loss, start }
import ./scenes {
  Stop, owners, restart, routes, send, send_in_order, sign_in, track_keys, with_server,
}

with scenarios

fn expect_replies(exchanges: [(Str, Str)]) {
  for (request, reply) in exchanges { expect send("op", request) == reply }
}

test "a node is known only by its new name, even in earlier steps and after a restart" {
  with_server(() => {
    sign_in("op")
    first_nodes = "OK 3\n10.0.1.7:11211 100\n10.0.0.8:11211 200\nspare 0"
    expect_replies([
      ("RENAME a b", "ERR no_fleet"),
      ("INIT 10.0.0.7:11211=100 10.0.0.8:11211=200 spare=0", "OK"),
      ("RENAME 10.0.0.7:11211 10.0.1.7:11211", "OK"),
      ("NODES", first_nodes),
      ("STEPS", "OK 0"),
    ])

    expect_replies([
      ("RENAME 10.0.0.7:11211 10.0.1.7:11211", "ERR unknown_node"),
      ("RENAME nobody spare", "ERR unknown_node"),
      ("RENAME 10.0.0.8:11211 spare", "ERR duplicate_node"),
      ("RENAME spare a/b", "ERR bad_name"),
      ("RENAME spare {"n".repeat(65)}", "ERR bad_name"),
      ("RENAME spare", "ERR bad_arguments"),
      ("RENAME spare x y", "ERR bad_arguments"),
      ("RENAME spare spare", "OK"),
    ])
    expect send("client", "RENAME spare x") == "ERR not_operator"
    expect send("op", "NODES") == first_nodes

    counts = "from=100 to=60 moved=0 kept=0 tracked=0"
    steps = "OK 1\nstep=1 node=10.0.2.7:11211 {counts}"
    expect_replies([
      ("DRAIN 10.0.0.7:11211 60", "ERR unknown_node"),
      ("DRAIN 10.0.1.7:11211 60", "OK step=1 node=10.0.1.7:11211 {counts}"),
      ("RENAME 10.0.1.7:11211 10.0.2.7:11211", "OK"),
      ("STEPS", steps),
      ("RENAME spare 10.0.1.7:11211", "OK"),
    ])

    restart(:kill)
    nodes = "OK 3\n10.0.2.7:11211 60\n10.0.0.8:11211 200\n10.0.1.7:11211 0"
    expect_replies([
      ("NODES", nodes),
      ("STEPS", steps),
      ("DRAIN 10.0.1.7:11211 0", "ERR not_lower"),
    ])

    restart(:sigterm)
    expect_replies([("NODES", nodes), ("STEPS", steps)])
  })
}

test "clients and plans use the new name, and a node can have its first name back" {
  with_server(() => {
    sign_in("op")
    expect_replies([
      ("INIT a=5", "OK"),
      ("TRACK x y z", "OK 3"),
      ("RENAME a c", "OK"),
      ("OWNER x", "OK c"),
      ("ROUTE x", "OK c"),
      ("PLAN a MAX 0", "ERR unknown_node"),
      ("PLAN c MAX 0", "OK plan=1 node=c from=5 to=1 moved=0 kept=3 tracked=3"),
      ("COMMIT 1", "OK step=1 node=c from=5 to=1 moved=0 kept=3 tracked=3"),
      ("RENAME c a", "OK"),
      ("OWNER x", "OK a"),
    ])
  })
}

test "a name that's handed on brings no keys with it" {
  with_server(() => {
    sign_in("op")
    expect send("op", "INIT a=9 b=9") == "OK"
    track_keys("op")
    before = owners("client")
    expect_replies([("RENAME a c", "OK"), ("RENAME b a", "OK")])
    if each(true, false) { restart(each(Stop.all)) }
    expect owners("client") == before.map(owner => Text(if owner == "a" { "c" } else { "a" }))

    held = before.count(owner => owner == "b")
    plan = "plan=1 node=a from=9 to=0 moved={held} kept=0 tracked=60"
    expect_replies([("PLAN a 0", "OK {plan}"), ("PLANNED", "OK 2\n{plan}\nc {held}")])
    expect routes("client") == before.map(owner => Text(if owner == "a" { "c" } else { "a c" }))
  })
}

test "an open plan holds back just the renames that would change ROUTE's answers" {
  with_server(() => {
    sign_in("op")
    expect send("op", "INIT a=9 b=9 spare=0") == "OK"
    track_keys("op")
    expect send("op", "PLAN a 0").starts_with("OK plan=1 ")
    (planned, planned_routes) = (send("op", "PLANNED"), routes("client"))
    expect_replies([
      ("RENAME a c", "ERR plan_open"),
      ("RENAME b c", "ERR plan_open"),
      ("RENAME nobody nobody", "ERR unknown_node"),
      ("RENAME a b", "ERR duplicate_node"),
      ("RENAME a a", "OK"),
      ("RENAME spare idle", "OK"),
    ])

    restart(each(Stop.all))
    expect_replies([("PLANNED", planned), ("NODES", "OK 3\na 9\nb 9\nidle 0")])
    expect routes("client") == planned_routes

    expect send("op", "{each("COMMIT", "CANCEL")} 1").starts_with("OK")
    expect send("op", "RENAME b c") == "OK"
  })
}

// ## Several operators

test "a step that's waiting its turn drains the node that had the name when it came" {
  with_server(() => {
    sign_in("op")
    expect send("op", "INIT a=9 b=9") == "OK"
    counts = "moved=0 kept=0 tracked=0"
    expect send_in_order(["DRAIN a 8", "DRAIN a 7", "RENAME a c", "RENAME b a", "DRAIN a 6"]) == [
      "OK step=1 node=a from=9 to=8 {counts}",
      "OK step=2 node=a from=8 to=7 {counts}",
      "OK",
      "OK",
      "OK step=3 node=a from=9 to=6 {counts}",
    ]
    expect send("op", "NODES") == "OK 2\nc 7\na 6"
  })
}

test "a rename is refused behind a plan, and goes ahead behind a commit" {
  with_server(() => {
    sign_in("op")
    expect send("op", "INIT a=9") == "OK"
    counts = "node=a from=9 to=5 moved=0 kept=0 tracked=0"
    expect send_in_order(["TRACK", "PLAN a 5", "RENAME a b"])
      == ["OK 0", "OK plan=1 {counts}", "ERR plan_open"]
    expect send_in_order(["COMMIT 1", "RENAME a b"]) == ["OK step=1 {counts}", "OK"]
  })
}

test "of two renames that are sent at once, just one gets the node or the name" {
  with_server(() => {
    (second, refusal, its_nodes) = each(
      ("RENAME b c", "ERR duplicate_node", "OK 2\na 1\nc 2"),
      ("RENAME a d", "ERR unknown_node", "OK 2\nd 1\nb 2"),
    )
    requests = ["RENAME a c", second]
    for i in 0..2 { sign_in("op-{i}") }
    expect send("op-0", "INIT a=1 b=2") == "OK"
    replies = simulate(only: [], () => tasks.map_index(2, i => send("op-{i}", requests[i])))

    expect replies.sorted() == [refusal, "OK"]
    expect send("op-0", "NODES") == if replies[0] == "OK" { "OK 2\nc 1\nb 2" } else { its_nodes }
  })
}

// ## Failures

test "whatever fails during a RENAME, it's done whole or not at all, and stays once it's been seen" {
  with_server(() => {
    sign_in("op")
    expect send("op", "INIT a=2 b=1") == "OK"
    counts = "from=2 to=1 moved=0 kept=0 tracked=0"
    expect send("op", "DRAIN a 1") == "OK step=1 node=a {counts}"
    before = owners("op")
    key = before.find("a") else panic("a owns some keys")

    (reply, seen) = simulate(
      () => tasks.all(() => send("op", "RENAME a c"), () => send("client", "OWNER key-{key}"))
    )

    // An operator who got no answer can find out as README.md says.
    sign_in("after")
    has_old_name = send("after", "RENAME a a")
    name = if has_old_name == "OK" { "a" } else { "c" }
    expect has_old_name is "OK" | "ERR unknown_node"
    expect send("after", "NODES") == "OK 2\n{name} 1\nb 1"
    if reply == "OK" or seen == "OK c" { expect name == "c" }
    if reply == "ERR try_later" { expect name == "a" }

    power_loss()
    start([])
    sign_in("last")
    expect send("last", "STEPS") == "OK 1\nstep=1 node={name} {counts}"
    expect owners("last") == before.map(owner => Text(if owner == "a" { name } else { "b" }))
  })
}
