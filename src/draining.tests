// Drains nodes on the real main. The cases that need a slow count are in test/slow_step.py.
import tasks
import server/scenarios { power_loss, set_disk_fault, start, wait, write_bytes }
import ./scenes { field, owners, send, sign_in, track_keys, with_server }

with scenarios

test "a drained node gives up its keys, and no other key moves" {
  with_server(() => {
    sign_in("op")
    expect send("op", "DRAIN a 0") == "ERR no_fleet"
    expect send("op", "INIT a=9 b=9 c=9") == "OK"
    before = owners("client")
    expect before.has("a")

    track_keys("op")
    expect send("op", "DRAIN a 0")
      == "OK step=1 node=a from=9 to=0 moved={before.count(owner => owner == "a")} kept=0 tracked=60"
    for i, owner in owners("client") {
      expect owner != "a" and (owner == before[i] or before[i] == "a")
    }
  })
}

test "a client that asks about one key over and over is told as soon as it moves" {
  with_server(() => {
    sign_in("op")
    expect send("op", "INIT a=1 b=1") == "OK"
    first = send("client", "OWNER k").trim_prefix("OK ")
    expect send("client", "OWNER k") == "OK {first}"
    expect send("op", "DRAIN {first} 0").starts_with("OK step=1 ")
    expect send("client", "OWNER k") == if first == "a" { "OK b" } else { "OK a" }
  })
}

test "when two operators drain the last two nodes at once, one node stays live" {
  with_server(() => {
    for i in 0..2 { sign_in("op-{i}") }
    expect send("op-0", "INIT n0=1 n1=1") == "OK"
    replies = simulate(only: [], () => tasks.map_index(2, i => send("op-{i}", "DRAIN n{i} 0")))
    drained = if replies[0].starts_with("OK") { 0 } else { 1 }
    expect replies[drained] == "OK step=1 node=n{drained} from=1 to=0 moved=0 kept=0 tracked=0"
    expect replies[1 - drained] == "ERR no_live_node"
    expect send("client", "OWNER k") == "OK n{1 - drained}"
  })
}

test "when two operators drain one node at once, each key that moves is counted once" {
  with_server(() => {
    for i in 0..2 { sign_in("op-{i}") }
    expect send("op-0", "INIT a=90 b=10") == "OK"
    track_keys("op-0")
    held = owners("client").count(owner => owner == "a")

    replies =
      simulate(only: [], () => tasks.map_index(2, i => send("op-{i}", "DRAIN a {10 - 10 * i}")))
    if replies[0] == "ERR not_lower" {
      expect replies[1] == "OK step=1 node=a from=90 to=0 moved={held} kept=0 tracked=60"
    } else {
      kept = field(replies[0], "kept")
      expect replies == [
        "OK step=1 node=a from=90 to=10 moved={held - kept} kept={kept} tracked=60",
        "OK step=2 node=a from=10 to=0 moved={kept} kept=0 tracked=60",
      ]
    }
  })
}

test "steps are listed in order, 100 at a time" {
  with_server(() => {
    sign_in("op")
    expect send("op", "STEPS") == "ERR no_fleet"
    expect send("op", "INIT a=200") == "OK"
    expect send("op", "STEPS") == "OK 0"
    steps = List.filled_by(101, i => Text(send("op", "DRAIN a {199 - i}").trim_prefix("OK ")))

    expect send("op", "STEPS") == "OK 100\n{steps[..100].join("\n")}"
    expect send("op", "STEPS 100")
      == "OK 1\nstep=101 node=a from=100 to=99 moved=0 kept=0 tracked=0"
    for after in [101, 999] { expect send("op", "STEPS {after}") == "OK 0" }
  })
}

test "whatever fails during a step, it's taken whole or not at all, and stays once it's been seen" {
  with_server(() => {
    sign_in("op")
    expect send("op", "INIT a=1 b=1") == "OK"
    track_keys("op")
    before = owners("op")
    key = before.find("a") else panic("a owns some keys")
    step = "step=1 node=a from=1 to=0 moved={before.count(owner => owner == "a")} kept=0 tracked=60"

    (reply, seen) = simulate(
      () => tasks.all(() => send("op", "DRAIN a 0"), () => send("client", "OWNER key-{key}"))
    )

    // An operator who got no answer can find out from STEPS.
    sign_in("after")
    steps = send("after", "STEPS")
    if reply.starts_with("OK") { expect reply == "OK {step}" }
    if reply.starts_with("OK") or seen == "OK b" { expect steps != "OK 0" }
    if reply == "ERR try_later" { expect steps == "OK 0" }
    if steps == "OK 0" {
      expect owners("after") == before
      expect send("after", "DRAIN a 0") == "OK {step}"
    }

    power_loss()
    start([])
    sign_in("last")
    expect send("last", "STEPS") == "OK 1\n{step}"
    expect owners("last").all(owner => owner == "b")
  })
}

test "a step's reply isn't held back until the next step is done" {
  with_server(() => {
    sign_in("op")
    expect send("op", "INIT a=9") == "OK"
    set_disk_fault(:slow(1s))
    expect send("op", "DRAIN a 8\nDRAIN a 7")
      == "OK step=1 node=a from=9 to=8 moved=0 kept=0 tracked=0"
  })
}

test "a step that can't be saved moves no key, and clients are still answered" {
  with_server(() => {
    sign_in("op")
    expect send("op", "INIT a=1 b=1") == "OK"
    before = owners("client")

    set_disk_fault(:full)
    expect send("op", "DRAIN a 0") == "ERR try_later"
    expect owners("client") == before

    set_disk_fault(:ok)
    wait(10s)
    expect send("op", "DRAIN a 0").starts_with("OK step=1 ")
  })
}

test "a step whose sync fails has an unknown outcome, and sending it again takes it just once" {
  with_server(() => {
    sign_in("op")
    expect send("op", "INIT a=9") == "OK"
    set_disk_fault(:error)
    expect write_bytes("op", "DRAIN a 8\n", 2m).bytes() == "ERR outcome_unknown\n"

    set_disk_fault(:ok)
    wait(1m)
    expect send("op", "DRAIN a 8") == "ERR not_lower"
    expect send("op", "STEPS") == "OK 1\nstep=1 node=a from=9 to=8 moved=0 kept=0 tracked=0"
  })
}
