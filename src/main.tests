// These tests run the real main on a simulated network, disk and clock.
import tasks
import server/scenarios {
  checkpoint, power_loss, send_sigterm, set_disk_fault, start, wait, write_bytes,
}
import ./scenes { Stop, field, owners, restart, send, sign_in, token, track_keys, with_server }

with scenarios

test "all clients are told the same owners, before and after a restart" {
  with_server(() => {
    expect send("client", "OWNER k") == "ERR no_fleet"
    sign_in("op")
    expect send("op", "INIT a=1 b=1 retired=0") == "OK"
    expected = owners("client")
    expect Set.of(expected) == Set.of(["a", "b"])
    expect owners("second") == expected

    restart(each(Stop.all))
    expect owners("third") == expected
  })
}

test "each new fleet gets a secret of its own" {
  with_server(() => {
    sign_in("op")
    expect send("op", "INIT a=1 b=1") == "OK"
    first_owners = owners("op")

    send_sigterm()
    start(["--listen", "127.0.0.1:8090", "--data", "other"])
    sign_in("other")
    expect send("other", "INIT a=1 b=1") == "OK"
    expect owners("other") != first_owners
  })
}

test "the fleet is set once, and survives a power failure" {
  with_server(() => {
    sign_in("before")
    expect send("before", "NODES") == "ERR no_fleet"
    expect send("before", "INIT") == "ERR no_live_node"
    expect send("before", "INIT a=0") == "ERR no_live_node"
    expect send("before", "INIT b=100 a=50") == "OK"

    power_loss()
    start([])
    sign_in("after")
    expect send("after", "INIT c=1") == "ERR fleet_exists"
    expect send("after", "NODES") == "OK 2\nb 100\na 50"
  })
}

test "when two fleets are sent at once, just one is kept" {
  with_server(() => {
    for i in 0..2 { sign_in("op-{i}") }
    replies = simulate(only: [], () => tasks.map_index(2, i => send("op-{i}", "INIT n{i}=1")))
    expect replies.sorted() == ["ERR fleet_exists", "OK"]
    expect send("op-0", "NODES") == if replies[0] == "OK" { "OK 1\nn0 1" } else { "OK 1\nn1 1" }
  })
}

test "tracked keys are saved, and a client's query doesn't add to them" {
  with_server(() => {
    sign_in("op")
    for command in ["TRACK", "UNTRACK"] { expect send("op", "{command} j") == "ERR no_fleet" }
    expect send("op", "INIT a=1") == "OK"
    expect send("op", "TRACK j k l k") == "OK 3"
    expect send("op", "UNTRACK j x") == "OK 2"
    expect send("client", "OWNER m") == "OK a"

    restart(each(Stop.all))
    expect send("op", "TRACK") == "OK 2"
    expect send("op", "TRACK j k") == "OK 3"
  })
}

test "a drained node gives up its keys, and no other key moves" {
  with_server(() => {
    sign_in("op")
    expect send("op", "DRAIN a 0") == "ERR no_fleet"
    expect send("op", "INIT a=9 b=9 c=9") == "OK"
    before = owners("client")
    expect before.has("a")

    track_keys("op")
    expect send("op", "DRAIN a 0")
      == "OK step=1 node=a from=9 to=0 moved={before.count(owner => owner == "a")} kept=0 tracked=60"
    for i, owner in owners("client") {
      expect owner != "a" and (owner == before[i] or before[i] == "a")
    }
  })
}

test "a client that asks about one key over and over is told as soon as it moves" {
  with_server(() => {
    sign_in("op")
    expect send("op", "INIT a=1 b=1") == "OK"
    first = send("client", "OWNER k").trim_prefix("OK ")
    expect send("client", "OWNER k") == "OK {first}"
    expect send("op", "DRAIN {first} 0").starts_with("OK step=1 ")
    expect send("client", "OWNER k") == if first == "a" { "OK b" } else { "OK a" }
  })
}

test "when two operators drain the last two nodes at once, one node stays live" {
  with_server(() => {
    for i in 0..2 { sign_in("op-{i}") }
    expect send("op-0", "INIT n0=1 n1=1") == "OK"
    replies = simulate(only: [], () => tasks.map_index(2, i => send("op-{i}", "DRAIN n{i} 0")))
    drained = if replies[0].starts_with("OK") { 0 } else { 1 }
    expect replies[drained] == "OK step=1 node=n{drained} from=1 to=0 moved=0 kept=0 tracked=0"
    expect replies[1 - drained] == "ERR no_live_node"
    expect send("client", "OWNER k") == "OK n{1 - drained}"
  })
}

test "when two operators drain one node at once, each key that moves is counted once" {
  with_server(() => {
    for i in 0..2 { sign_in("op-{i}") }
    expect send("op-0", "INIT a=90 b=10") == "OK"
    track_keys("op-0")
    held = owners("client").count(owner => owner == "a")

    replies =
      simulate(only: [], () => tasks.map_index(2, i => send("op-{i}", "DRAIN a {10 - 10 * i}")))
    if replies[0] == "ERR not_lower" {
      expect replies[1] == "OK step=1 node=a from=90 to=0 moved={held} kept=0 tracked=60"
    } else {
      kept = field(replies[0], "kept")
      expect replies == [
        "OK step=1 node=a from=90 to=10 moved={held - kept} kept={kept} tracked=60",
        "OK step=2 node=a from=10 to=0 moved={kept} kept=0 tracked=60",
      ]
    }
  })
}

test "steps are listed in order, 100 at a time" {
  with_server(() => {
    sign_in("op")
    expect send("op", "STEPS") == "ERR no_fleet"
    expect send("op", "INIT a=200") == "OK"
    expect send("op", "STEPS") == "OK 0"
    steps = List.filled_by(101, i => Text(send("op", "DRAIN a {199 - i}").trim_prefix("OK ")))

    expect send("op", "STEPS") == "OK 100\n{steps[..100].join("\n")}"
    expect send("op", "STEPS 100")
      == "OK 1\nstep=101 node=a from=100 to=99 moved=0 kept=0 tracked=0"
    for after in [101, 999] { expect send("op", "STEPS {after}") == "OK 0" }
  })
}

test "whatever fails during a step, it's taken whole or not at all, and stays once it's been seen" {
  with_server(() => {
    sign_in("op")
    expect send("op", "INIT a=1 b=1") == "OK"
    track_keys("op")
    before = owners("op")
    key = before.find("a") else panic("a owns some keys")
    step = "step=1 node=a from=1 to=0 moved={before.count(owner => owner == "a")} kept=0 tracked=60"

    (reply, seen) = simulate(
      () => tasks.all(() => send("op", "DRAIN a 0"), () => send("client", "OWNER key-{key}"))
    )

    // An operator who got no answer can find out from STEPS.
    sign_in("after")
    steps = send("after", "STEPS")
    if reply.starts_with("OK") { expect reply == "OK {step}" }
    if reply.starts_with("OK") or seen == "OK b" { expect steps != "OK 0" }
    if reply == "ERR try_later" { expect steps == "OK 0" }
    if steps == "OK 0" {
      expect owners("after") == before
      expect send("after", "DRAIN a 0") == "OK {step}"
    }

    power_loss()
    start([])
    sign_in("last")
    expect send("last", "STEPS") == "OK 1\n{step}"
    expect owners("last").all(owner => owner == "b")
  })
}

test "a step's reply isn't held back until the next step is done" {
  with_server(() => {
    sign_in("op")
    expect send("op", "INIT a=9") == "OK"
    set_disk_fault(:slow(1s))
    expect send("op", "DRAIN a 8\nDRAIN a 7")
      == "OK step=1 node=a from=9 to=8 moved=0 kept=0 tracked=0"
  })
}

test "a step that can't be saved moves no key, and clients are still answered" {
  with_server(() => {
    sign_in("op")
    expect send("op", "INIT a=1 b=1") == "OK"
    before = owners("client")

    set_disk_fault(:full)
    expect send("op", "DRAIN a 0") == "ERR try_later"
    expect owners("client") == before

    set_disk_fault(:ok)
    wait(10s)
    expect send("op", "DRAIN a 0").starts_with("OK step=1 ")
  })
}

test "a step whose sync fails has an unknown outcome, and sending it again takes it just once" {
  with_server(() => {
    sign_in("op")
    expect send("op", "INIT a=9") == "OK"
    set_disk_fault(:error)
    expect write_bytes("op", "DRAIN a 8\n", 2m).bytes() == "ERR outcome_unknown\n"

    set_disk_fault(:ok)
    wait(1m)
    expect send("op", "DRAIN a 8") == "ERR not_lower"
    expect send("op", "STEPS") == "OK 1\nstep=1 node=a from=9 to=8 moved=0 kept=0 tracked=0"
  })
}

test "an operator's commands are refused until that connection has signed in" {
  with_server(() => {
    sign_in("op")
    for request in ["INIT a=1", "NODES", "TRACK k", "UNTRACK k", "DRAIN a 0", "STEPS"] {
      expect send("client", request) == "ERR not_operator"
    }

    for request in ["PLAN a 0", "PLANNED", "COMMIT 1", "COMMITTED 1", "CANCEL 1"] {
      expect send("client", request) == "ERR not_operator"
    }

    expect send("op", "NODES") == "ERR no_fleet"
  })
}

test "a wrong token closes the connection" {
  with_server(() => {
    reply = write_bytes("guesser", "AUTH {token}0\nAUTH {token}\n", 1s)
    expect reply.bytes() == "ERR bad_token\n"
    expect reply.is_closed()
  })
}

test "only an operator may send a long line" {
  with_server(() => {
    line = "INIT {" ".repeat(2048)}a=1"
    expect send("client", line) == "ERR line_too_long"
    sign_in("op")
    expect send("op", line) == "OK"
  })
}

test "a line has up to 2 KiB, or 128 KiB for an operator" {
  with_server(() => {
    sign_in("op")
    for (connection, limit) in [("client", 2_048), ("op", 131_072)] {
      expect send(connection, "OWNER k".pad_end(limit)) == "ERR no_fleet"
      reply = write_bytes(connection, "{"OWNER k".pad_end(limit + 1)}\n", 1s)
      expect reply.bytes() == "ERR line_too_long\n"
      expect reply.is_closed()
    }
  })
}

// This only listens, so it doesn't count as the client saying something.
fn is_closed(connection: Str) -> Bool { write_bytes(connection, "", 100ms).is_closed() }

test "a connection is closed once it has been silent for 10 minutes" {
  with_server(() => {
    if each(true, false) { sign_in("quiet") }
    wait(5m)
    expect send("quiet", "OWNER k") == "ERR no_fleet"
    wait(10m - 2s)
    expect not is_closed("quiet")
    wait(4s)
    expect is_closed("quiet")
  })
}

test "an operator's line is read whole, wherever it's split, and may end in CR LF" {
  with_server(() => {
    sign_in("op")
    line = "{"NODES".pad_end(each(6, 131_072))}\r\n"
    at = each(3, line.size - 2, line.size - 1)
    expect write_bytes("op", line[..at], 1s).bytes() == ""
    expect send("op", "{line[at..]}STEPS") == "ERR no_fleet\nERR no_fleet"
  })
}

test "a line has to arrive within 30 s, even if its bytes keep coming" {
  with_server(() => {
    if each(true, false) { sign_in("slow") }
    for part in ["OWN", "ER", " ", "k"] { expect not write_bytes("slow", part, 7s).is_closed() }
    expect send("slow", "") == "ERR no_fleet"

    for part in ["OWN", "ER", " ", "k"] { expect not write_bytes("slow", part, 7s).is_closed() }
    expect write_bytes("slow", "k", 4s).is_closed()
  })
}

test "a line that isn't a command closes the connection, and the lines after it aren't run" {
  with_server(() => {
    sign_in("op")
    sign_in("stranger")
    reply = write_bytes("stranger", "HELLO\nINIT a=1\n", 1s)
    expect reply.bytes() == "ERR unknown_command\n"
    expect reply.is_closed()
    expect send("op", "NODES") == "ERR no_fleet"
  })
}

test "a shutdown doesn't wait for an idle client" {
  with_server(() => {
    sign_in("op")
    expect send("op", "INIT a=1") == "OK"
    since = checkpoint()
    send_sigterm()
    expect since.exit_codes() == [0]
    expect checkpoint().at - since.at < 1000
  })
}
