// Sets up a fleet and tracks keys, on the real main with a simulated network, disk and clock. Each
// other subject has a file of such scenes, and scenes.tests has their helpers.
import tasks
import server/scenarios { power_loss, send_sigterm, start }
import ./scenes { Stop, owners, restart, send, sign_in, with_server }

with scenarios

test "all clients are told the same owners, before and after a restart" {
  with_server(() => {
    expect send("client", "OWNER k") == "ERR no_fleet"
    sign_in("op")
    expect send("op", "INIT a=1 b=1 retired=0") == "OK"
    expected = owners("client")
    expect Set.of(expected) == Set.of(["a", "b"])
    expect owners("second") == expected

    restart(each(Stop.all))
    expect owners("third") == expected
  })
}

test "each new fleet gets a secret of its own" {
  with_server(() => {
    sign_in("op")
    expect send("op", "INIT a=1 b=1") == "OK"
    first_owners = owners("op")

    send_sigterm()
    start(["--listen", "127.0.0.1:8090", "--data", "other"])
    sign_in("other")
    expect send("other", "INIT a=1 b=1") == "OK"
    expect owners("other") != first_owners
  })
}

test "the fleet is set once, and survives a power failure" {
  with_server(() => {
    sign_in("before")
    expect send("before", "NODES") == "ERR no_fleet"
    expect send("before", "INIT") == "ERR no_live_node"
    expect send("before", "INIT a=0") == "ERR no_live_node"
    expect send("before", "INIT b=100 a=50") == "OK"

    power_loss()
    start([])
    sign_in("after")
    expect send("after", "INIT c=1") == "ERR fleet_exists"
    expect send("after", "NODES") == "OK 2\nb 100\na 50"
  })
}

test "when two fleets are sent at once, just one is kept" {
  with_server(() => {
    for i in 0..2 { sign_in("op-{i}") }
    replies = simulate(only: [], () => tasks.map_index(2, i => send("op-{i}", "INIT n{i}=1")))
    expect replies.sorted() == ["ERR fleet_exists", "OK"]
    expect send("op-0", "NODES") == if replies[0] == "OK" { "OK 1\nn0 1" } else { "OK 1\nn1 1" }
  })
}

test "tracked keys are saved, and a client's query doesn't add to them" {
  with_server(() => {
    sign_in("op")
    for command in ["TRACK", "UNTRACK"] { expect send("op", "{command} j") == "ERR no_fleet" }
    expect send("op", "INIT a=1") == "OK"
    expect send("op", "TRACK j k l k") == "OK 3"
    expect send("op", "UNTRACK j x") == "OK 2"
    expect send("client", "OWNER m") == "OK a"

    restart(each(Stop.all))
    expect send("op", "TRACK") == "OK 2"
    expect send("op", "TRACK j k") == "OK 3"
  })
}
