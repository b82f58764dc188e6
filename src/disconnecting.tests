// An operator disconnects from the real main before its requests have been answered. The cases that
// need a real socket are in test/disconnect.py.
import server/scenarios { close, send_sigterm, set_disk_fault, start, wait, write_bytes }
import ./scenes { keys_of_every_length, replies, send, send_together, sign_in, token, with_server }

with scenarios

test "a step goes ahead even if its operator disconnects" {
  with_server(() => {
    sign_in("op")
    expect send("op", "INIT a=9 b=0") == "OK"

    // The step is still waiting behind the TRACK when the connection closes.
    set_disk_fault(:slow(1s))
    send_together("op", ["TRACK k", "DRAIN a 8"])
    close("op")
    wait(5s)
    sign_in("after")
    expect send("after", "STEPS") == "OK 1\nstep=1 node=a from=9 to=8 moved=0 kept=1 tracked=1"
  })
}

test "steps wait in the order they came, and neither a refusal nor a disconnect stops the line" {
  with_server(() => {
    requests = ["DRAIN a 8", "DRAIN a 8", "DRAIN x 0", "DRAIN b 7", "DRAIN a 6"]
    for i in 0..requests.size { sign_in("op-{i}") }
    expect send("op-0", "INIT a=9 b=9") == "OK"

    set_disk_fault(:slow(1s))
    for i, request in requests {
      send_together("op-{i}", [request])
      close("op-{i}")
    }

    wait(10s)
    sign_in("after")
    expect send("after", "STEPS") == """
      OK 3
      step=1 node=a from=9 to=8 moved=0 kept=0 tracked=0
      step=2 node=b from=9 to=7 moved=0 kept=0 tracked=0
      step=3 node=a from=8 to=6 moved=0 kept=0 tracked=0
      """
  })
}

test "a rename goes ahead if its operator disconnects, and one to the same name waits behind it" {
  with_server(() => {
    for connection in ["op", "lost", "after"] { sign_in(connection) }
    expect send("op", "INIT a=9") == "OK"
    set_disk_fault(:slow(1s))
    send_together("op", ["DRAIN a 8"])
    send_together("lost", ["RENAME a b"])
    close("lost")
    expect send("after", "RENAME a a") == "ERR unknown_node"
    expect send("after", "NODES") == "OK 1\nb 8"
  })
}

test "two names are swapped whole, though the operator disconnects at once" {
  with_server(() => {
    for connection in ["op", "after"] { sign_in(connection) }
    expect send("op", "INIT a=1 b=2") == "OK"
    set_disk_fault(:slow(1s))
    send_together("op", ["RENAME a t", "RENAME b a", "RENAME t b"])
    close("op")
    wait(10s)
    expect send("after", "NODES") == "OK 2\nb 1\na 2"
  })
}

test "a line that's left behind isn't turned on the node that takes over its name either" {
  with_server(() => {
    for connection in ["op", "other"] { sign_in(connection) }
    expect send("op", "INIT a=100 b=200 c=300") == "OK"
    set_disk_fault(:slow(1s))
    send_together("op", [
      "DRAIN c 4", "DRAIN c 3", "DRAIN c 2", "DRAIN c 1", "DRAIN a 0", "DRAIN c 0",
    ])
    close("op")
    wait(1s * each(0, 2))
    send_together("other", ["RENAME a retired", "RENAME b a"])
    wait(20s)
    expect replies("other") == ["OK", "OK"]
    expect send("other", "NODES") == "OK 3\nretired 100\na 200\nc 0"
  })
}

test "a line that's left behind is read whole, at every length of key" {
  with_server(() => {
    sign_in("after")
    expect send("after", "INIT a=1") == "OK"
    set_disk_fault(:slow(50ms))
    for keys in keys_of_every_length().chunks(16) {
      // The first replies find that the operator has gone.
      sign_in("op")
      send_together("op", List.filled(3, Text("TRACK")) + keys.map(key => "TRACK {key}"))
      close("op")
      wait(3s)
      expect send("after", "TRACK") == "OK 16"
      expect send("after", "UNTRACK {keys.join(" ")}") == "OK 0"
    }
  })
}

type Line = drain | swap | track | long_track | plan | commit | nodes | auth | malformed | unknown
type Lines = List<Line> where it.size <= 6
type Seconds = Int where 0 <= it <= 3

fn Line.text(self, at: Int) -> Text {
  match self {
    :drain => "DRAIN a {90 - at}"
    :swap => "RENAME a t\nRENAME b a\nRENAME t b"
    :track => "TRACK key-{at}"
    :long_track => "TRACK key-{at}{" k".repeat(4_000)}"
    :plan => "PLAN a {90 - at}"
    :commit => "COMMIT 1"
    :nodes => "NODES"
    :auth => "AUTH {token}"
    :malformed => "DRAIN a"
    :unknown => "HELLO"
  }
}

// Runs `act` on a new server, and returns all that it changed. With one live node, that doesn't
// depend on the hash's secret.
fn outcome(folder: Str, act: fn()) -> Text {
  send_sigterm()
  start(["--listen", "127.0.0.1:8090", "--data", folder])
  for connection in ["op", "after"] { sign_in(connection) }
  expect send("op", "INIT a=100 b=0") == "OK"
  act()
  close("op")
  wait(1m)
  set_disk_fault(:ok)
  seen = send("after", "NODES\nSTEPS\nPLANNED\nTRACK")
  close("after")
  seen
}

test "whenever an operator disconnects, its whole lines do just what they would if it had stayed" (
  lines: Lines,
  stays_for: Seconds,
  is_last_cut_off: Bool,
) {
  with_server(() => {
    sent = List.filled_by(lines.size, at => "{lines[at].text(at)}\n").join("")
    after_staying = outcome("stayed", () => _ = write_bytes("op", sent, 1s))
    after_leaving = outcome("left", () => {
      set_disk_fault(:slow(1s))
      _ = write_bytes("op", "TRACK\n{sent}{if is_last_cut_off { "TRACK cut" } else { "" }}", 10ms)
      wait(1s * stays_for)
    })

    expect after_leaving == after_staying
  })
}
