// An operator sends several requests without waiting for their replies, on the real main. A slow
// disk stands in for a slow count, which test/sent_together.py has.
import server/scenarios { close, send_sigterm, set_disk_fault, start, wait, write_bytes }
import ./scenes { replies, send, send_together, sign_in, token, with_server }

with scenarios

const no_keys = "moved=0 kept=0 tracked=0"

// ## Other operators' renames

test "a request that waits behind others isn't turned on the node that takes over its name" {
  with_server(() => {
    last = each("DRAIN a 0", "PLAN a 0", "RENAME a x")
    for connection in ["op", "other"] { sign_in(connection) }
    expect send("op", "INIT big=1000 a=100 b=200 c=100") == "OK"

    set_disk_fault(:slow(1s))
    send_together("op", ["DRAIN big 500", "DRAIN c 0", last])
    send_together("other", ["RENAME a retired", "RENAME b a"])
    wait(20s)
    expect replies("other") == ["OK", "OK"]
    expect replies("op") == [
      "OK step=1 node=big from=1000 to=500 {no_keys}",
      "OK step=2 node=c from=100 to=0 {no_keys}",
      "ERR name_changed",
    ]
    expect send("op", "NODES") == "OK 4\nbig 500\nretired 100\na 200\nc 0"
    expect send("op", "PLANNED") == "OK 0"

    // The operator has now had all of its replies, and gets the node that has the name.
    expect send("op", "DRAIN a 150") == "OK step=3 node=a from=200 to=150 {no_keys}"
  })
}

test "a request sees its own connection's renames, and one that's sent by itself sees everyone's" {
  with_server(() => {
    for connection in ["op", "other"] { sign_in(connection) }
    expect send("op", "INIT a=1 b=2") == "OK"
    expect send("op", "RENAME a t\nRENAME b a\nDRAIN a 1")
      == "OK\nOK\nOK step=1 node=a from=2 to=1 {no_keys}"
    expect send("other", "DRAIN a 0") == "OK step=2 node=a from=1 to=0 {no_keys}"
  })
}

type Name = a | b | c | d
type Request = drain(Name) | rename(Name, new_name: Name)
type Requests = List<Request> where it.size <= 4
type Renames = List<(Name, Name)> where it.size <= 3
type Delivery = one_write | line_by_line | behind_auth

// The nodes' names, by their places in NODES.
fn rename(edit names: List<Name>, name: Name, new_name: Name) -> Str {
  place = names.find(name) else return "ERR unknown_node"
  if new_name != name and names.has(new_name) { return "ERR duplicate_node" }
  names[place] = new_name
  "OK"
}

// `meant` is what the nodes would be called if there were no other operator.
data Model {
  names: List<Name> = [:a, :b, :c],
  meant: List<Name> = [:a, :b, :c],
  weights: List<Int> = [100, 200, 300],
  is_disturbed: Bool = false,
}

// Returns whether the request was refused as one that may be for another node.
fn Model.is_refused(self, reply: Str, name: Name) -> Bool {
  expect if reply == "ERR name_changed" {
    @is_disturbed
  } else {
    @names.find(name) == @meant.find(name)
  }

  reply == "ERR name_changed"
}

// Returns the node's place, if the step or plan was made.
fn Model.expect_lowered(self, reply: Str, name: Name, to: Int) -> Int? {
  if @is_refused(reply, name) { return none }
  place = @meant.find(name) else {
    expect reply == "ERR unknown_node"
    return none
  }

  expect reply.starts_with("OK ")
    and reply.ends_with(" node={name.name} from={@weights[place]} to={to} {no_keys}")
  place
}

fn hand_names_on(requests: [Request], planned: Name, renames: [(Name, Name)], delivery: Delivery) {
  with_server(() => {
    sign_in("admin")
    expect send("admin", "INIT a=100 b=200 c=300") == "OK"
    for i in 0..renames.size { sign_in("other-{i}") }
    if delivery is not :behind_auth { sign_in("op") }
    lines = [Text("TRACK")]
      + List.filled_by(requests.size, i => match requests[i] {
        :drain(name) => "DRAIN {name.name} {50 - i}"
        :rename(name, new_name) => "RENAME {name.name} {new_name.name}"
      })
      + ["PLAN {planned.name} 1"]

    // The renames come last, but they're all in line by the time that the TRACK is saved.
    set_disk_fault(:slow(2s))
    match delivery {
      :one_write => send_together("op", lines)
      :line_by_line => for line in lines { send_together("op", [line]) }
      :behind_auth => expect send("op", "AUTH {token}\n{lines.join("\n")}") == "OK"
    }

    for i, (name, new_name) in renames {
      send_together("other-{i}", ["RENAME {name.name} {new_name.name}"])
    }

    wait(1m)
    var model = Model {}
    for i, (name, new_name) in renames {
      expect replies("other-{i}") == [rename(edit model.names, name, new_name)]
      if model.names != model.meant { model.is_disturbed = true }
    }

    got = replies("op")
    expect got.size == lines.size
    for i, request in requests {
      match request {
        :drain(name) => if model.expect_lowered(got[i + 1], name, 50 - i) is some(place) {
          model.weights[place] = 50 - i
        }
        :rename(name, new_name) => {
          if not model.is_refused(got[i + 1], name) {
            expect got[i + 1] == rename(edit model.names, name, new_name)
          }

          _ = rename(edit model.meant, name, new_name)
        }
      }
    }

    _ = model.expect_lowered(got[got.size - 1], planned, 1)
    nodes = List.filled_by(3, place => "\n{model.names[place].name} {model.weights[place]}")
    expect send("admin", "NODES") == "OK 3{nodes.join("")}"
  })
}

test "whatever is renamed later, a request acts on the node that its operator meant, or on none" (
  requests: Requests,
  planned: Name,
  renames: Renames,
  delivery: Delivery,
) {
  hand_names_on(requests, planned, renames, delivery)
}

test "that holds if the other operator makes one of the connection's own renames fail, or work" {
  delivery = each(Delivery.all)
  if each(true, false) {
    hand_names_on([:rename(:a, :d), :rename(:b, :a), :drain(:a)], :b, [(:c, :d)], delivery)
  } else {
    hand_names_on([:rename(:b, :a), :drain(:a)], :b, [(:a, :d)], delivery)
  }
}

test "renames that came before a connection's last reply don't hold its next requests back" {
  with_server(() => {
    for connection in ["op", "other"] { sign_in(connection) }
    expect send("op", "INIT a=100 b=200") == "OK"
    set_disk_fault(:slow(1s))
    send_together("other", ["RENAME a c"])
    send_together("op", ["DRAIN b 150"])
    wait(10s)
    expect replies("op") == ["OK step=1 node=b from=200 to=150 {no_keys}"]

    expect replies("other") == ["OK"] and send("other", "RENAME b a") == "OK"
    set_disk_fault(:ok)
    expect send("op", "TRACK\nDRAIN a 9\nDRAIN c 9").lines() == [
      "OK 0",
      "OK step=2 node=a from=150 to=9 {no_keys}",
      "OK step=3 node=c from=100 to=9 {no_keys}",
    ]
  })
}

test "a rename that changes nothing holds no request back" {
  with_server(() => {
    for connection in ["op", "other"] { sign_in(connection) }
    expect send("op", "INIT a=100 b=200") == "OK"
    set_disk_fault(:slow(1s))
    send_together("op", ["DRAIN b 150", "DRAIN a 0"])
    send_together("other", [each("RENAME a a", "RENAME a b", "RENAME c a")])
    wait(10s)
    expect replies("op")[1] == "OK step=2 node=a from=100 to=0 {no_keys}"
  })
}

// ## Disconnecting

test "two names are swapped whole, though the operator disconnects at once" {
  with_server(() => {
    for connection in ["op", "after"] { sign_in(connection) }
    expect send("op", "INIT a=1 b=2") == "OK"
    set_disk_fault(:slow(1s))
    send_together("op", ["RENAME a t", "RENAME b a", "RENAME t b"])
    close("op")
    wait(10s)
    expect send("after", "NODES") == "OK 2\nb 1\na 2"
  })
}

test "a line that's left behind isn't turned on the node that takes over its name either" {
  with_server(() => {
    for connection in ["op", "other"] { sign_in(connection) }
    expect send("op", "INIT a=100 b=200 c=300") == "OK"
    set_disk_fault(:slow(1s))
    send_together("op", [
      "DRAIN c 4", "DRAIN c 3", "DRAIN c 2", "DRAIN c 1", "DRAIN a 0", "DRAIN c 0",
    ])
    close("op")
    wait(1s * each(0, 2))
    send_together("other", ["RENAME a retired", "RENAME b a"])
    wait(20s)
    expect replies("other") == ["OK", "OK"]
    expect send("other", "NODES") == "OK 3\nretired 100\na 200\nc 0"
  })
}

type Line = drain | swap | track | long_track | plan | commit | nodes | malformed | unknown
type Lines = List<Line> where it.size <= 6
type Seconds = Int where 0 <= it <= 3

fn Line.text(self, at: Int) -> Text {
  match self {
    :drain => "DRAIN a {90 - at}"
    :swap => "RENAME a t\nRENAME b a\nRENAME t b"
    :track => "TRACK key-{at}"
    :long_track => "TRACK key-{at}{" k".repeat(4_000)}"
    :plan => "PLAN a {90 - at}"
    :commit => "COMMIT 1"
    :nodes => "NODES"
    :malformed => "DRAIN a"
    :unknown => "HELLO"
  }
}

// Runs `act` on a new server, and returns all that it changed. With one live node, that doesn't
// depend on the hash's secret.
fn outcome(folder: Str, act: fn()) -> Text {
  send_sigterm()
  start(["--listen", "127.0.0.1:8090", "--data", folder])
  for connection in ["op", "after"] { sign_in(connection) }
  expect send("op", "INIT a=100 b=0") == "OK"
  act()
  close("op")
  wait(1m)
  set_disk_fault(:ok)
  seen = send("after", "NODES\nSTEPS\nPLANNED\nTRACK")
  close("after")
  seen
}

test "whenever an operator disconnects, its whole lines do just what they would if it had stayed" (
  lines: Lines,
  stays_for: Seconds,
  is_last_cut_off: Bool,
) {
  with_server(() => {
    sent = List.filled_by(lines.size, at => "{lines[at].text(at)}\n").join("")
    after_staying = outcome("stayed", () => _ = write_bytes("op", sent, 1s))
    after_leaving = outcome("left", () => {
      set_disk_fault(:slow(1s))
      _ = write_bytes("op", "TRACK\n{sent}{if is_last_cut_off { "TRACK cut" } else { "" }}", 10ms)
      wait(1s * stays_for)
    })

    expect after_leaving == after_staying
  })
}
