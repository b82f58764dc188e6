// An operator sends several requests to the real main without waiting, while others rename nodes. A
// slow disk stands in for a slow count, which test/sent_together.py has.
import server/scenarios { set_disk_fault, wait }
import ./scenes { replies, send, send_together, sign_in, token, with_server }

with scenarios

const no_keys = "moved=0 kept=0 tracked=0"

test "a request that waits behind others isn't turned on the node that takes over its name" {
  with_server(() => {
    last = each("DRAIN a 0", "PLAN a 0", "RENAME a x")
    for connection in ["op", "other"] { sign_in(connection) }
    expect send("op", "INIT big=1000 a=100 b=200 c=100") == "OK"

    set_disk_fault(:slow(1s))
    send_together("op", ["DRAIN big 500", "DRAIN c 0", last])
    send_together("other", ["RENAME a retired", "RENAME b a"])
    wait(20s)
    expect replies("other") == ["OK", "OK"]
    expect replies("op") == [
      "OK step=1 node=big from=1000 to=500 {no_keys}",
      "OK step=2 node=c from=100 to=0 {no_keys}",
      "ERR name_changed",
    ]
    expect send("op", "NODES") == "OK 4\nbig 500\nretired 100\na 200\nc 0"
    expect send("op", "PLANNED") == "OK 0"

    // The operator has now had all of its replies, and gets the node that has the name.
    expect send("op", "DRAIN a 150") == "OK step=3 node=a from=200 to=150 {no_keys}"
  })
}

test "a request sees its own connection's renames, and one that's sent by itself sees everyone's" {
  with_server(() => {
    for connection in ["op", "other"] { sign_in(connection) }
    expect send("op", "INIT a=1 b=2") == "OK"
    expect send("op", "RENAME a t\nRENAME b a\nDRAIN a 1")
      == "OK\nOK\nOK step=1 node=a from=2 to=1 {no_keys}"
    expect send("other", "DRAIN a 0") == "OK step=2 node=a from=1 to=0 {no_keys}"
  })
}

type Name = a | b | c | d
type Request = drain(Name) | rename(Name, new_name: Name)
type Requests = List<Request> where it.size <= 4
type Renames = List<(Name, Name)> where it.size <= 3
type Delivery = one_write | line_by_line | behind_auth

// The nodes' names, by their places in NODES.
fn rename(edit names: List<Name>, name: Name, new_name: Name) -> Str {
  place = names.find(name) else return "ERR unknown_node"
  if new_name != name and names.has(new_name) { return "ERR duplicate_node" }
  names[place] = new_name
  "OK"
}

// `meant` is what the nodes would be called if there were no other operator.
data Model {
  names: List<Name> = [:a, :b, :c],
  meant: List<Name> = [:a, :b, :c],
  weights: List<Int> = [100, 200, 300],
  is_disturbed: Bool = false,
}

// Returns whether the request was refused as one that may be for another node.
fn Model.is_refused(self, reply: Str, name: Name) -> Bool {
  expect if reply == "ERR name_changed" {
    @is_disturbed
  } else {
    @names.find(name) == @meant.find(name)
  }

  reply == "ERR name_changed"
}

// Returns the node's place, if the step or plan was made.
fn Model.expect_lowered(self, reply: Str, name: Name, to: Int) -> Int? {
  if @is_refused(reply, name) { return none }
  place = @meant.find(name) else {
    expect reply == "ERR unknown_node"
    return none
  }

  expect reply.starts_with("OK ")
    and reply.ends_with(" node={name.name} from={@weights[place]} to={to} {no_keys}")
  place
}

fn hand_names_on(requests: [Request], planned: Name, renames: [(Name, Name)], delivery: Delivery) {
  with_server(() => {
    sign_in("admin")
    expect send("admin", "INIT a=100 b=200 c=300") == "OK"
    for i in 0..renames.size { sign_in("other-{i}") }
    if delivery is not :behind_auth { sign_in("op") }
    lines = [Text("TRACK")]
      + List.filled_by(requests.size, i => match requests[i] {
        :drain(name) => "DRAIN {name.name} {50 - i}"
        :rename(name, new_name) => "RENAME {name.name} {new_name.name}"
      })
      + ["PLAN {planned.name} 1"]

    // The renames come last, but they're all in line by the time that the TRACK is saved.
    set_disk_fault(:slow(2s))
    match delivery {
      :one_write => send_together("op", lines)
      :line_by_line => for line in lines { send_together("op", [line]) }
      :behind_auth => expect send("op", "AUTH {token}\n{lines.join("\n")}") == "OK"
    }

    for i, (name, new_name) in renames {
      send_together("other-{i}", ["RENAME {name.name} {new_name.name}"])
    }

    wait(1m)
    var model = Model {}
    for i, (name, new_name) in renames {
      expect replies("other-{i}") == [rename(edit model.names, name, new_name)]
      if model.names != model.meant { model.is_disturbed = true }
    }

    got = replies("op")
    expect got.size == lines.size
    for i, request in requests {
      match request {
        :drain(name) => if model.expect_lowered(got[i + 1], name, 50 - i) is some(place) {
          model.weights[place] = 50 - i
        }
        :rename(name, new_name) => {
          if not model.is_refused(got[i + 1], name) {
            expect got[i + 1] == rename(edit model.names, name, new_name)
          }

          _ = rename(edit model.meant, name, new_name)
        }
      }
    }

    _ = model.expect_lowered(got[got.size - 1], planned, 1)
    nodes = List.filled_by(3, place => "\n{model.names[place].name} {model.weights[place]}")
    expect send("admin", "NODES") == "OK 3{nodes.join("")}"
  })
}

test "whatever is renamed later, a request acts on the node that its operator meant, or on none" (
  requests: Requests,
  planned: Name,
  renames: Renames,
  delivery: Delivery,
) {
  hand_names_on(requests, planned, renames, delivery)
}

test "that holds if the other operator makes one of the connection's own renames fail, or work" {
  delivery = each(Delivery.all)
  if each(true, false) {
    hand_names_on([:rename(:a, :d), :rename(:b, :a), :drain(:a)], :b, [(:c, :d)], delivery)
  } else {
    hand_names_on([:rename(:b, :a), :drain(:a)], :b, [(:a, :d)], delivery)
  }
}

test "a request is also behind the lines that its connection sent before AUTH" {
  with_server(() => {
    sign_in("other")
    expect send("other", "INIT a=100 b=200") == "OK"

    // An OWNER waits while a change is being saved, so both renames are done before AUTH is read.
    set_disk_fault(:slow(1s))
    send_together("other", ["TRACK"])
    send_together("op", List.filled(20, Text("OWNER k")) + ["AUTH {token}", "DRAIN a 0"])
    send_together("other", ["RENAME a retired", "RENAME b a"])
    wait(20s)
    expect replies("other") == ["OK 0", "OK", "OK"]
    expect replies("op")[20..] == ["OK", "ERR name_changed"]
  })
}

test "renames that came before a connection's last reply don't hold its next requests back" {
  with_server(() => {
    for connection in ["op", "other"] { sign_in(connection) }
    expect send("op", "INIT a=100 b=200") == "OK"
    set_disk_fault(:slow(1s))
    send_together("other", ["RENAME a c"])
    send_together("op", ["DRAIN b 150"])
    wait(10s)
    expect replies("op") == ["OK step=1 node=b from=200 to=150 {no_keys}"]

    expect replies("other") == ["OK"] and send("other", "RENAME b a") == "OK"
    set_disk_fault(:ok)
    expect send("op", "TRACK\nDRAIN a 9\nDRAIN c 9").lines() == [
      "OK 0",
      "OK step=2 node=a from=150 to=9 {no_keys}",
      "OK step=3 node=c from=100 to=9 {no_keys}",
    ]
  })
}

test "a rename that changes nothing holds no request back" {
  with_server(() => {
    for connection in ["op", "other"] { sign_in(connection) }
    expect send("op", "INIT a=100 b=200") == "OK"
    set_disk_fault(:slow(1s))
    send_together("op", ["DRAIN b 150", "DRAIN a 0"])
    send_together("other", [each("RENAME a a", "RENAME a b", "RENAME c a")])
    wait(10s)
    expect replies("op")[1] == "OK step=2 node=a from=100 to=0 {no_keys}"
  })
}
