// An operator sends several requests without waiting for their replies, on the real main. A slow
// disk stands in for a slow count, which test/sent_together.py has.
import server/scenarios { set_disk_fault, wait, write_bytes }
import ./scenes { send, sign_in, with_server }

with scenarios

const no_keys = "moved=0 kept=0 tracked=0"

// Sends the requests in one write, while the disk is too slow for any to be answered.
fn send_together(connection: Str, requests: [Text]) {
  expect write_bytes(connection, "{requests.join("\n")}\n", 10ms).bytes() == ""
}

// Returns the replies that have come so far.
fn replies(connection: Str) -> List<Text> {
  write_bytes(connection, "", 1s).body.lines().map(line => Text(line))
}

// ## Other operators' renames

test "a request that waits behind others isn't turned on the node that takes over its name" {
  with_server(() => {
    last = each("DRAIN a 0", "PLAN a 0", "RENAME a x")
    for connection in ["op", "other"] { sign_in(connection) }
    expect send("op", "INIT big=1000 a=100 b=200 c=100") == "OK"

    set_disk_fault(:slow(1s))
    send_together("op", ["DRAIN big 500", "DRAIN c 0", last])
    send_together("other", ["RENAME a retired", "RENAME b a"])
    wait(20s)
    expect replies("other") == ["OK", "OK"]
    expect replies("op") == [
      "OK step=1 node=big from=1000 to=500 {no_keys}",
      "OK step=2 node=c from=100 to=0 {no_keys}",
      "ERR name_changed",
    ]
    expect send("op", "NODES") == "OK 4\nbig 500\nretired 100\na 200\nc 0"
    expect send("op", "PLANNED") == "OK 0"

    // The operator has now had all of its replies, and gets the node that has the name.
    expect send("op", "DRAIN a 150") == "OK step=3 node=a from=200 to=150 {no_keys}"
  })
}

test "a request sees its own connection's renames, and one that's sent by itself sees everyone's" {
  with_server(() => {
    for connection in ["op", "other"] { sign_in(connection) }
    expect send("op", "INIT a=1 b=2") == "OK"
    expect send("op", "RENAME a t\nRENAME b a\nDRAIN a 1")
      == "OK\nOK\nOK step=1 node=a from=2 to=1 {no_keys}"
    expect send("other", "DRAIN a 0") == "OK step=2 node=a from=1 to=0 {no_keys}"
  })
}
