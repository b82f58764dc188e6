// The folders in old_data/ were written by the build of 2027-01-07, and the expected replies are
// that build's. If one of these tests fails, the change would move keys or lose data in a fleet
// that's already running, so mend the code and never write the folders again.
//
// Both folders come from these requests. One server was then killed, which left them in its log,
// and the other got SIGTERM, which left a snapshot.
//
//     INIT c=300 a=100 old=0 b=200 d=1000000
//     DRAIN d 400
//     TRACK key-0 … key-69
//     TRACK and the three unusual keys
//     UNTRACK key-60 … key-69
//     DRAIN c 300, which was refused
//     DRAIN d 0
//     DRAIN c 150
//
// old_rows/ is the snapshot that the last build without plans made of the stopped folder.
// old_plan/ is the snapshot that the last build without RENAME made of that, after `PLAN b 50`.
import server/scenarios { checkpoint, power_loss, send_sigterm, start, write_bytes, write_file }
import ./main
import ./scenes { owners, routes, send, settings, sign_in }

with scenarios

const stopped = embed "old_data/stopped/"
const rows = embed "old_rows/"
const planned = embed "old_plan/"
const killed = embed "old_data/killed/"

fn with_folder(files: [(Str, [u8])], scenario: fn()) {
  scenarios.run(main.main, autostart: false, settings: settings, () => {
    for (name, contents) in files { write_file("data/{name}", contents) }
    scenario()
  })
}

fn unusual_keys() -> List<List<u8>> {
  [concat(["k".repeat(1_024)]), concat(["k".repeat(1_023), "K"]), [0xff, 0, 0x80]]
}

fn send_key(command: Str, key: [u8]) -> Text {
  write_bytes("op", concat([command, " ", key, "\n"]), 10s).body.trim_end()
}

fn expect_the_old_answers() {
  sign_in("op")
  expect send("op", "NODES") == "OK 5\nc 150\na 100\nold 0\nb 200\nd 0"
  expect send("op", "STEPS") == """
    OK 3
    step=1 node=d from=1000000 to=400 moved=0 kept=0 tracked=0
    step=2 node=d from=400 to=0 moved=28 kept=0 tracked=63
    step=3 node=c from=300 to=150 moved=8 kept=19 tracked=63
    """
  expect owners("op").join("") == "cbabbbbbabcbbbbbcacbbbccbaacbccbbcabababccbabcbccabbcbcabccb"
  expect unusual_keys().map(key => send_key("OWNER", key)) == ["OK a", "OK a", "OK b"]

  expect send("op", "PLANNED") == "OK 0"
  expect routes("op") == owners("op")

  // There are 63 tracked keys, and none of these 63 is new.
  expect send("op", "TRACK") == "OK 63"
  expect send("op", "TRACK {List.filled_by(60, i => "key-{i}").join(" ")}") == "OK 63"
  for key in unusual_keys() { expect send_key("TRACK", key) == "OK 63" }

  // The drain goes on as it would have, and what this build then saves can be read too.
  expect send("op", "PLAN b 50") == "OK plan=1 node=b from=200 to=50 moved=16 kept=15 tracked=63"
  expect send("op", "CANCEL 1") == "OK"
  expect send("op", "DRAIN b 50") == "OK step=4 node=b from=200 to=50 moved=16 kept=15 tracked=63"
  power_loss()
  start([])
  expect owners("client").join("") == "caaabbababccbbcacacaabccbaacacccccabababccaabccccabbcbcaaccc"

  // Its nodes can be renamed, and keep their keys and their steps.
  sign_in("renamer")
  for names in ["c x", "a c"] { expect send("renamer", "RENAME {names}") == "OK" }
  send_sigterm()
  start([])
  sign_in("after")
  expect owners("after").join("") == "xcccbbcbcbxxbbxcxcxccbxxbccxcxxxxxcbcbcbxxccbxxxxcbbxbxccxxx"
  expect send("after", "NODES") == "OK 5\nx 150\nc 100\nold 0\nb 50\nd 0"
  expect send("after", "STEPS 2").starts_with("OK 2\nstep=3 node=x from=300 to=150 ")
}

test "an old build's snapshot gives the same owners, tracked keys and steps" {
  with_folder(if each(true, false) { stopped } else { rows }, () => {
    start([])
    expect_the_old_answers()
  })
}

test "so does the snapshot that this build makes of it" {
  with_folder(stopped, () => {
    start([])
    sign_in("first")
    expect send("first", "TRACK") == "OK 63"  // The log now has a command to replace.
    send_sigterm()
    start([])
    expect_the_old_answers()
  })
}

test "so does an old build's log, once the operator lets this build run it" {
  with_folder(killed, () => {
    since = checkpoint()
    start([])
    expect since.exit_codes() == [2]

    start(["DATA_NEW_RULES=1"])
    expect_the_old_answers()
  })
}

test "an old build's open plan is still open, and holds back the renaming of a live node" {
  with_folder(planned, () => {
    start([])
    sign_in("op")
    counts = "node=b from=200 to=50 moved=16 kept=15 tracked=63"
    expect send("op", "RENAME b e") == "ERR plan_open"
    expect send("op", "RENAME old e") == "OK"
    expect send("op", "PLANNED") == "OK 3\nplan=1 {counts}\nc 6\na 10"
    expect routes("op")[..5] == ["c", "b a", "a", "b a", "b"]
    expect send("op", "COMMIT 1") == "OK step=4 {counts}"
    expect send("op", "COMMITTED 1") == "OK 1\nstep=4 {counts}"
  })
}
