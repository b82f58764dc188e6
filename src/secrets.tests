// The same requests go to two servers, each with its own token and hash secret. Whatever differs
// in their replies or logs came from one of those, however it was encoded.
import server/scenarios {
  checkpoint, close, kill, read_file_bytes, remove_file, send_sigterm, set_disk_fault, start, wait,
}
import ./main
import ./scenes { send, settings }

with scenarios

data Seen { replies: List<Text>, log: List<Text>, output: Text }

const data_files: List<Str> = ["data/state_machine.0", "data/state_machine.1"]

// Just one node is live, since owners and counts are meant to depend on the secret otherwise.
fn run_new_server(token: Str) -> Seen {
  since = checkpoint()
  start(["OPERATOR_TOKEN={token}"])
  var replies = List<Text>()
  for request in ["AUTH {token} extra", "AUTH {token}0", "auth {token}", token, "NODES"] {
    replies.push(send("stranger", request))
  }

  for request in [
    "AUTH {token}",
    "OWNER k",
    "INIT a=0",
    "INIT a=9 b=0",
    "INIT a=1",
    "OWNER k",
    "TRACK j k l",
    "UNTRACK j",
    "DRAIN a 8",
    "DRAIN a 8",
    "DRAIN a 0",
    "DRAIN c 0",
    "PLAN a MAX 0",
    "PLANNED",
    "ROUTE k",
    "CANCEL 1",
    "PLAN a 7",
    "COMMIT 2",
    "COMMITTED 2",
    "RENAME b a",
    "RENAME b c",
    "NODES",
    "STEPS",
  ] {
    replies.push(send("op", request))
  }

  set_disk_fault(:full)
  replies.push(send("op", "DRAIN a 6"))
  set_disk_fault(:ok)
  wait(10s)

  kill()
  start([])
  replies.push(send("client", "OWNER k"))
  send_sigterm()
  close("op")
  close("client")
  close("stranger")
  Seen { replies, log: since.log_lines(), output: since.output() }
}

// Empties the data folder, and returns its files, which hold the secret.
fn take_data() -> List<List<u8>> {
  saved = data_files.map(path => read_file_bytes(path) else panic("no {path}"))
  for path in data_files { remove_file(path) }
  saved
}

test "no reply or log line depends on the token or on the hash's secret" {
  scenarios.run(main.main, autostart: false, settings: settings, () => {
    first = run_new_server("0123456789abcdef0123456789abcdef")
    first_data = take_data()
    second = run_new_server("f9e8d7c6b5a4f3e2d1c0b9a8f7e6d5c4")
    expect take_data() != first_data

    expect first.log.any(line => line.contains("can't carry out a request"))
    expect second.log == first.log
    expect second.output == first.output
    expect second.replies == first.replies
  })
}

test "the server doesn't start with a passphrase, which AUTH would take for several words" {
  scenarios.run(main.main, autostart: false, settings: settings, () => {
    since = checkpoint()
    start(["OPERATOR_TOKEN=correct horse battery staple"])
    expect since.exit_codes() == [2]
  })
}

test "the server starts with a token only if an operator can sign in with it" {
  (token, is_usable) = each(
    ("k".repeat(2_043), true),
    ("k".repeat(2_044), false),
    ("0123456789+/=:,#é\u{a0}abcdef", true),
    ("0123456789{each(" ", "\t", "\u{c}", "\r")}abcdef", false),
  )
  scenarios.run(main.main, autostart: false, settings: settings, () => {
    since = checkpoint()
    start(["OPERATOR_TOKEN={token}"])
    if is_usable {
      expect send("op", "AUTH {token}") == "OK"
    } else {
      expect since.exit_codes() == [2]
    }
  })
}
