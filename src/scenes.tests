// Helpers for the tests that run the real main on a simulated network, disk and clock.
import server/scenarios {
  close, kill, power_loss, send_sigterm, set_disk_fault, start, wait, write_bytes,
}
import ./main

pub const token = "0123456789abcdef0123456789abcdef"

pub const settings: List<Str> = [
  "--listen",
  "127.0.0.1:8090",
  "--data",
  "data",
  "OPERATOR_TOKEN={token}",
]

pub fn with_server(scenario: fn()) { scenarios.run(main.main, settings: settings, scenario) }

// Sends a request on the named connection, which stays open. Returns the reply, which is empty if
// there wasn't one.
pub fn send(connection: Str, request: Str) -> Text {
  write_bytes(connection, "{request}\n", 10s).bytes().utf8_lossy().trim_end()
}

pub fn sign_in(connection: Str) { expect send(connection, "AUTH {token}") == "OK" }

// A SIGTERM leaves a snapshot, and the others leave the log.
pub type Stop = sigterm | kill | power_loss

// Afterwards "op" is signed in, and "client" can be used again.
pub fn restart(stop: Stop) {
  for connection in ["op", "client"] { _ = replies(connection) }  // `close` needs them to be open.
  match stop {
    :sigterm => send_sigterm()
    :kill => kill()
    :power_loss => power_loss()
  }

  start([])
  for connection in ["op", "client"] { close(connection) }
  sign_in("op")
}

// ## Requests that have to wait

// Sends the requests in one write, while the disk is too slow for any to be answered.
pub fn send_together(connection: Str, requests: [Text]) {
  expect write_bytes(connection, "{requests.join("\n")}\n", 10ms).bytes() == ""
}

// Returns the replies that have come so far.
pub fn replies(connection: Str) -> List<Text> {
  write_bytes(connection, "", 1s).body.lines().map(line => Text(line))
}

// Sends each request from its own operator, while a slow disk keeps the first from finishing.
// Returns their replies.
pub fn send_in_order(requests: [Text]) -> List<Text> {
  operators = List.filled_by(requests.size, i => "op-{i}")
  for operator in operators { sign_in(operator) }
  set_disk_fault(:slow(1s))
  for i, operator in operators { send_together(operator, [requests[i]]) }
  wait(20s)
  operators.map(operator => replies(operator).join("\n"))
}

// ## Keys and their owners

// Sends a command for each key in one go, and returns what follows each `OK`.
pub fn ask_each(connection: Str, command: Str, keys: [Text]) -> List<Text> {
  replies = send(connection, keys.map(key => "{command} {key}").join("\n"))
  expect replies.lines().size == keys.size
  replies.lines().map(reply => Text(reply.strip_prefix("OK ") else panic("refused: {reply}")))
}

pub fn keys_of_every_length() -> List<Text> { List.filled_by(1_024, i => "k".repeat(i + 1)) }

fn sample_keys() -> List<Text> { List.filled_by(60, i => "key-{i}") }

pub fn owners(connection: Str) -> List<Text> { ask_each(connection, "OWNER", sample_keys()) }

pub fn routes(connection: Str) -> List<Text> { ask_each(connection, "ROUTE", sample_keys()) }

// Returns the node that a key ends up on, given its route.
pub fn last_node(route: Text) -> Text { Text(route.words().last() else panic("an empty route")) }

// Tracks the keys that `owners` and `routes` ask about.
pub fn track_keys(connection: Str) {
  expect send(connection, "TRACK {sample_keys().join(" ")}") == "OK 60"
}

// Returns the number after `name=` in a step's description.
pub fn field(step: Str, name: Str) -> Int {
  step.words().filter_map(word => word.strip_prefix("{name}=")?.to_int()).first()
    else panic("no {name} in {step}")
}
