// Helpers for the tests that run the real main on a simulated network, disk and clock.
import server/scenarios { close, power_loss, send_sigterm, start, write_bytes }
import ./main

pub const token = "0123456789abcdef0123456789abcdef"

pub const settings: List<Str> = [
  "--listen",
  "127.0.0.1:8090",
  "--data",
  "data",
  "OPERATOR_TOKEN={token}",
]

pub fn with_server(scenario: fn()) { scenarios.run(main.main, settings: settings, scenario) }

// Sends a request on the named connection, which stays open. Returns the reply, which is empty if
// there wasn't one.
pub fn send(connection: Str, request: Str) -> Text {
  write_bytes(connection, "{request}\n", 10s).bytes().utf8_lossy().trim_end()
}

pub fn sign_in(connection: Str) { expect send(connection, "AUTH {token}") == "OK" }

// A clean stop leaves a snapshot, and a power failure leaves the log. The connections "op" and
// "client" have to be open, and can be used again afterwards.
pub fn restart(is_clean: Bool) {
  if is_clean { send_sigterm() } else { power_loss() }
  start([])
  for connection in ["op", "client"] { close(connection) }
  sign_in("op")
}

// Sends a command for each key in one go, and returns what follows each `OK`.
pub fn ask_each(connection: Str, command: Str, keys: [Text]) -> List<Text> {
  replies = send(connection, keys.map(key => "{command} {key}").join("\n"))
  expect replies.lines().size == keys.size
  replies.lines().map(reply => Text(reply.strip_prefix("OK ") else panic("refused: {reply}")))
}

fn sample_keys() -> List<Text> { List.filled_by(60, i => "key-{i}") }

pub fn owners(connection: Str) -> List<Text> { ask_each(connection, "OWNER", sample_keys()) }

pub fn routes(connection: Str) -> List<Text> { ask_each(connection, "ROUTE", sample_keys()) }

// Returns the node that a key ends up on, given its route.
pub fn last_node(route: Text) -> Text { Text(route.words().last() else panic("an empty route")) }

// Tracks the keys that `owners` and `routes` ask about.
pub fn track_keys(connection: Str) {
  expect send(connection, "TRACK {sample_keys().join(" ")}") == "OK 60"
}

// Returns the number after `name=` in a step's description.
pub fn field(step: Str, name: Str) -> Int {
  step.words().filter_map(word => word.strip_prefix("{name}=")?.to_int()).first()
    else panic("no {name} in {step}")
}
