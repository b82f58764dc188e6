// Scripted clients keep asking about their keys while an operator drains a node.
import fake_net
import semaphore
import system { FakeDisk }
import test_peers { with_peers }
import ./state { State }
import ./turns

with fake_net, Fs, Disk, FileInfo, FileControl = FakeDisk.new()

const port = 7000
const token: Literal = "0123456789abcdef0123456789abcdef"
const key_count = 30

fn run_server() {
  with Engine = state_machine.new(),
      turns.Turns = semaphore.Semaphore.new(1),
      name_watch.Renames = name_watch.RenameLog.new() {
    tokens = config.tokens_from_argument("operator:{token}")
    state_machine.run(
      Engine,
      "data",
      State.new,
      execute: State.execute,
      look_up: State.look_up,
      serve: () => {
        _ = listener.serve(
          "127.0.0.1",
          port,
          options(),
          _ => {},
          connection => handle_connection(edit connection, tokens),
          send_goodbye,
        )
      },
    )
  }
}

fn dial(after_ms: Int) -> test_peers.Step { test_peers.Step { after_ms, action: :dial(port) } }

// Asks about every key, 20 times over 2 s.
fn client(name: Str, start_ms: Int) -> test_peers.Client {
  questions = List.filled_by(key_count, i => "OWNER key-{i}\n").join("")
  test_peers.Client {
    name,
    steps: [dial(start_ms)] + List.filled(20, test_peers.send(100, questions)),
  }
}

test "during a drain, clients see each of the node's keys move once, and no other key move" {
  operator_script = [
    dial(100),
    test_peers.send(0, "AUTH {token}\nINIT a=300 b=100 c=100\n"),
    test_peers.send(0, "TRACK {List.filled_by(key_count, i => "key-{i}").join(" ")}\n"),
    test_peers.send(700, "DRAIN a 100\n"),
    test_peers.send(400, "DRAIN a 30\n"),
    test_peers.send(400, "DRAIN a 0\n"),
  ]
  peers = [
    test_peers.Client { name: "op", steps: operator_script },
    client("x", 300),
    client("y", 350),
  ]
  var replies = Map<Text, List<Text>>()
  outcome = with_peers(
    3s,
    [],
    peers,
    (event, received) => {
      while test_peers.read_line(edit received) is some(line) {
        replies.get_or_insert(event.peer, []).push(line.utf8_lossy())
      }

      []
    },
    () => run_server() catch e { panic("the server failed: {e}") },
  )
  expect outcome.unfinished_steps.is_empty()

  var moved = 0
  for key in 0..key_count {
    // Each client's answers for this key, without repeats.
    histories = ["x", "y"].map(name => {
      var history = List.filled_by(20, round => replies[name][round * key_count + key])
      history.dedup()
      history
    })

    expect histories[0] == histories[1]
    expect histories[0] is ["OK b" | "OK c"] | ["OK a", "OK b" | "OK c"]
    if histories[0].size == 2 { moved += 1 }
  }

  counts = replies["op"].flat_map(
    reply => reply.words().filter_map(word => word.strip_prefix("moved=")?.to_int())
  )
  expect counts.size == 3 and counts.sum() == moved and moved > 0
}
