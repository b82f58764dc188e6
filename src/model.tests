// Runs generated requests on the real server, and on a plain model that's written from README.md.
// The model doesn't know the secret, so it takes each key's owner from what a client is told.
import server/scenarios
import ./scenes { restart, send, sign_in, with_server }

with scenarios

table Node | first_weight: Int {
  a        | 3
  b        | 2
  c        | 1
}

type SmallWeight = Int where 0 <= it <= 3
type Group = short | long | cased
type Action = track(Group) | untrack(Group) | drain(Node, SmallWeight) | restart(is_clean: Bool)
type Actions = List<Action> where it.size <= 10

// The keys in a group are nearly the same, so a server that read only part of each would mix them
// up.
fn Group.keys(self) -> List<Text> {
  List.filled_by(8, i => match self {
    :short => "k".repeat(i + 1)
    :long => "{"k".repeat(1_023)}{i}"
    :cased => "{"k".repeat(i)}Ké"
  })
}

fn ask_owners() -> Map<Text, Text> {
  keys = Group.all.flat_map(group => group.keys())
  replies = send("client", keys.map(key => "OWNER {key}").join("\n"))
  var owners = Map<Text, Text>()
  for i, reply in replies.lines() { owners[keys[i]] = reply.trim_prefix("OK ") }
  expect owners.size == keys.size
  owners
}

data Model {
  weights: List<Int>,
  owners: Map<Text, Text>,
  tracked: Set<Text> = Set(),
  steps: List<Text> = [],
}

fn Model.drain(edit self, node: Node, to: Int) {
  reply = send("op", "DRAIN {node.name} {to}")
  from = @weights[Int(node)]
  if to >= from {
    expect reply == "ERR not_lower"
  } else if @weights.sum() - from + to == 0 {
    expect reply == "ERR no_live_node"
  } else {
    after = ask_owners()
    expect after.all((key, owner) => owner == @owners[key] or @owners[key] == node.name)
    moved = @tracked.count(key => after[key] != @owners[key])
    kept = @tracked.count(key => after[key] == node.name)
    counts = "moved={moved} kept={kept} tracked={@tracked.size}"
    step = "step={@steps.size + 1} node={node.name} from={from} to={to} {counts}"
    expect reply == "OK {step}"

    @weights[Int(node)] = to
    @owners = after
    @steps.push(step)
  }
}

fn Model.take_action(edit self, action: Action) {
  match action {
    :track(group) => {
      @tracked.extend(group.keys())
      expect send("op", "TRACK {group.keys().join(" ")}") == "OK {@tracked.size}"
    }
    :untrack(group) => {
      for key in group.keys()[..5] { @tracked.swap_remove(key) }
      expect send("op", "UNTRACK {group.keys()[..5].join(" ")}") == "OK {@tracked.size}"
    }
    :drain(node, to) => @drain(node, to)
    :restart(is_clean) => restart(is_clean)
  }
}

fn Model.expect_agreement(self) {
  nodes = Node.all.map(node => "\n{node.name} {@weights[Int(node)]}")
  expect send("op", "NODES") == "OK 3{nodes.join("")}"
  expect send("op", "STEPS") == "OK {@steps.size}{@steps.map(step => "\n{step}").join("")}"
  expect ask_owners() == @owners
  expect @owners.all((_, owner) => Node.from_name(owner) is some(node) and @weights[Int(node)] > 0)
}

fn play(actions: [Action]) {
  with_server(() => {
    sign_in("op")
    nodes = Node.all.map(node => "{node.name}={node.first_weight}")
    expect send("op", "INIT {nodes.join(" ")}") == "OK"
    var model = Model { weights: Node.all.map(node => node.first_weight), owners: ask_owners() }
    for action in actions {
      model.take_action(action)
      model.expect_agreement()
    }
  })
}

test "the server agrees with a plain model" (actions: Actions) { play(actions) }

test "each step counts the very keys that a client sees move, however long they are" {
  play([:track(:long), :drain(:a, 1), :track(:short), :track(:cased), :drain(:b, 0), :drain(:a, 0)])
}
