// Runs generated requests on the real server, and on a plain model that's written from README.md.
// The model doesn't know the secret, so it takes each key's owner from what a client is told.
import server/scenarios
import ./scenes { Stop, ask_each, field, last_node, restart, send, sign_in, with_server }

with scenarios

table Node | first_weight: Int {
  a        | 3
  b        | 2
  c        | 1
}

type SmallWeight = Int where 0 <= it <= 3
type Name = a | b | c | d
type Group = short | long | cased

type Action =
  | track(Group)
  | untrack(Group)
  | drain(Node, SmallWeight)
  | plan(Node, SmallWeight)
  | plan_within(Node, budget: SmallWeight)
  | commit(is_stale: Bool)
  | cancel(is_stale: Bool)
  | rename(Name, new_name: Name)
  | restart(Stop)

type Actions = List<Action> where it.size <= 10

// The keys in a group are nearly the same, so a server that read only part of each would mix them
// up.
fn Group.keys(self) -> List<Text> {
  List.filled_by(8, i => match self {
    :short => "k".repeat(i + 1)
    :long => "{"k".repeat(1_023)}{i}"
    :cased => "{"k".repeat(i)}Ké"
  })
}

// Returns what OWNER or ROUTE says of each key.
fn ask(command: Str) -> Map<Text, Text> {
  keys = Group.all.flat_map(group => group.keys())
  var answers = Map<Text, Text>()
  for i, answer in ask_each("client", command, keys) { answers[keys[i]] = answer }
  answers
}

data OpenPlan { node: Node, to: Int, routes: Map<Text, Text>, listing: Text }

data Model {
  names: List<Text>,
  weights: List<Int>,
  owners: Map<Text, Text>,
  tracked: Set<Text> = Set(),
  steps: List<Text> = [],
  plans_made: Int = 0,
  open_plan: OpenPlan? = none,
  committed_at: Map<Int, Int> = Map(),  // where each committed plan is in `steps`
}

fn Model.name(self, node: Node) -> Text { @names[Int(node)] }

fn Model.refusal(self, node: Node, to: Int) -> Str? {
  from = @weights[Int(node)]
  if @open_plan is not none { return "plan_open" }
  if to >= from { return "not_lower" }
  if @weights.sum() - from + to == 0 { "no_live_node" } else { none }
}

// Describes a step after which the keys have the owners in `after`.
fn Model.counts(self, node: Node, to: Int, after: Map<Text, Text>) -> Text {
  expect after.all((key, owner) => owner == @owners[key] or @owners[key] == @name(node))
  moved = @tracked.count(key => after[key] != @owners[key])
  kept = @tracked.count(key => after[key] == @name(node))
  change = "node={@name(node)} from={@weights[Int(node)]} to={to}"
  "{change} moved={moved} kept={kept} tracked={@tracked.size}"
}

fn Model.take_step(edit self, reply: Str, node: Node, to: Int, after: Map<Text, Text>) {
  step = "step={@steps.size + 1} {@counts(node, to, after)}"
  expect reply == "OK {step}"
  @weights[Int(node)] = to
  @owners = after
  @steps.push(step)
}

fn Model.drain(edit self, node: Node, to: Int) {
  reply = send("op", "DRAIN {@name(node)} {to}")
  if @refusal(node, to) is some(reason) {
    expect reply == "ERR {reason}"
  } else {
    @take_step(reply, node, to, ask("OWNER"))
  }
}

fn last_nodes(routes: Map<Text, Text>) -> Map<Text, Text> {
  Map.of_pairs(routes.map((key, route) => (key, last_node(route))))
}

fn Model.open(edit self, reply: Str, node: Node, to: Int) {
  routes = ask("ROUTE")
  after = last_nodes(routes)
  for key, route in routes {
    expect route
      == if after[key] == @owners[key] { after[key] } else { "{@owners[key]} {after[key]}" }
  }

  @plans_made += 1
  var rows: List<Text> = ["plan={@plans_made} {@counts(node, to, after)}"]
  expect reply == "OK {rows[0]}"
  for other in Node.all {
    gain = @tracked.count(key => routes[key] == "{@name(node)} {@name(other)}")
    if gain > 0 { rows.push("{@name(other)} {gain}") }
  }

  @open_plan = OpenPlan { node, to, routes, listing: "OK {rows.size}\n{rows.join("\n")}" }
}

// Returns how many keys the plan moves, or none if it's refused.
fn Model.plan(edit self, node: Node, to: Int) -> Int? {
  reply = send("op", "PLAN {@name(node)} {to}")
  if @refusal(node, to) is some(reason) {
    expect reply == "ERR {reason}"
    return none
  }

  @open(reply, node, to)
  field(reply, "moved")
}

// The model finds the weight by planning each one in turn.
fn Model.plan_within(edit self, node: Node, budget: Int) {
  request = "PLAN {@name(node)} MAX {budget}"
  from = @weights[Int(node)]
  refusal = @refusal(node, max(from - 1, 0))
    else if @tracked.is_empty() { some("nothing_tracked") } else { none }
  if refusal is some(reason) {
    expect send("op", request) == "ERR {reason}"
    return
  }

  for to in 0..from {
    moved = @plan(node, to) else continue
    @cancel(@plans_made)
    if moved <= budget { return @open(send("op", request), node, to) }
  }

  expect send("op", request) == "ERR over_budget"
}

fn Model.commit(edit self, number: Int) {
  reply = send("op", "COMMIT {number}")
  if number == @plans_made and @open_plan.take() is some(plan) {
    @committed_at[number] = @steps.size
    @take_step(reply, plan.node, plan.to, last_nodes(plan.routes))
  } else {
    expect reply == "ERR no_plan"
  }
}

fn Model.cancel(edit self, number: Int) {
  was_open = number == @plans_made and @open_plan.take() is not none
  expect send("op", "CANCEL {number}") == if was_open { "OK" } else { "ERR no_plan" }
}

fn Model.rename(edit self, name: Str, new_name: Str) {
  reply = send("op", "RENAME {name} {new_name}")
  at = @names.find_where(each => each == name) else {
    expect reply == "ERR unknown_node"
    return
  }

  if new_name != name and @names.any(each => each == new_name) {
    expect reply == "ERR duplicate_node"
  } else if new_name != name and @open_plan is not none and @weights[at] > 0 {
    expect reply == "ERR plan_open"
  } else {
    expect reply == "OK"
    @names[at] = new_name
    @owners = Map.of_pairs(
      @owners.map((key, owner) => (key, Text(if owner == name { new_name } else { owner })))
    )
    for edit step in @steps { step = step.replace(" node={name} ", " node={new_name} ") }
  }
}

fn Model.take_action(edit self, action: Action) {
  match action {
    :track(group) => {
      @tracked.extend(group.keys())
      expect send("op", "TRACK {group.keys().join(" ")}") == "OK {@tracked.size}"
    }
    :untrack(group) => {
      for key in group.keys()[..5] { @tracked.swap_remove(key) }
      expect send("op", "UNTRACK {group.keys()[..5].join(" ")}") == "OK {@tracked.size}"
    }
    :drain(node, to) => @drain(node, to)
    :plan(node, to) => _ = @plan(node, to)
    :plan_within(node, budget) => @plan_within(node, budget)
    :commit(is_stale) => @commit(max(@plans_made - Int(is_stale), 0))
    :cancel(is_stale) => @cancel(max(@plans_made - Int(is_stale), 0))
    :rename(name, new_name) => @rename(name.name, new_name.name)
    :restart(stop) => restart(stop)
  }
}

fn Model.expect_agreement(self) {
  nodes = Node.all.map(node => "\n{@name(node)} {@weights[Int(node)]}")
  expect send("op", "NODES") == "OK 3{nodes.join("")}"
  expect send("op", "STEPS") == "OK {@steps.size}{@steps.map(step => "\n{step}").join("")}"
  expect send("op", "PLANNED") == (@open_plan?.listing else "OK 0")
  for number in 0..=@plans_made + 1 {
    listing = @committed_at.get(number).map(at => "OK 1\n{@steps[at]}") else "OK 0"
    expect send("op", "COMMITTED {number}") == listing
  }

  expect ask("OWNER") == @owners
  expect ask("ROUTE") == (@open_plan?.routes else @owners)
  expect @owners.all((_, owner) => @names.find(owner) is some(at) and @weights[at] > 0)
}

fn play(actions: [Action]) {
  with_server(() => {
    sign_in("op")
    nodes = Node.all.map(node => "{node.name}={node.first_weight}")
    expect send("op", "INIT {nodes.join(" ")}") == "OK"
    var model = Model {
      names: Node.all.map(node => Text(node.name)),
      weights: Node.all.map(node => node.first_weight),
      owners: ask("OWNER"),
    }

    for action in actions {
      model.take_action(action)
      model.expect_agreement()
    }
  })
}

test "the server agrees with a plain model" (actions: Actions) { play(actions) }

test "each step counts the very keys that a client sees move, however long they are" {
  play([:track(:long), :drain(:a, 1), :track(:short), :track(:cased), :drain(:b, 0), :drain(:a, 0)])
}

test "plans agree with the model while keys come and go" {
  play([
    :track(:long),
    :plan(:a, 1),
    :track(:short),
    :restart(:sigterm),
    :commit(false),
    :plan_within(:b, 3),
    :untrack(:long),
    :commit(true),
    :restart(:power_loss),
    :commit(false),
    :plan_within(:a, 0),
    :cancel(false),
  ])
}

test "renames agree with the model while names are handed on" {
  play([
    :track(:short),
    :drain(:a, 2),
    :rename(:a, :d),
    :rename(:b, :a),
    :drain(:c, 0),
    :restart(:power_loss),
    :plan(:b, 1),
    :rename(:a, :b),
    :rename(:c, :b),
    :restart(:sigterm),
    :commit(false),
    :rename(:d, :c),
    :plan_within(:a, 3),
  ])
}
