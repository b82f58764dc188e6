import ./hashing { Secret }

fn restored(saved: State) -> State {
  var state = State.new()
  saved.each_row(row => state.restore(row))
  state
}

expect restored(State.new()).look_up(:fleet) is :no_fleet

test "a snapshot's rows hold the fleet, every tracked key and every step" {
  key_count = each(0, 1, keys_per_row - 1, keys_per_row, keys_per_row + 1, 2 * keys_per_row + 7)
  fleet = Fleet.new(Secret.new([7; 16]), Map.of_pairs([("b", 9), ("a", 9)]))
  var state = State.new()
  _ = state.execute(:init(fleet))
  _ = state.execute(:track(List.filled_by(key_count, i => concat(["key-{i}"]))))
  for to in [5, 0] {
    :basis(basis) = state.look_up(:basis) else panic("there's a fleet")
    expect state.execute(:drain(basis.next_step("a", to))) is :done
  }

  expect restored(state) == state
}

fn State.basis(self) -> Basis {
  :basis(basis) = @look_up(:basis) else panic("there's a fleet")
  basis
}

fn with_two_nodes() -> State {
  State { fleet: Fleet.new(Secret.new([7; 16]), Map.of_pairs([("b", 9), ("a", 9)])) }
}

// Taking turns keeps these from happening, but the state doesn't rely on that.
test "a count that's out of date is never used" {
  var state = with_two_nodes()
  first = state.basis()
  expect state.execute(:plan(plans.next_plan(first, "a", :weight(5)))) is :done
  expect state.execute(:drain(first.next_step("b", 5))) fails :plan_open
  expect state.execute(:plan(plans.next_plan(state.basis(), "b", :weight(5)))) fails :plan_open

  expect state.execute(:cancel(1)) is :done
  expect state.execute(:plan(plans.next_plan(first, "b", :weight(5)))) is :overtaken

  second = state.basis()
  expect state.execute(:drain(second.next_step("a", 5))) is :done
  expect state.execute(:plan(plans.next_plan(second, "b", :weight(5)))) is :overtaken
  expect state.open_plan is none
}

test "a commit can only take the step that was planned" {
  var state = with_two_nodes()
  expect state.execute(:plan(plans.next_plan(state.basis(), "a", :weight(5)))) is :done
  step = state.basis().next_step("a", 5)
  for other in [Step { ..step, node: "b" }, Step { ..step, to: 4 }, Step { ..step, number: 2 }] {
    expect state.execute(:commit(1, other)) fails :no_plan
  }

  expect state.execute(:commit(2, step)) fails :no_plan
  expect state.execute(:commit(1, step)) is :done
}

fn State.swap_names(edit self) {
  for (name, new_name) in [("a", "spare"), ("b", "a"), ("spare", "b")] {
    expect @execute(:rename(name, new_name)) is :done
  }
}

fn State.owner(self, key: Str) -> Name {
  :owner(name) = @look_up(:owner(concat([key]))) else panic("there's a fleet")
  name
}

test "nodes that swap names keep their own keys, and a snapshot holds the names" {
  before = with_two_nodes()
  var state = copy before
  state.swap_names()
  for i in 0..50 { expect state.owner("key-{i}") != before.owner("key-{i}") }
  expect restored(state) == state
}

// Taking turns keeps this from happening too.
test "a step that was counted before a name was handed on still drains its own node" {
  var state = with_two_nodes()
  basis = state.basis()
  state.swap_names()
  expect state.execute(:drain(basis.next_step(basis.node_called("a"), 0))) is :done
  for i in 0..50 { expect state.owner("key-{i}") == "a" }
}

test "renaming a node to its own name changes nothing" {
  var state = with_two_nodes()
  expect state.execute(:rename("a", "a")) is :done
  expect state == with_two_nodes()
}
