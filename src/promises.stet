// What clients can rely on from one command to the next. Each function asks, runs a command and
// asks again, and is proved to return true. Nothing calls them.
part of state

// Whatever the command, a client is told the same owner after it, unless it drained that owner.
// If the owner was renamed, the client is told its new name.
pub fn only_a_drain_moves_a_key(edit state: State, command: Command, key: List<u8>) -> Bool
    fails nothing {
  claim result

  :owner(old_owner) = state.look_up(:owner(key)) else return true
  spec before = state.fleet
  may_move =
    command is :drain(step) | :commit(_, step) and state.names.name_of(step.node) == old_owner
  is_done = (state.execute(command) is :done) catch _ { false }
  :owner(new_owner) = state.look_up(:owner(key)) else return false
  proof if command is :drain(step) | :commit(_, step)
      and before is some(was)
      and state.fleet is some(now)
      and now.is_lowered_from(was, step.node) {
    fleet.only_drained_keys_move(was, now, step.node, was.digest(key))
  }

  if is_done and command is :rename(name, new_name) and name == old_owner {
    new_owner == new_name
  } else {
    new_owner == old_owner or may_move
  }
}

// Whatever the command, ROUTE's answer is the same if a plan was open before it and still is.
pub fn route_stays_while_a_plan_is_open(edit state: State, command: Command, key: List<u8>) -> Bool
    fails nothing {
  claim result

  if state.open_plan is none { return true }
  :route(old_owner, old_next) = state.look_up(:route(key)) else return false
  _ = state.execute(command) catch _ {}
  if state.open_plan is none { return true }
  :route(owner, next) = state.look_up(:route(key)) else return false
  owner == old_owner and next == old_next
}

// A commit gives each key the last node that ROUTE named.
pub fn commit_follows_the_route(edit state: State, number: Size, step: Step, key: List<u8>) -> Bool
    fails nothing {
  claim result

  :route(old_owner, next) = state.look_up(:route(key)) else return true
  _ = state.execute(:commit(number, step)) catch _ { return true }
  :owner(owner) = state.look_up(:owner(key)) else return false
  owner == (next else old_owner)
}
