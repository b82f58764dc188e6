// Carries out the requests that take turns: DRAIN, PLAN, COMMIT and RENAME.
import error
import semaphore
import tasks
import server/state_machine
import ./memory
import ./name_watch { NameWatch, Renaming }
import ./node_ids { Name, NodeId }
import ./plans { Plan, Target }
import ./queries
import ./refusal { Refusal }
import ./scoring { Weight }
import ./state { Answer, Command, Engine, Query, State, View }
import ./steps { Basis, Step }

// They all wait in line for one permit. If counts ran side by side, each would need its own copy of
// the keys, and all but one would have to be made again. If a rename didn't wait, a step that came
// before it could drain a node that had since taken over its node's name.
pub shared port Turns = semaphore.Semaphore

// ## Joining the line

pub fn drain_in_turn(name: Name, to: Weight, edit watch: NameWatch) -> Step {
  in_turn(check_no_plan, () => drain(name, to, edit watch))
}

pub fn plan_in_turn(name: Name, target: Target, edit watch: NameWatch) -> Plan {
  in_turn(check_no_plan, () => make_plan(name, target, edit watch))
}

pub fn commit_in_turn(number: Size) -> (Step, Name) {
  in_turn(() => check_plan_is_open(number), () => commit(number))
}

pub fn rename_in_turn(name: Name, new_name: Name, edit watch: NameWatch) {
  in_turn(check_fleet_exists, () => rename(name, new_name, edit watch))
}

// The wait can be long, so a request is first checked on arrival. That check has to ask the state
// exactly once. The state may keep its callers waiting, but answers them in order, so requests then
// join the line in the order that they came. One that didn't ask could get ahead of the others.
fn in_turn<R, E>(check_on_arrival: fn() fails E, work: fn() -> R fails E) -> R {
  check_on_arrival()
  semaphore.with_permit(Turns, () => work()) catch tasks.CancelReason(_) { fail Refusal.try_later }
}

// ## Early refusals

// These save a wait or a count. The state has the last word, when it gets the command.
fn check_fleet_exists() {
  if state_machine.look_up(Engine, :tracking) is :no_fleet { fail Refusal.no_fleet }
}

fn check_no_plan() {
  if queries.open_plan().0 is not none { fail Refusal.plan_open }
}

fn check_plan_is_open(number: Size) { _ = planned_step(number) }

// ## In a request's turn

// Counting can take seconds, so it runs on another thread and not in the state machine, where every
// client would wait for it. Steps take turns, but the counts don't rely on that: if another step
// did get in first, this one would be counted again.
fn count_and_save<R: Copy + Owned>(
  name: Name,
  kind: memory.Count,
  edit watch: NameWatch,
  count: fn(Frozen<Basis>, NodeId) -> R fails Refusal,
  command_for: fn(R) -> Command,
) -> R {
  loop {
    check_no_plan()
    watch.check([name])
    basis = read_basis(kind)
    counted = count(basis, basis.node_called(name))
    if state_machine.execute(Engine, command_for(counted)) is not :overtaken { return counted }
  }
}

fn read_basis(count: memory.Count) -> Frozen<Basis> {
  memory.check_room_to_count(count, queries.tracked_count())
  :basis(basis) = state_machine.look_up(Engine, :basis) else fail Refusal.no_fleet
  basis
}

fn drain(name: Name, to: Weight, edit watch: NameWatch) -> Step {
  // Each try counts the step that was asked for on the state that was just read, and offers that.
  claim before count_step(counted, counted_node, counted_to) {
    last state_machine.look_up<State, Command, Query, Answer, Refusal, View> returned :basis(basis)
      and identical(counted, basis)
      and basis.names.name_of(counted_node) == name
      and counted_to == to
  }

  claim before state_machine.execute<State, Command>(_, command) {
    last count_step returned step and command is :drain(sent) and sent == step
  }

  // The step that's reported is one that was taken.
  claim if succeeds {
    any state_machine.execute<State, Command, Query, Answer>(_, command) returned answer {
      answer is not :overtaken and command is :drain(sent) and sent == result
    }
  }

  count_and_save(
    name,
    :step,
    edit watch,
    (basis, node) => count_step(basis, node, to),
    step => :drain(step),
  )
}

// The prover can't see into another task, so it's only tested that this returns what `next_step`
// does.
fn count_step(basis: Frozen<Basis>, node: NodeId, to: Weight) -> Step {
  memory.compute_if_room(() => basis.next_step(node, to))
}

fn make_plan(name: Name, target: Target, edit watch: NameWatch) -> Plan {
  claim before count_plan(counted, counted_node, counted_target) {
    last state_machine.look_up<State, Command, Query, Answer, Refusal, View> returned :basis(basis)
      and identical(counted, basis)
      and basis.names.name_of(counted_node) == name
      and counted_target == target
  }

  claim before state_machine.execute<State, Command>(_, command) {
    last count_plan returned plan and command is :plan(sent) and sent == plan
  }

  claim if succeeds {
    any state_machine.execute<State, Command, Query, Answer>(_, command) returned answer {
      answer is not :overtaken and command is :plan(sent) and sent == result
    }
  }

  count_and_save(
    name,
    :plan,
    edit watch,
    (basis, node) => count_plan(basis, node, target),
    plan => :plan(plan),
  )
}

fn count_plan(basis: Frozen<Basis>, node: NodeId, target: Target) -> Plan {
  memory.compute_if_room(() => plans.next_plan(basis, node, target))
}

// No step can overtake this one while its plan is open. If the plan is cancelled during the count,
// the state refuses it.
fn commit(number: Size) -> (Step, Name) {
  // The step is counted afresh, and the one that's reported is the one that was taken.
  claim before count_step(counted, _, _) {
    last state_machine.look_up<State, Command, Query, Answer, Refusal, View> returned :basis(basis)
      and identical(counted, basis)
  }

  claim before state_machine.execute<State, Command>(_, command) {
    last count_step returned step and command == :commit(number, step)
  }

  claim if succeeds {
    any state_machine.execute<State, Command, Query, Answer>(_, command) returned _ {
      command == :commit(number, result.0)
    }
  }

  claim if succeeds { last planned_step returned (_, shown) and result.1 == shown }

  (planned, name) = planned_step(number)
  step = count_step(read_basis(:step), planned.node, planned.to)
  _ = state_machine.execute(Engine, :commit(number, step))
  (step, name)
}

// Also returns the name of the step's node, which can't change while the plan is open.
fn planned_step(number: Size) -> (Step, Name) {
  claim if succeeds {
    last queries.open_plan returned (_, shown) and result.1 == shown.name_of(result.0.node)
  }

  (open, names) = queries.open_plan()
  plan = open else fail Refusal.no_plan
  if plan.number != number { fail Refusal.no_plan }
  (plan.step, names.name_of(plan.step.node))
}

fn rename(name: Name, new_name: Name, edit watch: NameWatch) {
  watch.check([name, new_name])
  renaming = Renaming.new(name, new_name)
  _ = state_machine.execute(Engine, :rename(name, new_name)) catch e {
    may_be_done = e is error.Error(failure) and not failure.had_no_effect()
    if not may_be_done { renaming.withdraw() }
    fail e
  }

  if new_name == name { renaming.withdraw() } else { watch.log_own(renaming) }
}
