// Carries out an operator's requests, and returns the replies.
import error
import semaphore
import tasks
import server/state_machine
import ./fleet { Fleet, Name, NodeId }
import ./hashing { Secret }
import ./memory
import ./name_watch { NameWatch, Renaming }
import ./names { Names }
import ./plans { Plan, Target }
import ./protocol { OperatorRequest }
import ./refusal { Refusal }
import ./scoring { Weight }
import ./state { Answer, Command, Engine, Query, State, View }
import ./steps { Basis, Step }

// Steps and plans wait in line for one permit. If they were counted side by side, each would need
// its own copy of the keys, and all but one would have to be counted again. Renames wait in the
// same line, so that a waiting step never drains a node that has since taken over its node's name.
pub shared port StepTurns = semaphore.Semaphore

pub fn respond(take request: OperatorRequest, edit watch: NameWatch) -> Text {
  // The only change that's made is the one that was asked for.
  claim before state_machine.execute<State, Command>(_, command) {
    match request {
      :init(weights) => command is :init(fleet) and fleet.weights == weights
      :track(keys) => command is :track(sent) and sent == keys
      :untrack(keys) => command is :untrack(sent) and sent == keys
      :drain(_, _) => command is :drain(_)
      :plan(_, _) => command is :plan(_)
      :commit(number) => command is :commit(sent, _) and sent == number
      :cancel(number) => command is :cancel(sent) and sent == number
      :rename(name, new_name) => command == :rename(name, new_name)
      :nodes | :steps(_) | :planned | :committed(_) => false
    }
  }

  claim if fails error.Error(_) { state_machine.execute failed or state_machine.look_up failed }

  // Each fleet has a new random secret.
  claim before Fleet.new(secret, _) { last Secret.random returned drawn and secret == drawn }

  // A reply is made from counts, steps, plans, names and weights alone, so it can't hold the
  // hash's secret.
  claim if succeeds {
    match request {
      :init(_) | :cancel(_) | :rename(_, _) => state_machine.execute returned _ and result == "OK"
      :track(_) | :untrack(_) =>
        last state_machine.execute<State, Command, Query, Answer> returned :tracking(count)
          and result == "OK {count}"
      :drain(name, to) =>
        last drain(name, to, _) returned step and result == "OK {step.describe(name)}"
      :steps(after) => last state_machine.look_up<State, Command, Query, Answer, Refusal, View>(
        _, query,
      ) returned :steps(steps, names)
        and query == :steps(after)
        and result == list_steps(steps, names)
      :committed(number) =>
        last state_machine.look_up<State, Command, Query, Answer, Refusal, View>(
          _, query,
        ) returned :steps(steps, names)
          and query == :committed(number)
          and result == list_steps(steps, names)
      :nodes =>
        last state_machine.look_up<State, Command, Query, Answer, Refusal, View> returned :fleet(
          fleet, names,
        ) and result == list_nodes(fleet.weights, names)
      :plan(name, target) =>
        last make_plan(name, target, _) returned plan and result == "OK {plan.describe(name)}"
      :commit(number) =>
        last commit(number) returned (step, name) and result == "OK {step.describe(name)}"
      :planned => last open_plan returned (plan, names) and result == list_plan(plan, names)
    }
  }

  match take request {
    :init(weights) => {
      _ = state_machine.execute(Engine, :init(Fleet.new(Secret.random(), weights)))
      "OK"
    }
    :track(keys) => {
      memory.check_room_to_track(tracked_count() + keys.size)
      "OK {change_tracking(:track(keys))}"
    }
    :untrack(keys) => "OK {change_tracking(:untrack(keys))}"
    :drain(name, to) => {
      check_no_plan()
      "OK {in_turn(() => drain(name, to, edit watch)).describe(name)}"
    }
    :plan(name, target) => {
      check_no_plan()
      "OK {in_turn(() => make_plan(name, target, edit watch)).describe(name)}"
    }
    :planned => {
      (plan, names) = open_plan()
      memory.check_room_to_list(plan?.gains.size else 0)
      list_plan(plan, names)
    }
    :commit(number) => {
      _ = planned_step(number)
      (step, name) = in_turn(() => commit(number))
      "OK {step.describe(name)}"
    }
    :committed(number) => {
      :steps(steps, names) =
        state_machine.look_up(Engine, :committed(number)) else fail Refusal.no_fleet
      list_steps(steps, names)
    }
    :cancel(number) => {
      _ = state_machine.execute(Engine, :cancel(number))
      "OK"
    }
    :rename(name, new_name) => {
      // A step asks the state before it joins the line. So does this, or it could get ahead of one.
      _ = tracked_count()
      in_turn(() => rename(name, new_name, edit watch))
      "OK"
    }
    :steps(after) => {
      :steps(steps, names) = state_machine.look_up(Engine, :steps(after)) else fail Refusal.no_fleet
      list_steps(steps, names)
    }
    :nodes => {
      :fleet(fleet, names) = state_machine.look_up(Engine, :fleet) else fail Refusal.no_fleet
      memory.check_room_to_list(fleet.weights.size)
      list_nodes(fleet.weights, names)
    }
  }
}

fn read_basis(count: memory.Count) -> Frozen<Basis> {
  memory.check_room_to_count(count, tracked_count())
  :basis(basis) = state_machine.look_up(Engine, :basis) else fail Refusal.no_fleet
  basis
}

fn open_plan() -> (Plan?, Frozen<Names>) {
  :open_plan(plan, names) = state_machine.look_up(Engine, :open_plan) else fail Refusal.no_fleet
  (plan, names)
}

// The state has the last word on these two refusals. They're also checked before the wait for a
// turn, and before the count, since each of those can be long.
fn check_no_plan() {
  if open_plan().0 is not none { fail Refusal.plan_open }
}

// Also returns the name of the step's node, which can't change while the plan is open.
fn planned_step(number: Size) -> (Step, Name) {
  claim if succeeds {
    last open_plan returned (_, shown) and result.1 == shown.name_of(result.0.node)
  }

  (open, names) = open_plan()
  plan = open else fail Refusal.no_plan
  if plan.number != number { fail Refusal.no_plan }
  (plan.step, names.name_of(plan.step.node))
}

fn tracked_count() -> Size {
  :tracking(count) = state_machine.look_up(Engine, :tracking) else fail Refusal.no_fleet
  count
}

// Returns the number of keys that are now tracked.
fn change_tracking(take command: Command) -> Size {
  :tracking(count) = state_machine.execute(Engine, command) else panic("the answer is a count")
  count
}

fn in_turn<R, E>(work: fn() -> R fails E) -> R {
  semaphore.with_permit(StepTurns, () => work()) catch tasks.CancelReason(_) {
    fail Refusal.try_later
  }
}

// Counting can take seconds, so it runs on another thread and not in the state machine, where every
// client would wait for it. Steps take turns, but the counts don't rely on that: if another step
// did get in first, this one would be counted again.
fn count_and_save<R: Copy + Owned>(
  name: Name,
  kind: memory.Count,
  edit watch: NameWatch,
  count: fn(Frozen<Basis>, NodeId) -> R fails Refusal,
  command_for: fn(R) -> Command,
) -> R {
  loop {
    check_no_plan()
    watch.check([name])
    basis = read_basis(kind)
    counted = count(basis, basis.node_called(name))
    if state_machine.execute(Engine, command_for(counted)) is not :overtaken { return counted }
  }
}

fn drain(name: Name, to: Weight, edit watch: NameWatch) -> Step {
  // Each try counts the step that was asked for on the state that was just read, and offers that.
  claim before count_step(counted, counted_node, counted_to) {
    last state_machine.look_up<State, Command, Query, Answer, Refusal, View> returned :basis(basis)
      and identical(counted, basis)
      and basis.names.name_of(counted_node) == name
      and counted_to == to
  }

  claim before state_machine.execute<State, Command>(_, command) {
    last count_step returned step and command is :drain(sent) and sent == step
  }

  // The step that's reported is one that was taken.
  claim if succeeds {
    any state_machine.execute<State, Command, Query, Answer>(_, command) returned answer {
      answer is not :overtaken and command is :drain(sent) and sent == result
    }
  }

  count_and_save(
    name,
    :step,
    edit watch,
    (basis, node) => count_step(basis, node, to),
    step => :drain(step),
  )
}

// The prover can't see into another task, so it's only tested that this returns what `next_step`
// does.
fn count_step(basis: Frozen<Basis>, node: NodeId, to: Weight) -> Step {
  memory.compute_if_room(() => basis.next_step(node, to))
}

fn make_plan(name: Name, target: Target, edit watch: NameWatch) -> Plan {
  claim before count_plan(counted, counted_node, counted_target) {
    last state_machine.look_up<State, Command, Query, Answer, Refusal, View> returned :basis(basis)
      and identical(counted, basis)
      and basis.names.name_of(counted_node) == name
      and counted_target == target
  }

  claim before state_machine.execute<State, Command>(_, command) {
    last count_plan returned plan and command is :plan(sent) and sent == plan
  }

  claim if succeeds {
    any state_machine.execute<State, Command, Query, Answer>(_, command) returned answer {
      answer is not :overtaken and command is :plan(sent) and sent == result
    }
  }

  count_and_save(
    name,
    :plan,
    edit watch,
    (basis, node) => count_plan(basis, node, target),
    plan => :plan(plan),
  )
}

fn count_plan(basis: Frozen<Basis>, node: NodeId, target: Target) -> Plan {
  memory.compute_if_room(() => plans.next_plan(basis, node, target))
}

// No step can overtake this one while its plan is open. If the plan is cancelled during the count,
// the state refuses it.
fn commit(number: Size) -> (Step, Name) {
  // The step is counted afresh, and the one that's reported is the one that was taken.
  claim before count_step(counted, _, _) {
    last state_machine.look_up<State, Command, Query, Answer, Refusal, View> returned :basis(basis)
      and identical(counted, basis)
  }

  claim before state_machine.execute<State, Command>(_, command) {
    last count_step returned step and command == :commit(number, step)
  }

  claim if succeeds {
    any state_machine.execute<State, Command, Query, Answer>(_, command) returned _ {
      command == :commit(number, result.0)
    }
  }

  claim if succeeds { last planned_step returned (_, shown) and result.1 == shown }

  (planned, name) = planned_step(number)
  step = count_step(read_basis(:step), planned.node, planned.to)
  _ = state_machine.execute(Engine, :commit(number, step))
  (step, name)
}

fn rename(name: Name, new_name: Name, edit watch: NameWatch) {
  watch.check([name, new_name])
  renaming = Renaming.new(name, new_name)
  _ = state_machine.execute(Engine, :rename(name, new_name)) catch e {
    may_be_done = e is error.Error(failure) and not failure.had_no_effect()
    if not may_be_done { renaming.withdraw() }
    fail e
  }

  if new_name == name { renaming.withdraw() } else { watch.log_own(renaming) }
}

fn list_plan(open: Plan?, names: Names) -> Text {
  plan = open else return listing([])
  gains = plan.gains.map(gain => "{names.name_of(gain.node)} {gain.count}")
  listing([plan.describe(names.name_of(plan.step.node))] + gains)
}

fn list_steps(steps: [Step], names: Names) -> Text {
  listing(steps.map(step => step.describe(names.name_of(step.node))))
}

fn list_nodes(weights: Map<NodeId, Weight>, names: Names) -> Text {
  listing(weights.map((node, weight) => "{names.name_of(node)} {weight}"))
}

fn listing(rows: [Text]) -> Text {
  var reply = "OK {rows.size}"
  for row in rows { reply.add("\n{row}") }
  reply
}
