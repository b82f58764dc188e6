// Carries out an operator's requests, and returns the replies.
import error
import server/state_machine
import ./fleet { Fleet, NodeId }
import ./hashing { Secret }
import ./memory
import ./name_watch { NameWatch }
import ./names { Names }
import ./plans { Plan }
import ./protocol { OperatorRequest }
import ./queries
import ./refusal { Refusal }
import ./scoring { Weight }
import ./state { Answer, Command, Engine, Query, State, View }
import ./steps { Step }
import ./turns

pub fn respond(take request: OperatorRequest, edit watch: NameWatch) -> Text {
  // The only change that's made is the one that was asked for.
  claim before state_machine.execute<State, Command>(_, command) {
    match request {
      :init(weights) => command is :init(fleet) and fleet.weights == weights
      :track(keys) => command is :track(sent) and sent == keys
      :untrack(keys) => command is :untrack(sent) and sent == keys
      :drain(_, _) => command is :drain(_)
      :plan(_, _) => command is :plan(_)
      :commit(number) => command is :commit(sent, _) and sent == number
      :cancel(number) => command is :cancel(sent) and sent == number
      :rename(name, new_name) => command == :rename(name, new_name)
      :nodes | :steps(_) | :planned | :committed(_) => false
    }
  }

  claim if fails error.Error(_) { state_machine.execute failed or state_machine.look_up failed }

  // Each fleet has a new random secret.
  claim before Fleet.new(secret, _) { last Secret.random returned drawn and secret == drawn }

  // A reply is made from counts, steps, plans, names and weights alone, so it can't hold the
  // hash's secret.
  claim if succeeds {
    match request {
      :init(_) | :cancel(_) | :rename(_, _) => state_machine.execute returned _ and result == "OK"
      :track(_) | :untrack(_) =>
        last state_machine.execute<State, Command, Query, Answer> returned :tracking(count)
          and result == "OK {count}"
      :drain(name, to) =>
        last turns.drain(name, to, _) returned step and result == "OK {step.describe(name)}"
      :steps(after) => last state_machine.look_up<State, Command, Query, Answer, Refusal, View>(
        _, query,
      ) returned :steps(steps, names)
        and query == :steps(after)
        and result == list_steps(steps, names)
      :committed(number) =>
        last state_machine.look_up<State, Command, Query, Answer, Refusal, View>(
          _, query,
        ) returned :steps(steps, names)
          and query == :committed(number)
          and result == list_steps(steps, names)
      :nodes =>
        last state_machine.look_up<State, Command, Query, Answer, Refusal, View> returned :fleet(
          fleet, names,
        ) and result == list_nodes(fleet.weights, names)
      :plan(name, target) =>
        last turns.make_plan(name, target, _) returned plan and result == "OK {plan.describe(name)}"
      :commit(number) =>
        last turns.commit(number) returned (step, name) and result == "OK {step.describe(name)}"
      :planned => last queries.open_plan returned (plan, names) and result == list_plan(plan, names)
    }
  }

  match take request {
    :init(weights) => {
      _ = state_machine.execute(Engine, :init(Fleet.new(Secret.random(), weights)))
      "OK"
    }
    :track(keys) => {
      memory.check_room_to_track(queries.tracked_count() + keys.size)
      "OK {change_tracking(:track(keys))}"
    }
    :untrack(keys) => "OK {change_tracking(:untrack(keys))}"
    :drain(name, to) => "OK {turns.drain_in_turn(name, to, edit watch).describe(name)}"
    :plan(name, target) => "OK {turns.plan_in_turn(name, target, edit watch).describe(name)}"
    :planned => {
      (plan, names) = queries.open_plan()
      memory.check_room_to_list(plan?.gains.size else 0)
      list_plan(plan, names)
    }
    :commit(number) => {
      (step, name) = turns.commit_in_turn(number)
      "OK {step.describe(name)}"
    }
    :committed(number) => {
      :steps(steps, names) =
        state_machine.look_up(Engine, :committed(number)) else fail Refusal.no_fleet
      list_steps(steps, names)
    }
    :cancel(number) => {
      _ = state_machine.execute(Engine, :cancel(number))
      "OK"
    }
    :rename(name, new_name) => {
      turns.rename_in_turn(name, new_name, edit watch)
      "OK"
    }
    :steps(after) => {
      :steps(steps, names) = state_machine.look_up(Engine, :steps(after)) else fail Refusal.no_fleet
      list_steps(steps, names)
    }
    :nodes => {
      :fleet(fleet, names) = state_machine.look_up(Engine, :fleet) else fail Refusal.no_fleet
      memory.check_room_to_list(fleet.weights.size)
      list_nodes(fleet.weights, names)
    }
  }
}

// Returns the number of keys that are now tracked.
fn change_tracking(take command: Command) -> Size {
  :tracking(count) = state_machine.execute(Engine, command) else panic("the answer is a count")
  count
}

fn list_plan(open: Plan?, names: Names) -> Text {
  plan = open else return listing([])
  gains = plan.gains.map(gain => "{names.name_of(gain.node)} {gain.count}")
  listing([plan.describe(names.name_of(plan.step.node))] + gains)
}

fn list_steps(steps: [Step], names: Names) -> Text {
  listing(steps.map(step => step.describe(names.name_of(step.node))))
}

fn list_nodes(weights: Map<NodeId, Weight>, names: Names) -> Text {
  listing(weights.map((node, weight) => "{names.name_of(node)} {weight}"))
}

fn listing(rows: [Text]) -> Text {
  var reply = "OK {rows.size}"
  for row in rows { reply.add("\n{row}") }
  reply
}
