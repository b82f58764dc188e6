// Carries out an operator's requests, and returns the replies.
import error
import server/state_machine
import ./fleet { Fleet }
import ./hashing { Secret }
import ./listings { list_nodes, list_plan, list_steps }
import ./memory
import ./name_watch { NameWatch }
import ./protocol { OperatorRequest }
import ./queries
import ./refusal { Refusal }
import ./state { Answer, Command, Engine, Query, State, View }
import ./turns

pub fn respond(take request: OperatorRequest, edit watch: NameWatch) -> Text {
  // The only change that's made is the one that was asked for.
  claim before state_machine.execute<State, Command>(_, command) {
    match request {
      :init(weights) => command is :init(fleet) and fleet.weights == weights
      :track(keys) => command is :track(sent) and sent == keys
      :untrack(keys) => command is :untrack(sent) and sent == keys
      :drain(_, _) => command is :drain(_)
      :plan(_, _) => command is :plan(_)
      :commit(number) => command is :commit(sent, _) and sent == number
      :cancel(number) => command is :cancel(sent) and sent == number
      :rename(name, new_name) => command == :rename(name, new_name)
      :nodes | :steps(_) | :planned | :committed(_) => false
    }
  }

  claim if fails error.Error(_) { state_machine.execute failed or state_machine.look_up failed }

  // Each fleet has a new random secret.
  claim before Fleet.new(secret, _) { last Secret.random returned drawn and secret == drawn }

  // A reply is made from counts, steps, plans, names and weights alone, so it can't hold the
  // hash's secret.
  claim if succeeds {
    match request {
      :init(_) | :cancel(_) | :rename(_, _) => state_machine.execute returned _ and result == "OK"
      :track(_) | :untrack(_) =>
        last state_machine.execute<State, Command, Query, Answer> returned :tracking(count)
          and result == "OK {count}"
      :drain(name, to) =>
        last turns.drain(name, to, _) returned step and result == "OK {step.describe(name)}"
      :steps(after) => last state_machine.look_up<State, Command, Query, Answer, Refusal, View>(
        _, query,
      ) returned :steps(steps, names)
        and query == :steps(after)
        and result == list_steps(steps, names)
      :committed(number) =>
        last state_machine.look_up<State, Command, Query, Answer, Refusal, View>(
          _, query,
        ) returned :steps(steps, names)
          and query == :committed(number)
          and result == list_steps(steps, names)
      :nodes =>
        last state_machine.look_up<State, Command, Query, Answer, Refusal, View> returned :fleet(
          fleet, names,
        ) and result == list_nodes(fleet.weights, names)
      :plan(name, target) =>
        last turns.make_plan(name, target, _) returned plan and result == "OK {plan.describe(name)}"
      :commit(number) =>
        last turns.commit(number) returned (step, name) and result == "OK {step.describe(name)}"
      :planned => last queries.open_plan returned (plan, names) and result == list_plan(plan, names)
    }
  }

  match take request {
    :init(weights) => {
      _ = state_machine.execute(Engine, :init(Fleet.new(Secret.random(), weights)))
      "OK"
    }
    :track(keys) => "OK {track(keys)}"
    :untrack(keys) => "OK {change_tracking(:untrack(keys))}"
    :cancel(number) => {
      _ = state_machine.execute(Engine, :cancel(number))
      "OK"
    }
    :drain(name, to) => "OK {turns.drain_in_turn(name, to, edit watch).describe(name)}"
    :plan(name, target) => "OK {turns.plan_in_turn(name, target, edit watch).describe(name)}"
    :commit(number) => {
      (step, name) = turns.commit_in_turn(number)
      "OK {step.describe(name)}"
    }
    :rename(name, new_name) => {
      turns.rename_in_turn(name, new_name, edit watch)
      "OK"
    }
    :nodes => listings.nodes_reply()
    :steps(after) => listings.steps_reply(:steps(after))
    :committed(number) => listings.steps_reply(:committed(number))
    :planned => listings.planned_reply()
  }
}

fn track(take keys: List<List<u8>>) -> Size {
  memory.check_room_to_track(queries.tracked_count() + keys.size)
  change_tracking(:track(keys))
}

// Returns the number of keys that are now tracked.
fn change_tracking(take command: Command) -> Size {
  :tracking(count) = state_machine.execute(Engine, command) else panic("the answer is a count")
  count
}
