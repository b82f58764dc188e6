// Carries out an operator's requests, and returns the replies.
import cores
import server/state_machine
import ./fleet { Fleet, Name }
import ./hashing { Secret }
import ./protocol { OperatorRequest }
import ./refusal { Refusal }
import ./scoring { Weight }
import ./state { Command, Engine }
import ./steps { Step }

pub fn respond(request: OperatorRequest) -> Text {
  match request {
    :init(weights) => {
      _ = state_machine.execute(Engine, :init(Fleet.new(Secret.random(), weights)))
      "OK"
    }
    :track(keys) => "OK {change_tracking(:track(keys))}"
    :untrack(keys) => "OK {change_tracking(:untrack(keys))}"
    :drain(node, to) => "OK {drain(node, to).describe()}"
    :steps(after) => {
      :steps(steps) = state_machine.look_up(Engine, :steps(after)) else fail Refusal.no_fleet
      listing(steps.map(step => step.describe()))
    }
    :nodes => {
      :fleet(fleet) = state_machine.look_up(Engine, :fleet) else fail Refusal.no_fleet
      listing(fleet.weights.map((name, weight) => "{name} {weight}"))
    }
  }
}

// Returns the number of keys that are now tracked.
fn change_tracking(take command: Command) -> Size {
  :tracking(count) = state_machine.execute(Engine, command) else panic("the answer is a count")
  count
}

// Counting can take seconds, so it runs on another thread and not in the state machine, where every
// client would wait for it. If another operator's step gets in first, this one is counted again.
fn drain(node: Name, to: Weight) -> Step {
  loop {
    :basis(basis) = state_machine.look_up(Engine, :basis) else fail Refusal.no_fleet
    step = cores.compute(() => basis.plan(node, to)) else fail Refusal.try_later
    if state_machine.execute(Engine, :drain(step)) is not :overtaken { return step }
  }
}

fn listing(rows: [Text]) -> Text {
  var reply = "OK {rows.size}"
  for row in rows { reply.add("\n{row}") }
  reply
}
