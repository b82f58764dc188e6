// Carries out an operator's requests, and returns the replies.
import server/state_machine
import ./fleet { Fleet }
import ./hashing { Secret }
import ./protocol { OperatorRequest }
import ./refusal { Refusal }
import ./state { Command, Engine }

pub fn respond(request: OperatorRequest) -> Text {
  match request {
    :init(weights) => execute(:init(Fleet.new(Secret.random(), weights)))
    :track(keys) => execute(:track(keys))
    :untrack(keys) => execute(:untrack(keys))
    :drain(node, to) => execute(:drain(node, to))
    :nodes => {
      :fleet(fleet) = state_machine.look_up(Engine, :fleet) else fail Refusal.no_fleet
      listing(fleet.weights.map((name, weight) => "{name} {weight}"))
    }
  }
}

fn execute(take command: Command) -> Text {
  match state_machine.execute(Engine, command) {
    :done => "OK"
    :tracking(count) => "OK {count}"
  }
}

fn listing(rows: [Text]) -> Text {
  var reply = "OK {rows.size}"
  for row in rows { reply.add("\n{row}") }
  reply
}
