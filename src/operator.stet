// Carries out an operator's requests, and returns the replies.
import server/state_machine
import ./fleet { Fleet }
import ./hashing { Secret }
import ./protocol { OperatorRequest }
import ./refusal { Refusal }
import ./state { Engine }

pub fn respond(request: OperatorRequest) -> Text {
  match request {
    :init(weights) => {
      _ = state_machine.execute(Engine, :init(Fleet.new(Secret.random(), weights)))
      "OK"
    }
    :drain(node, to) => {
      _ = state_machine.execute(Engine, :drain(node, to))
      "OK"
    }
    :nodes => {
      :fleet(fleet) = state_machine.look_up(Engine, :fleet) else fail Refusal.no_fleet
      listing(fleet.weights.map((name, weight) => "{name} {weight}"))
    }
  }
}

fn listing(rows: [Text]) -> Text {
  var reply = "OK {rows.size}"
  for row in rows { reply.add("\n{row}") }
  reply
}
