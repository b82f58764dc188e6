// Answers NODES, STEPS, COMMITTED and PLANNED, whose replies are `OK n` and then n rows.
import server/state_machine
import ./memory
import ./names { Names }
import ./node_ids { NodeId }
import ./plans { Plan }
import ./queries
import ./refusal { Refusal }
import ./scoring { Weight }
import ./state { Engine, Query }
import ./steps { Step }

pub fn nodes_reply() -> Text {
  :fleet(fleet, names) = state_machine.look_up(Engine, :fleet) else fail Refusal.no_fleet
  memory.check_room_to_list(fleet.weights.size)
  list_nodes(fleet.weights, names)
}

// A query returns at most a page of steps, which fits in any connection's share of memory.
pub fn steps_reply(take query: Query) -> Text {
  :steps(steps, names) = state_machine.look_up(Engine, query) else fail Refusal.no_fleet
  list_steps(steps, names)
}

pub fn planned_reply() -> Text {
  (plan, names) = queries.open_plan()
  memory.check_room_to_list(plan?.gains.size else 0)
  list_plan(plan, names)
}

// ## Wording

pub fn list_plan(open: Plan?, names: Names) -> Text {
  plan = open else return listing([])
  gains = plan.gains.map(gain => "{names.name_of(gain.node)} {gain.count}")
  listing([plan.describe(names.name_of(plan.step.node))] + gains)
}

pub fn list_steps(steps: [Step], names: Names) -> Text {
  listing(steps.map(step => step.describe(names.name_of(step.node))))
}

pub fn list_nodes(weights: Map<NodeId, Weight>, names: Names) -> Text {
  listing(weights.map((node, weight) => "{names.name_of(node)} {weight}"))
}

fn listing(rows: [Text]) -> Text {
  var reply = "OK {rows.size}"
  for row in rows { reply.add("\n{row}") }
  reply
}
