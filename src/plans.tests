import ./fleet { Fleet }
import ./hashing { Secret }

// The fleet's order isn't that of its names.
const names: List<Name> = ["d", "b", "a", "c"]

fn basis_of(secret: [u8; 16], weights: [Weight], key_count: Size) -> Basis {
  var nodes = Map<Name, Weight>()
  for i, weight in weights { nodes[names[i]] = weight }
  fleet = Fleet.new(Secret.new(secret), nodes)
  keys = List.filled_by(key_count, i => fleet.digest("k{i}"))
  Basis { fleet, keys, steps_taken: 6, plans_made: 2 }
}

// Compares every key's owner before and after the step.
fn plain_gains(basis: Basis, node: Name, to: Weight) -> List<Gain> {
  after = basis.fleet.lowered(node, to)
  moved = basis.keys.filter(key => after.owner(key) != basis.fleet.owner(key))
  names
    .map(name => Gain { node: name, count: moved.count(key => after.owner(key) == name) })
    .filter(gain => gain.count > 0)
}

test "a plan has a step's checks and counts, and says where the keys go" (
  secret: [u8; 16],
  weights: [Weight; 4],
  to: Weight,
) {
  if weights.sum() == 0 { return }
  basis = basis_of(secret, weights, 50)
  for node in names + ["nobody"] {
    step = basis.next_step(node, to) catch refusal {
      expect next_plan(basis, node, to) fails same and same == refusal
      continue
    }

    expect next_plan(basis, node, to)
      == Plan { number: 3, step, gains: plain_gains(basis, node, to) }
  }
}

test "the last live node can be planned down to 1, which moves nothing" {
  basis = basis_of([7; 16], [0, 5, 0], 3)
  plan = next_plan(basis, "b", 1)
  expect plan.describe() == "plan=3 node=b from=5 to=1 moved=0 kept=3 tracked=3"
  expect plan.gains == []
  expect next_plan(basis, "b", 0) fails :no_live_node
}
