import ./fleet { Fleet }
import ./hashing { Secret }
import ./names { Names }

// The fleet's order isn't that of its ids.
const ids: List<NodeId> = ["d", "b", "a", "c"]

fn basis_of(secret: [u8; 16], weights: [Weight], key_count: Size) -> Basis {
  var nodes = Map<NodeId, Weight>()
  for i, weight in weights { nodes[ids[i]] = weight }
  fleet = Fleet.new(Secret.new(secret), nodes)
  keys = List.filled_by(key_count, i => fleet.digest("k{i}"))
  Basis { fleet, names: Names.new(), keys, steps_taken: 6, plans_made: 2 }
}

// Compares every key's owner before and after the step.
fn plain_gains(basis: Basis, node: NodeId, to: Weight) -> List<Gain> {
  after = basis.fleet.lowered(node, to)
  moved = basis.keys.filter(key => after.owner(key) != basis.fleet.owner(key))
  ids
    .map(id => Gain { node: id, count: moved.count(key => after.owner(key) == id) })
    .filter(gain => gain.count > 0)
}

test "a plan has a step's checks and counts, and says where the keys go" (
  secret: [u8; 16],
  weights: [Weight; 4],
  to: Weight,
) {
  if weights.sum() == 0 { return }
  basis = basis_of(secret, weights, 50)
  for node in ids + ["nobody"] {
    step = basis.next_step(node, to) catch refusal {
      expect plan_to(basis, node, to) fails same and same == refusal
      continue
    }

    expect plan_to(basis, node, to) == Plan { number: 3, step, gains: plain_gains(basis, node, to) }
  }
}

test "the last live node can be planned down to 1, which moves nothing" {
  basis = basis_of([7; 16], [0, 5, 0], 3)
  plan = plan_to(basis, "b", 1)
  expect plan.describe("b") == "plan=3 node=b from=5 to=1 moved=0 kept=3 tracked=3"
  expect plan.gains == []
  expect plan_to(basis, "b", 0) fails :no_live_node
}

type SmallWeight = Int where 0 <= it <= 6
type SmallCount = Int where 0 <= it <= 12

// Tries every weight from zero up.
fn plain_plan_within(basis: Basis, node: NodeId, budget: Budget) -> Plan {
  from = basis.fleet.weights.get(node) else fail Refusal.unknown_node
  if from == 0 { fail Refusal.not_lower }
  is_last = basis.fleet.weights.values().sum() == from
  if is_last and from == 1 { fail Refusal.no_live_node }
  if basis.keys.is_empty() { fail Refusal.nothing_tracked }
  for to in Int(is_last)..from {
    step = basis.next_step(node, to)
    if step.moved <= budget {
      return Plan { number: 3, step, gains: plain_gains(basis, node, to) }
    }
  }

  fail Refusal.over_budget
}

test "a budget gets the same plan or refusal as trying every weight would" (
  secret: [u8; 16],
  weights: [SmallWeight; 3],
  key_count: SmallCount,
  budget: SmallCount,
) {
  if weights.sum() == 0 { return }
  basis = basis_of(secret, weights.map(weight => weight), 3 * key_count)
  for node in ids {
    plan = plain_plan_within(basis, node, budget) catch refusal {
      expect plan_within(basis, node, budget) fails same and same == refusal
      continue
    }

    expect plan_within(basis, node, budget) == plan
  }
}

test "among the largest weights, one less than the weight that's picked moves too many keys" {
  basis = basis_of([7; 16], [1_000_000, 1, 999_999, 1_000], 300)
  budget = each(0, 1, 50, 140)
  step = plan_within(basis, "d", budget).step
  expect step == basis.next_step("d", step.to) and step.moved <= budget
  expect basis.next_step("d", step.to - 1).moved > budget
}
