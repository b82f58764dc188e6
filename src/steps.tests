import ./hashing { Secret }

fn owners(basis: Basis, fleet: Fleet) -> List<NodeId> { basis.keys.map(key => fleet.owner(key)) }

test "a step's counts match a comparison of every key's owner before and after" (
  secret: [u8; 16],
  weights: [Weight; 4],
  to: Weight,
) {
  if to >= weights[1] or to + weights[0] + weights[2] + weights[3] == 0 { return }
  var nodes = Map<NodeId, Weight>()
  for i, weight in weights { nodes[NodeId("n{i}")] = weight }
  before = Fleet.new(Secret.new(secret), nodes)
  nodes["n1"] = to
  after = Fleet.new(Secret.new(secret), nodes)

  basis = Basis {
    fleet: before,
    names: Names.new(),
    keys: List.filled_by(50, i => before.digest("k{i}")),
    steps_taken: 6,
    plans_made: 0,
  }

  (old_owners, new_owners) = (owners(basis, before), owners(basis, after))
  var moved = 0
  for i, owner in new_owners {
    if owner != old_owners[i] { moved += 1 }
  }

  kept = new_owners.count(owner => owner == "n1")
  expect basis.next_step("n1", to)
    == Step { number: 7, node: "n1", from: weights[1], to, moved, kept, tracked: 50 }
}
