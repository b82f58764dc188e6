const test_secret: Secret = Secret.new([0, 1, 2, 3, 4, 5, 6, 7, 8, 9, 10, 11, 12, 13, 14, 15])

fn fleet_of(weights: [(NodeId, Weight)]) -> Fleet {
  Fleet.new(test_secret, Map.of_pairs(copy weights))
}

fn Fleet.owners(self, key_count: Size) -> List<NodeId> {
  List.filled_by(key_count, i => @owner(@digest("key-{i}")))
}

fn Fleet.spell_owners(self, key_count: Size) -> Text {
  @owners(key_count).map(id => Text(id)).join("")
}

// These came from a separate implementation. If they change, so do the owners in every saved fleet.
test "owners match the reference, in whatever order the nodes are listed" {
  expected = "bcbbbccacbcbcabbbcbbcacbccbbbbababababcc"
  expect fleet_of([("a", 100), ("b", 200), ("c", 300)]).spell_owners(40) == expected
  expect fleet_of([("c", 300), ("z", 0), ("a", 100), ("b", 200)]).spell_owners(40) == expected
}

test "each node's share of the keys follows its weight" {
  fleet = fleet_of([("a", 1), ("b", 2), ("c", 7), ("d", 0)])
  owners = fleet.owners(20_000)
  for node, weight in fleet.weights {
    // The largest standard deviation is 65.
    expect (owners.count(owner => owner == node) - 2_000 * weight).abs() < 250
  }
}

test "a fleet has up to 1,000 nodes" {
  nodes: List<(NodeId, Weight)> = List.filled_by(1_001, i => (NodeId("node-{i}"), 1))
  expect fleet_of(nodes[..1_000]).weights.size == 1_000
  expect fleet_of(nodes) fails :too_many_nodes
}

test "a step has to lower a known node's weight, and leave a live node" {
  fleet = fleet_of([("a", 5), ("b", 0)])
  expect fleet.lowered("a", 1).weights == Map.of_pairs([("a", 1), ("b", 0)])
  expect fleet.lowered("a", each(5, 6)) fails :not_lower
  expect fleet.lowered("b", 0) fails :not_lower
  expect fleet.lowered("c", 0) fails :unknown_node
  expect fleet.lowered("a", 0) fails :no_live_node
}

test "a drain in steps moves each key once, to where it would be if the node had never existed" {
  var fleet = fleet_of([("a", 100), ("b", 200), ("c", 300)])
  final_owners = fleet_of([("a", 100), ("c", 300)]).owners(500)
  for weight in [199, 150, 100, 1, 0] {
    before = fleet.owners(500)
    fleet = fleet.lowered("b", weight)
    for i, owner in fleet.owners(500) {
      expect owner == before[i] or (before[i] == "b" and owner == final_owners[i])
    }
  }

  expect fleet.owners(500) == final_owners
}

// The claims about owners and tracked keys all call `digest`, so they'd share a mistake in it.
test "every byte of a key, and its length, makes a difference to its digest" {
  fleet = fleet_of([("a", 1)])
  var digests = Set<KeyDigest>()
  for at in 0..1_024 {
    var key = List.filled(1_024, u8('k'))
    expect digests.add(fleet.digest(key[..=at]))
    key[at] = 'K'
    expect digests.add(fleet.digest(key))
  }
}

test "a hold gives the very weight at which a key leaves, and the node that gets it" (
  weights: [Weight; 4],
  key: u64,
) {
  if weights.sum() == 0 { return }
  fleet = fleet_of([("d", weights[0]), ("b", weights[1]), ("a", weights[2]), ("c", weights[3])])
  digest = KeyDigest(key)
  for node, weight in fleet.weights {
    match fleet.hold(node, digest) {
      :elsewhere => expect fleet.owner(digest) != node
      :unrivaled => expect weight == weights.sum()
      :down_to(lowest, heir) => {
        at_lowest = if lowest == weight { fleet } else { fleet.lowered(node, Int(lowest)) }
        expect at_lowest.owner(digest) == node
        expect fleet.lowered(node, lowest - 1).owner(digest) == fleet.weights.key_at(heir)
      }
    }
  }
}

test "a tie keeps a key only for the id that sorts first, wherever the search starts" {
  hash = u64(1) << 63
  rival = Bid { node: "m", score: scoring.score(40, hash) }
  guess = each(1, 39, 40, 41, 42, 100)
  expect lowest_winning_weight("a", hash, rival, guess) == 40
  expect lowest_winning_weight("z", hash, rival, guess) == 41
}
