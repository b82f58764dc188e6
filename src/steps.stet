// Works out a drain step, including how many of the tracked keys it moves.
import bytes { Bytes }
import ./fleet { Fleet }
import ./hashing { KeyDigest }
import ./names { Names }
import ./node_ids { Name, NodeId }
import ./refusal { Refusal }
import ./scoring { Weight }

pub data Step {
  number: Size,  // The fleet's first step is 1.
  node: NodeId,
  from: Weight,
  to: Weight,
  moved: Size,    // the tracked keys that left the node
  kept: Size,     // the tracked keys that it still owns
  tracked: Size,  // all the tracked keys, on any node
}

pub Step is Bytes

// A copy of all that the next step or plan depends on, so that it can be counted while clients are
// served.
pub data Basis {
  fleet: Fleet,
  names: Names,
  keys: List<KeyDigest>,
  steps_taken: Size,
  plans_made: Size,
}

pub fn Basis.node_called(self, name: Name) -> NodeId {
  @names.node_called(name, @fleet) else fail Refusal.unknown_node
}

// To a proof, this is none if `owner` panics, as it would if a logarithm were out of its range.
pub fn known_owner(fleet: Fleet, key: KeyDigest) -> NodeId? { fleet.owner(key) }

pub spec fn has_owners(fleet: Fleet, keys: [KeyDigest]) -> Bool {
  every key in keys { known_owner(fleet, key) is not none }
}

pub fn Basis.next_step(self, node: NodeId, to: Weight) -> Step {
  claim succeeds == @fleet.can_lower(node, to)
  claim if succeeds {
    result.number == @steps_taken + 1
      and result.node == node
      and @fleet.weights.get(node) == result.from
      and result.to == to
      and result.tracked == @keys.size
  }

  // The totals are what comparing every key's owner before and after the step would give.
  claim if succeeds
      and @fleet.lowered(node, to) returns after
      and has_owners(@fleet, @keys)
      and has_owners(after, @keys) {
    result.moved == @keys.count(key => known_owner(after, key) != known_owner(@fleet, key))
      and result.kept == @keys.count(key => known_owner(after, key) == node)
  }

  after = @fleet.lowered(node, to)
  fates = @keys.map(key => fleet.fate(@fleet, after, node, key))
  Step {
    number: @steps_taken + 1,
    node,
    from: @fleet.weight(node),
    to,
    moved: fates.count(fate => fate is :moved),
    kept: fates.count(fate => fate is :kept),
    tracked: @keys.size,
  }
}

// `name` is what the step's node is called now.
pub fn Step.describe(self, name: Name) -> Text { "step={@number} {@describe_change(name)}" }

pub fn Step.describe_change(self, name: Name) -> Text {
  "node={name} from={@from} to={@to} moved={@moved} kept={@kept} tracked={@tracked}"
}
