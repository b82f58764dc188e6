// Works out a drain step, including how many of the tracked keys it moves.
import bytes { Bytes }
import ./fleet { Fleet, Name }
import ./hashing { KeyDigest }
import ./scoring { Weight }

pub data Step {
  number: Size,  // The fleet's first step is 1.
  node: Name,
  from: Weight,
  to: Weight,
  moved: Size,    // the tracked keys that left the node
  kept: Size,     // the tracked keys that it still owns
  tracked: Size,  // all the tracked keys, on any node
}

pub Step is Bytes

// A copy of all that the next step depends on, so that it can be counted while clients are served.
pub data Basis { fleet: Fleet, keys: List<KeyDigest>, steps_taken: Size }

pub fn Basis.plan(self, node: Name, to: Weight) -> Step {
  after = @fleet.lowered(node, to)
  fates = @keys.map(key => fleet.fate(@fleet, after, node, key))
  Step {
    number: @steps_taken + 1,
    node,
    from: @fleet.weight(node),
    to,
    moved: fates.count(fate => fate is :moved),
    kept: fates.count(fate => fate is :kept),
    tracked: @keys.size,
  }
}

pub fn Step.describe(self) -> Text {
  "step={@number} node={@node} from={@from} to={@to} moved={@moved} kept={@kept} tracked={@tracked}"
}
