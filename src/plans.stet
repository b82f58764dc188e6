// Works out a plan: a step that isn't taken yet, and the nodes that its keys would go to.
import bytes { Bytes }
import ./fleet { Fleet, Hold, Name, only_drained_keys_move }
import ./hashing { KeyDigest }
import ./refusal { Refusal }
import ./scoring { Weight }
import ./steps { Basis, Step }

pub type Budget = Int where 0 <= it <= 1_000_000

// How far to lower a node: to a given weight, or as far as it can go without moving too many keys.
pub type Target = weight(Weight) | max_moved(Budget)

pub data Gain { node: Name, count: Size }

pub data Plan {
  number: Size,       // The fleet's first plan is 1.
  step: Step,         // as it was counted when the plan was made
  gains: List<Gain>,  // the nodes that gain tracked keys, in the fleet's order
}

pub Plan is Bytes

pub fn next_plan(basis: Basis, node: Name, target: Target) -> Plan {
  match target {
    :weight(to) => plan_to(basis, node, to)
    :max_moved(budget) => plan_within(basis, node, budget)
  }
}

fn plan_to(basis: Basis, node: Name, to: Weight) -> Plan {
  _ = basis.fleet.lowered(node, to)  // A plan has the same checks as a step.
  tally(basis, node, to, holds_of(basis, node))
}

fn plan_within(basis: Basis, node: Name, budget: Budget) -> Plan {
  (lowest, highest) = basis.fleet.lower_weights(node)
  if basis.keys.is_empty() { fail Refusal.nothing_tracked }
  holds = holds_of(basis, node)
  if moved_at(holds, highest) > budget { fail Refusal.over_budget }
  tally(basis, node, lowest_within(holds, budget, lowest, highest), holds)
}

// This is a binary search, since a higher weight never moves more keys.
fn lowest_within(holds: [Hold], budget: Budget, lowest: Weight, highest: Weight) -> Weight {
  var low = lowest, high = highest
  while low < high {
    middle = (low + high) / 2
    if moved_at(holds, middle) <= budget { high = middle } else { low = middle + 1 }
  }

  high
}

// Returns the holds on the node's own keys. This is the slow part of a plan, so it's done just
// once.
fn holds_of(basis: Basis, node: Name) -> List<Hold> {
  var holds = basis.keys.map(key => basis.fleet.hold(node, key))
  holds.retain(hold => hold is not :elsewhere)  // `filter_map` could take thrice the memory.
  holds
}

fn tally(basis: Basis, node: Name, to: Weight, holds: [Hold]) -> Plan {
  step = Step {
    number: basis.steps_taken + 1,
    node,
    from: basis.fleet.weight(node),
    to,
    moved: moved_at(holds, to),
    kept: holds.count(hold => not hold.is_lost_at(to)),
    tracked: basis.keys.size,
  }

  Plan {
    number: basis.plans_made + 1,
    step,
    gains: gains_at(basis.fleet.weights.keys(), holds, to),
  }
}

fn moved_at(holds: [Hold], to: Weight) -> Size { holds.count(hold => hold.is_lost_at(to)) }

fn gains_at(nodes: [Name], holds: [Hold], to: Weight) -> List<Gain> {
  var gains = nodes.map(node => Gain { node, count: 0 })
  for hold in holds {
    if hold is :down_to(_, heir) and hold.is_lost_at(to) { gains[heir].count += 1 }
  }

  gains.filter(gain => gain.count > 0)
}

// Only the counts may differ, since keys can be tracked while a plan is open.
pub fn Plan.is_taken_by(self, step: Step) -> Bool {
  step.number == @step.number and step.node == @step.node and step.to == @step.to
}

// Returns the fleet as it will be once the plan is committed.
pub fn Plan.applied_to(self, fleet: Fleet) -> Fleet {
  fleet.lowered(@step.node, @step.to) catch _ { panic("an open plan can be taken") }
}

// Returns a key's owner, and the node that the plan would move it to, if any.
pub fn Plan.route(self, fleet: Fleet, key: KeyDigest) -> (Name, Name?) {
  claim result.0 == fleet.owner(key) and result.1 != result.0
  claim if fleet.lowered(@step.node, @step.to) returns after and after.owner(key) returns last {
    (result.1 else result.0) == last
  }

  proof if fleet.lowered(@step.node, @step.to) returns after {
    only_drained_keys_move(fleet, after, @step.node, key)
  }

  owner = fleet.owner(key)
  if owner != @step.node { return (owner, none) }  // This saves scoring the nodes again.
  next = @applied_to(fleet).owner(key)
  (owner, if next == owner { none } else { next })
}

pub fn Plan.describe(self) -> Text { "plan={@number} {@step.describe_change()}" }
