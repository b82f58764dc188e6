// Works out a plan: a step that isn't taken yet, and the nodes that its keys would go to.
import bytes { Bytes }
import ./fleet { Fleet, Hold, hold_foretells_owner, only_drained_keys_move }
import ./hashing { KeyDigest }
import ./node_ids { Name, NodeId }
import ./refusal { Refusal }
import ./scoring { Weight }
import ./steps { Basis, Step, has_owners, known_owner }

pub type Budget = Int where 0 <= it <= 1_000_000

// How far to lower a node: to a given weight, or as far as it can go without moving too many keys.
pub type Target = weight(Weight) | max_moved(Budget)

pub data Gain { node: NodeId, count: Size }

pub data Plan {
  number: Size,       // The fleet's first plan is 1.
  step: Step,         // as it was counted when the plan was made
  gains: List<Gain>,  // the nodes that gain tracked keys, in the fleet's order
}

pub Plan is Bytes

// ## Counting

pub fn next_plan(basis: Basis, node: NodeId, target: Target) -> Plan {
  claim if succeeds {
    basis.fleet.can_lower(node, result.step.to) and is_plan_for(result, basis, node, result.step.to)
  }

  claim if target is :weight(to) {
    succeeds == basis.fleet.can_lower(node, to) and if succeeds { result.step.to == to }
  }

  // A budget gets the lowest weight that it allows, and is refused only if it allows none.
  claim if target is :max_moved(budget) and succeeds {
    result.step.moved <= budget and is_over_budget_below(result.step.to, basis, node, budget)
  }

  claim if target is :max_moved(budget) and fails and not basis.keys.is_empty() {
    is_over_budget_below(basis.fleet.weight_of(node), basis, node, budget)
  }

  match target {
    :weight(to) => plan_to(basis, node, to)
    :max_moved(budget) => plan_within(basis, node, budget)
  }
}

fn plan_to(basis: Basis, node: NodeId, to: Weight) -> Plan {
  _ = basis.fleet.lowered(node, to)  // A plan has the same checks as a step.
  tally(basis, node, to, holds_of(basis, node))
}

fn plan_within(basis: Basis, node: NodeId, budget: Budget) -> Plan {
  claim if succeeds { is_over_budget_below(result.step.to, basis, node, budget) }

  (lowest, highest) = basis.fleet.lower_weights(node)
  if basis.keys.is_empty() { fail Refusal.nothing_tracked }
  holds = holds_of(basis, node)
  if moved_at(holds, highest) > budget { fail Refusal.over_budget }
  to = lowest_within(holds, budget, lowest, highest)
  prove is_over_budget_below(to, basis, node, budget) by {
    prove every after: Fleet {
      if is_step(basis, after, node) { basis.fleet.can_lower(node, after.weight_of(node)) }
    }

    prove every after: Fleet {
      if is_step(basis, after, node) {
        lowest <= after.weight_of(node)
          and moved_keys(basis, after) == moved_at(holds, after.weight_of(node))
      }
    }
  }

  tally(basis, node, to, holds)
}

// This is a binary search, since a higher weight never moves more keys.
fn lowest_within(holds: [Hold], budget: Budget, lowest: Weight, highest: Weight) -> Weight {
  proved require lowest <= highest and moved_at(holds, highest) <= budget

  claim lowest <= result <= highest and moved_at(holds, result) <= budget
  claim every lower in lowest..result { moved_at(holds, lower) > budget }

  var low = lowest, high = highest
  while low < high {
    // `high` is within the budget, and nothing below `low` is.
    invariant lowest <= low <= high <= highest and moved_at(holds, high) <= budget
    invariant every lower in lowest..low { moved_at(holds, lower) > budget }

    middle = (low + high) / 2
    if moved_at(holds, middle) <= budget { high = middle } else { low = middle + 1 }
  }

  high
}

// Returns the holds on the node's own keys. This is the slow part of a plan, so it's done just
// once.
fn holds_of(basis: Basis, node: NodeId) -> List<Hold> {
  claim every after: Fleet {
    if is_step(basis, after, node) { foretell(result, basis, after, node) }
  }

  var holds = basis.keys.map(key => basis.fleet.hold(node, key))
  prove every after: Fleet {
    if is_step(basis, after, node) {
      foretell(holds.filter(hold => hold is not :elsewhere), basis, after, node)
    }
  } by {
    if is_step(basis, after, node) { holds_foretell_counts(holds, basis, after, node) }
  }

  holds.retain(hold => hold is not :elsewhere)  // `filter_map` could take thrice the memory.
  holds
}

fn tally(basis: Basis, node: NodeId, to: Weight, holds: [Hold]) -> Plan {
  proved require basis.fleet.weights.has(node)
  proved require every after: Fleet {
    if is_step(basis, after, node) { foretell(holds, basis, after, node) }
  }

  claim succeeds
    and is_plan_for(result, basis, node, to)
    and result.step.moved == moved_at(holds, to)

  step = Step {
    number: basis.steps_taken + 1,
    node,
    from: basis.fleet.weight(node),
    to,
    moved: moved_at(holds, to),
    kept: holds.count(hold => not hold.is_lost_at(to)),
    tracked: basis.keys.size,
  }

  Plan {
    number: basis.plans_made + 1,
    step,
    gains: gains_at(basis.fleet.weights.keys(), holds, to).filter(gain => gain.count > 0),
  }
}

fn moved_at(holds: [Hold], to: Weight) -> Size { holds.count(hold => hold.is_lost_at(to)) }

// Returns a gain for every node, even if it's zero.
fn gains_at(nodes: [NodeId], holds: [Hold], to: Weight) -> List<Gain> {
  claim result.sum(gain => gain.count) == moved_at(holds, to)
  claim result.size == nodes.size and every at, gain in result {
    gain.node == nodes[at] and gain.count == holds.count(hold => goes_to(hold, at, to))
  }

  var gains = nodes.map(node => Gain { node, count: 0 })
  for i, hold in holds {
    invariant gains.size == nodes.size and every at, gain in gains {
      gain.node == nodes[at] and gain.count == holds[..i].count(each => goes_to(each, at, to))
    }

    if hold is :down_to(_, heir) and hold.is_lost_at(to) { gains[heir].count += 1 }
  }

  gains
}

// ## An open plan

// Only the counts may differ, since keys can be tracked while a plan is open.
pub fn Plan.is_taken_by(self, step: Step) -> Bool {
  step.number == @step.number and step.node == @step.node and step.to == @step.to
}

// Returns the fleet as it will be once the plan is committed.
pub fn Plan.applied_to(self, fleet: Fleet) -> Fleet {
  fleet.lowered(@step.node, @step.to) catch _ { panic("an open plan can be taken") }
}

// Returns a key's owner, and the node that the plan would move it to, if any.
pub fn Plan.route(self, fleet: Fleet, key: KeyDigest) -> (NodeId, NodeId?) {
  claim result.0 == fleet.owner(key) and result.1 != result.0
  claim if fleet.lowered(@step.node, @step.to) returns after and after.owner(key) returns last {
    (result.1 else result.0) == last
  }

  proof if fleet.lowered(@step.node, @step.to) returns after {
    only_drained_keys_move(fleet, after, @step.node, key)
  }

  owner = fleet.owner(key)
  if owner != @step.node { return (owner, none) }  // This saves scoring the nodes again.
  next = @applied_to(fleet).owner(key)
  (owner, if next == owner { none } else { next })
}

pub fn Plan.describe(self, name: Name) -> Text { "plan={@number} {@step.describe_change(name)}" }

// ## What a plan has to say, going by each key's owner before and after

spec fn is_step(basis: Basis, after: Fleet, node: NodeId) -> Bool {
  after.is_lowered_from(basis.fleet, node)
    and has_owners(basis.fleet, basis.keys)
    and has_owners(after, basis.keys)
}

spec fn moved_keys(basis: Basis, after: Fleet) -> Int {
  basis.keys.count(key => known_owner(after, key) != known_owner(basis.fleet, key))
}

spec fn kept_keys(basis: Basis, after: Fleet, node: NodeId) -> Int {
  basis.keys.count(key => known_owner(after, key) == node)
}

spec fn gained_keys(basis: Basis, after: Fleet, node: NodeId) -> Int {
  basis.keys.count(key => known_owner(after, key) == node and known_owner(basis.fleet, key) != node)
}

spec fn has_true_counts(plan: Plan, basis: Basis, after: Fleet) -> Bool {
  plan.step.moved == moved_keys(basis, after)
    and plan.step.kept == kept_keys(basis, after, plan.step.node)
    and plan.gains.sum(gain => gain.count) == plan.step.moved
    and every gain in plan.gains {
      gain.count > 0 and gain.count == gained_keys(basis, after, gain.node)
    }
}

spec fn is_plan_for(plan: Plan, basis: Basis, node: NodeId, to: Weight) -> Bool {
  plan.number == basis.plans_made + 1
    and plan.step.number == basis.steps_taken + 1
    and plan.step.node == node
    and basis.fleet.weights.get(node) == plan.step.from
    and plan.step.to == to
    and plan.step.tracked == basis.keys.size
    and every after: Fleet {
      if is_step(basis, after, node) and after.weight_of(node) == to {
        has_true_counts(plan, basis, after)
      }
    }
}

// Every step to a weight below this one moves too many keys.
spec fn is_over_budget_below(weight: Int, basis: Basis, node: NodeId, budget: Budget) -> Bool {
  every after: Fleet {
    if is_step(basis, after, node) and after.weight_of(node) < weight {
      moved_keys(basis, after) > budget
    }
  }
}

// ## Why counting holds gives the same numbers

spec fn goes_to(hold: Hold, at: Int, to: Weight) -> Bool {
  hold is :down_to(_, heir) and heir == at and hold.is_lost_at(to)
}

spec fn foretell(holds: [Hold], basis: Basis, after: Fleet, node: NodeId) -> Bool {
  to = after.weight_of(node)
  holds.count(hold => hold.is_lost_at(to)) == moved_keys(basis, after)
    and holds.count(hold => not hold.is_lost_at(to)) == kept_keys(basis, after, node)
    and every at in 0..basis.fleet.weights.size {
      holds.count(hold => goes_to(hold, at, to))
        == gained_keys(basis, after, basis.fleet.weights.key_at(at))
    }
}

proof fn count_of_held(holds: [Hold], test: fn(Hold) -> Bool, answers: [Bool]) {
  require holds.size == answers.size
  require every i, hold in holds { (hold is not :elsewhere and test(hold)) == answers[i] }

  claim holds.filter(hold => hold is not :elsewhere).count(test) == answers.count(answer => answer)
}

proof fn holds_foretell_counts(holds: [Hold], basis: Basis, after: Fleet, node: NodeId) {
  require is_step(basis, after, node), holds.size == basis.keys.size
  require every i, hold in holds { basis.fleet.has_hold(node, basis.keys[i], hold) }

  claim foretell(holds.filter(hold => hold is not :elsewhere), basis, after, node)

  spec to = after.weight_of(node)
  spec before = basis.fleet
  prove every i, hold in holds {
    known_owner(before, basis.keys[i]) is some(old_owner)
      and known_owner(after, basis.keys[i]) is some(new_owner)
      and (hold is :elsewhere) == (old_owner != node)
      and hold.is_lost_at(to) == (new_owner != old_owner)
      and if hold is :down_to(_, heir) and new_owner != old_owner {
        heir < before.weights.size and new_owner == before.weights.key_at(heir)
      }
  } by {
    hold_foretells_owner(before, after, node, basis.keys[i], hold)
  }

  count_of_held(
    holds,
    hold => hold.is_lost_at(to),
    basis.keys.map(key => known_owner(after, key) != known_owner(before, key)),
  )
  count_of_held(
    holds,
    hold => not hold.is_lost_at(to),
    basis.keys.map(key => known_owner(after, key) == node),
  )
  prove every at in 0..before.weights.size {
    holds.filter(hold => hold is not :elsewhere).count(hold => goes_to(hold, at, to))
      == gained_keys(basis, after, before.weights.key_at(at))
  } by {
    spec heir = before.weights.key_at(at)
    count_of_held(
      holds,
      hold => goes_to(hold, at, to),
      basis.keys.map(key => known_owner(after, key) == heir and known_owner(before, key) != heir),
    )
  }
}
