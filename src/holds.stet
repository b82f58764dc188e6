// What any step on a node would do to a key, so that a plan can try many weights quickly.
part of fleet

// How a node holds a key. With `down_to`, it keeps the key at any weight from `lowest` up. Below
// that, the key goes to the node at position `heir` in the fleet. The numbers are narrow because a
// plan has one of these for each tracked key.
pub type Hold =
  | elsewhere  // Another node owns the key.
  | unrivaled  // No other node is live.
  | down_to(lowest: u32, heir: u16)

pub fn Hold.is_lost_at(self, weight: Weight) -> Bool {
  self is :down_to(lowest, _) and weight < lowest
}

spec fn Fleet.is_runner_up(self, heir: NodeId, node: NodeId, key: KeyDigest) -> Bool {
  heir != node and @weight_of(heir) > 0 and every other, weight in @weights {
    other == node or weight == 0 or @wins_against(heir, other, key)
  }
}

spec fn Fleet.would_win_at(
  self,
  weight: Weight,
  node: NodeId,
  rival: NodeId,
  key: KeyDigest,
) -> Bool {
  score = scoring.score(weight, @secret.hash(Str(node), key))
  score > @score_of(rival, key) or (score == @score_of(rival, key) and node < rival)
}

pub spec fn Fleet.has_hold(self, node: NodeId, key: KeyDigest, hold: Hold) -> Bool {
  match hold {
    :elsewhere => not @is_best_live_node(node, key)
    :unrivaled => @weight_of(node) > 0
      and every other, weight in @weights { other == node or weight == 0 }
    :down_to(lowest, heir) => heir < @weights.size
      and 1 <= lowest <= @weight_of(node)
      and @is_runner_up(@weights.key_at(heir), node, key)
      and @would_win_at(lowest, node, @weights.key_at(heir), key)
      and not @would_win_at(lowest - 1, node, @weights.key_at(heir), key)
  }
}

// This scores each node at most once, like `owns`, and yet it answers for every lower weight.
pub fn Fleet.hold(self, node: NodeId, key: KeyDigest) -> Hold {
  claim @has_hold(node, key, result)

  weight = @weights.get(node) else return :elsewhere
  if weight == 0 { return :elsewhere }
  hash = @secret.hash(Str(node), key)
  own = Bid { node, score: scoring.score(weight, hash) }

  var runner_up: Bid? = none, heir = 0
  for at in 0..@weights.size {
    invariant if runner_up is some(leader) {
      0 <= heir < at
        and leader.node == @weights.key_at(heir)
        and leader.node != node
        and @weights.value_at(heir) > 0
        and identical(leader.score, @score_of(@weights.key_at(heir), key))
        and own.beats(leader)
    }

    invariant every seen in 0..at {
      @weights.key_at(seen) == node
        or @weights.value_at(seen) == 0
        or (runner_up is not none
          and @wins_against(@weights.key_at(heir), @weights.key_at(seen), key))
    }

    other = @weights.key_at(at)
    other_weight = @weights.value_at(at)
    if other_weight == 0 or other == node { continue }
    bid = Bid { node: other, score: scoring.score(other_weight, @secret.hash(Str(other), key)) }
    if bid.beats(own) { return :elsewhere }
    if runner_up is some(leader) and leader.beats(bid) { continue }
    runner_up = bid
    heir = at
  }

  rival = runner_up else return :unrivaled
  guess = (F64(weight) * rival.score / own.score).ceil().to_int_clamped(1, weight)
  lowest = lowest_winning_weight(node, hash, rival, guess)
  prove rival.score > 0.0
  prove lowest >= 1
  proof if lowest > weight {
    scoring.lower_weight_never_raises_score(weight, lowest - 1, hash)
  }

  prove lowest <= weight
  prove @is_runner_up(@weights.key_at(heir), node, key)
  prove @would_win_at(lowest, node, @weights.key_at(heir), key)
  prove not @would_win_at(lowest - 1, node, @weights.key_at(heir), key)
  :down_to(u32(lowest), u16(heir))
}

// Rounding or a tie can put the guess off by one, so the real scores decide.
fn lowest_winning_weight(node: NodeId, hash: u64, rival: Bid, guess: Weight) -> Weight {
  claim wins_at(result, node, hash, rival)
  claim result == 0 or not wins_at(result - 1, node, hash, rival)

  var weight = guess
  while weight > 0 and wins_at(weight - 1, node, hash, rival) { weight -= 1 }
  while not wins_at(weight, node, hash, rival) { weight += 1 }
  weight
}

fn wins_at(weight: Weight, node: NodeId, hash: u64, rival: Bid) -> Bool {
  Bid { node, score: scoring.score(weight, hash) }.beats(rival)
}

// ## Why a hold can stand in for scoring again

// A hold says all that any step on its node would do to the key.
pub proof fn hold_foretells_owner(
  before: Fleet,
  after: Fleet,
  node: NodeId,
  key: KeyDigest,
  hold: Hold,
) {
  require after.is_lowered_from(before, node), before.has_hold(node, key, hold)

  claim if before.owner(key) returns old_owner and after.owner(key) returns new_owner {
    (hold is :elsewhere) == (old_owner != node)
      and hold.is_lost_at(after.weight_of(node)) == (new_owner != old_owner)
      and if hold is :down_to(_, heir) and new_owner != old_owner {
        new_owner == before.weights.key_at(heir)
      }
  }

  if before.owner(key) returns old_owner and after.owner(key) returns new_owner {
    only_drained_keys_move(before, after, node, key)
    match hold {
      :elsewhere => prove old_owner != node
      :unrivaled => prove old_owner == node and new_owner == node
      :down_to(lowest, at) => {
        spec heir = before.weights.key_at(at)
        spec to = after.weight_of(node)
        wins_from_lowest_up(before, node, heir, key, Int(lowest), before.weight_of(node))
        wins_from_lowest_up(before, node, heir, key, Int(lowest), to)
        node_or_runner_up_owns(before, node, heir, key)
        prove old_owner == node
        step_lowers_only_one_score(before, after, node, key)
        prove after.is_runner_up(heir, node, key)
        node_or_runner_up_owns(after, node, heir, key)
        prove after.would_win_at(to, node, heir, key) == before.would_win_at(to, node, heir, key)
        prove new_owner == if to >= lowest { node } else { heir }
      }
    }
  }
}

proof fn wins_from_lowest_up(
  fleet: Fleet,
  node: NodeId,
  heir: NodeId,
  key: KeyDigest,
  lowest: Weight,
  weight: Weight,
) {
  require lowest >= 1,
    fleet.would_win_at(lowest, node, heir, key),
    not fleet.would_win_at(lowest - 1, node, heir, key)

  claim fleet.would_win_at(weight, node, heir, key) == (weight >= lowest)

  spec hash = fleet.secret.hash(Str(node), key)
  if weight >= lowest {
    scoring.lower_weight_never_raises_score(lowest, weight, hash)
  } else {
    scoring.lower_weight_never_raises_score(weight, lowest - 1, hash)
  }
}

proof fn node_or_runner_up_owns(fleet: Fleet, node: NodeId, heir: NodeId, key: KeyDigest) {
  require fleet.is_runner_up(heir, node, key)

  spec weight = fleet.weight_of(node)
  claim if fleet.owner(key) returns owner {
    owner == if weight > 0 and fleet.would_win_at(weight, node, heir, key) { node } else { heir }
  }

  if fleet.owner(key) returns owner { prove fleet.wins_against(owner, heir, key) }
}
