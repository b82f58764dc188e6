// The nodes, their weights, and which of them owns a key.
import bytes { Bytes }
import ./hashing { KeyDigest, Secret }
import ./node_ids { NodeId }
import ./refusal { Refusal }
import ./scoring { Weight }

pub const max_nodes = 1_000

pub type Fleet { secret: Secret, pub readonly weights: Map<NodeId, Weight> }
  // There's always a live node to own the keys.
  claim any _, weight in @weights { weight > 0 }

pub Fleet is Bytes

pub fn Fleet.new(secret: Secret, take weights: Map<NodeId, Weight>) -> Fleet {
  claim succeeds == (weights.size <= max_nodes and any _, weight in weights { weight > 0 })
  claim if succeeds { result.secret == secret and result.weights == weights }

  if weights.size > max_nodes { fail Refusal.too_many_nodes }
  if not weights.any((_, weight) => weight > 0) { fail Refusal.no_live_node }
  Fleet { secret, weights }
}

// ## Owners

pub fn Fleet.digest(self, key: [u8]) -> KeyDigest { @secret.digest(key) }

pub spec fn Fleet.weight_of(self, node: NodeId) -> Weight { @weights.get(node) else 0 }

spec fn Fleet.score_of(self, node: NodeId, key: KeyDigest) -> F64 {
  scoring.score(@weight_of(node), @secret.hash(Str(node), key))
}

// A tie goes to the id that sorts first, so the order of the nodes never matters.
spec fn Fleet.wins_against(self, node: NodeId, other: NodeId, key: KeyDigest) -> Bool {
  @score_of(node, key) > @score_of(other, key)
    or (@score_of(node, key) == @score_of(other, key) and node <= other)
}

spec fn Fleet.is_best_live_node(self, node: NodeId, key: KeyDigest) -> Bool {
  @weight_of(node) > 0
    and every other, weight in @weights { weight == 0 or @wins_against(node, other, key) }
}

// A node's score for a key.
data Bid { node: read NodeId, score: F64 }

// The running code breaks every tie here. `wins_against` says the same for the claims.
fn Bid.beats(self, other: Bid) -> Bool {
  @score > other.score or (@score == other.score and @node < other.node)
}

pub fn Fleet.owner(self, key: KeyDigest) -> NodeId {
  claim @is_best_live_node(result, key)
  claim @weights.get(result) is some(weight) and weight > 0

  var best: NodeId? = none, best_score = 0.0  // An optional Bid is about 10% slower.
  for node, weight in @weights {
    invariant if best is some(leader) {
      @weight_of(leader) > 0 and identical(best_score, @score_of(leader, key))
    }

    invariant every other, other_weight in @weights {
      _rest.has(other)
        or other_weight == 0
        or (best is some(leader) and @wins_against(leader, other, key))
    }

    if weight == 0 { continue }
    score = scoring.score(weight, @secret.hash(Str(node), key))
    if best is some(leader) and Bid { node: leader, score: best_score }.beats(Bid { node, score }) {
      continue
    }

    best = node
    best_score = score
  }

  best else panic("a fleet has a live node")
}

// This is much quicker than `owner` for another node's key, since it stops at the first rival.
fn Fleet.owns(self, node: NodeId, key: KeyDigest) -> Bool {
  claim result == @is_best_live_node(node, key)

  weight = @weights.get(node) else return false
  if weight == 0 { return false }
  own = Bid { node, score: scoring.score(weight, @secret.hash(Str(node), key)) }
  for other, other_weight in @weights {
    invariant every seen, seen_weight in @weights {
      _rest.has(seen) or seen_weight == 0 or @wins_against(node, seen, key)
    }

    if other_weight == 0 { continue }
    bid = Bid { node: other, score: scoring.score(other_weight, @secret.hash(Str(other), key)) }
    if bid.beats(own) { return false }
  }

  true
}

// ## Draining

pub fn Fleet.weight(self, node: NodeId) -> Weight {
  @weights.get(node) else fail Refusal.unknown_node
}

// Any weight can be lowered, unless that leaves no live node.
pub spec fn Fleet.can_lower(self, node: NodeId, to: Weight) -> Bool {
  has_other_live_node = any other, weight in @weights { other != node and weight > 0 }
  to < @weight_of(node) and (to > 0 or has_other_live_node)
}

// Returns the lowest and the highest weight that a step could give the node.
pub fn Fleet.lower_weights(self, node: NodeId) -> (Weight, Weight) {
  claim succeeds == (@weight_of(node) > 0 and @can_lower(node, @weight_of(node) - 1))
  claim if succeeds {
    every to: Weight { @can_lower(node, to) == (result.0 <= to <= result.1) }
  }

  from = @weight(node)
  if from == 0 { fail Refusal.not_lower }
  if @weights.any((other, weight) => other != node and weight > 0) { return (0, from - 1) }
  if from == 1 { fail Refusal.no_live_node }
  (1, from - 1)
}

// Returns the fleet as it is after a drain step.
pub fn Fleet.lowered(self, node: NodeId, to: Weight) -> Fleet {
  claim succeeds == @can_lower(node, to)
  claim if succeeds {
    result.is_lowered_from(self, node) and result.weights.get(node) == to
  }

  if to >= @weight(node) { fail Refusal.not_lower }
  var weights = @weights
  weights[node] = to
  if not weights.any((_, weight) => weight > 0) { fail Refusal.no_live_node }
  Fleet { secret: @secret, weights }
}

pub spec fn Fleet.is_lowered_from(self, before: Fleet, node: NodeId) -> Bool {
  @secret == before.secret and @weight_of(node) < before.weight_of(node) and every other: NodeId {
    other == node or @weights.get(other) == before.weights.get(other)
  }
}

pub proof fn step_lowers_only_one_score(before: Fleet, after: Fleet, node: NodeId, key: KeyDigest) {
  require after.is_lowered_from(before, node)

  claim after.score_of(node, key) <= before.score_of(node, key)
  claim every other: NodeId {
    other == node or after.score_of(other, key) == before.score_of(other, key)
  }

  scoring.lower_weight_never_raises_score(
    after.weight_of(node),
    before.weight_of(node),
    before.secret.hash(Str(node), key),
  )
}

pub proof fn only_drained_keys_move(before: Fleet, after: Fleet, node: NodeId, key: KeyDigest) {
  require after.is_lowered_from(before, node)

  claim if before.owner(key) returns old_owner and after.owner(key) returns new_owner {
    new_owner == old_owner or old_owner == node
  }

  // Unless the old owner is the drained node, the two owners each win against the other.
  if before.owner(key) returns old_owner and after.owner(key) returns new_owner {
    step_lowers_only_one_score(before, after, node, key)
    prove before.wins_against(old_owner, new_owner, key)
    prove old_owner == node or after.wins_against(new_owner, old_owner, key)
    prove old_owner == node or before.wins_against(new_owner, old_owner, key)
    prove old_owner == node or (old_owner <= new_owner and new_owner <= old_owner)
    prove old_owner == node or old_owner == new_owner
  }
}

// ## Counting what a step moves

// What a drain step does to a key. It's `elsewhere` if the drained node didn't own it.
pub type Fate = moved | kept | elsewhere

pub fn fate(before: Fleet, after: Fleet, node: NodeId, key: KeyDigest) -> Fate {
  proved require after.is_lowered_from(before, node)

  claim if before.owner(key) returns old_owner and after.owner(key) returns new_owner {
    (result is :moved) == (new_owner != old_owner) and (result is :kept) == (new_owner == node)
  }

  proof only_drained_keys_move(before, after, node, key)
  if after.owns(node, key) { :kept } else if before.owns(node, key) { :moved } else { :elsewhere }
}

// ## What any step would do to a key

// How a node holds a key. With `down_to`, it keeps the key at any weight from `lowest` up. Below
// that, the key goes to the node at position `heir` in the fleet. The numbers are narrow because a
// plan has one of these for each tracked key.
pub type Hold =
  | elsewhere  // Another node owns the key.
  | unrivaled  // No other node is live.
  | down_to(lowest: u32, heir: u16)

pub fn Hold.is_lost_at(self, weight: Weight) -> Bool {
  self is :down_to(lowest, _) and weight < lowest
}

spec fn Fleet.is_runner_up(self, heir: NodeId, node: NodeId, key: KeyDigest) -> Bool {
  heir != node and @weight_of(heir) > 0 and every other, weight in @weights {
    other == node or weight == 0 or @wins_against(heir, other, key)
  }
}

spec fn Fleet.would_win_at(
  self,
  weight: Weight,
  node: NodeId,
  rival: NodeId,
  key: KeyDigest,
) -> Bool {
  score = scoring.score(weight, @secret.hash(Str(node), key))
  score > @score_of(rival, key) or (score == @score_of(rival, key) and node < rival)
}

pub spec fn Fleet.has_hold(self, node: NodeId, key: KeyDigest, hold: Hold) -> Bool {
  match hold {
    :elsewhere => not @is_best_live_node(node, key)
    :unrivaled => @weight_of(node) > 0
      and every other, weight in @weights { other == node or weight == 0 }
    :down_to(lowest, heir) => heir < @weights.size
      and 1 <= lowest <= @weight_of(node)
      and @is_runner_up(@weights.key_at(heir), node, key)
      and @would_win_at(lowest, node, @weights.key_at(heir), key)
      and not @would_win_at(lowest - 1, node, @weights.key_at(heir), key)
  }
}

// This scores each node at most once, like `owns`, and yet it answers for every lower weight.
pub fn Fleet.hold(self, node: NodeId, key: KeyDigest) -> Hold {
  claim @has_hold(node, key, result)

  weight = @weights.get(node) else return :elsewhere
  if weight == 0 { return :elsewhere }
  hash = @secret.hash(Str(node), key)
  own = Bid { node, score: scoring.score(weight, hash) }

  var runner_up: Bid? = none, heir = 0
  for at in 0..@weights.size {
    invariant if runner_up is some(leader) {
      0 <= heir < at
        and leader.node == @weights.key_at(heir)
        and leader.node != node
        and @weights.value_at(heir) > 0
        and identical(leader.score, @score_of(@weights.key_at(heir), key))
        and own.beats(leader)
    }

    invariant every seen in 0..at {
      @weights.key_at(seen) == node
        or @weights.value_at(seen) == 0
        or (runner_up is not none
          and @wins_against(@weights.key_at(heir), @weights.key_at(seen), key))
    }

    other = @weights.key_at(at)
    other_weight = @weights.value_at(at)
    if other_weight == 0 or other == node { continue }
    bid = Bid { node: other, score: scoring.score(other_weight, @secret.hash(Str(other), key)) }
    if bid.beats(own) { return :elsewhere }
    if runner_up is some(leader) and leader.beats(bid) { continue }
    runner_up = bid
    heir = at
  }

  rival = runner_up else return :unrivaled
  guess = (F64(weight) * rival.score / own.score).ceil().to_int_clamped(1, weight)
  lowest = lowest_winning_weight(node, hash, rival, guess)
  prove rival.score > 0.0
  prove lowest >= 1
  proof if lowest > weight {
    scoring.lower_weight_never_raises_score(weight, lowest - 1, hash)
  }

  prove lowest <= weight
  prove @is_runner_up(@weights.key_at(heir), node, key)
  prove @would_win_at(lowest, node, @weights.key_at(heir), key)
  prove not @would_win_at(lowest - 1, node, @weights.key_at(heir), key)
  :down_to(u32(lowest), u16(heir))
}

// Rounding or a tie can put the guess off by one, so the real scores decide.
fn lowest_winning_weight(node: NodeId, hash: u64, rival: Bid, guess: Weight) -> Weight {
  claim wins_at(result, node, hash, rival)
  claim result == 0 or not wins_at(result - 1, node, hash, rival)

  var weight = guess
  while weight > 0 and wins_at(weight - 1, node, hash, rival) { weight -= 1 }
  while not wins_at(weight, node, hash, rival) { weight += 1 }
  weight
}

fn wins_at(weight: Weight, node: NodeId, hash: u64, rival: Bid) -> Bool {
  Bid { node, score: scoring.score(weight, hash) }.beats(rival)
}

// A hold says all that any step on its node would do to the key.
pub proof fn hold_foretells_owner(
  before: Fleet,
  after: Fleet,
  node: NodeId,
  key: KeyDigest,
  hold: Hold,
) {
  require after.is_lowered_from(before, node), before.has_hold(node, key, hold)

  claim if before.owner(key) returns old_owner and after.owner(key) returns new_owner {
    (hold is :elsewhere) == (old_owner != node)
      and hold.is_lost_at(after.weight_of(node)) == (new_owner != old_owner)
      and if hold is :down_to(_, heir) and new_owner != old_owner {
        new_owner == before.weights.key_at(heir)
      }
  }

  if before.owner(key) returns old_owner and after.owner(key) returns new_owner {
    only_drained_keys_move(before, after, node, key)
    match hold {
      :elsewhere => prove old_owner != node
      :unrivaled => prove old_owner == node and new_owner == node
      :down_to(lowest, at) => {
        spec heir = before.weights.key_at(at)
        spec to = after.weight_of(node)
        wins_from_lowest_up(before, node, heir, key, Int(lowest), before.weight_of(node))
        wins_from_lowest_up(before, node, heir, key, Int(lowest), to)
        node_or_runner_up_owns(before, node, heir, key)
        prove old_owner == node
        step_lowers_only_one_score(before, after, node, key)
        prove after.is_runner_up(heir, node, key)
        node_or_runner_up_owns(after, node, heir, key)
        prove after.would_win_at(to, node, heir, key) == before.would_win_at(to, node, heir, key)
        prove new_owner == if to >= lowest { node } else { heir }
      }
    }
  }
}

proof fn wins_from_lowest_up(
  fleet: Fleet,
  node: NodeId,
  heir: NodeId,
  key: KeyDigest,
  lowest: Weight,
  weight: Weight,
) {
  require lowest >= 1,
    fleet.would_win_at(lowest, node, heir, key),
    not fleet.would_win_at(lowest - 1, node, heir, key)

  claim fleet.would_win_at(weight, node, heir, key) == (weight >= lowest)

  spec hash = fleet.secret.hash(Str(node), key)
  if weight >= lowest {
    scoring.lower_weight_never_raises_score(lowest, weight, hash)
  } else {
    scoring.lower_weight_never_raises_score(weight, lowest - 1, hash)
  }
}

proof fn node_or_runner_up_owns(fleet: Fleet, node: NodeId, heir: NodeId, key: KeyDigest) {
  require fleet.is_runner_up(heir, node, key)

  spec weight = fleet.weight_of(node)
  claim if fleet.owner(key) returns owner {
    owner == if weight > 0 and fleet.would_win_at(weight, node, heir, key) { node } else { heir }
  }

  if fleet.owner(key) returns owner { prove fleet.wins_against(owner, heir, key) }
}
