// The nodes, their weights, and which of them owns a key.
part holds

import bytes { Bytes }
import ./hashing { KeyDigest, Secret }
import ./node_ids { NodeId }
import ./refusal { Refusal }
import ./scoring { Weight }

pub const max_nodes = 1_000

pub type Fleet { secret: Secret, pub readonly weights: Map<NodeId, Weight> }
  // There's always a live node to own the keys.
  claim any _, weight in @weights { weight > 0 }

pub Fleet is Bytes

pub fn Fleet.new(secret: Secret, take weights: Map<NodeId, Weight>) -> Fleet {
  claim succeeds == (weights.size <= max_nodes and any _, weight in weights { weight > 0 })
  claim if succeeds { result.secret == secret and result.weights == weights }

  if weights.size > max_nodes { fail Refusal.too_many_nodes }
  if not weights.any((_, weight) => weight > 0) { fail Refusal.no_live_node }
  Fleet { secret, weights }
}

// ## Owners

pub fn Fleet.digest(self, key: [u8]) -> KeyDigest { @secret.digest(key) }

pub spec fn Fleet.weight_of(self, node: NodeId) -> Weight { @weights.get(node) else 0 }

spec fn Fleet.score_of(self, node: NodeId, key: KeyDigest) -> F64 {
  scoring.score(@weight_of(node), @secret.hash(Str(node), key))
}

// A tie goes to the id that sorts first, so the order of the nodes never matters.
spec fn Fleet.wins_against(self, node: NodeId, other: NodeId, key: KeyDigest) -> Bool {
  @score_of(node, key) > @score_of(other, key)
    or (@score_of(node, key) == @score_of(other, key) and node <= other)
}

spec fn Fleet.is_best_live_node(self, node: NodeId, key: KeyDigest) -> Bool {
  @weight_of(node) > 0
    and every other, weight in @weights { weight == 0 or @wins_against(node, other, key) }
}

// A node's score for a key.
data Bid { node: read NodeId, score: F64 }

// The running code breaks every tie here. `wins_against` says the same for the claims.
fn Bid.beats(self, other: Bid) -> Bool {
  @score > other.score or (@score == other.score and @node < other.node)
}

pub fn Fleet.owner(self, key: KeyDigest) -> NodeId {
  claim @is_best_live_node(result, key)
  claim @weights.get(result) is some(weight) and weight > 0

  var best: NodeId? = none, best_score = 0.0  // An optional Bid is about 10% slower.
  for node, weight in @weights {
    invariant if best is some(leader) {
      @weight_of(leader) > 0 and identical(best_score, @score_of(leader, key))
    }

    invariant every other, other_weight in @weights {
      _rest.has(other)
        or other_weight == 0
        or (best is some(leader) and @wins_against(leader, other, key))
    }

    if weight == 0 { continue }
    score = scoring.score(weight, @secret.hash(Str(node), key))
    if best is some(leader) and Bid { node: leader, score: best_score }.beats(Bid { node, score }) {
      continue
    }

    best = node
    best_score = score
  }

  best else panic("a fleet has a live node")
}

// This is much quicker than `owner` for another node's key, since it stops at the first rival.
fn Fleet.owns(self, node: NodeId, key: KeyDigest) -> Bool {
  claim result == @is_best_live_node(node, key)

  weight = @weights.get(node) else return false
  if weight == 0 { return false }
  own = Bid { node, score: scoring.score(weight, @secret.hash(Str(node), key)) }
  for other, other_weight in @weights {
    invariant every seen, seen_weight in @weights {
      _rest.has(seen) or seen_weight == 0 or @wins_against(node, seen, key)
    }

    if other_weight == 0 { continue }
    bid = Bid { node: other, score: scoring.score(other_weight, @secret.hash(Str(other), key)) }
    if bid.beats(own) { return false }
  }

  true
}

// ## Draining

pub fn Fleet.weight(self, node: NodeId) -> Weight {
  @weights.get(node) else fail Refusal.unknown_node
}

// Any weight can be lowered, unless that leaves no live node.
pub spec fn Fleet.can_lower(self, node: NodeId, to: Weight) -> Bool {
  has_other_live_node = any other, weight in @weights { other != node and weight > 0 }
  to < @weight_of(node) and (to > 0 or has_other_live_node)
}

// Returns the lowest and the highest weight that a step could give the node.
pub fn Fleet.lower_weights(self, node: NodeId) -> (Weight, Weight) {
  claim succeeds == (@weight_of(node) > 0 and @can_lower(node, @weight_of(node) - 1))
  claim if succeeds {
    every to: Weight { @can_lower(node, to) == (result.0 <= to <= result.1) }
  }

  from = @weight(node)
  if from == 0 { fail Refusal.not_lower }
  if @weights.any((other, weight) => other != node and weight > 0) { return (0, from - 1) }
  if from == 1 { fail Refusal.no_live_node }
  (1, from - 1)
}

// Returns the fleet as it is after a drain step.
pub fn Fleet.lowered(self, node: NodeId, to: Weight) -> Fleet {
  claim succeeds == @can_lower(node, to)
  claim if succeeds {
    result.is_lowered_from(self, node) and result.weights.get(node) == to
  }

  if to >= @weight(node) { fail Refusal.not_lower }
  var weights = @weights
  weights[node] = to
  if not weights.any((_, weight) => weight > 0) { fail Refusal.no_live_node }
  Fleet { secret: @secret, weights }
}

pub spec fn Fleet.is_lowered_from(self, before: Fleet, node: NodeId) -> Bool {
  @secret == before.secret and @weight_of(node) < before.weight_of(node) and every other: NodeId {
    other == node or @weights.get(other) == before.weights.get(other)
  }
}

pub proof fn step_lowers_only_one_score(before: Fleet, after: Fleet, node: NodeId, key: KeyDigest) {
  require after.is_lowered_from(before, node)

  claim after.score_of(node, key) <= before.score_of(node, key)
  claim every other: NodeId {
    other == node or after.score_of(other, key) == before.score_of(other, key)
  }

  scoring.lower_weight_never_raises_score(
    after.weight_of(node),
    before.weight_of(node),
    before.secret.hash(Str(node), key),
  )
}

pub proof fn only_drained_keys_move(before: Fleet, after: Fleet, node: NodeId, key: KeyDigest) {
  require after.is_lowered_from(before, node)

  claim if before.owner(key) returns old_owner and after.owner(key) returns new_owner {
    new_owner == old_owner or old_owner == node
  }

  // Unless the old owner is the drained node, the two owners each win against the other.
  if before.owner(key) returns old_owner and after.owner(key) returns new_owner {
    step_lowers_only_one_score(before, after, node, key)
    prove before.wins_against(old_owner, new_owner, key)
    prove old_owner == node or after.wins_against(new_owner, old_owner, key)
    prove old_owner == node or before.wins_against(new_owner, old_owner, key)
    prove old_owner == node or (old_owner <= new_owner and new_owner <= old_owner)
    prove old_owner == node or old_owner == new_owner
  }
}

// ## Counting what a step moves

// What a drain step does to a key. It's `elsewhere` if the drained node didn't own it.
pub type Fate = moved | kept | elsewhere

pub fn fate(before: Fleet, after: Fleet, node: NodeId, key: KeyDigest) -> Fate {
  proved require after.is_lowered_from(before, node)

  claim if before.owner(key) returns old_owner and after.owner(key) returns new_owner {
    (result is :moved) == (new_owner != old_owner) and (result is :kept) == (new_owner == node)
  }

  proof only_drained_keys_move(before, after, node, key)
  if after.owns(node, key) { :kept } else if before.owns(node, key) { :moved } else { :elsewhere }
}
