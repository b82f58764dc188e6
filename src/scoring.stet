// Weighted rendezvous scores. A node's score for a key is `weight / -ln(u)`, where u is their hash
// as a fraction. Each node then has the best score for a share of the keys that's proportional to
// its weight.
//
// Careful: any change to what these functions return moves the keys of every existing fleet.

pub const max_weight = 1_000_000

// A node is live while its weight is above zero.
pub type Weight = Int where 0 <= it <= max_weight

const two_to_the_52 = 4_503_599_627_370_496.0

// Cuts the range from 0 to 1 into 2^52 equal parts, and returns the middle of one. With any more
// parts, the middle of the last would round to 1.
pub fn unit_fraction(hash: u64) -> F64 {
  claim 0.0 < result < 1.0

  (F64(hash >> 12) + 0.5) / two_to_the_52
}

// The values of -ln(u), which run from about 1.1e-16 to 36.8. The prover can't follow `ln`, so this
// range is checked on every call.
type Distance = F64 where 1e-17 <= it <= 40.0

fn distance(hash: u64) -> Distance { -unit_fraction(hash).ln() }

pub fn score(weight: Weight, hash: u64) -> F64 {
  // Every score is finite, and any live node beats one at weight zero.
  claim 0.0 <= result <= 1e24
  claim (result > 0.0) == (weight > 0)

  F64(weight) / distance(hash)
}

pub proof fn lower_weight_never_raises_score(lower: Weight, higher: Weight, hash: u64) {
  require lower <= higher

  claim score(lower, hash) <= score(higher, hash)
}
