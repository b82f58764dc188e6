// The keys that an operator has asked each drain step to count.
import bytes { Bytes }
import ./hashing { KeyDigest }
import ./refusal { Refusal }

const max_tracked_keys = 1_000_000

// A key's owner depends only on its digest, so the key itself isn't kept.
pub type TrackedKeys { pub readonly digests: Set<KeyDigest> }

pub TrackedKeys is Bytes

pub fn TrackedKeys.new() -> TrackedKeys { TrackedKeys { digests: Set() } }

// Adds all of the keys, or none.
pub fn TrackedKeys.add(edit self, keys: [KeyDigest], limit: Size = max_tracked_keys) {
  new_keys = Set.of(keys).difference(@digests)
  if @digests.size + new_keys.size > limit { fail Refusal.too_many_keys }
  @digests.add_all(new_keys)
}

pub fn TrackedKeys.remove(edit self, keys: [KeyDigest]) {
  for key in keys { @digests.swap_remove(key) }
}
