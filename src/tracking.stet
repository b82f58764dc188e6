// The keys that an operator has asked each drain step to count.
import bytes { Bytes }
import ./hashing { KeyDigest }
import ./refusal { Refusal }

const max_tracked_keys = 1_000_000

// A key's owner depends only on its digest, so the key itself isn't kept.
pub type TrackedKeys { pub readonly digests: Set<KeyDigest> }

pub TrackedKeys is Bytes

pub fn TrackedKeys.new() -> TrackedKeys { TrackedKeys { digests: Set() } }

// A key that's repeated, or is already tracked, takes no room.
pub spec fn TrackedKeys.size_with(self, keys: [KeyDigest]) -> Int {
  Set.of(keys).union(@digests).size
}

pub spec fn TrackedKeys.is_with(self, before: TrackedKeys, keys: [KeyDigest]) -> Bool {
  every key: KeyDigest {
    @digests.has(key) == (before.digests.has(key) or keys.has(key))
  }
}

pub spec fn TrackedKeys.is_without(self, before: TrackedKeys, keys: [KeyDigest]) -> Bool {
  every key: KeyDigest {
    @digests.has(key) == (before.digests.has(key) and not keys.has(key))
  }
}

// Adds all of the keys, or none.
pub fn TrackedKeys.add(edit self, keys: [KeyDigest], limit: Size = max_tracked_keys) {
  claim succeeds == ((old self).size_with(keys) <= limit)
  claim if succeeds { @is_with(old self, keys) and @digests.size <= limit }
  claim if fails { identical(self, old self) }

  new_keys = Set.of(keys).difference(@digests)
  if @digests.size + new_keys.size > limit { fail Refusal.too_many_keys }
  @digests.add_all(new_keys)
}

pub fn TrackedKeys.remove(edit self, keys: [KeyDigest]) {
  claim @is_without(old self, keys)

  for key in keys { @digests.swap_remove(key) }

  // A set keeps its room as it empties. Giving that up any sooner would need room for a copy.
  if @digests.is_empty() { @digests.shrink_to_fit() }
}
