fn keys(numbers: [u64]) -> List<KeyDigest> { numbers.map(number => KeyDigest(number)) }

test "a batch that doesn't fit adds nothing, and a repeated key takes no room" {
  var tracked = TrackedKeys.new()
  tracked.add(keys([1, 2]), limit: 3)
  expect tracked.add(keys([3, 4]), limit: 3) fails :too_many_keys
  expect tracked.digests == Set.of(keys([1, 2]))

  tracked.add(keys([1, 2, 3, 3]), limit: 3)
  tracked.remove(keys([1, 9]))
  tracked.add(keys([4]), limit: 3)
  expect tracked.digests == Set.of(keys([2, 3, 4]))
}
