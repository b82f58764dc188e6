const counting: [u8; 16] = [0, 1, 2, 3, 4, 5, 6, 7, 8, 9, 10, 11, 12, 13, 14, 15]

test "the hashes match those of another implementation of SipHash" {
  secret = Secret.new(counting)
  expect u64(secret.digest(counting[..15])) == 0xa129ca6149be45e5  // from the SipHash paper
  expect secret.hash("cache-a", secret.digest("user:42")) == 0xbce493c8357763f3
}

test "they also match for the longest key, which has every byte value, and the longest name" {
  secret = Secret.new(counting)
  key = secret.digest(List.filled_by(1_024, i => u8(i % 256)))
  expect u64(key) == 0x99e02727f9294127
  expect secret.hash("Ab".repeat(32), key) == 0xf4f2058bd5e25734
}
