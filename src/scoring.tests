test "the smallest and largest hashes have fractions inside the range, and finite scores" {
  expect unit_fraction(0) == F64.epsilon() / 2.0
  expect unit_fraction(u64.max_value()) == 1.0 - F64.epsilon() / 2.0
  expect 0.0272 < score(1, 0) < 0.0273
  expect 9.0e21 < score(max_weight, u64.max_value()) < 9.1e21
}

test "the hashes near either end have a distance that's in range" {
  for part in 0..10_000 {
    offset = u64(part) << 12
    expect score(1, offset) < score(1, u64.max_value() - offset)
  }
}

test "a score gives back its hash's fraction" (weight: Weight, hash: u64) {
  if weight == 0 { return }
  fraction = (-F64(weight) / score(weight, hash)).exp()
  expect (fraction - F64(hash) / F64(u64.max_value())).abs() < 1e-14
}
