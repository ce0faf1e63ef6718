import random

// Hashes near one another share a quotient at every size, and so make long runs.
table Region | start: Int {
  lowest     | 0
  middle     | (1 << 61) - 128
  highest    | (1 << 62) - 256
}

fn expect_agrees_with_a_set(hashes: [Hash]) {
  var filter = OpenFilter.new(), model = Set<Hash>()
  for hash in hashes {
    expect filter.has(hash) == model.has(hash)
    expect filter.add(hash) == not model.has(hash)
    model.add(hash)
  }

  expect hashes.all(hash => filter.has(hash))
  expect filter.count == model.size
  expect filter.sorted_hashes() == model.keys().sorted()
}

test "hashes that crowd into a few slots are kept in order" (places: List<(Region, u8)>) {
  expect_agrees_with_a_set(places.map(((region, offset)) => Hash(region.start + offset)))
}

test "every hash survives as the filter doubles" (seed: u64) {
  var rng = random.new(seed)
  expect_agrees_with_a_set(List.filled_by(1000, _ => Hash(rng.below(1 << hash_bits))))
}

test "a filter doubles when it's three quarters full" {
  var filter = OpenFilter.new()
  for i in 0..6 { _ = filter.add(i << 59) }
  expect filter.slots.size == 8
  _ = filter.add(6 << 59)
  expect filter.slots.size == 16
}
