// How likely a pair that was never recorded is to be hidden, and how the limit on that is spent.
//
// A rate is the number of hashes that match some stored fingerprint, out of `all_hashes`, so the
// arithmetic is exact. Adding filters' rates counts a hash twice if two of them match it, which
// errs on the high side.
import ./fingerprints { Fingerprint, Hash, Width, hash_bits }

const all_hashes = 1 << hash_bits

pub type Rate = i128 where it >= 0
pub type OneIn = Int where it >= 1

pub fn one_in(count: OneIn) -> Rate {
  // Rounding never makes a limit looser than the one that was asked for.
  claim result * count <= all_hashes < (result + 1) * count

  all_hashes / count
}

pub fn of_filter(count: Size, width: Width) -> Rate { i128(count) * (1 << (hash_bits - width)) }

// A filter's rate is just the number of hashes that it hides, as each fingerprint hides a span of
// its own.
pub proof fn counts_hidden_hashes(count: Size, width: Width, stored: Fingerprint, hash: Hash) {
  spec span = of_filter(1, width)

  claim (fingerprints.of(hash, width) == stored) == (stored * span <= hash < (stored + 1) * span)
  claim of_filter(count, width) == count * span
}

// Returns the narrowest width at which `count` more fingerprints would use at most half of what's
// left of the limit. Leaving half each time lets a store outgrow its expected size many times over.
pub fn affordable_width(count: Size, spent: Rate, limit: Rate) -> Width? {
  claim if result is some(width) { spent + of_filter(count, width) <= limit }

  for width in 1..=hash_bits {
    if can_afford(spent, spent + of_filter(count, width), limit) { return width }
  }

  none
}

// Whether a step may take a store's rate from `before` to `after`.
pub fn can_afford(before: Rate, after: Rate, limit: Rate) -> Bool {
  after <= limit and after - before <= limit - after
}

pub fn describe(rate: Rate) -> Text {
  if rate == 0 {
    "none"
  } else {
    "1 in {Int(all_hashes / min(rate, all_hashes)).with_commas()}"
  }
}

test can_afford {
  10, 10, 10 => true
  11, 11, 10 => false
  20, 11, 10 => false
  2, 6, 10   => true
  2, 7, 10   => false
}

test "fingerprints get longer as the limit is used up, until no width will do" {
  limit = one_in(1024)
  expect affordable_width(1024, 0, limit) == 21
  expect affordable_width(1025, 0, limit) == 22
  expect affordable_width(1024, limit / 4 * 3, limit) == 23
  expect affordable_width(1024, limit - 2048, limit) == hash_bits
  expect affordable_width(1024, limit - 2047, limit) is none
}

expect describe(0) == "none" and describe(of_filter(1000, 20)) == "1 in 1,048"
