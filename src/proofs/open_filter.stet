// What's always true of an open filter's table, and why an insertion keeps it so.
part of open_filter

spec fn home_of(hash: Hash, bits: RemainderBits) -> Int {
  opaque

  claim 0 <= result < 1 << (hash_bits - bits)

  hash >> bits
}

spec fn entry_for(hash: Hash, slot: Int, bits: RemainderBits) -> Int {
  opaque

  claim if slot >= home_of(hash, bits) { result >= 0 }

  (slot - home_of(hash, bits)) * (1 << bits) + hash % (1 << bits)
}

spec fn stand_for(slots: [Int], hashes: [Hash?], bits: RemainderBits) -> Bool {
  slots.size == hashes.size
    and slots.size >= 1 << (hash_bits - bits)
    and every slot in 0..slots.size {
      slots[slot] == if hashes[slot] is some(hash) { entry_for(hash, slot, bits) } else { empty }
    }
}

spec fn are_ascending(hashes: [Hash?]) -> Bool {
  every j in 0..hashes.size {
    every i in 0..j {
      if hashes[i] is some(earlier) and hashes[j] is some(later) { earlier < later }
    }
  }
}

// Each hash is at or after its home, with no gap between them at which a lookup would stop.
spec fn are_reachable(hashes: [Hash?], bits: RemainderBits) -> Bool {
  every slot in 0..hashes.size {
    if hashes[slot] is some(hash) {
      home_of(hash, bits) <= slot and every i in home_of(hash, bits)..slot { hashes[i] is not none }
    }
  }
}

spec fn belongs_at(hashes: [Hash?], bits: RemainderBits, hash: Hash, slot: Int) -> Bool {
  home_of(hash, bits) <= slot <= hashes.size
    and (every i in home_of(hash, bits)..slot { hashes[i] is some(less) and less < hash })
    and if slot < hashes.size and hashes[slot] is some(other) { other >= hash }
}

spec fn next_gap(slots: [Int], start: Int) -> Int {
  require 0 <= start <= slots.size
  decreases slots.size - start
  claim start <= result <= slots.size and (result == slots.size or slots[result] == empty)
  claim every i in start..result { slots[i] != empty }

  if start == slots.size or slots[start] == empty { start } else { next_gap(slots, start + 1) }
}

spec fn is_next_gap(hashes: [Hash?], start: Int, gap: Int) -> Bool {
  0 <= start <= gap <= hashes.size
    and (gap == hashes.size or hashes[gap] is none)
    and every i in start..gap { hashes[i] is not none }
}

spec fn is_pushed_along(
  before: [Int],
  after: [Int],
  start: Int,
  gap: Int,
  first: Int,
  one_step: Int,
) -> Bool {
  0 <= start <= gap <= before.size
    and after.size == max(before.size, gap + 1)
    and (every i in start..gap + 1 { after[i] == pushed_to(before, i, start, first, one_step) })
    and every i in 0..after.size { start <= i <= gap or after[i] == before[i] }
}

spec fn pushed_to(before: [Int], slot: Int, start: Int, first: Int, one_step: Int) -> Int {
  require 0 <= start <= slot <= before.size

  if slot == start { first } else { before[slot - 1] + one_step }
}

spec fn inserted(hashes: [Hash?], hash: Hash, start: Int, gap: Int) -> [Hash?] {
  opaque

  require 0 <= start <= gap <= hashes.size
  claim result.size == max(hashes.size, gap + 1)
  claim every i in 0..result.size {
    result[i]
      == if i < start or i > gap {
        hashes[i]
      } else if i == start {
        some(hash)
      } else {
        hashes[i - 1]
      }
  }

  hashes[..start] + [some(hash)] + hashes[start..gap] + hashes[min(gap + 1, hashes.size)..]
}

proof fn homes_are_in_order(low: Hash, high: Hash, bits: RemainderBits) {
  about home_of(low, bits), home_of(high, bits)
  claim if low <= high { home_of(low, bits) <= home_of(high, bits) }
}

proof fn entry_gives_hash_back(hash: Hash, slot: Int, bits: RemainderBits) {
  require slot >= home_of(hash, bits)
  claim entry_for(hash, slot, bits) >> bits == slot - home_of(hash, bits)
  claim entry_for(hash, slot, bits) & ((1 << bits) - 1) == hash % (1 << bits)
  claim (home_of(hash, bits) << bits) | (hash % (1 << bits)) == hash
}

proof fn insertion_keeps_entries(
  before: [Int],
  after: [Int],
  hashes: [Hash?],
  bits: RemainderBits,
  hash: Hash,
  start: Int,
  gap: Int,
) {
  require stand_for(before, hashes, bits), is_next_gap(hashes, start, gap)
  require is_pushed_along(before, after, start, gap, entry_for(hash, start, bits), 1 << bits)
  claim stand_for(after, inserted(hashes, hash, start, gap), bits)
}

proof fn insertion_keeps_hashes(hashes: [Hash?], hash: Hash, start: Int, gap: Int) {
  require is_next_gap(hashes, start, gap)
  claim inserted(hashes, hash, start, gap).count(each => each is not none)
    == hashes.count(each => each is not none) + 1
  claim every other: Hash {
    inserted(hashes, hash, start, gap).has(some(other))
      == (other == hash or hashes.has(some(other)))
  }
}
