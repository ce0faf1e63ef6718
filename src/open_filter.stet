// The quotient filter that takes new pairs. It lives in memory, and holds whole hashes, so that
// the width of its fingerprints can be chosen when it's sealed.
//
// A hash's first bits, its quotient, name its home slot. A slot stores only the other bits, its
// remainder, below the distance that the entry has been pushed from home. Entries are kept in
// order, so one pass reads them out sorted.
part proofs/open_filter

import ./fingerprints { Hash, hash_bits }

const empty = -1
const min_quotient_bits = 3

type RemainderBits = Int where 0 <= it <= hash_bits - min_quotient_bits

// Entries that are pushed past the last home slot make `slots` longer, and don't wrap around.
pub type OpenFilter {
  remainder_bits: RemainderBits,
  slots: List<Int>,
  pub readonly count: Size,
  hashes: ProofOnly<List<Hash?>>,  // the hash that each slot stands for
}
  claim stand_for(@slots, @hashes, @remainder_bits)
  claim @count == @hashes.count(hash => hash is not none)
  claim are_ascending(@hashes)
  claim are_reachable(@hashes, @remainder_bits)

// What the claims of this module and of its callers mean by a hash being in the filter.
pub spec fn OpenFilter.holds(self, hash: Hash) -> Bool { @hashes.has(some(hash)) }

pub spec fn OpenFilter.is_empty(self) -> Bool {
  every hash: Hash { not @holds(hash) }
}

// Whether this holds `hash` and all that `earlier` does, and nothing else.
pub spec fn OpenFilter.is_extension_of(self, earlier: OpenFilter, hash: Hash) -> Bool {
  every other: Hash { @holds(other) == (other == hash or earlier.holds(other)) }
}

// Returns an empty filter that can take `room` hashes before it has to grow.
pub fn OpenFilter.new(room: Size = 0) -> OpenFilter {
  claim result.is_empty()

  quotient_bits = max(u64(room + room / 2).bit_width(), min_quotient_bits)
  OpenFilter {
    remainder_bits: hash_bits - quotient_bits,
    slots: List.filled(1 << quotient_bits, empty),
    count: 0,
    hashes: proof_only(range_list(0, 1 << quotient_bits).map(_ => none)),
  }
}

pub fn OpenFilter.has(self, hash: Hash) -> Bool {
  claim result == @holds(hash)

  @hash_at(@slot_for(hash)) == hash
}

// Returns false if the hash was there already.
pub fn OpenFilter.add(edit self, hash: Hash) -> Bool {
  // The hash is in the filter from now on, and no other is lost or made up, even if it grows.
  claim @is_extension_of(old self, hash)
  claim result == not (old self).holds(hash)

  if @has(hash) { return false }
  if @is_crowded() { @grow() }
  @insert(hash)
  true
}

pub fn OpenFilter.sorted_hashes(self) -> List<Hash> {
  // Just the filter's hashes are read out, once each and in order.
  claim every hash: Hash { result.has(hash) == @holds(hash) }
  claim result.size == @count
  claim every j in 0..result.size {
    every i in 0..j { result[i] < result[j] }
  }

  var hashes = List<Hash>()
  for slot in 0..@slots.size {
    invariant hashes.size == @hashes[..slot].count(hash => hash is not none)
    invariant every hash: Hash { hashes.has(hash) == @hashes[..slot].has(some(hash)) }

    if @hash_at(slot) is some(hash) { hashes.push(hash) }
  }

  hashes
}

fn OpenFilter.is_crowded(self) -> Bool {
  home_slots = 1 << (hash_bits - @remainder_bits)
  @count >= home_slots / 4 * 3
}

// Doubles the table, which moves one bit of every remainder to its quotient.
fn OpenFilter.grow(edit self) {
  claim every hash: Hash { @holds(hash) == (old self).holds(hash) }

  var larger = OpenFilter.new(@count)
  sorted = @sorted_hashes()
  for done, hash in sorted {
    invariant every other: Hash { larger.holds(other) == sorted[..done].has(other) }

    larger.insert(hash)
  }

  self = larger
}

fn OpenFilter.insert(edit self, hash: Hash) {
  proved require not @holds(hash)
  claim @is_extension_of(old self, hash)

  one_step = 1 << @remainder_bits
  slot = @slot_for(hash)
  distance = slot - (hash >> @remainder_bits)
  entry = distance * one_step + (hash & (one_step - 1))

  spec gap = next_gap(@slots, slot)
  proof insertion_keeps_hashes(@hashes, hash, slot, gap)
  push_along(edit @slots, slot, entry, one_step)
  proof insertion_keeps_entries(old @slots, @slots, @hashes, @remainder_bits, hash, slot, gap)
  @hashes = proof_only(inserted(@hashes, hash, slot, gap))
  @count += 1
}

// Puts an entry at `start`. Each one from there to the next gap moves a step further from its home.
fn push_along(edit slots: List<Int>, start: Size, first: Int, one_step: Int) {
  proved require start <= slots.size
  claim is_pushed_along(old slots, slots, start, next_gap(old slots, start), first, one_step)

  var slot = start, entry = first
  while slot < slots.size {
    invariant entry == pushed_to(old slots, slot, start, first, one_step)
    invariant every i in start..slot { slots[i] == pushed_to(old slots, i, start, first, one_step) }

    displaced = replace(edit slots[slot], entry)
    if displaced == empty { return }
    entry = displaced + one_step
    slot += 1
  }

  slots.push(entry)
}

// Returns the slot that has the hash, or else the one where it belongs.
fn OpenFilter.slot_for(self, hash: Hash) -> Int {
  claim belongs_at(@hashes, @remainder_bits, hash, result)

  var slot = hash >> @remainder_bits
  while @hash_at(slot) is some(other) and other < hash {
    invariant home_of(hash, @remainder_bits) <= slot <= @hashes.size

    slot += 1
  }

  slot
}

fn OpenFilter.hash_at(self, slot: Int) -> Hash? {
  claim result == if 0 <= slot < @hashes.size { @hashes[slot] } else { none }

  entry = try @slots.get(slot)
  proof if @hashes[slot] is some(hash) { entry_gives_hash_back(hash, slot, @remainder_bits) }
  if entry == empty { return none }
  home = slot - (entry >> @remainder_bits)
  (home << @remainder_bits) | (entry & ((1 << @remainder_bits) - 1))
}
