// The quotient filter that takes new pairs. It lives in memory, and holds whole hashes, so that
// the width of its fingerprints can be chosen when it's sealed.
//
// A hash's first bits, its quotient, name its home slot. A slot stores only the other bits, its
// remainder, below the distance that the entry has been pushed from home. Entries are kept in
// order, so one pass reads them out sorted.
import ./fingerprints { Hash, hash_bits }

const empty = -1
const min_quotient_bits = 3

// Entries that are pushed past the last home slot make `slots` longer, and don't wrap around.
pub type OpenFilter { remainder_bits: Int, slots: List<Int>, pub readonly count: Size }

// Returns an empty filter that can take `room` hashes before it has to grow.
pub fn OpenFilter.new(room: Size = 0) -> OpenFilter {
  quotient_bits = max(u64(room + room / 2).bit_width(), min_quotient_bits)
  OpenFilter {
    remainder_bits: hash_bits - quotient_bits,
    slots: List.filled(1 << quotient_bits, empty),
    count: 0,
  }
}

pub fn OpenFilter.has(self, hash: Hash) -> Bool { @hash_at(@slot_for(hash)) == hash }

// Returns false if the hash was there already.
pub fn OpenFilter.add(edit self, hash: Hash) -> Bool {
  if @has(hash) { return false }
  if @is_crowded() { @grow() }
  @insert(hash)
  true
}

pub fn OpenFilter.sorted_hashes(self) -> List<Hash> {
  var hashes = List<Hash>()
  for slot in 0..@slots.size {
    if @hash_at(slot) is some(hash) { hashes.push(hash) }
  }

  hashes
}

fn OpenFilter.is_crowded(self) -> Bool {
  home_slots = 1 << (hash_bits - @remainder_bits)
  @count >= home_slots / 4 * 3
}

// Doubles the table, which moves one bit of every remainder to its quotient.
fn OpenFilter.grow(edit self) {
  var larger = OpenFilter.new(@count)
  for hash in @sorted_hashes() { larger.insert(hash) }
  self = larger
}

fn OpenFilter.insert(edit self, hash: Hash) {
  one_step = 1 << @remainder_bits
  var slot = @slot_for(hash)
  distance = slot - (hash >> @remainder_bits)
  var entry = distance * one_step + (hash & (one_step - 1))
  @count += 1

  // Each entry from here to the next gap moves one step further from its home.
  while slot < @slots.size {
    displaced = replace(edit @slots[slot], entry)
    if displaced == empty { return }
    entry = displaced + one_step
    slot += 1
  }

  @slots.push(entry)
}

// Returns the slot that has the hash, or else the one where it belongs.
fn OpenFilter.slot_for(self, hash: Hash) -> Int {
  var slot = hash >> @remainder_bits
  while @hash_at(slot) is some(other) and other < hash { slot += 1 }
  slot
}

fn OpenFilter.hash_at(self, slot: Int) -> Hash? {
  entry = try @slots.get(slot)
  if entry == empty { return none }
  home = slot - (entry >> @remainder_bits)
  (home << @remainder_bits) | (entry & ((1 << @remainder_bits) - 1))
}
