// A set of the slots in one block of a sealed filter, with a bit for each.
part proofs/slot_set

pub const slots_per_block = 512
pub const encoded_size = slots_per_block / 8
const word_count = slots_per_block / 64

pub type Slot = Int where 0 <= it < slots_per_block
pub type SlotSet { words: [u64; word_count] }

pub fn SlotSet.new() -> SlotSet {
  claim every slot: Slot { not result.has(slot) }

  SlotSet { words: [0; word_count] }
}

pub fn SlotSet.add(edit self, slot: Slot) {
  claim every other: Slot { @has(other) == (other == slot or (old self).has(other)) }

  @words[slot / 64] |= u64(1) << (slot % 64)
}

pub fn SlotSet.remove(edit self, slot: Slot) {
  claim every other: Slot { @has(other) == (other != slot and (old self).has(other)) }

  @words[slot / 64] &= ~(u64(1) << (slot % 64))
}

pub fn SlotSet.has(self, slot: Slot) -> Bool { (@words[slot / 64] >> (slot % 64)) & 1 == 1 }

// How many members are below `end`, counted one at a time.
pub spec fn SlotSet.count_below(self, end: Int) -> Int {
  require 0 <= end <= slots_per_block

  if end == 0 { 0 } else { @count_below(end - 1) + Int(@has(end - 1)) }
}

pub fn SlotSet.count(self) -> Int {
  claim result == @count_below(slots_per_block)

  proof counts_by_words(self, word_count)
  @words.sum(word => word.count_ones())
}

// Returns how many members are below `slot`.
pub fn SlotSet.rank(self, slot: Slot) -> Int {
  claim result == @count_below(slot)

  proof counts_by_words(self, slot / 64)
  proof counts_within_a_word(self, slot / 64, slot % 64)
  lower_bits = @words[slot / 64] & ((u64(1) << (slot % 64)) - 1)
  @words[..slot / 64].sum(word => word.count_ones()) + lower_bits.count_ones()
}

// Returns the member that has `rank` others below it.
pub fn SlotSet.select(self, rank: Size) -> Slot? {
  claim if result is some(slot) {
    @has(slot) and @count_below(slot) == rank
  } else {
    @count_below(slots_per_block) <= rank
  }

  var to_skip = Int(rank)
  for index, word in @words {
    invariant to_skip >= 0 and to_skip == rank - @count_below(index * 64)

    if to_skip < word.count_ones() {
      bit = select_bit(word, to_skip)
      proof counts_within_a_word(self, index, bit)
      return index * 64 + bit
    }

    proof counts_within_a_word(self, index, 64)
    to_skip -= word.count_ones()
  }

  none
}

inline fn select_bit(word: u64, rank: Int) -> Int {
  proved require 0 <= rank < word.count_ones()
  claim 0 <= result < 64 and (word >> result) & 1 == 1 and ones_below(word, result) == rank

  var rest = word
  for skipped in 0..rank {
    invariant is_top_of(rest, word) and ones_below(word, rest.trailing_zeros()) == skipped

    proof clearing_skips_one(word, rest)
    rest &= rest - 1
  }

  proof clearing_skips_one(word, rest)
  rest.trailing_zeros()
}

// Visits the members in ascending order.
pub inline fn SlotSet.for_each(self, visit: fn(Slot)) {
  for index, word in @words {
    var rest = word
    while rest != 0 {
      visit(index * 64 + rest.trailing_zeros())
      rest &= rest - 1
    }
  }
}

pub spec fn SlotSet.is_encoded_at(self, bytes: [u8], at: Int) -> Bool {
  0 <= at <= bytes.size - encoded_size
    and every index, word in @words { bytes.load_le64(at + index * 8) == word }
}

pub fn SlotSet.encode_to(self, edit out: List<u8>) {
  claim out.size == old out.size + encoded_size and out[..old out.size] == old out
  claim @is_encoded_at(out, old out.size)

  for done, word in @words {
    invariant out.size == old out.size + done * 8 and out[..old out.size] == old out

    out.put_le64(word)
  }
}

pub fn SlotSet.decode_at(bytes: [u8], at: Size) -> SlotSet {
  claim result.is_encoded_at(bytes, at)

  var set = SlotSet.new()
  for index in 0..word_count { set.words[index] = bytes.load_le64(at + index * 8) }
  set
}

test "a slot set agrees with a sorted list" (slots: List<Slot>, probe: Slot) {
  var set = SlotSet.new()
  for slot in slots { set.add(slot) }
  members = Set.of(slots).keys().sorted()

  expect set.count() == members.size
  expect set.has(probe) == members.has(probe)
  expect set.rank(probe) == members.count(member => member < probe)
  for rank in 0..=members.size { expect set.select(rank) == members.get(rank) }

  var visited = List<Slot>()
  set.for_each(slot => visited.push(slot))
  expect visited == members

  set.remove(probe)
  expect not set.has(probe) and set.count() == members.count(member => member != probe)
}
