// A set of the slots in one block of a sealed filter, with a bit for each.

pub const slots_per_block = 512
pub const encoded_size = slots_per_block / 8
const word_count = slots_per_block / 64

pub type Slot = Int where 0 <= it < slots_per_block
pub type SlotSet { words: [u64; word_count] }

pub fn SlotSet.new() -> SlotSet { SlotSet { words: [0; word_count] } }

pub fn SlotSet.add(edit self, slot: Slot) { @words[slot / 64] |= u64(1) << (slot % 64) }

pub fn SlotSet.remove(edit self, slot: Slot) { @words[slot / 64] &= ~(u64(1) << (slot % 64)) }

pub fn SlotSet.has(self, slot: Slot) -> Bool { (@words[slot / 64] >> (slot % 64)) & 1 == 1 }

pub fn SlotSet.count(self) -> Int { @words.sum(word => word.count_ones()) }

// Returns how many members are below `slot`.
pub fn SlotSet.rank(self, slot: Slot) -> Int {
  lower_bits = @words[slot / 64] & ((u64(1) << (slot % 64)) - 1)
  @words[..slot / 64].sum(word => word.count_ones()) + lower_bits.count_ones()
}

// Returns the member that has `rank` others below it.
pub fn SlotSet.select(self, rank: Size) -> Slot? {
  var to_skip = Int(rank)
  for index, word in @words {
    if to_skip < word.count_ones() {
      var rest = word
      for _ in 0..to_skip { rest &= rest - 1 }
      return index * 64 + rest.trailing_zeros()
    }

    to_skip -= word.count_ones()
  }

  none
}

// Visits the members in ascending order.
pub inline fn SlotSet.for_each(self, visit: fn(Slot)) {
  for index, word in @words {
    var rest = word
    while rest != 0 {
      visit(index * 64 + rest.trailing_zeros())
      rest &= rest - 1
    }
  }
}

pub fn SlotSet.encode_to(self, edit out: List<u8>) {
  for word in @words { out.put_le64(word) }
}

pub fn SlotSet.decode_at(bytes: [u8], at: Size) -> SlotSet {
  var set = SlotSet.new()
  for index in 0..word_count { set.words[index] = bytes.load_le64(at + index * 8) }
  set
}

test "a slot set agrees with a sorted list" (slots: List<Slot>, probe: Slot) {
  var set = SlotSet.new()
  for slot in slots { set.add(slot) }
  members = Set.of(slots).keys().sorted()

  expect set.count() == members.size
  expect set.has(probe) == members.has(probe)
  expect set.rank(probe) == members.count(member => member < probe)
  for rank in 0..=members.size { expect set.select(rank) == members.get(rank) }

  var visited = List<Slot>()
  set.for_each(slot => visited.push(slot))
  expect visited == members

  set.remove(probe)
  expect not set.has(probe) and set.count() == members.count(member => member != probe)
}
