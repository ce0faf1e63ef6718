// A sealed filter's file is a row of equal blocks, each of 512 slots:
//
//   remainders  one for each slot, packed lowest bit first
//   64 bytes    `occupied`: the slots that are the home of some fingerprint
//   64 bytes    `run_ends`: the slots that hold the last remainder of a run
//   8 bytes     `spill`: how many slots, from this block's first, earlier blocks' runs take up
//   4 bytes     a CRC-32C of the rest
//
// A run is the remainders that share a home. Numbers are little-endian. The remainders come first
// so that even the last can be read with one 64-bit load.
part proofs/blocks

import crc
import ./slot_set { Slot, SlotSet, slots_per_block }

pub type RemainderBits = Int where 0 <= it <= 56

// Where a block belongs. The checksum covers this too, so a block is refused if it has moved, or
// is from a file with another salt.
pub data Place { salt: u32, index: Size }

// A block that's being filled.
pub data Draft {
  remainders: [u64; slots_per_block] = [0; slots_per_block],
  occupied: SlotSet = SlotSet.new(),
  run_ends: SlotSet = SlotSet.new(),
  spill: Size = 0,
}

// A block that was read back. Its remainders stay packed, since a lookup needs only one or two.
pub type Block {
  pub readonly occupied: SlotSet,
  pub readonly run_ends: SlotSet,
  pub readonly spill: Size,
  bytes: List<u8>,
  bits: RemainderBits,
}
  claim @bytes.size == encoded_size(@bits)

pub fn encoded_size(bits: RemainderBits) -> Size {
  packed_size(bits) + 2 * slot_set.encoded_size + 8 + 4
}

pub spec fn Draft.fits(self, bits: RemainderBits) -> Bool {
  every remainder in @remainders { remainder >> bits == 0 }
}

pub spec fn Block.shows(self, draft: Draft) -> Bool {
  @occupied == draft.occupied
    and @run_ends == draft.run_ends
    and @spill == draft.spill
    and every slot: Slot { @remainder(slot) == Int(draft.remainders[slot]) }
}

// A block reads back as it was drafted, at every size of remainder.
pub proof fn reads_back(draft: Draft, bits: RemainderBits, place: Place) {
  require draft.fits(bits)
  claim decode(draft.encode(bits, place), bits, place) is some(block) and block.shows(draft)

  bytes = draft.encode(bits, place)
  if decode(bytes, bits, place) is some(block) {
    prove every slot: Slot { block.remainder(slot) == Int(draft.remainders[slot]) } by {
      unpacks(bytes, draft.remainders, bits, slot)
    }
  }
}

pub fn Draft.encode(self, bits: RemainderBits, place: Place) -> List<u8> {
  proved require @fits(bits)
  claim result.size == encoded_size(bits) and has_fields(result, self, bits)
  claim result.load_le32(result.size - 4) == checksum(result[..result.size - 4], place)

  var out = List<u8>()
  out.reserve(encoded_size(bits))
  pack(@remainders, bits, edit out)
  @occupied.encode_to(edit out)
  @run_ends.encode_to(edit out)
  out.put_le64(u64(@spill))
  out.put_le32(checksum(out, place))
  out
}

// Returns none if the bytes aren't a block that was written for this place.
pub fn decode(take bytes: List<u8>, bits: RemainderBits, place: Place) -> Block? {
  if bytes.size != encoded_size(bits) { return none }
  end = bytes.size - 4
  if bytes.load_le32(end) != checksum(bytes[..end], place) { return none }

  occupied = SlotSet.decode_at(bytes, packed_size(bits))
  run_ends = SlotSet.decode_at(bytes, packed_size(bits) + slot_set.encoded_size)
  spill = try Size.of(bytes.load_le64(end - 8))
  Block { occupied, run_ends, spill, bytes, bits }
}

pub fn Block.remainder(self, slot: Slot) -> Int {
  first_bit = slot * @bits
  word = @bytes.load_le64(first_bit / 8) >> (first_bit % 8)
  Int(word & ((u64(1) << @bits) - 1))
}

fn packed_size(bits: RemainderBits) -> Size { slots_per_block / 8 * bits }

// A block's slots are a multiple of 64, so the last word always comes out full.
fn pack(remainders: [u64; slots_per_block], bits: RemainderBits, edit out: List<u8>) {
  proved require out.is_empty() and every remainder in remainders { remainder >> bits == 0 }
  claim out.size == packed_size(bits) and starts_with_bits(out, bits_of(remainders, bits))

  var word = u64(0), used = 0
  for done, remainder in remainders {
    invariant out.size * 8 + used == done * bits and out.size % 8 == 0
    invariant is_packing(out, word, used, bits_of(remainders[..done], bits))

    proof packs_one_more(out, word, used, bits_of(remainders[..done], bits), remainder, bits)
    word |= remainder <<% used
    used += bits
    if used >= 64 {
      out.put_le64(word)
      used -= 64
      word = remainder >> (bits - used)
    }
  }
}

fn checksum(body: [u8], place: Place) -> u32 {
  crc.crc32c(place.salt ^ u32.wrap(place.index), body)
}
