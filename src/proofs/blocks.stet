// Why packed remainders can be read back. Bytes and remainders are both seen as a row of bits.
part of blocks

spec fn bit_of(word: u64, at: Int) -> Bool { 0 <= at < 64 and (word >> at) & 1 == 1 }

spec fn bit_in(bytes: [u8], at: Int) -> Bool {
  0 <= at < bytes.size * 8 and bit_of(u64(bytes[at / 8]), at % 8)
}

spec fn low_bits(word: u64, count: Int) -> [Bool] {
  range_list(0, count).map(at => bit_of(word, at))
}

spec fn bits_of(remainders: [u64], bits: RemainderBits) -> [Bool] {
  claim result.size == remainders.size * bits

  last = remainders.last() else return []
  bits_of(remainders[..remainders.size - 1], bits) + low_bits(last, bits)
}

spec fn starts_with_bits(bytes: [u8], row: [Bool]) -> Bool {
  row.size <= bytes.size * 8 and every at, bit in row { bit_in(bytes, at) == bit }
}

spec fn has_fields(bytes: [u8], draft: Draft, bits: RemainderBits) -> Bool {
  require bytes.size == encoded_size(bits)

  starts_with_bits(bytes, bits_of(draft.remainders, bits))
    and draft.occupied.is_encoded_at(bytes, packed_size(bits))
    and draft.run_ends.is_encoded_at(bytes, packed_size(bits) + slot_set.encoded_size)
    and Int(bytes.load_le64(bytes.size - 12)) == draft.spill
}

// The row's bits are those of `out` and then the lowest `used` of `word`, whose others are 0.
spec fn is_packing(out: [u8], word: u64, used: Int, row: [Bool]) -> Bool {
  0 <= used < 64
    and word >> used == 0
    and row.size == out.size * 8 + used
    and every at, bit in row {
      bit == if at < out.size * 8 { bit_in(out, at) } else { bit_of(word, at - out.size * 8) }
    }
}

proof fn loads_bit(bytes: [u8], start: Int, at: Int) {
  require 0 <= start <= bytes.size - 8, 0 <= at < 64
  claim bit_of(bytes.load_le64(start), at) == bit_in(bytes, start * 8 + at)

  prove u8.wrap(bytes.load_le64(start) >> (at / 8 * 8)) == bytes[start + at / 8]
}

proof fn shifts_bit(word: u64, shift: Int, at: Int) {
  require 0 <= shift < 64, 0 <= at < 64
  claim bit_of(word >> shift, at) == bit_of(word, shift + at) by bits
}

proof fn packs_one_more(
  out: [u8],
  word: u64,
  used: Int,
  row: [Bool],
  remainder: u64,
  bits: RemainderBits,
) {
  spec joined = word | (remainder <<% used)
  spec longer = row + low_bits(remainder, bits)

  require is_packing(out, word, used, row), remainder >> bits == 0

  claim if used + bits < 64 {
    is_packing(out, joined, used + bits, longer)
  } else {
    is_packing(out + joined.le_bytes(), remainder >> (64 - used), used + bits - 64, longer)
  }

  start = out.size * 8
  prove every at in start..min(longer.size, start + 64) { longer[at] == bit_of(joined, at - start) }

  if used + bits < 64 {
    prove joined >> (used + bits) == 0 by bits
  } else {
    prove (remainder >> (64 - used)) >> (used + bits - 64) == 0 by bits
    prove (out + joined.le_bytes()).load_le64(out.size) == joined
  }
}

proof fn row_has_bit(remainders: [u64], bits: RemainderBits, slot: Int, at: Int) {
  require 0 <= slot < remainders.size, 0 <= at < bits
  claim bits_of(remainders, bits).get(slot * bits + at) == bit_of(remainders[slot], at)

  if slot < remainders.size - 1 {
    row_has_bit(remainders[..remainders.size - 1], bits, slot, at)
  }
}

proof fn unpacks(bytes: [u8], remainders: [u64], bits: RemainderBits, slot: Int) {
  spec first = slot * bits
  spec word = bytes.load_le64(first / 8)

  require 0 <= slot < remainders.size, first / 8 + 8 <= bytes.size
  require starts_with_bits(bytes, bits_of(remainders, bits)), remainders[slot] >> bits == 0

  claim (word >> (first % 8)) & u64((1 << bits) - 1) == remainders[slot]

  prove every at in 0..bits {
    bit_of(word >> (first % 8), at) == bit_of(remainders[slot], at)
  } by {
    shifts_bit(word, first % 8, at)
    loads_bit(bytes, first / 8, first % 8 + at)
    row_has_bit(remainders, bits, slot, at)
  }
}
