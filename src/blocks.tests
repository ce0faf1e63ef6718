import random

const place = Place { salt: 99, index: 3 }

fn sample(bits: RemainderBits) -> Draft {
  var draft = Draft { spill: 700 }, rng = random.new(1)
  for slot in 0..slots_per_block {
    draft.remainders[slot] = u64(rng.below(1 << bits))
    if rng.below(2) == 0 { draft.occupied.add(slot) }
    if rng.below(2) == 0 { draft.run_ends.add(slot) }
  }

  draft
}

test "a block reads back, at every size of remainder" {
  bits = each(0..=56)
  draft = sample(bits)
  block = decode(draft.encode(bits, place), bits, place) else panic("the block was refused")
  expect block.occupied == draft.occupied and block.run_ends == draft.run_ends
  expect block.spill == 700
  for slot, remainder in draft.remainders { expect block.remainder(slot) == Int(remainder) }
}

test "the format, worked by hand" {
  var draft = Draft { spill: 258 }
  draft.remainders[..3].copy_from([0b110, 0b001, 0b100])
  draft.occupied.add(0)
  draft.run_ends.add(10)

  var expected = List.filled(192 + 64 + 64 + 8, u8(0))
  for (at, byte) in [(0, 0b00_001_110), (1, 0b1), (192, 1), (257, 4), (320, 2), (321, 1)] {
    expected[at] = u8(byte)
  }

  expected.put_le32(crc.crc32c(96, expected))
  expect draft.encode(3, place) == expected
}

test "a change to any byte is noticed" {
  bytes = sample(2).encode(2, place)
  for at in 0..bytes.size {
    var damaged = copy bytes
    damaged[at] ^= u8(1) << (at % 8)
    expect decode(damaged, 2, place) is none
  }
}

test "a block that's short, blank, moved or from another file is refused" {
  bytes = sample(2).encode(2, place)
  expect decode(bytes[1..], 2, place) is none
  expect decode(List.filled(bytes.size, u8(0)), 2, place) is none
  expect decode(bytes, 2, Place { ..place, index: 4 }) is none
  expect decode(bytes, 2, Place { ..place, salt: 98 }) is none
}
