fn hash_of(line: Str, key: HashKey = [7; 16]) -> Hash? { parse(line)?.hash(key) }

test "a line needs exactly two words" {
  expect parse(each("", " ", "ann", "ann bo cy")) is none
  expect parse("ann bo") is some(pair) and pair.member == "ann".bytes and pair.profile == "bo".bytes
}

test "spacing doesn't change a pair" {
  expect hash_of(each("ann\tbo", "  ann   bo ", "ann bo\r")) == hash_of("ann bo")
}

test "order, case, the place of the gap and the key all change the hash" {
  expect hash_of(each("bo ann", "Ann bo", "an nbo")) != hash_of("ann bo")
  expect hash_of("ann bo", [8; 16]) != hash_of("ann bo")
}

test "the hash is the one that existing stores were written with" {
  expect hash_of("ann bo") == 4_583_411_787_397_152_907
}

type Side = member | profile

fn Side.hash_with(self, id: [u8]) -> Hash {
  match self {
    :member => Pair { member: id, profile: "bo" }.hash([7; 16])
    :profile => Pair { member: "ann", profile: id }.hash([7; 16])
  }
}

test "every bit of either id counts in the hash, and so does its length" {
  side = each(Side.all)
  fill: u8 = each(0, '0', 'a', 0xff)
  var hashes = Set<Hash>()
  for size in 1..=80 {
    var id = List.filled(size, fill)
    expect hashes.add(side.hash_with(id))
    for at in 0..size {
      for bit in 0..8 {
        id[at] = fill ^ (1 << bit)
        expect hashes.add(side.hash_with(id))
      }

      id[at] = fill
    }
  }
}

test "a byte counts at the start, in the middle and at the end of a long id" {
  side = each(Side.all)
  id = List.filled(each(257, 4097, 65_537, 2_000_000), u8('x'))
  var changed = copy id
  changed[each(0, id.size / 3, id.size / 2, id.size - 1)] = 'y'
  expect side.hash_with(changed) != side.hash_with(id)
}

test "ids of every length hash as they did for existing stores" {
  var combined = 0
  for size in 1..=1000 {
    id = List.filled_by(size, at => u8.wrap(at * size))
    for side in Side.all { combined ^= side.hash_with(id) }
  }

  expect combined == 1_771_243_208_442_362_868
}
