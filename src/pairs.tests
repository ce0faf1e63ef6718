fn hash_of(line: Str, key: HashKey = [7; 16]) -> Hash? { parse(line)?.hash(key) }

test "a line needs exactly two words" {
  expect parse(each("", " ", "ann", "ann bo cy")) is none
  expect parse("ann bo") is some(pair) and pair.member == "ann".bytes and pair.profile == "bo".bytes
}

test "spacing doesn't change a pair" {
  expect hash_of(each("ann\tbo", "  ann   bo ", "ann bo\r")) == hash_of("ann bo")
}

test "order, case, the place of the gap and the key all change the hash" {
  expect hash_of(each("bo ann", "Ann bo", "an nbo")) != hash_of("ann bo")
  expect hash_of("ann bo", [8; 16]) != hash_of("ann bo")
}

test "the hash is the one that existing stores were written with" {
  expect hash_of("ann bo") == 4_583_411_787_397_152_907
}
