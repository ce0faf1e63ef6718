const key: HashKey = [7; 16]

// The hash that `record` and `check` give this line.
fn hash_of(line: Str) -> Hash { pairs.parse(line)?.hash(key) else panic("that isn't a pair") }

test "a pass has the hash of its pair, however it's padded" {
  line = each("pass ann bo", " pass\tann  bo\r", "\u{feff}pass \u{feff} \u{feff}ann \u{feff}bo")
  expect parse(line, key) == :pass(hash_of("ann bo"))
}

test "an offer has each profile, without its mark, and the hash of its pair with the member" {
  bo = Candidate { profile: copy "bo".bytes, hash: hash_of("ann bo") }
  seven = Candidate { profile: copy "007".bytes, hash: hash_of("ann 007") }
  expect parse("offer ann \u{feff}2 bo 007 \u{feff}bo\r", key)
    == :offer(Offer { count: 2, candidates: [bo, seven, bo] })
}

test "a count is 1 to 1,000,000, in digits alone" {
  (digits, count) = each(("1", 1), ("09", 9), ("1000000", 1_000_000), ("{"0".repeat(40)}7", 7))
  expect parse("offer ann {digits}", key) == :offer(Offer { count, candidates: [] })
  for wrong in ["0", "1000001", "+2", "-2", "2.0", "1,000", "1_0", "0x2", "18446744073709551617"] {
    expect parse("offer ann {wrong} bo", key) is none
  }
}

test "no other line is a request" {
  line =
    each("pass", "pass ann", "pass ann bo cy", "PASS ann bo", "ann bo", "offer ann", "show a 1")
  expect parse(line, key) is none
}
