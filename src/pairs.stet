// A pair is a member and a profile that they have passed on. As text, it's a line of two words.
import siphash
import splitmix
import ./fingerprints { Hash, hash_bits }

pub data Pair { member: [u8], profile: [u8] }

// Each store has a random key, so that nobody can choose ids that hide someone else's profile.
pub type HashKey = [u8; 16]

pub fn parse(line: [u8]) -> Pair? {
  var words = line.words()
  member = try next_id(edit words)
  profile = try next_id(edit words)
  if next_id(edit words) is not none { return none }
  Pair { member, profile }
}

pub fn is_blank(line: [u8]) -> Bool {
  var words = line.words()
  next_id(edit words) is none
}

// A file may begin with a byte-order mark, so joining files can put one before any id.
fn next_id(edit words: ByteWordParts) -> [u8]? {
  loop {
    var id = try words.next()
    while id.strip_prefix("\u{feff}") is some(rest) { id = rest }
    if not id.is_empty() { return id }
  }
}

// Stores hold nothing but these hashes, so a change here would make them forget every pair.
pub fn Pair.hash(self, key: HashKey) -> Hash {
  member_hash = siphash.siphash13(key, 0, @member)
  Int(siphash.siphash13(key, member_hash, @profile) >> (64 - hash_bits))
}

// Returns the line of a made-up pair. Mixing is one-to-one, so no two numbers give the same pair.
pub fn made_up(number: u64) -> Text {
  mixed = splitmix.mix(number +% splitmix.increment)
  "m{mixed >> 32} p{u32.wrap(mixed)}\n"
}
