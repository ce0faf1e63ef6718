// A pair is a member and a profile that they have passed on. As text, it's a line of two words.
import siphash
import splitmix
import ./fingerprints { Hash, hash_bits }

pub data Pair { member: [u8], profile: [u8] }

// Each store has a random key, so that nobody can choose ids that hide someone else's profile.
pub type HashKey = [u8; 16]

pub fn parse(line: [u8]) -> Pair? {
  spec ids = ids_among(line.words().remaining())
  claim if result is some(pair) { ids == [pair.member, pair.profile] } else { ids.size != 2 }

  var words = line.words()
  member = try next_word(edit words)
  profile = try next_word(edit words)
  if next_word(edit words) is not none { return none }
  Pair { member, profile }
}

pub fn is_blank(line: [u8]) -> Bool {
  var words = line.words()
  next_word(edit words) is none
}

// An id is a whole word, byte for byte, apart from any byte-order marks before it.
pub spec fn ids_among(words: [List<u8>]) -> [List<u8>] {
  if words.is_empty() { return [] }
  id = unmarked(words[0])
  (if id.is_empty() { [] } else { [id] }) + ids_among(words[1..])
}

spec fn unmarked(word: [u8]) -> [u8] {
  if word.starts_with("\u{feff}") { unmarked(word[3..]) } else { word }
}

// Returns the next word without any byte-order marks before it. A file may begin with one, so
// joining files can put it before any word.
pub fn next_word(edit words: ByteWordParts) -> [u8]? {
  spec ids = ids_among((old words).remaining())
  claim if result is some(id) { ids == [id] + ids_among(words.remaining()) } else { ids.is_empty() }

  loop {
    invariant ids_among(words.remaining()) == ids

    var id = try words.next()
    spec word = id
    while id.strip_prefix("\u{feff}") is some(rest) {
      invariant unmarked(id) == unmarked(word)

      id = rest
    }

    if not id.is_empty() { return id }
  }
}

// Stores hold nothing but these hashes, so a change here would make them forget every pair.
pub fn Pair.hash(self, key: HashKey) -> Hash {
  member_hash = siphash.siphash13(key, 0, @member)
  Int(siphash.siphash13(key, member_hash, @profile) >> (64 - hash_bits))
}

// Returns the line of a made-up pair. Mixing is one-to-one, so no two numbers give the same pair.
pub fn made_up(number: u64) -> Text {
  mixed = splitmix.mix(number +% splitmix.increment)
  "m{mixed >> 32} p{u32.wrap(mixed)}\n"
}
