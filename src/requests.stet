// What `serve` is asked, a line at a time.
import ./fingerprints { Hash }
import ./pairs { HashKey, Pair, next_id }

pub type PageSize = Int where 1 <= it <= 1_000_000

pub data Candidate { profile: List<u8>, hash: Hash }
pub data Offer { count: PageSize, candidates: List<Candidate> }

pub type Request = pass(Hash) | offer(Offer) | invalid(line_number: Int)

// Returns none unless the line is a pass or an offer.
pub fn parse(line: [u8], key: HashKey) -> Request? {
  var words = line.words()
  verb = try next_id(edit words)
  member = try next_id(edit words)
  third = try next_id(edit words)
  if verb == "pass".bytes {
    if next_id(edit words) is not none { return none }
    return :pass(Pair { member, profile: third }.hash(key))
  }

  if verb != "offer".bytes { return none }
  count = try PageSize.of(try third.parse_digits(10))
  var candidates = List<Candidate>()
  while next_id(edit words) is some(profile) {
    candidates.push(Candidate { profile, hash: Pair { member, profile }.hash(key) })
  }

  :offer(Offer { count, candidates })
}
