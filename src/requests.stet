// What `serve` is asked, a line at a time.
import ./fingerprints { Hash }
import ./pairs { HashKey, Pair, ids_among, next_word }

pub type PageSize = Int where 1 <= it <= 1_000_000

pub data Candidate { profile: List<u8>, hash: Hash }
pub data Offer { count: PageSize, candidates: List<Candidate> }

pub type Request = pass(Hash) | offer(Offer) | invalid(line_number: Int)

// Returns none unless the line is a pass or an offer.
pub fn parse(line: [u8], key: HashKey) -> Request? {
  // Each profile has the hash that `record` and `check` give its pair with the member.
  spec ids = ids_among(line.words().remaining())
  claim match result {
    some(:pass(hash)) => ids.size == 3
      and ids[0] == "pass".bytes
      and hash == Pair { member: ids[1], profile: ids[2] }.hash(key)
    some(:offer(offer)) => ids.size == 3 + offer.candidates.size
      and ids[0] == "offer".bytes
      and ids[2].parse_digits(10) == offer.count
      and are_candidates(offer.candidates, ids[1], ids[3..], key)
    some(:invalid(_)) => false
    none => ids.size < 3
      or not ((ids[0] == "pass".bytes and ids.size == 3)
        or (ids[0] == "offer".bytes
          and ids[2].parse_digits(10) is some(count)
          and 1 <= count <= 1_000_000))
  }

  var words = line.words()
  verb = try next_word(edit words)
  member = try next_word(edit words)
  third = try next_word(edit words)
  if verb == "pass".bytes {
    if next_word(edit words) is not none { return none }
    return :pass(Pair { member, profile: third }.hash(key))
  }

  if verb != "offer".bytes { return none }
  count = try PageSize.of(try third.parse_digits(10))
  var candidates = List<Candidate>()
  while next_word(edit words) is some(profile) {
    candidates.push(Candidate { profile, hash: Pair { member, profile }.hash(key) })
  }

  :offer(Offer { count, candidates })
}

spec fn are_candidates(
  candidates: [Candidate],
  member: [u8],
  profiles: [List<u8>],
  key: HashKey,
) -> Bool {
  candidates.size == profiles.size and every index, candidate in candidates {
    candidate.profile == profiles[index]
      and candidate.hash == Pair { member, profile: candidate.profile }.hash(key)
  }
}

pub fn Request.passed(self) -> Hash? {
  if self is :pass(hash) { hash } else { none }
}

// `is_hidden` has an entry for each candidate.
pub fn Offer.answer(self, is_hidden: [Bool]) -> List<u8> {
  require is_hidden.size == @candidates.size
  claim result == "show".bytes + @page(is_hidden).flat_map(profile => [' '] + profile) + ['\n']

  var line = copy "show".bytes
  for profile in @page(is_hidden) {
    line.push(' ')
    line.extend(profile)
  }

  line.push('\n')
  line
}

fn Offer.page(self, is_hidden: [Bool]) -> List<List<u8>> {
  require is_hidden.size == @candidates.size

  // Nothing is shown twice, or unless it was asked about and found safe.
  claim result.size <= @count
  claim every j in 0..result.size {
    every i in 0..j { result[i] != result[j] }
  }

  claim every profile in result {
    any index, candidate in @candidates { candidate.profile == profile and not is_hidden[index] }
  }

  // A safe profile is left out only of a full page.
  claim every index, candidate in @candidates {
    is_hidden[index] or result.has(candidate.profile) or result.size == @count
  }

  var page = Set<List<u8>>()
  for index, candidate in @candidates {
    invariant every at, earlier in @candidates[..index] {
      is_hidden[at] or page.has(earlier.profile) or page.size == @count
    }

    if page.size < @count and not is_hidden[index] { _ = page.add(candidate.profile) }
  }

  page.keys()
}
