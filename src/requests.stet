// What `serve` is asked, a line at a time.
import ./fingerprints { Hash }
import ./pairs { HashKey, Pair, next_id }

pub type PageSize = Int where 1 <= it <= 1_000_000

pub data Candidate { profile: List<u8>, hash: Hash }
pub data Offer { count: PageSize, candidates: List<Candidate> }

pub type Request = pass(Hash) | offer(Offer) | invalid(line_number: Int)

// Returns none unless the line is a pass or an offer.
pub fn parse(line: [u8], key: HashKey) -> Request? {
  var words = line.words()
  verb = try next_id(edit words)
  member = try next_id(edit words)
  third = try next_id(edit words)
  if verb == "pass".bytes {
    if next_id(edit words) is not none { return none }
    return :pass(Pair { member, profile: third }.hash(key))
  }

  if verb != "offer".bytes { return none }
  count = try PageSize.of(try third.parse_digits(10))
  var candidates = List<Candidate>()
  while next_id(edit words) is some(profile) {
    candidates.push(Candidate { profile, hash: Pair { member, profile }.hash(key) })
  }

  :offer(Offer { count, candidates })
}

pub fn Request.passed(self) -> Hash? {
  if self is :pass(hash) { hash } else { none }
}

// `is_hidden` has an entry for each candidate.
pub fn Offer.answer(self, is_hidden: [Bool]) -> List<u8> {
  require is_hidden.size == @candidates.size

  var line = copy "show".bytes
  for profile in @page(is_hidden) {
    line.push(' ')
    line.extend(profile)
  }

  line.push('\n')
  line
}

fn Offer.page(self, is_hidden: [Bool]) -> List<List<u8>> {
  require is_hidden.size == @candidates.size

  var page = Set<List<u8>>()
  for index, candidate in @candidates {
    if page.size < @count and not is_hidden[index] { _ = page.add(candidate.profile) }
  }

  page.keys()
}
