// A pair's fingerprint is the first bits of its hash. So a long fingerprint can be shortened
// without the pair, and fingerprints of any width sort in the same order as their hashes.
import splitmix

// The most bits for which the number of possible hashes still fits in an Int.
pub const hash_bits = 62

pub type Hash = Int where 0 <= it < 1 << hash_bits
pub type Fingerprint = Int where 0 <= it < 1 << hash_bits

// The number of bits in a fingerprint.
pub type Width = Int where 1 <= it <= hash_bits

pub fn of(hash: Hash, width: Width) -> Fingerprint { hash >> (hash_bits - width) }

pub fn shorten(fingerprint: Fingerprint, from: Width, to: Width) -> Fingerprint {
  require to <= from

  fingerprint >> (from - to)
}

// A fingerprint that a merge has shortened is the very one that a lookup will ask for.
pub proof fn shortening_needs_no_pair(hash: Hash, from: Width, to: Width) {
  require to <= from
  claim shorten(of(hash, from), from, to) == of(hash, to)
}

pub spec fn are_sorted(fingerprints: [Fingerprint]) -> Bool {
  every j in 0..fingerprints.size {
    every i in 0..j { fingerprints[i] <= fingerprints[j] }
  }
}

// A count and a digest of some fingerprints, to tell whether any has been lost or changed.
pub data Tally { count: Size = 0, digest: u64 = 0 }

pub spec fn Tally.is_of(self, fingerprints: [Fingerprint]) -> Bool {
  @count == fingerprints.size and @digest == digest_of(fingerprints)
}

spec fn digest_of(fingerprints: [Fingerprint]) -> u64 {
  last = fingerprints.last() else return 0
  digest_of(fingerprints[..fingerprints.size - 1]) +% splitmix.mix(u64(last))
}

pub fn Tally.add(edit self, fingerprint: Fingerprint) {
  @count += 1
  @digest = @digest +% splitmix.mix(u64(fingerprint))
}

test of {
  0, 1                    => 0
  0b1011 << 58, 3         => 0b101
  (1 << hash_bits) - 1, 8 => 255
  12_345, hash_bits       => 12_345
}
