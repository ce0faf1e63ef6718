// How a sealed filter splits a fingerprint. The quotient is its home slot, and only the remainder
// is stored. The divisor needn't be a power of two, so a filter can be just as large as its
// contents need, and resizing it only means choosing another divisor.
import ./blocks { RemainderBits }
import ./fingerprints { Fingerprint, Width }

// The share of a filter's home slots that are in use, as a percentage. The fuller a filter is, the
// further its remainders are pushed from home, and the more often a lookup reads a second block.
pub type Load = Int where 1 <= it <= 99

type Divisor = Int where 1 <= it <= 1 << 56

pub data Layout { width: Width, divisor: Divisor }

// With this many, even a whole hash leaves a remainder that a block can hold.
const min_home_slots = 64

// Returns a layout that `count` fingerprints fill no further than `load`, unless it already has a
// slot for every possible fingerprint.
pub fn fitting(count: Size, width: Width, load: Load) -> Layout {
  home_slots = max((count * 100).ceil_div(load), min_home_slots)
  Layout { width, divisor: max((1 << width) / home_slots, 1) }
}

pub fn Layout.remainder_bits(self) -> RemainderBits { u64(@divisor - 1).bit_width() }

// Returns the fingerprint's home slot and its remainder.
pub fn Layout.split(self, fingerprint: Fingerprint) -> (Int, Int) {
  // Whatever a filter's size, a home slot and the bits that are stored give the fingerprint back.
  claim @join(result.0, result.1) == fingerprint
  claim 0 <= result.1 < 1 << @remainder_bits()

  (fingerprint / @divisor, fingerprint % @divisor)
}

pub fn Layout.join(self, home: Int, remainder: Int) -> Fingerprint { home * @divisor + remainder }

test fitting {
  900, 20, 90 => Layout { width: 20, divisor: 1048 }
  512, 20, 50 => Layout { width: 20, divisor: 1024 }
  0, 62, 90   => Layout { width: 62, divisor: 0x100_0000_0000_0000 }
  1000, 4, 90 => Layout { width: 4, divisor: 1 }
}
