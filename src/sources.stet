// Where a new sealed filter's fingerprints come from.
import io
import ./damage { Damaged }
import ./fingerprints { Fingerprint }

pub trait Source {
  type Input

  // What it reads from.
  spec input(self) -> Self.Input

  // All that `next` has returned.
  spec given(self) -> [Fingerprint]

  // Whether that's the whole of its input.
  spec has_ended(self) -> Bool

  // Returns sorted batches, and then none.
  next(edit self) -> List<Fingerprint>? fails Damaged | io.Error
    claim identical(@input(), (old self).input())
    claim if succeeds { @given() == (old self).given() + (result else []) }
    claim if succeeds and result is none { @has_ended() }
}

// Sorted fingerprints that are all in memory.
pub type Listed { sorted: List<Fingerprint>, batch_size: Size, taken: Size = 0 }
  where taken <= sorted.size

pub fn Listed.new(take sorted: List<Fingerprint>, batch_size: Size = 512) -> Listed {
  Listed { sorted, batch_size }
}

pub Listed is Source {
  Input = List<Fingerprint>

  spec fn input(self) -> List<Fingerprint> { @sorted }
  spec fn given(self) -> [Fingerprint] { @sorted[..@taken] }
  spec fn has_ended(self) -> Bool { @taken == @sorted.size }

  fn next(edit self) -> List<Fingerprint>? {
    if @taken == @sorted.size { return none }
    batch = copy @sorted[@taken..].first_items(@batch_size)
    @taken += batch.size
    batch
  }
}
