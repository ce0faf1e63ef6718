// Reads a sealed filter's fingerprints out in sorted order, a block at a time.
import io
import ./blocks { Block }
import ./damage { Damaged }
import ./fingerprints { Fingerprint, Tally, Width }
import ./sealed_filter { SealedFilter }
import ./slot_set { slots_per_block }

pub type Readout {
  pub readonly filter: SealedFilter,
  pub readonly width: Width,
  next_block: Size = 0,
  unfinished_homes: List<Int> = [],  // of the runs that end in a later block
  tally: Tally = Tally {},
  // all that `next` has returned
  pub readonly given: ProofOnly<List<Fingerprint>> = proof_only([]),
}

// Whether every block has been read, and what was in them matches the count and the digest.
pub spec fn Readout.has_ended(self) -> Bool {
  @next_block >= @filter.header.block_count and @tally == @filter.header.tally
}

// The fingerprints come out shortened to `width`, which may make neighbors equal.
pub fn Readout.new(take filter: SealedFilter, width: Width) -> Readout {
  require width <= filter.header.layout.width

  Readout { filter, width }
}

pub Readout is Iterator {
  // A batch is never empty. It fails in place of ending if what came out isn't what was put in.
  fn next(edit self) -> List<Fingerprint>? fails Damaged | io.Error {
    claim @given == if succeeds and result is some(batch) { old @given + batch } else { old @given }
    claim if succeeds {
      if result is some(batch) { not batch.is_empty() } else { @has_ended() }
    }

    claim if (old self).has_ended() { succeeds and result is none }
    claim if succeeds {
      @tally.count - old @tally.count == @given.size - (old @given).size
    }

    while @next_block < @filter.header.block_count {
      batch = @unpack(@filter.read_block(@next_block), @next_block * slots_per_block)
      @next_block += 1
      if not batch.is_empty() {
        @given = proof_only(@given + batch)
        return batch
      }
    }

    if @tally != @filter.header.tally { fail @filter.damaged() }
    none
  }
}

// Fails unless every fingerprint that was written to the filter can be read out of it.
pub fn verify(take filter: SealedFilter) {
  claim if succeeds {
    any Readout.next(source) returned none {
      source.has_ended() and source.filter.is_same_file(old filter)
    }
  }

  width = filter.header.layout.width
  var source = Readout.new(filter, width)
  while source.next() is not none {}
}

fn Readout.unpack(edit self, block: Block, first_slot: Int) -> List<Fingerprint> {
  block.occupied.for_each(slot => @unfinished_homes.push(first_slot + slot))

  layout = @filter.header.layout
  var batch = List<Fingerprint>(), slot = 0, finished = 0
  batch.reserve(slots_per_block)
  while slot < slots_per_block and finished < @unfinished_homes.size {
    home = @unfinished_homes[finished]
    slot = max(slot, home - first_slot)
    fingerprint = layout.join(home, block.remainder(slot))
    @tally.add(fingerprint)
    batch.push(fingerprints.shorten(fingerprint, layout.width, @width))
    finished += Int(block.run_ends.has(slot))
    slot += 1
  }

  @unfinished_homes.remove_range(0, finished)
  batch
}
