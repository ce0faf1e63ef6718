// Reads a sealed filter's fingerprints out in sorted order, a block at a time.
import io
import ./blocks { Block }
import ./damage { Damaged }
import ./fingerprints { Fingerprint, Tally, Width }
import ./sealed_filter { SealedFilter }
import ./slot_set { slots_per_block }

pub type Readout {
  filter: SealedFilter,
  width: Width,
  next_block: Size = 0,
  unfinished_homes: List<Int> = [],  // of the runs that end in a later block
  tally: Tally = Tally {},
}

// The fingerprints come out shortened to `width`, which may make neighbors equal.
pub fn Readout.new(take filter: SealedFilter, width: Width) -> Readout {
  require width <= filter.header.layout.width

  Readout { filter, width }
}

pub Readout is Iterator {
  // A batch is never empty. It fails in place of ending if what came out isn't what was put in.
  fn next(edit self) -> List<Fingerprint>? fails Damaged | io.Error {
    while @next_block < @filter.header.block_count {
      batch = @unpack(@filter.read_block(@next_block), @next_block * slots_per_block)
      @next_block += 1
      if not batch.is_empty() { return batch }
    }

    if @tally != @filter.header.tally { fail @filter.damaged() }
    none
  }
}

// Fails unless every fingerprint that was written to the filter can be read out of it.
pub fn verify(take filter: SealedFilter) {
  width = filter.header.layout.width
  _ = Readout.new(filter, width).count()
}

fn Readout.unpack(edit self, block: Block, first_slot: Int) -> List<Fingerprint> {
  block.occupied.for_each(slot => @unfinished_homes.push(first_slot + slot))

  layout = @filter.header.layout
  var batch = List<Fingerprint>(), slot = 0, finished = 0
  batch.reserve(slots_per_block)
  while slot < slots_per_block and finished < @unfinished_homes.size {
    home = @unfinished_homes[finished]
    slot = max(slot, home - first_slot)
    fingerprint = layout.join(home, block.remainder(slot))
    @tally.add(fingerprint)
    batch.push(fingerprints.shorten(fingerprint, layout.width, @width))
    finished += Int(block.run_ends.has(slot))
    slot += 1
  }

  @unfinished_homes.remove_range(0, finished)
  batch
}
