// Reads a sealed filter's fingerprints out in sorted order, a block at a time.
import io
import ./blocks { Block }
import ./damage { Damaged }
import ./fingerprints { Fingerprint, Tally, Width }
import ./sealed_filter { Identity, SealedFilter }
import ./slot_set { slots_per_block }
import ./sources { Source }

pub type Readout {
  filter: SealedFilter,
  width: Width,
  next_block: Size = 0,
  unfinished_homes: List<Int> = [],  // of the runs that end in a later block
  tally: Tally = Tally {},
  unpacked: ProofOnly<List<Fingerprint>> = proof_only([]),  // before they were shortened
}
  claim @width <= @filter.header.layout.width
  claim @tally.is_of(@unpacked)

// The fingerprints come out shortened to `width`, which may make neighbors equal.
pub fn Readout.new(take filter: SealedFilter, width: Width) -> Readout {
  require width <= filter.header.layout.width

  Readout { filter, width }
}

pub Readout is Source {
  Input = (Identity, Width)

  spec fn input(self) -> (Identity, Width) { (@filter.identity(), @width) }

  // What's passed on is just what the count and the digest vouch for.
  spec fn given(self) -> [Fingerprint] { shortened(@unpacked, @filter.header.layout.width, @width) }

  // Every block has been read, and what was in them matches the count and the digest.
  spec fn has_ended(self) -> Bool {
    @next_block >= @filter.header.block_count and @tally == @filter.header.tally
  }

  // A batch is never empty. It fails in place of ending if what came out isn't what was put in.
  fn next(edit self) -> List<Fingerprint>? fails Damaged | io.Error {
    claim if fails { @given() == (old self).given() }
    claim if succeeds and result is some(batch) { not batch.is_empty() }
    claim if (old self).has_ended() { succeeds and result is none }

    while @next_block < @filter.header.block_count {
      batch = @unpack(@filter.read_block(@next_block), @next_block * slots_per_block)
      @next_block += 1
      if not batch.is_empty() { return batch }
    }

    if @tally != @filter.header.tally { fail @filter.damaged() }
    none
  }
}

spec fn shortened(whole: [Fingerprint], from: Width, to: Width) -> [Fingerprint] {
  opaque

  require to <= from

  whole.map(fingerprint => fingerprints.shorten(fingerprint, from, to))
}

// Whether it has read the whole of `filter`, shortened to `width`.
pub spec fn Readout.has_read(self, filter: SealedFilter, width: Width) -> Bool {
  @has_ended() and @input() == (filter.identity(), width)
}

// Fails unless every fingerprint that was written to the filter can be read out of it.
pub fn verify(take filter: SealedFilter) {
  claim if succeeds {
    any Readout.next(source) returned none {
      source.has_read(old filter, (old filter).header.layout.width)
    }
  }

  width = filter.header.layout.width
  var source = Readout.new(filter, width)
  while source.next() is not none {}
}

fn Readout.unpack(edit self, block: Block, first_slot: Int) -> List<Fingerprint> {
  claim @given() == (old self).given() + result

  block.occupied.for_each(slot => @unfinished_homes.push(first_slot + slot))

  layout = @filter.header.layout
  var batch = List<Fingerprint>(), slot = 0, finished = 0
  batch.reserve(slots_per_block)
  while slot < slots_per_block and finished < @unfinished_homes.size {
    invariant shortened(@unpacked, layout.width, @width) == (old self).given() + batch

    home = @unfinished_homes[finished]
    slot = max(slot, home - first_slot)
    fingerprint = layout.join(home, block.remainder(slot))
    @tally.add(fingerprint)
    @unpacked = proof_only(@unpacked + [fingerprint])
    batch.push(fingerprints.shorten(fingerprint, layout.width, @width))
    finished += Int(block.run_ends.has(slot))
    slot += 1
  }

  @unfinished_homes.remove_range(0, finished)
  batch
}
