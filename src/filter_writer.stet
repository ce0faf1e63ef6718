// Turns sorted fingerprints into a sealed filter's blocks, in one pass. It holds only the blocks
// between the latest fingerprint's home and the slot that it was pushed to.
part proofs/filter_writer

import ./arrangements { Arrangement }
import ./blocks { Draft, Place }
import ./fingerprints { Fingerprint, Tally }
import ./layouts { Layout }
import ./slot_set { Slot, slots_per_block }

// What's needed to read a filter's file, and to tell that it's whole. The file has no header.
pub data Header { layout: Layout, salt: u32, block_count: Size = 0, tally: Tally = Tally {} }

pub fn Header.block_size(self) -> Size { blocks.encoded_size(@layout.remainder_bits()) }

pub fn Header.file_size(self) -> Int { @block_count * @block_size() }

pub type Writer {
  pub readonly header: Header,
  drafts: List<Draft> = [],  // the blocks that follow those already written
  next_slot: Int = 0,
  previous: Int = -1,
  stored: ProofOnly<List<Fingerprint>> = proof_only([]),
  pub readonly plan: ProofOnly<Arrangement> = proof_only(Arrangement { entries: [] }),
  pub readonly written: ProofOnly<List<Draft>> = proof_only([]),
}
  claim @plan.is_valid() and @plan.is_of(@stored, @header.layout)
  claim @next_slot == @plan.end_of(@plan.entries.size) and @written.size == @header.block_count
  claim every draft in @written + @drafts { draft.fits(@header.layout.remainder_bits()) }
  claim are_written(@plan, @written)
  claim are_drafted(@plan, @header.block_count, @drafts)
  claim @header.tally.is_of(@stored)
  claim @previous == (@stored.last() else -1)

pub spec fn Writer.has_just(self, fingerprints: [Fingerprint]) -> Bool {
  every fingerprint: Fingerprint { @stored.has(fingerprint) == fingerprints.has(fingerprint) }
}

// Whether the block that has the latest fingerprint's home is still to be written.
pub spec fn Writer.is_open(self) -> Bool {
  @header.block_count * slots_per_block <= (@plan.entries.last()?.home else 0)
}

// Whether every entry is in a block that has been written.
pub spec fn Writer.is_finished(self) -> Bool {
  every entry in @plan.entries { entry.slot < @header.block_count * slots_per_block }
}

// What a writer leaves is what `SealedFilter.has` needs in order to find a fingerprint: its entry
// is within the file, and every block decodes to what the plan has there.
pub proof fn leaves_findable(writer: Writer, given: [Fingerprint]) {
  spec header = writer.header
  spec bits = header.layout.remainder_bits()

  require writer.is_finished(), writer.has_just(given)

  claim writer.plan.is_valid()
  claim every fingerprint in given {
    writer.plan.has_within(header.block_count, header.layout.split(fingerprint))
  }

  claim every index in 0..header.block_count {
    place = Place { salt: header.salt, index }
    blocks.decode(writer.written[index].encode(bits, place), bits, place) is some(block)
      and writer.plan.has_block(index, block)
  } by {
    blocks.reads_back(writer.written[index], bits, Place { salt: header.salt, index })
  }
}

pub fn Writer.new(layout: Layout, salt: u32) -> Writer {
  Writer { header: Header { layout, salt } }
}

// Fingerprints have to come in order, from one call to the next too. Repeats are stored once.
pub fn Writer.add<E>(edit self, sorted: [Fingerprint], write: fn([u8]) fails E) {
  proved require @is_open()
  claim if succeeds { @is_open() and @has_just(old @stored + sorted) }

  for done, fingerprint in sorted {
    invariant @is_open() and @has_just(old @stored + sorted[..done])

    if fingerprint < @previous { panic("the fingerprints are out of order") }
    if fingerprint == @previous { continue }

    (home, remainder) = @header.layout.split(fingerprint)
    prove (@plan.entries.last()?.home else 0) <= home
    while @header.block_count < home / slots_per_block { @write_block(write) }
    @place(fingerprint, home, remainder)
  }
}

pub fn Writer.finish<E>(edit self, write: fn([u8]) fails E) {
  claim if succeeds { @is_finished() }

  while not @drafts.is_empty() { @write_block(write) }
}

// Puts a remainder in the first free slot at or after its home, which is in the first draft.
fn Writer.place(edit self, fingerprint: Fingerprint, home: Int, remainder: Int) {
  proved require (home, remainder) == @header.layout.split(fingerprint)
  proved require home / slots_per_block == @header.block_count
  proved require (@plan.entries.last()?.home else 0) <= home
  claim @stored == old @stored + [fingerprint] and @is_open()

  first_slot = @header.block_count * slots_per_block
  slot = max(home, @next_slot)
  mark(edit @drafts, home - first_slot, slot - first_slot, u64(remainder))
  proof adding_leaves_written_blocks(@plan, @written, home, remainder)
  proof marking_adds_the_entry(
    @plan,
    @header.block_count,
    old @drafts,
    @drafts,
    home,
    u64(remainder),
  )

  @next_slot = slot + 1
  @previous = fingerprint
  @header.tally.add(fingerprint)
  @stored = proof_only(@stored + [fingerprint])
  @plan = proof_only(@plan.with_entry(home, remainder))
}

// Here `home` and `slot` count from the start of the first draft.
fn mark(edit drafts: List<Draft>, home: Slot, slot: Size, remainder: u64) {
  claim are_marked(old drafts, drafts, home, slot, remainder)

  while drafts.size <= slot / slots_per_block {
    invariant old drafts.size <= drafts.size <= max(old drafts.size, slot / slots_per_block + 1)
    invariant every index, draft in drafts { draft == draft_at(old drafts, index) }

    drafts.push(Draft {})
  }

  if drafts[0].occupied.has(home) {
    drafts[(slot - 1) / slots_per_block].run_ends.remove((slot - 1) % slots_per_block)
  }

  drafts[0].occupied.add(home)
  edit draft = drafts[slot / slots_per_block]
  draft.remainders[slot % slots_per_block] = remainder
  draft.run_ends.add(slot % slots_per_block)
}

fn Writer.write_block<E>(edit self, write: fn([u8]) fails E) {
  claim @header.block_count == old @header.block_count + 1
  claim any Draft.encode(draft, bits, place) returned _ {
    @written == old @written + [draft]
      and bits == @header.layout.remainder_bits()
      and place == Place { salt: @header.salt, index: old @header.block_count }
  }

  draft = if @drafts.is_empty() { Draft {} } else { @drafts.remove(0) }
  place = Place { salt: @header.salt, index: @header.block_count }
  @header.block_count += 1
  @written = proof_only(@written + [draft])

  // Every run so far has its home before the next block.
  if edit @drafts.first() is some(next) {
    next.spill = @next_slot - @header.block_count * slots_per_block
  }

  write(draft.encode(@header.layout.remainder_bits(), place))
}
