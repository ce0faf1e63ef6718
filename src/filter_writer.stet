// Turns sorted fingerprints into a sealed filter's blocks, in one pass. It holds only the blocks
// between the latest fingerprint's home and the slot that it was pushed to.
import ./blocks { Draft, Place }
import ./fingerprints { Fingerprint, Tally }
import ./layouts { Layout }
import ./slot_set { slots_per_block }

// What's needed to read a filter's file, and to tell that it's whole. The file has no header.
pub data Header { layout: Layout, salt: u32, block_count: Size = 0, tally: Tally = Tally {} }

pub fn Header.block_size(self) -> Size { blocks.encoded_size(@layout.remainder_bits()) }

pub fn Header.file_size(self) -> Int { @block_count * @block_size() }

pub type Writer {
  pub readonly header: Header,
  drafts: List<Draft> = [],  // the blocks that follow those already written
  next_slot: Int = 0,
  previous: Int = -1,
  stored: ProofOnly<List<Fingerprint>> = proof_only([]),
}
  claim @header.tally.is_of(@stored)
  claim @previous == (@stored.last() else -1)

pub spec fn Writer.has_just(self, fingerprints: [Fingerprint]) -> Bool {
  every fingerprint: Fingerprint { @stored.has(fingerprint) == fingerprints.has(fingerprint) }
}

pub fn Writer.new(layout: Layout, salt: u32) -> Writer {
  Writer { header: Header { layout, salt } }
}

// Fingerprints have to come in order, from one call to the next too. Repeats are stored once.
pub fn Writer.add<E>(edit self, sorted: [Fingerprint], write: fn([u8]) fails E) {
  claim if succeeds { @has_just(old @stored + sorted) }

  for done, fingerprint in sorted {
    invariant @has_just(old @stored + sorted[..done])

    if fingerprint < @previous { panic("the fingerprints are out of order") }
    if fingerprint == @previous { continue }
    @previous = fingerprint
    @header.tally.add(fingerprint)
    @stored = proof_only(@stored + [fingerprint])

    (home, remainder) = @header.layout.split(fingerprint)
    while @header.block_count < home / slots_per_block { @write_block(write) }
    @place(home, remainder)
  }
}

pub fn Writer.finish<E>(edit self, write: fn([u8]) fails E) {
  while not @drafts.is_empty() { @write_block(write) }
}

// Puts a remainder in the first free slot at or after its home, which is in the first draft.
fn Writer.place(edit self, home: Int, remainder: Int) {
  slot = max(home, @next_slot)
  @next_slot = slot + 1
  while @drafts.size <= @draft_index(slot) { @drafts.push(Draft {}) }

  if @drafts[0].occupied.has(home % slots_per_block) {
    @drafts[@draft_index(slot - 1)].run_ends.remove((slot - 1) % slots_per_block)
  }

  @drafts[0].occupied.add(home % slots_per_block)
  edit draft = @drafts[@draft_index(slot)]
  draft.remainders[slot % slots_per_block] = u64(remainder)
  draft.run_ends.add(slot % slots_per_block)
}

fn Writer.draft_index(self, slot: Int) -> Int { slot / slots_per_block - @header.block_count }

fn Writer.write_block<E>(edit self, write: fn([u8]) fails E) {
  draft = if @drafts.is_empty() { Draft {} } else { @drafts.remove(0) }
  place = Place { salt: @header.salt, index: @header.block_count }
  write(draft.encode(@header.layout.remainder_bits(), place))
  @header.block_count += 1

  // Every run so far has its home before the next block.
  if edit @drafts.first() is some(next) {
    next.spill = @next_slot - @header.block_count * slots_per_block
  }
}
