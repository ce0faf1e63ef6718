// A quotient filter in a file, which never changes once it's written.
import io
import ./arrangements { Arrangement }
import ./blocks { Block, Place }
import ./damage { Damaged }
import ./filter_writer { Header, Writer }
import ./fingerprints { Fingerprint, Hash }
import ./layouts { Layout }
import ./slot_set { slots_per_block }
import ./sources { Source }

// It keeps the block that it read last, so lookups are quickest in the order of their hashes.
// Each block has its own checksum, so damage elsewhere in the file doesn't spoil a lookup.
pub type SealedFilter {
  pub readonly header: Header,
  folder: Text,
  pub readonly name: Text,
  path: Text,  // for messages
  file: io.File? = none,
  cached: (Int, Block)? = none,
  bad_blocks: Set<Int> = Set(),  // not tried again, as a bad sector can take seconds to fail
}

// For claims, which filter this is: where its file is, and the header that it's read by.
pub data Identity { folder: Text, name: Text, header: Header }

pub spec fn SealedFilter.identity(self) -> Identity {
  Identity { folder: @folder, name: @name, header: @header }
}

pub spec fn SealedFilter.is_file(self, folder: io.Folder, name: Str, header: Header) -> Bool {
  @folder == folder.name and @name == name and @header == header
}

// Writes a filter of all the source's fingerprints. The file is durable when this returns.
pub fn create<S: Source>(folder: io.Folder, name: Str, layout: Layout, edit source: S) -> Header {
  proved require source.given().is_empty()
  claim identical(source.input(), (old source).input())
  claim if succeeds {
    source.has_ended() and result.layout == layout and is_written(result, source.given())
  }

  claim if succeeds {
    any io.Folder.save_with(into, saved, durable: is_durable) returned _ {
      identical(into, folder) and saved == name and is_durable
    }
  }

  var writer = Writer.new(layout, salt: u32(Random.below(1 << 32)))
  folder.save_with(name, write => write_all(edit writer, edit source, write))
  writer.header
}

// Whether the filter with this header was written with just these fingerprints.
pub spec fn is_written(header: Header, fingerprints: [Fingerprint]) -> Bool {
  any Writer.finish(writer, _) returned _ {
    writer.header == header and writer.is_finished() and writer.has_just(fingerprints)
  }
}

fn write_all<S: Source>(edit writer: Writer, edit source: S, write: fn([u8]) fails io.Error) {
  proved require writer.is_open()

  while source.next() is some(batch) {
    invariant if (old writer).has_just((old source).given()) { writer.has_just(source.given()) }

    writer.add(batch, write)
  }

  writer.finish(write)
}

pub fn open(folder: io.Folder, name: Str, header: Header) -> SealedFilter {
  claim if succeeds {
    result.is_file(folder, name, header) and result.file?.name == folder.name_of(name)
  }

  var filter = unopened(folder, name, header)
  filter.open_file(folder)
  filter
}

// Until its file is opened, every block counts as damaged.
pub fn unopened(folder: io.Folder, name: Str, header: Header) -> SealedFilter {
  SealedFilter { header, folder: folder.name, name, path: folder.name_of(name) }
}

// Fails if the file has the wrong size, but leaves it open for the blocks that are still whole.
pub fn SealedFilter.open_file(edit self, folder: io.Folder) {
  proved require folder.name == @folder and @file is none
  claim if @file is some(file) { file.name == folder.name_of(@name) }

  @file = folder.open(@name)
  if @file?.size() != @header.file_size() { fail @damaged() }
}

// Whether the block in its cache, and each that has been read since, is as `plan` has it.
pub spec fn SealedFilter.follows(self, plan: Arrangement) -> Bool {
  (if @cached is some((index, block)) { plan.has_block(index, block) })
    and every SealedFilter.read_block(_, index) returned block { plan.has_block(index, block) }
}

// Returns true for every hash whose fingerprint is in the filter.
pub fn SealedFilter.has(edit self, hash: Hash) -> Bool {
  claim @identity() == (old self).identity()
  claim every plan: Arrangement {
    if (old self).follows(plan) { @follows(plan) }
  }

  // It never misses, however far the fingerprint was pushed from its home.
  spec wanted = (old @header).layout.split(fingerprints.of(hash, (old @header).layout.width))
  claim every plan: Arrangement {
    if plan.is_valid()
        and (old self).follows(plan)
        and plan.has_within(@header.block_count, wanted) {
      fails or result
    }
  }

  (home, remainder) = @header.layout.split(fingerprints.of(hash, @header.layout.width))
  var slot = @run_start(home) else return false
  loop {
    invariant slot >= 0
    invariant every plan: Arrangement {
      if (old self).follows(plan) { @follows(plan) }
    }

    invariant every plan: Arrangement {
      if plan.is_valid() and (old self).follows(plan) {
        every entry in plan.entries {
          if entry.home == home and entry.remainder == remainder { plan.leads_to(slot, entry) }
        }
      }
    }

    block = @block(slot / slots_per_block)
    if block.remainder(slot % slots_per_block) == remainder { return true }
    if block.run_ends.has(slot % slots_per_block) { return false }
    slot += 1
  }
}

// Returns the first slot of the run that has this home. Runs are in the order of their homes, so
// after a block's spill, the nth run end belongs to its nth occupied slot.
fn SealedFilter.run_start(edit self, home: Int) -> Int? {
  proved require home >= 0
  claim if succeeds and result is some(start) { start >= home }
  claim every plan: Arrangement {
    if (old self).follows(plan) { @follows(plan) }
  }

  claim every plan: Arrangement {
    if succeeds
        and plan.is_valid()
        and (old self).follows(plan)
        and home < @header.block_count * slots_per_block {
      every entry in plan.entries {
        if entry.home == home { result is some(start) and plan.leads_to(start, entry) }
      }
    }
  }

  index = home / slots_per_block
  if index >= @header.block_count { return none }
  block = @block(index)
  if not block.occupied.has(home % slots_per_block) { return none }

  spec occupied = block.occupied
  after_spill = index * slots_per_block + block.spill
  earlier_runs = block.occupied.rank(home % slots_per_block)
  skipped = @skip_runs(after_spill, earlier_runs)
  prove every plan: Arrangement {
    if plan.is_valid() and (old self).follows(plan) {
      every entry in plan.entries {
        if entry.home == home { plan.leads_to(max(home, skipped), entry) }
      }
    }
  } by {
    arrangements.ranks_homes(plan, index, occupied, home % slots_per_block)
    prove every at, entry in plan.entries {
      if entry.home == home { plan.leads_to(max(home, skipped), entry) }
    } by {
      arrangements.skipping_finds_the_run(plan, at, index * slots_per_block, after_spill, skipped)
    }
  }

  max(home, skipped)
}

// Returns the slot just past the first `count` run ends from `start` on.
fn SealedFilter.skip_runs(edit self, start: Int, count: Int) -> Int {
  proved require start >= 0
  claim every plan: Arrangement {
    if (old self).follows(plan) { @follows(plan) }
  }

  claim every plan: Arrangement {
    if succeeds and (old self).follows(plan) {
      (result == start or plan.is_run_end(result - 1))
        and plan.run_ends_below(result) == plan.run_ends_below(start) + count
    }
  }

  if count == 0 { return start }
  var index = start / slots_per_block
  var rank = @block(index).run_ends.rank(start % slots_per_block) + count - 1
  loop {
    invariant every plan: Arrangement {
      if (old self).follows(plan) {
        @follows(plan)
          and plan.run_ends_below(index * slots_per_block) + rank + 1
            == plan.run_ends_below(start) + count
      }
    }

    run_ends = @block(index).run_ends
    if run_ends.select(rank) is some(end) { return index * slots_per_block + end + 1 }
    rank -= run_ends.count()
    index += 1
  }
}

fn SealedFilter.block(edit self, index: Int) -> edit Block fails Damaged | io.Error {
  if @cached?.0 != index {
    if @bad_blocks.has(index) { fail @damaged() }
    block = @read_block(index) catch failure {
      _ = @bad_blocks.add(index)
      fail failure
    }

    @cached = (index, block)
  }

  edit cached = @cached else panic("a block has just been cached")
  cached.1
}

pub fn SealedFilter.read_block(self, index: Size) -> Block {
  size = @header.block_size()
  file = @file else fail @damaged()
  bytes = file.read_exact(index * size, size) else fail @damaged()
  place = Place { salt: @header.salt, index }
  blocks.decode(bytes, @header.layout.remainder_bits(), place) else fail @damaged()
}

pub fn SealedFilter.damaged(self) -> Damaged { Damaged { file: @path } }
