// The open filter's file: the hashes that were added to it, eight bytes each.
//
// The manifest says how far the log is committed, and has a checksum of that much. So damage can't
// be taken for a write that a crash cut short, and whatever lies beyond is ignored.
import crc
import io
import system { Stat }
import ./damage { Damaged }
import ./fingerprints { Hash }
import ./open_filter { OpenFilter }

const entry_size = 8

// The part of a log that counts.
pub data Extent { count: Size = 0, checksum: u32 = 0 }

pub fn Extent.file_size(self) -> Int { @count * entry_size }

// Whether the hash is in this part of a log whose bytes are `contents`.
pub spec fn Extent.holds(self, contents: [u8], hash: Hash) -> Bool {
  any index in 0..@count { entry(contents, index) == hash }
}

spec fn entry(contents: [u8], index: Int) -> Int? {
  if 0 <= index < contents.size / entry_size {
    Int(contents.load_le64(index * entry_size))
  } else {
    none
  }
}

// Writes the hashes just after the committed part. They're durable when this returns.
pub fn append(folder: io.Folder, name: Str, committed: Extent, hashes: [Hash]) -> Extent {
  claim if succeeds {
    after io.Appender.add(_, _) returned _ { io.Appender.sync returned _ }
  }

  // What's synced is the hashes that were committed and the new ones, whatever a crash had left.
  claim if succeeds and folder.name_of(name) returns _ {
    any io.Appender.sync(log) returned _ {
      log.file.name == folder.name_of(name) and every found: List<u8> {
        if found.size >= committed.file_size() {
          gains(committed, found, result, log.contents(found), hashes)
        }
      }
    }
  }

  bytes = encode(hashes)
  var log = folder.open_appender(name)
  log.cut_to(committed.file_size())
  log.add(bytes)
  log.sync()
  checksum = crc.crc32c(committed.checksum, bytes)
  longer = Extent { count: committed.count + hashes.size, checksum }
  prove every found: List<u8> {
    if found.size >= committed.file_size() {
      gains(committed, found, longer, log.contents(found), hashes)
    }
  } by {
    prove log.contents(found) == found[..committed.file_size()] + bytes
    appending_gains(committed, found, longer, bytes, hashes)
  }

  longer
}

spec fn gains(before: Extent, had: [u8], after: Extent, has: [u8], hashes: [Hash]) -> Bool {
  every hash: Hash {
    after.holds(has, hash) == (before.holds(had, hash) or hashes.has(hash))
  }
}

proof fn appending_gains(before: Extent, had: [u8], after: Extent, added: [u8], hashes: [Hash]) {
  require had.size >= before.count * entry_size, after.count == before.count + hashes.size
  require every index, hash in hashes { entry(added, index) == hash }
  claim gains(before, had, after, had[..before.count * entry_size] + added, hashes)
}

fn encode(hashes: [Hash]) -> List<u8> {
  claim result.size == hashes.size * entry_size
  claim every index, hash in hashes { entry(result, index) == hash }

  var bytes = List<u8>()
  for hash in hashes { bytes.put_le64(u64(hash)) }

  bytes
}

// What a log held when it was last read or written, so that only what's added need be read later.
pub data Replayed {
  name: Text = "",
  extent: Extent = Extent {},
  filter: OpenFilter = OpenFilter.new(),
  stat: Stat? = none,
}

// Whether the filter has just the hashes in this extent of `contents`, which matches its checksum.
spec fn Replayed.is_of(self, contents: [u8]) -> Bool {
  contents.size >= @extent.file_size()
    and crc.crc32c(0, contents[..@extent.file_size()]) == @extent.checksum
    and every hash: Hash { @filter.holds(hash) == @extent.holds(contents, hash) }
}

pub spec fn Replayed.is_nothing(self) -> Bool { @extent == Extent {} and @filter.is_empty() }

// Goes on from `known`, if that's an earlier part of the same log.
pub fn replay(
  folder: io.Folder,
  name: Str,
  committed: Extent,
  take known: Replayed = Replayed {},
) -> Replayed {
  // The filter gets just the hashes in the committed part, and only if that matches its checksum.
  claim never uses files except [files.read]
  claim if succeeds { result.name == name and result.extent == committed }
  claim every contents: List<u8> {
    if succeeds
        and io.holds(folder.name_of(name), contents)
        and ((old known).is_nothing() or (old known).name != name or (old known).is_of(contents)) {
      result.is_of(contents)
    }
  }

  file = folder.open(name)
  stat = file.stat()
  if known.name != name or known.extent.count > committed.count {
    known = Replayed { filter: OpenFilter.new(committed.count) }
  } else if not is_untouched_or_longer(known.stat, stat) {
    _ = read_between(file, Extent {}, known.extent)
  }

  known.read_on(file, committed)
  Replayed { name, extent: committed, filter: take known.filter, stat }
}

fn Replayed.read_on(edit self, file: io.File, committed: Extent) {
  require @extent.count <= committed.count
  claim if succeeds { @extent == committed }
  claim every contents: List<u8> {
    if succeeds and io.holds(file.name, contents) and (old self).is_of(contents) {
      @is_of(contents)
    }
  }

  bytes = read_between(file, @extent, committed)
  added = Extent { count: committed.count - @extent.count }
  for index in 0..added.count {
    invariant every hash: Hash {
      @filter.holds(hash)
        == ((old @filter).holds(hash) or any done in 0..index { entry(bytes, done) == hash })
    }

    _ = @filter.add(Hash.of(bytes.load_le64(index * entry_size))
      else fail Damaged { file: file.name })
  }

  prove every contents: List<u8> {
    if io.holds(file.name, contents) and (old self).is_of(contents) {
      every hash: Hash { @filter.holds(hash) == committed.holds(contents, hash) }
    }
  } by {
    holds_in_two_parts(@extent, added, committed, contents, bytes)
  }

  @extent = committed
}

proof fn holds_in_two_parts(
  first: Extent,
  rest: Extent,
  whole: Extent,
  contents: [u8],
  tail: [u8],
) {
  require whole.count == first.count + rest.count, contents.size >= whole.count * entry_size
  require tail == contents[first.count * entry_size..whole.count * entry_size]
  claim every hash: Hash {
    whole.holds(contents, hash) == (first.holds(contents, hash) or rest.holds(tail, hash))
  }
}

// Commands only add to a log, apart from cutting off what a crash left.
fn is_untouched_or_longer(before: Stat?, now: Stat) -> Bool {
  before is some(then) and then.is_same_file(now) and (then == now or then.size < now.size)
}

// Returns the entries that `to` has beyond `from`, if they lead from one checksum to the other.
fn read_between(file: io.File, from: Extent, to: Extent) -> List<u8> {
  damaged = Damaged { file: file.name }
  bytes = file.read_exact(from.file_size(), to.file_size() - from.file_size()) else fail damaged
  if crc.crc32c(from.checksum, bytes) != to.checksum { fail damaged }
  bytes
}
