// The open filter's file: the hashes that were added to it, eight bytes each.
//
// The manifest says how far the log is committed, and has a checksum of that much. So damage can't
// be taken for a write that a crash cut short, and whatever lies beyond is ignored.
import crc
import io
import ./damage { Damaged }
import ./fingerprints { Hash }
import ./open_filter { OpenFilter }

const entry_size = 8

// The part of a log that counts.
pub data Extent { count: Size = 0, checksum: u32 = 0 }

pub fn Extent.file_size(self) -> Int { @count * entry_size }

// Whether the hash is in this part of a log whose bytes are `contents`.
pub spec fn Extent.holds(self, contents: [u8], hash: Hash) -> Bool {
  any index in 0..@count { entry(contents, index) == hash }
}

spec fn entry(contents: [u8], index: Int) -> Int? {
  if 0 <= index < contents.size / entry_size {
    Int(contents.load_le64(index * entry_size))
  } else {
    none
  }
}

// Writes the hashes just after the committed part. They're durable when this returns.
pub fn append(folder: io.Folder, name: Str, committed: Extent, hashes: [Hash]) -> Extent {
  claim if succeeds {
    after io.Appender.add(_, _) returned _ { io.Appender.sync returned _ }
  }

  // What's synced is the hashes that were committed and the new ones, whatever a crash had left.
  claim if succeeds and folder.name_of(name) returns _ {
    any io.Appender.sync(log) returned _ {
      log.file.name == folder.name_of(name) and every found: List<u8> {
        if found.size >= committed.file_size() {
          gains(committed, found, result, log.contents(found), hashes)
        }
      }
    }
  }

  bytes = encode(hashes)
  var log = folder.open_appender(name)
  log.cut_to(committed.file_size())
  log.add(bytes)
  log.sync()
  checksum = crc.crc32c(committed.checksum, bytes)
  longer = Extent { count: committed.count + hashes.size, checksum }
  prove every found: List<u8> {
    if found.size >= committed.file_size() {
      gains(committed, found, longer, log.contents(found), hashes)
    }
  } by {
    prove log.contents(found) == found[..committed.file_size()] + bytes
    appending_gains(committed, found, longer, bytes, hashes)
  }

  longer
}

spec fn gains(before: Extent, had: [u8], after: Extent, has: [u8], hashes: [Hash]) -> Bool {
  every hash: Hash {
    after.holds(has, hash) == (before.holds(had, hash) or hashes.has(hash))
  }
}

proof fn appending_gains(before: Extent, had: [u8], after: Extent, added: [u8], hashes: [Hash]) {
  require had.size >= before.count * entry_size, after.count == before.count + hashes.size
  require every index, hash in hashes { entry(added, index) == hash }
  claim gains(before, had, after, had[..before.count * entry_size] + added, hashes)
}

fn encode(hashes: [Hash]) -> List<u8> {
  claim result.size == hashes.size * entry_size
  claim every index, hash in hashes { entry(result, index) == hash }

  var bytes = List<u8>()
  for hash in hashes { bytes.put_le64(u64(hash)) }

  bytes
}

pub fn replay(folder: io.Folder, name: Str, committed: Extent) -> OpenFilter {
  // The filter gets just the hashes in the committed part, and only if that matches its checksum.
  claim never uses files except [files.read]
  claim every contents: List<u8> {
    if succeeds and io.holds(folder.name_of(name), contents) {
      contents.size >= committed.file_size()
        and crc.crc32c(0, contents[..committed.file_size()]) == committed.checksum
        and every hash: Hash { result.holds(hash) == committed.holds(contents, hash) }
    }
  }

  file = folder.open(name)
  damaged = Damaged { file: file.name }
  bytes = file.read_exact(0, committed.file_size()) else fail damaged
  if crc.crc32c(0, bytes) != committed.checksum { fail damaged }

  var filter = OpenFilter.new(committed.count)
  for index in 0..committed.count {
    invariant every hash: Hash {
      filter.holds(hash) == any done in 0..index { entry(bytes, done) == hash }
    }

    _ = filter.add(Hash.of(bytes.load_le64(index * entry_size)) else fail damaged)
  }

  filter
}
