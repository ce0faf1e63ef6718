// The open filter's file: the hashes that were added to it, eight bytes each.
//
// The manifest says how far the log is committed, and has a checksum of that much. So damage can't
// be taken for a write that a crash cut short, and whatever lies beyond is ignored.
import crc
import io
import ./damage { Damaged }
import ./fingerprints { Hash }
import ./open_filter { OpenFilter }

const entry_size = 8

// The part of a log that counts.
pub data Extent { count: Size = 0, checksum: u32 = 0 }

pub fn Extent.file_size(self) -> Int { @count * entry_size }

// Writes the hashes just after the committed part. They're durable when this returns.
pub fn append(path: Path, committed: Extent, hashes: [Hash]) -> Extent {
  claim if succeeds {
    after io.Appender.add(_, _) returned _ { io.Appender.sync returned _ }
  }

  var bytes = List<u8>()
  for hash in hashes { bytes.put_le64(u64(hash)) }

  var log = io.open_appender(path)
  log.cut_to(committed.file_size())
  log.add(bytes)
  log.sync()
  Extent { count: committed.count + hashes.size, checksum: crc.crc32c(committed.checksum, bytes) }
}

pub fn replay(path: Path, committed: Extent) -> OpenFilter {
  file = io.open(path)
  damaged = Damaged { file: file.name }
  bytes = file.read_exact(0, committed.file_size()) else fail damaged
  if crc.crc32c(0, bytes) != committed.checksum { fail damaged }

  var filter = OpenFilter.new(committed.count)
  for at in 0..bytes.size by entry_size {
    _ = filter.add(Hash.of(bytes.load_le64(at)) else fail damaged)
  }

  filter
}
