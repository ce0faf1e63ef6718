import system { FakeDisk }
import ./samples { here }

with Fs, Disk, FileInfo, FileControl = FakeDisk.new()

test "a log replays what was committed, and nothing else" (
  first: List<Hash>,
  abandoned: List<Hash>,
  second: List<Hash>,
) {
  committed = append(here(), "log", Extent {}, first)
  _ = append(here(), "log", committed, abandoned)
  expect Set.of(replay(here(), "log", committed).filter.sorted_hashes()) == Set.of(first)

  longer = append(here(), "log", committed, second)
  expect Set.of(replay(here(), "log", longer).filter.sorted_hashes()) == Set.of(first + second)
}

test "a log that's changed or cut anywhere is refused" {
  committed = append(here(), "log", Extent {}, [1, 2])
  var bytes = io.read("log")
  at = each(0..16)
  if each(true, false) { bytes[at] ^= 1 } else { bytes.truncate(at) }
  io.save("log", bytes)
  expect replay(here(), "log", committed) fails Damaged { file: "log" }
}

test "a replay that goes on from another ends as a fresh one does" (
  first: List<Hash>,
  abandoned: List<Hash>,
  second: List<Hash>,
) {
  committed = append(here(), "log", Extent {}, first)
  _ = append(here(), "log", committed, abandoned)
  known = replay(here(), "log", committed)
  longer = append(here(), "log", committed, second)
  caught_up = replay(here(), "log", longer, known)
  expect Set.of(caught_up.filter.sorted_hashes()) == Set.of(first + second)

  // Nothing is kept from a later part, or from another log.
  other = append(here(), "other", Extent {}, second + second)
  expect Set.of(replay(here(), "log", committed, caught_up).filter.sorted_hashes()) == Set.of(first)
  expect Set.of(replay(here(), "other", other, known).filter.sorted_hashes()) == Set.of(second)
}

test "a replay that goes on from another reads just what was added" {
  committed = append(here(), "log", Extent {}, [1, 2, 3])
  known = replay(here(), "log", committed)
  longer = append(here(), "log", committed, [4])
  earlier_reads = Disk.read_at.calls.size
  _ = replay(here(), "log", longer, replay(here(), "log", longer, known))
  expect Disk.read_at.calls.size > earlier_reads
  expect Disk.read_at.calls[earlier_reads..].all(call => call.args.at >= committed.file_size())
}

type Harm = written_over | cut | replaced | added_to_wrongly

test "a log that's harmed after it was replayed is refused the next time" {
  var committed = append(here(), "log", Extent {}, [1, 2])
  known = replay(here(), "log", committed)
  Fs.time += 1_000_000_000
  match each(Harm.all) {
    :written_over => io.open_to_write("log").write_at(0, [9])
    :cut => io.open_to_write("log").resize(15)
    :replaced => io.save("log", List.filled(24, u8(0)))
    :added_to_wrongly => {
      committed = append(here(), "log", committed, [3])
      io.open_to_write("log").write_at(16, [9])
    }
  }

  expect replay(here(), "log", committed, known) fails Damaged { file: "log" }
}
