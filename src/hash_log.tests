import system { FakeDisk }
import ./samples { here }

with Fs, Disk, FileInfo, FileControl = FakeDisk.new()

test "a log replays what was committed, and nothing else" (
  first: List<Hash>,
  abandoned: List<Hash>,
  second: List<Hash>,
) {
  committed = append(here(), "log", Extent {}, first)
  _ = append(here(), "log", committed, abandoned)
  expect Set.of(replay(here(), "log", committed).sorted_hashes()) == Set.of(first)

  longer = append(here(), "log", committed, second)
  expect Set.of(replay(here(), "log", longer).sorted_hashes()) == Set.of(first + second)
}

test "a log that's changed or cut anywhere is refused" {
  committed = append(here(), "log", Extent {}, [1, 2])
  var bytes = io.read("log")
  at = each(0..16)
  if each(true, false) { bytes[at] ^= 1 } else { bytes.truncate(at) }
  io.save("log", bytes)
  expect replay(here(), "log", committed) fails Damaged { file: "log" }
}
