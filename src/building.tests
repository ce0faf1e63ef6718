import random
import system { FakeDisk }
import ./damage { Damaged }
import ./fingerprints { Hash, hash_bits }
import ./samples { here, read_out }

with Fs, Disk, FileInfo, FileControl = FakeDisk.new()

type Count = Int where 0 <= it <= 1500
data Sample { seed: u8, count: Count, width: Width }

// Samples with the same seed share their first hashes.
fn Sample.hashes(self) -> List<Hash> {
  var rng = random.new(@seed)
  List.filled_by(@count, _ => Hash(rng.below(1 << hash_bits)))
}

fn Sample.sealed(self, name: Str) -> SealedFilter {
  var filter = OpenFilter.new()
  for hash in @hashes() { _ = filter.add(hash) }
  sealed_filter.open(here(), name, seal(filter, @width, 90, here(), name))
}

fn expect_holds_exactly(name: Str, header: Header, hashes: [Hash], width: Width) {
  var filter = sealed_filter.open(here(), name, header)
  expect header.layout.width == width
  for hash in hashes { expect filter.has(hash) }

  expected = Set.of(hashes.map(hash => Fingerprint(hash / (1 << (hash_bits - width)))))
  expect read_out(filter) == expected.keys().sorted()
}

test "a merge keeps every fingerprint of both filters" (first: Sample, second: Sample, load: Load) {
  header = merge(first.sealed("a"), second.sealed("b"), load, here(), "both")
  expect_holds_exactly(
    "both",
    header,
    first.hashes() + second.hashes(),
    min(first.width, second.width),
  )
}

test "every fingerprint survives resizing" (sample: Sample, load: Load) {
  header = resize(sample.sealed("a"), load, here(), "resized")
  expect_holds_exactly("resized", header, sample.hashes(), sample.width)
}

test "a filter grows and shrinks to suit its load" {
  sample = Sample { seed: 1, count: 1500, width: 30 }
  roomy = resize(sample.sealed("a"), 30, here(), "roomy")
  tight = resize(sealed_filter.open(here(), "roomy", roomy), 80, here(), "tight")
  expect roomy.block_count == 10 and tight.block_count == 4
  expect_holds_exactly("tight", tight, sample.hashes(), 30)
}

test "a merge with a damaged filter fails, and leaves no file" {
  first = Sample { seed: 1, count: 1500, width: 30 }.sealed("a")
  header = Sample { seed: 2, count: 1500, width: 30 }.sealed("b").header
  var bytes = io.read("b")
  bytes[bytes.size / 2] ^= 1
  io.save("b", bytes)

  expect merge(first, sealed_filter.open(here(), "b", header), 90, here(), "both") fails Damaged {
    file: "b",
  }

  expect not io.exists("both")
}

test "a filter whose blocks are whole is still refused if its fingerprints don't tally" {
  var header = Sample { seed: 1, count: 10, width: 30 }.sealed("a").header
  header.tally.digest ^= 1
  expect resize(sealed_filter.open(here(), "a", header), 90, here(), "resized") fails Damaged {
    file: "a",
  }
}
