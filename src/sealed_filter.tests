import random
import system { FakeDisk }
import ./fingerprints { Width, hash_bits }
import ./layouts { Load }
import ./samples { here, read_out }
import ./sources { Listed }

with Fs, Disk, FileInfo, FileControl = FakeDisk.new()

fn filter_of(prints: [Fingerprint], layout: Layout) -> SealedFilter {
  var source = Listed.new(prints.sorted(), batch_size: 100)
  open(here(), "filter", create(here(), "filter", layout, edit source))
}

fn SealedFilter.has_fingerprint(edit self, fingerprint: Fingerprint) -> Bool {
  @has(fingerprint << (hash_bits - @header.layout.width))
}

// Asks about every fingerprint that there could be, and reads them all out.
fn expect_holds_exactly(prints: [Fingerprint], layout: Layout) {
  var filter = filter_of(prints, layout)
  model = Set.of(prints)
  expect filter.header.tally.count == model.size
  for print in 0..1 << layout.width { expect filter.has_fingerprint(print) == model.has(print) }
  expect read_out(filter) == model.keys().sorted()
}

fn random_prints(count: Size, width: Width, seed: u64 = 1) -> List<Fingerprint> {
  var rng = random.new(seed)
  List.filled_by(count, _ => Fingerprint(rng.below(1 << width)))
}

test "a filter holds exactly its fingerprints, at any load" (seed: u64, load: Load) {
  expect_holds_exactly(random_prints(1200, 13, seed), layouts.fitting(1200, 13, load))
}

test "an empty filter holds nothing" { expect_holds_exactly([], layouts.fitting(0, 8, 90)) }

test "a cluster may span blocks, and run past the last home slot" {
  start = each(0, 2040, 2048, 8192 - 1600)
  cluster = List.filled_by(each(511, 512, 513, 1600), i => Fingerprint(start + i))
  layout = Layout { width: 13, divisor: each(1, 4, 7, 2000) }
  expect_holds_exactly(cluster + random_prints(each(0, 200), 13), layout)
}

test "the least and greatest fingerprints are kept, at every width" {
  width = each(1..=hash_bits)
  prints = random_prints(each(0, 600), width) + [0, (1 << width) - 1]
  var filter = filter_of(prints, layouts.fitting(prints.size, width, 90))
  for print in prints { expect filter.has_fingerprint(print) }
}

test "a lookup in a damaged block fails, and doesn't miss" {
  var filter = filter_of([5], layouts.fitting(1, 20, 90))
  Fs.files["filter"] = List.filled(filter.header.file_size(), u8(0))
  filter = open(here(), "filter", filter.header)
  expect filter.has_fingerprint(5) fails Damaged { file: "filter" }
}

test "a file that has lost its end is refused" {
  header = filter_of(random_prints(2000, 20), layouts.fitting(2000, 20, 90)).header
  io.save("filter", io.read("filter")[..header.block_size()])
  expect open(here(), "filter", header) fails Damaged { file: "filter" }
}
