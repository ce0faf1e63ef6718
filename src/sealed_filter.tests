import random
import system { FakeDisk }
import ./fingerprints { Width, hash_bits }
import ./layouts { Load }
import ./samples { here, read_out }
import ./sources { Listed }

with Fs, Disk, FileInfo, FileControl = FakeDisk.new()

fn filter_of(prints: [Fingerprint], layout: Layout) -> SealedFilter {
  var source = Listed.new(prints.sorted(), batch_size: 100)
  open(here(), "filter", create(here(), "filter", layout, edit source))
}

fn SealedFilter.has_fingerprint(edit self, fingerprint: Fingerprint) -> Bool {
  @has(fingerprint << (hash_bits - @header.layout.width))
}

// Asks about every fingerprint that there could be, and reads them all out.
fn expect_holds_exactly(prints: [Fingerprint], layout: Layout) {
  var filter = filter_of(prints, layout)
  model = Set.of(prints)
  expect filter.header.tally.count == model.size
  for print in 0..1 << layout.width { expect filter.has_fingerprint(print) == model.has(print) }
  expect read_out(filter) == model.keys().sorted()
}

fn random_prints(count: Size, width: Width, seed: u64 = 1) -> List<Fingerprint> {
  var rng = random.new(seed)
  List.filled_by(count, _ => Fingerprint(rng.below(1 << width)))
}

test "a filter holds exactly its fingerprints, at any load" (seed: u64, load: Load) {
  expect_holds_exactly(random_prints(1200, 13, seed), layouts.fitting(1200, 13, load))
}

test "an empty filter holds nothing" { expect_holds_exactly([], layouts.fitting(0, 8, 90)) }

test "a cluster may span blocks, and run past the last home slot" {
  start = each(0, 2040, 2048, 8192 - 1600)
  cluster = List.filled_by(each(511, 512, 513, 1600), i => Fingerprint(start + i))
  layout = Layout { width: 13, divisor: each(1, 4, 7, 2000) }
  expect_holds_exactly(cluster + random_prints(each(0, 200), 13), layout)
}

test "the least and greatest fingerprints are kept, at every width" {
  width = each(1..=hash_bits)
  prints = random_prints(each(0, 600), width) + [0, (1 << width) - 1]
  var filter = filter_of(prints, layouts.fitting(prints.size, width, 90))
  for print in prints { expect filter.has_fingerprint(print) }
}

test "a lookup in a damaged block fails, and doesn't miss" {
  var filter = filter_of([5], layouts.fitting(1, 20, 90))
  Fs.files["filter"] = List.filled(filter.header.file_size(), u8(0))
  filter = open(here(), "filter", filter.header)
  expect filter.has_fingerprint(5) fails Damaged { file: "filter" }
}

test "a file that has lost its end is refused" {
  header = filter_of(random_prints(2000, 20), layouts.fitting(2000, 20, 90)).header
  io.save("filter", io.read("filter")[..header.block_size()])
  expect open(here(), "filter", header) fails Damaged { file: "filter" }
}

// With these, no run is pushed from its home, so a lookup reads just the block of that home.
const spread = Layout { width: 12, divisor: 2 }
const prints_per_block = slots_per_block * spread.divisor

type Harm = flip_second_block | cut_in_third_block | drop_third_block | lengthen | remove

test "a lookup is exact in the blocks that are left, and fails in the others" {
  header = filter_of(List.filled_by(1024, i => Fingerprint(i * 4)), spread).header
  size = header.block_size()
  var bytes = io.read("filter")
  harm = each(Harm.all)
  lost: List<Int> = match harm {
    :flip_second_block => {
      bytes[size] ^= 1
      [1]
    }
    :cut_in_third_block => {
      bytes.truncate(3 * size - 1)
      [2, 3]
    }
    :drop_third_block => {
      bytes.remove_range(2 * size, 3 * size)
      [2, 3]
    }
    :lengthen => {
      bytes.push(0)
      []
    }
    :remove => [0, 1, 2, 3]
  }

  if harm is :remove { io.remove("filter") } else { io.save("filter", bytes) }
  var filter = unopened(here(), "filter", header), is_refused = false
  filter.open_file(here()) catch _ { is_refused = true }
  expect is_refused == (harm is not :flip_second_block)
  for print in 0..1 << spread.width {
    if lost.has(print / prints_per_block) {
      expect filter.has_fingerprint(print) fails Damaged { file: "filter" }
    } else {
      expect filter.has_fingerprint(print) == (print % 4 == 0)
    }
  }
}

test "a bad sector is read only once" {
  var filter = filter_of([5], layouts.fitting(1, 20, 90))
  Disk.read_at.answer_next(:failed(:other))
  expect filter.has_fingerprint(5) fails io.Error { reason: :other, .. }

  reads = Disk.read_at.calls.size
  expect filter.has_fingerprint(5) fails Damaged { file: "filter" }
  expect Disk.read_at.calls.size == reads
}
