import ./manifests { LogFile }
import ./hash_log { Extent }
import ./samples { filter_file, manifest_of }

fn planned_ids(manifest: Manifest, sizes: Sizes = :any_sizes) -> (Int, Int)? {
  next(manifest, sizes).map(merge => (Int(merge.smaller.id), Int(merge.larger.id)))
}

test "filters of a similar size are merged, the smallest first" {
  filters = [900, 10, 150, 900, 100].map(count => filter_file(count, count, 40))
  expect planned_ids(manifest_of(filters), :similar) == (100, 150)
  expect planned_ids(manifest_of(filters[..3]), :similar) is none
  expect planned_ids(manifest_of(filters[..3])) == (10, 150)
  expect planned_ids(manifest_of(filters[..each(0, 1)])) is none
}

test "filters of different seasons are never merged" {
  filters = [filter_file(1, 10, 40, season: 7), filter_file(2, 10, 40, season: 8)]
  expect planned_ids(manifest_of(filters)) is none
}

// At 20 bits, the limit of 1 in 1,024 is 1,024 fingerprints.
test "a merge may shorten fingerprints only by as much as the limit can spare" {
  narrow = filter_file(1, 24, 20)
  expect planned_ids(manifest_of([narrow, filter_file(2, 500, 40)])) == (1, 2)
  expect planned_ids(manifest_of([narrow, filter_file(2, each(501, 1001), 40)])) is none
}

test "other seasons and the log count towards the limit" {
  filters = [filter_file(1, 12, 20), filter_file(2, 12, 20), filter_file(3, 1000, 20, season: 1)]
  var manifest = manifest_of(filters)
  expect planned_ids(manifest) == (1, 2)
  manifest.log = LogFile { id: 4, season: 0, extent: Extent { count: 1 } }
  expect planned_ids(manifest) is none
}

// Such a store gains a filter at every seal. This test fails by running out of time.
test "a store that's over its limit finds at once that it has nothing to merge" {
  filters = List.filled_by(10_000, id => filter_file(id, 100, 62))
  expect planned_ids(manifest_of(filters, one_in: 1 << 60), each(Sizes.all)) is none
}

fn seal_and_merge(edit manifest: Manifest, count: Size, sizes: Sizes) {
  id = manifest.take_id()
  manifest.filters.push(filter_file(id, count, manifest.width_to_seal(count)))
  while next(manifest, sizes) is some(Merge { smaller, larger }) {
    width = min(smaller.width(), larger.width())
    merged = filter_file(manifest.take_id(), smaller.count() + larger.count(), width)
    manifest.remove(smaller)
    manifest.remove(larger)
    manifest.filters.push(merged)
  }
}

test "a store that grows to 200 times its expected size keeps its limit, and has few filters" {
  var manifest = manifest_of([])
  for _ in 0..2048 {
    seal_and_merge(edit manifest, 100, :similar)
    expect manifest.filters.sum(filter => F64(filter.count()) / F64(1 << filter.width()))
      <= 1.0 / 1024.0
    expect manifest.filters.size <= 24 and manifest.filters.all(filter => filter.width() <= 45)
  }
}

type Exponent = Int where 0 <= it <= 9
data Sealing { exponent: Exponent, sizes: Sizes }
type Routine = List<Sealing> where 1 <= it.size <= 6

// The store expects 1,024 pairs, for which it needs up to 22 bits.
test "however a store is sealed and compacted, doubling it costs at most three bits" (
  routine: Routine,
) {
  var manifest = manifest_of([]), turn = 0
  for doublings in 0..=5 {
    while manifest.sealed_count() < 1024 << doublings {
      expect manifest.width_to_seal(1) <= 22 + 3 * doublings
      sealing = routine[turn % routine.size]
      seal_and_merge(edit manifest, 1 << sealing.exponent, sealing.sizes)
      turn += 1
    }
  }
}
