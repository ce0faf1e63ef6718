// The three ways to make a sealed filter: sealing, merging and resizing. None needs the original
// pairs. Each goes through its files in sequence, and reads the new one back before it returns.
import ./filter_writer { Header }
import ./fingerprints { Fingerprint, Width }
import ./layouts { Layout, Load }
import ./open_filter { OpenFilter }
import ./readout { Readout }
import ./sealed_filter { SealedFilter }

// Whether a filter was written to `path`, and that file was then found to match `header`.
pub spec fn is_read_back(path: Path, header: Header) -> Bool {
  (any sealed_filter.create(to, _, _) returned written { to == path and written == header })
    and after sealed_filter.create(_, _, _) returned _ {
      any readout.verify(filter) returned _ { filter.is_file(path, header) }
    }
}

pub fn seal(filter: OpenFilter, width: Width, load: Load, path: Path) -> Header {
  claim if succeeds { is_read_back(path, result) }

  var batch: List<Fingerprint>? = filter.sorted_hashes().map(hash => fingerprints.of(hash, width))
  create_verified(path, layouts.fitting(filter.count, width, load), () => batch.take())
}

pub fn resize(take filter: SealedFilter, load: Load, path: Path) -> Header {
  claim if succeeds { is_read_back(path, result) }

  layout = layouts.fitting(filter.header.tally.count, filter.header.layout.width, load)
  var source = Readout.new(filter, layout.width)
  create_verified(path, layout, () => source.next())
}

// A fingerprint can't be made longer, so the new filter has the narrower of the two widths.
pub fn merge(
  take first: SealedFilter,
  take second: SealedFilter,
  load: Load,
  path: Path,
) -> Header {
  claim if succeeds { is_read_back(path, result) }
  claim if succeeds {
    result.layout.width == min((old first).header.layout.width, (old second).header.layout.width)
      and result.tally.count <= (old first).header.tally.count + (old second).header.tally.count
  }

  count = first.header.tally.count + second.header.tally.count
  width = min(first.header.layout.width, second.header.layout.width)
  layout = layouts.fitting(count, width, load)
  var left_source = Readout.new(first, width), left = List<Fingerprint>()
  var right_source = Readout.new(second, width), right = List<Fingerprint>()
  header = create_verified(path, layout, () => {
    if left.is_empty() { left = left_source.next() else [] }
    if right.is_empty() { right = right_source.next() else [] }
    if left.is_empty() and right.is_empty() { return none }
    take_smallest(edit left, edit right)
  })

  if header.tally.count > count { panic("a merge has made up fingerprints") }
  header
}

// Takes fingerprints in order from the fronts of two sorted batches. It stops when either runs out,
// since that filter's next batch may come first. An empty batch means that its filter has ended.
fn take_smallest(edit left: List<Fingerprint>, edit right: List<Fingerprint>) -> List<Fingerprint> {
  // No fingerprint is lost or made up.
  claim is_permutation(result + left + right, old left + old right)

  if left.is_empty() { return replace(edit right, []) }
  if right.is_empty() { return replace(edit left, []) }

  var merged = List<Fingerprint>(), from_left = 0, from_right = 0
  merged.reserve(left.size + right.size)
  while from_left < left.size and from_right < right.size {
    invariant is_permutation(merged, left[..from_left] + right[..from_right])

    // Which side is next can't be predicted, so this is written without a branch.
    is_left = left[from_left] <= right[from_right]
    merged.push(min(left[from_left], right[from_right]))
    from_left += Int(is_left)
    from_right += Int(not is_left)
  }

  left.remove_range(0, from_left)
  right.remove_range(0, from_right)
  merged
}

fn create_verified<E>(
  path: Path,
  layout: Layout,
  next: fn() -> List<Fingerprint>? fails E,
) -> Header {
  claim if succeeds { is_read_back(path, result) }

  header = sealed_filter.create(path, layout, next)
  readout.verify(sealed_filter.open(path, header))
  header
}
