// The three ways to make a sealed filter: sealing, merging and resizing. None needs the original
// pairs. Each goes through its files in sequence, and reads the new one back before it returns.
import ./filter_writer { Header }
import ./fingerprints { Fingerprint, Width }
import ./interleaving { Interleaving }
import ./layouts { Layout, Load }
import ./open_filter { OpenFilter }
import ./readout { Readout }
import ./sealed_filter { SealedFilter }

// Whether a filter was written to `path`, and that file was then found to match `header`.
pub spec fn is_read_back(path: Path, header: Header) -> Bool {
  (any sealed_filter.create(to, _, _) returned written { to == path and written == header })
    and after sealed_filter.create(_, _, _) returned _ {
      any readout.verify(filter) returned _ { filter.is_file(path, header) }
    }
}

pub fn seal(filter: OpenFilter, width: Width, load: Load, path: Path) -> Header {
  claim if succeeds { is_read_back(path, result) }

  var batch: List<Fingerprint>? = filter.sorted_hashes().map(hash => fingerprints.of(hash, width))
  create_verified(path, layouts.fitting(filter.count, width, load), () => batch.take())
}

pub fn resize(take filter: SealedFilter, load: Load, path: Path) -> Header {
  claim if succeeds { is_read_back(path, result) }

  layout = layouts.fitting(filter.header.tally.count, filter.header.layout.width, load)
  var source = Readout.new(filter, layout.width)
  create_verified(path, layout, () => source.next())
}

// A fingerprint can't be made longer, so the new filter has the narrower of the two widths.
pub fn merge(
  take first: SealedFilter,
  take second: SealedFilter,
  load: Load,
  path: Path,
) -> Header {
  claim if succeeds { is_read_back(path, result) }
  claim if succeeds {
    result.layout.width == min((old first).header.layout.width, (old second).header.layout.width)
      and result.tally.count <= (old first).header.tally.count + (old second).header.tally.count
  }

  count = first.header.tally.count + second.header.tally.count
  width = min(first.header.layout.width, second.header.layout.width)
  layout = layouts.fitting(count, width, load)
  var both = Interleaving.new(Readout.new(first, width), Readout.new(second, width))
  header = create_verified(path, layout, () => both.next())
  if header.tally.count > count { panic("a merge has made up fingerprints") }
  header
}

fn create_verified<E>(
  path: Path,
  layout: Layout,
  next: fn() -> List<Fingerprint>? fails E,
) -> Header {
  claim if succeeds { is_read_back(path, result) }

  header = sealed_filter.create(path, layout, next)
  readout.verify(sealed_filter.open(path, header))
  header
}
