// The three ways to make a sealed filter: sealing, merging and resizing. None needs the original
// pairs. Each goes through its files in sequence, and reads the new one back before it returns.
import io
import ./filter_writer { Header }
import ./fingerprints { Fingerprint, Width }
import ./interleaving { Interleaving }
import ./layouts { Layout, Load }
import ./open_filter { OpenFilter }
import ./readout { Readout }
import ./sealed_filter { SealedFilter, is_written }
import ./sources { Listed, Source }

// Whether a filter was written with this name, and that file was then found to match `header`.
pub spec fn is_read_back(folder: io.Folder, name: Str, header: Header) -> Bool {
  (any sealed_filter.create(into, to, _, _) returned written {
    identical(into, folder) and to == name and written == header
  })
    and after sealed_filter.create(_, _, _, _) returned _ {
      any readout.verify(filter) returned _ { filter.is_file(folder, name, header) }
    }
}

pub fn seal(filter: OpenFilter, width: Width, load: Load, folder: io.Folder, name: Str) -> Header {
  claim if succeeds { is_read_back(folder, name, result) }

  // It's written with the fingerprint of each hash in the open filter, and no other.
  claim if succeeds {
    result.layout.width == width
      and is_written(result, filter.sorted_hashes().map(hash => fingerprints.of(hash, width)))
  }

  var source = Listed.new(filter.sorted_hashes().map(hash => fingerprints.of(hash, width)))
  create_verified(folder, name, layouts.fitting(filter.count, width, load), edit source)
}

pub fn resize(take filter: SealedFilter, load: Load, folder: io.Folder, name: Str) -> Header {
  claim if succeeds { is_read_back(folder, name, result) }

  // It's written with just the fingerprints that the whole of the old filter gave.
  claim if succeeds {
    result.layout.width == (old filter).header.layout.width
      and any create_verified<Readout>(_, _, _, source) returned _ {
        source.has_read(old filter, result.layout.width) and is_written(result, source.given())
      }
  }

  layout = layouts.fitting(filter.header.tally.count, filter.header.layout.width, load)
  var source = Readout.new(filter, layout.width)
  create_verified(folder, name, layout, edit source)
}

// A fingerprint can't be made longer, so the new filter has the narrower of the two widths.
pub fn merge(
  take first: SealedFilter,
  take second: SealedFilter,
  load: Load,
  folder: io.Folder,
  name: Str,
) -> Header {
  claim if succeeds { is_read_back(folder, name, result) }
  claim if succeeds {
    result.layout.width == min((old first).header.layout.width, (old second).header.layout.width)
      and result.tally.count <= (old first).header.tally.count + (old second).header.tally.count
  }

  // It's written with just the fingerprints that the whole of the two filters gave.
  claim if succeeds {
    any create_verified<Interleaving>(_, _, _, source) returned _ {
      (left, right) = source.readouts()
      left.has_read(old first, result.layout.width)
        and right.has_read(old second, result.layout.width)
        and is_written(result, left.given() + right.given())
    }
  }

  count = first.header.tally.count + second.header.tally.count
  width = min(first.header.layout.width, second.header.layout.width)
  layout = layouts.fitting(count, width, load)
  var both = Interleaving.new(Readout.new(first, width), Readout.new(second, width))
  header = create_verified(folder, name, layout, edit both)
  spec (left, right) = both.readouts()
  prove every print: Fingerprint {
    both.given().has(print) == (left.given() + right.given()).has(print)
  }

  prove is_written(header, left.given() + right.given())
  if header.tally.count > count { panic("a merge has made up fingerprints") }
  header
}

fn create_verified<S: Source>(
  folder: io.Folder,
  name: Str,
  layout: Layout,
  edit source: S,
) -> Header {
  proved require source.given().is_empty()
  claim if succeeds { is_read_back(folder, name, result) }

  header = sealed_filter.create(folder, name, layout, edit source)
  readout.verify(sealed_filter.open(folder, name, header))
  header
}
