// Helpers that several modules' tests share.
import io
import ./filter_writer { Header }
import ./fingerprints { Fingerprint, Tally, Width }
import ./layouts
import ./manifests { FilterFile, Manifest, Settings }
import ./rates { OneIn }
import ./readout { Readout }
import ./sealed_filter { SealedFilter }
import ./seasons { Season }

pub fn here() -> io.Folder { io.Folder.open_to_edit(".") }

pub fn filter_file(id: Size, count: Size, width: Width, season: Season = 0) -> FilterFile {
  header = Header { layout: layouts.fitting(count, width, 90), salt: 0, tally: Tally { count } }
  FilterFile { id, season, header }
}

pub fn manifest_of(filters: [FilterFile], one_in: OneIn = 1024) -> Manifest {
  settings = Settings { one_in, expected_pairs: 1024, seasons: 4, seal_at: 100, load: 90 }
  Manifest { settings, key: [7; 16], next_id: 100, filters }
}

pub fn read_out(take filter: SealedFilter) -> List<Fingerprint> {
  width = filter.header.layout.width
  var source = Readout.new(filter, width), all = List<Fingerprint>()
  while source.next() is some(batch) { all.extend(batch) }
  all
}
