// A store as it was at one commit, for reading. It takes no lock, so it never waits for a merge:
// sealed filters and the committed part of a log don't change, and an open file outlasts its name.
import io
import time { Date }
import ./fingerprints { Hash }
import ./hash_log
import ./manifests { Manifest }
import ./open_filter { OpenFilter }
import ./readout
import ./sealed_filter { SealedFilter }
import ./seasons { Season }
import ./store

pub type Snapshot { manifest: Manifest, open: OpenFilter, sealed: List<SealedFilter> }

// Opens the seasons that haven't expired by `today`.
pub fn as_of(folder: Path, today: Date) -> Snapshot {
  claim if succeeds { result.manifest.is_complete(today) }

  view = of_seasons(folder, (manifest, season) => not manifest.is_expired(season, today))
  if not view.manifest.is_complete(today) { fail store.Refusal.season_deleted }
  view
}

// Reads every file of every season, and fails if one is damaged. Returns the manifest that it used.
pub fn verify(folder: Path) -> Manifest {
  whole = of_seasons(folder, (_, _) => true)
  for filter in take whole.sealed { readout.verify(filter) }
  whole.manifest
}

fn of_seasons(folder: Path, is_wanted: fn(Manifest, Season) -> Bool) -> Snapshot {
  loop {
    manifest = store.load_manifest(folder)
    return open_files(folder, manifest, season => is_wanted(manifest, season)) catch io.Error(e) {
      // Another command may have committed since, and removed a file that this manifest lists.
      if e.reason is :missing and store.load_manifest(folder) != manifest { continue }
      fail e
    }
  }
}

fn open_files(folder: Path, manifest: Manifest, is_wanted: fn(Season) -> Bool) -> Snapshot {
  var open = OpenFilter.new()
  if manifest.log is some(log) and is_wanted(log.season) {
    open = hash_log.replay("{folder}/{log.name()}", log.extent)
  }

  sealed = manifest.filters
    .filter(file => is_wanted(file.season))
    .map(file => sealed_filter.open("{folder}/{file.name()}", file.header))
  Snapshot { manifest, open, sealed }
}

// Says for each hash whether it may have been recorded. Each filter is asked in the order of the
// hashes, so that its file is read from front to back.
pub fn Snapshot.has_each(edit self, hashes: [Hash]) -> List<Bool> {
  var in_order = List.filled_by(hashes.size, index => (hashes[index], index))
  in_order.sort_by_int(entry => entry.0)

  var found = hashes.map(hash => @open.has(hash))
  for edit filter in @sealed {
    for (hash, index) in in_order {
      if not found[index] { found[index] = filter.has(hash) }
    }
  }

  found
}
