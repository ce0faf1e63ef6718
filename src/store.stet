// A store that's open for changing. Every change has the same three steps: write new data durably,
// replace the manifest, and remove the files that it no longer lists. So a crash leaves the old
// state or the new one, and there's nothing to recover.
//
// Don't use a Store again after a change has failed, as either manifest may be on the disk. The one
// place that does, `merge_if_possible`, looks first to see which.
part store/clearing, store/commits, store/filters, store/logging, store/recording

import file_changes
import file_trees
import io
import time { Date }
import ./building
import ./filter_writer { Header }
import ./fingerprints { Hash }
import ./hash_log { Extent, Replayed }
import ./layouts { Load }
import ./manifests { FilterFile, LogFile, Manifest, Settings, filter_name }
import ./merge_plan { Merge, Sizes }
import ./open_filter { OpenFilter }
import ./pairs { HashKey }
import ./rates
import ./refusals { Refusal }
import ./sealed_filter { SealedFilter }
import ./seasons { Season }
import ./sightings { Sighting }
import ./spare
import ./store_folder { load_manifest }

// `folder` is the one that was locked, wherever `path` has come to lead since.
pub type Store { path: Path, folder: io.Folder, pub readonly manifest: Manifest, _lock: io.Lock }
  claim every method { @manifest.key == old @manifest.key }
  claim every method except [
    commit,
    replace_manifest,
    replace_manifest_using_spare,
    delete_expired,
  ] { @manifest.last_deleted == old @manifest.last_deleted }

pub fn create(path: Path, settings: Settings) {
  if rates.affordable_width(settings.expected_pairs, 0, rates.one_in(settings.one_in)) is none {
    fail Refusal.limit_too_strict
  }

  folder = io.Folder.open_or_create(path)
  _lock = folder.lock()
  if folder.list_names()
      .any(name => not spare.names.has(name) and not file_trees.is_unfinished(name)) {
    fail Refusal.not_empty
  }

  spare.set_aside(folder)
  var key: HashKey = [0; 16]
  key.copy_from(Random.bytes(key.size))
  save_manifest(folder, Manifest { settings, key })
}

// Locks the store, and makes it ready for a change. It has to be the one in `seen`, if any.
pub fn open(path: Path, seen: read Sighting? = none) -> Store {
  claim if succeeds { spare.set_aside returned _ }
  claim if succeeds and seen is some(earlier) { result.manifest.key == earlier.manifest.key }

  var store = lock(path)
  if seen is some(earlier) { earlier.refuse_other(store.folder, store.manifest) }
  store.make_ready()
  store
}

// Waits until no other command is changing the store. It needs no room on the disk.
pub fn lock(path: Path) -> Store {
  folder = io.Folder.open_to_edit(path) catch io.Error { reason: :missing, .. } {
    fail Refusal.no_store
  }

  held = folder.lock()
  manifest = load_manifest(folder)
  remove_abandoned_saves(path)
  Store { path, folder, manifest, _lock: held }
}
