// A store that's open for changing. Every change has the same three steps: write new data durably,
// replace the manifest, and remove the files that it no longer lists. So a crash leaves the old
// state or the new one, and there's nothing to recover.
//
// Don't use a Store again after a change has failed, as either manifest may be on the disk. The one
// place that does, `merge_if_possible`, looks first to see which.
part store/filters, store/logging, store/recording

import file_changes
import file_trees
import io
import time { Date }
import ./building
import ./filter_writer { Header }
import ./fingerprints { Hash }
import ./hash_log { Extent, Replayed }
import ./layouts { Load }
import ./manifests { FilterFile, LogFile, Manifest, Settings, filter_name }
import ./merge_plan { Merge, Sizes }
import ./open_filter { OpenFilter }
import ./pairs { HashKey }
import ./rates
import ./refusals { Refusal }
import ./sealed_filter { SealedFilter }
import ./seasons { Season }
import ./sightings { Sighting }
import ./spare
import ./store_folder { load_manifest }

// `folder` is the one that was locked, wherever `path` has come to lead since.
pub type Store { path: Path, folder: io.Folder, pub readonly manifest: Manifest, _lock: io.Lock }
  claim every method { @manifest.key == old @manifest.key }
  claim every method except [commit, replace_manifest, delete_expired] {
    @manifest.last_deleted == old @manifest.last_deleted
  }

pub fn create(path: Path, settings: Settings) {
  if rates.affordable_width(settings.expected_pairs, 0, rates.one_in(settings.one_in)) is none {
    fail Refusal.limit_too_strict
  }

  folder = io.Folder.open_or_create(path)
  _lock = folder.lock()
  if folder.list_names()
      .any(name => not spare.names.has(name) and not file_trees.is_unfinished(name)) {
    fail Refusal.not_empty
  }

  spare.set_aside(folder)
  var key: HashKey = [0; 16]
  key.copy_from(Random.bytes(key.size))
  save_manifest(folder, Manifest { settings, key })
}

// Locks the store, and makes it ready for a change. It has to be the one in `seen`, if any.
pub fn open(path: Path, seen: read Sighting? = none) -> Store {
  claim if succeeds { spare.set_aside returned _ }
  claim if succeeds and seen is some(earlier) { result.manifest.key == earlier.manifest.key }

  var store = lock(path)
  if seen is some(earlier) { earlier.refuse_other(store.folder, store.manifest) }
  store.make_ready()
  store
}

// Clears away leftovers, and sets room aside.
fn Store.make_ready(edit self) {
  // What a killed or failed change left may take up the room that the next one needs. A filter that
  // it never committed may not even have left room for a manifest.
  leftovers = @folder.list_names().filter(name => @manifest.is_leftover(name))
  if not leftovers.is_empty() {
    @commit(@manifest, may_use_spare: leftovers.has(filter_name(@manifest.next_id)))
  }

  // This comes before the change, which may fill the disk.
  spare.set_aside(@folder)
}

// Waits until no other command is changing the store. It needs no room on the disk.
pub fn lock(path: Path) -> Store {
  folder = io.Folder.open_to_edit(path) catch io.Error { reason: :missing, .. } {
    fail Refusal.no_store
  }

  lock = folder.lock()
  manifest = load_manifest(folder)
  _ = file_changes.remove_temps(path)
  Store { path, folder, manifest, _lock: lock }
}

fn save_manifest(folder: io.Folder, manifest: Manifest) {
  folder.save("manifest", manifest.encode())
}

// If a file that the store no longer needs is still there, it returns the failure to delete one.
pub fn Store.delete_expired(edit self, today: Date) -> io.Error? {
  claim before Store.replace_manifest(store, committed, _) {
    committed == store.manifest.without_expired(today)
  }

  stuck = @replace_manifest(@manifest.without_expired(today), may_use_spare: true)

  // The seasons are gone even if this doesn't all fit, and the next change sets aside the rest.
  spare.set_aside(@folder) catch io.Error { reason: :full, .. } {}

  // Opening the store tried to clear away abandoned saves, but isn't told why one has stayed.
  abandoned = @folder.list_names().filter(name => is_unfinished_save(name))
  stuck.values().first() else abandoned.first().map(name => @folder.error(name, :other))
}

// Whether it's a save of the store's own, and not that of another program in the same folder.
fn is_unfinished_save(name: Str) -> Bool {
  file_trees.is_unfinished(name) and (name.starts_with(".manifest.") or name.contains(".filter."))
}

// A leftover that can't be removed may have a name that the next id would need, so that's skipped.
fn Store.commit(edit self, take next: Manifest, may_use_spare: Bool = false) {
  proved require @manifest.may_become(next)
  proved require if may_use_spare { next == @manifest }
  claim @manifest == Manifest { ..old next, next_id: @manifest.next_id }
    or (fails and @manifest == old @manifest)
  claim if succeeds { save_manifest returned _ }

  var stuck = @replace_manifest(next, may_use_spare)
  while @manifest.next_names().any(name => stuck.has(name)) {
    stuck = @replace_manifest(Manifest { ..@manifest, next_id: @manifest.next_id + 1 }, false)
  }
}

// Returns the names of the leftovers that it couldn't remove, and why.
fn Store.replace_manifest(
  edit self,
  take next: Manifest,
  may_use_spare: Bool,
) -> Map<Text, io.Error> {
  proved require @manifest.may_become(next)
  claim @manifest == old next or (fails and @manifest == old @manifest)
  claim if succeeds { save_manifest returned _ }

  // A change that has been saved doesn't fail for a file that can't be removed.
  claim if save_manifest returned _ and io.Folder.list_names never failed { succeeds }

  // The room that's set aside never goes to a change that adds a file or a pair.
  proved require if may_use_spare {
    next.next_id == @manifest.next_id and next.logged_count() <= @manifest.logged_count()
  }

  claim before spare.give_up(_, _) { may_use_spare }

  // What it replaces is the manifest that the change was worked out from, in the locked folder.
  claim before save_manifest(into, saved) {
    identical(into, old @folder)
      and saved == old next
      and last load_manifest(from) returned found
      and identical(from, into)
      and found == old @manifest
  }

  // Spare files apart, only leftovers are removed, and not until the new manifest is safely on
  // the disk.
  claim before io.Folder.remove(_, name, _) {
    if not spare.names.has(name) {
      (old next).is_leftover(name)
        and io.Folder.save(durable: true) returned _
        and last save_manifest(_, saved) returned _
        and saved == old next
    }
  }

  @refuse_if_replaced()
  save_manifest(@folder, next) catch e {
    if e.reason is not :full or not may_use_spare { fail e }
    spare.give_up(@folder, next.encode().size)
    save_manifest(@folder, next)
  }

  @manifest = next
  var stuck = Map<Text, io.Error>()
  for name in @folder.list_names() {
    if not @manifest.is_leftover(name) { continue }

    // If a power cut brings a leftover back, the next commit removes it.
    @folder.remove(name, durable: false) catch e { stuck[name] = e }
  }

  stuck
}

// The lock keeps out other commands, but not someone who moves the store or restores it from a
// copy. So a change asks this before it writes anything, and again before it commits.
fn Store.refuse_if_replaced(self) {
  there = io.stat(@path) else fail Refusal.no_store
  is_in_place = @folder.stat() is some(locked) and locked.is_same_file(there)
  if not is_in_place or load_manifest(@folder) != @manifest { fail Refusal.store_replaced }
}
