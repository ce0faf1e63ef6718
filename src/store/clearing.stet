// Removes the files that a store has no use for, which are of two kinds:
// - A leftover is a log or a filter that the manifest doesn't list. It may go only once that
//   manifest has been saved, or a power cut could bring back an older one that needs it.
// - An abandoned save is what a killed command had written of a file. It may go at any time.
//
// A file that can't be removed stops no change, and only `delete_expired` reports it.
part of store

// Clears away leftovers, and sets room aside.
fn Store.make_ready(edit self) {
  claim before Store.remove_leftovers(store) { store.is_saved() }
  claim before Store.replace_manifest_using_spare(store, next) { next == store.manifest }

  // What a killed or failed change left may take up the room that the next one needs. A filter that
  // it never committed may not even have left room for a manifest.
  leftovers = @folder.list_names().filter(name => @manifest.is_leftover(name))
  if leftovers.has(filter_name(@manifest.next_id)) {
    @replace_manifest_using_spare(@manifest)
    @clear_away()
  } else if not leftovers.is_empty() {
    @commit(@manifest)
  }

  // This comes before the change, which may fill the disk.
  spare.set_aside(@folder)
}

// If a file that the store no longer needs is still there, it returns the failure to delete one.
pub fn Store.delete_expired(edit self, today: Date) -> io.Error? {
  claim before save_manifest(_, saved) { saved == (old self).manifest.without_expired(today) }
  claim before Store.remove_leftovers(store) { store.is_saved() }

  @replace_manifest_using_spare(@manifest.without_expired(today))
  stuck = @remove_leftovers()

  // The seasons are gone even if this doesn't all fit, and the next change sets aside the rest.
  spare.set_aside(@folder) catch io.Error { reason: :full, .. } {}

  // Locking the store tried to remove abandoned saves, but isn't told why one has stayed.
  abandoned = @folder.list_names().filter(name => is_abandoned_save(name))
  stuck.values().first() else abandoned.first().map(name => @folder.error(name, :other))
}

// Removes the leftovers. One that stays may have a name that the next id would need, so that id is
// skipped.
fn Store.clear_away(edit self) {
  claim @manifest == Manifest { ..old @manifest, next_id: @manifest.next_id }

  loop {
    stuck = @remove_leftovers()
    if not @manifest.next_names().any(name => stuck.has(name)) { return }
    @replace_manifest(Manifest { ..@manifest, next_id: @manifest.next_id + 1 })
  }
}

// Returns the names of those that it couldn't remove, and why.
fn Store.remove_leftovers(self) -> Map<Text, io.Error> {
  claim before io.Folder.remove(_, name, _) { @manifest.is_leftover(name) }
  claim if io.Folder.list_names never failed { succeeds }

  var stuck = Map<Text, io.Error>()
  for name in @folder.list_names() {
    if not @manifest.is_leftover(name) { continue }

    // If a power cut brings a leftover back, the next commit removes it.
    @folder.remove(name, durable: false) catch e { stuck[name] = e }
  }

  stuck
}

fn remove_abandoned_saves(path: Path) { _ = file_changes.remove_temps(path) }

// Whether it's a save of the store's own, and not that of another program in the same folder.
fn is_abandoned_save(name: Str) -> Bool {
  file_trees.is_unfinished(name) and (name.starts_with(".manifest.") or name.contains(".filter."))
}
