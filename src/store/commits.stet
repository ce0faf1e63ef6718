// Makes a change take effect, by replacing the manifest.
part of store

// Ends a change: it takes effect, and the files that it has unlisted are cleared away.
fn Store.commit(edit self, take next: Manifest) {
  proved require @manifest.may_become(next)
  claim @manifest == Manifest { ..old next, next_id: @manifest.next_id }
    or (fails and @manifest == old @manifest)
  claim if succeeds { save_manifest returned _ }
  claim before Store.remove_leftovers(store) { store.is_saved() }

  // It doesn't fail for a file that can't be removed.
  claim if Store.replace_manifest never failed and io.Folder.list_names never failed { succeeds }

  @replace_manifest(next)
  @clear_away()
}

// This writes the manifest alone, and removes nothing.
fn Store.replace_manifest(edit self, take next: Manifest) {
  proved require @manifest.may_become(next)
  claim @manifest == old next or (fails and @manifest == old @manifest)
  claim if succeeds { @is_saved() }
  claim if save_manifest returned _ { succeeds }
  claim before save_manifest(into, saved) { saved == old next and (old self).is_found_in(into) }

  @refuse_if_replaced()
  save_manifest(@folder, next)
  @manifest = next
}

// The same, but on a full disk it gives up some of the room that's set aside.
fn Store.replace_manifest_using_spare(edit self, take next: Manifest) {
  proved require @manifest.may_become(next)
  claim @manifest == old next or (fails and @manifest == old @manifest)
  claim if succeeds { @is_saved() }
  claim if save_manifest returned _ { succeeds }
  claim before save_manifest(into, saved) { saved == old next and (old self).is_found_in(into) }

  // That room never goes to a change that adds a file or a pair, and nothing else is removed.
  proved require next.next_id == @manifest.next_id
    and next.logged_count() <= @manifest.logged_count()
  claim before io.Folder.remove(_, name, _) { spare.names.has(name) }

  // Only the save is tried again, since the first may have failed with `next` already in place.
  @refuse_if_replaced()
  save_manifest(@folder, next) catch io.Error { reason: :full, .. } {
    spare.give_up(@folder, next.encode().size)
    save_manifest(@folder, next)
  }

  @manifest = next
}

fn save_manifest(folder: io.Folder, manifest: Manifest) {
  folder.save("manifest", manifest.encode())
}

// The lock keeps out other commands, but not someone who moves the store or restores it from a
// copy. So a change asks this before it writes anything, and again before it commits.
fn Store.refuse_if_replaced(self) {
  there = io.stat(@path) else fail Refusal.no_store
  is_in_place = @folder.stat() is some(locked) and locked.is_same_file(there)
  if not is_in_place or load_manifest(@folder) != @manifest { fail Refusal.store_replaced }
}

// Whether this is the locked folder, and its manifest, when last read, was still the store's.
spec fn Store.is_found_in(self, folder: io.Folder) -> Bool {
  identical(folder, @folder)
    and last load_manifest(from) returned found
    and identical(from, folder)
    and found == @manifest
}

// Whether the store's manifest is the last that was saved, and is safely on the disk.
spec fn Store.is_saved(self) -> Bool {
  io.Folder.save(durable: true) returned _
    and last save_manifest(_, saved) returned _
    and saved == @manifest
}
