// A store that's open for changing. Every change has the same three steps: write new data durably,
// replace the manifest, and remove the files that it no longer lists. So a crash leaves the old
// state or the new one, and there's nothing to recover.
//
// Don't use a Store again after a change has failed, as either manifest may be on the disk. The one
// place that does, `merge_if_possible`, looks first to see which.
part recording

import file_changes
import file_trees
import io
import time { Date }
import ./building
import ./filter_writer { Header }
import ./fingerprints { Hash }
import ./hash_log { Extent, Replayed }
import ./layouts { Load }
import ./manifests { FilterFile, LogFile, Manifest, Settings, filter_name }
import ./merge_plan { Merge, Sizes }
import ./open_filter { OpenFilter }
import ./pairs { HashKey }
import ./rates
import ./refusals { Refusal }
import ./sealed_filter { SealedFilter }
import ./seasons { Season }
import ./sightings { Sighting }
import ./spare
import ./store_folder { load_manifest }

// `folder` is the one that was locked, wherever `path` has come to lead since.
pub type Store { path: Path, folder: io.Folder, pub readonly manifest: Manifest, _lock: io.Lock }
  claim every method { @manifest.key == old @manifest.key }
  claim every method except [commit, replace_manifest, delete_expired] {
    @manifest.last_deleted == old @manifest.last_deleted
  }

pub fn create(path: Path, settings: Settings) {
  if rates.affordable_width(settings.expected_pairs, 0, rates.one_in(settings.one_in)) is none {
    fail Refusal.limit_too_strict
  }

  folder = io.Folder.open_or_create(path)
  _lock = folder.lock()
  if folder.list_names()
      .any(name => not spare.names.has(name) and not file_trees.is_unfinished(name)) {
    fail Refusal.not_empty
  }

  spare.set_aside(folder)
  var key: HashKey = [0; 16]
  key.copy_from(Random.bytes(key.size))
  save_manifest(folder, Manifest { settings, key })
}

// Waits until no other command is changing the store. It has to be the one in `seen`, if any.
pub fn open(path: Path, seen: read Sighting? = none) -> Store {
  claim if succeeds { spare.set_aside returned _ }
  claim if succeeds and seen is some(earlier) { result.manifest.key == earlier.manifest.key }

  var store = open_to_expire(path)
  if seen is some(earlier) { earlier.refuse_other(store.folder, store.manifest) }
  store.make_ready()
  store
}

// Clears away leftovers, and sets room aside.
fn Store.make_ready(edit self) {
  // What a killed or failed change left may take up the room that the next one needs. A filter that
  // it never committed may not even have left room for a manifest.
  leftovers = @folder.list_names().filter(name => @manifest.is_leftover(name))
  if not leftovers.is_empty() {
    @commit(@manifest, may_use_spare: leftovers.has(filter_name(@manifest.next_id)))
  }

  // This comes before the change, which may fill the disk.
  spare.set_aside(@folder)
}

// Like `open`, but it needs no room on the disk.
pub fn open_to_expire(path: Path) -> Store {
  folder = io.Folder.open_to_edit(path) catch io.Error { reason: :missing, .. } {
    fail Refusal.no_store
  }

  lock = folder.lock()
  manifest = load_manifest(folder)
  _ = file_changes.remove_temps(path)
  Store { path, folder, manifest, _lock: lock }
}

fn save_manifest(folder: io.Folder, manifest: Manifest) {
  folder.save("manifest", manifest.encode())
}

// Seals the log, and merges each season into as few filters as the limit allows.
pub fn Store.compact(edit self) {
  @refuse_if_replaced()
  @seal_log()
  @merge_all(:similar)  // These come first, as after any other seal.
  @merge_all(:any_sizes)
}

// Rewrites each sealed filter at a new load, which later filters get too. They're committed one at
// a time, so that the disk needs room for only one copy.
pub fn Store.resize(edit self, load: Load) {
  @commit(Manifest { ..@manifest, settings: Settings { ..@manifest.settings, load } })
  for index in 0..@manifest.filters.size { @resize_filter(index) }
}

// If a file that the store no longer needs is still there, it returns the failure to delete one.
pub fn Store.delete_expired(edit self, today: Date) -> io.Error? {
  claim before Store.replace_manifest(store, committed, _) {
    committed == store.manifest.without_expired(today)
  }

  stuck = @replace_manifest(@manifest.without_expired(today), may_use_spare: true)

  // The seasons are gone even if this doesn't all fit, and the next change sets aside the rest.
  spare.set_aside(@folder) catch io.Error { reason: :full, .. } {}

  // Opening the store tried to clear away abandoned saves, but isn't told why one has stayed.
  abandoned = @folder.list_names().filter(name => is_unfinished_save(name))
  stuck.values().first() else abandoned.first().map(name => @folder.error(name, :other))
}

// Whether it's a save of the store's own, and not that of another program in the same folder.
fn is_unfinished_save(name: Str) -> Bool {
  file_trees.is_unfinished(name) and (name.starts_with(".manifest.") or name.contains(".filter."))
}

// Whether `filter` is what the listed log was found to hold.
spec fn Store.has_replayed(self, filter: OpenFilter) -> Bool {
  if @manifest.log is some(log) {
    any hash_log.replay(from, name, extent) returned replayed {
      identical(from, @folder)
        and name == log.name()
        and extent == log.extent
        and identical(replayed.filter, filter)
    }
  } else {
    filter.is_empty()
  }
}

fn Store.open_filter(self, take known: Replayed = Replayed {}) -> OpenFilter {
  log = @manifest.log else return OpenFilter.new()
  hash_log.replay(@folder, log.name(), log.extent, known).filter
}

// It commits even if no hash is new, as the last command may have died before its commit was
// durable.
fn Store.append(edit self, hashes: [Hash], season: Season) {
  proved require @manifest.can_log(season)
  claim @manifest.can_log(season)

  // The hashes go on the end of their season's log, and the manifest then counts them.
  claim if succeeds { Store.commit returned _ }
  claim before Store.commit(store, committed) {
    committed.filters == store.manifest.filters
      and if hashes.is_empty() {
        committed.log == store.manifest.log
      } else {
        committed.log is some(log)
          and log.season == season
          and any hash_log.append(into, name, from, added) returned to {
            identical(into, store.folder)
              and name == log.name()
              and from == (store.manifest.log?.extent else Extent {})
              and added == hashes
              and to == log.extent
          }
      }
  }

  var next = copy @manifest
  if not hashes.is_empty() {
    var log = @manifest.log else LogFile { id: next.take_id(), season }
    log.extent = hash_log.append(@folder, log.name(), log.extent, hashes)
    next.log = log
  }

  @commit(next)
}

fn Store.seal_log(edit self) {
  // What's sealed is just what the log held, in the log's own season.
  claim before Store.replace_log(store, filter, season) {
    store.manifest.log?.season == season and store.has_replayed(filter)
  }

  if @manifest.log is some(log) { @replace_log(@open_filter(), log.season) }
}

// Seals `filter`, and makes the merges that this sets off in its season.
fn Store.seal(edit self, filter: OpenFilter, season: Season) {
  proved require @manifest.can_log(season)
  claim if succeeds {
    @manifest.log is none
      and any Store.replace_log(_, sealed, of) returned _ {
        identical(sealed, filter) and of == season
      }
  }

  claim @manifest.can_log(season)

  @replace_log(filter, season)
  @merge_all(:similar, season)
}

// The sealed filter takes the log's place, so `filter` has to hold all that the log does.
fn Store.replace_log(edit self, filter: OpenFilter, season: Season) {
  proved require @manifest.can_log(season)
  claim @manifest.can_log(season)

  // Every filter stays listed, beside the one that was built from `filter`.
  claim if succeeds { Store.commit returned _ and @manifest.log is none }
  claim before Store.commit(store, committed) {
    committed.filters.last() is some(made)
      and store.manifest.replaces([], made, committed)
      and made.season == season
      and any building.seal(source, width, _, into, name) returned header {
        identical(source, filter)
          and width == store.manifest.width_to_seal(filter.count)
          and store.is_at(made, into, name, header)
      }
  }

  var next = copy @manifest
  id = next.take_id()
  width = next.width_to_seal(filter.count)
  header = building.seal(filter, width, next.settings.load, @folder, filter_name(id))
  next.filters.push(FilterFile { id, season, header })
  next.log = none
  @commit(next)
}

fn Store.merge_all(edit self, sizes: Sizes, season: Season? = none) {
  claim @manifest.log == old @manifest.log

  while merge_plan.next(@manifest, sizes, season) is some(merge) { @merge(merge) }
}

// Merges a season that the command doesn't need, so the store can still be used if a merge fails.
fn Store.merge_if_possible(edit self, season: Season) {
  claim @manifest.log == old @manifest.log

  @merge_all(:similar, season) catch failure {
    // If the merge got as far as replacing the manifest, it's the sync of that which failed.
    if load_manifest(@folder) != @manifest { fail failure }
    @make_ready()
  }
}

fn Store.merge(edit self, merge: Merge) {
  proved require merge_plan.is_allowed(@manifest, merge)
  claim @manifest.log == old @manifest.log

  // No pair changes its season, and what's committed is within the limit.
  claim before Store.commit(_, committed) {
    committed.filters.last() is some(merged)
      and merged.season == merge.smaller.season
      and merged.season == merge.larger.season
      and committed.rate() <= (old self).manifest.limit()
  }

  // Just the two filters that were read make way, for the one that was built from them.
  claim before Store.commit(store, committed) {
    committed.filters.last() is some(made)
      and store.manifest.replaces([merge.smaller, merge.larger], made, committed)
      and committed.log == store.manifest.log
      and any building.merge(first, second, _, into, name) returned header {
        store.is_opened(merge.smaller, first)
          and store.is_opened(merge.larger, second)
          and store.is_at(made, into, name, header)
      }
  }

  Merge { smaller, larger } = merge
  var next = copy @manifest
  id = next.take_id()
  header =
    building.merge(@sealed(smaller), @sealed(larger), next.settings.load, @folder, filter_name(id))
  next.remove(smaller)
  next.remove(larger)
  made = FilterFile { id, season: larger.season, header }
  next.filters.push(made)
  proof merge_plan.stays_within_limit(@manifest, merge, made, next)
  @commit(next)
}

fn Store.resize_filter(edit self, index: Size) {
  require index < @manifest.filters.size

  // Just the filter that was read makes way, for the one that was built from it, in its season.
  spec used = (old self).manifest.filters[index]
  claim before Store.commit(store, committed) {
    committed.filters.get(index) is some(made)
      and store.manifest.replaces([used], made, committed)
      and committed.log == store.manifest.log
      and made.season == used.season
      and any building.resize(source, _, into, name) returned header {
        store.is_opened(used, source) and store.is_at(made, into, name, header)
      }
  }

  var next = copy @manifest
  id = next.take_id()
  file = @manifest.filters[index]
  header = building.resize(@sealed(file), next.settings.load, @folder, filter_name(id))
  next.filters[index] = FilterFile { ..file, id, header }
  @commit(next)
}

spec fn Store.is_opened(self, file: FilterFile, filter: SealedFilter) -> Bool {
  filter.is_file(@folder, file.name(), file.header)
}

spec fn Store.is_at(self, file: FilterFile, folder: io.Folder, name: Str, header: Header) -> Bool {
  identical(folder, @folder) and file.name() == name and file.header == header
}

fn Store.sealed(self, file: FilterFile) -> SealedFilter {
  sealed_filter.open(@folder, file.name(), file.header)
}

// A leftover that can't be removed may have a name that the next id would need, so that's skipped.
fn Store.commit(edit self, take next: Manifest, may_use_spare: Bool = false) {
  proved require @manifest.may_become(next)
  proved require if may_use_spare { next == @manifest }
  claim @manifest == Manifest { ..old next, next_id: @manifest.next_id }
    or (fails and @manifest == old @manifest)
  claim if succeeds { save_manifest returned _ }

  var stuck = @replace_manifest(next, may_use_spare)
  while @manifest.next_names().any(name => stuck.has(name)) {
    stuck = @replace_manifest(Manifest { ..@manifest, next_id: @manifest.next_id + 1 }, false)
  }
}

// Returns the names of the leftovers that it couldn't remove, and why.
fn Store.replace_manifest(
  edit self,
  take next: Manifest,
  may_use_spare: Bool,
) -> Map<Text, io.Error> {
  proved require @manifest.may_become(next)
  claim @manifest == old next or (fails and @manifest == old @manifest)
  claim if succeeds { save_manifest returned _ }

  // A change that has been saved doesn't fail for a file that can't be removed.
  claim if save_manifest returned _ and io.Folder.list_names never failed { succeeds }

  // The room that's set aside never goes to a change that adds a file or a pair.
  proved require if may_use_spare {
    next.next_id == @manifest.next_id and next.logged_count() <= @manifest.logged_count()
  }

  claim before spare.give_up(_, _) { may_use_spare }

  // What it replaces is the manifest that the change was worked out from, in the locked folder.
  claim before save_manifest(into, saved) {
    identical(into, old @folder)
      and saved == old next
      and last load_manifest(from) returned found
      and identical(from, into)
      and found == old @manifest
  }

  // Spare files apart, only leftovers are removed, and not until the new manifest is safely on
  // the disk.
  claim before io.Folder.remove(_, name, _) {
    if not spare.names.has(name) {
      (old next).is_leftover(name)
        and io.Folder.save(durable: true) returned _
        and last save_manifest(_, saved) returned _
        and saved == old next
    }
  }

  @refuse_if_replaced()
  save_manifest(@folder, next) catch e {
    if e.reason is not :full or not may_use_spare { fail e }
    spare.give_up(@folder, next.encode().size)
    save_manifest(@folder, next)
  }

  @manifest = next
  var stuck = Map<Text, io.Error>()
  for name in @folder.list_names() {
    if not @manifest.is_leftover(name) { continue }

    // If a power cut brings a leftover back, the next commit removes it.
    @folder.remove(name, durable: false) catch e { stuck[name] = e }
  }

  stuck
}

// The lock keeps out other commands, but not someone who moves the store or restores it from a
// copy. So a change asks this before it writes anything, and again before it commits.
fn Store.refuse_if_replaced(self) {
  there = io.stat(@path) else fail Refusal.no_store
  is_in_place = @folder.stat() is some(locked) and locked.is_same_file(there)
  if not is_in_place or load_manifest(@folder) != @manifest { fail Refusal.store_replaced }
}
