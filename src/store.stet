// A store that's open for changing. Every change has the same three steps: write new data durably,
// replace the manifest, and remove the files that it no longer lists. So a crash leaves the old
// state or the new one, and there's nothing to recover.
//
// Don't use a Store again after a change has failed, as either manifest may be on the disk.
part recording

import file_changes
import file_trees
import io
import time { Date }
import ./building
import ./damage { Damaged }
import ./filter_writer { Header }
import ./fingerprints { Hash }
import ./hash_log { Extent }
import ./layouts { Load }
import ./manifests { FilterFile, LogFile, Manifest, Settings }
import ./merge_plan { Merge, Sizes }
import ./open_filter { OpenFilter }
import ./pairs { HashKey }
import ./rates
import ./sealed_filter { SealedFilter }
import ./seasons { Season }

pub table Refusal  | message: Literal {
  no_store         | "that folder has no store in it"
  not_empty        | "a new store needs an empty folder"
  limit_too_strict | "no fingerprints are long enough for that many pairs at that rate"
  season_deleted   | "a season that hadn't expired by that day has been deleted; is the date right?"
  store_replaced   | "another store has taken that folder since the check began"
}

pub type Store { folder: Path, pub readonly manifest: Manifest, _lock: io.Lock }

pub fn create(folder: Path, settings: Settings) {
  if rates.affordable_width(settings.expected_pairs, 0, rates.one_in(settings.one_in)) is none {
    fail Refusal.limit_too_strict
  }

  io.make_folders(folder)
  _lock = io.lock("{folder}/")
  if io.list_names(folder).any(name => not file_trees.is_unfinished(name)) {
    fail Refusal.not_empty
  }

  var key: HashKey = [0; 16]
  key.copy_from(Random.bytes(key.size))
  save_manifest(folder, Manifest { settings, key })
}

// Waits until no other command is changing the store.
pub fn open(folder: Path) -> Store {
  lock = io.lock("{folder}/") catch io.Error { reason: :missing, .. } { fail Refusal.no_store }
  manifest = load_manifest(folder)
  var store = Store { folder, manifest, _lock: lock }

  // What a killed command left may take up the room that this one needs.
  _ = file_changes.remove_temps(folder)
  if io.list_names(folder).any(name => manifest.is_leftover(name)) { store.commit(manifest) }
  store
}

pub fn path_of(folder: Path, name: Str) -> Path { "{folder}/{name}" }

pub fn load_manifest(folder: Path) -> Manifest {
  path: Path = "{folder}/manifest"
  saved = io.read(path) catch io.Error { reason: :missing, .. } { fail Refusal.no_store }
  manifests.decode(saved) else fail Damaged { file: path.display() }
}

fn save_manifest(folder: Path, manifest: Manifest) {
  io.save("{folder}/manifest", manifest.encode())
}

// Seals the log, and merges each season into as few filters as the limit allows.
pub fn Store.compact(edit self) {
  @seal_log()
  @merge_all(:any_sizes)
}

// Rewrites each sealed filter at a new load, which later filters get too. They're committed one at
// a time, so that the disk needs room for only one copy.
pub fn Store.resize(edit self, load: Load) {
  @commit(Manifest { ..@manifest, settings: Settings { ..@manifest.settings, load } })
  for index in 0..@manifest.filters.size { @resize_filter(index) }
}

pub fn Store.delete_expired(edit self, today: Date) { @commit(@manifest.without_expired(today)) }

// Whether `filter` is what the listed log was found to hold.
spec fn Store.has_replayed(self, filter: OpenFilter) -> Bool {
  if @manifest.log is some(log) {
    any hash_log.replay(path, extent) returned replayed {
      path == @path(log.name()) and extent == log.extent and identical(replayed, filter)
    }
  } else {
    filter.is_empty()
  }
}

fn Store.open_filter(self) -> OpenFilter {
  log = @manifest.log else return OpenFilter.new()
  hash_log.replay(@path(log.name()), log.extent)
}

// It commits even if no hash is new, as the last command may have died before its commit was
// durable.
fn Store.append(edit self, hashes: [Hash], season: Season) {
  proved require @manifest.can_log(season)

  // The hashes go on the end of their season's log, and the manifest then counts them.
  claim if succeeds { Store.commit returned _ }
  claim before Store.commit(store, committed) {
    committed.filters == store.manifest.filters
      and if hashes.is_empty() {
        committed.log == store.manifest.log
      } else {
        committed.log is some(log)
          and log.season == season
          and any hash_log.append(path, from, added) returned to {
            path == store.path(log.name())
              and from == (store.manifest.log?.extent else Extent {})
              and added == hashes
              and to == log.extent
          }
      }
  }

  var next = copy @manifest
  if not hashes.is_empty() {
    var log = @manifest.log else LogFile { id: next.take_id(), season }
    log.extent = hash_log.append(@path(log.name()), log.extent, hashes)
    next.log = log
  }

  @commit(next)
}

fn Store.seal_log(edit self) {
  // What's sealed is just what the log held, in the log's own season.
  claim before Store.seal(store, filter, season) {
    store.manifest.log?.season == season and store.has_replayed(filter)
  }

  if @manifest.log is some(log) { @seal(@open_filter(), log.season) }
}

// The sealed filter takes the log's place, so `filter` has to hold all that the log does.
fn Store.seal(edit self, filter: OpenFilter, season: Season) {
  proved require @manifest.can_log(season)
  claim if succeeds {
    @manifest.log is none
      and any Store.replace_log(_, sealed, of) returned _ {
        identical(sealed, filter) and of == season
      }
  }

  claim @manifest.can_log(season)

  @replace_log(filter, season)
  @merge_all(:similar)
}

fn Store.replace_log(edit self, filter: OpenFilter, season: Season) {
  proved require @manifest.can_log(season)
  claim @manifest.can_log(season)

  // Every filter stays listed, beside the one that was built from `filter`.
  claim if succeeds { Store.commit returned _ and @manifest.log is none }
  claim before Store.commit(store, committed) {
    committed.filters.last() is some(made)
      and store.manifest.replaces([], made, committed)
      and made.season == season
      and any building.seal(source, width, _, path) returned header {
        identical(source, filter)
          and width == store.manifest.width_to_seal(filter.count)
          and store.is_at(made, path, header)
      }
  }

  var next = copy @manifest
  id = next.take_id()
  width = next.width_to_seal(filter.count)
  header = building.seal(filter, width, next.settings.load, @filter_path(id))
  next.filters.push(FilterFile { id, season, header })
  next.log = none
  @commit(next)
}

fn Store.merge_all(edit self, sizes: Sizes) {
  claim @manifest.log == old @manifest.log

  while merge_plan.next(@manifest, sizes) is some(merge) { @merge(merge) }
}

fn Store.merge(edit self, merge: Merge) {
  proved require merge_plan.is_allowed(@manifest, merge)
  claim @manifest.log == old @manifest.log

  // No pair changes its season, and what's committed is within the limit.
  claim before Store.commit(_, committed) {
    committed.filters.last() is some(merged)
      and merged.season == merge.smaller.season
      and merged.season == merge.larger.season
      and committed.rate() <= (old self).manifest.limit()
  }

  // Just the two filters that were read make way, for the one that was built from them.
  claim before Store.commit(store, committed) {
    committed.filters.last() is some(made)
      and store.manifest.replaces([merge.smaller, merge.larger], made, committed)
      and committed.log == store.manifest.log
      and any building.merge(first, second, _, path) returned header {
        store.is_opened(merge.smaller, first)
          and store.is_opened(merge.larger, second)
          and store.is_at(made, path, header)
      }
  }

  Merge { smaller, larger } = merge
  var next = copy @manifest
  id = next.take_id()
  header = building.merge(@sealed(smaller), @sealed(larger), next.settings.load, @filter_path(id))
  next.remove(smaller)
  next.remove(larger)
  made = FilterFile { id, season: larger.season, header }
  next.filters.push(made)
  proof merge_plan.stays_within_limit(@manifest, merge, made, next)
  @commit(next)
}

fn Store.resize_filter(edit self, index: Size) {
  require index < @manifest.filters.size

  // Just the filter that was read makes way, for the one that was built from it, in its season.
  spec used = (old self).manifest.filters[index]
  claim before Store.commit(store, committed) {
    committed.filters.get(index) is some(made)
      and store.manifest.replaces([used], made, committed)
      and committed.log == store.manifest.log
      and made.season == used.season
      and any building.resize(source, _, path) returned header {
        store.is_opened(used, source) and store.is_at(made, path, header)
      }
  }

  var next = copy @manifest
  id = next.take_id()
  file = @manifest.filters[index]
  header = building.resize(@sealed(file), next.settings.load, @filter_path(id))
  next.filters[index] = FilterFile { ..file, id, header }
  @commit(next)
}

spec fn Store.is_opened(self, file: FilterFile, filter: SealedFilter) -> Bool {
  filter.is_file(@path(file.name()), file.header)
}

spec fn Store.is_at(self, file: FilterFile, path: Path, header: Header) -> Bool {
  @path(file.name()) == path and file.header == header
}

fn Store.sealed(self, file: FilterFile) -> SealedFilter {
  sealed_filter.open(@filter_path(file.id), file.header)
}

fn Store.commit(edit self, take next: Manifest) {
  proved require @manifest.may_become(next)
  claim @manifest == old next or (fails and @manifest == old @manifest)
  claim if succeeds { save_manifest(@folder, old next) returned _ }

  // No file is removed until the new manifest is safely on the disk.
  claim before io.remove(_, _) { io.save(durable: true) returned _ }
  claim before io.remove(_, _) {
    last save_manifest(_, saved) returned _ and saved == old next
  }

  save_manifest(@folder, next)
  @manifest = next
  for name in io.list_names(@folder) {
    // If a power cut brings a leftover back, the next commit removes it.
    if @manifest.is_leftover(name) { io.remove(@path(name), durable: false) }
  }
}

fn Store.path(self, name: Str) -> Path { path_of(@folder, name) }

fn Store.filter_path(self, id: Size) -> Path { @path(manifests.filter_name(id)) }
