// A store as it was at one commit, for reading. It takes no lock, so it never waits for a merge:
// sealed filters and the committed part of a log don't change, and an open file outlasts its name.
import io
import time { Date }
import ./damage { Damaged }
import ./fingerprints { Hash }
import ./hash_log { Replayed }
import ./manifests { FilterFile, LogFile, Manifest }
import ./readout
import ./refusals { Refusal }
import ./sealed_filter { SealedFilter }
import ./seasons { Season }
import ./store_folder { load_manifest }
import ./tolerance { Tolerance }

pub type Snapshot { pub readonly manifest: Manifest, log: Replayed, sealed: List<SealedFilter> }

// Opens the seasons that haven't expired by `today`. Of the log, it reads just what `known` lacks.
pub fn as_of(
  folder: io.Folder,
  today: Date,
  edit tolerance: Tolerance,
  take known: Replayed = Replayed {},
) -> Snapshot {
  claim if succeeds { result.manifest.is_complete(today) }

  // It has just the files that the folder's manifest lists for those seasons.
  claim if succeeds {
    any load_manifest(from) returned (result.manifest) { identical(from, folder) }
  }

  claim if succeeds {
    are_opened(
      result.sealed,
      folder,
      result.manifest.filters.filter(file => not result.manifest.is_expired(file.season, today)),
    )
  }

  claim if succeeds {
    if result.manifest.log is some(log) and not result.manifest.is_expired(log.season, today) {
      any hash_log.replay(from, name, extent) returned replayed {
        identical(from, folder)
          and name == log.name()
          and extent == log.extent
          and identical(replayed, result.log)
      }
    } else {
      result.log.filter.is_empty()
    }
  }

  view = of_seasons(
    folder,
    edit tolerance,
    known,
    (manifest, season) => not manifest.is_expired(season, today),
  )
  if not view.manifest.is_complete(today) { fail Refusal.season_deleted }
  view
}

spec fn are_opened(filters: [SealedFilter], folder: io.Folder, files: [FilterFile]) -> Bool {
  opaque
  filters.size == files.size
    and every index, file in files { filters[index].is_file(folder, file.name(), file.header) }
}

// Reads every file of every season, and fails if one is damaged. Returns the manifest that it used.
pub fn verify(folder: io.Folder) -> Manifest {
  claim if succeeds {
    every file in result.filters {
      any readout.verify(filter) returned _ { filter.is_file(folder, file.name(), file.header) }
    }
  }

  claim if succeeds and result.log is some(log) {
    any hash_log.replay(from, name, extent) returned _ {
      identical(from, folder) and name == log.name() and extent == log.extent
    }
  }

  var strict = Tolerance.new(keeps_going: false)
  whole = of_seasons(folder, edit strict, Replayed {}, (_, _) => true)
  prove are_opened(whole.sealed, folder, whole.manifest.filters)
  verify_each(take whole.sealed)
  whole.manifest
}

fn verify_each(take filters: List<SealedFilter>) {
  claim if succeeds {
    every filter in old filters { is_verified(filter) }
  }

  for filter in take filters { readout.verify(filter) }
}

spec fn is_verified(filter: SealedFilter) -> Bool {
  any readout.verify(read) returned _ { read.identity() == filter.identity() }
}

// A commit may unlist and remove a file once the manifest has been read. That's no damage, and it's
// the only reason to try again: beside a busy writer, the manifest has always changed.
fn of_seasons(
  folder: io.Folder,
  edit tolerance: Tolerance,
  take known: Replayed,
  is_wanted: fn(Manifest, Season) -> Bool,
) -> Snapshot {
  loop {
    manifest = load_manifest(folder)

    // The first try uses `known` up, so another reads the whole log. That's rare, while keeping it
    // would mean copying the open filter for every offer.
    log = replace(edit known, Replayed {})
    return open_files(folder, manifest, edit tolerance, log, season => is_wanted(manifest, season))
      else continue
  }
}

// Returns none if one of the files has since been unlisted. It still tries all the others, so that
// a lost filter is found even if a writer gets ahead of every try.
fn open_files(
  folder: io.Folder,
  manifest: Manifest,
  edit tolerance: Tolerance,
  take known: Replayed,
  is_wanted: fn(Season) -> Bool,
) -> Snapshot? {
  log: Replayed? = if manifest.log is some(file) and is_wanted(file.season) {
    replay_log(folder, file, known)
  } else {
    Replayed {}
  }

  files = manifest.filters.filter(file => is_wanted(file.season))
  sealed = open_each_sealed(folder, files, edit tolerance)
  Snapshot { manifest, log: try log, sealed: try sealed }
}

// Returns none if the log has been unlisted.
fn replay_log(folder: io.Folder, file: LogFile, take known: Replayed) -> Replayed? {
  hash_log.replay(folder, file.name(), file.extent, known) catch io.Error(e) {
    if e.reason is :missing and load_manifest(folder).log?.id != file.id { return none }
    fail e
  }
}

// Tries every filter, and returns none if any has been unlisted.
fn open_each_sealed(
  folder: io.Folder,
  files: [FilterFile],
  edit tolerance: Tolerance,
) -> List<SealedFilter>? {
  claim if succeeds and result is some(filters) { are_opened(filters, folder, files) }

  opened = files.filter_map(file => open_sealed(folder, file, edit tolerance))
  if opened.size == files.size { opened } else { none }
}

// Returns none if the filter has been unlisted.
fn open_sealed(folder: io.Folder, file: FilterFile, edit tolerance: Tolerance) -> SealedFilter? {
  claim if succeeds and result is some(filter) { filter.is_file(folder, file.name(), file.header) }

  // It goes past a file only with a warning, and warns only of one that failed to open.
  claim if succeeds and result is not none and SealedFilter.open_file failed {
    tolerance.keeps_going and tolerance.has_warned()
  }

  claim if SealedFilter.open_file never failed { identical(tolerance, old tolerance) }

  // A file that's gone is lost only if the manifest, read after that was found, still lists it.
  claim before Tolerance.excuse(_, _, _) {
    after SealedFilter.open_file(_, _) failed io.Error { reason: :missing, .. } {
      any load_manifest(from) returned now { identical(from, folder) and now.filters.has(file) }
    }
  }

  // While the manifest can be read and lists it, no damage to it stops a command that keeps going.
  claim if tolerance.keeps_going
      and load_manifest never failed
      and every load_manifest(_) returned now { now.filters.has(file) } {
    not fails Damaged(_) and not fails io.Error { reason: :missing | :other, .. }
  }

  // It sends the reader back to try again only if the file has been unlisted.
  claim if succeeds and result is none {
    any load_manifest(_) returned now { not now.filters.has(file) }
  }

  var filter = sealed_filter.unopened(folder, file.name(), file.header)
  filter.open_file(folder) catch failure {
    if failure is io.Error { reason: :missing, .. }
        and not load_manifest(folder).filters.has(file) {
      return none
    }

    tolerance.excuse(file.name(), () => fail failure)
  }

  filter
}

// Closes the files, and leaves what the next snapshot can go on from.
pub fn Snapshot.into_log(take self) -> Replayed { take @log }

// Says for each hash whether it may have been recorded. Each filter is asked in the order of the
// hashes, so that its file is read from front to back.
pub fn Snapshot.has_each(edit self, hashes: [Hash], edit tolerance: Tolerance) -> List<Bool> {
  // A hash passes only if the log doesn't hold it, and each filter was asked and said no.
  claim if succeeds {
    result.size == hashes.size and every index, hash in hashes {
      (old self).is_answer(hash, result[index], (old self).sealed.size)
    }
  }

  // A lookup that fails is gone past only if that was asked for, and then with a warning.
  claim if succeeds and SealedFilter.has failed { tolerance.keeps_going and tolerance.has_warned() }
  claim if SealedFilter.has never failed { identical(tolerance, old tolerance) }

  // Neither damage nor a bad sector then keeps it from answering.
  claim if tolerance.keeps_going {
    not fails Damaged(_) and not fails io.Error { reason: :other, .. }
  }

  var in_order = List.filled_by(hashes.size, index => (hashes[index], index))
  in_order.sort_by_int(entry => entry.0)

  // A hash that one filter couldn't answer for is still put to the rest, which may be damaged too.
  var found = hashes.map(hash => @log.filter.has(hash)), unknown = List.filled(hashes.size, false)
  for asked in 0..@sealed.size {
    // These have the answer of the log and the filters that have been asked so far.
    invariant every index, hash in hashes {
      (old self).is_answer(hash, found[index] or unknown[index], asked)
    }

    edit filter = @sealed[asked]
    for done, (hash, index) in in_order {
      invariant every at, each in hashes {
        (old self).is_answer(each, found[at] or unknown[at], asked)
      }

      invariant every entry in in_order[..done] {
        found[entry.1] or unknown[entry.1] or has_denied((old self).sealed[asked], entry.0)
      }

      if found[index] { continue }
      found[index] = filter.has(hash) catch failure {
        tolerance.excuse(filter.name, () => fail failure)
        unknown[index] = true
        false
      }
    }
  }

  List.filled_by(hashes.size, index => found[index] or unknown[index])
}

// Whether the log and the first `asked` filters have given this answer about the hash.
spec fn Snapshot.is_answer(self, hash: Hash, is_found: Bool, asked: Int) -> Bool {
  if is_found {
    @log.filter.holds(hash)
      or SealedFilter.has(hash: hash) returned true
      or SealedFilter.has(hash: hash) failed
  } else {
    not @log.filter.holds(hash)
      and every at, filter in @sealed { at >= asked or has_denied(filter, hash) }
  }
}

spec fn has_denied(filter: SealedFilter, hash: Hash) -> Bool {
  any SealedFilter.has(answerer, about) returned false {
    answerer.identity() == filter.identity() and about == hash
  }
}
