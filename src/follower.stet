// Follows one store for as long as a `serve` runs. Between calls it holds no lock and has no log or
// filter open, so it holds up no other command, and what `expire` deletes is given back at once.
import time { Date }
import ./days
import ./fingerprints { Hash }
import ./hash_log { Replayed }
import ./pacing { Pace }
import ./refusals { Refusal }
import ./seasons
import ./sightings { Sighting }
import ./snapshot
import ./store { Receipt, Recording }
import ./store_folder { load_manifest, open_to_read }
import ./tolerance { Tolerance }

pub type Follower {
  path: Path,
  pub readonly today: Date?,  // if it's none, each call goes by the clock
  pub readonly seen: Sighting,
  log: Replayed = Replayed {},
  pace: Pace = Pace.new(),
}
  claim every method except [take_note] {
    @today == old @today and @seen.manifest.key == old @seen.manifest.key
  }

pub fn Follower.new(path: Path, today: Date?) -> Follower {
  folder = open_to_read(path)
  manifest = load_manifest(folder)
  Follower { path, today, seen: Sighting { folder, manifest } }
}

// Says for each hash whether `check` would hide it now.
pub fn Follower.has_each(edit self, hashes: [Hash], edit tolerance: Tolerance) -> List<Bool> {
  claim never uses files except [files.read]

  // The answer is from a snapshot of this store that was taken during the call, as of today.
  claim before snapshot.as_of(folder, day, _, _) {
    identical(folder, old @seen.folder) and days.means(old @today, day)
  }

  claim before snapshot.Snapshot.has_each(asked, about, _) {
    about == hashes
      and asked.manifest.key == old @seen.manifest.key
      and any snapshot.as_of(_, _, _, _) returned view { identical(view, asked) }
  }

  claim if succeeds { snapshot.Snapshot.has_each returned (result) }

  @look_again()
  today = days.to_read(@today)
  var view = snapshot.as_of(@seen.folder, today, edit tolerance, replace(edit @log, Replayed {}))
  if not view.manifest.can_follow(@seen.manifest) { fail Refusal.store_replaced }
  @seen.manifest = view.manifest
  found = view.has_each(hashes, edit tolerance)
  @log = view.into_log()
  found
}

// Takes one turn at the store, and records the hashes up to the first that sets off a seal. So
// whatever it commits has all that it took, and `receipt` says how many that is even if it fails.
pub fn Follower.record(edit self, hashes: [Hash], edit receipt: Receipt?) {
  proved require receipt is none

  // It doesn't wait for input, or for a reader, while it has the lock.
  claim never uses Stdin
  claim never uses Stdout

  // The receipt's hashes were given to this store in today's season, and on success are committed.
  claim before Recording.finish(_) { Recording.add never failed }
  claim Recording.add.calls.size <= hashes.size
  claim before Recording.add(_, hash) {
    hashes.get(Recording.add.calls.size) == hash and Recording.finish never called
  }

  claim if receipt is some(given) { given.count == Recording.add.calls.size }
  claim if succeeds {
    receipt is some(given)
      and any Recording.finish(finished) returned _ { finished.season == given.season }
  }

  claim before store.Store.start_recording(opened, season, _) {
    opened.manifest.key == old @seen.manifest.key and days.means_season(old @today, season)
  }

  @pace.rest()
  @look_again()
  opened = store.open(@path, @seen)
  began = Clock.monotonic()
  season = seasons.of(days.to_record(@today))  // The wait may have outlasted a season.
  var recording = opened.start_recording(season, replace(edit @log, Replayed {}))
  record_until_sealed(edit recording, hashes) catch failure {
    @take_note(recording, edit receipt)
    fail failure
  }

  @take_note(recording, edit receipt)
  @log = recording.into_log()
  @pace.end_turn(began)
}

// A seal commits, and so gives a receipt. The turn ends there, so that those passes are answered
// and other writers get a turn before the next seal and its merges.
fn record_until_sealed(edit recording: Recording, hashes: [Hash]) {
  proved require recording.count == 0 and recording.receipt is none
  claim recording.store.manifest.key == old recording.store.manifest.key
  claim if recording.receipt is some(given) { given.count == Recording.add.calls.size }
  claim if succeeds {
    recording.receipt is some(given)
      and any Recording.finish(finished) returned _ { finished.season == given.season }
  }

  while recording.count < hashes.size and recording.receipt is none {
    invariant recording.count == Recording.add.calls.size
    invariant recording.store.manifest.key == old recording.store.manifest.key

    // No hash is added after a receipt, so it's never out of date.
    invariant if recording.receipt is some(given) { given.count == recording.count }

    recording.add(hashes[recording.count])
  }

  recording.finish()
}

// Notes what a turn has committed, whether it succeeded or not.
fn Follower.take_note(edit self, recording: Recording, edit receipt: Receipt?) {
  receipt = recording.receipt
  @seen.manifest = recording.store.manifest
}

// This comes first, so that another store's log is never taken for more of this one's.
fn Follower.look_again(edit self) {
  folder = open_to_read(@path)
  manifest = load_manifest(folder)
  @seen.refuse_other(folder, manifest)
  @seen.manifest = manifest
}
