// Follows one store for as long as a `serve` runs. Between calls it holds no lock and has no log or
// filter open, so it holds up no other command, and what `expire` deletes is given back at once.
import tasks
import time { Date }
import ./days
import ./fingerprints { Hash }
import ./hash_log { Replayed }
import ./refusals { Refusal }
import ./seasons { Season }
import ./sightings { Sighting }
import ./snapshot
import ./store
import ./store_folder { load_manifest, open_to_read }
import ./tolerance { Tolerance }

// Writers that wait for the lock only try it now and then. So a follower that always has more to
// record leaves it free for a tenth as long as it held it, or until they've all had time to try.
const longest_rest = 100ms

pub type Follower {
  path: Path,
  pub readonly today: Date?,  // if it's none, each call goes by the clock
  pub readonly seen: Sighting,
  log: Replayed = Replayed {},
  rests_until: MonotonicTime = MonotonicTime.distant_past(),
}
  claim every method {
    @today == old @today and @seen.manifest.key == old @seen.manifest.key
  }

// The first `count` hashes are safely on the disk, in this season.
pub data Receipt { count: Size, season: Season }

pub fn Follower.new(path: Path, today: Date?) -> Follower {
  folder = open_to_read(path)
  manifest = load_manifest(folder)
  Follower { path, today, seen: Sighting { folder, manifest } }
}

// Says for each hash whether `check` would hide it now.
pub fn Follower.has_each(edit self, hashes: [Hash], edit tolerance: Tolerance) -> List<Bool> {
  claim never uses files except [files.read]

  // The answer is from a snapshot of this store that was taken during the call, as of today.
  claim before snapshot.as_of(folder, day, _, _) {
    identical(folder, old @seen.folder) and days.means(old @today, day)
  }

  claim before snapshot.Snapshot.has_each(asked, about, _) {
    about == hashes
      and asked.manifest.key == old @seen.manifest.key
      and any snapshot.as_of(_, _, _, _) returned view { identical(view, asked) }
  }

  claim if succeeds { snapshot.Snapshot.has_each returned (result) }

  @look_again()
  today = days.to_read(@today)
  var view = snapshot.as_of(@seen.folder, today, edit tolerance, replace(edit @log, Replayed {}))
  if not view.manifest.can_follow(@seen.manifest) { fail Refusal.store_replaced }
  @seen.manifest = view.manifest
  found = view.has_each(hashes, edit tolerance)
  @log = view.into_log()
  found
}

// Takes one turn at the store, and records the hashes up to the first that sets off a seal. So
// whatever it commits has all that it took, and `receipt` says how many that is even if it fails.
pub fn Follower.record(edit self, hashes: [Hash], edit receipt: Receipt?) {
  proved require receipt is none

  // It doesn't wait for input, or for a reader, while it has the lock.
  claim never uses Stdin
  claim never uses Stdout

  // The receipt's hashes were given to this store in today's season, and on success are committed.
  claim before store.Recording.finish(_) { store.Recording.add never failed }
  claim store.Recording.add.calls.size <= hashes.size
  claim before store.Recording.add(_, hash) {
    hashes.get(store.Recording.add.calls.size) == hash and store.Recording.finish never called
  }

  claim if receipt is some(given) { given.count == store.Recording.add.calls.size }
  claim if succeeds {
    receipt is some(given)
      and any store.Recording.finish(finished) returned _ { finished.season == given.season }
  }

  claim before store.Store.start_recording(opened, season, _) {
    opened.manifest.key == old @seen.manifest.key and days.means_season(old @today, season)
  }

  rest = @rests_until - Clock.monotonic()
  if rest > 0s { _ = tasks.sleep(rest) }

  @look_again()
  opened = store.open(@path, @seen)
  began = Clock.monotonic()
  season = seasons.of(days.to_record(@today))  // The wait may have outlasted a season.
  var recording = opened.start_recording(season, replace(edit @log, Replayed {})), count = 0
  at_start = recording.store.manifest
  {
    while count < hashes.size and recording.store.manifest.next_id == at_start.next_id {
      invariant count == store.Recording.add.calls.size and recording.season == season

      count += 1
      recording.add(hashes[count - 1])
    }

    recording.finish()
  } catch failure {
    if recording.store.manifest != at_start { receipt = Receipt { count, season } }
    @seen.manifest = recording.store.manifest
    fail failure
  }

  receipt = Receipt { count, season }
  @seen.manifest = recording.store.manifest
  @log = recording.into_log()
  ended = Clock.monotonic()
  @rests_until = ended + min((ended - began) / 10, longest_rest)
}

// This comes first, so that another store's log is never taken for more of this one's.
fn Follower.look_again(edit self) {
  folder = open_to_read(@path)
  manifest = load_manifest(folder)
  @seen.refuse_other(folder, manifest)
  @seen.manifest = manifest
}
