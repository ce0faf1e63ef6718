// What each command reads and prints.
import io
import time { Date }
import ./batches { Batch }
import ./fingerprints { Hash }
import ./layouts { Load }
import ./manifests { Manifest }
import ./pair_reader { BadLine, PairReader }
import ./pairs { HashKey }
import ./refusals { Refusal }
import ./seasons
import ./snapshot { Snapshot }
import ./status
import ./store
import ./store_folder { load_manifest, open_to_read }
import ./tolerance { Tolerance }
import ./warnings { warn_if_expired, warn_if_outgrown }

// Candidates are answered this many at a time, which bounds the memory that a check needs.
const usual_batch_size = 1 << 20

pub fn record(folder: Path, input: Path?, today: Date) {
  // Nobody is told that pairs are recorded until the store has committed them.
  claim before say(_) {
    any store.Recording.finish(finished) returned _ { finished.season == seasons.of(today) }
  }

  // By then the store has been given every pair of the input, hashed with its own key.
  claim before store.Recording.finish(finished) {
    last PairReader.next returned none
      and every PairReader.next(reader) returned _ { reader.key == finished.store.manifest.key }
  }

  claim before store.Recording.finish(_) {
    after PairReader.next(_) returned some(pair) { store.Recording.add(hash: pair.hash) returned _ }
  }

  var recording = store.open(folder).start_recording(seasons.of(today))
  var reader = PairReader.new(input, recording.store.manifest.key)
  {
    while reader.next() is some(pair) {
      invariant reader.key == recording.store.manifest.key
      invariant every PairReader.next(earlier) returned _ { earlier.key == reader.key }

      recording.add(pair.hash)
    }

    recording.finish()
  } catch failure {
    // Any pairs that were committed before the failure stay recorded.
    if recording.receipt is some(receipt) {
      _ = warn_if_expired(recording.store.manifest, receipt.season)
    }

    fail failure
  }

  (manifest, count) = (recording.store.manifest, recording.count)
  drop(recording)  // Printing may block, and other commands needn't wait for that.
  if count > 0 { _ = warn_if_expired(manifest, seasons.of(today)) }
  say("recorded {count.with_noun("pair")}")
  _ = warn_if_outgrown(manifest)
  if reader.bad_line is some(line) { fail line }
}

pub fn check(
  folder: Path,
  input: Path?,
  today: Date,
  edit tolerance: Tolerance,
  batch_size: Size = usual_batch_size,
) {
  // Each line is looked up in this store, as of today, by its own pair's hash.
  claim before print_safe(asked, key, _, day, _) {
    asked == folder
      and day == today
      and every Batch.add(_, line, hash) returned _ {
        pairs.parse(line) is some(pair) and hash == pair.hash(key)
      }
  }

  claim never uses Stdout except [print_safe]

  // The batches are the whole of the input, in order, and each begins where the last one ended.
  claim before print_safe(_, _, batch, _, _) {
    answered = print_safe.calls.size * batch_size
    last PairReader.next(reader) returned found
      and answered <= reader.given.size
      and batch.lines == reader.given[answered..]
      and (found is none or batch.lines.size == batch_size)
  }

  claim if succeeds or fails BadLine(_) {
    last PairReader.next returned none
      and after PairReader.next(_) returned _ { print_safe returned _ }
  }

  key = load_manifest(open_to_read(folder)).key
  var reader = PairReader.new(input, key), batch = Batch.new()
  while reader.next() is some(pair) {
    invariant reader.given.size == print_safe.calls.size * batch_size + batch.lines.size
    invariant batch.lines == reader.given[reader.given.size - batch.lines.size..]

    batch.add(pair.line, pair.hash)
    if batch.hashes.size == batch_size {
      print_safe(folder, key, replace(edit batch, Batch.new()), today, edit tolerance)
    }
  }

  print_safe(folder, key, batch, today, edit tolerance)
  if reader.bad_line is some(line) { fail line }
}

pub fn compact(folder: Path) {
  var opened = store.open(folder)
  opened.compact()
  say("compacted to {filters_and_size(opened.manifest)}")
}

pub fn resize(folder: Path, load: Load) {
  var opened = store.open(folder)
  opened.resize(load)
  say("resized to {filters_and_size(opened.manifest)}")
}

pub fn expire(folder: Path, today: Date) {
  var opened = store.lock(folder)
  expired = opened.manifest.seasons().filter(season => opened.manifest.is_expired(season, today))
  undeleted = opened.delete_expired(today)
  for season in expired { say("deleted {seasons.name(season)}") }
  if undeleted is some(failure) { fail failure }
}

pub fn show_status(folder: Path, today: Date) {
  say(status.describe(load_manifest(open_to_read(folder)), today))
}

pub fn verify(folder: Path) {
  manifest = snapshot.verify(open_to_read(folder))
  count = manifest.sealed_count() + manifest.logged_count()
  say("verified {count.with_noun("fingerprint")}")
}

pub fn generate(skip: Size, count: Size) {
  io.with_stdout(write => for number in skip..skip + count { write(pairs.made_up(u64(number))) })
}

fn filters_and_size(manifest: Manifest) -> Text {
  size = manifest.filters.sum(filter => filter.header.file_size())
  "{size.with_noun("byte")} in {manifest.filters.size.with_noun("filter")}"
}

// The store is read only now, so pairs that were recorded while the batch was arriving count too.
fn print_safe(folder: Path, key: HashKey, batch: Batch, today: Date, edit tolerance: Tolerance) {
  // It prints just the lines whose hashes the store, as of today, says that it doesn't have.
  claim before Snapshot.has_each(asked, hashes, _) {
    hashes == batch.hashes
      and asked.manifest.key == key
      and any snapshot.as_of(from, day) returned view {
        day == today
          and identical(view, asked)
          and any open_to_read(path) returned opened { path == folder and identical(opened, from) }
      }
  }

  claim if succeeds {
    any Snapshot.has_each(_, _, _) returned seen {
      seen.size == batch.lines.size and io.printed() == batches.unseen(batch.lines, seen)
    }
  }

  claim before io.write_stdout(_) { Snapshot.has_each returned _ }

  var view = snapshot.as_of(open_to_read(folder), today, edit tolerance)
  if view.manifest.key != key { fail Refusal.store_replaced }
  io.write_stdout(batch.unseen_lines(view.has_each(batch.hashes, edit tolerance)))
}

fn say(line: Str) { io.write_stdout("{line}\n") }
