import file_details
import system { FakeDisk, OpenFile }
import ./damage { Damaged }
import ./samples { filter_file, manifest_of }
import ./small_store { files_in, hashes_of, record_numbers, saved_manifest, small, spring, winter }
import ./snapshot
import ./store_folder { open_to_read }
import ./tolerance { Tolerance }

with Fs, Disk, FileInfo, FileControl = FakeDisk.new()

fn found(numbers: [Int], today: Date = winter) -> List<Bool> {
  var strict = Tolerance.new(keeps_going: false)
  var view = snapshot.as_of(open_to_read("db"), today, edit strict)
  view.has_each(hashes_of(numbers), edit strict)
}

test "hashes go to the log, until there are enough to seal" {
  create("db", small)
  record_numbers([3, 1, 3])
  record_numbers([1, 2])
  expect io.list_names("db") == spare.names + ["1.log", "manifest"]
  expect found([4, 3, 2, 1]) == [false, true, true, true]

  record_numbers([4, 5])
  expect io.list_names("db") == spare.names + ["2.filter", "3.log", "manifest"]
  expect found([6, 5, 4, 3, 2, 1]) == [false, true, true, true, true, true]
}

test "a new season seals the last one's log" {
  create("db", small)
  record_numbers([1])
  record_numbers([2], spring)
  expect io.list_names("db") == spare.names + ["2.filter", "3.log", "manifest"]
  expect found([1, 2]) == [true, true]
  expect found([1, 2], spring) == [false, true]
}

test "what a crash left is cleared away, and nothing else" {
  create("db", small)
  for name in ["1.log", "1.filter", "01.log", "7.filter", "notes.txt"] {
    io.save("db/{name}", "left here")
  }

  record_numbers([1])
  expect io.list_names("db")
    == spare.names + ["01.log", "1.log", "7.filter", "manifest", "notes.txt"]
  expect found([1]) == [true]
}

test "a store is never made over another, nor with a limit that it can't keep" {
  expect open("db") fails Refusal.no_store
  expect create("db", Settings { ..small, one_in: 1 << 60 }) fails Refusal.limit_too_strict
  create("db", small)
  expect create("db", small) fails Refusal.not_empty
}

fn filter_counts() -> List<Int> { saved_manifest().filters.map(filter => Int(filter.count())) }

test "full filters merge as they're sealed, and compacting merges the rest" {
  create("db", Settings { ..small, expected_pairs: 1000 })
  numbers = List.filled_by(31, number => Int(number))
  record_numbers(numbers)
  expect filter_counts() == [16, 8, 4]

  var store = open("db")
  store.compact()
  expect filter_counts() == [31] and io.list_names("db").size == spare.names.size + 2
  expect not found(numbers).has(false)
}

// This limit has room for 262,144 whole hashes.
test "compacting after every record doesn't use up the limit" {
  create("db", Settings { ..small, one_in: 1 << 44, expected_pairs: 8 })
  for number in 0..400 {
    record_numbers([number])
    var store = open("db")
    store.compact()
    expect store.manifest.rate() <= store.manifest.limit()
  }
}

test "a merge stores a pair once, however often it was recorded" {
  create("db", small)
  for _ in 0..3 { record_numbers([1, 2, 3, 4]) }
  expect filter_counts() == [4]
}

test "a resize rewrites every filter, and leaves each in its season" {
  create("db", Settings { ..small, expected_pairs: 1000 })
  record_numbers(List.filled_by(28, number => Int(number)))
  record_numbers([100, 101, 102, 103, 104], spring)
  before = saved_manifest()

  var store = open("db")
  store.resize(1)
  after = saved_manifest()
  expect filter_counts() == [16, 8, 4, 4] and after.log == before.log
  for index, file in after.filters {
    expect file.season == before.filters[index].season
    expect file.header.layout.divisor < before.filters[index].header.layout.divisor
  }

  expect found([0, 27, 100, 104], spring) == [false, false, true, true]
}

type Replacement = moved | removed | relinked | overwritten
type Change = log | seal | compact | resize | expire

// Puts these files where `db` leads, in place of the store in the folder `first`.
fn Replacement.put(self, files: [(Text, List<u8>)]) {
  match self {
    :moved => io.rename("first", "retired")
    :removed => io.remove_tree("first")
    :relinked => {
      io.make_folders("second")
      io.remove("db")
      file_details.make_symlink("second", "db")
    }
    :overwritten => {}
  }

  io.make_folders("first")
  for (name, bytes) in files { io.save("db/{name}", bytes) }
}

fn Change.make(self, take recording: Recording) {
  match self {
    :log => recording.finish()
    :seal => for hash in hashes_of([7, 8, 9]) { recording.add(hash) }
    :compact => recording.store.compact()
    :resize => recording.store.resize(50)
    :expire => _ = recording.store.delete_expired(spring)
  }
}

test "a change is refused, and touches nothing, once another store has taken its place" {
  io.make_folders("first")
  file_details.make_symlink("first", "db")
  create("db", small)
  record_numbers([1, 2])
  earlier = files_in("db")
  record_numbers([3, 4, 5])
  create("other", small)

  // Even an exact copy is another store if it's in another folder, which has a lock of its own.
  replacement = each(Replacement.all)
  var newcomers: List<List<(Text, List<u8>)>> = [files_in("other"), earlier]
  if replacement is not :overwritten { newcomers.push(files_in("db")) }

  var recording = open("db").start_recording(seasons.of(winter))
  recording.add(6)
  replacement.put(newcomers[each(0..newcomers.size)])
  before = files_in("db")
  expect each(Change.all).make(recording) fails Refusal.store_replaced
  expect files_in("db") == before
}

// A disk that says that it has written a filter's blocks, but has changed a bit of the last one.
// A manifest or a log in these tests is shorter than any block.
data LyingDisk {}

LyingDisk is Disk {
  fn write_at(self, file: OpenFile, at: Int, data: [u8]) -> Disk.write_at {
    var written = copy data
    if written.size >= 1000 { written[written.size - 100] ^= 1 }
    Disk.write_at(file, at, written)
  }

  forward open,
    open_like,
    open_to_change,
    open_above,
    save_target,
    draft,
    draft_in_turn,
    draft_like,
    create_to_replace,
    publish,
    copy_range,
    read_at,
    read_at_yielding,
    sync,
    sync_yielding,
    resize,
    reserve,
    truncate_and_reopen,
    size,
    stat_file,
    lock,
    is_locked,
    sync_parent,
    unlink,
    keep_open,
    free_space,
    close,
    real_path
}

type Rewrite = seal | merge | resize

test "a new filter that doesn't read back replaces nothing" {
  create("db", Settings { ..small, expected_pairs: 1000 })
  numbers = List.filled_by(13, number => Int(number))
  record_numbers(numbers)
  before = saved_manifest()
  expect filter_counts() == [8, 4] and before.logged_count() == 1

  var store = open("db")
  with Disk = LyingDisk {} {
    match each(Rewrite.all) {
      :seal => expect store.seal_log() fails Damaged { .. }
      :merge => expect store.merge_all(:any_sizes) fails Damaged { .. }
      :resize => expect store.resize(small.load) fails Damaged { .. }
    }
  }

  expect snapshot.verify(open_to_read("db")) == before
  expect not found(numbers).has(false)
}

test "a store sets aside at most 1 MB" {
  before = Fs.free_bytes
  create("db", small)
  expect before - Fs.free_bytes <= 1_000_000
}

fn expire_in_spring() {
  var store = lock("db")
  undeleted = store.delete_expired(spring)
  expect undeleted is none
}

test "with nothing set aside, expiring loses nothing, and needs only a manifest's room" {
  create("db", small)
  record_numbers([1])
  record_numbers([2], spring)
  for name in spare.names { io.remove("db/{name}") }
  before = files_in("db")
  Fs.free_bytes = 0
  expect expire_in_spring() fails io.Error { reason: :full, .. }
  expect files_in("db") == before

  Fs.free_bytes = io.read("db/manifest").size
  expire_in_spring()
  expect io.list_names("db") == [spare.names[0], "3.log", "manifest"]

  // The little that it could set aside is enough for the next time.
  Fs.free_bytes = 0
  expire_in_spring()
  expect found([2], spring) == [true]
}

test "expiring gives up, and loses no pair, if the disk stays full whatever is freed" {
  create("db", small)
  record_numbers([1])
  record_numbers([2], spring)
  Fs.fullness = :full
  expect expire_in_spring() fails io.Error { reason: :full, .. }
  expect found([1, 2]) == [true, true]
}

test "a change can't take the room that expiring had given up" {
  create("db", small)
  record_numbers([1])
  for name in spare.names { io.remove("db/{name}") }
  Fs.free_bytes = 10_000
  expect record_numbers([2], spring) fails io.Error { reason: :full, .. }

  Fs.free_bytes = 0
  expire_in_spring()
  expect io.list_names("db") == [spare.names[0], "manifest"]
}

test "what's set aside has room for the manifest of 15,000 filters" {
  var manifest = Manifest { ..manifest_of([]), settings: small }
  for _ in 0..15_000 {
    // These take more bytes when they're large.
    var file = filter_file(manifest.take_id(), 250_000, 62, seasons.of(spring))
    file.header.salt = u32.max_value()
    file.header.tally.digest = u64.max_value()
    manifest.filters.push(file)
  }

  manifest.log = LogFile { id: manifest.take_id(), season: seasons.of(winter) }
  create("db", small)
  io.save("db/manifest", manifest.encode())
  Fs.free_bytes = 0
  expire_in_spring()
  expect saved_manifest().seasons() == [seasons.of(spring)]
}

// Winter has a filter and a log, which make a merge once the log is sealed.
fn leave_a_merge_in_winter() {
  create("db", Settings { ..small, expected_pairs: 1000 })
  record_numbers([1, 2, 3, 4, 5, 6, 7])
}

// The steps are shorter than a manifest, so each file that's saved gets to be the one that fails.
test "a season's first pair needs no room for the last one's merge" {
  leave_a_merge_in_winter()
  filter_size = io.read("db/1.filter").size
  Fs.free_bytes = filter_size + 300 + 40 * each(0..filter_size / 30)
  record_numbers([8], spring)
  expect found([1, 2, 3, 4, 5, 6, 7, 8]) == List.filled(8, true)

  manifest = snapshot.verify(open_to_read("db"))
  expect not io.list_names("db").any(name => manifest.is_leftover(name))
  expect spare.names.all(name => io.exists("db/{name}"))
}

test "wherever a merge ran out of room, the next season has that room back" {
  leave_a_merge_in_winter()
  filter_size = io.read("db/1.filter").size
  Fs.free_bytes = filter_size + 300 + 40 * each(0..filter_size / 30)
  record_numbers([8]) catch io.Error { reason: :full, .. } {}
  record_numbers([9], spring)
  expect found([1, 8, 9]) == [true, true, true]
  expect spare.names.all(name => io.exists("db/{name}"))
}

test "a season's first pair is safe, whichever step of the last one's merge fails" {
  leave_a_merge_in_winter()
  store = open("db")
  Fs.failing_changes = [each(0..40)]
  outcome: Manifest? = {
    var recording = store.start_recording(seasons.of(spring))
    recording.add(8 << 50)
    recording.finish()
    recording.store.manifest
  } catch io.Error(_) {
    none
  }

  Fs.failing_changes = []
  Disk.restart(each(0..4))
  manifest = snapshot.verify(open_to_read("db"))
  expect not found([1, 2, 3, 4, 5, 6, 7]).has(false)
  if outcome is some(committed) { expect manifest == committed and found([8]) == [true] }
}

test "seasons that take turns have their filters merged" {
  create("db", Settings { ..small, expected_pairs: 1000 })
  for number in 0..32 {
    record_numbers([number], if number % 2 == 0 { winter } else { spring })
  }

  expect filter_counts().sorted() == [1, 2, 4, 8, 16]
}

test "a disk error on deleting one file stops no change, and leaves no other file behind" {
  create("db", small)
  record_numbers([1, 2, 3, 4, 5])
  FileControl.remove_in.answer_next(:failed(:other))
  var store = lock("db")
  expect store.delete_expired(spring) == io.Error { path: "db/1.filter", reason: :other }
  drop(store)
  expect io.list_names("db") == spare.names + ["1.filter", "manifest"]

  for _ in 0..2 { FileControl.remove_in.answer_next(:failed(:other)) }
  record_numbers([6], spring)
  expect io.exists("db/1.filter") and found([6], spring) == [true]

  expire_in_spring()
  expect io.list_names("db") == spare.names + ["3.log", "manifest"]
}

test "expiring frees a full disk, though one of the files that are set aside can't be deleted" {
  create("db", small)
  record_numbers([1])
  Fs.free_bytes = 0
  FileControl.remove_in.answer_next(:failed(:other))
  expire_in_spring()
  expect io.list_names("db") == spare.names + ["manifest"]
}
