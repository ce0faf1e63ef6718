import system { FakeDisk, FsError }
import ./manifests { Settings }

with Fs, Disk, FileInfo, FileControl = FakeDisk.new()

const small = Settings { one_in: 1 << 40, expected_pairs: 100, seasons: 1, seal_at: 2, load: 90 }
const today = Date { year: 2027, month: 1, day: 8 }

fn hashes_of(numbers: [Int]) -> List<Hash> { numbers.map(number => Hash(number << 50)) }

fn record_numbers(numbers: [Int]) {
  var recording = store.open("db").start_recording(seasons.of(today))
  for hash in hashes_of(numbers) { recording.add(hash) }
  recording.finish()
}

// Returns the manifest of a new store, which has 1 and 2 in a filter.
fn make_store() -> Manifest {
  store.create("db", small)
  record_numbers([1, 2])
  store.load_manifest(store.open_to_read("db"))
}

fn found_by(manifest: Manifest, numbers: [Int], edit tolerance: Tolerance) -> List<Bool> {
  var view = open_files(store.open_to_read("db"), manifest, edit tolerance, Replayed {}, _ => true)
  view.has_each(hashes_of(numbers), edit tolerance)
}

test "only a filter that's gone or on a failing disk is gone past, and only if that's asked for" {
  manifest = make_store()
  var tolerance = Tolerance.new(keeps_going: each(true, false))
  reason: FsError = each(:other, :missing, :is_folder, :not_file, :too_many, :denied, :link, :busy)
  folder = store.open_to_read("db")
  match each(0..2) {
    0 => Disk.open.answer_next(:failed(reason))
    else => Disk.read_at.answer_next(:failed(reason))
  }

  outcome: List<Bool>? = {
    var view = open_files(folder, manifest, edit tolerance, Replayed {}, _ => true)
    view.has_each(hashes_of([1, 2, 3]), edit tolerance)
  } catch io.Error(e) {
    expect e.reason == reason and e.path.contains("1.filter")
    none
  }

  goes_on = tolerance.keeps_going and reason is not :too_many | :denied | :link | :busy
  expect outcome == if goes_on { [true, true, true] } else { none }
  expect tolerance.has_warned() == goes_on
}

test "a filter that was merged away isn't taken for a lost one" {
  earlier = make_store()
  record_numbers([3, 4])
  var tolerance = Tolerance.new(keeps_going: true)
  expect found_by(earlier, [5], edit tolerance) fails io.Error { reason: :missing, .. }
  expect not tolerance.has_warned()
}

test "a lost filter is gone past at the first try, though the store has changed since" {
  earlier = make_store()
  io.remove("db/1.filter")
  record_numbers([3])
  var tolerance = Tolerance.new(keeps_going: true)
  expect found_by(earlier, [1, 2, 5], edit tolerance) == [true, true, true]
  expect tolerance.has_warned()
}
