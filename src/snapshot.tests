import system { FakeDisk, FsError }
import ./manifests { Settings }
import ./small_store { hashes_of, record_numbers, saved_manifest, small }
import ./store
import ./store_folder { open_to_read }

with Fs, Disk, FileInfo, FileControl = FakeDisk.new()

const sealing_often = Settings { ..small, seal_at: 2 }

// Returns the manifest of a new store, which has 1 and 2 in a filter.
fn make_store() -> Manifest {
  store.create("db", sealing_often)
  record_numbers([1, 2])
  saved_manifest()
}

// Returns none if the manifest is out of date, so that a reader would try again.
fn found_by(manifest: Manifest, numbers: [Int], edit tolerance: Tolerance) -> List<Bool>? {
  var view = try open_files(open_to_read("db"), manifest, edit tolerance, Replayed {}, _ => true)
  view.has_each(hashes_of(numbers), edit tolerance)
}

test "only a filter that's gone or on a failing disk is gone past, and only if that's asked for" {
  manifest = make_store()
  var tolerance = Tolerance.new(keeps_going: each(true, false))
  reason: FsError = each(:other, :missing, :is_folder, :not_file, :too_many, :denied, :link, :busy)
  folder = open_to_read("db")
  match each(0..2) {
    0 => Disk.open.answer_next(:failed(reason))
    else => Disk.read_at.answer_next(:failed(reason))
  }

  outcome: List<Bool>? = {
    var view = open_files(folder, manifest, edit tolerance, Replayed {}, _ => true)
      else panic("nothing has been unlisted")
    view.has_each(hashes_of([1, 2, 3]), edit tolerance)
  } catch io.Error(e) {
    expect e.reason == reason and e.path.contains("1.filter")
    none
  }

  goes_on = tolerance.keeps_going and reason is not :too_many | :denied | :link | :busy
  expect outcome == if goes_on { [true, true, true] } else { none }
  expect tolerance.has_warned() == goes_on
}

test "a filter that was merged away isn't taken for a lost one" {
  earlier = make_store()
  record_numbers([3, 4])
  var tolerance = Tolerance.new(keeps_going: true)
  expect found_by(earlier, [5], edit tolerance) is none
  expect not tolerance.has_warned()
}

test "a lost filter is gone past at the first try, though the store has changed since" {
  earlier = make_store()
  io.remove("db/1.filter")
  record_numbers([3])
  var tolerance = Tolerance.new(keeps_going: true)
  expect found_by(earlier, [1, 2, 5], edit tolerance) == [true, true, true]
  expect tolerance.has_warned()
}

// What another command may commit while a snapshot is being opened.
type Change = pass | seal | compact | resize

fn Change.make(self, number: Int) {
  match self {
    :pass => record_numbers([number])
    :seal => record_numbers([number, number + 1])
    :compact => {
      var opened = store.open("db")
      opened.compact()
    }
    :resize => {
      var opened = store.open("db")
      opened.resize(50)
    }
  }
}

// Opens every season, and has the store changed each time that it has chosen a file to open.
// `tried` gets each manifest that it goes by.
fn open_beside(
  changes: [Change],
  edit tolerance: Tolerance,
  edit tried: List<Manifest>,
) -> Snapshot {
  var made = 0
  of_seasons(open_to_read("db"), edit tolerance, Replayed {}, (manifest, _) => {
    _ = tried.push_unique(manifest)

    // A change that needs a lost filter fails, but may have committed first.
    if changes.get(made) is some(change) {
      change.make(100 + 2 * made) catch _ {}
    }

    made += 1
    true
  })
}

type Recorded = Int where 2 <= it <= 15
type Changes = List<Change> where 1 <= it.size <= 8

test "a lost filter is reported at the first try, however the store changes meanwhile" (
  count: Recorded,
  routine: Changes,
) {
  store.create("db", sealing_often)
  record_numbers(List.filled_by(count, number => Int(number)))
  filters = saved_manifest().filters
  name = filters[each(0..filters.size)].name()
  io.remove("db/{name}")

  var strict = Tolerance.new(keeps_going: false), tried = List<Manifest>()
  changes = List.filled_by(30, turn => routine[turn % routine.size])
  failure: io.Error? = {
    _ = open_beside(changes, edit strict, edit tried)
    none
  } catch io.Error(e) {
    e
  }

  expect failure == io.Error { path: "db/{name}", reason: :missing } and tried.size == 1
}

test "a sound store isn't called damaged, however it changes meanwhile" (
  count: Recorded,
  changes: Changes,
  keeps_going: Bool,
) {
  store.create("db", sealing_often)
  numbers = List.filled_by(count, number => Int(number))
  record_numbers(numbers)

  var tolerance = Tolerance.new(keeps_going), tried = List<Manifest>()
  var view = open_beside(changes, edit tolerance, edit tried)
  expect not view.has_each(hashes_of(numbers), edit tolerance).has(false)
  expect not tolerance.has_warned()
}

test "a lost log is reported, though the store has changed since" {
  _ = make_store()
  record_numbers([3])
  io.remove("db/2.log")
  var tolerance = Tolerance.new(keeps_going: each(true, false)), tried = List<Manifest>()
  expect open_beside([:resize], edit tolerance, edit tried) fails io.Error { reason: :missing, .. }
  expect tried.size == 1
}
