import io
import system { FakeDisk }
import ./manifests { Settings }
import ./seasons
import ./store { Refusal }

with Fs, Disk, FileInfo, FileControl = FakeDisk.new()

const small = Settings { one_in: 1 << 40, expected_pairs: 100, seasons: 1, seal_at: 4, load: 90 }
const winter = Date { year: 2027, month: 1, day: 8 }
const spring = Date { year: 2027, month: 4, day: 1 }

fn hashes_of(numbers: [Int]) -> List<Hash> { numbers.map(number => Hash(number << 50)) }

// Records as another command would.
fn record_numbers(numbers: [Int]) {
  var recording = store.open("db").start_recording(seasons.of(winter))
  for hash in hashes_of(numbers) { recording.add(hash) }
  recording.finish()
}

test "a follower finds what others have logged, sealed and merged, and keeps none of it open" {
  store.create("db", small)
  var follower = Follower.new("db", winter)
  open_at_start = Fs.open_count()
  all = List.filled_by(20, number => Int(number))
  for newest in all {
    record_numbers([newest])
    expect follower.has_each(hashes_of(all)) == all.map(number => number <= newest)
    expect Fs.open_count() == open_at_start
  }
}

fn files_in(folder: Path) -> List<(Text, List<u8>)> {
  io.list_names(folder).map(name => (copy name, io.read("{folder}/{name}")))
}

type Newcomer = new_store | copy_in_new_folder | shorter_log | before_a_seal | before_expiry

// Returns a follower of `db`, once the newcomer has taken that folder.
fn Newcomer.displace(self) -> Follower {
  store.create("db", small)
  record_numbers([1])
  var files = files_in("db"), follower = Follower.new("db", winter)
  match self {
    :new_store => {
      store.create("other", small)
      files = files_in("other")
    }
    :copy_in_new_folder => {
      io.remove_tree("db")
      io.make_folders("db")
    }
    :shorter_log => record_numbers([2])
    :before_a_seal => record_numbers([2, 3, 4])
    :before_expiry => {
      var opened = store.open("db")
      opened.delete_expired(spring)
    }
  }

  if self is not :copy_in_new_folder { follower.look_again() }
  for (name, bytes) in files { io.save("db/{name}", bytes) }
  follower
}

test "a follower gives no answer from another store, or from an older copy" {
  var follower = each(Newcomer.all).displace()
  expect follower.has_each([]) fails Refusal.store_replaced
}
