import io
import sim
import system { FakeDisk }
import ./damage { Damaged }
import ./refusals { Refusal }
import ./small_store { files_in, hashes_of, record_numbers, small, spring, winter }

with Fs, Disk, FileInfo, FileControl = FakeDisk.new()

fn Follower.has_numbers(edit self, numbers: [Int]) -> List<Bool> {
  var strict = Tolerance.new(keeps_going: false)
  @has_each(hashes_of(numbers), edit strict)
}

test "a follower finds what others have logged, sealed and merged, and keeps none of it open" {
  store.create("db", small)
  var follower = Follower.new("db", winter)
  open_at_start = Fs.open_count()
  all = List.filled_by(20, number => Int(number))
  for newest in all {
    record_numbers([newest])
    expect follower.has_numbers(all) == all.map(number => number <= newest)
    expect Fs.open_count() == open_at_start
  }
}

// Returns how many it recorded in one turn.
fn Follower.record_numbers(edit self, numbers: [Int]) -> Int? {
  var receipt: Receipt? = none
  @record(hashes_of(numbers), edit receipt)
  receipt?.count
}

fn is_hidden(number: Int) -> Bool {
  var fresh = Follower.new("db", winter)
  fresh.has_numbers([number])[0]
}

test "a turn ends at a seal, and leaves nothing open" {
  store.create("db", small)
  var follower = Follower.new("db", winter)
  open_at_start = Fs.open_count()
  expect follower.record_numbers([1, 1, 2]) == 3 and follower.record_numbers([2]) == 1
  expect Fs.open_count() == open_at_start
  expect follower.record_numbers([3, 4, 5]) == 2
  expect Fs.open_count() == open_at_start
  expect [1, 2, 3, 4, 5].map(is_hidden) == [true, true, true, true, false]
}

test "a follower's seal takes in what others have logged since its last turn" {
  store.create("db", small)
  var follower = Follower.new("db", winter)
  _ = follower.record_numbers([1])
  record_numbers([2, 3])
  _ = follower.record_numbers([4])
  expect follower.seen.manifest.log is none and [1, 2, 3, 4].all(is_hidden)
}

test "a turn that fails has a receipt for just what it committed" {
  store.create("db", small)
  record_numbers([1, 2, 3, 4])
  var follower = Follower.new("db", winter), receipt: Receipt? = none
  Fs.free_bytes = each(0..40) * 100
  follower.record(hashes_of([5, 6, 7, 8, 9]), edit receipt) catch io.Error { reason: :full, .. } {}
  expect [5, 6, 7, 8, 9].count(is_hidden) == (receipt?.count else 0)
}

test "a follower adds nothing to a log that was written over since its last turn" {
  store.create("db", small)
  var follower = Follower.new("db", winter)
  _ = follower.record_numbers([1])
  Fs.time += 1_000_000_000
  io.open_to_write("db/1.log").write_at(0, [9])
  expect follower.record_numbers([2]) fails Damaged { .. }
}

type Newcomer = new_store | copy_in_new_folder | shorter_log | before_a_seal | before_expiry

// Returns a follower of `db`, once the newcomer has taken that folder.
fn Newcomer.displace(self) -> Follower {
  store.create("db", small)
  record_numbers([1])
  var files = files_in("db"), follower = Follower.new("db", winter)
  match self {
    :new_store => {
      store.create("other", small)
      files = files_in("other")
    }
    :copy_in_new_folder => {
      io.remove_tree("db")
      io.make_folders("db")
    }
    :shorter_log => record_numbers([2])
    :before_a_seal => record_numbers([2, 3, 4])
    :before_expiry => {
      var opened = store.open("db")
      expect opened.delete_expired(spring) is none
    }
  }

  if self is not :copy_in_new_folder { follower.look_again() }
  for (name, bytes) in files { io.save("db/{name}", bytes) }
  follower
}

test "a follower gives no answer from another store, or from an older copy" {
  var follower = each(Newcomer.all).displace()
  expect follower.has_numbers([]) fails Refusal.store_replaced
}

test "a follower leaves another store, or an older copy, as it is" {
  var follower = each(Newcomer.all).displace()
  io.remove("db/.room-for-expire-1")
  before = files_in("db")
  expect follower.record_numbers([7]) fails Refusal.store_replaced

  // It may have come while the follower waited for its turn.
  expect store.open("db", follower.seen) fails Refusal.store_replaced
  expect files_in("db") == before
}

// Telling the date seems to take a while, which stands in for a slow disk during a turn.
data SlowClock { delay: Duration, lost: Duration = 0s }

SlowClock is Clock {
  fn now(edit self) -> Moment {
    @lost += @delay
    Clock.now()
  }

  fn monotonic(self) -> MonotonicTime { Clock.monotonic() + @lost }

  forward monotonic_micros
}

test "between two turns, a follower leaves the lock to others for a time" {
  sim.set_max_delay(0ms)
  (delay, rest) = each((0s, 0s), (500ms, 50ms), (60s, 100ms))
  store.create("db", small)
  var follower = Follower.new("db", none)
  start = Clock.monotonic()
  with Clock = SlowClock { delay } {
    for number in 0..2 { _ = follower.record_numbers([number]) }
  }

  expect Clock.monotonic() - start == rest
}
