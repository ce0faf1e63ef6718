import ./samples { filter_file, manifest_of }

fn sample() -> Manifest {
  Manifest { ..manifest_of([filter_file(1, 100, 21)]), log: LogFile { id: 2, season: 0 } }
}

test "a manifest that's changed or cut anywhere is refused" {
  saved = sample().encode()
  expect decode(saved) == sample()
  for at in 0..saved.size {
    var damaged = copy saved
    damaged[at] ^= 1
    expect decode(damaged) is none and decode(saved[..at]) is none
  }
}

test "only the store's own unlisted files are leftovers" {
  expect ["2.filter", "1.log", "30.filter"].all(name => sample().is_leftover(name))
  expect not sample().is_leftover(each("1.filter", "2.log", "manifest", "my.log", "3.log.bak", "3"))
}

test "a store plans for its expected size, and then for doubling" {
  expect manifest_of([]).width_to_seal(100) == 21
  expect manifest_of([filter_file(1, 100, 21)]).width_to_seal(100) == 22
  expect manifest_of([filter_file(1, 8000, 40)]).width_to_seal(100) == 24
  expect manifest_of([], one_in: 1 << 60).width_to_seal(100) == hash_bits
}
