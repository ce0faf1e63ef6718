// Helpers for tests that work on a small store in the folder `db`, without going through main.
import io
import time { Date }
import ./fingerprints { Hash }
import ./manifests { Manifest, Settings }
import ./seasons
import ./store
import ./store_folder { load_manifest, open_to_read }

pub const small = Settings {
  one_in: 1 << 40,
  expected_pairs: 100,
  seasons: 1,
  seal_at: 4,
  load: 90,
}

pub const winter = Date { year: 2027, month: 1, day: 8 }
pub const spring = Date { year: 2027, month: 4, day: 1 }

pub fn hashes_of(numbers: [Int]) -> List<Hash> { numbers.map(number => Hash(number << 50)) }

// Records as a whole `record` command would.
pub fn record_numbers(numbers: [Int], today: Date = winter) {
  var recording = store.open("db").start_recording(seasons.of(today))
  for hash in hashes_of(numbers) { recording.add(hash) }
  recording.finish()
}

pub fn saved_manifest() -> Manifest { load_manifest(open_to_read("db")) }

pub fn files_in(folder: Path) -> List<(Text, List<u8>)> {
  io.list_names(folder).map(name => (copy name, io.read("{folder}/{name}")))
}
