// Helpers for tests that run the real main on a simulated machine.
import server/scenarios {
  HostProcess, move_clock, read_file_bytes, remove_file, run_command, write_file,
}
import ../layouts { Load }
import ../main { with_no_store }
import ../manifests { Manifest }

// Stores to start from

// The limit is so strict that no test will meet a wrongly hidden pair, so answers can be exact.
pub fn with_store(scene: fn()) {
  with_no_store(() => {
    expect output_of("init db --one-in 1000000000000 --expected-pairs 8 --seal-at 3 --seasons 2")
      == ""
    scene()
  })
}

// The store has an expired filter, and a filter and a log that hold the pairs in the file `old`.
pub fn with_used_store(scene: fn()) {
  with_store(() => {
    write_file("old", pair_lines(0, 4))
    write_file("one", pair_lines(4, 5))
    write_file("several", pair_lines(5, 8))
    write_file("all", pair_lines(0, 9))
    record_expired("db", "2026-01-01", "2026-Q1", "ann bo")
    _ = output_of("record db old")
    scene()
  })
}

// Makes the store `tiny`, whose limit has room for just four whole hashes.
pub fn init_tiny(options: Str = "") {
  _ = output_of("init tiny --one-in {1 << 60} --expected-pairs 1 --seal-at 2 {options}")
}

// The first version wrote these files. A change to both the writing and the reading of a format
// would pass the other tests, and yet make a store like this one forget its pairs.
const first_store = embed "../golden/store/"

pub fn copy_first_store(to: Str) {
  for (name, bytes) in first_store { write_file("{to}/{name}", bytes) }
}

// Commands and their input

// Runs a command that has to succeed quietly, and returns what it printed.
pub fn output_of(arguments: Str, input: Str = "") -> Text {
  outcome = run_command(arguments, input: input)
  expect (outcome.exit_code, outcome.stderr) == (0, "")
  outcome.stdout
}

// Sends input to a running `serve`, and returns what it answers without waiting for any more.
pub fn answers(serve: HostProcess, input: Str) -> Text {
  printed = serve.stdout().size
  serve.type_text(input)
  _ = serve.wait_for_exit(5s)
  copy serve.stdout()[printed..]
}

// Returns a line for each number from `from` up to `to`, each with a different pair.
pub fn pair_lines(from: Int, to: Int) -> Text {
  var lines = ""
  for number in from..to { lines.add("m{number % 3} p{number / 3}\n") }
  lines
}

// Returns a pass for each of `pair_lines(from, to)`.
pub fn pass_lines(from: Int, to: Int) -> Text {
  pair_lines(from, to).lines().map(line => "pass {line}\n").join("")
}

// Records pairs on a day whose season has expired, which has to succeed with just that warning.
pub fn record_expired(store: Str, day: Str, season: Str, pairs: Str) {
  outcome = run_command("record {store} --today {day}", input: pairs)
  expect (outcome.exit_code, outcome.stderr) == (0, expiry_warning(season))
}

// The two commands that record pairs.
pub type Recorder = record | serve | serve_keeping_going

pub fn Recorder.expect_records(self, folder: Str, from: Int, to: Int) {
  if self is :record {
    expect output_of("record {folder}", pair_lines(from, to))
      == "recorded {(to - from).with_noun("pair")}\n"
  } else {
    option = if self is :serve { "" } else { "--keep-going" }
    expect output_of("serve {folder} {option}", pass_lines(from, to)) == "ok\n".repeat(to - from)
  }
}

// Each command that changes a store, arranged so that it has work to do in `with_used_store`.
pub table Change | arguments: Str {
  log            | "record db one"
  seal_and_merge | "record db several"
  new_season     | "record db one --today 2027-04-01"
  compact        | "compact db"
  resize         | "resize db 50"
  expire         | "expire db"
}

// With few pairs, steps often record the same one again.
pub type PairNumber = Int where 0 <= it < 20

pub type Step =
  | record(PairNumber, PairNumber)
  | compact
  | resize(Load)
  | expire
  | next_season
  | power_cut

// Warnings

pub fn expiry_warning(season: Str) -> Text {
  "seen: warning: {season} has already expired, so these pairs won't be hidden\n"
}

pub const limit_warning =
  "seen: warning: the store has outgrown its limit on wrongly hidden profiles\n"

pub fn damage_warning(path: Str, is_missing: Bool = false) -> Text {
  problem = if is_missing { ": no such file or folder" } else { " is damaged" }
  "seen: warning: \"{path}\"{problem}, so pairs that can't be looked up in it are hidden\n"
}

// The clock and the disk

// The clock moves by whole milliseconds, so this allows one for rounding.
pub fn set_clock(to: Moment) { move_clock(to - Clock.now() + 1ms) }

pub fn manifest_in(folder: Str) -> Manifest {
  saved = read_file_bytes("{folder}/manifest") else panic("there's no such store")
  manifests.decode(saved) else panic("the manifest is damaged")
}

pub fn disk_changes() -> Int { scenarios.main_host().edit_disk(disk => disk.changes_tried) }

pub fn free_bytes() -> Int { scenarios.main_host().edit_disk(disk => disk.free_bytes) }

// Fills the disk, as another program might, but for this many bytes.
pub fn fill_disk(leaving: Int = 0) {
  scenarios.main_host().edit_disk(disk => { disk.free_bytes = leaving })
}

// The store has an expired 2026-Q1, as in `with_used_store`.
pub fn expect_expire_frees_a_full_disk() {
  fill_disk()
  expect output_of("expire db") == "deleted 2026-Q1\n"
  expect free_bytes() > 0
  _ = output_of("verify db")
  expect output_of("check db old") == ""
}

// Damage

pub fn flip_a_bit(path: Str) {
  var bytes = read_file_bytes(path) else panic("there's no such file")
  bytes[bytes.size / 2] ^= 1
  write_file(path, bytes)
}

pub type Harm = flip | lengthen | halve | overwrite | remove

pub fn Harm.apply(self, path: Str) {
  bytes = read_file_bytes(path) else panic("the store has no such file")
  match self {
    :flip => flip_a_bit(path)
    :lengthen => write_file(path, bytes + [0])
    :halve => write_file(path, bytes[..bytes.size / 2])
    :overwrite => write_file(path, List.filled(bytes.size, u8(0)))
    :remove => remove_file(path)
  }
}

// Puts a folder that isn't empty at this path, which no command can delete.
pub fn obstruct(path: Str) {
  if read_file_bytes(path) is not none { remove_file(path) }
  write_file("{path}/x", "in the way")
}
