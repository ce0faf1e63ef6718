// Helpers for tests that run the real main on a simulated machine.
import server/scenarios { HostProcess, move_clock, read_file_bytes, run_command, write_file }

// Runs a command that has to succeed quietly, and returns what it printed.
pub fn output_of(arguments: Str, input: Str = "") -> Text {
  outcome = run_command(arguments, input: input)
  expect (outcome.exit_code, outcome.stderr) == (0, "")
  outcome.stdout
}

// Returns a line for each number from `from` up to `to`, each with a different pair.
pub fn pair_lines(from: Int, to: Int) -> Text {
  var lines = ""
  for number in from..to { lines.add("m{number % 3} p{number / 3}\n") }
  lines
}

// The clock moves by whole milliseconds, so this allows one for rounding.
pub fn set_clock(to: Moment) { move_clock(to - Clock.now() + 1ms) }

pub fn free_bytes() -> Int { scenarios.main_host().edit_disk(disk => disk.free_bytes) }

// Fills the disk, as another program might, but for this many bytes.
pub fn fill_disk(leaving: Int = 0) {
  scenarios.main_host().edit_disk(disk => { disk.free_bytes = leaving })
}

pub fn expiry_warning(season: Str) -> Text {
  "seen: warning: {season} has already expired, so these pairs won't be hidden\n"
}

// Records pairs on a day whose season has expired, which has to succeed with just that warning.
pub fn record_expired(store: Str, day: Str, season: Str, pairs: Str) {
  outcome = run_command("record {store} --today {day}", input: pairs)
  expect (outcome.exit_code, outcome.stderr) == (0, expiry_warning(season))
}

// Sends input to a running `serve`, and returns what it answers without waiting for any more.
pub fn answers(serve: HostProcess, input: Str) -> Text {
  printed = serve.stdout().size
  serve.type_text(input)
  _ = serve.wait_for_exit(5s)
  copy serve.stdout()[printed..]
}

// Returns a pass for each of `pair_lines(from, to)`.
pub fn pass_lines(from: Int, to: Int) -> Text {
  pair_lines(from, to).lines().map(line => "pass {line}\n").join("")
}

pub const limit_warning =
  "seen: warning: the store has outgrown its limit on wrongly hidden profiles\n"

pub fn flip_a_bit(path: Str) {
  var bytes = read_file_bytes(path) else panic("there's no such file")
  bytes[bytes.size / 2] ^= 1
  write_file(path, bytes)
}

pub fn damage_warning(path: Str, is_missing: Bool = false) -> Text {
  problem = if is_missing { ": no such file or folder" } else { " is damaged" }
  "seen: warning: \"{path}\"{problem}, so pairs that can't be looked up in it are hidden\n"
}
