import system { FakeDisk, FakeStdout }
import ./manifests { Settings }

with Fs, Disk, FileInfo, FileControl = FakeDisk.new(), Stdout, Console = FakeStdout.new()

const today = Date { year: 2027, month: 1, day: 8 }

// The limit is so strict that no test will meet a wrongly hidden pair.
const strict = Settings { one_in: 1 << 40, expected_pairs: 8, seasons: 1, seal_at: 3, load: 90 }

fn lines_of(profiles: [Int]) -> Text { profiles.map(profile => "ann {profile}\n").join("") }

fn check_file(input: Path, batch_size: Size = usual_batch_size) {
  var tolerance = Tolerance.new(keeps_going: false)
  check("db", input, today, edit tolerance, batch_size)
}

// Three of the recorded profiles are in a sealed filter, and one is in the log.
fn expect_exact_answer(candidates: [Int], batch_size: Size) {
  recorded = [1, 4, 5, 10]
  store.create("db", strict)
  io.save("recorded", lines_of(recorded))
  record("db", "recorded", today)
  Stdout.out.clear()

  io.save("candidates", lines_of(candidates))
  check_file("candidates", batch_size)
  expect Stdout.out.utf8() == lines_of(candidates.filter(profile => not recorded.has(profile)))
}

test "a check's answer is the same wherever its batches end" {
  expect_exact_answer(List.filled_by(each(0..=12), profile => Int(profile)), each(1..=5))
}

type Profile = Int where 0 <= it < 12
type BatchSize = Int where 1 <= it <= 5

test "a check keeps the order and the repeats of its candidates from batch to batch" (
  candidates: List<Profile>,
  batch_size: BatchSize,
) {
  expect_exact_answer(candidates.map(profile => Int(profile)), batch_size)
}

test "a bad line in a later batch stops a check, once all before it are answered" {
  store.create("db", strict)
  io.save("candidates", "{lines_of([1, 2, 3, 4])}ann\nann 5\n")
  expect check_file("candidates", each(2, 3)) fails BadLine { number: 5 }
  expect Stdout.out.utf8() == lines_of([1, 2, 3, 4])
}

// What may come before an id without showing.
table Padding | text: Str {
  space       | " "
  tab         | "\t"
  mark        | "\u{feff}"
}

data Spelling { before: List<Padding>, between: List<Padding>, profile: Profile? }

fn padded(padding: [Padding]) -> Text { padding.map(piece => piece.text).join("") }

fn Spelling.line(self) -> Text {
  profile = @profile else return "{padded(@before)}\n"
  "{padded(@before)}ann {padded(@between)}{profile}\n"
}

fn file_of(spellings: [Spelling]) -> Text { spellings.map(spelling => spelling.line()).join("") }

test "a line means the pair that it shows, however it's padded and wherever it stands" (
  recorded: List<Spelling>,
  candidates: List<Spelling>,
) {
  store.create("db", strict)
  io.save("recorded", file_of(recorded))
  record("db", "recorded", today)
  Stdout.out.clear()

  // A mark at the very start belongs to the file, and so isn't printed.
  io.save("candidates", "\u{feff}{file_of(candidates)}")
  check_file("recorded")
  check_file("candidates")
  expect Stdout.out.utf8() == file_of(candidates.filter(candidate => {
    candidate.profile is not none and recorded.all(pair => pair.profile != candidate.profile)
  }))
}

test "a check warns of a damaged filter once, however many batches meet it" {
  store.create("db", strict)
  io.save("recorded", lines_of([1, 2, 3]))
  record("db", "recorded", today)
  io.remove("db/1.filter")
  Stdout.out.clear()

  var tolerance = Tolerance.new(keeps_going: true)
  check("db", "recorded", today, edit tolerance, batch_size: 1)
  expect Stdout.out.is_empty() and Stderr.write.calls.size == 1
}
