// The command line of `seen`, and its exit codes.
import cli
import file_changes
import io
import time { Date }
import ./building
import ./commands
import ./damage { Damaged }
import ./days
import ./hash_log
import ./layouts { Load }
import ./manifests { PairCount, Settings }
import ./pair_reader { BadLine }
import ./rates { OneIn }
import ./refusals { Refusal }
import ./sealed_filter
import ./seasons { Kept }
import ./serving { InvalidRequests }
import ./spare
import ./store
import ./tolerance { Tolerance }

// Only these replace a manifest or remove a file, and they have rules of their own.
claim never uses store.save_manifest except [
  store.create,
  store.Store.replace_manifest,
  store.Store.replace_manifest_using_spare,
]

claim never uses spare.give_up except [store.Store.replace_manifest_using_spare]

claim never uses io.Folder.remove except [
  store.Store.remove_leftovers,
  store.Store.replace_manifest_using_spare,
]

// Each of these claims that the manifest is safely on the disk before any leftover is removed.
claim never uses store.Store.remove_leftovers except [
  store.Store.commit,
  store.Store.make_ready,
  store.Store.delete_expired,
]

// There's no other way to expire a season than the one that `run` has a rule for.
claim never uses manifests.Manifest.without_expired except [store.Store.delete_expired]

// The day is picked in one place.
claim never uses Clock.now except [days.by_clock]

// Every change but `expire` sets room aside before it starts.
claim never uses store.lock except [store.open, commands.expire]

// Files are changed only through an open folder, as a path may come to mean another store. The one
// exception clears away abandoned saves, which harms no store.
claim never uses files except [
  files.read,
  io.Folder.open_or_create,
  io.Folder.open_to_edit,
  io.Folder.lock,
  io.Folder.save,
  io.Folder.save_with,
  io.Folder.remove,
  io.Folder.open_appender,
  io.Appender.cut_to,
  io.Appender.add,
  io.Appender.sync,
  spare.set_aside,
  file_changes.remove_temps,
]

// No filter is made without being read back, and no log is sealed except where it's proved whole.
claim never uses sealed_filter.create except [building.create_verified]
claim never uses store.Store.seal except [store.Store.seal_log, store.Recording.add]

// Filters are merged only where the limit is proved to be kept.
claim never uses building.merge except [store.Store.merge]

// Remembers which profiles each member has passed on. A pair is a line: MEMBER PROFILE.
type Command =
  | init(store: cli.File, Init)  // make a store in a new or empty folder
  // record the pairs in FILE, or standard input
  | record(store: cli.File, file: cli.FileOrDash?, When)
  // print the pairs that are safe to show
  | check(store: cli.File, file: cli.FileOrDash?, When, OnDamage)
  // answer each `pass MEMBER PROFILE` and `offer MEMBER COUNT PROFILE...` on standard input
  | serve(store: cli.File, When, OnDamage)
  | status(store: cli.File, When)  // list the seasons and filters, and estimate the rate
  | verify(store: cli.File)  // read every file, and report any damage
  | compact(store: cli.File)  // merge each season as far as the limit allows
  | resize(store: cli.File, load: Load)  // rewrite the filters to be LOAD percent full
  | expire(store: cli.File)  // delete the seasons that have expired
  | generate(count: Size, Generate)  // print made-up pairs, all different, and the same each time

data Init {
  one_in: OneIn = 1000,                     // wrongly hide at most one profile in N
  expected_pairs: PairCount = 100_000_000,  // about how many pairs the store will hold at once
  seasons: Kept = 4,                        // remember N quarters, counting the current one
  seal_at: PairCount = 250_000,             // seal the open filter when it has N pairs
  load: Load = 90,                          // the percentage of a sealed filter's slots to fill
}

data When {
  today: Date?,  // act as if it were this day
}

data OnDamage {
  keep_going: Bool,  // if a sealed filter is damaged, warn, hide what it may hold, and go on
}

data Generate {
  skip: Size = 0,  // start after the first N pairs
}

Command is cli.Cli
Generate is cli.Cli
Init is cli.Cli
OnDamage is cli.Cli
When is cli.Cli { today as "--today YYYY-MM-DD" }

fn Init.settings(self) -> Settings {
  Init { one_in, expected_pairs, seasons, seal_at, load } = self
  Settings { one_in, expected_pairs, seasons, seal_at, load }
}

fn Command.keeps_going(self) -> Bool {
  self is :check(_, _, _, on_damage) | :serve(_, _, on_damage) and on_damage.keep_going
}

fn run(command: Command, edit tolerance: Tolerance) {
  // Seasons are deleted only when that's asked for, and only by the clock.
  claim before store.Store.delete_expired(_, day) {
    command is :expire(_) and last Clock.now returned now and day == time.date(now)
  }

  // A store gets the settings that were asked for, and each command acts on the day that was.
  claim before store.create(_, settings) {
    command is :init(_, asked)
      and settings.one_in == asked.one_in
      and settings.expected_pairs == asked.expected_pairs
      and settings.seasons == asked.seasons
      and settings.seal_at == asked.seal_at
      and settings.load == asked.load
  }

  claim before commands.record(_, _, day) {
    command is :record(_, _, when) and days.means(when.today, day)
  }

  claim before commands.check(_, _, day, _, _) {
    command is :check(_, _, when, _) and days.means(when.today, day)
  }

  claim before commands.show_status(_, day) {
    command is :status(_, when) and days.means(when.today, day)
  }

  claim before serving.serve(_, day, _) { command is :serve(_, when, _) and day == when.today }

  // Whatever the clock does, no pair goes into a season before 2027 unless --today asks for that.
  claim before store.Store.start_recording(_, season, _) {
    season >= seasons.of(Date { year: 2027, month: 1, day: 1 })
      or (command is :record(_, _, when) | :serve(_, when, _) and when.today is not none)
  }

  // Only `serve` goes on from an earlier replay of the log.
  claim before hash_log.replay(_, _, _, known) { command is :serve(_, _, _) or known.is_nothing() }

  match command {
    :init(folder, options) => store.create(folder.path(), options.settings())
    :record(folder, file, when) =>
      commands.record(folder.path(), file?.path(), days.to_record(when.today))
    :check(folder, file, when, _) =>
      commands.check(folder.path(), file?.path(), days.to_read(when.today), edit tolerance)
    :serve(folder, when, _) => serving.serve(folder.path(), when.today, edit tolerance)
    :status(folder, when) => commands.show_status(folder.path(), days.to_read(when.today))
    :verify(folder) => commands.verify(folder.path())
    :compact(folder) => commands.compact(folder.path())
    :resize(folder, load) => commands.resize(folder.path(), load)
    :expire(folder) => commands.expire(folder.path(), days.by_clock())
    :generate(count, options) => commands.generate(options.skip, count)
  }
}

fn run_and_report(command: Command, edit tolerance: Tolerance) -> u8 {
  run(command, edit tolerance) catch failure {
    return match failure {
      BadLine(line) => io.report(1, "seen: line {line.number} isn't MEMBER PROFILE")
      InvalidRequests(_) => 1
      Refusal(refusal) => io.report(2, "seen: {refusal.message}")
      Damaged(e) => io.report(3, "seen: {e}")
      io.Error(e) => io.report(3, "seen: {e}")
    }
  }

  0
}

fn main() -> u8 {
  // A command keeps going just when that was asked for.
  claim before run(command, tolerance) {
    tolerance.keeps_going == match command {
      :check(_, _, _, asked) | :serve(_, _, asked) => asked.keep_going
      else => false
    }
  }

  command = cli.read<Command>("seen") catch e { return cli.report(e) }
  var tolerance = Tolerance.new(command.keeps_going())
  exit_code = run_and_report(command, edit tolerance)
  if tolerance.has_warned() and exit_code <= 1 { 3 } else { exit_code }
}
