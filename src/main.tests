// These tests run the real main on a simulated machine, whose clock starts on 2027-03-01.
import tasks
import server/scenarios {
  CommandResult, move_clock, read_file, read_file_bytes, remove_file, run_command, start_command,
  write_file,
}
import ./scenes/helpers {
  Change, Harm, Recorder, Step, answers, copy_first_store, expect_expire_frees_a_full_disk,
  expiry_warning, fill_disk, flip_a_bit, free_bytes, manifest_in, obstruct, output_of, pair_lines,
  record_expired, with_store, with_used_store,
}

pub fn with_no_store(scene: fn()) { scenarios.run(main, autostart: false, scene) }

test "a store that's missing isn't taken for an empty one" with scenarios {
  with_store(() => {
    expect run_command("{each("check", "record")} {each("elsewhere", ".")}", input: "ann bo")
      == CommandResult { exit_code: 2, stderr: "seen: that folder has no store in it\n" }
  })
}

test "init refuses a used folder and impossible settings" with scenarios {
  with_store(() => {
    expect run_command("init db")
      == CommandResult { exit_code: 2, stderr: "seen: a new store needs an empty folder\n" }
    for option in [
      "--load 100",
      "--seal-at 0",
      "--seasons 0",
      "--one-in 0",
      "--one-in 99999999999",
    ] {
      expect run_command("init other {option}").exit_code == 2
    }
  })
}

test "a day's pairs can be recorded from a file in the store's folder" with scenarios {
  with_store(() => {
    write_file("db/20270301.log", "ann bo\n")
    outcome = run_command("record db db/20270301.log")
    expect read_file("db/20270301.log") == "ann bo\n"
    expect outcome == CommandResult { stdout: "recorded 1 pair\n" }
  })
}

test "status follows a store as it's compacted and resized" with scenarios {
  with_store(() => {
    _ = output_of("init big --expected-pairs 10000 --seal-at 400")
    expect output_of("status big") == "wrongly hidden: none (the limit is 1 in 1,000)\n"

    record_expired("big", "2026-01-01", "2026-Q1", "ann bo")
    expect output_of("record big", pair_lines(0, 1000)) == "recorded 1,000 pairs\n"
    expect output_of("status big").lines() == [
      "2026-Q1 (expired)",
      "  2.filter: 1 fingerprint of 25 bits, in 1,356 bytes",
      "2027-Q1",
      "  5.filter: 800 fingerprints of 25 bits, in 2,328 bytes",
      "  6.log: 200 pairs, not yet sealed",
      "wrongly hidden: 1 in 41,890 (the limit is 1 in 1,000)",
    ]

    expect output_of("compact big") == "compacted to 4,656 bytes in 2 filters\n"
    expect output_of("resize big 25") == "resized to 9,644 bytes in 2 filters\n"
    expect output_of("verify big") == "verified 1,001 fingerprints\n"
    expect output_of("check big", pair_lines(0, 1001)) == pair_lines(1000, 1001)
  })
}

test "each option of init sets its own setting, and the others keep their defaults" with scenarios {
  usual = Settings {
    one_in: 1000,
    expected_pairs: 100_000_000,
    seasons: 4,
    seal_at: 250_000,
    load: 90,
  }

  (option, expected) = each(
    ("", usual),
    ("--one-in 7", Settings { ..usual, one_in: 7 }),
    ("--expected-pairs 7", Settings { ..usual, expected_pairs: 7 }),
    ("--seasons 7", Settings { ..usual, seasons: 7 }),
    ("--seal-at 7", Settings { ..usual, seal_at: 7 }),
    ("--load 7", Settings { ..usual, load: 7 }),
  )

  with_store(() => {
    _ = output_of("init other {option}")
    expect manifest_in("other").settings == expected
  })
}

test "a sealed or a merged filter has the load that init or a resize asked for" with scenarios {
  load: Load = each(1, 50, 99)
  count: Size = each(100, 200)
  with_store(() => {
    if each(true, false) {
      _ = output_of("init other --seal-at 100 --load {load}")
    } else {
      _ = output_of("init other --seal-at 100")
      _ = output_of("resize other {load}")
    }

    _ = output_of("record other", pair_lines(0, count))
    expect manifest_in("other").filters is [filter]
      and filter.header.layout == layouts.fitting(count, filter.width(), load)
  })
}

test "old history is loaded, checked, listed and expired as the options say" with scenarios {
  uuid = "123e4567-e89b-12d3-a456-42661417400"
  with_no_store(() => {
    options = "--one-in 1000000000000 --expected-pairs 8 --seasons 2 --seal-at 4 --load 1"
    expect output_of("init db {options}") == ""
    passes = "{uuid}0 {uuid}1\n7 42\nann bo\nann cy\n"
    expect run_command("record db --today 2020-03-31", input: passes)
      == CommandResult { stdout: "recorded 4 pairs\n", stderr: expiry_warning("2020-Q1") }

    others = "{uuid}0 {uuid}2\n{uuid}3 {uuid}1\n"
    expect output_of("check db --today 2020-06-30", "{uuid}0 {uuid}1\n{others}") == others
    expect output_of("check db --today 2020-06-30", "7 42\r\n007 42\r\n7 042\n")
      == "007 42\n7 042\n"
    expect output_of("status db --today 2020-06-30").lines() == [
      "2020-Q1",
      "  1.filter: 4 fingerprints of 44 bits, in 2,444 bytes",
      "wrongly hidden: 1 in 4,398,046,511,104 (the limit is 1 in 1,000,000,000,000)",
    ]

    expect run_command("record db --today 2017-01-08", input: "di ed\ndi\ndi flo\n")
      == CommandResult {
        exit_code: 1,
        stdout: "recorded 1 pair\n",
        stderr: "{expiry_warning("2017-Q1")}seen: line 2 isn't MEMBER PROFILE\n",
      }

    expect output_of("expire db") == "deleted 2017-Q1\ndeleted 2020-Q1\n"
    expect output_of("verify db") == "verified 0 fingerprints\n"
  })
}

test "a store that an earlier version wrote still hides its pairs" with scenarios {
  with_store(() => {
    copy_first_store(to: "kept")
    expect output_of("check kept", pair_lines(0, 620)) == pair_lines(610, 620)

    _ = output_of("record kept", pair_lines(610, 615))
    _ = output_of("compact kept")
    expect output_of("check kept --today 2027-12-31", pair_lines(0, 620)) == pair_lines(615, 620)
    expect output_of("check kept --today 2028-01-01", pair_lines(0, 620)) == pair_lines(0, 620)
  })
}

test "made-up pairs repeat from run to run, and can be recorded" with scenarios {
  with_store(() => {
    expect output_of("generate 0") == ""
    expect output_of("record db", output_of("generate 5")) == "recorded 5 pairs\n"
    safe = output_of("check db", output_of("generate 8"))
    expect safe.lines().size == 3 and safe == output_of("generate 3 --skip 5")
  })
}

test "expire gives an expired season's room back to a full disk" with scenarios {
  with_used_store(() => {
    expired = read_file_bytes("db/2.filter") else panic("the store has no such file")
    fill_disk()
    expect output_of("expire db") == "deleted 2026-Q1\n"
    expect free_bytes() >= expired.size
    expect output_of("check db all") == pair_lines(4, 9)
  })
}

test "expire frees a full disk after any change was killed or failed" with scenarios {
  change = each(Change.all.filter(change => change is not :expire))
  with_used_store(() => {
    _ = simulate(() => run_command(change.arguments))
    expect_expire_frees_a_full_disk()
  })
}

// The steps are shorter than a manifest, so each file that's saved gets to be the one that fails.
test "expire frees a full disk wherever a change ran out of room" with scenarios {
  change = each(Change.all.filter(change => change is not :expire))
  with_used_store(() => {
    for room in 0..10_000 by 40 {
      fill_disk(leaving: room)
      if run_command(change.arguments).exit_code == 0 { break }
    }

    expect_expire_frees_a_full_disk()
  })
}

test "expire frees the disk each time that it fills, with no other change between" with scenarios {
  with_store(() => {
    for year in 2027..2057 {
      _ = output_of("record db --today {year}-01-01", "ann {year}")
    }

    for year in 2027..2057 {
      fill_disk()
      expect output_of("expire db") == ""
      expect output_of("check db", "ann {year}") == ""

      move_clock(24h * 365)
      fill_disk()
      expect output_of("expire db") == "deleted {year}-Q1\n"
      expect free_bytes() > 0
    }
  })
}

// What may happen to the room that an interrupted expire had made for itself.
type Meanwhile = nothing | record_takes_it | another_program_takes_it

test "an expire that's cut short on a full disk loses nothing, and the next one finishes"
    with scenarios {
  meanwhile = each(Meanwhile.all)
  with_used_store(() => {
    fill_disk()
    _ = simulate(() => run_command("expire db"))
    _ = output_of("verify db")
    expect output_of("check db old") == ""

    match meanwhile {
      :nothing => {}
      :record_takes_it => {
        _ = run_command("record db several")
        fill_disk()
      }
      :another_program_takes_it => fill_disk()
    }

    _ = output_of("expire db")
    expect read_file_bytes("db/2.filter") is none
    _ = output_of("verify db")
    expect output_of("check db old") == ""
  })
}

test "a store of the first version can be freed from its next change on" with scenarios {
  with_store(() => {
    copy_first_store(to: "kept")
    _ = output_of(each("record kept", "compact kept", "resize kept 50", "expire kept"))
    move_clock(24h * 365)
    fill_disk()
    expect output_of("expire kept") == "deleted 2027-Q1\n"
  })
}

test "a waiting serve lets expire free a full disk" with scenarios {
  with_used_store(() => {
    serve = start_command("serve db --today 2026-01-01")
    expect answers(serve, "offer ann 1 bo\n") == "show\n"
    expect_expire_frees_a_full_disk()
    expect answers(serve, "offer ann 1 bo\n") == "" and serve.exit_code() == 2
  })
}

fn limit_file_size(bytes: Int) {
  scenarios.main_host().edit_disk(disk => { disk.max_file_size = bytes })
}

// How many fingerprints each sealed filter of this year's first quarter has.
fn counts_this_season(folder: Str) -> List<Int> {
  filters = manifest_in(folder).filters.filter(filter => seasons.name(filter.season) == "2027-Q1")
  filters.map(filter => Int(filter.count()))
}

test "last season's merge that doesn't fit doesn't stop this season's pairs" with scenarios {
  recorder = each(Recorder.all)
  with_store(() => {
    _ = output_of("init big --seal-at 1000")
    limit_file_size(30_000)
    outcome = run_command("record big --today 2026-10-01", input: pair_lines(0, 8000))
    expect outcome.exit_code == 3

    recorder.expect_records("big", 8000, 10_400)
    expect output_of("check big", pair_lines(0, 10_400)) == ""
  })
}

test "last season's damage doesn't stop this season's pairs or merges, but is still reported"
    with scenarios {
  recorder = each(Recorder.all)
  has_log = each(false, true)
  with_store(() => {
    last_season = "record db --today 2026-10-01"
    stopped = CommandResult { exit_code: 3, stderr: "seen: \"db/1.filter\" is damaged\n" }
    _ = output_of(last_season, pair_lines(0, 3))
    flip_a_bit("db/1.filter")
    expect run_command(last_season, input: pair_lines(3, 6)) == stopped
    if has_log { _ = output_of(last_season, "ann bo") }

    recorder.expect_records("db", 6, 15)
    expect counts_this_season("db") == [6, 3]
    for command in ["check db", "verify db", "compact db", "resize db 50"] {
      expect run_command(command, input: pair_lines(0, 3)) == stopped
    }
  })
}

type Few = Int where 0 <= it <= 7
type OldQuarter = Int where 0 <= it < 2

// Some pairs of last year are recorded, its filters are harmed, and some of this season's follow.
data Round { quarter: OldQuarter, old_count: Few, harm: Harm, recorder: Recorder, count: Few }

type Rounds = List<Round> where it.size <= 6

test "a season is recorded and merged the same, whatever befalls the others' filters" (
  rounds: Rounds,
) with scenarios {
  with_store(() => {
    for folder in ["sound", "harmed"] { _ = output_of("init {folder} --seal-at 3") }
    for number, round in rounds {
      from = number * 10
      day = "--today 2026-{["07", "10"][round.quarter]}-01"
      _ = output_of("record sound {day}", pair_lines(from, from + round.old_count))
      _ = run_command("record harmed {day}", input: pair_lines(from, from + round.old_count))

      for filter in manifest_in("harmed").filters {
        path = "harmed/{filter.name()}"
        is_old = seasons.name(filter.season) != "2027-Q1"
        if is_old and read_file_bytes(path) is not none { round.harm.apply(path) }
      }

      for folder in ["sound", "harmed"] {
        round.recorder.expect_records(folder, from, from + round.count)
      }

      expect counts_this_season("harmed") == counts_this_season("sound")
    }
  })
}

test "a file that can't be deleted stops no change, and only expire names it" with scenarios {
  with_store(() => {
    _ = output_of("init old --seal-at 10")
    record_expired("old", "2025-10-01", "2025-Q4", pair_lines(0, 30))
    obstruct("old/3.filter")
    stderr = "seen: \"old/3.filter\": the folder isn't empty\n"
    expect run_command("expire old")
      == CommandResult { exit_code: 3, stdout: "deleted 2025-Q4\n", stderr }
    expect read_file_bytes("old/4.filter") is none

    for number, recorder in Recorder.all {
      recorder.expect_records("old", number * 15, number * 15 + 15)
    }

    for command in ["compact old", "resize old 50", "verify old"] { _ = output_of(command) }
    expect run_command("expire old") == CommandResult { exit_code: 3, stderr }

    remove_file("old/3.filter/x")
    expect output_of("expire old") == ""
  })
}

test "recording goes on past an old season's damage and a file that's in the way" with scenarios {
  with_no_store(() => {
    _ = output_of("init db --one-in 1000000000000 --expected-pairs 100 --seal-at 3")
    record_expired("db", "2020-01-01", "2020-Q1", "ann bo\nann cy\nann di\nann ed\nann flo\n")
    write_file("db/1.filter", "oops\n")
    passes = "gus hal ida jo kim lee max".words().map(profile => "pass ann {profile}\n").join("")
    offer = "offer ann 3 gus bo jo max flo ned\n"
    expect run_command("serve db --today 2021-01-01", input: passes + offer) == CommandResult {
      stdout: "{"ok\n".repeat(7)}show bo flo ned\n",
      stderr: expiry_warning("2021-Q1"),
    }

    seven = "bo ann\nbo cy\nbo di\nbo ed\nbo flo\nbo gus\nbo hal\n"
    record_expired("db", "2020-04-01", "2020-Q2", seven)
    expect run_command("verify db")
      == CommandResult { exit_code: 3, stderr: "seen: \"db/1.filter\" is damaged\n" }

    obstruct("db/1.log")
    record_expired("db", "1970-01-01", "1970-Q1", "cy ann\n")
    expect run_command("expire db") == CommandResult {
      exit_code: 3,
      stdout: "deleted 1970-Q1\ndeleted 2020-Q1\ndeleted 2020-Q2\ndeleted 2021-Q1\n",
      stderr: "seen: \"db/1.log\": the folder isn't empty\n",
    }

    last = "pass di ann\npass di bo\npass di cy\npass di ed\noffer di 2 ann ed flo bo gus hal\n"
    expect output_of("serve db", last) == "ok\nok\nok\nok\nshow flo gus\n"
  })
}

type FileNumber = Int where 1 <= it <= 12

// Something takes a file's name, unless that file is in use, and then the store is changed.
data Obstacle { number: FileNumber, is_log: Bool, then: Step }

type Obstacles = List<Obstacle> where it.size <= 12

fn names_in_use(manifest: manifests.Manifest) -> List<Text> {
  var names = manifest.filters.map(filter => filter.name())
  if manifest.log is some(log) { names.push(log.name()) }
  names
}

test "whichever names are in the way, each change works and clears away all else" (
  obstacles: Obstacles,
) with scenarios {
  with_store(() => {
    var stuck = Map<Text, Int>()
    for obstacle in obstacles {
      name = "{obstacle.number}.{if obstacle.is_log { "log" } else { "filter" }}"
      if not names_in_use(manifest_in("db")).has(name) {
        obstruct("db/{name}")
        stuck[name] = obstacle.number
      }

      match obstacle.then {
        :record(from, count) => {
          Recorder.all[from % 3].expect_records("db", from, from + count)
          expect output_of("check db", pair_lines(from, from + count)) == ""
        }
        :compact => _ = output_of("compact db")
        :resize(load) => _ = output_of("resize db {load}")
        :expire => {
          outcome = run_command("expire db")
          reached = manifest_in("db").next_id
          if stuck.any((_, number) => number <= reached) {
            expect outcome.exit_code == 3
            expect stuck.any((each_name, _) => outcome.stderr.contains("db/{each_name}"))
          } else {
            expect (outcome.exit_code, outcome.stderr) == (0, "")
          }
        }
        :next_season => move_clock(24h * 91)
        :power_cut => {}  // It could bring back a file that was cleared away.
      }

      _ = output_of("verify db")
      files = scenarios.main_host().edit_disk(disk => disk.files.keys())
      expect files.count(path => path.ends_with(".log") or path.ends_with(".filter"))
        == names_in_use(manifest_in("db")).size
    }
  })
}

test "expire names what a killed save left, if that can't be deleted" with scenarios {
  path = "db/.{each("manifest", "1.filter")}.0123456789abcdef.saving~"
  with_store(() => {
    obstruct("db/.notes.0123456789abcdef.saving~")
    expect output_of("expire db") == ""

    obstruct(path)
    each(Recorder.all).expect_records("db", 0, 4)
    outcome = run_command("expire db")
    expect outcome.exit_code == 3 and outcome.stderr.contains(path)
  })
}

test "made-up pairs are the same in every version" with scenarios {
  with_store(() => {
    expect output_of("generate 2 --skip 1") == "m2433363436 p2298633409\nm2539140574 p479680206\n"
  })
}
