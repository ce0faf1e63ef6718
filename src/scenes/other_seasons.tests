// A `record` or a pass never fails because another season's filters can't be merged.
import server/scenarios { CommandResult, read_file_bytes, run_command, write_file }
import ../main { with_no_store }
import ../seasons
import ./helpers {
  Harm, Recorder, expiry_warning, flip_a_bit, manifest_in, obstruct, output_of, pair_lines,
  record_expired, with_store,
}

fn limit_file_size(bytes: Int) {
  scenarios.main_host().edit_disk(disk => { disk.max_file_size = bytes })
}

// How many fingerprints each sealed filter of this year's first quarter has.
fn counts_this_season(folder: Str) -> List<Int> {
  filters = manifest_in(folder).filters.filter(filter => seasons.name(filter.season) == "2027-Q1")
  filters.map(filter => Int(filter.count()))
}

test "last season's merge that doesn't fit doesn't stop this season's pairs" with scenarios {
  recorder = each(Recorder.all)
  with_store(() => {
    _ = output_of("init big --seal-at 1000")
    limit_file_size(30_000)
    outcome = run_command("record big --today 2026-10-01", input: pair_lines(0, 8000))
    expect outcome.exit_code == 3

    recorder.expect_records("big", 8000, 10_400)
    expect output_of("check big", pair_lines(0, 10_400)) == ""
  })
}

test "last season's damage doesn't stop this season's pairs or merges, but is still reported"
    with scenarios {
  recorder = each(Recorder.all)
  has_log = each(false, true)
  with_store(() => {
    last_season = "record db --today 2026-10-01"
    stopped = CommandResult { exit_code: 3, stderr: "seen: \"db/1.filter\" is damaged\n" }
    _ = output_of(last_season, pair_lines(0, 3))
    flip_a_bit("db/1.filter")
    expect run_command(last_season, input: pair_lines(3, 6)) == stopped
    if has_log { _ = output_of(last_season, "ann bo") }

    recorder.expect_records("db", 6, 15)
    expect counts_this_season("db") == [6, 3]
    for command in ["check db", "verify db", "compact db", "resize db 50"] {
      expect run_command(command, input: pair_lines(0, 3)) == stopped
    }
  })
}

type Few = Int where 0 <= it <= 7
type OldQuarter = Int where 0 <= it < 2

// Some pairs of last year are recorded, its filters are harmed, and some of this season's follow.
data Round { quarter: OldQuarter, old_count: Few, harm: Harm, recorder: Recorder, count: Few }

type Rounds = List<Round> where it.size <= 6

test "a season is recorded and merged the same, whatever befalls the others' filters" (
  rounds: Rounds,
) with scenarios {
  with_store(() => {
    for folder in ["sound", "harmed"] { _ = output_of("init {folder} --seal-at 3") }
    for number, round in rounds {
      from = number * 10
      day = "--today 2026-{["07", "10"][round.quarter]}-01"
      _ = output_of("record sound {day}", pair_lines(from, from + round.old_count))
      _ = run_command("record harmed {day}", input: pair_lines(from, from + round.old_count))

      for filter in manifest_in("harmed").filters {
        path = "harmed/{filter.name()}"
        is_old = seasons.name(filter.season) != "2027-Q1"
        if is_old and read_file_bytes(path) is not none { round.harm.apply(path) }
      }

      for folder in ["sound", "harmed"] {
        round.recorder.expect_records(folder, from, from + round.count)
      }

      expect counts_this_season("harmed") == counts_this_season("sound")
    }
  })
}

test "recording goes on past an old season's damage and a file that's in the way" with scenarios {
  with_no_store(() => {
    _ = output_of("init db --one-in 1000000000000 --expected-pairs 100 --seal-at 3")
    record_expired("db", "2020-01-01", "2020-Q1", "ann bo\nann cy\nann di\nann ed\nann flo\n")
    write_file("db/1.filter", "oops\n")
    passes = "gus hal ida jo kim lee max".words().map(profile => "pass ann {profile}\n").join("")
    offer = "offer ann 3 gus bo jo max flo ned\n"
    expect run_command("serve db --today 2021-01-01", input: passes + offer) == CommandResult {
      stdout: "{"ok\n".repeat(7)}show bo flo ned\n",
      stderr: expiry_warning("2021-Q1"),
    }

    seven = "bo ann\nbo cy\nbo di\nbo ed\nbo flo\nbo gus\nbo hal\n"
    record_expired("db", "2020-04-01", "2020-Q2", seven)
    expect run_command("verify db")
      == CommandResult { exit_code: 3, stderr: "seen: \"db/1.filter\" is damaged\n" }

    obstruct("db/1.log")
    record_expired("db", "1970-01-01", "1970-Q1", "cy ann\n")
    expect run_command("expire db") == CommandResult {
      exit_code: 3,
      stdout: "deleted 1970-Q1\ndeleted 2020-Q1\ndeleted 2020-Q2\ndeleted 2021-Q1\n",
      stderr: "seen: \"db/1.log\": the folder isn't empty\n",
    }

    last = "pass di ann\npass di bo\npass di cy\npass di ed\noffer di 2 ann ed flo bo gus hal\n"
    expect output_of("serve db", last) == "ok\nok\nok\nok\nshow flo gus\n"
  })
}
