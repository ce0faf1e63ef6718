// Other people's files in a store's folder are left alone. One of the store's own that can't be
// deleted stops no change, and only `expire` names it.
import server/scenarios {
  CommandResult, move_clock, read_file, read_file_bytes, remove_file, run_command, write_file,
}
import ../manifests { Manifest }
import ./helpers {
  Recorder, Step, manifest_in, obstruct, output_of, pair_lines, record_expired, with_store,
}

fn names_in_use(manifest: Manifest) -> List<Text> {
  var names = manifest.filters.map(filter => filter.name())
  if manifest.log is some(log) { names.push(log.name()) }
  names
}

test "a day's pairs can be recorded from a file in the store's folder" with scenarios {
  with_store(() => {
    write_file("db/20270301.log", "ann bo\n")
    outcome = run_command("record db db/20270301.log")
    expect read_file("db/20270301.log") == "ann bo\n"
    expect outcome == CommandResult { stdout: "recorded 1 pair\n" }
  })
}

test "a file that can't be deleted stops no change, and only expire names it" with scenarios {
  with_store(() => {
    _ = output_of("init old --seal-at 10")
    record_expired("old", "2025-10-01", "2025-Q4", pair_lines(0, 30))
    obstruct("old/3.filter")
    stderr = "seen: \"old/3.filter\": the folder isn't empty\n"
    expect run_command("expire old")
      == CommandResult { exit_code: 3, stdout: "deleted 2025-Q4\n", stderr }
    expect read_file_bytes("old/4.filter") is none

    for number, recorder in Recorder.all {
      recorder.expect_records("old", number * 15, number * 15 + 15)
    }

    for command in ["compact old", "resize old 50", "verify old"] { _ = output_of(command) }
    expect run_command("expire old") == CommandResult { exit_code: 3, stderr }

    remove_file("old/3.filter/x")
    expect output_of("expire old") == ""
  })
}

type FileNumber = Int where 1 <= it <= 12

// Something takes a file's name, unless that file is in use, and then the store is changed.
data Obstacle { number: FileNumber, is_log: Bool, then: Step }

type Obstacles = List<Obstacle> where it.size <= 12

test "whichever names are in the way, each change works and clears away all else" (
  obstacles: Obstacles,
) with scenarios {
  with_store(() => {
    var stuck = Map<Text, Int>()
    for obstacle in obstacles {
      name = "{obstacle.number}.{if obstacle.is_log { "log" } else { "filter" }}"
      if not names_in_use(manifest_in("db")).has(name) {
        obstruct("db/{name}")
        stuck[name] = obstacle.number
      }

      match obstacle.then {
        :record(from, count) => {
          Recorder.all[from % 3].expect_records("db", from, from + count)
          expect output_of("check db", pair_lines(from, from + count)) == ""
        }
        :compact => _ = output_of("compact db")
        :resize(load) => _ = output_of("resize db {load}")
        :expire => {
          outcome = run_command("expire db")
          reached = manifest_in("db").next_id
          if stuck.any((_, number) => number <= reached) {
            expect outcome.exit_code == 3
            expect stuck.any((each_name, _) => outcome.stderr.contains("db/{each_name}"))
          } else {
            expect (outcome.exit_code, outcome.stderr) == (0, "")
          }
        }
        :next_season => move_clock(24h * 91)
        :power_cut => {}  // It could bring back a file that was cleared away.
      }

      _ = output_of("verify db")
      files = scenarios.main_host().edit_disk(disk => disk.files.keys())
      expect files.count(path => path.ends_with(".log") or path.ends_with(".filter"))
        == names_in_use(manifest_in("db")).size
    }
  })
}

test "expire names what a killed save left, if that can't be deleted" with scenarios {
  path = "db/.{each("manifest", "1.filter")}.0123456789abcdef.saving~"
  with_store(() => {
    obstruct("db/.notes.0123456789abcdef.saving~")
    expect output_of("expire db") == ""

    obstruct(path)
    each(Recorder.all).expect_records("db", 0, 4)
    outcome = run_command("expire db")
    expect outcome.exit_code == 3 and outcome.stderr.contains(path)
  })
}
