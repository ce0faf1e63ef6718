// The command line: what each command prints, and that each option takes effect. The other tests of
// whole commands are in scenes/, in a file for each rule.
import server/scenarios { CommandResult, run_command }
import ./scenes/helpers {
  copy_first_store, expiry_warning, manifest_in, output_of, pair_lines, record_expired, with_store,
}

// Runs the real main on a simulated machine, whose clock starts on 2027-03-01.
pub fn with_no_store(scene: fn()) { scenarios.run(main, autostart: false, scene) }

test "a store that's missing isn't taken for an empty one" with scenarios {
  with_store(() => {
    expect run_command("{each("check", "record")} {each("elsewhere", ".")}", input: "ann bo")
      == CommandResult { exit_code: 2, stderr: "seen: that folder has no store in it\n" }
  })
}

test "init refuses a used folder and impossible settings" with scenarios {
  with_store(() => {
    expect run_command("init db")
      == CommandResult { exit_code: 2, stderr: "seen: a new store needs an empty folder\n" }
    for option in [
      "--load 100",
      "--seal-at 0",
      "--seasons 0",
      "--one-in 0",
      "--one-in 99999999999",
    ] {
      expect run_command("init other {option}").exit_code == 2
    }
  })
}

test "status follows a store as it's compacted and resized" with scenarios {
  with_store(() => {
    _ = output_of("init big --expected-pairs 10000 --seal-at 400")
    expect output_of("status big") == "wrongly hidden: none (the limit is 1 in 1,000)\n"

    record_expired("big", "2026-01-01", "2026-Q1", "ann bo")
    expect output_of("record big", pair_lines(0, 1000)) == "recorded 1,000 pairs\n"
    expect output_of("status big").lines() == [
      "2026-Q1 (expired)",
      "  2.filter: 1 fingerprint of 25 bits, in 1,356 bytes",
      "2027-Q1",
      "  5.filter: 800 fingerprints of 25 bits, in 2,328 bytes",
      "  6.log: 200 pairs, not yet sealed",
      "wrongly hidden: 1 in 41,890 (the limit is 1 in 1,000)",
    ]

    expect output_of("compact big") == "compacted to 4,656 bytes in 2 filters\n"
    expect output_of("resize big 25") == "resized to 9,644 bytes in 2 filters\n"
    expect output_of("verify big") == "verified 1,001 fingerprints\n"
    expect output_of("check big", pair_lines(0, 1001)) == pair_lines(1000, 1001)
  })
}

test "each option of init sets its own setting, and the others keep their defaults" with scenarios {
  usual = Settings {
    one_in: 1000,
    expected_pairs: 100_000_000,
    seasons: 4,
    seal_at: 250_000,
    load: 90,
  }

  (option, expected) = each(
    ("", usual),
    ("--one-in 7", Settings { ..usual, one_in: 7 }),
    ("--expected-pairs 7", Settings { ..usual, expected_pairs: 7 }),
    ("--seasons 7", Settings { ..usual, seasons: 7 }),
    ("--seal-at 7", Settings { ..usual, seal_at: 7 }),
    ("--load 7", Settings { ..usual, load: 7 }),
  )

  with_store(() => {
    _ = output_of("init other {option}")
    expect manifest_in("other").settings == expected
  })
}

test "a sealed or a merged filter has the load that init or a resize asked for" with scenarios {
  load: Load = each(1, 50, 99)
  count: Size = each(100, 200)
  with_store(() => {
    if each(true, false) {
      _ = output_of("init other --seal-at 100 --load {load}")
    } else {
      _ = output_of("init other --seal-at 100")
      _ = output_of("resize other {load}")
    }

    _ = output_of("record other", pair_lines(0, count))
    expect manifest_in("other").filters is [filter]
      and filter.header.layout == layouts.fitting(count, filter.width(), load)
  })
}

test "old history is loaded, checked, listed and expired as the options say" with scenarios {
  uuid = "123e4567-e89b-12d3-a456-42661417400"
  with_no_store(() => {
    options = "--one-in 1000000000000 --expected-pairs 8 --seasons 2 --seal-at 4 --load 1"
    expect output_of("init db {options}") == ""
    passes = "{uuid}0 {uuid}1\n7 42\nann bo\nann cy\n"
    expect run_command("record db --today 2020-03-31", input: passes)
      == CommandResult { stdout: "recorded 4 pairs\n", stderr: expiry_warning("2020-Q1") }

    others = "{uuid}0 {uuid}2\n{uuid}3 {uuid}1\n"
    expect output_of("check db --today 2020-06-30", "{uuid}0 {uuid}1\n{others}") == others
    expect output_of("check db --today 2020-06-30", "7 42\r\n007 42\r\n7 042\n")
      == "007 42\n7 042\n"
    expect output_of("status db --today 2020-06-30").lines() == [
      "2020-Q1",
      "  1.filter: 4 fingerprints of 44 bits, in 2,444 bytes",
      "wrongly hidden: 1 in 4,398,046,511,104 (the limit is 1 in 1,000,000,000,000)",
    ]

    expect run_command("record db --today 2017-01-08", input: "di ed\ndi\ndi flo\n")
      == CommandResult {
        exit_code: 1,
        stdout: "recorded 1 pair\n",
        stderr: "{expiry_warning("2017-Q1")}seen: line 2 isn't MEMBER PROFILE\n",
      }

    expect output_of("expire db") == "deleted 2017-Q1\ndeleted 2020-Q1\n"
    expect output_of("verify db") == "verified 0 fingerprints\n"
  })
}

test "a store that an earlier version wrote still hides its pairs" with scenarios {
  with_store(() => {
    copy_first_store(to: "kept")
    expect output_of("check kept", pair_lines(0, 620)) == pair_lines(610, 620)

    _ = output_of("record kept", pair_lines(610, 615))
    _ = output_of("compact kept")
    expect output_of("check kept --today 2027-12-31", pair_lines(0, 620)) == pair_lines(615, 620)
    expect output_of("check kept --today 2028-01-01", pair_lines(0, 620)) == pair_lines(0, 620)
  })
}

test "made-up pairs repeat from run to run, and can be recorded" with scenarios {
  with_store(() => {
    expect output_of("generate 0") == ""
    expect output_of("record db", output_of("generate 5")) == "recorded 5 pairs\n"
    safe = output_of("check db", output_of("generate 8"))
    expect safe.lines().size == 3 and safe == output_of("generate 3 --skip 5")
  })
}

test "made-up pairs are the same in every version" with scenarios {
  with_store(() => {
    expect output_of("generate 2 --skip 1") == "m2433363436 p2298633409\nm2539140574 p479680206\n"
  })
}
