// `record` and `serve` warn of a season that has expired, and of a store that's over its limit.
import server/scenarios { CommandResult, move_clock, run_command, start_command }
import ./helpers {
  answers, expiry_warning, fill_disk, init_tiny, limit_warning, output_of, pair_lines, pass_lines,
  with_store,
}

test "a record warns after a mistyped year" with scenarios {
  with_store(() => {
    expect run_command("record db --today 2017-01-08", input: "ann bo") == CommandResult {
      stdout: "recorded 1 pair\n",
      stderr: "seen: warning: 2017-Q1 has already expired, so these pairs won't be hidden\n",
    }
  })
}

type FewSeasons = Int where 1 <= it <= 5
type NearYear = Int where 2025 <= it <= 2028
type Month = Int where 1 <= it <= 12
type Days = Int where -400 <= it <= 400

test "a record warns just when a check would then offer its pair, however long it took" (
  kept: FewSeasons,
  year: NearYear,
  month: Month,
  clock_moves: Days,
) with scenarios {
  with_store(() => {
    _ = output_of("init other --seasons {kept}")
    record = start_command("record other --today {year}-{month.zero_pad(2)}-01")
    record.type_text("ann bo\n")
    expect record.wait_for_exit(1s) is none
    move_clock(24h * clock_moves)
    record.close_input()
    expect record.wait_for_exit(1s) == 0 and record.stdout() == "recorded 1 pair\n"

    is_offered = output_of("check other", "ann bo") != ""
    season = "{year}-Q{month.ceil_div(3)}"
    expect record.stderr() == if is_offered { expiry_warning(season) } else { "" }
  })
}

test "a record warns if the current season expires while it runs" with scenarios {
  with_store(() => {
    _ = output_of("init brief --seasons 1")
    record = start_command("record brief")
    record.type_text("ann bo\n")
    expect record.wait_for_exit(1s) is none
    move_clock(24h * 31)
    record.close_input()
    expect record.wait_for_exit(1s) == 0 and record.stderr() == expiry_warning("2027-Q1")
  })
}

test "a record warns of an expired season first, and only if it recorded a pair" with scenarios {
  with_store(() => {
    init_tiny()
    count = each(0, 1, 2, 8)
    has_bad_line = each(false, true)
    input = pair_lines(0, count) + if has_bad_line { "ann\n" } else { "" }

    var expected = CommandResult { stdout: "recorded {count.with_noun("pair", "pairs")}\n" }
    if count > 0 { expected.stderr += expiry_warning("2017-Q1") }
    if count == 8 { expected.stderr += limit_warning }
    if has_bad_line {
      expected.stderr += "seen: line {count + 1} isn't MEMBER PROFILE\n"
      expected.exit_code = 1
    }

    // The second time, every pair is a repeat.
    for _ in 0..2 {
      expect run_command("record tiny --today 2017-01-08", input: input) == expected
    }
  })
}

test "a record that fails warns first, just if it had recorded a pair" with scenarios {
  with_store(() => {
    // It either has another season's log to seal first, or a filter of its own to merge with.
    earlier = "record db --today {each("2027-01-08", "2017-01-08")}"
    expect run_command(earlier, input: pair_lines(10, 14)).exit_code == 0
    fill_disk(leaving: each(0..30) * 500)
    outcome = run_command("record db --today 2017-01-08", input: pair_lines(0, 7))
    has_recorded = output_of("check db --today 2017-01-08", pair_lines(0, 1)) == ""
    warning = if has_recorded { expiry_warning("2017-Q1") } else { "" }
    expect outcome.stderr.strip_prefix(warning) is some(rest)
      and rest.lines().size == if outcome.exit_code == 0 { 0 } else { 1 }
  })
}

test "a store that outgrows its limit warns and stops merging, but still records" with scenarios {
  with_store(() => {
    init_tiny()
    expect run_command("record tiny", input: pair_lines(0, 8))
      == CommandResult { stdout: "recorded 8 pairs\n", stderr: limit_warning }

    expect output_of("compact tiny").ends_with(" in 3 filters\n")
    expect output_of("check tiny", pair_lines(0, 9)) == pair_lines(8, 9)
  })
}

test "serve gives each warning once, at the first pass that it applies to" with scenarios {
  with_store(() => {
    init_tiny("--seasons 1")
    serve = start_command("serve tiny --today 2027-03-01")
    _ = answers(serve, pass_lines(0, 3))
    move_clock(24h * 31)
    expect answers(serve, "offer m0 1 p0\n") == "show\n" and serve.stderr() == ""
    expect answers(serve, pass_lines(2, 4)) == "ok\nok\n"
    expect serve.stderr() == expiry_warning("2027-Q1")

    for number in 4..8 {
      expect answers(serve, pass_lines(number, number + 1)) == "ok\n"
      expect serve.stderr() == expiry_warning("2027-Q1") + limit_warning
    }
  })
}
