// Seasons don't mix: a pair is hidden until its own season expires, and only `expire` deletes it.
import server/scenarios { CommandResult, move_clock, read_file_bytes, run_command, start_command }
import ./helpers { answers, output_of, pair_lines, record_expired, with_store }

test "a pair is hidden until its own season expires" with scenarios {
  with_store(() => {
    _ = output_of("record db", "ann bo\nann cy")
    _ = output_of("record db --today 2027-04-01", "ann cy")
    expect output_of("check db --today 2027-06-30", "ann bo\nann cy") == ""
    expect output_of("check db --today 2027-07-01", "ann bo\nann cy") == "ann bo\n"
    move_clock(24h * 214)
    expect output_of("check db", "ann bo\nann cy") == "ann bo\nann cy\n"
  })
}

test "status marks a season as expired by --today, or else by the clock" with scenarios {
  with_store(() => {
    _ = output_of("record db", "ann bo")
    expect output_of("status db").starts_with("2027-Q1\n")
    expect output_of("status db --today 2027-07-01").starts_with("2027-Q1 (expired)\n")

    move_clock(24h * 365)
    expect output_of("status db").starts_with("2027-Q1 (expired)\n")
    expect output_of("status db --today 2027-06-30").starts_with("2027-Q1\n")
  })
}

test "expire deletes the files of expired seasons, and no others" with scenarios {
  with_store(() => {
    _ = output_of("record db --today 2026-10-01", pair_lines(0, 3))
    record_expired("db", "2026-09-30", "2026-Q3", pair_lines(3, 6))
    record_expired("db", "2025-01-01", "2025-Q1", pair_lines(6, 7))
    expect output_of("expire db") == "deleted 2025-Q1\ndeleted 2026-Q3\n"
    expect output_of("expire db") == ""

    expect ["1.filter", "2.filter", "3.log"].map(name => read_file_bytes("db/{name}") is not none)
      == [true, false, false]
    expect output_of("check db", pair_lines(0, 7)) == pair_lines(3, 7)
  })
}

test "a clock that jumps ahead and back never lets a pair through afterward" with scenarios {
  with_store(() => {
    _ = output_of("record db", "ann bo")
    move_clock(24h * 3650)
    _ = output_of("record db", "ann cy")
    _ = output_of("compact db")
    expect output_of("check db --today 2027-03-02", "ann bo\nann cy") == ""

    expect output_of("expire db") == "deleted 2027-Q1\n"
    move_clock(24h * -3650)
    expect run_command("check db", input: "ann bo") == CommandResult {
      exit_code: 2,
      stderr: "seen: a season that hadn't expired by that day has been deleted; is the date right?\n",
    }
  })
}

test "a serve that runs into a new quarter records there, and stops hiding the expired one"
    with scenarios {
  with_store(() => {
    serve = start_command("serve db")
    expect answers(serve, "pass ann bo\npass ann cy\n") == "ok\nok\n"
    move_clock(24h * 31)
    expect answers(serve, "pass ann cy\noffer ann 3 bo cy di\n") == "ok\nshow di\n"
    move_clock(24h * 91)
    expect answers(serve, "offer ann 3 bo cy di\n") == "show bo di\n"
    move_clock(24h * 92)
    expect answers(serve, "offer ann 3 bo cy di\n") == "show bo cy di\n" and serve.stderr() == ""
  })
}

test "a pass that waits for its turn into the next quarter is recorded there" with scenarios {
  with_store(() => {
    record = start_command("record db")
    expect record.wait_for_exit(1s) is none
    serve = start_command("serve db")
    expect answers(serve, "pass ann bo\n") == ""
    move_clock(24h * 31)
    record.close_input()
    expect answers(serve, "") == "ok\n" and output_of("status db").starts_with("2027-Q2\n")
  })
}
