// No pair is confirmed by a clock that reads earlier than 2027.
import server/scenarios { CommandResult, run_command, start_command }
import ./helpers { answers, manifest_in, output_of, set_clock, with_store }

const clock_refusal = "seen: the clock reads earlier than 2027; is the clock right?\n"

test "nothing is recorded by a clock that's been reset to 1970" with scenarios {
  with_store(() => {
    serve = start_command("serve db")
    expect answers(serve, "pass ann bo\n") == "ok\n"
    before = manifest_in("db")
    set_clock(Moment.epoch())

    expect answers(serve, "offer ann 1 bo cy\nann\npass ann cy\nann\n") == "show cy\nerror 3\n"
    expect serve.exit_code() == 2 and serve.stderr() == clock_refusal
    expect run_command("record db", input: "ann cy\n")
      == CommandResult { exit_code: 2, stderr: clock_refusal }
    expect manifest_in("db") == before
  })
}

test "the clock is believed from the first day of 2027 in UTC" with scenarios {
  (command, input) = each(("record db", "ann bo\n"), ("serve db", "pass ann bo\n"))
  offset = each(24h * -40_000, 1m * -1, 0s, 24h * 40_000)
  with_store(() => {
    set_clock(Moment.from_seconds(1_798_761_600) + offset)
    outcome = run_command(command, input: input)
    expect (outcome.exit_code, outcome.stderr)
      == if offset < 0s { (2, clock_refusal) } else { (0, "") }
    expect output_of("check db", "ann bo\n") == if offset < 0s { "ann bo\n" } else { "" }
  })
}

test "a pass is refused if the clock is reset while it waits, but not a record that had begun"
    with scenarios {
  with_store(() => {
    record = start_command("record db")
    expect record.wait_for_exit(1s) is none
    serve = start_command("serve db")
    expect answers(serve, "pass ann bo\n") == ""
    set_clock(Moment.epoch())
    record.type_text("ann cy\n")
    record.close_input()
    expect answers(serve, "") == "" and serve.exit_code() == 2
    expect record.exit_code() == 0
    expect output_of("check db --today 2027-03-01", "ann bo\nann cy\n") == "ann bo\n"
  })
}

test "a clock that's been reset stops no other command, and none with --today" with scenarios {
  with_store(() => {
    set_clock(Moment.epoch())
    expect output_of("record db --today 1970-01-01", "ann bo\n") == "recorded 1 pair\n"
    expect output_of("serve db --today 1970-01-01", "pass ann cy\n") == "ok\n"
    expect output_of("check db", "ann bo\nann cy\nann di\n") == "ann di\n"
    for command in [
      "init new", "status db", "verify db", "compact db", "resize db 50", "expire db",
    ] {
      _ = output_of(command)
    }
  })
}
