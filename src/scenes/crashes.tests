// No kill, power cut or failing disk loses a pair that was confirmed, or leaves a store to repair.
import server/scenarios { check_all_or_nothing, power_loss, read_file_bytes, run_command }
import ./helpers {
  Change, expect_expire_frees_a_full_disk, output_of, pair_lines, pass_lines, with_store,
  with_used_store,
}

fn expect_recorded(change: Change) {
  expect output_of(change.arguments.replace("record", "check")) == ""
}

test "no kill, power cut or disk failure loses a recorded pair" with scenarios {
  change = each(Change.all)
  with_used_store(() => {
    outcome = simulate(() => run_command(change.arguments))
    power_loss()
    expect output_of("check db old") == ""
    if outcome.stdout.starts_with("recorded") { expect_recorded(change) }

    // The store needs no repair, and the command can simply be run again.
    _ = output_of("verify db")
    again = output_of(change.arguments)
    power_loss()
    expect output_of("check db old") == ""
    if again.starts_with("recorded") { expect_recorded(change) }
    expect output_of("check db", "ann cy") == "ann cy\n"
  })
}

// This also crashes the second run. A record that seals commits as it goes, so it's left out.
test "a change that's interrupted twice has still happened wholly or not at all" with scenarios {
  change = each(Change.all.filter(change => change is not :seal_and_merge))
  with_used_store(() => check_all_or_nothing(change.arguments, reads: ["check db all"]))
}

test "an interrupted init leaves an empty store or none" with scenarios {
  with_used_store(() => {
    outcome = simulate(() => run_command("init new"))
    power_loss()
    if outcome.exit_code != 0 and read_file_bytes("new/manifest") is none {
      _ = output_of("init new")
    }

    expect output_of("check new old") == pair_lines(0, 4)
  })
}

// The first pass is logged, the second sets off a seal and a merge, and the third starts a log.
test "no kill, power cut or disk failure loses a pass that was answered" with scenarios {
  input = "{pass_lines(4, 5)}offer m1 2 p0 p1 p9\n{pass_lines(5, 7)}"
  whole = "ok\nshow p9\nok\nok\n"
  with_used_store(() => {
    outcome = simulate(() => run_command("serve db", input: input))
    power_loss()
    expect whole.starts_with(outcome.stdout) and (outcome.exit_code != 0 or outcome.stdout == whole)
    expect output_of("check db", pair_lines(0, 4 + outcome.stdout.count("ok"))) == ""

    _ = output_of("verify db")
    expect output_of("serve db", input) == whole
    expect_expire_frees_a_full_disk()
  })
}

// The command that confirmed nothing may have left a pair in view that isn't yet durable.
test "a pass that's sent again is safely on the disk, however far it got before" with scenarios {
  with_store(() => {
    _ = simulate(() => run_command("serve db", input: "pass ann bo\n"))
    expect output_of("serve db", "pass ann bo\n") == "ok\n"
    power_loss()
    expect output_of("check db", "ann bo") == ""
  })
}
