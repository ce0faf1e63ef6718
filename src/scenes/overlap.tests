// Commands that run at the same time lose none of each other's pairs, and readers don't wait.
import tasks
import server/scenarios { check_concurrent, power_loss, run_command, start_command }
import ./helpers { Change, answers, output_of, with_store, with_used_store }

test "a check hides a pair that was recorded while it waited for its input" with scenarios {
  with_store(() => {
    check = start_command("check db")
    check.type_text("ann bo\nann cy\n")
    expect check.wait_for_exit(1s) is none
    _ = output_of("record db", "ann bo")
    check.close_input()
    expect check.wait_for_exit(1s) == 0 and check.stdout() == "ann cy\n"
  })
}

test "two changes at once act as if one ran after the other" (first: Change, second: Change)
    with scenarios {
  with_used_store(() => check_concurrent(first.arguments, second.arguments, reads: [
    "check db all", "verify db",
  ]))
}

test "a check hides recorded pairs at every moment of a change" with scenarios {
  change = each(Change.all)
  (paused, other) = each((change.arguments, "check db old"), ("check db old", change.arguments))
  with_used_store(() => check_concurrent(paused, other, reads: ["check db all"]))
}

test "an offer doesn't wait for a writer, though a pass after it does" with scenarios {
  with_store(() => {
    record = start_command("record db")
    expect record.wait_for_exit(1s) is none
    serve = start_command("serve db")
    expect answers(serve, "offer ann 1 bo\nann\npass ann bo\noffer ann 1 bo cy di\n")
      == "show bo\nerror 2\n"

    record.type_text("ann cy\n")
    record.close_input()
    expect answers(serve, "") == "ok\nshow di\n"
  })
}

test "a serve loses no pair, and offers none, at any moment of another change" with scenarios {
  change = each(Change.all).arguments
  input = "offer m0 2 p0 p1\npass m2 p2\noffer m2 3 p0 p2 p9\n"
  reads: List<Text> = ["check db all", "verify db"]
  with_used_store(() => {
    if each(true, false) {
      check_concurrent("serve db", change, reads, first_input: input)
    } else {
      check_concurrent(change, "serve db", reads, second_input: input)
    }
  })
}

test "three serves at once lose none of each other's passes" with scenarios {
  with_store(() => {
    outcomes = simulate(() => tasks.map_index(3, worker => {
      input = "pass {worker} bo\noffer {worker} 1 bo di\npass {worker} cy\n"
      run_command("serve db", input: input)
    }))

    power_loss()
    for worker, outcome in outcomes {
      whole = "ok\nshow di\nok\n"
      expect whole.starts_with(outcome.stdout)
      expect outcome.exit_code is not 1 | 2 and (outcome.exit_code != 0 or outcome.stdout == whole)
      for profile in ["bo", "cy"].first_items(outcome.stdout.count("ok")) {
        expect output_of("check db", "{worker} {profile}") == ""
      }
    }
  })
}
