// A damaged file is reported, and never makes a recorded pair look safe to show.
import server/scenarios { CommandResult, remove_file, run_command, start_command, write_file }
import ./helpers {
  answers, flip_a_bit, output_of, pair_lines, pass_lines, record_expired, with_store,
}

test "no pair is offered if a file is damaged or gone" with scenarios {
  with_store(() => {
    _ = output_of("record db", pair_lines(0, 4))
    path = "db/{each("manifest", "1.filter", "2.log")}"
    flip_a_bit(path)
    expect run_command(each("check db", "verify db", "compact db"), input: pair_lines(0, 4))
      == CommandResult { exit_code: 3, stderr: "seen: \"{path}\" is damaged\n" }

    remove_file(path)
    outcome = run_command("check db", input: pair_lines(0, 4))
    expect outcome.stdout == "" and outcome.exit_code == if path == "db/manifest" { 2 } else { 3 }
  })
}

test "verify finds damage in any file, even one of an expired season" with scenarios {
  with_store(() => {
    record_expired("db", "2026-01-01", "2026-Q1", pair_lines(0, 3))
    _ = output_of("record db", pair_lines(3, 12))
    record_expired("db", "2025-01-01", "2025-Q1", "ann bo")
    path = "db/{each("1.filter", "4.filter", "5.filter", "6.log")}"
    flip_a_bit(path)
    expect run_command("verify db")
      == CommandResult { exit_code: 3, stderr: "seen: \"{path}\" is damaged\n" }
  })
}

test "serve stops as check does if a file is damaged or gone, though it had read it"
    with scenarios {
  with_store(() => {
    serve = start_command("serve db")
    expect answers(serve, "{pass_lines(0, 4)}offer m0 1 p0\n") == "ok\nok\nok\nok\nshow\n"
    path = "db/{each("manifest", "1.filter", "2.log")}"
    if each(true, false) { flip_a_bit(path) } else { remove_file(path) }

    check = run_command("check db", input: "m0 p0\n")
    expect answers(serve, "ann\noffer m0 1 p0\nann\n") == "error 6\n"
    expect serve.exit_code() == check.exit_code and serve.stderr() == check.stderr
  })
}

test "serve answers the passes that it committed before a merge failed" with scenarios {
  with_store(() => {
    _ = output_of("record db", pair_lines(0, 3))
    write_file("db/1.filter", "damaged")
    expect run_command("serve db", input: pass_lines(3, 9)) == CommandResult {
      exit_code: 3,
      stdout: "ok\nok\nok\n",
      stderr: "seen: \"db/1.filter\" is damaged\n",
    }
  })
}
