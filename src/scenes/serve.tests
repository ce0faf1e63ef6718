// `serve` answers each request in order, as it arrives.
import server/scenarios { CommandResult, read_file_bytes, run_command, start_command, write_file }
import ../main { with_no_store }
import ../refusals { Refusal }
import ../spare
import ./helpers {
  answers, copy_first_store, disk_changes, expiry_warning, manifest_in, output_of, pair_lines,
  pass_lines, record_expired, with_store,
}

test "serve takes passes and answers offers, beside the other commands" with scenarios {
  with_no_store(() => {
    _ = output_of("init db --one-in 1000000000000 --expected-pairs 100 --seasons 2 --seal-at 3")
    record_expired("db", "2020-03-31", "2020-Q1", "ann bo\n")
    first = "offer ann 2 bo cy cy di ed\npass ann cy\noffer ann 2 bo cy cy di ed\npass ann di\n"
      + "pass ann di\npass ann ed\noffer ann 5 bo cy di ed\noffer cy 1000000 ann Ann ann\n"
      + "offer ann 1\n"
    expect run_command("serve db --today 2020-04-01", input: first) == CommandResult {
      stdout: "show cy di\nok\nshow di ed\nok\nok\nok\nshow\nshow ann Ann\nshow\n",
      stderr: expiry_warning("2020-Q2"),
    }

    second = "pass ann\n\n\u{feff}pass\t7  42\r\noffer 7 0 42\noffer 7 +2 42\nPASS 7 43\n"
      + "pass 7 44 45\noffer 7 1000001 42\noffer 7 09 42 042 43 44\r\npass 7 46"
    expect run_command("serve db --today 2020-06-30", input: second) == CommandResult {
      exit_code: 1,
      stdout: "error 1\nok\nerror 4\nerror 5\nerror 6\nerror 7\nerror 8\nshow 042 43 44\nerror 10\n",
      stderr: expiry_warning("2020-Q2"),
    }

    candidates = "ann bo\nann cy\nann ed\nann flo\n7 42\n7 46\ncy ann\n"
    expect output_of("check db --today 2020-06-30", candidates) == "ann flo\n7 46\ncy ann\n"

    third = "offer ann 2 cy bo di flo gus\npass ann bo\noffer ann 2 cy bo di flo gus\n"
    expect run_command("serve db --today 2020-07-01", input: third) == CommandResult {
      stdout: "show bo flo\nok\nshow flo gus\n",
      stderr: expiry_warning("2020-Q3"),
    }

    expect output_of("expire db") == "deleted 2020-Q1\ndeleted 2020-Q2\ndeleted 2020-Q3\n"
    fourth = "pass ann gus\noffer ann 1 bo\npass ann hal\n"
    expect run_command("serve db --today 2020-10-01", input: fourth) == CommandResult {
      exit_code: 2,
      stdout: "ok\n",
      stderr: "{expiry_warning("2020-Q4")}seen: {Refusal.season_deleted.message}\n",
    }

    expect output_of("verify db") == "verified 1 fingerprint\n"
  })
}

test "serve is refused before any input if there's no store" with scenarios {
  with_store(() => {
    serve = start_command("serve {each("elsewhere", ".")}")
    expect serve.wait_for_exit(1s) == 2
    expect serve.stderr() == "seen: that folder has no store in it\n"
  })
}

test "serve holds no answer back for the rest of a line" with scenarios {
  with_store(() => {
    serve = start_command("serve db")
    expect answers(serve, "pass ann bo\n\nann\npass ann c") == "ok\nerror 3\n"
    expect answers(serve, "y\r") == ""
    expect answers(serve, "\noffer ann 9 bo c cy\n ") == "ok\nshow c\n"
    serve.close_input()
    expect serve.wait_for_exit(1s) == 1 and serve.stderr() == ""
  })
}

test "a serve that gets no pass writes nothing" with scenarios {
  with_store(() => {
    copy_first_store(to: "kept")
    before = disk_changes()
    expect run_command("serve kept", input: "offer m0 2 p0 p999\npass m0\npass m0 p999")
      == CommandResult { exit_code: 1, stdout: "show p999\nerror 2\nerror 3\n" }
    expect disk_changes() == before

    expect output_of("serve kept", "pass m0 p999\n") == "ok\n"
    expect spare.names.all(name => read_file_bytes("kept/{name}") is not none)
  })
}

test "passes leave the same filters and log as a record of their pairs" with scenarios {
  count = each(1, 3, 7, 40)
  with_store(() => {
    write_file("twin/manifest", manifest_in("db").encode())
    _ = output_of("record twin", pair_lines(0, count))
    expect output_of("serve db", pass_lines(0, count)) == "ok\n".repeat(count)
    expect output_of("status db") == output_of("status twin")
  })
}
