// These tests run the real main on a simulated machine, whose clock starts on 2027-03-01.
import server/scenarios {
  CommandResult, move_clock, read_file_bytes, remove_file, run_command, start_command, write_file,
}
import ./scenes { output_of, pair_lines }

// The limit is so strict that no test will meet a wrongly hidden pair, so answers can be exact.
fn with_store(scene: fn()) {
  scenarios.run(main, autostart: false, () => {
    expect output_of("init db --one-in 1000000000000 --expected-pairs 8 --seal-at 3 --seasons 2")
      == ""
    scene()
  })
}

test "a check prints the candidates that weren't recorded, as they were given" with scenarios {
  with_store(() => {
    write_file("passes", "ann bo\r\n\nann cy")
    expect output_of("record db passes") == "recorded 2 pairs\n"
    expect output_of("check db", "bo ann\nann\tbo\n \nann  di\nann cy\nbo ann")
      == "bo ann\nann  di\nbo ann\n"
    expect output_of("check db -") == ""
  })
}

test "a pair is hidden until its own season expires" with scenarios {
  with_store(() => {
    _ = output_of("record db", "ann bo\nann cy")
    _ = output_of("record db --today 2027-04-01", "ann cy")
    expect output_of("check db --today 2027-06-30", "ann bo\nann cy") == ""
    expect output_of("check db --today 2027-07-01", "ann bo\nann cy") == "ann bo\n"
    move_clock(24h * 214)
    expect output_of("check db", "ann bo\nann cy") == "ann bo\nann cy\n"
  })
}

test "a bad line stops a command, once the lines before it are dealt with" with scenarios {
  with_store(() => {
    stderr = "seen: line 3 isn't MEMBER PROFILE\n"
    expect run_command("record db", input: "ann bo\n\nann\nann cy\n")
      == CommandResult { exit_code: 1, stdout: "recorded 1 pair\n", stderr }
    expect run_command("check db", input: "ann bo\nann cy\na b c\nann di\n")
      == CommandResult { exit_code: 1, stdout: "ann cy\n", stderr }
  })
}

test "a store that's missing isn't taken for an empty one" with scenarios {
  with_store(() => {
    expect run_command("{each("check", "record")} {each("elsewhere", ".")}", input: "ann bo")
      == CommandResult { exit_code: 2, stderr: "seen: that folder has no store in it\n" }
  })
}

test "init refuses a used folder and impossible settings" with scenarios {
  with_store(() => {
    expect run_command("init db")
      == CommandResult { exit_code: 2, stderr: "seen: a new store needs an empty folder\n" }
    for option in [
      "--load 100",
      "--seal-at 0",
      "--seasons 0",
      "--one-in 0",
      "--one-in 99999999999",
    ] {
      expect run_command("init other {option}").exit_code == 2
    }
  })
}

test "no pair is offered if a file is damaged or gone" with scenarios {
  with_store(() => {
    _ = output_of("record db", pair_lines(0, 4))
    path = "db/{each("manifest", "1.filter", "2.log")}"
    var bytes = read_file_bytes(path) else panic("the store has no such file")
    bytes[bytes.size / 2] ^= 1
    write_file(path, bytes)
    expect run_command("check db", input: pair_lines(0, 4))
      == CommandResult { exit_code: 3, stderr: "seen: \"{path}\" is damaged\n" }

    remove_file(path)
    outcome = run_command("check db", input: pair_lines(0, 4))
    expect outcome.stdout == "" and outcome.exit_code == if path == "db/manifest" { 2 } else { 3 }
  })
}

test "a check hides a pair that was recorded while it waited for its input" with scenarios {
  with_store(() => {
    check = start_command("check db")
    check.type_text("ann bo\nann cy\n")
    expect check.wait_for_exit(1s) is none
    _ = output_of("record db", "ann bo")
    check.close_input()
    expect check.wait_for_exit(1s) == 0 and check.stdout() == "ann cy\n"
  })
}
