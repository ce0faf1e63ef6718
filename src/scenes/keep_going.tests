// `--keep-going` gets past a damaged filter and nothing else, and changes nothing on a sound store.
import server/scenarios {
  CommandResult, check_concurrent, move_clock, read_file_bytes, remove_file, run_command,
  start_command, write_file,
}
import ../filter_writer { Header }
import ../fingerprints
import ../main { with_no_store }
import ../pairs
import ../refusals { Refusal }
import ../slot_set
import ./helpers {
  Change, Harm, answers, damage_warning, disk_changes, expiry_warning, manifest_in, output_of,
  pair_lines, pass_lines, record_expired, with_store, with_used_store,
}

// Whether it spoils this block of a filter. Beyond the last, the manifest says that there's
// nothing.
fn Harm.spoils(self, block: Int, block_count: Int) -> Bool {
  block < block_count and match self {
    :flip => block == block_count / 2
    :lengthen => false
    :halve => block >= block_count / 2
    :overwrite | :remove => true
  }
}

test "a check that keeps going shows what it can, hides what was recorded and writes nothing"
    with scenarios {
  harm = each(Harm.all)
  with_store(() => {
    _ = output_of("init big --one-in 1000000000000 --expected-pairs 999 --seal-at 200 --load 1")
    _ = output_of("record big", pair_lines(0, 210))
    harm.apply("big/1.filter")
    before = disk_changes()
    outcome = run_command("check big --keep-going", input: pair_lines(0, 2210))
    expect outcome.exit_code == 3 and disk_changes() == before
    expect outcome.stderr == damage_warning("big/1.filter", is_missing: harm is :remove)

    // The filter is so sparse that a lookup needs only the block of its home.
    manifest = manifest_in("big")
    Header { layout, block_count, .. } = manifest.filters[0].header
    expect outcome.stdout.lines() == pair_lines(210, 2210).lines().filter(line => {
      pair = pairs.parse(line) else panic("each line is a pair")
      (home, _) = layout.split(fingerprints.of(pair.hash(manifest.key), layout.width))
      not harm.spoils(home / slot_set.slots_per_block, block_count)
    })
  })
}

test "each damaged filter is named, though the first has hidden every pair" with scenarios {
  (first, second) = (each(Harm.all), each(Harm.all))
  with_store(() => {
    _ = output_of("record db", pair_lines(0, 3))
    _ = output_of("record db --today 2027-04-01", pair_lines(3, 6))
    first.apply("db/1.filter")
    second.apply("db/2.filter")
    outcome = run_command("check db --keep-going", input: pair_lines(0, 6))
    expect (outcome.exit_code, outcome.stdout) == (3, "")
    expect outcome.stderr.lines().sorted()
      == (
        damage_warning("db/1.filter", first is :remove)
          + damage_warning("db/2.filter", second is :remove)
      ).lines()
  })
}

test "a check warns just where it would have stopped, and still reports a bad line" with scenarios {
  harm = each(Harm.all)
  input = each("", "ann\n", "m0 p1\n", "m0 p0\n", "m0 p0\nann\nann bo\n")
  with_store(() => {
    _ = output_of("record db", pair_lines(0, 4))
    sound = run_command("check db", input: input)
    expect run_command("check db --keep-going", input: input) == sound

    harm.apply("db/1.filter")
    has_stopped = run_command("check db", input: input).exit_code == 3
    stderr = damage_warning("db/1.filter", harm is :remove) + sound.stderr
    expect run_command("check db --keep-going", input: input)
      == if has_stopped { CommandResult { exit_code: 3, stderr } } else { sound }
  })
}

test "a refusal keeps its exit code after a warning of damage" with scenarios {
  with_used_store(() => {
    _ = output_of("expire db")
    remove_file("db/3.filter")
    expect run_command("check db old --keep-going --today 2026-01-01") == CommandResult {
      exit_code: 2,
      stderr: "{damage_warning("db/3.filter", true)}seen: {Refusal.season_deleted.message}\n",
    }
  })
}

test "a damaged log or manifest stops a command that keeps going, as it does any other"
    with scenarios {
  with_store(() => {
    _ = output_of("record db", pair_lines(0, 4))
    each(Harm.flip, Harm.halve, Harm.remove).apply("db/{each("manifest", "2.log")}")
    (command, input) = each(("check db", "ann bo\n"), ("serve db", "offer ann 1 bo\n"))
    stopped = run_command(command, input: input)
    expect stopped.exit_code >= 2 and run_command("{command} --keep-going", input: input) == stopped
  })
}

test "no other command takes --keep-going" with scenarios {
  command = each(
    "init new",
    "record db",
    "status db",
    "verify db",
    "compact db",
    "resize db 50",
    "expire db",
    "generate 1",
  )

  with_store(() => {
    outcome = run_command("{command} --keep-going")
    expect outcome.exit_code == 2 and outcome.stderr.contains("--keep-going")
  })
}

test "serve and check keep going past a filter until it expires, but not past a log"
    with scenarios {
  with_no_store(() => {
    _ = output_of("init db --one-in 1000000000000 --expected-pairs 100 --seasons 2 --seal-at 3")
    record_expired("db", "2020-03-31", "2020-Q1", "ann bo\nann cy\nann di\n")
    serve = "serve db --keep-going --today 2020-04-01"
    expect run_command(serve, input: "pass ann ed\noffer ann 2 bo ed flo gus hal\n")
      == CommandResult { stdout: "ok\nshow flo gus\n", stderr: expiry_warning("2020-Q2") }

    write_file("db/1.filter", "oops\n")
    expect run_command("serve db --today 2020-04-01", input: "offer ann 1 ed\npass ann gus\n")
      == CommandResult { exit_code: 3, stderr: "seen: \"db/1.filter\" is damaged\n" }

    warning = damage_warning("db/1.filter")
    requests = "offer ann 1 ed\npass ann flo\noffer ann\noffer ann 2 flo ed\n"
    expect run_command(serve, input: requests) == CommandResult {
      exit_code: 3,
      stdout: "show\nok\nerror 3\nshow\n",
      stderr: warning + expiry_warning("2020-Q2"),
    }

    expect run_command("check db --keep-going --today 2020-06-30", input: "ann flo\nann\n")
      == CommandResult { exit_code: 3, stderr: "{warning}seen: line 2 isn't MEMBER PROFILE\n" }
    candidates = "ann bo\nann ed\nann flo\nann gus\n"
    expect output_of("check db --keep-going --today 2020-07-01", candidates) == "ann bo\nann gus\n"

    write_file("db/2.log", "oops\n")
    expect run_command("serve db --keep-going --today 2020-07-01", input: "offer ann 1 gus\n")
      == CommandResult { exit_code: 3, stderr: "seen: \"db/2.log\" is damaged\n" }
  })
}

test "a running serve warns once, and answers in full when the filter has expired or is mended"
    with scenarios {
  harm = each(Harm.flip, Harm.halve, Harm.remove)
  has_expired = each(true, false)
  offer = "offer m0 2 p0 p9\n"
  with_store(() => {
    serve = start_command("serve db --keep-going")
    expect answers(serve, pass_lines(0, 3) + offer) == "ok\nok\nok\nshow p9\n"
    sound = read_file_bytes("db/1.filter") else panic("the store has no such file")
    harm.apply("db/1.filter")
    warning = damage_warning("db/1.filter", harm is :remove)
    expect answers(serve, offer) == "show\n" and serve.stderr() == warning

    write_file("db/1.filter", "another kind of damage")
    expect answers(serve, "{offer}pass ann bo\n{offer}") == "show\nok\nshow\n"

    if has_expired { move_clock(24h * 122) } else { write_file("db/1.filter", sound) }
    expect answers(serve, offer) == if has_expired { "show p0 p9\n" } else { "show p9\n" }
    serve.close_input()
    expect serve.wait_for_exit(1s) == 3 and serve.stderr() == warning
  })
}

test "a pass whose merge needs a damaged filter stops a serve that keeps going" with scenarios {
  with_store(() => {
    _ = output_of("record db", pair_lines(0, 3))
    write_file("db/1.filter", "damaged")
    expect run_command("serve db --keep-going", input: "offer m0 1 p0\n{pass_lines(3, 9)}")
      == CommandResult {
        exit_code: 3,
        stdout: "show\nok\nok\nok\n",
        stderr: "{damage_warning("db/1.filter")}seen: \"db/1.filter\" is damaged\n",
      }
  })
}

test "a check that keeps going takes no moment of a change for damage" with scenarios {
  change = each(Change.all)
  check = "check db all --keep-going"
  (paused, other) = each((change.arguments, check), (check, change.arguments))
  with_used_store(() => {
    write_file("all", "{pair_lines(0, 4)}ann cy\n")
    check_concurrent(paused, other, reads: [check])
  })
}

test "a serve that keeps going takes no moment of a change for damage" with scenarios {
  change = each(Change.all).arguments
  with_used_store(() => {
    check_concurrent(
      "serve db --keep-going",
      change,
      ["verify db"],
      first_input: "offer m0 3 p0 p1 p9\n",
    )
  })
}
