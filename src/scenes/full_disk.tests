// `expire` frees a full disk, whatever came before it.
import server/scenarios { move_clock, read_file_bytes, run_command, start_command }
import ./helpers {
  Change, answers, copy_first_store, expect_expire_frees_a_full_disk, fill_disk, free_bytes,
  output_of, pair_lines, with_store, with_used_store,
}

test "expire gives an expired season's room back to a full disk" with scenarios {
  with_used_store(() => {
    expired = read_file_bytes("db/2.filter") else panic("the store has no such file")
    fill_disk()
    expect output_of("expire db") == "deleted 2026-Q1\n"
    expect free_bytes() >= expired.size
    expect output_of("check db all") == pair_lines(4, 9)
  })
}

test "expire frees a full disk after any change was killed or failed" with scenarios {
  change = each(Change.all.filter(change => change is not :expire))
  with_used_store(() => {
    _ = simulate(() => run_command(change.arguments))
    expect_expire_frees_a_full_disk()
  })
}

// The steps are shorter than a manifest, so each file that's saved gets to be the one that fails.
test "expire frees a full disk wherever a change ran out of room" with scenarios {
  change = each(Change.all.filter(change => change is not :expire))
  with_used_store(() => {
    for room in 0..10_000 by 40 {
      fill_disk(leaving: room)
      if run_command(change.arguments).exit_code == 0 { break }
    }

    expect_expire_frees_a_full_disk()
  })
}

test "expire frees the disk each time that it fills, with no other change between" with scenarios {
  with_store(() => {
    for year in 2027..2057 {
      _ = output_of("record db --today {year}-01-01", "ann {year}")
    }

    for year in 2027..2057 {
      fill_disk()
      expect output_of("expire db") == ""
      expect output_of("check db", "ann {year}") == ""

      move_clock(24h * 365)
      fill_disk()
      expect output_of("expire db") == "deleted {year}-Q1\n"
      expect free_bytes() > 0
    }
  })
}

// What may happen to the room that an interrupted expire had made for itself.
type Meanwhile = nothing | record_takes_it | another_program_takes_it

test "an expire that's cut short on a full disk loses nothing, and the next one finishes"
    with scenarios {
  meanwhile = each(Meanwhile.all)
  with_used_store(() => {
    fill_disk()
    _ = simulate(() => run_command("expire db"))
    _ = output_of("verify db")
    expect output_of("check db old") == ""

    match meanwhile {
      :nothing => {}
      :record_takes_it => {
        _ = run_command("record db several")
        fill_disk()
      }
      :another_program_takes_it => fill_disk()
    }

    _ = output_of("expire db")
    expect read_file_bytes("db/2.filter") is none
    _ = output_of("verify db")
    expect output_of("check db old") == ""
  })
}

test "a store of the first version can be freed from its next change on" with scenarios {
  with_store(() => {
    copy_first_store(to: "kept")
    _ = output_of(each("record kept", "compact kept", "resize kept 50", "expire kept"))
    move_clock(24h * 365)
    fill_disk()
    expect output_of("expire kept") == "deleted 2027-Q1\n"
  })
}

test "a waiting serve lets expire free a full disk" with scenarios {
  with_used_store(() => {
    serve = start_command("serve db --today 2026-01-01")
    expect answers(serve, "offer ann 1 bo\n") == "show\n"
    expect_expire_frees_a_full_disk()
    expect answers(serve, "offer ann 1 bo\n") == "" and serve.exit_code() == 2
  })
}
