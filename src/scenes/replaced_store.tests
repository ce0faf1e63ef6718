// A command is refused once another store has taken its folder, and leaves that store alone.
import server/scenarios { remove_file, start_command }
import ../refusals { Refusal }
import ./helpers { answers, disk_changes, output_of, with_store }

// The new store has another key, so it wouldn't know the hashes that the check has worked out.
test "a check is refused if another store took its folder while it waited" with scenarios {
  with_store(() => {
    check = start_command("check db")
    check.type_text("ann bo\n")
    expect check.wait_for_exit(1s) is none
    remove_file("db/manifest")
    _ = output_of("init db")
    _ = output_of("record db", "ann bo")
    check.close_input()
    exit_code = check.wait_for_exit(1s)
    expect check.stdout() == ""
    expect exit_code == 2
  })
}

test "a record that outlasts its store leaves the next one in that folder alone" with scenarios {
  with_store(() => {
    record = start_command("record db")
    record.type_text("ann bo\n")
    expect record.wait_for_exit(1s) is none
    scenarios.main_host().edit_disk(disk => {
      with Fs, Disk, FileInfo, FileControl = edit disk {
        expect Fs.rename(:path("db"), :path("retired")) is :done
      }
    })

    _ = output_of("init db")
    expect output_of("record db", "ann cy") == "recorded 1 pair\n"
    record.close_input()
    exit_code = record.wait_for_exit(1s)
    expect output_of("check db", "ann cy") == ""
    expect (exit_code, record.stdout()) == (2, "")
  })
}

test "a serve that outlasts its store leaves the next one in that folder alone" with scenarios {
  with_store(() => {
    serve = start_command("serve db")
    expect answers(serve, "pass ann bo\n") == "ok\n"
    for name in ["manifest", "1.log"] { remove_file("db/{name}") }
    _ = output_of("init db")
    _ = output_of("record db", "ann cy\nann di\n")

    before = disk_changes()
    expect answers(serve, each("pass ann ed\n", "offer ann 1 bo\n")) == ""
    expect serve.exit_code() == 2 and serve.stderr() == "seen: {Refusal.store_replaced.message}\n"
    expect disk_changes() == before
  })
}
