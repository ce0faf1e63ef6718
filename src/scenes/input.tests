// What counts as a pair, and what `record` and `check` do with each line of their input.
import server/scenarios { CommandResult, run_command, write_file }
import ../main { with_no_store }
import ./helpers { obstruct, output_of, with_store }

// Code that tidied numbers, case, punctuation or Unicode would take some of these for the same id.
const lookalikes = """
  7 007 07 70 +7 -7 7.0 0x7 #7 0 00 -0 ann Ann ANN @ann ann, ann. 'ann' a-nn a_nn %61nn
  ann\u{0} ann\u{a0} ann\u{feff} \u{200b}ann zoe zo\u{eb} zoe\u{308}
  """

fn on_both_sides(ids: [Str]) -> Text { ids.map(id => "{id} 42\n42 {id}\n").join("") }

test "a check prints the candidates that weren't recorded, as they were given" with scenarios {
  with_store(() => {
    write_file("passes", "ann bo\r\n\nann cy")
    expect output_of("record db passes") == "recorded 2 pairs\n"
    expect output_of("check db", "bo ann\nann\tbo\n \nann  di\nann cy\nbo ann")
      == "bo ann\nann  di\nbo ann\n"
    expect output_of("check db -") == ""
  })
}

test "a bad line stops a command, once the lines before it are dealt with" with scenarios {
  with_store(() => {
    stderr = "seen: line 3 isn't MEMBER PROFILE\n"
    expect run_command("record db", input: "ann bo\n\nann\nann cy\n")
      == CommandResult { exit_code: 1, stdout: "recorded 1 pair\n", stderr }
    expect run_command("check db", input: "ann bo\nann cy\na b c\nann di\n")
      == CommandResult { exit_code: 1, stdout: "ann cy\n", stderr }
  })
}

test "a pair is hidden whatever its ids are made of" with scenarios {
  with_store(() => {
    id: List<u8> = each([0], [0xff, 0xfe], copy "zoë".bytes, List.filled(200_000, u8('x')))
    write_file("passes", concat([id, " bo\nann ", id, "\n"]))
    write_file("candidates", concat(["ann ", id, "\nann bo\n", id, " bo"]))
    expect output_of("record db passes") == "recorded 2 pairs\n"
    expect output_of("check db candidates") == "ann bo\n"
  })
}

test "a pair doesn't hide another whose member or profile only looks the same" with scenarios {
  ids = lookalikes.words().list()
  recorded = ids[each(0..ids.size)]
  with_store(() => {
    _ = output_of("record db", on_both_sides([recorded]))
    expect output_of("check db", on_both_sides(ids))
      == on_both_sides(ids.filter(id => id != recorded))
  })
}

test "pairs from joined files are hidden, though each file had a byte-order mark" with scenarios {
  with_store(() => {
    second_file = "\u{feff}ann cy\n"
    expect output_of("record db", "\u{feff}ann bo\n{second_file}") == "recorded 2 pairs\n"
    expect output_of("check db", second_file) == ""
    expect output_of("check db", "ann bo\nann cy\n") == ""
  })
}

test "repeats, a last line with no line feed and a name that's in the way lose no pair"
    with scenarios {
  with_no_store(() => {
    _ = output_of("init db --one-in 1000000000000 --expected-pairs 100 --seasons 2 --seal-at 3")
    obstruct("db/1.log")
    expect output_of("record db --today 2999-03-31", "ann bo\nann cy\n") == "recorded 2 pairs\n"
    write_file("passes", "ann cy\nann di\nann di\nbo ann\ncy ann")
    expect output_of("record db passes --today 2999-04-01") == "recorded 5 pairs\n"
    expect output_of("status db --today 2999-07-01").lines() == [
      "2999-Q1 (expired)",
      "  3.filter: 2 fingerprints of 48 bits, in 2,828 bytes",
      "2999-Q2",
      "  4.filter: 3 fingerprints of 48 bits, in 2,828 bytes",
      "  5.log: 1 pair, not yet sealed",
      "wrongly hidden: 1 in 56,294,308,155,752 (the limit is 1 in 1,000,000,000,000)",
    ]

    expect output_of("compact db") == "compacted to 5,656 bytes in 2 filters\n"
    expect output_of("resize db 1") == "resized to 5,464 bytes in 2 filters\n"
    candidates = "ann bo\nann cy\nann di\nbo ann\ncy ann\ndi  ann\nann bo\n"
    expect output_of("check db - --today 2999-07-01", candidates) == "ann bo\ndi  ann\nann bo\n"
  })
}
