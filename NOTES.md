# Notes

## Open questions
None.

## Rules that must always hold
1. Once I'm told that a pair is recorded, it isn't offered again until its season expires, whatever is merged or killed, and even if the power fails. That includes an `expire` on a full disk.
2. Two filters are merged only if the store's estimated rate of wrongly hidden profiles stays within the limit.
3. Every fingerprint survives a merge or a resize.
4. Seasons don't mix: a pair neither expires early with an older season, nor stays hidden with a newer one.
5. A damaged file is reported, and never makes a recorded pair look safe to show.
6. Commands that run at the same time don't lose each other's pairs.
7. After `expire` is killed or loses power on a full disk, the store verifies, and running `expire` again finishes the job, with no repair by hand.

## Other rules
- The limit is for the whole store, and it gives way before a pair is refused. A store that outgrows even the longest fingerprints still records pairs, and warns.
- A store over its limit merges nothing, even filters of one width, so it gains a file at each seal.
- A season is a calendar quarter in UTC. A store keeps four by default, counting the current one.
- A pair has a direction, and ids are compared byte for byte. So `ann bo` hides neither `bo ann` nor `Ann bo`, and `7` isn't `007`.
- A byte-order mark before an id isn't part of it, so files that begin with one can be joined.
- Blank lines are skipped. At any other line that isn't a pair, a command stops, once it has recorded or answered the lines before it.
- `check` prints safe lines as they were given, in order and with any repeats. Each ends with a line feed alone, even if it came with CRLF. It records nothing.
- `record` counts repeats in what it prints. Recording a pair again in a later season hides it until that season expires.
- All of a `record`'s pairs belong to the season in which the command started.
- A `record` that fails or is killed may have recorded some of its pairs. Running it again is safe.
- A `record` that has recorded any pair, even a repeat, warns if by the clock its season has expired when it ends. That comes before any other message, and changes neither its output nor its exit code. One that fails warns too, if it had committed some of its pairs.
- Commands that change a store take turns, and a `record` keeps its turn until its input ends.
- `check` ignores an expired season at once, but only `expire` deletes it, and only by the clock. Until then it counts towards the estimated rate.
- `init`, `record`, `compact` and `resize` set aside the room for `expire` before they write, and exit with 3 if it doesn't fit. `expire` does so afterward, and succeeds even if only some of it fits.
- `check` refuses to answer for a day on which a deleted season hadn't yet expired, as it might after a clock has been wrong.
- `check` stops with a refusal if another store has taken its folder since it began. So does a command that changes the store, even if it's a copy that has been restored, and it leaves the newcomer as it is.
- Other files in STORE are left alone, unless they're named `N.log` or `N.filter` for a number that the store has reached. Those are removed. The names `.room-for-expire-1` to `-4` are the store's too, and `init` takes a folder with only those for empty.
- STORE may be a symbolic link, but the files in it may not.
- A merge that the limit refuses isn't an error. The filters stay apart.
- There's no repair for a damaged file. Commands that need it fail until the store is restored from a copy, or, for a log or a filter, until its season has expired and been deleted.
- Apart from the load, settings are fixed by `init`, which refuses a limit that the expected number of pairs couldn't keep.
