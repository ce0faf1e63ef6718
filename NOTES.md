# Notes

## Open questions
None.

## Rules that must always hold
1. Once I'm told that a pair is recorded, or a pass is answered `ok`, no `check` or `serve` offers it again until its season expires. That holds whatever is merged or killed, however many commands run at the same time, and through a power failure or an `expire` on a full disk.
2. Two filters are merged only if the store's estimated rate of wrongly hidden profiles stays within the limit.
3. Every fingerprint survives a merge or a resize.
4. Seasons don't mix: a pair neither expires early with an older season, nor stays hidden with a newer one.
5. A damaged file is reported, and never makes a recorded pair look safe to show. A missing filter is reported promptly, however busy the store is.
6. A sound store is never called damaged, whatever other commands are running. So on one, `--keep-going` changes no answer, message or exit code.
7. With `--keep-going`, no damage to a sealed filter leaves a `check` or an offer unanswered.
8. After `expire` is killed or loses power on a full disk, the store verifies, and running `expire` again finishes the job, with no repair by hand.
9. No pair is confirmed by a clock that reads earlier than 2027.
10. A `record` or a pass never fails because another season's filters can't be merged, or an unneeded file can't be deleted.

## Other rules
These are the ones that neither SPEC.md nor README.md gives.

### Input and output
- A pair has a direction, and ids are compared byte for byte. So `ann bo` hides neither `bo ann` nor `Ann bo`, and `7` isn't `007`.
- A byte-order mark before a word isn't part of it, so files that begin with one can be joined. `show` prints ids without their marks.
- Blank lines are skipped, even a last one with no line feed. At any other line that isn't a pair, `record` or `check` stops, once it has recorded or answered the lines before it. A line that `serve` answers with `error` changes nothing, and gets no other message.
- `check` prints safe lines as they were given, in order and with any repeats. Each ends with a line feed alone, even if it came with CRLF.
- `record` counts repeats in what it prints.

### Seasons and the clock
- Recording a pair again in a later season hides it until that season expires.
- All of a `record`'s pairs belong to the season in which the command started. So that's when a clock before 2027 is refused, even if there's no input. A request to `serve` goes by the clock when it's taken up, which for a pass is when its turn to write comes.
- A `record` that has committed any pair, even a repeat, warns if by the clock its season has expired when it ends or fails. That comes before any other message, and changes neither its output nor its exit code.
- `check` ignores an expired season at once, but only `expire` deletes it, and only by the clock. Until then it counts towards the estimated rate.
- `check` or an offer refuses to answer for a day on which a deleted season hadn't yet expired, as it might after a clock has been wrong.

### The limit and merges
- Apart from the load, settings are fixed by `init`, which refuses a limit that the expected number of pairs couldn't keep.
- The limit is for the whole store, and it gives way before a pair is refused. A store that outgrows even the longest fingerprints still records pairs, and warns. A merge that the limit refuses isn't an error.
- `serve` gives that warning, and the one of an expired season, at most once each, just before the `ok` of the first pass that it applies to.
- The first pair of a season seals the log of the one before, and says nothing if a merge that this sets off fails. It does stop if that log can't be sealed, or the manifest can't be saved. Merges that are left undone wait for `compact`, or their season's next seal.

### Commands that overlap or fail
- Commands that change a store take turns, in no set order. A `record` keeps its turn until its input ends, and a `serve` only while it writes the passes that it has already read. It then leaves a tenth as long for others, up to 0.1 s.
- An offer takes in no later pass of its own `serve`, waits only for the requests before it, and writes nothing.
- While `serve` waits for input, or for its answers to be read, it holds no lock, and has no log or filter open.
- A `record` that fails or is killed may have recorded some of its pairs. Running it again is safe.
- Before `serve` stops, it answers the requests that it has carried out. A pass that reached the disk gets its `ok`, even if the merge that it set off is what failed.
- A command stops with a refusal if another store has taken its folder since it began, and leaves the newcomer as it is. For one that changes the store, a restored copy counts as another store. `serve` stops at its next pass or offer, for any copy in a new folder, or a copy restored in place that's behind what it has seen.

### The store's folder
- STORE may be a symbolic link, but the files in it may not.
- Other files in STORE are left alone, unless they're named `N.log` or `N.filter` for a number that the store has reached. Every change tries to remove those, and what a killed save left. If one can't be removed, its number is skipped.
- `init` takes a folder with only the `.room-for-expire-N` files for empty.
- `init`, `record`, `compact`, `resize` and a pass set aside the room for `expire` before they write, and exit with 3 if it doesn't fit. They borrow that room only to clear away a filter that was never committed, and put it back before they go on. `expire` succeeds even if only some of the room fits afterward.

### Damage
- Commands that need a damaged file fail until the store is restored from a copy, or, for a log or a filter, until its season has expired and been deleted.
- `serve` tests the part of the log that it has already read only if the file was replaced, cut or written over. So it may not notice damage to a log that has also grown. Its answers stay right, and `check` and `verify` report the damage.
- With `--keep-going`, a filter of the wrong size is used as far as its blocks are still intact and in their places, and one filter's damage doesn't keep the others from being asked. Each offer, or batch of a `check`, tries the filter afresh.
- For that option, a filter is missing if the manifest still lists it, and it's gone or a folder, a pipe or a device has its name. Any error that the system can't tell from a failing disk counts as a bad sector. A link or a lack of permission stops the command.
- The option's warning comes before the first answer that the damage would have stopped. Damage that no lookup comes to goes unnoticed.
