# Notes

## Open questions
None.

## Rules that must always hold
1. Once I'm told that a pair is recorded, or a pass is answered `ok`, no `check` or `serve` offers it again until its season expires, whatever is merged or killed, and even if the power fails. That includes an `expire` on a full disk.
2. Two filters are merged only if the store's estimated rate of wrongly hidden profiles stays within the limit.
3. Every fingerprint survives a merge or a resize.
4. Seasons don't mix: a pair neither expires early with an older season, nor stays hidden with a newer one.
5. A damaged file is reported, and never makes a recorded pair look safe to show.
6. Any number of `serve`s and other commands that run at the same time don't lose each other's pairs.
7. After `expire` is killed or loses power on a full disk, the store verifies, and running `expire` again finishes the job, with no repair by hand.
8. With `--keep-going`, no damage to a sealed filter leaves a `check` or an offer unanswered.
9. On a sound store, `--keep-going` changes no answer, message or exit code, whatever other commands are running.
10. No pair is confirmed by a clock that reads earlier than 2027.
11. A `record` or a pass never fails because another season's filters can't be merged, or an unneeded file can't be deleted.
12. A missing filter is reported promptly, however busy the store is, and a sound store is never called damaged.

## Other rules
- The limit is for the whole store, and it gives way before a pair is refused. A store that outgrows even the longest fingerprints still records pairs, and warns.
- A store over its limit merges nothing, even filters of one width, so it gains a file at each seal.
- A season is a calendar quarter in UTC. A store keeps four by default, counting the current one.
- A pair has a direction, and ids are compared byte for byte. So `ann bo` hides neither `bo ann` nor `Ann bo`, and `7` isn't `007`.
- A byte-order mark before an id isn't part of it, so files that begin with one can be joined.
- Blank lines are skipped. At any other line that isn't a pair, `record` or `check` stops, once it has recorded or answered the lines before it.
- `check` prints safe lines as they were given, in order and with any repeats. Each ends with a line feed alone, even if it came with CRLF. It records nothing.
- `record` counts repeats in what it prints. Recording a pair again in a later season hides it until that season expires.
- All of a `record`'s pairs belong to the season in which the command started. So that's when a clock before 2027 is refused, even if there's no input. One that's reset later doesn't stop it.
- A `record` that fails or is killed may have recorded some of its pairs. Running it again is safe.
- A `record` that has recorded any pair, even a repeat, warns if by the clock its season has expired when it ends. That comes before any other message, and changes neither its output nor its exit code. One that fails warns too, if it had committed some of its pairs.
- Commands that change a store take turns, in no set order. A `record` keeps its turn until its input ends, and a `serve` only while it writes the passes that it has already read. It then leaves a tenth as long for others, up to 0.1 s.
- `check` ignores an expired season at once, but only `expire` deletes it, and only by the clock. Until then it counts towards the estimated rate.
- `init`, `record`, `compact`, `resize` and a pass set aside the room for `expire` before they write, and exit with 3 if it doesn't fit. `expire` does so afterward, and succeeds even if only some of it fits. The others borrow that room only to clear away a filter that was never committed, and put it back before they go on.
- `check` or an offer refuses to answer for a day on which a deleted season hadn't yet expired, as it might after a clock has been wrong.
- `check` stops with a refusal if another store has taken its folder since it began. So does a command that changes the store, even if it's a copy that has been restored, and it leaves the newcomer as it is.
- Other files in STORE are left alone, unless they're named `N.log` or `N.filter` for a number that the store has reached. Those are removed, and if one can't be, its number is skipped. The names `.room-for-expire-1` to `-4` are the store's too, and `init` takes a folder with only those for empty.
- Every change tries again to delete the files that the store no longer needs. If several are left, `expire` names one. What a killed save left counts too.
- STORE may be a symbolic link, but the files in it may not.
- A seal sets off merges only in the season that was sealed. The first pair of a season seals the log of the one before, and says nothing if one of those merges fails. It does stop if that log can't be sealed, or the manifest can't be saved. Merges that are left undone wait for `compact`, or their season's next seal.
- A merge that the limit refuses isn't an error. The filters stay apart.
- There's no repair for a damaged file. Commands that need it fail until the store is restored from a copy, or, for a log or a filter, until its season has expired and been deleted. Only `--keep-going` gets past a filter.
- Apart from the load, settings are fixed by `init`, which refuses a limit that the expected number of pairs couldn't keep.

### `serve`
- It reads words, ids, blank lines and byte-order marks as `record` does, and `show` prints ids without their marks. A blank last line needs no line feed.
- Each request gets one line, in order, and no answer waits for more input. A line that isn't a request, or a last one with no line feed, gets `error N` and changes nothing. The exit code is then 1, with no message.
- An offer takes in every earlier pass of its own `serve` and no later one, and every pair that another command had confirmed before it was sent. It waits only for the requests before it, and writes nothing.
- A request goes by `--today`, or by the clock when it's taken up. For a pass, that's when its turn to write comes.
- Passes that arrive together are committed together, and are sealed and merged as `record`'s pairs are.
- Each of `record`'s warnings is given at most once, just before the `ok` of the first pass that it applies to.
- While it waits for input, or for its answers to be read, it holds no lock, and has no log or filter open.
- Where `record` or `check` would be refused or fail, it answers the requests that it has carried out, and stops with their message and exit code. A pass that reached the disk gets its `ok`, even if the merge that it set off is what failed.
- It stops with a refusal at its next pass or offer if another store has taken its folder. That includes any copy in a new folder, and a copy restored in place that's behind what it has seen.
- It keeps the log in memory, and reads only what's added. It tests the rest again if the file was replaced, cut or written over, but may not notice damage to a log that has also grown. Its answers stay right, and `check` and `verify` report the damage.

### `--keep-going`
- Only `check` and `serve` take it. It repairs nothing and writes nothing.
- Rules 1 and 5 still hold, so a pair is hidden if a filter can't be read where that pair would be. That may go far over the limit: a filter that's wholly lost hides next to every pair until its season expires.
- A filter of the wrong size is used as far as its blocks are still intact and in their places.
- A filter is missing if the manifest still lists it, and it's gone or a folder, a pipe or a device has its name. Any error that the system can't tell from a failing disk counts as a bad sector. A link or a lack of permission still stops the command, as do too many open files, damage to the log or the manifest, and a pass that fails.
- Each such filter is named in one warning for each command, before the first answer that it would have stopped. Damage that no lookup comes to goes unnoticed, as it does without the option. One filter's damage doesn't keep the others from being asked.
- After that warning, an exit code of 0 or 1 becomes 3. A refusal still exits with 2.
- Each offer, or batch of a `check`, tries the filter afresh. So answers are as from a sound store once its season has expired.
