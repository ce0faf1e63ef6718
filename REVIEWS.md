# Reviews

## 2027-01-08, at 36b94fd
Two bugs, both of which need a filter that's missing or damaged. Neither offers a recorded pair.

### Bug 1: with a filter missing, `verify`, `check` and an offer hang while passes arrive
    seen init db
    seen generate 400000 | seen record db
    rm db/1.filter

Start `seen serve db`, and send it 500 new passes a second, evenly spaced, each once the last has its `ok`. Meanwhile run any of these:

    seen verify db
    echo 'ann bo' | seen check db
    echo 'offer ann 1 bo' | seen serve db

**Right:** each names `db/1.filter` and exits with 3 at once, as `verify` does in 0.02 s when no passes arrive. README.md says that `check` "never waits for another command", and NOTES.md that an offer "waits only for the requests before it".

**Seen:** each printed nothing and kept a core busy for 149 s, and reported the file only when I stopped the passes. With 450,000 pairs, 100 passes a second were enough: `verify` took 47 s, and the other two lasted until the passes stopped, after 59 s. `check --keep-going` ends at once, but `verify` has no such option.

### Bug 2: an old season's damaged filter stops `serve` and `record` at every seal in later seasons
Run in 2027-Q1. The default `--seal-at` does the same, at every 250,000 pairs.

    seen init db --seal-at 1000
    seen generate 1000 | seen record db --today 2026-10-01
    printf damage | dd of=db/1.filter bs=1 seek=100 conv=notrunc
    seen generate 1000 --skip 1000 | seen record db --today 2026-10-01  # exits with 3, as documented
    seen generate 3000 --skip 2000 > new
    sed 's/^/pass /' new | seen serve db --keep-going

**Right:** 3,000 `ok`s. These passes are in 2027-Q1, whose merges need no filter of 2026-Q4. README.md says that such a pass may fail "at each seal in that filter's own season", and offers `--keep-going` as the way to last until that season expires.

**Seen:** 1,000 `ok`s, then `seen: "db/1.filter" is damaged` and exit code 3, on every run. `seen record db new` also fails at its first seal however often it's run, so the last 2,000 pairs are never recorded. The new season's sound filters pile up unmerged. This went on in each later quarter that I tried, even once the damaged season had expired, until `expire` deleted it.

### Gaps for the owner to decide
I saw each of these. README.md or NOTES.md allows the first seven, and neither mentions the rest.
1. **Restoring a copy offers again the pairs that were recorded since it was made.** It's README.md's cure for damage, and that cost isn't given. Copying back just the lost `N.filter` worked, and lost no pair. Should README.md advise that first?
2. **A running `serve` can miss a restore in place.** After `pass a b` got `ok`, I copied an older store over it and recorded enough to seal. The same `serve` then showed `b`, with no warning. README.md says to stop it first.
3. **`serve` can answer `ok` into a damaged log.** I changed two bytes of a log that had also grown. The next pass got `ok`, and `serve` exited with 0, but no new one could take a pass or an offer, even with `--keep-going`.
4. **With `--keep-going`, one missing filter empties every page,** even if it held three pairs. `status` still gave the rate as 1 in 91 billion. If the file is put back and lost again, a running `serve` gives no second warning.
5. **A damaged filter in the current season stops `serve --keep-going`** at a seal whose merge needs it.
6. **A `record` that waits for input holds up every pass,** and the offers behind it.
7. **A store over its limit ends up unable to answer.** With 1,099 filters and `ulimit -n 1024`, `check` failed, and `compact` merged nothing. That took extreme settings.
8. **A copy made of hard links (`cp -al`) shares the log.** Recording a pair in the original, and then one in the copy, left the original's log damaged.
9. **`record` takes a last line that was cut short.** `ann carol` cut to `ann ca` is counted as recorded, and `carol` is then offered. `serve` refuses such a line.
10. **A mistyped future year gets no warning.** `record --today 2072-01-08` files pairs under a season that `expire` won't delete for 46 years.
11. **A store that has lost its manifest isn't called damaged.** `verify` says that the folder has no store in it, and exits with 2, not 3.
12. **`serve db < f >> f` answers its own answers without end.** It wrote 13 MB in 2 s.

### Tried, with nothing else found
- About 4,000 random steps against a plain model, over five seasons, with loads of 1 to 99 and limits from 1 in 1 to 1 in 10^15.
- 467 filters flipped, cut, lengthened, zeroed, rotated or removed, and injected errors on opening and reading one. With `--keep-going`, every offer was answered, no recorded pair was shown, and no file was named twice.
- Twelve `serve`s at once beside `compact`, `resize`, `verify` and `expire`, with 666 kills. None of 32,284 confirmed passes was lost, and the slowest took 0.6 s.
- 100 million pairs recorded, compacted, resized and all still hidden. Of 10 million others 3,627 were hidden, against an estimate of 3,638. Also an offer of a million profiles, and an id of 100 MB.
- Extreme settings and dates, ids that aren't UTF-8, closed standard streams, symbolic links, a store inside a store, names that resemble the store's, and `check` piped into `record`.

I didn't try a power cut or a full disk.

### What README.md calls proved
In a scratch copy, these ten slips together passed `stet prove`, and each by itself failed `stet test`. So these jobs are tested, and not proved.
- `serve` hashes with the wrong key, ignores `--today`, skips the request after an offer, or says `ok` to one pass too many.
- `verify` reads only the manifest, or `status` prints the limit as the estimate.
- The manifest is saved under another name, or writers share the lock.
- One bad block hides the rest of its filter, or a folder in a filter's place stops `--keep-going`.

## 2027-01-08, at e4773e4
A second review of the same code, which looked where the first didn't: full disks, power cuts, the clock, slow disks and copies of a live store. It found two more bugs, and neither loses a pair. The numbers go on from those above. Bugs 1 and 2 are still open.

### Bug 3: last season's merge that doesn't fit stops `record` and `serve`, with a third of the disk free
Run in 2027-Q1, on a disk of 36 MB. Nothing is damaged. I imitated the disk by failing the real program's writes with ENOSPC. On any disk, bash's `ulimit -f 15000` stops the same `record` at the same place, with another message.

    seen init db
    seen generate 8000000 | seen record db --today 2026-10-01  # exits with 3, as its last merge doesn't fit
    seen generate 600000 --skip 8000000 > new
    seen record db new

**Right:** `recorded 600,000 pairs`. They need 2.3 MB, nearly 15 MB is free, and their season needs no merge of 2026-Q4's filters. With 7,750,000 pairs in place of 8,000,000, the store is slightly larger, and the same `record` succeeds on the same disk.

**Seen:** `seen: "db/64.filter": the disk is full` and exit code 3, on each of five runs, with 13 MB or more still free afterward. The last 350,000 pairs were never recorded. `serve` stopped after 250,000 passes, and a `record` two seasons later failed too. `expire`, which README.md advises for a full disk, had nothing to delete. This looks like bug 2, but it happens on a sound store.

### Bug 4: once `expire` fails to remove a file, nothing can be recorded
Run in 2027. NOTES.md counts a folder in a filter's place as a missing filter.

    seen init db --seal-at 10
    seen generate 30 | seen record db --today 2025-10-01
    rm db/3.filter; mkdir db/3.filter; touch db/3.filter/x
    echo 'pass ann bo' | seen serve db --keep-going  # ok
    seen expire db                                   # names db/3.filter, and exits with 3
    echo 'pass ann di' | seen serve db --keep-going

A file that a failing disk won't delete does the same. To see that, leave out the third line, and run `expire` and `serve` under `strace -f -P 3.filter -e inject=unlinkat:error=EIO`.

**Right:** the second pass gets `ok`, as the first did. NOTES.md says that a damaged file fails the "commands that need it". No pass needs this one, and the store no longer lists it. README.md offers waiting for the season to expire as a way out of damage.

**Seen:** `seen: "db/3.filter": the folder isn't empty` and exit code 3, from that pass and from `record`, `compact`, `resize` and `expire`, until I removed the folder by hand. Meanwhile `verify` passed, and the expired season's sound `4.filter` was never deleted.

### More gaps for the owner to decide
I saw each of these.

13. **A clock that's behind loses passes, with no warning.** With the clock at 1970, as after a bad boot, `pass ann bo` got `ok` from a store that already had 2027-Q1. Once the clock was right, the same `serve` showed `bo`.
14. **A clock that's ahead is trusted too.** Two years ahead, `check` printed a recorded pair with no warning, and `expire` deleted the current season. Once the clock was right, `check` refused every day up to 2028-01-01, as NOTES.md says, while `record` and `verify` succeeded. No command lifts that refusal.
15. **A copy that's made while passes arrive may be unusable.** At about 300 passes a second, 4 of 20 copies by `tar --sort=name` had a damaged log, which even `--keep-going` can't get past. The 40 by `cp` were sound, as were 20 made under `flock STORE`. A copy is README.md's cure for damage, but it doesn't say how to make one.
16. **Copying back just an older manifest loses pairs, and `verify` passes.** The pairs of a newer filter were offered again, and `expire` then deleted that filter without a word, though it was sound and in the current season. So gap 1's way of copying back one file is safe only for a filter.
17. **One pass can take as long as merging its whole season.** The pass that brought a season to 64 million pairs took 9.2 s, and so did the offer behind it. README.md gives about 1 ms, and warns only of a long `record`, `compact` or `resize`. Nor does it say that a merge needs room for a second copy of the season.
18. **A `resize` that fails still sets the load for later filters.** After `resize db 9` ran out of room, the next filter took 6.7 MB in place of 0.8 MB. `status` doesn't show the load.
19. **A `check` that spans the turn of a quarter is refused if `expire` deletes a season meanwhile.** It printed no answers, asked "is the date right?" and exited with 2, though the clock was right throughout.

### Tried, with nothing else found
- 26,000 power cuts, modelled from the real program's system calls. Each kept a random part of what wasn't synced, and many followed a kill or a failed sync. Every store then verified, took a new pair, and hid every confirmed one. The model did fail when I made it ignore the log's syncs.
- About 5,500 random commands on an imitated disk that kept filling, as the quarters passed. No confirmed pair was lost, and all 1,163 `expire`s succeeded with no room free.
- One `serve --keep-going` across three turns of a quarter by the clock, with a filter lost and then expired. Also a time zone in which the quarter had already turned.
- Syncs of 10 ms. With up to twelve busy `serve`s, each got a fair share, and the slowest pass took 3 s.
- Ten quarters of growth and expiry, with and without frequent compacting, at up to 120 times `--expected-pairs`, and with the same pairs recorded again and again. At each quarter's end the estimate was within the limit, with at most 20 filters.
- Every system error on reading a filter with `--keep-going`, signals, sockets, terminals, non-blocking and full standard streams, odd names in STORE, and a link to STORE that's switched under a `serve`.

I didn't try a real full disk or power cut, a network file system, or a store that two users share.
