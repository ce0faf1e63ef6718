# Reviews

## 2027-01-08, at 36b94fd
Two bugs, both of which need a filter that's missing or damaged. Neither offers a recorded pair.

### Bug 1: with a filter missing, `verify`, `check` and an offer hang while passes arrive
    seen init db
    seen generate 400000 | seen record db
    rm db/1.filter

Start `seen serve db`, and send it 500 new passes a second, evenly spaced, each once the last has its `ok`. Meanwhile run any of these:

    seen verify db
    echo 'ann bo' | seen check db
    echo 'offer ann 1 bo' | seen serve db

**Right:** each names `db/1.filter` and exits with 3 at once, as `verify` does in 0.02 s when no passes arrive. README.md says that `check` "never waits for another command", and NOTES.md that an offer "waits only for the requests before it".

**Seen:** each printed nothing and kept a core busy for 149 s, and reported the file only when I stopped the passes. With 450,000 pairs, 100 passes a second were enough: `verify` took 47 s, and the other two lasted until the passes stopped, after 59 s. `check --keep-going` ends at once, but `verify` has no such option.

### Bug 2: an old season's damaged filter stops `serve` and `record` at every seal in later seasons
Run in 2027-Q1. The default `--seal-at` does the same, at every 250,000 pairs.

    seen init db --seal-at 1000
    seen generate 1000 | seen record db --today 2026-10-01
    printf damage | dd of=db/1.filter bs=1 seek=100 conv=notrunc
    seen generate 1000 --skip 1000 | seen record db --today 2026-10-01  # exits with 3, as documented
    seen generate 3000 --skip 2000 > new
    sed 's/^/pass /' new | seen serve db --keep-going

**Right:** 3,000 `ok`s. These passes are in 2027-Q1, whose merges need no filter of 2026-Q4. README.md says that such a pass may fail "at each seal in that filter's own season", and offers `--keep-going` as the way to last until that season expires.

**Seen:** 1,000 `ok`s, then `seen: "db/1.filter" is damaged` and exit code 3, on every run. `seen record db new` also fails at its first seal however often it's run, so the last 2,000 pairs are never recorded. The new season's sound filters pile up unmerged. This went on in each later quarter that I tried, even once the damaged season had expired, until `expire` deleted it.

### Gaps for the owner to decide
I saw each of these. README.md or NOTES.md allows the first seven, and neither mentions the rest.
1. **Restoring a copy offers again the pairs that were recorded since it was made.** It's README.md's cure for damage, and that cost isn't given. Copying back just the lost `N.filter` worked, and lost no pair. Should README.md advise that first?
2. **A running `serve` can miss a restore in place.** After `pass a b` got `ok`, I copied an older store over it and recorded enough to seal. The same `serve` then showed `b`, with no warning. README.md says to stop it first.
3. **`serve` can answer `ok` into a damaged log.** I changed two bytes of a log that had also grown. The next pass got `ok`, and `serve` exited with 0, but no new one could take a pass or an offer, even with `--keep-going`.
4. **With `--keep-going`, one missing filter empties every page,** even if it held three pairs. `status` still gave the rate as 1 in 91 billion. If the file is put back and lost again, a running `serve` gives no second warning.
5. **A damaged filter in the current season stops `serve --keep-going`** at a seal whose merge needs it.
6. **A `record` that waits for input holds up every pass,** and the offers behind it.
7. **A store over its limit ends up unable to answer.** With 1,099 filters and `ulimit -n 1024`, `check` failed, and `compact` merged nothing. That took extreme settings.
8. **A copy made of hard links (`cp -al`) shares the log.** Recording a pair in the original, and then one in the copy, left the original's log damaged.
9. **`record` takes a last line that was cut short.** `ann carol` cut to `ann ca` is counted as recorded, and `carol` is then offered. `serve` refuses such a line.
10. **A mistyped future year gets no warning.** `record --today 2072-01-08` files pairs under a season that `expire` won't delete for 46 years.
11. **A store that has lost its manifest isn't called damaged.** `verify` says that the folder has no store in it, and exits with 2, not 3.
12. **`serve db < f >> f` answers its own answers without end.** It wrote 13 MB in 2 s.

### Tried, with nothing else found
- About 4,000 random steps against a plain model, over five seasons, with loads of 1 to 99 and limits from 1 in 1 to 1 in 10^15.
- 467 filters flipped, cut, lengthened, zeroed, rotated or removed, and injected errors on opening and reading one. With `--keep-going`, every offer was answered, no recorded pair was shown, and no file was named twice.
- Twelve `serve`s at once beside `compact`, `resize`, `verify` and `expire`, with 666 kills. None of 32,284 confirmed passes was lost, and the slowest took 0.6 s.
- 100 million pairs recorded, compacted, resized and all still hidden. Of 10 million others 3,627 were hidden, against an estimate of 3,638. Also an offer of a million profiles, and an id of 100 MB.
- Extreme settings and dates, ids that aren't UTF-8, closed standard streams, symbolic links, a store inside a store, names that resemble the store's, and `check` piped into `record`.

I didn't try a power cut or a full disk.

### What README.md calls proved
In a scratch copy, these ten slips together passed `stet prove`, and each by itself failed `stet test`. So these jobs are tested, and not proved.
- `serve` hashes with the wrong key, ignores `--today`, skips the request after an offer, or says `ok` to one pass too many.
- `verify` reads only the manifest, or `status` prints the limit as the estimate.
- The manifest is saved under another name, or writers share the lock.
- One bad block hides the rest of its filter, or a folder in a filter's place stops `--keep-going`.
