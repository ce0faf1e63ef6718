# Never Shown Twice

`seen` remembers which profiles each member of a dating service has passed on, in about two bytes a pair. Given a batch of candidates, it prints those that are safe to show. A recorded pair is never offered again before its season expires. The price is that a few other pairs are hidden too: by default, at most 1 in 1,000.

## Using it
Build it with `stet build -o tmp/seen`. A pair is a line of two words, `MEMBER PROFILE`.

    $ cd tmp
    $ ./seen init db
    $ echo 'ann bo' | ./seen record db
    recorded 1 pair
    $ printf 'ann bo\nann cy\n' | ./seen check db
    ann cy
    $ ./seen generate 1000000 | ./seen record db
    recorded 1,000,000 pairs
    $ ./seen generate 1000000 | ./seen check db | wc -l
    0

| Command | What it does |
|-|-|
| `init STORE` | Makes a store. `--one-in` sets the limit, `--seasons` how many quarters to remember, and `--expected-pairs` the size to plan for. `--help` has the rest. |
| `record STORE [FILE]` | Records pairs. They're safely on the disk once it prints `recorded`. |
| `check STORE [FILE]` | Prints the pairs that are safe to show. It never waits for another command. |
| `expire STORE` | Deletes the files of expired seasons. Run it each quarter. |
| `compact STORE` | Merges each season into as few filters as the limit allows. |
| `resize STORE LOAD` | Rewrites the filters to be LOAD percent full. |
| `status STORE` | Lists the seasons and filters, and estimates the rate of wrongly hidden profiles. |
| `verify STORE` | Reads every file, and reports damage. |
| `generate COUNT` | Prints made-up pairs. |

`record`, `check` and `status` take `--today YYYY-MM-DD`. The exit code is 1 for a line that isn't a pair, 2 for a command that's refused, and 3 for a damaged file or a failed read or write.

## How it works
1. A pair is hashed with the store's random key. The hash goes into a log, and into the open quotient filter, which is in memory.
2. A full filter is sealed into a file. Its hashes are cut down to the shortest fingerprints that the limit can afford, so they get longer as the store fills.
3. Sealed filters of one season and a similar size are merged, by reading both out in sorted order into a larger one. That shortens the wider filter's fingerprints, and so may raise the rate. A merge may use at most half of what's left of the limit.
4. Each change takes effect by replacing one small manifest, so a crash leaves nothing to repair.

With the default settings and 100 million pairs, a store took 204 MB. Recording them took 47 s and 15 MB of memory. Of 10 million other pairs it hid 3,623, against an estimate of 3,565. With its files in the system's cache, checking those took 3.4 s, and a batch of 1,000 took 12 ms. A store that outgrows `--expected-pairs` needs two or three more bits for new pairs each time that it doubles.

## How sure it is
**Proved:**
- A merge is committed only if the whole store's estimated rate is then within the limit, and only within one season. The formula for that estimate is only tested, against measured rates.
- The width that's chosen for sealing keeps the store within its limit, unless it's already the whole 62-bit hash.
- A shortened fingerprint is the one that a lookup computes. A quotient and a remainder give a fingerprint back, at any size of filter. The step that interleaves two filters' fingerprints loses none.
- With N seasons kept, a pair's season lasts for at least the 3(N − 1) calendar months after the one that it was recorded in, and has expired by month 3N.
- Expiry drops just the expired seasons from the manifest, and the store then refuses to be read for a day that would need one.
- A manifest reads back as it was written. A commit removes files only after it has saved the manifest, and a file that's listed never counts as a leftover.
- `recorded` is printed only after the store has reported success, and a successful write to the log has been synced.

**Checked as it runs:** The manifest, the log and each block of a filter have checksums, which are tested whenever they're read. Every sealed, merged or resized filter is read back, and has to match a count and a digest of what was written before it replaces anything. A merge checks that it has no more fingerprints than its inputs, and the proof of the limit relies on that.

**Only tested:** That a recorded pair is never offered, from end to end. That includes inserting, packing, finding and reading out fingerprints, and so that a whole merge or resize keeps every one. The tests compare the filters and the commands with plain models, try a kill, a power cut and a failing disk at the file operations of each kind of change, run commands two at a time, and kill the real program.
