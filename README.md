# Never Shown Twice

`seen` remembers which profiles each member of a dating service has passed on, in about two bytes a pair. Given a batch of candidates, it prints those that are safe to show. A recorded pair is never offered again before its season expires. The price is that a few other pairs are hidden too: by default, at most 1 in 1,000.

## Using it
Build it with `stet build -o tmp/seen`. A pair is a line of two words, `MEMBER PROFILE`.

    $ cd tmp
    $ ./seen init db
    $ echo 'ann bo' | ./seen record db
    recorded 1 pair
    $ printf 'ann bo\nann cy\n' | ./seen check db
    ann cy
    $ ./seen generate 1000000 | ./seen record db
    recorded 1,000,000 pairs
    $ ./seen generate 1000000 | ./seen check db | wc -l
    0

| Command | What it does |
|-|-|
| `init STORE` | Makes a store. `--one-in` sets the limit, `--seasons` how many quarters to remember, and `--expected-pairs` the size to plan for. `--help` has the rest. |
| `record STORE [FILE]` | Records pairs. They're safely on the disk once it prints `recorded`. |
| `check STORE [FILE]` | Prints the pairs that are safe to show. It never waits for another command. |
| `serve STORE` | Takes passes and answers offers as they arrive. See below. |
| `expire STORE` | Deletes the files of expired seasons. Run it each quarter, or when the disk is full. |
| `compact STORE` | Merges each season into as few filters as the limit allows. |
| `resize STORE LOAD` | Rewrites the filters to be LOAD percent full. |
| `status STORE` | Lists the seasons and filters, and estimates the rate of wrongly hidden profiles. |
| `verify STORE` | Reads every file, and reports damage. |
| `generate COUNT` | Prints made-up pairs. |

`record`, `check`, `serve` and `status` take `--today YYYY-MM-DD`. `record` loads pairs into a season that has already expired, but warns that they won't be hidden. The exit code is 1 for a line that isn't a pair or a request, 2 for a command that's refused, and 3 for a damaged file or a failed read or write. `check` and `serve` also take `--keep-going`, which is described below.

While the clock reads earlier than 2027-01-01 in UTC, as it may after a bad boot, a `record` or a pass without `--today` is refused. Any later clock is believed, and one that's ahead lets pairs expire early.

`expire` works on a full disk. For that, a store sets aside just under 1 MB in four files, `.room-for-expire-N`, which the sizes that commands print leave out. An older store gains them by its next successful change. `expire` gives up as many as it needs, usually one, and then sets the room aside again. If there's still no room, it exits with 3 and loses no pair, so free some room elsewhere and run it again. That can happen if another program takes the room first, if a snapshot of the disk holds on to it, or if the store has over 15,000 filters.

A file that the store no longer needs, and can't delete, stops no other command. `expire` deletes all else that it should and prints its usual lines. It then names such a file and exits with 3, on each run until none is left. Meanwhile a pass takes about half as long again.

`check`, `verify` and an offer need an open file for each filter that they read, and exit with 3 if they can't have that many. A store over its limit merges nothing, so it may come to need a higher `ulimit -n`.

Stop every `serve`, and the other commands that write to a store, before you restore a copy or put any files over it.

### Serving
`serve` reads requests from standard input, and answers each in order with one line, without waiting for more input. Any number of them can run beside the other commands.

    $ printf 'offer ann 2 bo cy cy di ed\npass ann cy\noffer ann 2 bo cy cy di ed\npass ann\n' | ./seen serve db
    show cy di
    ok
    show di ed
    error 4

| Request | Answer |
|-|-|
| `pass MEMBER PROFILE` | `ok`, once the pair is safely on the disk. |
| `offer MEMBER COUNT PROFILE...` | `show`, and the first COUNT different profiles that are safe to show. COUNT is 1 to 1,000,000. |
| Any other line that isn't blank, or a last one with no line feed | `error` and the line's number. `serve` goes on, and exits with 1 at the end. |

An offer takes in its own `serve`'s earlier passes, and every pair that another command had confirmed before it was sent. A pass waits for its turn to write, so a long `record`, `compact` or `resize` holds it up, and the requests behind it. Where `record` or `check` would stop, so does `serve`. Start it again, and send the passes that weren't answered.

These are typical round trips through a pipe, on a disk that syncs in well under a millisecond. A pass takes four syncs, which passes that arrive together share.

| The store has | An offer of 200 | A pass | Each, while another `serve` takes passes |
|-|-|-|-|
| 5 pairs, unsealed | 0.04 ms | 0.6 ms | 0.04 ms and 0.7 ms |
| 240,000 pairs, unsealed | 0.04 ms | 0.6 ms | 0.05 ms and 0.6 ms |
| those, and 10 million sealed | 0.4 ms | 0.6 to 1.3 ms | 0.5 ms and 0.6 to 1.3 ms |

The first request reads the log, which took up to 20 ms. Beside a busy `serve`, one pass in a hundred took over 10 to 25 ms. A million passes piped in took about 1 s and 15 MB of memory, and ten million took 11 to 19 s and 18 MB. A million offers took 14 MB, and one offer of a million profiles took 0.5 s and 150 MB.

### When a filter is damaged
A damaged file stops `check` and `serve`. If it's a sealed filter, `N.filter`, add `--keep-going` to keep members browsing until you've restored a copy or the filter's season has expired. It changes nothing on a sound store, so you can also leave it on, as long as someone watches for its warning.

    $ ./seen check db candidates --keep-going > safe
    seen: warning: "db/79.filter" is damaged, so pairs that can't be looked up in it are hidden

It goes on past a filter that's damaged, the wrong size, missing or on a bad sector. It warns once of each, and then exits with 3 in place of 0 or 1. A recorded pair is still never offered, so the price is that more are wrongly hidden, whatever the limit and `status` say.

| A filter of 10 million pairs (24 MB) | Of 100,000 new pairs, `check` printed | In |
|-|-|-|
| Sound | 99,998 | 0.04 s |
| With one byte changed | 99,994 | 0.04 s |
| All zeros, or missing | None, as it may have held any of them | 0.03 to 0.06 s |

The option repairs nothing, and `verify` still reports the damage. Damage to the log or the manifest, too many open files and a pass that fails still stop the command. A pass fails if it sets off a merge that needs the damaged filter, which may happen at each seal in that filter's own season. Start `serve` again, as after any other stop. Neither a pass nor a `record` is stopped by a merge in another season, whether that meets damage or doesn't fit on the disk.

## How it works
1. A pair is hashed with the store's random key. The hash goes into a log, and into the open quotient filter, which is in memory.
2. A full filter is sealed into a file. Its hashes are cut down to the shortest fingerprints that the limit can afford, so they get longer as the store fills.
3. Sealed filters of that season and a similar size are merged, by reading both out in sorted order into a larger one. That shortens the wider filter's fingerprints, and so may raise the rate. A merge may use at most half of what's left of the limit, and may not cut fingerprints more than two bits shorter than a new filter's.
4. Each change takes effect by replacing one small manifest, so a crash leaves nothing to repair.
5. A `serve` keeps the open filter in memory. For each offer, or run of passes, it reads the manifest again, and just what the log has gained.

With the default settings and 100 million pairs, a store took 204 MB. Recording them took about a minute and 15 MB of memory. Of 10 million other pairs it hid 3,623, against an estimate of 3,565. With its files in the system's cache, checking those took 3.4 s, and a batch of 1,000 took 12 ms. A store that outgrows `--expected-pairs` needs two or three more bits for new pairs each time that it doubles.

## How sure it is
### Proved
No rule in bold is proved from end to end. What's proved is each step that's listed under it, by itself. That a whole command takes those steps, and gives the right exit code, is only tested.

**A recorded pair isn't offered again.**
- A line is a pair just when it has two ids, and each is a whole word of it, byte for byte, apart from any byte-order marks before it.
- Up to the end of the input or a bad line, `record` gives every pair to the store, hashed with that store's key, and `check` puts every pair in a batch that's answered, once and in order.
- The open filter finds, and reads out in order, just the hashes that were added to it, however it grows.
- Appending to the log adds just the new hashes to its committed part, and syncs them. Replaying it gives just the hashes in that part, if the file doesn't change while it's read. So does going on from an earlier replay that was right, which only `serve` does.
- A hash that's recorded joins the open filter, or is sealed along with all that the filter and the log held. What's left at the end is logged in its own season, and the manifest is saved, before `recorded` is printed.
- A seal writes the fingerprint of every hash in the open filter, and no other.
- A lookup in a sealed filter never misses a fingerprint that it was written with, if the blocks that it reads are those that were encoded for it. That covers placing, packing and finding them.
- `check` asks just the log and the filters that the manifest lists for unexpired seasons. A hash passes only if that log lacks it and each of those filters has said no, even with `--keep-going`. It's hidden only if one of them said yes or, with that option, a lookup of it failed.
- For each batch, `check` prints just the lines that passed, in order. Each was looked up by its own pair's hash, under the key of the store that answered.

**`serve` answers what it's asked.**
- A line is a pass or an offer just when its words make one. Its pairs are hashed by the same function as in `record` and `check`. That `serve` gives that function the store's key is only tested.
- An offer reads the manifest afresh, and writes nothing to the store. Its answer has at most COUNT profiles, none twice and none that the store said to hide, and leaves out a safe one only if it's full.
- In each turn at writing, `serve` gives its passes to the store in order, in that day's season. A turn that succeeds has committed as many as it counts. No turn waits for input, or for answers to be read.
- Given a count of recorded passes, the step that answers them prints at most that many `ok`s, and one line for each request that it takes. That it's given the turn's count, and so that `ok` means safely on the disk, is only tested.
- However commands change a store, its manifest is never mistaken for another store's, or an older copy's.

**`--keep-going` gets past damage, and says so.** These are about opening one filter, and looking up one batch or offer.
- With the option, a command isn't stopped by a lookup that meets damage or a bad sector. That it still shows the safe pairs whose blocks are intact is only tested.
- Nor is it stopped by opening a filter that's the wrong size, gone or on a bad sector, so long as the manifest can be read and lists it.
- Neither step goes past a failure without the option, or before the command has warned of some filter. No filter is warned of twice.
- Filters that open and answer aren't counted as damaged. A file that's gone is warned of only if the manifest, read afterward, still lists it.

**Every fingerprint survives a merge or a resize.**
- The old filters are read to their ends, and what comes out matches their counts and digests. The new filter is written with just those fingerprints. A merge passes them on in order, if each filter gave its own in order.
- A shortened fingerprint is the one that a lookup computes.
- No seal, merge or resize is committed until its file has been read back, and has matched the count and the digest of the fingerprints that it was given.

**Seasons don't mix, and no file drops out.**
- After a seal, a merge or a resize, the manifest lists the new filter in place of just what it was built from, in the same season, and every other filter as it was.
- A change is committed only if the folder's manifest, read again, is still the one that it started from. Files are written and removed through a folder that's held open, and not by a path that may have come to mean another store. The exception is clearing away abandoned saves.
- No commit changes the store's key, its limit or how many seasons it keeps. None drops a file unless its season gets a new filter or is noted as deleted.
- With N seasons kept, a pair's season lasts for at least the 3(N − 1) calendar months after the one that it was recorded in, and has expired by month 3N.
- Only `expire` deletes seasons, and only by the clock. It drops just the expired seasons from the manifest, and no `check` or offer is then answered for a day that would need one.
- A manifest's bytes decode to the manifest that they were made from. Saving and loading those bytes is only tested.
- Apart from the files that set room aside, a commit removes a file only after it has saved the manifest, and only if the file is unlisted and has the name of a log or a filter that the store could have made.
- The search for damage behind `verify` succeeds only once it has read the log and every listed filter, even of an expired season.

**Merges and seals keep to the limit.** This is about the estimate, which leaves out what `--keep-going` hides because of damage.
- The estimate counts each hash that a stored fingerprint hides, over the log and every filter. Being within the limit means that this is at most one in `--one-in` of all hashes.
- A merge is committed only if the whole store's estimated rate is then within the limit.
- A seal uses a width at which the open filter's hashes keep the store within its limit, or else the whole 62-bit hash. In that case the store may go over.

**A clock that's been reset records nothing.**
- Without `--today`, no `record` or pass puts a pair in a season before 2027, whatever the clock does.
- The step that picks the day for new pairs refuses just when there's no `--today` and the clock reads earlier than 2027.

**An old season or an unneeded file doesn't stop a change.**
- The merges that a full open filter sets off are all in its own season, and adding its last pair fails if one of them does. That a season's first pair gets past a failed merge in the season before is only tested.
- The step that saves a manifest and clears away files succeeds once that's saved, if the folder can be listed. That the rest of a command gets past such a file is only tested.

**Options are passed on.** Once the command line is read, `init` asks for a store with just the settings on it, and `record`, `check` and `status` are given the day of `--today`, or else the clock's. `serve` is given `--today`, but that its requests then go by it is only tested. A command starts with `--keep-going` on just if it's a `check` or a `serve` that was given it.

The proofs don't rule out a panic, or say that a command finishes. They take the standard library's claims as given, and say nothing of what a disk keeps in a crash.

### Checked as it runs
- The manifest, the log and each block of a filter have checksums, which are tested whenever they're read.
- That a filter's blocks reach its file, and that reading it out gives every fingerprint in it, rest on the count and the 64-bit digest. It's proved only that those are compared, at each read-back, merge and resize.
- A filter's writer panics if fingerprints come out of order.
- A merge checks that it has no more fingerprints than its inputs, and the proof of the limit relies on that.

### Only tested
- That the stages add up, and that valid commands succeed. The tests compare the filters and the commands with plain models.
- Reading the options and that each takes effect, telling a blank line from a bad one, and that every byte of an id counts in its hash. A `check` is compared with its exact answer over small batches, and over two full ones of the real size and a short one.
- That `serve` cuts its input into lines, answers every request in order, holds no answer back, keeps a page in order, and carries the right log from one request to the next. Two `serve`s are compared with a plain model.
- That `serve` answers just the passes that were committed when it fails, warns once, refuses a replaced store, and holds no lock, log or filter while it waits.
- That with `--keep-going` a whole `check` or `serve` answers from the blocks that are left, names each damaged filter, takes a folder or a pipe in a filter's place for a missing one, exits with 3, and stops for anything else. Also that it acts as without the option on a sound store, at each moment of every kind of change.
- That a lookup fetches each block from the right place in its file, and says no to a fingerprint that isn't there.
- That real pairs are hidden at the estimated rate, that `status` prints it, that filters do get merged when the limit allows, and how many bits a store needs as it grows.
- Crashes, and commands that run at the same time, including the lock that makes writers take turns. The tests try a kill, a power cut and a failing disk at the file operations of each kind of change, and a disk that garbles a new filter. They run commands two at a time and `serve`s three at a time, put another store in a running command's folder, and kill the real program.
- That `expire` frees a full disk: after each kind of change has been killed or run out of room, after its own kill or power cut, and again and again. The full disk is a simulated one.
- That a season is recorded and merged the same whatever has befallen the others' filters, and wherever their merges ran out of room.
- That a file which can't be deleted has its number skipped, and is named by `expire` alone.
- That a missing filter or log is reported at the first try, whatever is committed meanwhile, and that a sound store is then not called damaged.
- That `record` warns of an expired season just when it should.
- That a store which the first version wrote, in src/golden/, can still be used.
