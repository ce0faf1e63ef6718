# Never Shown Twice

Members of a dating service dislike seeing profiles that they have already passed on. `seen` is a command that remembers those passes, in about two bytes each. Given a batch of candidates, it prints the ones that are safe to show. The price of being so small is that it also hides a few profiles that nobody passed on: by default, at most 1 in 1,000.

## A first run
A *pair* is a member and a profile, written as a line of two words. A *store* is a folder in which `seen` keeps pairs. Build the program with `stet build -o tmp/seen`, at the top of this project. These commands then make a store, record that Ann has passed on Bo, and ask whether she may be shown Bo or Cy.

    $ cd tmp
    $ ./seen init db
    $ echo 'ann bo' | ./seen record db
    recorded 1 pair
    $ printf 'ann bo\nann cy\n' | ./seen check db
    ann cy

It's the same with a million made-up pairs. Once they're recorded, none is offered.

    $ ./seen init big
    $ ./seen generate 1000000 | ./seen record big
    recorded 1,000,000 pairs
    $ ./seen generate 1000000 | ./seen check big | wc -l
    0

## What a store holds
Pairs are remembered by *season*, which is a calendar quarter in UTC. A store keeps four seasons by default, counting the current one, and older ones have *expired*. A recorded pair is never offered again before its season expires.

A store doesn't keep the pairs themselves, but a *hash* of each, which is a number that's worked out from it. It has three kinds of file.
- The *log*, `N.log`, has the newest hashes.
- A *filter*, `N.filter`, has older hashes of one season, each cut down to a short *fingerprint*. When the log fills up, by default at 250,000 hashes, or another season begins, it's *sealed*, which turns it into a filter. Filters of one season are then *merged* into larger ones. A filter's *load* is how full it is.
- The *manifest* has the store's settings, and lists the files that are in use.

A pair is *wrongly hidden* when its fingerprint happens to match a recorded one. The *limit* is how often that may happen, and the store makes its fingerprints long enough to keep to it.

## The commands
| Command | What it does |
|-|-|
| `init STORE` | Makes a store. `--one-in` sets the limit, `--seasons` how many seasons to keep, and `--expected-pairs` the size to plan for. `seen init --help` has the rest. |
| `record STORE [FILE]` | Records the pairs in FILE, or standard input. They're safely on the disk once it prints `recorded`. |
| `check STORE [FILE]` | Prints the pairs that are safe to show. It never waits for another command. |
| `serve STORE` | Takes passes and answers offers as they arrive, as described below. |
| `expire STORE` | Deletes the files of expired seasons. Run it each quarter, or when the disk is full. |
| `compact STORE` | Merges each season into as few filters as the limit allows. |
| `resize STORE LOAD` | Rewrites the filters to be LOAD percent full. |
| `status STORE` | Lists the seasons and filters, and estimates the rate of wrongly hidden profiles. |
| `verify STORE` | Reads every file, and reports damage. |
| `generate COUNT` | Prints made-up pairs. |

`record`, `check`, `serve` and `status` go by the clock, unless you give them `--today YYYY-MM-DD`. `record` will load pairs into a season that has already expired, but warns that they won't be hidden.

The exit code is 1 for a line that isn't a pair or a request, 2 for a command that's refused, and 3 for a damaged file or a failed read or write.

With the default settings and 100 million pairs, a store took 204 MB. Recording them took about a minute and 15 MB of memory. Of 10 million other pairs it hid 3,623, against an estimate of 3,565. With its files in the system's cache, checking those took 3.4 s, and a batch of 1,000 took 12 ms. A store that outgrows `--expected-pairs` needs two or three more bits for new pairs each time that it doubles.

## Serving a live site
`serve` reads requests from standard input, and answers each in order with one line, without waiting for more input. Any number of them can run beside the other commands. This example goes on with the store `db` from above.

    $ printf 'offer ann 2 bo cy cy di ed\npass ann cy\noffer ann 2 bo cy cy di ed\npass ann\n' | ./seen serve db
    show cy di
    ok
    show di ed
    error 4

| Request | Answer |
|-|-|
| `pass MEMBER PROFILE` | `ok`, once the pair is safely on the disk. |
| `offer MEMBER COUNT PROFILE...` | `show`, and the first COUNT different profiles that are safe to show. COUNT is 1 to 1,000,000. |
| Any other line that isn't blank, or a last one with no line feed | `error` and the line's number. `serve` goes on, and exits with 1 at the end. |

An offer takes in its own `serve`'s earlier passes, and every pair that another command had confirmed before it was sent. Where `record` or `check` would stop, so does `serve`, with the same message and exit code. Start it again, and send the passes that weren't answered.

A pass is sometimes slow, and then holds up the requests behind it. It waits for its turn to write, which may be after a long `record`, `compact` or `resize`. And a pass that sets off a merge can take as long as merging its whole season, which needs room on the disk for a second copy of that season. One that brought a season to 64 million pairs took 9 s.

These are typical round trips through a pipe, on a disk that syncs in well under a millisecond. A pass takes four syncs, which passes that arrive together share.

| The store has | An offer of 200 | A pass | Each, while another `serve` takes passes |
|-|-|-|-|
| 5 pairs in its log | 0.04 ms | 0.6 ms | 0.04 ms and 0.7 ms |
| 240,000 pairs in its log | 0.04 ms | 0.6 ms | 0.05 ms and 0.6 ms |
| those, and 10 million in filters | 0.4 ms | 0.6 to 1.3 ms | 0.5 ms and 0.6 to 1.3 ms |

The first request reads the log, which took up to 20 ms. Beside a busy `serve`, one pass in a hundred took over 10 to 25 ms. A million passes piped in took about 1 s and 15 MB of memory, and ten million took 11 to 19 s and 18 MB. A million offers took 14 MB, and one offer of a million profiles took 0.5 s and 150 MB.

## Keeping a copy
A crash leaves nothing to repair, but the only cure for a damaged file is a copy. Copy a live store under `flock STORE`, which makes the commands that write to it wait.

    $ flock db cp -R db db-copy

A copy that's made without the lock may be unusable. Never copy a store by hard links, as `cp -al` does, since the two would share a log and damage it.

Before you restore a copy, or put any files over a store, stop every `serve` and the other commands that write to it. Restoring a copy offers again the pairs that were recorded since it was made. If just a filter is damaged, and the copy has one of the same name, copy that file back, which loses no pair. Only a filter may be copied back by itself, and never the log or the manifest.

## When something goes wrong
### A file is damaged
A damaged file stops `check` and `serve`. If it's a filter, give them `--keep-going` to keep members browsing until you've restored a copy or the filter's season has expired. The option changes nothing on a sound store, so you can also leave it on, as long as someone watches for its warning.

    $ printf damage | dd of=big/7.filter bs=1 seek=1000 conv=notrunc 2> /dev/null
    $ ./seen generate 1000000 | ./seen check big --keep-going
    seen: warning: "big/7.filter" is damaged, so pairs that can't be looked up in it are hidden

The command then goes on past a filter that's damaged, the wrong size, missing or on a bad sector. It warns once of each, and exits with 3 in place of 0 or 1. A recorded pair is still never offered, so the price is that more are wrongly hidden, whatever the limit and `status` say.

| A filter of 10 million pairs (24 MB) | Of 100,000 new pairs, `check` printed | In |
|-|-|-|
| Sound | 99,998 | 0.04 s |
| With one byte changed | 99,994 | 0.04 s |
| All zeros, or missing | None, as it may have held any of them | 0.03 to 0.06 s |

The option repairs nothing, and `verify` still reports the damage. Damage to the log or the manifest, too many open files and a pass that fails still stop the command. A pass fails if it sets off a merge that needs the damaged filter, which may happen at each seal in that filter's own season. Start `serve` again, as after any other stop. Neither a pass nor a `record` is stopped by a merge in another season, whether that meets damage or doesn't fit on the disk.

### The disk is full
Run `expire`, which works on a full disk. For that, a store sets aside just under 1 MB in four files, `.room-for-expire-N`, which the sizes that commands print leave out. An older store gains them by its next successful change. `expire` gives up as many as it needs, usually one, and then sets the room aside again.

If there's still no room, it exits with 3 and loses no pair, so free some room elsewhere and run it again. That can happen if another program takes the room first, if a snapshot of the disk holds on to it, or if the store has over 15,000 filters.

### The clock is wrong
While the clock reads earlier than 2027-01-01 in UTC, as it may after a bad boot, a `record` or a pass without `--today` is refused. Any later clock is believed, and one that's ahead lets pairs expire early.

### A file can't be deleted
A file that the store no longer needs, and can't delete, stops no command but `expire`. That deletes all else that it should and prints its usual lines. It then names one such file and exits with 3, on each run until none is left. Meanwhile a pass takes about half as long again.

### Too many files are open
`check`, `verify` and an offer need an open file for each filter that they read, and exit with 3 if they can't have that many. A store that's over its limit merges nothing, so it gains a filter at each seal, and may come to need a higher `ulimit -n`.

## What's proved, and what's only tested
Stet's prover shows that a claim about the code holds for every input. Here it's used on single steps, so **no rule below is proved from end to end.** That a whole command takes those steps, and gives the right exit code, is only tested. The proofs don't rule out that the program panics or never finishes. They take the standard library's claims as given, and say nothing of what a disk keeps in a crash.

### Proved
**A recorded pair isn't offered again.**
- A line counts as a pair just when it has two words, leaving aside byte-order marks. Up to the end of the input or a bad line, `record` hands every pair to the store, and `check` takes up every pair once, in order.
- `record` doesn't print `recorded` until each pair has gone into a filter or the log, in its own season, and the manifest has been saved.
- Reading the log from its start gives back just the hashes that were saved in it, so long as nothing changes the file while it's read. A seal writes a fingerprint for each of them.
- A filter never misses a fingerprint that was put in it, so long as the parts that are read are the ones that were written.
- `check` prints a line only if the log and every filter of the unexpired seasons have said that they don't have it, even with `--keep-going`. It hides one only if one of them has said yes or, with that option, couldn't be read.

**Merging and resizing lose nothing.**
- The new filter is written with just the fingerprints that came from reading the old ones to their ends. One that has to be shortened is still the one that a lookup seeks.
- No new filter is put to use until its file has been read back, and has matched the count and the checksum of what went in.
- It takes the place of just what it was made from, in the same season, and the other filters stay as they were.

**Pairs last as long as promised.**
- With four seasons kept, a pair's season lasts for at least the nine calendar months after the one that it was recorded in, and has expired by the twelfth. Each further season adds three months.
- Only `expire` deletes seasons, only by the clock, and only those that have expired. No `check` or offer is then answered for a day that would need one.
- Without `--today`, no pair goes into a season before 2027, whatever the clock does. No later clock is refused.
- No change alters the store's limit, how many seasons it keeps, or the secret key that its hashes depend on.
- A log or a filter is deleted only once a manifest that doesn't list it has been saved, and only if the store could have made a file of that name.
- A change is saved only if the folder's manifest, read again, is still the one that it started from.

**The store keeps to its limit.** This is about the estimated rate, which leaves out what `--keep-going` hides because of damage.
- A merge takes effect only if the whole store is then within its limit.
- A seal keeps the store within its limit, or else keeps whole hashes. In that case the store may go over.

**`serve` answers what it's asked.**
- A line counts as a pass or an offer just when its words make one.
- An offer looks at the store afresh, and writes nothing to it. Its answer has at most COUNT profiles, none twice and none that the store said to hide. It leaves out a safe one only if it's full.
- Passes go to the store in order, in that day's season, and a turn at writing that succeeds has saved all that it counts. No turn waits for input, or for answers to be read.
- The step that answers passes gives no more `ok`s than it's told were saved. That it's told the right number, and so that `ok` means safely on the disk, is only tested.

**Trouble is reported, and doesn't spread.**
- The search for damage behind `verify` succeeds only once it has read the log and every filter, even of an expired season.
- With `--keep-going`, opening or looking in a filter doesn't fail for damage or a bad sector, or because the filter is missing or the wrong size. The manifest has to be readable, and still list that filter.
- Neither step goes past such a filter without the option, or before the command has given a warning. No filter is warned of twice, and none that opens and answers is warned of at all.
- When a pair fills the log, the merges that it sets off are all in its own season. The step that saves a change and clears away old files doesn't fail for one that can't be deleted.

**Options are passed on.** Once the command line has been read, `init` uses just the settings on it, and `record`, `check` and `status` are given the day of `--today`, or else the clock's. `--keep-going` is on just when it was asked for.

The claims behind these points are more exact, and there are others on smaller steps. `stet prove --list-claims` prints them all.

### Checked as it runs
- The manifest, the log and each block of a filter have checksums, which are tested whenever they're read.
- That a filter's file really has every fingerprint, and gives them all back, rests on comparing a count and a 64-bit checksum at each seal, merge and resize. It's proved only that they're compared.
- The program panics if a filter's fingerprints come out of order, or if a merge ends with more than it began with. The proof of the limit relies on the second of those checks.

### Only tested
- The steps add up to the right answers, and valid commands succeed. The tests compare the filters, the commands and two `serve`s with plain models, and a `check` of over two million lines with its exact answer.
- Options are read correctly and take effect, blank lines are told from bad ones, and every byte of a word counts in its hash.
- The manifest is saved to its file and loaded from it. A lookup reads the right part of a filter's file, and says no to a fingerprint that isn't there.
- Real pairs are hidden at the estimated rate, and `status` prints that rate. Filters do get merged when the limit allows, and a growing store needs no more bits than is said above.
- `serve` answers every request in order and holds no answer back. It uses the store's key and the day of `--today`, keeps an offer's profiles in order, and keeps up with the log. It answers just the passes that were saved when it fails, warns once, refuses a replaced store, and holds no lock, log or filter while it waits.
- Crashes lose no confirmed pair, and nor do commands that run at the same time. The tests try a kill, a power cut and a failing disk at the file operations of each kind of change, and a disk that garbles a new filter. They run commands two at a time and `serve`s three at a time, put another store in a running command's folder, and kill the real program.
- With `--keep-going`, a whole `check` or `serve` answers from what's left of a filter, names each damaged one, exits with 3, and stops for anything else. On a sound store it acts as without the option, at each moment of every kind of change.
- A missing filter or log is reported at the first try, whatever is changed meanwhile, and a sound store isn't called damaged.
- `expire` frees a full disk, even after a change was killed or ran out of room, or after its own kill or power cut. The full disk is a simulated one.
- A season is recorded and merged the same whatever has befallen the others' filters. A file that can't be deleted stops no whole command but `expire`.
- `record` warns of an expired season just when it should.
- A store that the first version wrote, in src/golden/, can still be used.

## How the code works
1. A pair is hashed with the store's random key. The hash goes into the log, and into the *open filter*, which is the log's copy in memory. Both that and the sealed filters are quotient filters, compact hash tables that can be read out in sorted order.
2. A seal cuts the hashes down to the shortest fingerprints that the limit can afford, so they get longer as the store fills.
3. Filters of that season and a similar size are merged, by reading both out in order into a larger one. That shortens the wider filter's fingerprints, and so may raise the rate. A merge may use at most half of what's left of the limit, and may not cut fingerprints more than two bits shorter than a new filter's.
4. Each change takes effect by replacing the manifest, which the code calls a *commit*.
5. A `serve` keeps the open filter in memory. For each offer, or run of passes, it reads the manifest again, and just what the log has gained.

Start reading at src/main.stet. src/store.stet and its parts in src/store/ change a store, and src/snapshot.stet reads one. A module's tests are beside it, the tests of whole commands are in src/scenes/ with a file for each rule, and the scripts in test/ run the built program. `stet prove --thorough` and `stet test --thorough --scripts` check all of it. NOTES.md has the rules that must always hold, and the finer ones that this page leaves out.
