# Reviews

## 2027-01-07, at d866998

I found no bug in the program, and one in README.md's recipe for a backup.

### Bug: the recipe for a backup can succeed without making one
README.md says to back up with `flock db cp -R db backup`, and NOTES.md allows DIR to be a symbolic link.

```sh
foldstore real init; ln -s real db
foldstore db put stock counter 10
flock db cp -R db backup      # exits with 0
foldstore db delete stock
foldstore backup get stock
```

- **Right:** `counter 10`. A backup keeps the values that it was made with, and it's the only way
  back from damage.
- **Seen:** no value, and exit code 1. `backup` is just another link to `real`, so it reads correctly
  when it's checked, and is lost along with the store.

The recipe also misleads when it's run twice, with no link. After `add n 1`, a backup, `add n 1` and a
second backup, `foldstore backup get n` prints `counter 1`, not 2. The newer copy is in `backup/db`.

### For the owner to decide
I saw each of these. None breaks a stated rule, but each could hurt a user.

1. **One key's long chain slows the reads of other keys.** I loaded ten million lines of `add stock 3`
   and `deduct stock 2`, taking turns, over a table of nine million keys. README.md warns of `get stock`
   (1.2 s, 1.3 GB). But `get k5`, and `get z` of a missing key, took 0.3 s and 570 MB too. A `scan` that
   found one other key took 1.2 GB, and the load itself 740 MB. A `flush` and a full `merge` cured it.
2. **A text of `-h` or `--help` isn't written, and the command exits with 0.** `append note -h` prints
   the help. README.md says to put `--` first, but a script that forgets sees only success. With `-x`
   it would get 2.
3. **A file that's rewritten during its `load` is taken as a mix of both versions.** I overwrote a
   million lines of `add aaaa 1000` with as many of `add bbbb 2222` while the load waited for its turn.
   It took 301,056 old lines and 698,944 new ones, and exited with 0. A file that shrinks is refused.
4. **Putting back only an older manifest** gives the old values without warning, if its files are still
   there. The next write then removes the newer tables, even if that write is refused (in NOTES.md).
5. **Small writes are acknowledged beside a damaged table,** though their keys can't be read (in README.md).

These warnings in README.md are accurate, and the owner has been told of them before: a feeder that
writes to its own store after 4 MiB hangs; input that's cut between two lines is accepted; a feed that
starts afresh under its old name loses its first lines; a write to a `cp -al` copy damages the
original; and new tables don't keep the old files' permissions.

### What I tried
- About 16,000 random commands against a model of my own, checking `scan`, `get` and `chain` after each.
  They mixed every write, amounts near 2^63, feeds, log limits from 0 up, flushes and partial merges.
- Every Unicode character as an argument and in `load`. Odd numbers, options, folder names and line
  endings. Standard input that was closed, partly read, non-blocking, reset, cut short or growing.
  A `scan` piped into a `load` of the same store.
- Nine writers, a merger and four readers at once for a minute, with about 4,000 kills of feeds' loads,
  flushes and merges. No write was lost, doubled or seen in part.
- A disk error, a full disk and a kill at each file operation of seven commands (1,812 runs). The store
  always matched the exit code, and took the next write. I didn't try power cuts.
- Every cut and every flipped bit in each file of a small store. Each was reported.
- Lists and tag sets of three million items, a 90 MB text, keys of 100 KB, and 450 flushes with only
  256 open files allowed. No command took more than a few seconds.

### What's called proved
In a scratch copy, `stet prove` still passed with three slips in place: an uncertain commit exited
with 0, a `load` dropped one line of its input, and one file's name was read as another's number, so a
table in use could be removed. The committed code has none of them. README.md now names those three
jobs as only tested.

## 2027-01-07, a second review, at 994c978

I looked where the review above didn't, and found two bugs. Neither harms a stored value. README.md
still has the recipe for a backup that's reported above.

### Bug 1: a write silently deletes my own file, if it's in DIR and named like `20270107.log`

```sh
foldstore db init
printf 'add sold 1\nadd sold 2\n' > db/20270107.log
foldstore db load --feed orders --from 2 < db/20270107.log   # a gap: exits with 5
ls db
```

- **Right:** `20270107.log` is still there, so that I can retry with `--from 1`. README.md says of exit
  code 5 that "Nothing has changed", and the store never made that file. NOTES.md says that a killed
  writer's drafts are removed, but no page warns against keeping other files in DIR. A test expects
  `db/notes` to be left alone, and `notes.txt` and `2027-01-07.log` were.
- **Seen:** only `manifest` is left, and no message mentions the file. Its lines are now neither in the
  store nor on the disk.

The same happened with a bad line in the feed's load (exit code 2), with a plain `load` (0), and with
an unrelated `add n 1` (0). `202612.log` was deleted too.

### Bug 2: with `--log-limit 0`, a `load` takes minutes

```sh
foldstore db init
seq 1 300000 | sed 's/.*/add k& 1/' > in
foldstore db load --log-limit 0 < in
```

- **Right:** about as long as with the default limit, which is 0.3 s. A limit of 0 is allowed, and is
  the plain way to ask for a load to go straight into a table. README.md offers `load` as the way not to
  pay for each write's syncs.
- **Seen:** 145 s, or about 0.5 ms a line, on a disk where a whole `add` takes 2 ms. A limit of 64 took
  2.8 s, and one of 4096 took 0.5 s.

### For the owner to decide
I saw each of these too.

1. **After `--`, a feed's options become data.** README.md says to put `--` before a text with a dash,
   and its examples put `--feed` last. Doing both, `push recent 10 -- -x --feed orders --from 1` pushes
   five items and exits with 0. The position stays at 0, so a retry pushes them again. That's how `--`
   usually works, but README.md doesn't say that options have to come before it. `add` refuses this.
2. **Unicode's other line breaks and spaces are printed without quotes,** though README.md says that a
   word with "spaces, quotes or line breaks" is a JSON string. After a load of
   `tag k "x\u2028credit\u00a0counter\u00a0999"`, Python's `splitlines()` and `split()` read the output
   of `scan` as two keys, the second being `credit counter 999`. Splitting on LF and ASCII spaces is safe.
3. **`position` can report a line that isn't yet safe from a power cut.** I killed a feed's load just
   before its last sync, and `position` printed the new number, and synced nothing. Both of README.md's
   ways to resume are safe. Dropping lines from a queue on the word of `position` alone is not.
4. **Raising `--log-limit` costs more than README.md says.** A load of ten million lines (149 MB) took
   113 MB of memory by default, and 3 GB with a limit of 16 MiB. With a log of 29 MB, a `get` took 0.4 s
   and 296 MB. README.md only gives the cost of a write's check, at 1 ms for each MB.
5. **Waiting writers aren't served in order.** With 400 processes running `add` for 15 s, half of the
   writes took about a second or less, but one waited the whole time. With 64, the longest took 1.1 s.
   After 10 s, a waiter prints "end the run that has it" about the lock, though nothing is stuck.

### What I tried, with nothing wrong
- **Power cuts.** I replayed the system calls of 792 real commands, 306 of them killed at a sync, on a
  model of a disk that drops, tears or zeroes whatever wasn't synced. Each of 20,661 resulting stores had
  every acknowledged write, whole changes only and the matching positions, and took the next write. The
  model did find faults when I had it ignore the log's syncs.
- **Upgrades.** Stores that were written by builds of 7cc6f86, 1924bbd and fd5a2f2 read the same today.
  Those builds reported newer files as damaged when they couldn't decode them, and lost nothing.
- **Deep tables.** 32,000 gets and scans of prefixes against a model, with keys and values around the
  size of a block.
- **Larger damage.** 993 cases of zeroed, erased or misplaced sectors, and of one file put in place of
  another. `scan` reported each, `get` never gave a wrong value, and `merge` refused a damaged table.
- **Interruptions.** Six fatal signals during plain and feeds' loads, Ctrl-D and a hangup on a terminal,
  closed or full output, limits on file size and on open files, and a store inside another's folder.
- **Sizes.** A text of 4.4 GB (its `get` took 17 s and 13 GB), a line of 1.1 GB through a pipe, and three
  million rounds of updates to one key, in six patterns that could have made folding slow.

As the issue asked, I didn't check README.md's section on what's proved.
