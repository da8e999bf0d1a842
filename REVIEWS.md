# Reviews

## 2027-01-07, at d866998

I found no bug in the program, and one in README.md's recipe for a backup.

### Bug: the recipe for a backup can succeed without making one
README.md says to back up with `flock db cp -R db backup`, and NOTES.md allows DIR to be a symbolic link.

```sh
foldstore real init; ln -s real db
foldstore db put stock counter 10
flock db cp -R db backup      # exits with 0
foldstore db delete stock
foldstore backup get stock
```

- **Right:** `counter 10`. A backup keeps the values that it was made with, and it's the only way
  back from damage.
- **Seen:** no value, and exit code 1. `backup` is just another link to `real`, so it reads correctly
  when it's checked, and is lost along with the store.

The recipe also misleads when it's run twice, with no link. After `add n 1`, a backup, `add n 1` and a
second backup, `foldstore backup get n` prints `counter 1`, not 2. The newer copy is in `backup/db`.

### For the owner to decide
I saw each of these. None breaks a stated rule, but each could hurt a user.

1. **One key's long chain slows the reads of other keys.** I loaded ten million lines of `add stock 3`
   and `deduct stock 2`, taking turns, over a table of nine million keys. README.md warns of `get stock`
   (1.2 s, 1.3 GB). But `get k5`, and `get z` of a missing key, took 0.3 s and 570 MB too. A `scan` that
   found one other key took 1.2 GB, and the load itself 740 MB. A `flush` and a full `merge` cured it.
2. **A text of `-h` or `--help` isn't written, and the command exits with 0.** `append note -h` prints
   the help. README.md says to put `--` first, but a script that forgets sees only success. With `-x`
   it would get 2.
3. **A file that's rewritten during its `load` is taken as a mix of both versions.** I overwrote a
   million lines of `add aaaa 1000` with as many of `add bbbb 2222` while the load waited for its turn.
   It took 301,056 old lines and 698,944 new ones, and exited with 0. A file that shrinks is refused.
4. **Putting back only an older manifest** gives the old values without warning, if its files are still
   there. The next write then removes the newer tables, even if that write is refused (in NOTES.md).
5. **Small writes are acknowledged beside a damaged table,** though their keys can't be read (in README.md).

These warnings in README.md are accurate, and the owner has been told of them before: a feeder that
writes to its own store after 4 MiB hangs; input that's cut between two lines is accepted; a feed that
starts afresh under its old name loses its first lines; a write to a `cp -al` copy damages the
original; and new tables don't keep the old files' permissions.

### What I tried
- About 16,000 random commands against a model of my own, checking `scan`, `get` and `chain` after each.
  They mixed every write, amounts near 2^63, feeds, log limits from 0 up, flushes and partial merges.
- Every Unicode character as an argument and in `load`. Odd numbers, options, folder names and line
  endings. Standard input that was closed, partly read, non-blocking, reset, cut short or growing.
  A `scan` piped into a `load` of the same store.
- Nine writers, a merger and four readers at once for a minute, with about 4,000 kills of feeds' loads,
  flushes and merges. No write was lost, doubled or seen in part.
- A disk error, a full disk and a kill at each file operation of seven commands (1,812 runs). The store
  always matched the exit code, and took the next write. I didn't try power cuts.
- Every cut and every flipped bit in each file of a small store. Each was reported.
- Lists and tag sets of three million items, a 90 MB text, keys of 100 KB, and 450 flushes with only
  256 open files allowed. No command took more than a few seconds.

### What's called proved
In a scratch copy, `stet prove` still passed with three slips in place: an uncertain commit exited
with 0, a `load` dropped one line of its input, and one file's name was read as another's number, so a
table in use could be removed. The committed code has none of them. README.md now names those three
jobs as only tested.
