# Notes

## Rules that must always hold
1. A read gives what my operations give when they're applied one by one, in the order I wrote them.
2. A shortened chain gives exactly the same result as the original operations, whatever value lies
   beneath it. Operations that can't safely be combined stay separate.
3. A write that exits with 0 has been made, or was skipped by its feed, and it's kept through any kill
   or power cut. If it has a feed, the position and all the lines up to it are on the disk, even if
   every line was skipped. A write is never acknowledged into a log that was already damaged when its
   turn came.
4. A write, flush or merge that's cut off by a kill or a power cut is kept whole or not at all, so it
   never applies an increment twice, or loses one. What it leaves behind never stops a later write.
5. Commands that run at the same time don't lose each other's writes, or see half of one.
6. A damaged file is reported. It never gives me a wrong value.
7. `load` never carries out a line that it didn't get to the end of, and a refused load changes
   nothing.
8. Only `seek` moves a feed's position back. Unless I `seek`, each line up to the position has counted
   exactly once, in order, and no later line has, however writes are killed, retried or run together.
9. A `deduct` never raises a counter, and never takes one below zero or further below it.
10. No command removes or changes a file of mine, unless README.md says that its name is the store's.
11. Each key that `scan` prints is one line, whatever its text, even by Unicode's line breaks.
12. A write that adds anything never leaves the log past its limit.

## Other rules that a user would notice

### Values
- Keys, texts, tags and items are UTF-8, may be empty, and have no size limit. Keys and tags are
  printed in byte order, and lists oldest first. `load` refuses an escape for half a character,
  such as `"\ud83d"`.
- An amount, and a counter that's given to `put`, has to fit in 64 bits. Only their sum can be larger.
  It stays exact, and neither wraps nor sticks at a limit. An amount may have a sign, so even for
  `deduct`, `+5` is 5 and `-0` is 0.
- An update that has nothing to change still makes a missing key: `deduct KEY 0` leaves a counter of 0,
  and `untag` an empty set. An emptied tag set stays until it's deleted.
- A list's limit belongs to each push, and isn't remembered. A limit of 0 is refused, since someone
  who took it for "no limit" would lose the list.
- `chain` shows a key's adds and deducts in the order that they were written, with each run of one of
  them summed if that fits. An update of another kind joins the last of its kind only if that's among
  the chain's last 64 updates.

### Loads and feeds
- `load` skips blank lines. It skips a byte-order mark at the start too, but input that's only that
  mark is a line with no line break.
- A feed's `load` only looks at its lines once it has its turn. So it may wait for other writers before
  it refuses a bad line, and a gap is reported ahead of a bad line or a number that's too large.
- A feed's `load` from a pipe takes its turn after 4 MiB at the latest, even if `--log-limit` is raised.
  From a file it takes its turn at once.
- The message for a gap quotes a feed's name as `feeds` does.

### Failures and damage
- A merge that a write or a `flush` sets off is part of that command. If the merge fails, the command
  fails and changes nothing.
- Damage is reported by the command that reads it. A `scan` may have printed some right lines before
  it stops.
- A plain `load` with no writes in it only notices a log that's too short or missing. `merge`, `init`,
  `files`, `seek`, `position` and `feeds` don't look at the log.

### The store's folder
- `init` on an existing store changes nothing. No other command creates a store.
- The manifest alone says what's in the store. A folder that has lost it counts as no store, though
  `init` refuses it. If an older one is put back by itself, the next write takes the newer files for
  a killed writer's, and removes them, up to 10,000 numbers on.
- If a killed `load` had used more than 10,000 numbers, its later files stay on the disk until the store
  comes within 10,000 of them.
- A command keeps to the folder that it opened, even if that's moved or another store takes its name
  while the command runs or waits for its turn. DIR may be a symbolic link, but the files in it may not.
