# Notes

## Open questions about the spec
- Should a help flag that comes *before* the command's name, as in `foldstore db -h add n 1`, exit with 2
  as well? It's taken for `foldstore db --help`, and not for a write, so it prints the general help,
  writes nothing and exits with 0.

## Rules that must always hold
1. A read gives what my operations give when they're applied one by one, in the order I wrote them.
2. A shortened chain gives exactly the same result as the original operations, whatever value lies
   beneath it. Operations that can't safely be combined stay separate.
3. A kill or a power cut during a merge never applies an increment twice, and never loses one.
4. A write that was acknowledged is kept. One that was interrupted is kept whole or not at all.
5. Commands that run at the same time don't lose each other's writes, or see half of one.
6. A damaged file is reported. It never gives me a wrong value.
7. `load` never carries out a line that it didn't get to the end of, and a refused load changes
   nothing.
8. A write is never acknowledged into a log that was already damaged when its turn came.
9. Unless I `seek`, each line of a feed up to its position has counted exactly once, in order, and no
   later line has, however writes are killed, retried or run together.
10. Only `seek` moves a position back.
11. When a feed's write succeeds, the position and its writes are on the disk, even if every line was
    skipped.
12. A `deduct` never raises a counter, and never takes one below zero or further below it.
13. No command removes or changes a file of mine, unless README.md says that its name is the store's.
14. What a killed write leaves behind never stops a later one.
15. A write that exits with 0 has been made, or was skipped by its feed.
16. Each key that `scan` prints is one line, whatever its text, even by Unicode's line breaks.
17. A write that adds anything never leaves the log past its limit.

## Other rules that a user would notice
- Keys, texts, tags and items are UTF-8, may be empty, and have no size limit. Keys and tags are
  printed in byte order, and lists oldest first. `load` refuses an escape for half a character,
  such as `"\ud83d"`.
- An amount, and a counter that's given to `put`, has to fit in 64 bits. Only their sum can be larger.
  It stays exact, and neither wraps nor sticks at a limit.
- `deduct` reads its amount as `add` does, so `+5` is 5 and `-0` is 0. Even `deduct KEY 0` makes a
  missing key a counter of 0.
- An update to a value of another kind, such as `add` on a tag set, succeeds and has no effect.
- `chain` shows a key's adds and deducts in the order that they were written, with each run of one of
  them summed if that fits. An update of another kind joins the last of its kind only if that's among
  the chain's last 64 updates.
- A list's limit belongs to each push, and isn't remembered. A limit of 0 is refused, since someone
  who took it for "no limit" would lose the list.
- An emptied tag set stays until it's deleted. `untag` on a missing key leaves an empty set.
- Writers take turns, and never give up waiting, even for a merge or a long `load`. Readers never
  wait, and see the store as it was at one moment.
- `load` skips blank lines, and shows nothing to readers until its input ends. It skips a byte-order
  mark at the start too, but input that's only that mark is a line with no line break.
- A merge that a write sets off is part of that write. If it fails, the write fails and changes nothing.
  The same goes for a `flush`.
- Damage is reported by the command that reads it. A `scan` may have printed some right lines before
  it stops.
- Nothing repairs a store. A damaged one is restored from a backup.
- A `load` with no writes in it adds nothing to the log, so it only notices one that's too short or
  missing. But a feed's write or `load` vouches for earlier lines too, so it refuses a damaged log
  even if it takes none. `merge`, `init`, `files`, `seek`, `position` and `feeds` don't look at the log.
- The manifest alone says what's in the store. A folder that has lost it counts as no store, though
  `init` refuses it. If an older one is put back by itself, the next write removes the newer files,
  up to 10,000 numbers on. It takes them for a killed writer's drafts, which go even if the write is then
  refused.
- If a killed `load` had used more than 10,000 numbers, its later drafts stay on the disk until the store
  comes within 10,000 of them.
- `init` on an existing store changes nothing. No other command creates a store.
- A command keeps to the folder that it opened, even if that's moved or another store takes its name
  while the command runs or waits for its turn. DIR may be a symbolic link, but the files in it may not.
- A copy made of hard links (`cp -al`) isn't a store of its own. The two share a log, so a write to
  one can damage the other.
- A store is kept private by its folder's permissions. New tables and logs follow the writer's umask,
  and only the manifest keeps the permissions that it had.
- A feed's lines are skipped by its position when the writer's turn comes, and not when it started.
- A feed's `load` only looks at its lines once it has its turn. So it may wait for other writers before
  it refuses a bad line, and a gap is reported ahead of a bad line or a number that's too large.
- A feed's `load` from a pipe takes its turn after 4 MiB at the latest, even if `--log-limit` is raised.
  From a file it takes its turn at once.
- A feed's `load` from a pipe may use about 6 MB more than a plain one, so that a short, slow one holds
  up no other writer.
- The message for a gap quotes a feed's name as `feeds` does.
- A feed at position 0 is the same as one that was never used, so `seek NAME 0` forgets it.
