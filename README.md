# foldstore

foldstore is a command that keeps counters, texts, tag sets and recent-activity lists in a folder of
files. It's for values that change too often to be read back before every write.

A write only records its operation, such as "add 5", and doesn't look at the key's value. New
operations go in a *log*, which is *flushed* into a sorted file, called a *table*, when it's full. A
read gathers the key's *chain* of operations, from the newest file to the oldest, and applies them to
the last full value. A *merge* joins tables and shortens those chains, even when that value lies in a
table that it doesn't touch.

- [Try it](#try-it)
- [Commands](#commands)
- [Loading many writes](#loading-many-writes)
- [Feeds, and retrying safely](#feeds-and-retrying-safely)
- [Looking after a store](#looking-after-a-store)
- [Speed and memory](#speed-and-memory)
- [How it works](#how-it-works)
- [What's proved, and what's only tested](#whats-proved-and-whats-only-tested)

## Try it

In the project's folder, build the program, put it on your PATH, and go to an empty folder:

```sh
stet build -o tmp/foldstore
export PATH="$PWD/tmp:$PATH"
cd "$(mktemp -d)"
```

This makes a store in the folder `db`, writes to it singly and in bulk, and reads it back:

```console
$ foldstore db init
$ foldstore db put hits counter 100
$ foldstore db put recent list a b c
$ foldstore db flush
$ printf 'add hits 5\npush recent 2 d\ntag labels new "on sale"\n' | foldstore db load
$ foldstore db flush
$ foldstore db add hits -1
$ foldstore db push recent 10 e
$ foldstore db untag labels new
$ foldstore db flush
$ foldstore db get hits
counter 104
$ foldstore db scan
hits counter 104
labels tags "on sale"
recent list c d e
```

You don't have to flush or merge, since writes do that as they go. The flushes above only put each
step in a table of its own, so that you can watch a merge of the newest two shorten a chain:

```console
$ foldstore db chain recent
table 2: put list a b c
table 4: push 2 d
table 6: push 10 e
$ foldstore db merge 2
$ foldstore db chain recent
table 2: put list a b c
table 8: push 3 d e
$ foldstore db get recent
list c d e
```

The merge never saw the list, but it knew that a limit of 10 can't bring back what a limit of 2 had
dropped.

## Commands

Each command begins with `foldstore DIR`, where DIR is the store's folder.

| Command | What it does |
|-|-|
| `init` | Makes an empty store in a new or empty folder |
| `add KEY AMOUNT` | Adds to a counter. The amount may be negative |
| `deduct KEY AMOUNT` | Lowers a counter, but stops at zero. The amount is from 0 to 9223372036854775807 |
| `append KEY TEXT` | Adds to the end of a text |
| `tag KEY TAG...`, `untag KEY TAG...` | Adds tags to a set, or removes them |
| `push KEY LIMIT ITEM...` | Adds to the end of a list, and keeps its last LIMIT items |
| `put KEY KIND ...` | Sets a whole value: `counter N`, `text TEXT`, `tags TAG...` or `list ITEM...` |
| `delete KEY` | Removes a key |
| `load` | Does the writes above from standard input, one on each line, all or none |
| `get KEY`, `scan [PREFIX]` | Prints one value, or keys and their values in order |
| `chain KEY` | Prints the operations that a read gathers, and the file that has each |
| `flush` | Moves the log into a new table. If that makes more than 200, it merges some |
| `merge [N]` | Merges the newest N tables, or all of them. It leaves the log alone |
| `files` | Lists the tables, oldest first, and the log |
| `position NAME` | Prints a feed's position, which is 0 for a new one |
| `feeds` | Prints `NAME POSITION` for each feed that's past 0, in order |
| `seek NAME POSITION` | Sets a feed's position, forward or back. It changes no value |

### What an update does

An update to a missing key starts from zero or empty. An update to a value of another kind, such as
`add` on a tag set, succeeds and has no effect.

With `deduct`, 10 less 4 is 6, and 3 less 5 is 0. What it couldn't take is forgotten, and a counter
that's at or below zero stays as it is. **It doesn't tell you whether there was enough.** Like any
write, it doesn't look up its key, so it succeeds either way.

### Options, and words that start with a dash

`--log-limit BYTES` sets how large the log may grow (see [Speed and memory](#speed-and-memory)).
`--feed NAME --from N` makes a write safe to retry (see [Feeds](#feeds-and-retrying-safely)).

Put `--` before a key or a text that starts with a dash. **Options have to come before `--`.** After it,
`--feed` and `--from` are ordinary words. So `push recent 10 --feed q --from 1 -- -x` pushes one item
from a feed, but `push recent 10 -- -x --feed q --from 1` pushes five items and has no feed.

### Help

`foldstore --help` lists the commands, and `foldstore DIR help COMMAND` describes one. What `-h` or
`--help` does depends on where it stands:
- Before a command's name, it asks for help. So `foldstore db -h add n 1` isn't a write. It prints the
  general help, changes nothing and exits with 0.
- After a command's name, it prints that command's help on standard error, changes nothing and exits
  with 2, so that a script can't take it for success.
- After `--`, or as the name given to `--feed`, it's ordinary text.

### Quoting

In `load` and in output, a word that's empty or has spaces, quotes or line breaks is a JSON string.

In output, that goes for Unicode's spaces and line breaks too, so each key that `scan` prints is one line.
The line breaks are written as `\u0085`, `\u2028` and `\u2029`. The spaces, which are U+00A0, U+1680,
U+2000 to U+200A, U+202F, U+205F and U+3000, are written as themselves. `load` splits on none of these.

### Running commands at the same time

Readers never wait, and see the store as it was at one moment. Writers take turns, and never give up
waiting, even for a merge or a long `load`. Waiting writers aren't served in order, so on a busy store
one may wait much longer than others that came after it.

### Exit codes

| Exit code | Meaning |
|-|-|
| 0 | It's done, and a write is on the disk |
| 1 | `get` found no value |
| 2 | The command or a line of input is wrong, or there's no store. Nothing has changed |
| 3 | A file is damaged, or reading or writing failed. Nothing has changed |
| 4 | The disk failed during the commit. As after a kill, the change was made whole or not at all |
| 5 | There's a gap: `--from` is past the feed's next line. Nothing has changed |
| 101 | The output couldn't be written |
| 141 | The output's pipe was closed, as by `head` |

## Loading many writes

Each command pays for its own syncs, so use `load` for many writes. It reads them from standard input,
one on each line, and makes all of them or none. Readers see none of them until the input has ended.

**Every line has to end with LF or CRLF.** If the last one doesn't, the program that sent it may have
died, so the whole load is refused. But input that stops exactly between two lines can't be told from
a whole one, and is accepted. If that matters, write the input to a file, and load it once its program
has succeeded.

**A file mustn't be rewritten while it's being loaded.** The load could take some lines from each
version, and still succeed.

**The program that sends the input mustn't itself write to that store.** A `load` keeps other writers out
once it has read 4 MiB (or 16 times the log's limit, if that's more), and a writer never gives up
waiting, so the two would wait for each other forever.

## Feeds, and retrying safely

After a kill, you can't tell whether a plain write counted. So say where it comes from. A feed is a
named source, such as a queue or a file, whose lines are numbered from 1. The store keeps its
position, which is the number of the last line taken.

`load --feed NAME --from N` says that its first line is line N of that feed. Blank lines count too. A
single write takes the same options, and is one line. Lines up to the position, as it is when the
writer's turn comes, are skipped. The rest are taken, all or none. So a retry may be shorter, be longer
or start earlier.

```console
$ printf 'add sold 1\nadd sold 2\n' | foldstore db load --feed orders --from 1
skipped 0, took 2, position 2
$ printf 'add sold 2\nadd sold 3\n' | foldstore db load --feed orders --from 2
skipped 1, took 1, position 3
$ foldstore db add sold 3 --feed orders --from 3
skipped 1, took 0, position 3
$ foldstore db add sold 5 --feed orders --from 5
foldstore: there's a gap in feed orders: expected line 4, but got line 5
$ foldstore db get sold
counter 6
```

To resume after a kill, run the same command again. Or ask for the position, and send what follows it:

```sh
next=$(($(foldstore db position orders) + 1))
tail -n "+$next" orders.txt | foldstore db load --feed orders --from "$next"
```

**After a kill, `position` may report a line that isn't yet safe from a power cut.** A feed's write that
succeeds vouches for it, even one that skips every line. Both ways of resuming end with such a write.
Wait for one before you drop lines from their source.

**Skipped lines aren't compared with the originals.** A file that starts afresh needs a new name, or a
`seek NAME 0`, which forgets the feed. Otherwise its first lines are taken for old ones, and dropped.

A bad or unfinished line refuses the whole load even if it would be skipped, and its message counts
from the start of that input. A name is any text that a key may be, but feeds aren't keys. No line's
number may pass 9223372036854775807.

A feed's write prints its line after it has committed, so it has counted even if it then exits with
101 or 141.

## Looking after a store

### Backups

To back up a store that's in use, keep writers out while you copy it:

```sh
mkdir -m 700 backup && flock db/. cp -R db/. backup
```

That makes a separate copy that only you can read, even if `db` is a symbolic link. It has the feeds'
positions that go with its values. If `backup` already exists, the recipe fails and leaves that alone.
If the copying fails, remove the unfinished `backup`.

Don't use hard links (`cp -al`) for a backup. The two copies would share a log, so a write to one could
damage the other.

### Damage

Nothing repairs a damaged store, so restore it from a backup.

A write or a `load` checks the log before it adds to it, and one from a feed does so even if it skips
every line. If the log is damaged, it exits with 3 and changes nothing. It reads no table unless it
merges, so it may not notice a damaged one.

### Permissions

A store is kept private by its folder's permissions, as with `chmod 700 db`. Those of its files
aren't enough, since new tables and logs follow the writer's umask. Only the manifest keeps the
permissions that it had.

### The store's file names

**Keep your own files out of DIR.** The store takes these names for its own, and a command may remove or
change such a file even if it's then refused:
- `manifest` and `manifest.new`.
- A number and then `.log` or `.table`, such as `000012.log` or `1234567.table`, unless that number is
  more than 10,000 past the last one that the store has used, counting the write in progress. The number
  is padded with zeros to six digits, and no further.

Every other file is left alone. But each flush or merge uses up more numbers, as `files` shows, so a
busy store will in time reach a name like `202612.log`.

### Older versions

A store from before there were feeds opens with none. Once this version has changed a store, those
earlier versions report its manifest as damaged. Likewise, a version from before `deduct` takes a log or
a table that has one for damaged.

## Speed and memory

On one core, a `load` did ten million operations on three million keys in about 16 seconds and under
100 MB. A `get` then took about a millisecond, and a full merge or scan under 2 seconds.

### The log's limit

A write that would take the log past 256 KiB, or past `--log-limit BYTES`, flushes it, and merges tables
as they pile up. With a lower limit, a `load` takes about as much time and memory as it does by default.

**A raised limit costs memory.** Loading three million keys took about 720 MB with a limit of 16 MiB, and
90 MB by default. A write's check for damage also reads the whole log into memory. That takes about
0.2 ms at the default limit, and 1 ms for each MB if you raise it.

### Large values and long chains

A key's whole value has to fit in memory. So does its chain, which grows each time that a key goes from
`add` to `deduct` or back, until a merge reaches its value. Ten million such changes on one key, over a
large table, made its `get` take about a second and 1.3 GB. **One key's long chain can slow the reads of
other keys too.** A `flush` and then a full `merge` turn any chain into one value.

### The cost of feeds

Every command reads all the positions. A thousand feeds with 20-byte names add about 0.1 ms to a `get`,
and 0.3 ms to a write. A feed's `load` needs no more memory for the lines that it skips. From a pipe, it
reads its first 4 MiB before it takes its turn, so that a short, slow one holds up no other writer. For
that it may need about 6 MB more than a plain one.

## How it works

- **Folding** (src/values.stet, src/chains.stet). Updates of one kind combine into one. Three things
  stay separate: updates of different kinds, since only the value beneath can say which of them
  count; an `add` and a `deduct`, since only it can say how much there is to take; and amounts whose
  sum doesn't fit in 64 bits.
- **Files** (src/logs.stet, src/tables.stet). New operations go in a log. A table has one chain for
  each key, in a tree of checksummed blocks, so a lookup reads only a few of them.
- **Commits** (src/writers.stet, src/manifests.stet). A small manifest names the tables and the log's
  length. Every change writes and syncs new bytes, and then renames a new manifest into place. So a
  merge's inputs and its output never count at the same time.
- **Feeds** (src/feeds.stet). Positions are in that manifest too, so one rename moves a position along
  with its writes.

AGENTS.md says where the rest of the code is, and NOTES.md lists the rules that must always hold.

## What's proved, and what's only tested

The compiler proves that folding, reading, writing and merging give the right values, and that each
change takes its steps in the right order. The files' formats, the command line, the output and what
a crash leaves on the disk are only tested. `stet prove --thorough` checks the proofs, and
`stet test --thorough --scripts` runs the tests.

### Proved
The claims compare the code with the plain definitions in src/meaning.stet. They start from operations
that have been parsed, and stop before anything is printed or an exit code is chosen.

**Folding.** These hold for all inputs.
- A folded chain gives the same result as its operations in order, whatever lies beneath: any value
  of any kind, or none. Folding updates keeps the sum of their adds.
- Two updates can be combined exactly when they're for the same kind of value. For a counter, they also
  have to be both adds or both deducts, with a sum that fits in 64 bits.
- A `deduct` lowers a counter that's above zero by its amount, but stops at zero. It never raises a
  counter, and never takes one below zero or further below it.
- A push never leaves a list over its limit, or drops the item that was pushed last.

**Reads and changes.** These and the rules for feeds assume that tables and logs give back the entries
that they were given (`agree` in src/stored.stet).
- `get` finds the value that the key's operations give when they're applied once each, oldest first.
  It reads the files of a single manifest, and skips none that could change the value.
- `scan` finds the same values, for just the keys that have the prefix and a value, once each and
  in order.
- A write or a `load` commits the earlier values with its operations applied once each, in order,
  however they were batched, flushed and merged on the way.
- A flush or a merge changes no key's value, whatever lies in the older tables. A merge of the newest
  tables leaves the older ones in place.

**Feeds.**
- A feed's write or `load` applies just the lines after the feed's position, once each and in order.
  It goes by the position that it finds once it has the lock.
- The same commit moves that position to the last line taken, and moves no other. That's the position
  that the command reports.
- It commits nothing after a gap, or after a bad line, even one that it would skip. Even if it takes no
  line, it only succeeds by checking the log and committing.
- A plain write or `load`, a flush, a merge and `init` keep every position. `seek` sets just the one,
  and changes no value. No other command moves a position back.

**Commits.** These are about the steps that a command takes, and their order.
- A write, `load`, `seek`, flush or merge takes the lock before it reads the manifest. It commits at most
  once, and the change succeeds exactly when that commit does.
- A `load` doesn't commit after a bad line, or before it has reached the end of its input. It only takes
  a line once that line's break has arrived.
- Each new table, its name and any new bytes in the log are synced before the commit, which renames a
  whole manifest into place. A manifest reads back as it was written.
- Before its commit, a command only writes new files or past the log's committed end, and only removes
  tables and logs that are newer than the manifest that it found. Afterward it removes none that the
  new manifest names.
- No command removes a log or a table whose number is more than 10,000 past the last that its writer has
  counted to.
- A commit only adds to the log, or replaces it, if the command has read that log and found its
  checksum right.
- A write or a `load` opens a table only to merge it, and decodes the log only to flush it.
- No command takes a store past 200 tables, all of which a reader has to keep open.
- `init` never replaces a manifest with a different one.

### Only tested
- **Tables and logs give back their entries.** Generated entries of every kind are written and read
  back, and scripts try large stores, keys and values.
- **Input is read rightly, and output is printed rightly.** This covers that a `load` parses every line
  of its input just once, what each line or command is taken to mean, which options are refused, and
  all that's printed, such as a feed's counts. Whole runs are compared with a plain model, and so are
  inputs that are cut at every byte.
- **Exit codes are true.** A code of 0 means that a change was made, and 2, 3 and 5 mean that it wasn't.
- **A file's name gives its number.** The proved rules on removing files go by those numbers. It's also
  only tested that a writer counts no further than the numbers that it uses, and that a killed write's
  files never stop a later one.
- **Commands succeed.** The proofs allow any of them to fail, or never to end.
- **The proved order of steps is enough for a crash.** A kill, a power cut or a failing disk never
  doubles an increment or loses an acknowledged write. Simulations try those at each file operation.
  Scripts kill real loads, flushes, merges and single writes, on values of every kind. Both also
  kill and retry a feed's loads, alone and side by side, and check the values against the position.
- **Commands that run at the same time act as if they took turns.** The lock is held until the commit,
  and each command keeps to one store, even if another takes its name. `position` and `feeds` don't wait.
- **Damage is reported.** A writer checks the log after its wait for the lock, and bytes past the log's
  committed end aren't taken for damage.
- **The recipe for a backup works.** A script follows it, on folders and links. Another runs the sessions
  that are shown on this page.
- **Older stores open.** The tests have one from before there were feeds, and one from before `deduct`.
- **A store stays compact.** Chains do get shorter where their updates can be combined, and writes leave
  far fewer than 200 tables. A write leaves the log within its limit, and a lower limit doesn't slow a
  `load`.

### Checked as it runs
The program checks the checksum of all that it reads, and the order of the keys that it writes to a
table.
