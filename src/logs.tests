// The proofs take it on trust that a log gives back its entries (`stored.agree`), so it's tested
// here.
import system { FakeDisk }

with Fs, Disk, FileInfo, FileControl = FakeDisk.new()

const no_limit = 1 << 40

// `abandoned` is what a writer appended before it was killed, so it was never committed.
data Turn { abandoned: Entries, committed: Entries }
type Entries = List<Entry> where it.size <= 3
type Turns = List<Turn> where it.size <= 4

test "a log gives back what was committed, at each of its sizes" (turns: Turns) {
  folder = io.Folder.open_or_create("db")
  var log = LogExtent { number: 1 }, written = List<Entry>()
  for turn in turns {
    _ = append(folder, log, turn.abandoned, no_limit)
    expect read(folder, log) == written

    longer = append(folder, log, turn.committed, no_limit) else panic("they fit")
    expect read(folder, log) == written
    expect read(folder, longer) == written + turn.committed
    log = longer
    written.extend(turn.committed)
  }
}

test "a log can reach its limit, and entries that would pass it aren't written" {
  folder = io.Folder.open_or_create("db")
  entry = Entry { key: "n", chain: :updates([:add(1)]) }
  log = append(folder, LogExtent { number: 1 }, [entry], no_limit) else panic("it fits")
  expect append(folder, log, [entry, entry], limit: 3 * log.size - 1) is none
  expect Fs.files["db/000001.log"].size == log.size
  expect append(folder, log, [entry, entry], limit: 3 * log.size)?.size == 3 * log.size
}
