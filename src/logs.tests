// The proofs take it on trust that a log gives back its entries (`stored.agree`), so it's tested
// here.
import system { FakeDisk }

with Fs, Disk, FileInfo, FileControl = FakeDisk.new()

const no_limit = 1 << 40

// `abandoned` is what a writer appended before it was killed, so it was never committed.
data Turn { abandoned: Entries, committed: Entries }
type Entries = List<Entry> where it.size <= 3
type Turns = List<Turn> where it.size <= 4

test "a log gives back what was committed, at each of its sizes" (turns: Turns) {
  io.make_folders("db")
  var log = LogExtent { number: 1 }, written = List<Entry>()
  for turn in turns {
    _ = append("db", log, turn.abandoned, no_limit)
    expect read("db", log) == written

    longer = append("db", log, turn.committed, no_limit) else panic("they fit")
    expect read("db", log) == written
    expect read("db", longer) == written + turn.committed
    log = longer
    written.extend(turn.committed)
  }
}

test "a log can reach its limit, and entries that would pass it aren't written" {
  io.make_folders("db")
  entry = Entry { key: "n", chain: :updates([:add(1)]) }
  log = append("db", LogExtent { number: 1 }, [entry], no_limit) else panic("it fits")
  expect append("db", log, [entry, entry], limit: 3 * log.size - 1) is none
  expect Fs.files["db/000001.log"].size == log.size
  expect append("db", log, [entry, entry], limit: 3 * log.size)?.size == 3 * log.size
}
