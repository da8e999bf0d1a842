import system { FakeDisk }

with Fs, Disk, FileInfo, FileControl = FakeDisk.new()

fn store_folder() -> io.Folder { io.Folder.open_or_create("db") }

fn entry_for(key: Text) -> Entry { Entry { key, chain: :put(:text(key)) } }

fn build(keys: [Text], block_size: Size) -> TableInfo? {
  folder = store_folder()
  var builder = Builder.create(folder, 7, block_size)
  for key in keys { builder.add(entry_for(key)) }
  builder.finish()
}

fn entries_from(info: TableInfo, start: Str) -> List<Entry> {
  opened = Table.open(store_folder(), info)
  var cursor = opened.cursor(start), entries = List<Entry>()
  while cursor.next_entry() is some(entry) { entries.push(entry) }
  expect cursor.next_entry() is none
  entries
}

test "a table finds what a sorted list does" (keys: Set<Text>, probe: Text, block_size: u8) {
  sorted = keys.keys().sorted()
  info = build(sorted, block_size) else {
    expect keys.is_empty()
    return
  }

  expect info.key_count == keys.size
  for start in sorted + [probe] {
    expect entries_from(info, start) == sorted.filter(key => key >= start).map(entry_for)
    expected = if keys.has(start) { some(entry_for(start).chain) } else { none }
    expect Table.open(store_folder(), info).get(start) == expected
  }
}

// The proofs take this on trust (`stored.agree`).
test "a table gives back chains of every kind" (by_key: Map<Text, Chain>, block_size: u8) {
  entries = by_key.map((key, chain) => Entry { key, chain }).sorted_by(entry => entry.key[..])
  folder = store_folder()
  var builder = Builder.create(folder, 7, block_size)
  for entry in entries { builder.add(entry) }
  if builder.finish() is some(info) {
    expect entries_from(info, "") == entries
  } else {
    expect entries.is_empty()
  }
}

test "a lookup in a tall table reads one block of each height" {
  info = build(List.filled_by(1000, n => n.zero_pad(4)), 200) else panic("it has entries")
  opened = Table.open(store_folder(), info)
  reads_before = Disk.read_at.calls.size
  expect opened.get("0777") == entry_for("0777").chain
  expect info.root.height >= 2 and Disk.read_at.calls.size - reads_before == info.root.height + 1
}

test "every changed byte and every cut is noticed" {
  info = build(["a", "b", "c", "d", "e"], 30) else panic("it has entries")
  intact = copy Fs.files["db/000007.table"]
  for at in 0..intact.size {
    var changed = copy intact
    changed[at] ^= 1
    for damaged in [changed, copy intact[..at]] {
      Fs.files["db/000007.table"] = damaged
      expect entries_from(info, "") fails Damaged { name: "000007.table" }
    }
  }
}
