// Reading. A reader takes no lock, because the bytes that a manifest names never change.
import ./batches { Batch }
import ./chains { Chain, Entry }
import ./logs
import ./manifests { Damaged, Manifest }
import ./merges { Merger, Source }
import ./tables { Table }
import ./values { Value }

// The store as it was at one moment.
pub type Snapshot { log: List<Entry>, tables: List<Table> }

// The part of a key's history that one file holds. `table_number` is none for the log.
pub data Layer { table_number: Size?, chain: Chain }

pub fn Snapshot.open(folder: Path) -> Snapshot {
  var manifest = manifests.load(folder)
  loop {
    return open_files(folder, manifest) catch Damaged(damage) {
      // A file may be missing only because a writer has just replaced it.
      latest = manifests.load(folder)
      if latest == manifest { fail damage }
      manifest = latest
      continue
    }
  }
}

fn open_files(folder: Path, manifest: Manifest) -> Snapshot {
  tables = manifest.tables.map(info => Table.open(folder, info))
  Snapshot { log: logs.read(folder, manifest.log), tables }
}

pub fn Snapshot.get(self, key: Str) -> Value? {
  chains.fold(@layers(key).map(layer => layer.chain)).into_value()
}

// Gathers a key's chains from the newest file back to its last full value, and returns them oldest
// first. Files beneath that value aren't read.
pub fn Snapshot.layers(self, key: Str) -> List<Layer> {
  var layers = List<Layer>()
  logged = @log.filter(entry => entry.key == key).map(entry => entry.chain)
  if not logged.is_empty() {
    layers.push(Layer { table_number: none, chain: chains.fold(logged) })
  }

  for table in reverse @tables {
    if layers.last() is some(oldest) and oldest.chain.hides_older() { break }
    if table.get(key) is some(chain) {
      layers.push(Layer { table_number: table.info.number, chain })
    }
  }

  layers.reverse()
  layers
}

// Visits each key that has this prefix and a value, in order.
pub fn Snapshot.scan<E>(self, prefix: Str, visit: fn(Str, Value) fails E) {
  logged = Batch.of(@log.filter(entry => entry.key.starts_with(prefix))).into_entries()
  var sources = List<Source>()
  for table in @tables { sources.push(:on_disk(table.cursor(prefix))) }
  sources.push(:in_memory(Deque.of(logged)))

  var merger = Merger.of(sources)
  while merger.next_entry() is some(entry) and entry.key.starts_with(prefix) {
    if entry.chain.into_value() is some(value) { visit(entry.key, value) }
  }
}
