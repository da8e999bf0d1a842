// Reading. A reader takes no lock, because the bytes that a manifest names never change.
part proofs/snapshots

import ./batches { Batch }
import ./chains { Chain, Entry }
import ./logs
import ./manifests { Damaged, Manifest }
import ./meaning { State }
import ./merges { Merger, Source }
import ./stored { Files }
import ./tables { Table }
import ./values { Value }

// The store as it was at one moment.
pub type Snapshot { log: List<Entry>, tables: List<Table> }

// All of its entries, oldest first.
pub spec fn Snapshot.history(self, files: Files) -> [Entry] { @history_from(files, 0) }

spec fn Snapshot.history_from(self, files: Files, first: Int) -> [Entry] {
  require 0 <= first <= @tables.size

  files.in_tables(@tables.map(table => table.info)[first..]) + @log
}

// The part of a key's history that one file holds. `table_number` is none for the log.
pub data Layer { table_number: Size?, chain: Chain }

pub fn Snapshot.open(folder: Path) -> Snapshot {
  // It has all that one manifest names, and nothing else, even if a writer gets in between.
  claim every files: Files {
    if succeeds and stored.agree(files) {
      last manifests.load returned loaded
        and identical(result.history(files), files.history(loaded))
    }
  }

  var manifest = manifests.load(folder)
  loop {
    invariant last manifests.load returned loaded and identical(loaded, manifest)

    return open_files(folder, manifest) catch Damaged(damage) {
      // A file may be missing only because a writer has just replaced it.
      latest = manifests.load(folder)
      if latest == manifest { fail damage }
      manifest = latest
      continue
    }
  }
}

fn open_files(folder: Path, manifest: Manifest) -> Snapshot {
  claim every files: Files {
    if succeeds and stored.agree(files) {
      identical(result.history(files), files.history(manifest))
    }
  }

  tables = manifest.tables.map(info => Table.open(folder, info))
  Snapshot { log: logs.read(folder, manifest.log), tables }
}

pub fn Snapshot.get(self, key: Str) -> Value? {
  // A read gives what all of the key's operations give when they're applied one by one.
  claim every files: Files, tag: Text {
    if succeeds and stored.agree(files) {
      meaning.of_optional(result, tag) == meaning.after_entries(:missing, @history(files), key, tag)
    }
  }

  chains.fold(@layers(key).map(layer => layer.chain)).into_value()
}

// Gathers a key's chains from the newest file back to its last full value, and returns them oldest
// first. Files beneath that value aren't read.
pub fn Snapshot.layers(self, key: Str) -> List<Layer> {
  // Nothing that it leaves out could change the value.
  claim every files: Files, beneath: State, tag: Text {
    if succeeds and stored.agree(files) {
      meaning.after_chains(beneath, result.map(layer => layer.chain), tag)
        == meaning.after_entries(beneath, @history(files), key, tag)
    }
  }

  // It goes no further back than a full value or a delete.
  claim if succeeds {
    every i in 1..result.size { result[i].chain is :updates(_) }
  }

  var layers = List<Layer>()
  logged = @log.filter(entry => entry.key == key).map(entry => entry.chain)
  if not logged.is_empty() {
    layers.push(Layer { table_number: none, chain: chains.fold(logged) })
  }

  prove every files: Files, beneath: State, tag: Text {
    after_layers(beneath, layers, tag)
      == meaning.after_entries(beneath, @history_from(files, @tables.size), key, tag)
  } by {
    meaning.own_chains_decide(beneath, @log, key, tag)
  }

  for at, table in reverse @tables {
    invariant every files: Files, beneath: State, tag: Text {
      if stored.agree(files) {
        after_layers(beneath, layers, tag)
          == meaning.after_entries(beneath, @history_from(files, at), key, tag)
      }
    }

    invariant every i in 0..layers.size - 1 { layers[i].chain is :updates(_) }

    if layers.last() is some(oldest) and oldest.chain.hides_older() {
      prove every files: Files, beneath: State, tag: Text {
        if stored.agree(files) {
          after_layers(beneath, layers, tag)
            == meaning.after_entries(beneath, @history(files), key, tag)
        }
      } by {
        older_tables_come_first(self, files, at + 1, beneath, key, tag)
      }

      break
    }

    if table.get(key) is some(chain) {
      layers.push(Layer { table_number: table.info.number, chain })
    }

    prove every files: Files, beneath: State, tag: Text {
      if stored.agree(files) {
        after_layers(beneath, layers, tag)
          == meaning.after_entries(beneath, @history_from(files, at), key, tag)
      }
    } by {
      one_table_comes_first(self, files, at, beneath, key, tag)
    }
  }

  prove every beneath: State, tag: Text {
    after_layers(beneath, layers, tag)
      == meaning.after_chains(beneath, layers.reversed().map(layer => layer.chain), tag)
  } by {
    layers_reverse(beneath, layers, tag)
  }

  layers.reverse()
  layers
}

// Visits each key that has this prefix and a value, in order.
pub fn Snapshot.scan<E>(self, prefix: Str, visit: fn(Str, Value) fails E) {
  logged = Batch.of(@log.filter(entry => entry.key.starts_with(prefix))).into_entries()
  var sources = List<Source>()
  for table in @tables { sources.push(:on_disk(table.cursor(prefix))) }
  sources.push(:in_memory(Deque.of(logged)))

  var merger = Merger.of(sources)
  while merger.next_entry() is some(entry) and entry.key.starts_with(prefix) {
    if entry.chain.into_value() is some(value) { visit(entry.key, value) }
  }
}
