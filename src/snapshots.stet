// Reading. A reader takes no lock, because the bytes that a manifest names never change.
part proofs/snapshots

import io
import ./batches { Batch }
import ./chains { Chain, Entry }
import ./logs
import ./manifests { Damaged, Manifest, TableInfo }
import ./meaning { State }
import ./merges { Merger, Source }
import ./stored { Files }
import ./tables { Table }
import ./values { Value }

// The store as it was at one moment.
pub type Snapshot { log: List<Entry>, tables: List<Table> }

// All of its entries, oldest first.
pub spec fn Snapshot.history(self, files: Files) -> [Entry] { @history_from(files, 0) }

spec fn Snapshot.history_from(self, files: Files, first: Int) -> [Entry] {
  require 0 <= first <= @tables.size

  files.in_tables(@tables.map(table => table.info)[first..]) + @log
}

// The part of a key's history that one file holds. `table_number` is none for the log.
pub data Layer { table_number: Size?, chain: Chain }

pub fn Snapshot.open(path: Path) -> Snapshot {
  // It has all that one manifest names, and nothing else, even if a writer gets in between.
  claim every files: Files {
    if succeeds and stored.agree(files) {
      last manifests.load returned loaded
        and identical(result.history(files), files.history(loaded))
    }
  }

  claim never uses files except [files.read]

  folder = manifests.open_to_read(path)
  var manifest = manifests.load(folder)
  loop {
    invariant last manifests.load returned loaded and identical(loaded, manifest)

    return open_files(folder, manifest) catch Damaged(damage) {
      // A file may be missing only because a writer has just replaced it.
      latest = manifests.load(folder)
      if latest == manifest { fail damage }
      manifest = latest
      continue
    }
  }
}

fn open_files(folder: io.Folder, manifest: Manifest) -> Snapshot {
  claim every files: Files {
    if succeeds and stored.agree(files) {
      identical(result.history(files), files.history(manifest))
    }
  }

  tables = manifest.tables.map(info => Table.open(folder, info))
  prove tables.map(table => table.info) == manifest.tables

  Snapshot { log: logs.read(folder, manifest.log), tables }
}

pub fn Snapshot.get(self, key: Str) -> Value? {
  // A read gives what all of the key's operations give when they're applied one by one.
  claim every files: Files, tag: Text {
    if succeeds and stored.agree(files) {
      meaning.of_optional(result, tag) == meaning.after_entries(:missing, @history(files), key, tag)
    }
  }

  chains.fold(@layers(key).map(layer => layer.chain)).into_value()
}

// Gathers a key's chains from the newest file back to its last full value, and returns them oldest
// first. Files beneath that value aren't read.
pub fn Snapshot.layers(self, key: Str) -> List<Layer> {
  // Nothing that it leaves out could change the value.
  claim every files: Files, beneath: State, tag: Text {
    if succeeds and stored.agree(files) {
      meaning.after_chains(beneath, result.map(layer => layer.chain), tag)
        == meaning.after_entries(beneath, @history(files), key, tag)
    }
  }

  // It goes no further back than a full value or a delete.
  claim if succeeds {
    every i in 1..result.size { result[i].chain is :updates(_) }
  }

  var layers = List<Layer>()
  logged = @log.filter(entry => entry.key == key).map(entry => entry.chain)
  if not logged.is_empty() {
    layers.push(Layer { table_number: none, chain: chains.fold(logged) })
  }

  proof log_comes_last(self, key)
  for at, table in reverse @tables {
    invariant every files: Files, beneath: State, tag: Text {
      if stored.agree(files) {
        after_layers(beneath, layers, tag)
          == meaning.after_entries(beneath, @history_from(files, at), key, tag)
      }
    }

    proof tables_come_in_order(self, at, key)
    if layers.last() is some(oldest) and oldest.chain.hides_older() { break }
    if table.get(key) is some(chain) {
      layers.push(Layer { table_number: table.info.number, chain })
    }
  }

  proof layers_are_reversed(layers)
  layers.reverse()
  layers
}

// Visits each key that has this prefix and a value, in order.
pub fn Snapshot.scan<E>(self, prefix: Str, visit: fn(Str, Value) fails E) {
  // Each value is what all of its key's operations give when they're applied one by one.
  claim before visit_key(key, value, _) {
    every files: Files, tag: Text {
      if stored.agree(files) {
        meaning.of(value, tag) == meaning.after_entries(:missing, @history(files), key, tag)
      }
    }
  }

  // The keys have the prefix, and come in order, so none comes twice.
  claim before visit_key(key, _, _) {
    key.starts_with(prefix) and every files: Files {
      if stored.agree(files) {
        every visit_key(earlier, _, _) returned _ { earlier < key }
      }
    }
  }

  // No key that has the prefix and a value is left out.
  claim every files: Files, key: Text, tag: Text {
    if succeeds and stored.agree(files) and key.starts_with(prefix) {
      was_visited(key) or meaning.after_entries(:missing, @history(files), key, tag) is :missing
    }
  }

  var merger = Merger.of(@sources(prefix))
  loop {
    invariant every files: Files {
      if stored.agree(files) {
        merges.all_sorted(merger.runs(files))
          and (every later in merger.rest(files) { prefix <= later.key })
      }
    }

    invariant every files: Files {
      if stored.agree(files) {
        every visit_key(earlier, _, _) returned _ {
          every later in merger.rest(files) { earlier < later.key }
        }
      }
    }

    invariant every files: Files, key: Text, tag: Text {
      if stored.agree(files) and key.starts_with(prefix) and not was_visited(key) {
        meaning.after_entries(:missing, merger.rest(files), key, tag)
          == meaning.after_entries(:missing, @history(files), key, tag)
      }
    }

    spec before = merger
    entry = merger.next_entry() else break
    proof least_key_is_settled(before, entry, merger)
    prove every files: Files {
      if stored.agree(files) {
        prefix <= entry.key and every visit_key(earlier, _, _) returned _ { earlier < entry.key }
      }
    }

    proof prefix_is_passed(prefix, entry.key)
    if not entry.key.starts_with(prefix) { break }
    if entry.chain.into_value() is some(value) { visit_key(entry.key, value, visit) }
  }
}

// Claims can't name a callback's calls, so they name these.
fn visit_key<E>(key: Str, value: Value, visit: fn(Str, Value) fails E) { visit(key, value) }

spec fn was_visited(key: Text) -> Bool {
  any visit_key(visited, _, _) returned _ { visited == key }
}

// The tables and the log, oldest first, from the first key that could have this prefix.
fn Snapshot.sources(self, prefix: Str) -> List<Source> {
  claim every files: Files {
    if stored.agree(files) { merges.all_sorted(merges.runs_of(result, files)) }
  }

  claim every files: Files {
    every entry in merges.joined(merges.runs_of(result, files)) { prefix <= entry.key }
  }

  claim every files: Files, key: Text, tag: Text {
    if key.starts_with(prefix) {
      meaning.after_entries(:missing, merges.joined(merges.runs_of(result, files)), key, tag)
        == meaning.after_entries(:missing, @history(files), key, tag)
    }
  }

  logged = Batch.of(@log.filter(entry => entry.key.starts_with(prefix))).into_entries()
  spec folded = logged
  var sources = @tables.map(table => Source.on_disk(table.cursor(prefix)))
  sources.push(:in_memory(Deque.of(logged)))
  proof sources_cover_prefix(self, prefix, sources, folded)
  sources
}
