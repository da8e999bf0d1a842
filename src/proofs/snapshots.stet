part of snapshots

// Applies layers that were gathered newest first.
spec fn after_layers(state: State, layers: [Layer], tag: Text) -> State {
  oldest = layers.last() else return state
  after_layers(meaning.after_chain(state, oldest.chain, tag), layers[..layers.size - 1], tag)
}

proof fn layers_reverse(state: State, layers: [Layer], tag: Text) {
  claim after_layers(state, layers, tag)
    == meaning.after_chains(state, layers.reversed().map(layer => layer.chain), tag)
  decreases layers.size

  if layers.last() is some(oldest) {
    newer = layers[..layers.size - 1]
    layers_reverse(meaning.after_chain(state, oldest.chain, tag), newer, tag)
    meaning.chains_join(state, [oldest.chain], newer.reversed().map(layer => layer.chain), tag)
  }
}

proof fn one_table_comes_first(
  snapshot: Snapshot,
  files: Files,
  at: Int,
  state: State,
  key: Text,
  tag: Text,
) {
  require 0 <= at < snapshot.tables.size
  claim meaning.after_entries(state, snapshot.history_from(files, at), key, tag)
    == meaning.after_entries(
      meaning.after_entries(state, files.table(snapshot.tables[at].info), key, tag),
      snapshot.history_from(files, at + 1),
      key,
      tag,
    )

  infos = snapshot.tables.map(table => table.info)
  stored.tables_join(files, [infos[at]], infos[at + 1..])
  meaning.entries_join(
    state,
    files.table(infos[at]),
    snapshot.history_from(files, at + 1),
    key,
    tag,
  )
}

proof fn older_tables_come_first(
  snapshot: Snapshot,
  files: Files,
  at: Int,
  state: State,
  key: Text,
  tag: Text,
) {
  require 0 <= at <= snapshot.tables.size

  spec infos = snapshot.tables.map(table => table.info)
  claim meaning.after_entries(state, snapshot.history(files), key, tag) == meaning.after_entries(
    meaning.after_entries(state, files.in_tables(infos[..at]), key, tag),
    snapshot.history_from(files, at),
    key,
    tag,
  )

  stored.tables_join(files, infos[..at], infos[at..])
  meaning.entries_join(
    state,
    files.in_tables(infos[..at]),
    snapshot.history_from(files, at),
    key,
    tag,
  )
}

spec fn runs_from(files: Files, infos: [TableInfo], start: Text) -> [[Entry]] {
  infos.map(info => files.table_from(info, start))
}

proof fn runs_start_there(files: Files, infos: [TableInfo], start: Text) {
  claim every entry in merges.joined(runs_from(files, infos, start)) { start <= entry.key }
  decreases infos.size

  if infos.size > 0 { runs_start_there(files, infos[..infos.size - 1], start) }
}

proof fn earlier_keys_are_skipped(
  files: Files,
  infos: [TableInfo],
  start: Text,
  key: Text,
  tag: Text,
) {
  claim if start <= key {
    meaning.after_entries(:missing, merges.joined(runs_from(files, infos, start)), key, tag)
      == meaning.after_entries(:missing, files.in_tables(infos), key, tag)
  }

  decreases infos.size

  if infos.last() is some(info) {
    older = infos[..infos.size - 1]
    earlier_keys_are_skipped(files, older, start, key, tag)
    meaning.entries_join(
      :missing,
      merges.joined(runs_from(files, older, start)),
      files.table_from(info, start),
      key,
      tag,
    )
    earlier_entries_are_skipped(
      meaning.after_entries(:missing, files.in_tables(older), key, tag),
      files.table(info),
      start,
      key,
      tag,
    )
  }
}

proof fn earlier_entries_are_skipped(
  state: State,
  entries: [Entry],
  start: Text,
  key: Text,
  tag: Text,
) {
  claim if start <= key {
    meaning.after_entries(state, entries.filter(entry => entry.key >= start), key, tag)
      == meaning.after_entries(state, entries, key, tag)
  }
}

proof fn other_prefixes_are_skipped(
  state: State,
  entries: [Entry],
  prefix: Text,
  key: Text,
  tag: Text,
) {
  claim if key.starts_with(prefix) {
    meaning.after_entries(state, entries.filter(entry => entry.key.starts_with(prefix)), key, tag)
      == meaning.after_entries(state, entries, key, tag)
  }
}

// The lemmas from here on are about all files, keys and tags at once, so the code cites each in a
// line.

proof fn log_comes_last(snapshot: Snapshot, key: Text) {
  spec logged = snapshot.log.filter(entry => entry.key == key).map(entry => entry.chain)
  claim every files: Files, beneath: State, tag: Text {
    meaning.after_entries(beneath, snapshot.history_from(files, snapshot.tables.size), key, tag)
      == meaning.after_chains(beneath, logged, tag)
  } by {
    meaning.own_chains_decide(beneath, snapshot.log, key, tag)
  }
}

proof fn tables_come_in_order(snapshot: Snapshot, at: Int, key: Text) {
  require 0 <= at < snapshot.tables.size

  spec infos = snapshot.tables.map(table => table.info)
  claim every files: Files, beneath: State, tag: Text {
    meaning.after_entries(beneath, snapshot.history_from(files, at), key, tag)
      == meaning.after_entries(
        meaning.after_entries(beneath, files.table(snapshot.tables[at].info), key, tag),
        snapshot.history_from(files, at + 1),
        key,
        tag,
      )
  } by {
    one_table_comes_first(snapshot, files, at, beneath, key, tag)
  }

  claim every files: Files, beneath: State, tag: Text {
    meaning.after_entries(beneath, snapshot.history(files), key, tag) == meaning.after_entries(
      meaning.after_entries(beneath, files.in_tables(infos[..at + 1]), key, tag),
      snapshot.history_from(files, at + 1),
      key,
      tag,
    )
  } by {
    older_tables_come_first(snapshot, files, at + 1, beneath, key, tag)
  }
}

proof fn layers_are_reversed(layers: [Layer]) {
  claim every beneath: State, tag: Text {
    after_layers(beneath, layers, tag)
      == meaning.after_chains(beneath, layers.reversed().map(layer => layer.chain), tag)
  } by {
    layers_reverse(beneath, layers, tag)
  }
}

// The merger's entry decides its own key, and what's left decides the later ones.
proof fn least_key_is_settled(before: Merger, entry: Entry, now: Merger) {
  claim every files: Files, key: Text, tag: Text {
    if merges.takes_least_key(before.rest(files), entry, now.rest(files)) {
      meaning.after_entries(:missing, before.rest(files), key, tag)
        == if key == entry.key {
          meaning.after_chain(:missing, entry.chain, tag)
        } else {
          meaning.after_entries(:missing, now.rest(files), key, tag)
        }
    }
  } by {
    meaning.entries_join(:missing, [entry], now.rest(files), key, tag)
    meaning.other_keys_are_skipped(
      meaning.after_entry(:missing, entry, key, tag),
      now.rest(files),
      key,
      tag,
    )
  }

  claim every files: Files, key: Text, tag: Text {
    if merges.takes_least_key(before.rest(files), entry, now.rest(files)) and key <= entry.key {
      meaning.after_entries(:missing, now.rest(files), key, tag) is :missing
    }
  }
}

// Once the keys have gone past those with a prefix, none has it again.
proof fn prefix_is_passed(prefix: Text, past: Text) {
  claim every key: Text {
    if prefix <= past and not past.starts_with(prefix) and key.starts_with(prefix) { key < past }
  }
}

proof fn sources_cover_prefix(
  snapshot: Snapshot,
  prefix: Text,
  sources: [Source],
  logged: [Entry],
) {
  spec infos = snapshot.tables.map(table => table.info)

  require meaning.same_effect(logged, snapshot.log.filter(entry => entry.key.starts_with(prefix)))
  require every entry in logged { entry.key.starts_with(prefix) }
  require every files: Files {
    identical(merges.runs_of(sources, files), runs_from(files, infos, prefix) + [logged])
  }

  claim every files: Files {
    every entry in merges.joined(merges.runs_of(sources, files)) { prefix <= entry.key }
  }

  claim every files: Files, key: Text, tag: Text {
    if key.starts_with(prefix) {
      meaning.after_entries(:missing, merges.joined(merges.runs_of(sources, files)), key, tag)
        == meaning.after_entries(:missing, snapshot.history(files), key, tag)
    }
  }

  prove every files: Files {
    identical(
      merges.joined(merges.runs_of(sources, files)),
      merges.joined(runs_from(files, infos, prefix)) + logged,
    )
  }

  prove every files: Files {
    every entry in merges.joined(runs_from(files, infos, prefix)) { prefix <= entry.key }
  } by {
    runs_start_there(files, infos, prefix)
  }

  prove every files: Files, key: Text, tag: Text {
    if key.starts_with(prefix) {
      meaning.after_entries(:missing, merges.joined(merges.runs_of(sources, files)), key, tag)
        == meaning.after_entries(:missing, snapshot.history(files), key, tag)
    }
  } by {
    in_tables = meaning.after_entries(:missing, files.in_tables(infos), key, tag)
    earlier_keys_are_skipped(files, infos, prefix, key, tag)
    meaning.entries_join(:missing, merges.joined(runs_from(files, infos, prefix)), logged, key, tag)
    other_prefixes_are_skipped(in_tables, snapshot.log, prefix, key, tag)
  }
}
