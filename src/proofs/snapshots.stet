part of snapshots

// Applies layers that were gathered newest first.
spec fn after_layers(state: State, layers: [Layer], tag: Text) -> State {
  oldest = layers.last() else return state
  after_layers(meaning.after_chain(state, oldest.chain, tag), layers[..layers.size - 1], tag)
}

proof fn layers_reverse(state: State, layers: [Layer], tag: Text) {
  claim after_layers(state, layers, tag)
    == meaning.after_chains(state, layers.reversed().map(layer => layer.chain), tag)
  decreases layers.size

  if layers.last() is some(oldest) {
    newer = layers[..layers.size - 1]
    layers_reverse(meaning.after_chain(state, oldest.chain, tag), newer, tag)
    meaning.chains_join(state, [oldest.chain], newer.reversed().map(layer => layer.chain), tag)
  }
}

proof fn one_table_comes_first(
  snapshot: Snapshot,
  files: Files,
  at: Int,
  state: State,
  key: Text,
  tag: Text,
) {
  require 0 <= at < snapshot.tables.size
  claim meaning.after_entries(state, snapshot.history_from(files, at), key, tag)
    == meaning.after_entries(
      meaning.after_entries(state, files.table(snapshot.tables[at].info), key, tag),
      snapshot.history_from(files, at + 1),
      key,
      tag,
    )

  infos = snapshot.tables.map(table => table.info)
  stored.tables_join(files, [infos[at]], infos[at + 1..])
  meaning.entries_join(
    state,
    files.table(infos[at]),
    snapshot.history_from(files, at + 1),
    key,
    tag,
  )
}

proof fn older_tables_come_first(
  snapshot: Snapshot,
  files: Files,
  at: Int,
  state: State,
  key: Text,
  tag: Text,
) {
  require 0 <= at <= snapshot.tables.size

  spec infos = snapshot.tables.map(table => table.info)
  claim meaning.after_entries(state, snapshot.history(files), key, tag) == meaning.after_entries(
    meaning.after_entries(state, files.in_tables(infos[..at]), key, tag),
    snapshot.history_from(files, at),
    key,
    tag,
  )

  stored.tables_join(files, infos[..at], infos[at..])
  meaning.entries_join(
    state,
    files.in_tables(infos[..at]),
    snapshot.history_from(files, at),
    key,
    tag,
  )
}

spec fn runs_from(files: Files, infos: [TableInfo], start: Text) -> [[Entry]] {
  infos.map(info => files.table_from(info, start))
}

proof fn runs_start_there(files: Files, infos: [TableInfo], start: Text) {
  claim every entry in merges.joined(runs_from(files, infos, start)) { start <= entry.key }
  decreases infos.size

  if infos.size > 0 { runs_start_there(files, infos[..infos.size - 1], start) }
}

proof fn earlier_keys_are_skipped(
  files: Files,
  infos: [TableInfo],
  start: Text,
  key: Text,
  tag: Text,
) {
  claim if start <= key {
    meaning.after_entries(:missing, merges.joined(runs_from(files, infos, start)), key, tag)
      == meaning.after_entries(:missing, files.in_tables(infos), key, tag)
  }

  decreases infos.size

  if infos.last() is some(info) {
    older = infos[..infos.size - 1]
    earlier_keys_are_skipped(files, older, start, key, tag)
    meaning.entries_join(
      :missing,
      merges.joined(runs_from(files, older, start)),
      files.table_from(info, start),
      key,
      tag,
    )
    earlier_entries_are_skipped(
      meaning.after_entries(:missing, files.in_tables(older), key, tag),
      files.table(info),
      start,
      key,
      tag,
    )
  }
}

proof fn earlier_entries_are_skipped(
  state: State,
  entries: [Entry],
  start: Text,
  key: Text,
  tag: Text,
) {
  claim if start <= key {
    meaning.after_entries(state, entries.filter(entry => entry.key >= start), key, tag)
      == meaning.after_entries(state, entries, key, tag)
  }
}

proof fn other_prefixes_are_skipped(
  state: State,
  entries: [Entry],
  prefix: Text,
  key: Text,
  tag: Text,
) {
  claim if key.starts_with(prefix) {
    meaning.after_entries(state, entries.filter(entry => entry.key.starts_with(prefix)), key, tag)
      == meaning.after_entries(state, entries, key, tag)
  }
}

proof fn prefix_comes_first(prefix: [u8], key: [u8]) {
  claim if key.starts_with(prefix) { not key.less(prefix) }
}

// Once the keys have gone past those with a prefix, none has it again.
proof fn prefixed_keys_are_adjacent(prefix: [u8], past: [u8], key: [u8]) {
  claim if not past.less(prefix) and not past.starts_with(prefix) and key.starts_with(prefix) {
    key.less(past)
  }
}
