part of snapshots

// Applies layers that were gathered newest first.
spec fn after_layers(state: State, layers: [Layer], tag: Text) -> State {
  oldest = layers.last() else return state
  after_layers(meaning.after_chain(state, oldest.chain, tag), layers[..layers.size - 1], tag)
}

proof fn layers_reverse(state: State, layers: [Layer], tag: Text) {
  claim after_layers(state, layers, tag)
    == meaning.after_chains(state, layers.reversed().map(layer => layer.chain), tag)
  decreases layers.size

  if layers.last() is some(oldest) {
    newer = layers[..layers.size - 1]
    layers_reverse(meaning.after_chain(state, oldest.chain, tag), newer, tag)
    meaning.chains_join(state, [oldest.chain], newer.reversed().map(layer => layer.chain), tag)
  }
}

proof fn one_table_comes_first(
  snapshot: Snapshot,
  files: Files,
  at: Int,
  state: State,
  key: Text,
  tag: Text,
) {
  require 0 <= at < snapshot.tables.size
  claim meaning.after_entries(state, snapshot.history_from(files, at), key, tag)
    == meaning.after_entries(
      meaning.after_entries(state, files.table(snapshot.tables[at].info), key, tag),
      snapshot.history_from(files, at + 1),
      key,
      tag,
    )

  infos = snapshot.tables.map(table => table.info)
  stored.tables_join(files, [infos[at]], infos[at + 1..])
  meaning.entries_join(
    state,
    files.table(infos[at]),
    snapshot.history_from(files, at + 1),
    key,
    tag,
  )
}

proof fn older_tables_come_first(
  snapshot: Snapshot,
  files: Files,
  at: Int,
  state: State,
  key: Text,
  tag: Text,
) {
  require 0 <= at <= snapshot.tables.size

  spec infos = snapshot.tables.map(table => table.info)
  claim meaning.after_entries(state, snapshot.history(files), key, tag) == meaning.after_entries(
    meaning.after_entries(state, files.in_tables(infos[..at]), key, tag),
    snapshot.history_from(files, at),
    key,
    tag,
  )

  stored.tables_join(files, infos[..at], infos[at..])
  meaning.entries_join(
    state,
    files.in_tables(infos[..at]),
    snapshot.history_from(files, at),
    key,
    tag,
  )
}
