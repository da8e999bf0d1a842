part of meaning

// A key is left alone by entries that don't have it.
pub proof fn other_keys_are_skipped(state: State, entries: [Entry], key: Text, tag: Text) {
  claim if every entry in entries { entry.key != key } {
    after_entries(state, entries, key, tag) == state
  }
}

// In sorted entries, only a key's own entry changes it.
pub proof fn own_entry_decides(state: State, entries: [Entry], key: Text, tag: Text) {
  require is_sorted(entries)
  claim every entry in entries {
    if entry.key == key {
      after_entries(state, entries, key, tag) == after_chain(state, entry.chain, tag)
    }
  }

  decreases entries.size

  if entries.size > 0 {
    own_entry_decides(state, entries[..entries.size - 1], key, tag)
    other_keys_are_skipped(state, entries[..entries.size - 1], key, tag)
  }
}

pub proof fn entries_join(state: State, older: [Entry], newer: [Entry], key: Text, tag: Text) {
  claim after_entries(state, older + newer, key, tag)
    == after_entries(after_entries(state, older, key, tag), newer, key, tag)
}

pub proof fn chains_join(state: State, older: [Chain], newer: [Chain], tag: Text) {
  claim after_chains(state, older + newer, tag)
    == after_chains(after_chains(state, older, tag), newer, tag)
}

// Entries do to a key what its chains among them do.
pub proof fn own_chains_decide(state: State, entries: [Entry], key: Text, tag: Text) {
  claim after_entries(state, entries, key, tag)
    == after_chains(state, entries.filter(entry => entry.key == key).map(entry => entry.chain), tag)
}

// A stretch of entries can be replaced by one that has the same effect. If it's the oldest, it only
// has to give the same values.
pub proof fn replacing_keeps_values(older: [Entry], a: [Entry], b: [Entry], newer: [Entry]) {
  claim if same_effect(a, b) or (older.is_empty() and same_values(a, b)) {
    same_values(older + a + newer, older + b + newer)
  }

  // Each side is taken apart in the same way.
  prove every key: Text, tag: Text {
    if same_effect(a, b) or (older.is_empty() and same_values(a, b)) {
      after_entries(:missing, older + a + newer, key, tag)
        == after_entries(:missing, older + b + newer, key, tag)
    }
  } by {
    // On both sides, split off `newer`.
    entries_join(:missing, older + a, newer, key, tag)
    entries_join(:missing, older + b, newer, key, tag)

    // Then split off `older`, which leaves `a` against `b`.
    entries_join(:missing, older, a, key, tag)
    entries_join(:missing, older, b, key, tag)  // the same for the other side
  }
}
