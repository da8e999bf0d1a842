part of meaning

// A key is left alone by entries that don't have it.
pub proof fn other_keys_are_skipped(state: State, entries: [Entry], key: Text, tag: Text) {
  claim if every entry in entries { entry.key != key } {
    after_entries(state, entries, key, tag) == state
  }
}

// In sorted entries, only a key's own entry changes it.
pub proof fn own_entry_decides(state: State, entries: [Entry], key: Text, tag: Text) {
  require is_sorted(entries)
  claim every entry in entries {
    if entry.key == key {
      after_entries(state, entries, key, tag) == after_chain(state, entry.chain, tag)
    }
  }

  decreases entries.size

  if entries.size > 0 {
    own_entry_decides(state, entries[..entries.size - 1], key, tag)
    other_keys_are_skipped(state, entries[..entries.size - 1], key, tag)
  }
}
