part of writers

proof fn whole_tables_are_read(files: Files, infos: [TableInfo]) {
  claim every info in infos { identical(files.table_from(info, ""), files.table(info)) }
}

proof fn runs_are_tables(files: Files, infos: [TableInfo]) {
  claim identical(merges.joined(infos.map(info => files.table(info))), files.in_tables(infos))
}

// A table of `whole` has got as far as `written`, and `rest` has the later keys.
spec fn is_partway(written: [Entry], rest: [Entry], whole: [Entry], is_oldest: Bool) -> Bool {
  meaning.is_sorted(written)
    and (every earlier in written {
      every later in rest { earlier.key < later.key }
    })
    and every beneath: State, key: Text, tag: Text {
      if beneath is :missing or not is_oldest {
        meaning.after_entries(meaning.after_entries(beneath, written, key, tag), rest, key, tag)
          == meaning.after_entries(beneath, whole, key, tag)
      }
    }
}

// The merger has taken `folded` from `before`, which leaves `rest`, and `kept` has been written for
// it.
proof fn one_more_key(
  written: [Entry],
  kept: [Entry],
  folded: Entry,
  before: [Entry],
  rest: [Entry],
  whole: [Entry],
  is_oldest: Bool,
) {
  require is_partway(written, before, whole, is_oldest)
  require meaning.same_effect([folded] + rest, before)
  require any entry in before { entry.key == folded.key }
  require every later in rest { folded.key < later.key }
  require kept.size <= 1, every entry in kept { entry.key == folded.key }
  require every beneath: State, tag: Text {
    if beneath is :missing or not is_oldest {
      meaning.after_chain(beneath, folded.chain, tag)
        == if kept.first() is some(entry) {
          meaning.after_chain(beneath, entry.chain, tag)
        } else {
          beneath
        }
    }
  }

  claim is_partway(written + kept, rest, whole, is_oldest)

  prove every beneath: State, key: Text, tag: Text {
    if beneath is :missing or not is_oldest {
      meaning.after_entries(
        meaning.after_entries(beneath, written + kept, key, tag),
        rest,
        key,
        tag,
      ) == meaning.after_entries(beneath, whole, key, tag)
    }
  } by {
    meaning.other_keys_are_skipped(beneath, written, key, tag)
    meaning.entries_join(
      meaning.after_entries(beneath, written, key, tag),
      [folded],
      rest,
      key,
      tag,
    )
  }
}
