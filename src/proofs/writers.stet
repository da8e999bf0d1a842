part of writers

proof fn folding_keeps_values(manifest: Manifest, folded: [Entry], added: [Entry]) {
  require meaning.same_effect(folded, added)
  claim every files: Files {
    meaning.same_values(files.history(manifest) + folded, files.history(manifest) + added)
  } by {
    meaning.replacing_keeps_values(files.history(manifest), folded, added, [])
  }
}

proof fn appending_keeps_values(was: Manifest, longer: LogExtent, entries: [Entry]) {
  claim every files: Files {
    if meaning.same_effect(files.log(longer), files.log(was.log) + entries) {
      meaning.same_values(
        files.in_tables(was.tables) + files.log(longer),
        files.history(was) + entries,
      )
    }
  } by {
    older = files.in_tables(was.tables)
    meaning.replacing_keeps_values(older, files.log(longer), files.log(was.log) + entries, [])
  }
}

proof fn flushing_keeps_values(
  was: Manifest,
  now: Manifest,
  flushed: TableInfo?,
  folded: [Entry],
  newer: [Entry],
) {
  require now.tables == was.tables + if flushed is some(info) { [info] } else { [] }
  require now.log.size == 0
  claim every files: Files {
    if meaning.same_effect(folded, files.log(was.log))
        and meaning.same_effect(entries_in(files, flushed), folded + newer) {
      meaning.same_values(files.history(now), files.history(was) + newer)
    }
  } by {
    older = files.in_tables(was.tables)
    meaning.replacing_keeps_values(older, entries_in(files, flushed), folded + newer, [])
    meaning.replacing_keeps_values(older, folded, files.log(was.log), newer)
  }
}

// Only a merge that takes in the oldest table may keep no more than the values.
proof fn merging_keeps_values(was: Manifest, now: Manifest, first: Int, merged: TableInfo?) {
  require 0 <= first <= was.tables.size, now.log == was.log
  require now.tables == was.tables[..first] + if merged is some(info) { [info] } else { [] }
  claim every files: Files {
    if meaning.same_effect(entries_in(files, merged), files.in_tables(was.tables[first..]))
        or (first == 0
          and meaning.same_values(
            entries_in(files, merged),
            files.in_tables(was.tables[first..]),
          )) {
      meaning.same_values(files.history(now), files.history(was))
    }
  } by {
    older = files.in_tables(was.tables[..first])
    inputs = files.in_tables(was.tables[first..])
    stored.tables_join(files, was.tables[..first], was.tables[first..])
    meaning.replacing_keeps_values(older, entries_in(files, merged), inputs, files.log(was.log))
  }
}

proof fn sources_are_lists(sources: [Source], older: [Entry], newer: [Entry]) {
  require sources.size == 2
  require sources[0] is :in_memory(first) and identical(first.items(), older)
  require sources[1] is :in_memory(second) and identical(second.items(), newer)
  claim every files: Files { identical(merges.runs_of(sources, files), [older, newer]) }
  claim identical(merges.joined([older, newer]), older + newer)
}

proof fn sources_are_tables(sources: [Source], infos: [TableInfo]) {
  require sources.size == infos.size
  require every files: Files {
    every i in 0..sources.size {
      identical(sources[i].rest(files), files.table_from(infos[i], ""))
    }
  }

  claim every files: Files {
    identical(merges.runs_of(sources, files), infos.map(info => files.table(info)))
      and identical(merges.joined(merges.runs_of(sources, files)), files.in_tables(infos))
  } by {
    whole_tables_are_read(files, infos)
    runs_are_tables(files, infos)
  }
}

proof fn whole_tables_are_read(files: Files, infos: [TableInfo]) {
  claim every info in infos { identical(files.table_from(info, ""), files.table(info)) }
}

proof fn runs_are_tables(files: Files, infos: [TableInfo]) {
  claim identical(merges.joined(infos.map(info => files.table(info))), files.in_tables(infos))
}

// A table of `whole` has got as far as `written`, and `rest` has the later keys.
spec fn is_partway(written: [Entry], rest: [Entry], whole: [Entry], is_oldest: Bool) -> Bool {
  meaning.is_sorted(written)
    and (every earlier in written {
      every later in rest { earlier.key < later.key }
    })
    and every beneath: State, key: Text, tag: Text {
      if beneath is :missing or not is_oldest {
        meaning.after_entries(meaning.after_entries(beneath, written, key, tag), rest, key, tag)
          == meaning.after_entries(beneath, whole, key, tag)
      }
    }
}

// `kept` is what a merge writes for `folded`: one entry, or none.
spec fn is_kept(folded: Entry, kept: [Entry], is_oldest: Bool) -> Bool {
  kept.size <= 1
    and (every entry in kept { entry.key == folded.key })
    and every beneath: State, tag: Text {
      if beneath is :missing or not is_oldest {
        meaning.after_chain(beneath, folded.chain, tag)
          == if kept.first() is some(entry) {
            meaning.after_chain(beneath, entry.chain, tag)
          } else {
            beneath
          }
      }
    }
}

// `one_more_key`, for whatever the files hold.
proof fn key_is_written(
  sources: [Source],
  before: Merger,
  now: Merger,
  folded: Entry,
  written: [Entry],
  kept: [Entry],
  is_oldest: Bool,
) {
  require is_kept(folded, kept, is_oldest)
  claim every files: Files {
    if is_partway(
      written,
      before.rest(files),
      merges.joined(merges.runs_of(sources, files)),
      is_oldest,
    ) and merges.takes_least_key(before.rest(files), folded, now.rest(files)) {
      is_partway(
        written + kept,
        now.rest(files),
        merges.joined(merges.runs_of(sources, files)),
        is_oldest,
      )
    }
  } by {
    whole = merges.joined(merges.runs_of(sources, files))
    one_more_key(written, kept, folded, before.rest(files), now.rest(files), whole, is_oldest)
  }
}

// The merger has taken `folded` from `before`, which leaves `rest`, and `kept` has been written for
// it.
proof fn one_more_key(
  written: [Entry],
  kept: [Entry],
  folded: Entry,
  before: [Entry],
  rest: [Entry],
  whole: [Entry],
  is_oldest: Bool,
) {
  require is_partway(written, before, whole, is_oldest)
  require merges.takes_least_key(before, folded, rest)
  require is_kept(folded, kept, is_oldest)
  claim is_partway(written + kept, rest, whole, is_oldest)

  prove every beneath: State, key: Text, tag: Text {
    if beneath is :missing or not is_oldest {
      meaning.after_entries(
        meaning.after_entries(beneath, written + kept, key, tag),
        rest,
        key,
        tag,
      ) == meaning.after_entries(beneath, whole, key, tag)
    }
  } by {
    meaning.other_keys_are_skipped(beneath, written, key, tag)
    meaning.entries_join(
      meaning.after_entries(beneath, written, key, tag),
      [folded],
      rest,
      key,
      tag,
    )
  }
}
