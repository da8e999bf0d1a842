part of stored

pub proof fn tables_join(files: Files, older: [TableInfo], newer: [TableInfo]) {
  claim identical(files.in_tables(older + newer), files.in_tables(older) + files.in_tables(newer))
}

pub proof fn more_entries_follow(was: Manifest, now: Manifest, earlier: [Entry], more: [Entry]) {
  claim every files: Files {
    if meaning.same_values(files.history(now), files.history(was) + earlier) {
      meaning.same_values(files.history(now) + more, files.history(was) + (earlier + more))
    }
  }
}
