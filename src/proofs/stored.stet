part of stored

pub proof fn tables_join(files: Files, older: [TableInfo], newer: [TableInfo]) {
  claim identical(files.in_tables(older + newer), files.in_tables(older) + files.in_tables(newer))
}
