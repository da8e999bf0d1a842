// What a store's files hold, for claims about reads and changes. It never runs.
//
// The proofs stop at the formats of tables and logs. So those claims have the form "for any `files`
// that agree with all that this call read and wrote, …", and tests show that the formats do agree.
part proofs/stored

import crc
import io
import ./chains { Entry }
import ./logs
import ./manifests { LogExtent, Manifest, TableInfo }
import ./meaning { State }
import ./tables

pub spec data Files {
  tables: SpecMap<TableInfo, List<Entry>>,
  logs: SpecMap<LogExtent, List<Entry>>,
}

pub spec fn Files.table(self, info: TableInfo) -> [Entry] { @tables.get(info) else [] }

pub spec fn Files.log(self, log: LogExtent) -> [Entry] {
  if log.size == 0 { [] } else { @logs.get(log) else [] }
}

// A table's entries, from the first whose key is at least `start`.
pub spec fn Files.table_from(self, info: TableInfo, start: Text) -> [Entry] {
  @table(info).filter(entry => entry.key >= start)
}

// The entries of these tables, one table after another.
pub spec fn Files.in_tables(self, infos: [TableInfo]) -> [Entry] {
  last = infos.last() else return []
  @in_tables(infos[..infos.size - 1]) + @table(last)
}

// All of a store's entries, oldest first.
pub spec fn Files.history(self, manifest: Manifest) -> [Entry] {
  @in_tables(manifest.tables) + @log(manifest.log)
}

// This is all that the proofs take on trust: tables and logs give back the entries that they were
// given.
pub spec fn agree(files: Files) -> Bool {
  (every info: TableInfo { meaning.is_sorted(files.table(info)) })
    and (every tables.Cursor.next_entry(cursor) returned entry {
      identical(
        entry,
        files.table_from(cursor.source.info, cursor.start).get(cursor.steps.count - 1),
      )
    })
    and (every tables.Builder.finish(builder) returned made {
      if made is some(info) { meaning.same_effect(files.table(info), builder.added) }
    })
    and (every logs.append(_, log, entries, _) returned made {
      if made is some(longer) {
        meaning.same_effect(files.log(longer), files.log(log) + entries)
      }
    })
    and (every logs.read(_, log) returned entries { identical(entries, files.log(log)) })
}

// `now` gives the values of `was`, with these entries applied once each and in order.
pub spec fn adds_entries(was: Manifest, now: Manifest, entries: [Entry]) -> Bool {
  every files: Files {
    if agree(files) {
      meaning.same_values(files.history(now), files.history(was) + entries)
    }
  }
}

// All that `now` names and `was` doesn't has been written and synced by a call so far.
pub spec fn is_synced_since(was: Manifest, now: Manifest) -> Bool {
  (every info in now.tables {
    was.tables.has(info) or any tables.Builder.finish(_) returned made { made == info }
  })
    and (now.log.size == 0
      or now.log == was.log
      or any logs.append(_) returned made { made == now.log })
}

// A call so far has read all of this extent from the log's file, and it had the right checksum.
pub spec fn is_found_intact(log: LogExtent) -> Bool {
  log.size == 0 or any io.Folder.open(_, name) returned opened {
    name == log.name() and any io.File.read_exact(file, at, size) returned found {
      file.name == opened.name
        and at == 0
        and size == log.size
        and found is some(encoded)
        and crc.crc32c(0, encoded) == log.checksum
    }
  }
}

pub spec fn is_log_checked_since(was: Manifest, now: Manifest) -> Bool {
  now.log == was.log or is_found_intact(was.log)
}

// What each step of a change owes: `now` could be committed in place of `was`.
pub spec fn is_change(was: Manifest, now: Manifest, entries: [Entry]) -> Bool {
  adds_entries(was, now, entries)
    and is_synced_since(was, now)
    and is_log_checked_since(was, now)
    and now.follows(was)
    and identical(now.positions, was.positions)
}

// What a command that has no feed owes when it commits this manifest.
pub spec fn is_loaded_plus(manifest: Manifest, entries: [Entry]) -> Bool {
  last manifests.load returned loaded
    and adds_entries(loaded, manifest, entries)
    and identical(manifest.positions, loaded.positions)
}

// What one that has a feed owes: it adds these entries, and moves that feed alone, to this
// position.
pub spec fn is_loaded_moved(
  manifest: Manifest,
  entries: [Entry],
  feed: Text,
  position: Int,
) -> Bool {
  last manifests.load returned loaded
    and adds_entries(loaded, manifest, entries)
    and every name: Text {
      manifest.position(name) == if name == feed { position } else { loaded.position(name) }
    }
}

// A call so far has checked the log that the command found when its turn came.
pub spec fn is_loaded_log_intact() -> Bool {
  last manifests.load returned loaded and is_found_intact(loaded.log)
}

pub spec fn is_committed_at(feed: Text, position: Int) -> Bool {
  every manifests.commit(_, manifest) returned _ { manifest.position(feed) == position }
}
