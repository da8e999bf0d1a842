// Every change to a store is made here, by one writer at a time.
//
// A change only adds: it makes new files, or writes past the log's committed end. Then it commits a
// manifest, which switches from the old files to the new ones in one rename. So wherever it's
// killed, each operation is in exactly one of the files that count.
//
// A *draft* is a log or a table that a change has made, and no committed manifest has named.
part proofs/writers

import io
import ./batches { Batch }
import ./chains { Entry }
import ./logs
import ./manifests { LogExtent, Manifest, Position, TableInfo }
import ./meaning { State }
import ./merges { Merger, Source }
import ./settings { Settings }
import ./stored { Files }
import ./tables { Table }
import ./tiers

// A killed writer's drafts are looked for this far past the last number that has been used. A file
// that's further on may be a user's, such as 20270107.log.
//
// The drafts that are left there never stop a later writer by having a name that it needs. A writer
// removes those within reach when it starts, and again after each merge. It can't make much more
// than `tiers.max_tables` tables without a merge, so it never catches up with one.
const draft_reach = 10_000

// A change in progress. Nobody else sees any of it until `manifest` is committed.
pub type Writer {
  folder: io.Folder,
  settings: Settings,
  pub readonly manifest: Manifest,
  first_draft: Size,  // No committed manifest has ever named a file from this number on.
}

// Waits for other writers, and then makes all of a change or none of it.
pub fn change<T: Owned, E>(
  path: Path,
  settings: Settings,
  work: fn(edit Writer) -> T fails E,
) -> T {
  // A change is committed at most once, and succeeds exactly when that commit does.
  claim manifests.commit.calls.size <= 1
  claim succeeds == (manifests.commit returned _)

  // It starts from the manifest that it found once it had the lock.
  claim manifests.load.calls.size <= 1
  claim before manifests.load(_) { io.Folder.lock returned _ }

  folder = manifests.open_to_edit(path)
  _lock = folder.lock()
  committed = manifests.load(folder)
  var writer = Writer { folder, settings, manifest: committed, first_draft: committed.next_number }

  // Older files have to wait for our own commit. The last writer may have been killed before its
  // manifest was durable, and then a power cut would bring back the one that names them.
  writer.remove_unused_drafts()
  outcome = work(edit writer) catch failure {
    writer.remove_unused(keeping: committed, from: writer.first_draft) catch e {
      warn_of_leftovers(e)
    }

    fail failure
  }

  manifests.commit(writer.folder, writer.manifest)
  writer.remove_unused(keeping: writer.manifest, from: 0) catch e { warn_of_leftovers(e) }
  outcome
}

// Clearing up after a change can't alter how it ends. A failure after a commit would invite a
// second increment.
fn warn_of_leftovers(cause: io.Error) {
  Log.line("foldstore: couldn't remove unused files, so the next write will: {cause}")
}

// Removes the drafts that this change doesn't need, whether they're its own or a killed writer's.
fn Writer.remove_unused_drafts(self) { @remove_unused(keeping: @manifest, from: @first_draft) }

// Removes the logs and tables that `keeping` doesn't name, from this number as far as the reach.
//
// `keeping` is the writer's own manifest unless the change has failed. Then it's the committed one,
// but the reach still goes by the writer's, which has counted all the drafts that have to go.
fn Writer.remove_unused(self, keeping: Manifest, from: Size) {
  claim before Writer.remove_file(_, name) {
    manifests.file_number(name) is some(number) and number >= from and not keeping.names(number)
  }

  last_used = @manifest.next_number - 1
  for name in @folder.list_names() {
    if manifests.file_number(name) is some(number)
        and from <= number <= last_used + draft_reach
        and not keeping.names(number) {
      @remove_file(name)
    }
  }
}

// The rules on removing files, in src/main.stet, are about calls of this function. They can't name
// `io.Folder.remove`, since a commit uses that too, and since they need the writer's count.
fn Writer.remove_file(self, name: Str) { @folder.remove(name, durable: false) }

pub fn Writer.set_position(edit self, feed: Str, position: Position) {
  @manifest.set_position(feed, position)
}

pub fn Writer.check_log(self) { logs.fail_if_damaged(@folder, @manifest.log) }

// Records a batch. If that overflows the log, it also does any merges that are due.
pub fn Writer.write(edit self, take batch: Batch) {
  // The batch's entries count once each, after all that was there, whichever files they end up in.
  claim if succeeds { stored.is_change(old @manifest, @manifest, old batch.added) }
  claim if succeeds {
    @manifest.tables.size <= max(old @manifest.tables.size, tiers.max_tables)
  }

  spec added = batch.added
  entries = batch.into_entries()
  proof folding_keeps_values(@manifest, entries, added)
  if logs.append(@folder, @manifest.log, entries, @settings.log_limit) is some(longer) {
    proof appending_keeps_values(@manifest, longer, entries)
    @manifest.log = longer
    return
  }

  @flush_with(entries)
  @merge_due()
}

fn Writer.merge_due(edit self) {
  claim if succeeds { stored.is_change(old @manifest, @manifest, []) }
  claim if succeeds { @manifest.tables.size <= tiers.max_tables }
  claim @manifest.log == old @manifest.log

  while tiers.first_due(@manifest.tables.map(info => info.size())) is some(first) {
    invariant stored.is_change(old @manifest, @manifest, [])

    @merge_newest(@manifest.tables.size - first)
  }
}

// Moves the log into a new table. It only merges if there would be too many tables.
pub fn Writer.flush(edit self) {
  claim if succeeds {
    stored.is_change(old @manifest, @manifest, []) and @manifest.log.size == 0
  }

  claim if succeeds { @manifest.tables.size <= tiers.max_tables }

  if @manifest.log.size > 0 { @flush_with([]) }
  if @manifest.tables.size > tiers.max_tables { @merge_due() }
}

// Moves the log into a new table, along with some newer entries.
fn Writer.flush_with(edit self, take newer: List<Entry>) {
  proved require meaning.is_sorted(newer)
  claim if succeeds {
    stored.is_change(old @manifest, @manifest, old newer) and @manifest.log.size == 0
  }

  logged = Batch.of(logs.read(@folder, @manifest.log)).into_entries()
  spec folded = logged
  sources: List<Source> = [:in_memory(Deque.of(logged)), :in_memory(Deque.of(newer))]
  proof sources_are_lists(sources, folded, old newer)

  flushed = @write_table(sources, is_oldest: false)
  if flushed is some(info) { @manifest.tables.push(info) }
  @manifest.log = LogExtent { number: @manifest.take_number() }
  proof flushing_keeps_values(old @manifest, @manifest, flushed, folded, old newer)
}

// Merges this many of the newest tables into one, or all if there are fewer. It doesn't open the
// older ones.
pub fn Writer.merge_newest(edit self, count: Int) {
  require count >= 1

  // No key's value changes, however many rounds it takes.
  claim if succeeds { stored.is_change(old @manifest, @manifest, []) }
  claim if succeeds {
    is_merged(old @manifest.tables, @manifest.tables, max(old @manifest.tables.size - count, 0))
  }

  if @manifest.tables.is_empty() { return }
  first = max(@manifest.tables.size - count, 0)
  while @manifest.tables.size - first > @settings.merge_width {
    invariant stored.is_change(old @manifest, @manifest, [])
    invariant first <= @manifest.tables.size
      and @manifest.tables[..first] == (old @manifest.tables)[..first]

    @merge_from(@manifest.tables.size - @settings.merge_width)
  }

  @merge_from(first)
}

// The tables before `first` have stayed, and at most one table follows them.
spec fn is_merged(was: [TableInfo], now: [TableInfo], first: Int) -> Bool {
  0 <= first <= was.size and first <= now.size <= first + 1 and now[..first] == was[..first]
}

fn Writer.merge_from(edit self, first: Size) {
  require first <= @manifest.tables.size
  claim if succeeds { stored.is_change(old @manifest, @manifest, []) }
  claim if succeeds { is_merged(old @manifest.tables, @manifest.tables, first) }

  // It opens only the tables that it replaces.
  claim before Table.open(_, info) { (old @manifest.tables)[first..].has(info) }

  inputs = @manifest.tables[first..].map(info => Table.open(@folder, info))
  sources = inputs.map(input => Source.on_disk(input.cursor("")))
  prove every i in 0..inputs.size { inputs[i].info == @manifest.tables[first + i] }
  proof sources_are_tables(sources, @manifest.tables[first..])

  merged = @write_table(sources, is_oldest: first == 0)
  @manifest.replace_tables(first, merged)
  proof merging_keeps_values(old @manifest, @manifest, first, merged)

  // A long change may merge tables that it made itself, and they needn't wait for the commit. This
  // also clears a killed writer's drafts as they come within `draft_reach`.
  @remove_unused_drafts()
}

// Folds the sources, oldest first, into a new table. Returns none if nothing is left of them.
fn Writer.write_table(edit self, take sources: List<Source>, is_oldest: Bool) -> TableInfo? {
  // The table does what the sources do, over anything that can lie beneath them.
  claim every files: Files {
    runs = merges.runs_of(old sources, files)
    if succeeds and stored.agree(files) and merges.all_sorted(runs) {
      if is_oldest {
        meaning.same_values(entries_in(files, result), merges.joined(runs))
      } else {
        meaning.same_effect(entries_in(files, result), merges.joined(runs))
      }
    }
  }

  // It's written in key order.
  claim before tables.Builder.finish(builder) {
    every files: Files {
      if stored.agree(files) and merges.all_sorted(merges.runs_of(old sources, files)) {
        meaning.is_sorted(builder.added)
      }
    }
  }

  claim if succeeds {
    any tables.Builder.finish(_) returned made { made == result }
  }

  claim if succeeds { @manifest.next_number > old @manifest.next_number }
  claim if succeeds and result is some(info) { info.number == old @manifest.next_number }
  claim @manifest.tables == old @manifest.tables and @manifest.log == old @manifest.log

  var merger = Merger.of(sources)
  var builder = tables.Builder.create(@folder, @manifest.take_number())
  loop {
    invariant builder.added.is_empty() or builder.key_count > 0
    invariant every files: Files {
      runs = merges.runs_of(old sources, files)
      if stored.agree(files) and merges.all_sorted(runs) {
        merges.all_sorted(merger.runs(files))
          and is_partway(builder.added, merger.rest(files), merges.joined(runs), is_oldest)
      }
    }

    spec before = merger
    entry = merger.next_entry() else break
    spec folded = entry
    spec written = builder.added
    Entry { key, chain } = take entry
    if chain.into_stored(is_oldest) is some(kept) {
      // allow(slow-guard): comparing two keys is cheap, and a table out of order would lose entries.
      builder.add(Entry { key, chain: kept })
    }

    proof key_is_written(
      old sources,
      before,
      merger,
      folded,
      written,
      builder.added[written.size..],
      is_oldest,
    )
  }

  builder.finish()
}

spec fn entries_in(files: Files, table: TableInfo?) -> [Entry] {
  if table is some(info) { files.table(info) } else { [] }
}
