// The change that each command makes to a store, with what it's proved to commit.
import io
import ./batches { Batch }
import ./feeds { Origin, Receipt, Turn }
import ./loading { Input, has_used_all_input, parsed_entries, parsed_entries_after }
import ./logs
import ./manifests { Position }
import ./settings { Settings }
import ./stored
import ./syntax
import ./tables
import ./writers { Writer }

pub fn write_plain(folder: Path, settings: Settings, words: [Text]) {
  claim succeeds == (manifests.commit returned _)
  claim before manifests.commit(_, manifest) {
    last syntax.parse_operation returned parsed and stored.is_loaded_plus(manifest, [parsed])
  }

  // It doesn't look up its key. It only opens a table to merge, or decodes the log to flush.
  claim never uses tables.Table.open except [Writer.merge_from]
  claim never uses logs.read except [Writer.flush_with]

  entry = syntax.parse_operation(words)
  writers.change(folder, settings, (edit writer) => writer.write(Batch.of([entry])))
}

pub fn write_from_feed(folder: Path, settings: Settings, origin: Origin, words: [Text]) -> Receipt {
  claim succeeds == (manifests.commit returned _)

  // It counts only if it's the feed's next line, and then the position is that line.
  claim before manifests.commit(_, manifest) {
    last syntax.parse_operation returned parsed and last manifests.load returned loaded and {
      position = loaded.position(origin.feed)
      if origin.first_line == position + 1 {
        stored.is_loaded_moved(manifest, [parsed], origin.feed, origin.first_line)
      } else {
        origin.first_line <= position
          and stored.is_loaded_moved(manifest, [], origin.feed, position)
      }
    }
  }

  // Even if it takes nothing, the log is undamaged, and it reports the position that it committed.
  claim before manifests.commit(_, _) { stored.is_loaded_log_intact() }
  claim if succeeds { stored.is_committed_at(origin.feed, result.position) }

  // Like a plain write, it doesn't look up its key.
  claim never uses tables.Table.open except [Writer.merge_from]
  claim never uses logs.read except [Writer.flush_with]

  entry = syntax.parse_operation(words)
  writers.change(folder, settings, (edit writer) => {
    turn = Turn.begin(origin, writer.manifest)
    if turn.lines_to_skip() == 0 { writer.write(Batch.of([entry])) }
    turn.finish(edit writer, line_count: 1)
  })
}

pub fn load_plain(folder: Path, settings: Settings, take reader: io.Reader) {
  claim succeeds == (manifests.commit returned _)

  // It commits the entry of each line that it parsed, once and in order, however they're batched.
  claim before manifests.commit(_, manifest) { stored.is_loaded_plus(manifest, parsed_entries()) }

  // It doesn't commit before the input has ended, or after a bad line.
  claim before manifests.commit(_, _) { has_used_all_input() and syntax.parse_line never failed }

  // Like a single write, it looks up no key.
  claim never uses tables.Table.open except [Writer.merge_from]
  claim never uses logs.read except [Writer.flush_with]

  var input = Input(reader)

  // Read before taking the lock, so that a short but slow input doesn't hold up other writers.
  var first: Batch? = input.read_batch(settings.batch_bytes())
  writers.change(folder, settings, (edit writer) => {
    input.write_batches(edit writer, already_read: first.take(), settings.batch_bytes())
  })
}

pub fn load_from_feed(
  folder: Path,
  settings: Settings,
  origin: Origin,
  take reader: io.Reader,
) -> Receipt {
  claim succeeds == (manifests.commit returned _)

  // It commits the lines after the feed's position, once and in order, with none left out before
  // them. The position moves to the last of those.
  claim before manifests.commit(_, manifest) {
    last manifests.load returned loaded and {
      position = loaded.position(origin.feed)
      last_line = origin.first_line + syntax.parse_line.calls.size - 1
      origin.first_line <= position + 1
        and stored.is_loaded_moved(
          manifest,
          parsed_entries_after(position + 1 - origin.first_line),
          origin.feed,
          max(position, last_line),
        )
    }
  }

  // Even if it takes nothing, the log is undamaged, and it reports the position that it committed.
  claim before manifests.commit(_, _) { stored.is_loaded_log_intact() }
  claim if succeeds { stored.is_committed_at(origin.feed, result.position) }

  // The rest is as for a plain load, even for the lines that it skips.
  claim before manifests.commit(_, _) { has_used_all_input() and syntax.parse_line never failed }
  claim never uses tables.Table.open except [Writer.merge_from]
  claim never uses logs.read except [Writer.flush_with]

  var input = Input(reader)

  // This too reads before taking the lock. But until then it can't tell which lines to skip, so it
  // leaves them unparsed.
  input.read_ahead(settings.feed_read_ahead_bytes())
  writers.change(folder, settings, (edit writer) => {
    turn = Turn.begin(origin, writer.manifest)
    input.skip_lines(turn.lines_to_skip())
    input.write_batches(edit writer, already_read: none, settings.feed_batch_bytes())
    turn.finish(edit writer, line_count: input.line_number)
  })
}

pub type TableCount = Int where it >= 1, "has to be at least 1"

pub fn flush(folder: Path, settings: Settings) {
  claim succeeds == (manifests.commit returned _)
  claim before manifests.commit(_, manifest) { stored.is_loaded_plus(manifest, []) }

  writers.change(folder, settings, (edit writer) => writer.flush())
}

pub fn merge(folder: Path, settings: Settings, count: TableCount) {
  claim succeeds == (manifests.commit returned _)
  claim before manifests.commit(_, manifest) { stored.is_loaded_plus(manifest, []) }

  writers.change(folder, settings, (edit writer) => writer.merge_newest(count))
}

pub fn seek(folder: Path, settings: Settings, feed: Str, position: Position) {
  claim succeeds == (manifests.commit returned _)
  claim before manifests.commit(_, manifest) {
    stored.is_loaded_moved(manifest, [], feed, position)
  }

  writers.change(folder, settings, (edit writer) => writer.set_position(feed, position))
}
