// Bulk input: any number of writes, one on each line, made as one change.
import io
import ./batches { Batch }
import ./chains { Entry }
import ./feeds { Origin, Receipt, Turn }
import ./logs
import ./manifests
import ./settings { Settings }
import ./stored
import ./syntax { Mistake }
import ./tables
import ./tiers
import ./writers { Writer }

pub data BadLine { number: Size, mistake: Mistake }

type Input { reader: io.Reader, line_number: Size = 0, has_ended: Bool = false }

pub fn load(folder: Path, settings: Settings, take reader: io.Reader) {
  claim succeeds == (manifests.commit returned _)

  // It commits the entry of each line that it parsed, once and in order, however they're batched.
  claim before manifests.commit(_, manifest) { stored.is_loaded_plus(manifest, parsed_entries()) }

  // It doesn't commit before the input has ended, or after a bad line.
  claim before manifests.commit(_, _) { has_used_all_input() and syntax.parse_line never failed }

  // Like a single write, it looks up no key.
  claim never uses tables.Table.open except [Writer.merge_from]
  claim never uses logs.read except [Writer.flush_with]

  var input = Input { reader }

  // Read before taking the lock, so that a short but slow input doesn't hold up other writers.
  var first: Batch? = input.read_batch(settings.batch_bytes())
  writers.change(folder, settings, (edit writer) => {
    input.write_batches(edit writer, already_read: first.take(), settings.batch_bytes())
  })
}

pub fn load_from_feed(
  folder: Path,
  settings: Settings,
  origin: Origin,
  take reader: io.Reader,
) -> Receipt {
  claim succeeds == (manifests.commit returned _)

  // It commits the lines after the feed's position, once and in order, with none left out before
  // them. The position moves to the last of those.
  claim before manifests.commit(_, manifest) {
    last manifests.load returned loaded and {
      position = loaded.position(origin.feed)
      last_line = origin.first_line + syntax.parse_line.calls.size - 1
      origin.first_line <= position + 1
        and stored.is_loaded_moved(
          manifest,
          parsed_entries_after(position + 1 - origin.first_line),
          origin.feed,
          max(position, last_line),
        )
    }
  }

  // Even if it takes nothing, the log is undamaged, and it reports the position that it committed.
  claim before manifests.commit(_, _) { stored.is_loaded_log_intact() }
  claim if succeeds { stored.is_committed_at(origin.feed, result.position) }

  // The rest is as for a plain load, even for the lines that it skips.
  claim before manifests.commit(_, _) { has_used_all_input() and syntax.parse_line never failed }
  claim never uses tables.Table.open except [Writer.merge_from]
  claim never uses logs.read except [Writer.flush_with]

  var input = Input { reader }

  // This too reads before taking the lock. But until then it can't tell which lines to skip, so it
  // leaves them in the reader. A file isn't slow, so it needs none of that.
  if input.reader.size() is none { _ = input.reader.fill(settings.feed_read_ahead_bytes() + 1) }

  writers.change(folder, settings, (edit writer) => {
    turn = Turn.begin(origin, writer.manifest)
    input.skip_lines(turn.lines_to_skip())
    input.write_batches(edit writer, already_read: none, settings.feed_batch_bytes())
    turn.finish(edit writer, line_count: input.line_number)
  })
}

// Skips this many lines, or all if there are fewer. It still refuses a bad one.
fn Input.skip_lines(edit self, count: Int) {
  require count >= 0
  claim if succeeds {
    @line_number == old @line_number + syntax.parse_line.calls.size
      and syntax.parse_line never failed
  }

  claim if succeeds {
    syntax.parse_line.calls.size == count or (syntax.parse_line.calls.size < count and @has_ended)
  }

  claim if @has_ended and not old @has_ended { has_used_all_input() }

  for _ in 0..count {
    if not @wait_for_line() {
      @has_ended = true
      break
    }

    _ = @parse_buffered_line()
  }
}

// Writes the batch that has been read already, if there is one, and then the rest of the input.
fn Input.write_batches(
  edit self,
  edit writer: Writer,
  take already_read: Batch?,
  batch_bytes: Int,
) {
  claim if succeeds {
    stored.is_change(
      old writer.manifest,
      writer.manifest,
      added_to(old already_read) + parsed_entries(),
    )
  }

  claim if succeeds {
    syntax.parse_line never failed and (old @has_ended or has_used_all_input())
  }

  claim if succeeds {
    writer.manifest.tables.size <= max(old writer.manifest.tables.size, tiers.max_tables)
  }

  claim if succeeds {
    @line_number == old @line_number + syntax.parse_line.calls.size
  }

  claim if old @has_ended { syntax.parse_line.calls.size == 0 }

  spec first = added_to(already_read)
  if take already_read is some(batch) { writer.write(batch) }
  while not @has_ended {
    invariant stored.is_change(old writer.manifest, writer.manifest, first + parsed_entries())
    invariant writer.manifest.tables.size <= max(old writer.manifest.tables.size, tiers.max_tables)
    invariant syntax.parse_line never failed
    invariant @line_number == old @line_number + syntax.parse_line.calls.size
    invariant not @has_ended or old @has_ended or has_used_all_input()
    invariant if old @has_ended { @has_ended and syntax.parse_line.calls.size == 0 }

    spec earlier = first + parsed_entries()
    batch = @read_batch(batch_bytes)
    prove identical(first + parsed_entries(), earlier + batch.added)
    proof stored.more_entries_follow(old writer.manifest, writer.manifest, earlier, batch.added)
    writer.write(batch)
  }
}

spec fn added_to(batch: Batch?) -> [Entry] {
  if batch is some(known) { known.added } else { [] }
}

// Reads lines until it has more than this many bytes, or the input ends.
fn Input.read_batch(edit self, batch_bytes: Int) -> Batch {
  claim if succeeds {
    identical(result.added, parsed_entries()) and syntax.parse_line never failed
  }

  claim if @has_ended and not old @has_ended { has_used_all_input() }
  claim if succeeds {
    @line_number == old @line_number + syntax.parse_line.calls.size
  }

  var batch = Batch.of([])
  start = @reader.position()
  while @reader.position() - start <= batch_bytes {
    invariant identical(batch.added, parsed_entries()) and syntax.parse_line never failed
    invariant @line_number == old @line_number + syntax.parse_line.calls.size

    if not @wait_for_line() {
      @has_ended = true
      break
    }

    if @parse_buffered_line() is some(entry) { batch.add(entry) }
  }

  batch
}

// Returns none if the line is blank.
fn Input.parse_buffered_line(edit self) -> Entry? {
  line = @reader.read_line() else panic("a whole line is buffered")
  @line_number += 1
  syntax.parse_line(line) catch mistake { fail BadLine { number: @line_number, mistake } }
}

// Reads until the next line is buffered with its line break, which `read_line` would do without.
// Returns false if the input ends between two lines.
fn Input.wait_for_line(edit self) -> Bool {
  var searched = 0
  while @reader.fill(searched + 1) > searched {
    if @reader.buffered()[searched..].has('\n') { return true }
    searched = @reader.buffered().size
  }

  if searched > 0 {
    fail BadLine { number: @line_number + 1, mistake: :cut_short }
  }

  false
}

// The reader was asked for more, and had not even one byte left.
spec fn has_used_all_input() -> Bool {
  any io.Reader.fill(_, wanted) returned left { wanted > 0 and left == 0 }
}

// The entries of the lines that have been parsed so far.
spec fn parsed_entries() -> [Entry] { parsed_entries_after(0) }

// The same, without the first `count` lines.
spec fn parsed_entries_after(count: Int) -> [Entry] {
  calls = syntax.parse_line.calls
  later = if count <= 0 { calls } else { calls[min(count, calls.size)..] }
  later.flat_map(call => if call.result is some(some(entry)) { [entry] } else { [] })
}
