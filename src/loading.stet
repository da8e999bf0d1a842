// A load's input: any number of writes, one on each line, which are read and written in batches.
import io
import ./batches { Batch }
import ./chains { Entry }
import ./stored
import ./syntax { Mistake }
import ./tiers
import ./writers { Writer }

pub data BadLine { number: Size, mistake: Mistake }

pub type Input {
  reader: io.Reader,
  pub readonly line_number: Size = 0,
  pub readonly has_ended: Bool = false,
}

pub fn Input.new(take reader: io.Reader) -> Input { Input { reader } }

// Waits until it holds more than this many bytes, or the input ends. A file isn't slow, so it needs
// none of that.
pub fn Input.read_ahead(edit self, byte_count: Int) {
  if @reader.size() is none { _ = @reader.fill(byte_count + 1) }
}

// Skips this many lines, or all if there are fewer. It still refuses a bad one.
pub fn Input.skip_lines(edit self, count: Int) {
  require count >= 0
  claim if succeeds {
    @line_number == old @line_number + syntax.parse_line.calls.size
      and syntax.parse_line never failed
  }

  claim if succeeds {
    syntax.parse_line.calls.size == count or (syntax.parse_line.calls.size < count and @has_ended)
  }

  claim if @has_ended and not old @has_ended { has_used_all_input() }

  for _ in 0..count {
    if not @wait_for_line() {
      @has_ended = true
      break
    }

    _ = @parse_buffered_line()
  }
}

// Writes the batch that has been read already, if there is one, and then the rest of the input.
pub fn Input.write_batches(
  edit self,
  edit writer: Writer,
  take already_read: Batch?,
  batch_bytes: Int,
) {
  claim if succeeds {
    stored.is_change(
      old writer.manifest,
      writer.manifest,
      added_to(old already_read) + parsed_entries(),
    )
  }

  claim if succeeds {
    syntax.parse_line never failed and (old @has_ended or has_used_all_input())
  }

  claim if succeeds {
    writer.manifest.tables.size <= max(old writer.manifest.tables.size, tiers.max_tables)
  }

  claim if succeeds {
    @line_number == old @line_number + syntax.parse_line.calls.size
  }

  claim if old @has_ended { syntax.parse_line.calls.size == 0 }

  spec first = added_to(already_read)
  if take already_read is some(batch) { writer.write(batch) }
  while not @has_ended {
    invariant stored.is_change(old writer.manifest, writer.manifest, first + parsed_entries())
    invariant writer.manifest.tables.size <= max(old writer.manifest.tables.size, tiers.max_tables)
    invariant syntax.parse_line never failed
    invariant @line_number == old @line_number + syntax.parse_line.calls.size
    invariant not @has_ended or old @has_ended or has_used_all_input()
    invariant if old @has_ended { @has_ended and syntax.parse_line.calls.size == 0 }

    spec earlier = first + parsed_entries()
    batch = @read_batch(batch_bytes)
    prove identical(first + parsed_entries(), earlier + batch.added)
    proof stored.more_entries_follow(old writer.manifest, writer.manifest, earlier, batch.added)
    writer.write(batch)
  }
}

spec fn added_to(batch: Batch?) -> [Entry] {
  if batch is some(known) { known.added } else { [] }
}

// Reads lines until it has more than this many bytes, or the input ends.
pub fn Input.read_batch(edit self, batch_bytes: Int) -> Batch {
  claim if succeeds {
    identical(result.added, parsed_entries()) and syntax.parse_line never failed
  }

  claim if @has_ended and not old @has_ended { has_used_all_input() }
  claim if succeeds {
    @line_number == old @line_number + syntax.parse_line.calls.size
  }

  var batch = Batch.of([])
  start = @reader.position()
  while @reader.position() - start <= batch_bytes {
    invariant identical(batch.added, parsed_entries()) and syntax.parse_line never failed
    invariant @line_number == old @line_number + syntax.parse_line.calls.size

    if not @wait_for_line() {
      @has_ended = true
      break
    }

    if @parse_buffered_line() is some(entry) { batch.add(entry) }
  }

  batch
}

// Returns none if the line is blank.
fn Input.parse_buffered_line(edit self) -> Entry? {
  line = @reader.read_line() else panic("a whole line is buffered")
  @line_number += 1
  syntax.parse_line(line) catch mistake { fail BadLine { number: @line_number, mistake } }
}

// Reads until the next line is buffered with its line break, which `read_line` would do without.
// Returns false if the input ends between two lines.
fn Input.wait_for_line(edit self) -> Bool {
  var searched = 0
  while @reader.fill(searched + 1) > searched {
    if @reader.buffered()[searched..].has('\n') { return true }
    searched = @reader.buffered().size
  }

  if searched > 0 {
    fail BadLine { number: @line_number + 1, mistake: :cut_short }
  }

  false
}

// The reader was asked for more, and had not even one byte left.
pub spec fn has_used_all_input() -> Bool {
  any io.Reader.fill(_, wanted) returned left { wanted > 0 and left == 0 }
}

// The entries of the lines that have been parsed so far.
pub spec fn parsed_entries() -> [Entry] { parsed_entries_after(0) }

// The same, without the first `count` lines.
pub spec fn parsed_entries_after(count: Int) -> [Entry] {
  calls = syntax.parse_line.calls
  later = if count <= 0 { calls } else { calls[min(count, calls.size)..] }
  later.flat_map(call => if call.result is some(some(entry)) { [entry] } else { [] })
}
