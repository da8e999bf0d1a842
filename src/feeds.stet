// A feed is a named source of numbered lines. Its position is committed with the writes that were
// taken from it, so a retry can skip just the lines that have counted.
import ./manifests { LineNumber, Position }
import ./words
import ./writers { Settings, Writer }

// Where an input belongs in a feed.
pub data Origin { feed: Text, first_line: LineNumber }

pub data Receipt { skipped: Size, taken: Size, position: Position }

// The input starts after the feed's next line, so the lines between them would be lost.
pub data Gap { origin: Origin, expected: LineNumber }

pub fn Gap.message(self) -> Text {
  feed = words.quote(@origin.feed)
  "there's a gap in feed {feed}: expected line {@expected}, but got line {@origin.first_line}"
}

// This line of the input, counted from 1, would have a number that doesn't fit in an Int.
pub data PastLastNumber { line: Int }

// Makes one change from an input, and moves its feed's position in the same commit. `take_lines` is
// told how many lines to skip. It writes the rest, and returns how many there were in all.
pub fn change<E>(
  folder: Path,
  settings: Settings,
  origin: Origin,
  take_lines: fn(edit Writer, Int) -> Size fails E,
) -> Receipt {
  // This commits even if it takes nothing, since the writer that took those lines may have been
  // killed before its manifest was durable.
  writers.change(folder, settings, (edit writer) => {
    position = writer.manifest.position(origin.feed)
    log = writer.manifest.log
    line_count = take_lines(edit writer, origin.lines_to_skip(position))
    receipt = origin.receipt(position, line_count)

    // Success vouches for the skipped lines too, and only a change to the log has checked it.
    if writer.manifest.log == log { writer.check_log() }

    writer.set_position(origin.feed, receipt.position)
    receipt
  })
}

// How many lines from here on have been taken already. The input may have fewer.
fn Origin.lines_to_skip(self, position: Position) -> Int {
  lines_before = @first_line - 1
  if lines_before > position { fail Gap { origin: self, expected: position + 1 } }
  position - lines_before
}

fn Origin.receipt(self, position: Position, line_count: Size) -> Receipt {
  lines_before = @first_line - 1
  numbers_left = Int.max_value() - lines_before
  if line_count > numbers_left { fail PastLastNumber { line: numbers_left + 1 } }

  taken = max(lines_before + line_count - position, 0)
  Receipt { skipped: line_count - taken, taken, position: position + taken }
}
