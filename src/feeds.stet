// A feed is a named source of numbered lines. Its position is committed with the writes that were
// taken from it, so a retry can skip just the lines that have counted.
import ./manifests { LineNumber, LogExtent, Manifest, Position }
import ./words
import ./writers { Writer }

// Where an input belongs in a feed.
pub data Origin { feed: Text, first_line: LineNumber }

pub data Receipt { skipped: Size, taken: Size, position: Position }

// The input starts after the feed's next line, so the lines between them would be lost.
pub data Gap { origin: Origin, expected: LineNumber }

pub fn Gap.message(self) -> Text {
  feed = words.quote(@origin.feed)
  "there's a gap in feed {feed}: expected line {@expected}, but got line {@origin.first_line}"
}

// This line of the input, counted from 1, would have a number that doesn't fit in an Int.
pub data PastLastNumber { line: Int }

// An input, with the feed's position and the log as they were when its writer's turn came.
pub type Turn {
  pub readonly origin: Origin,
  pub readonly position: Position,
  pub readonly log: LogExtent,
}
  // No line is missing between the position and the input.
  claim @origin.first_line <= @position + 1

pub fn Turn.begin(origin: Origin, manifest: Manifest) -> Turn {
  claim fails == (origin.first_line > manifest.position(origin.feed) + 1)

  position = manifest.position(origin.feed)
  if origin.first_line - 1 > position { fail Gap { origin, expected: position + 1 } }
  Turn { origin, position, log: manifest.log }
}

// How many lines from the input's start have been taken already. The input may have fewer.
pub fn Turn.lines_to_skip(self) -> Int { @position - (@origin.first_line - 1) }

// Moves the position, once all but those lines have been written. The change has to be committed
// even if there were no others, since the writer that took them may have been killed before its
// manifest was durable.
pub fn Turn.finish(self, edit writer: Writer, line_count: Size) -> Receipt {
  proved require writer.manifest.position(@origin.feed) == @position

  // No position moves back.
  claim every feed: Text {
    writer.manifest.position(feed) >= (old writer.manifest).position(feed)
  }

  receipt = @receipt(line_count)

  // Success vouches for the skipped lines too, and only a change to the log has checked it.
  if writer.manifest.log == @log { writer.check_log() }

  writer.set_position(@origin.feed, receipt.position)
  receipt
}

fn Turn.receipt(self, line_count: Size) -> Receipt {
  claim fails == (@origin.first_line + line_count - 1 > Int.max_value())

  // Each line is skipped or taken, and the position moves on by one for each that's taken.
  claim if succeeds {
    result.skipped + result.taken == line_count
      and result.position == @position + result.taken
      and result.position == max(@position, @origin.first_line + line_count - 1)
  }

  numbers_left = Int.max_value() - (@origin.first_line - 1)
  if line_count > numbers_left { fail PastLastNumber { line: numbers_left + 1 } }

  skipped = min(@lines_to_skip(), line_count)
  taken = line_count - skipped
  Receipt { skipped, taken, position: @position + taken }
}
