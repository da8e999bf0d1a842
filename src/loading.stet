// Bulk input: any number of writes, one on each line, made as one change.
import io
import ./batches { Batch }
import ./syntax { Mistake }
import ./writers { Settings }

// Input is folded in memory in batches of this many times the log's limit.
const logs_per_batch = 16

pub data BadLine { number: Size, mistake: Mistake }

type Input { reader: io.Reader, line_number: Size = 0, has_ended: Bool = false }

pub fn load(folder: Path, settings: Settings, take reader: io.Reader) {
  batch_bytes = logs_per_batch * settings.log_limit
  var input = Input { reader }

  // Read before taking the lock, so that a short but slow input doesn't hold up other writers.
  var batch = input.read_batch(batch_bytes)
  writers.change(
    folder,
    settings,
    (edit writer) => loop {
      writer.write(replace(edit batch, Batch.of([])))
      if input.has_ended { break }
      batch = input.read_batch(batch_bytes)
    },
  )
}

// Reads lines until it has more than this many bytes, or the input ends.
fn Input.read_batch(edit self, batch_bytes: Int) -> Batch {
  var batch = Batch.of([])
  start = @reader.position()
  while @reader.position() - start <= batch_bytes {
    line = @reader.read_line() else {
      @has_ended = true
      break
    }

    @line_number += 1
    parsed = syntax.parse_line(line) catch mistake {
      fail BadLine { number: @line_number, mistake }
    }

    if parsed is some(entry) { batch.add(entry) }
  }

  batch
}
