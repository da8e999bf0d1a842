// The sizes that a change works with: of the log, of a merge and of a load's batches.

pub const default_log_limit = 262_144

// A load's batch is this many times the log's limit, or the default limit if that's higher.
const logs_per_batch = 16

// What a feed's load reads before its turn can't be folded, so a raised limit doesn't add to that.
const max_unfolded_bytes = 4 << 20

// A merge of more tables than this is done in rounds, so that it doesn't run out of open files.
pub type MergeWidth = Int where it >= 2

// A user only chooses `log_limit`. The others are here so that tests can lower them, and get
// several rounds from a few tables, or several batches from a few lines.
pub data Settings {
  // A write that would make the log larger than this goes to a table with it.
  log_limit: Size = default_log_limit,
  merge_width: MergeWidth = 64,
  min_batch_bytes: Size = logs_per_batch * default_log_limit,
}

// How much input a plain load folds in memory before it writes. A lower limit on the log doesn't
// make that less, since each batch costs a sync, and often a table, however little is in it.
pub fn Settings.batch_bytes(self) -> Int { max(logs_per_batch * @log_limit, @min_batch_bytes) }

// How much a feed's load reads from a pipe before it takes its turn.
pub fn Settings.feed_read_ahead_bytes(self) -> Int { min(@batch_bytes(), max_unfolded_bytes) }

// The reader keeps the memory that it read ahead into, so a feed's batches make do with less.
pub fn Settings.feed_batch_bytes(self) -> Int { @batch_bytes() / 2 }
