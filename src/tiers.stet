// Decides when tables are merged without being asked.
part proofs/tiers

// A table is merged with all the newer ones once they're this many times its size together. So each
// entry is rewritten a logarithmic number of times, and the number of tables stays logarithmic too.
const growth = 2

// A reader keeps every table open, and some systems allow only 256 open files.
pub const max_tables = 200

// Takes the tables' sizes, oldest first. Returns the position of the oldest that's due, if any is.
pub fn first_due(sizes: [Int]) -> Size? {
  // A merge has at least two inputs, so merging until none is due comes to an end.
  claim if result is some(first) { first + 2 <= sizes.size }

  // A merge is always due when there are too many tables, whatever their sizes.
  claim if sizes.size > max_tables and are_file_sizes(sizes) { result is not none }

  for first in 0..sizes.size - 1 {
    if sizes[first + 1..].sum() >= growth * sizes[first] { return first }
  }

  proof settled_tables_are_few(sizes)
  none
}

spec fn are_file_sizes(sizes: [Int]) -> Bool {
  every size in sizes { 0 <= size <= Int.max_value() }
}

test first_due {
  []               => none
  [0]              => none
  [10, 10]         => none
  [10, 10, 10]     => 0
  [30, 10, 10, 10] => 1
  [1, 100]         => 0
}

test "a thousand flushes leave few tables, and rewrite each entry a few times" {
  var sizes = List<Int>(), rewritten = 0
  for _ in 0..1000 {
    sizes.push(1)
    while first_due(sizes) is some(first) {
      merged = sizes.split_off(first).sum()
      sizes.push(merged)
      rewritten += merged
    }

    expect sizes.size <= 12
  }

  expect rewritten <= 6 * 1000
}
