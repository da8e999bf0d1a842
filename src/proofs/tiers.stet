part of tiers

// No merge is due.
spec fn is_settled(sizes: [Int]) -> Bool {
  every at in 0..sizes.size - 1 { sizes[at + 1..].sum() < growth * sizes[at] }
}

// The least that this many tables can hold together, if no merge is due.
spec fn least_total(count: Int) -> Int {
  if count <= 1 { 0 } else { least_total(count - 1) * (growth + 1) / growth + 1 }
}

proof fn settled_tables_grow(sizes: [Int], count: Int) {
  require are_file_sizes(sizes), is_settled(sizes), 1 <= count <= sizes.size
  claim sizes[sizes.size - count..].sum() >= least_total(count)

  if count > 1 { settled_tables_grow(sizes, count - 1) }
}

proof fn settled_tables_are_few(sizes: [Int]) {
  claim if are_file_sizes(sizes) and is_settled(sizes) { sizes.size <= max_tables }

  if are_file_sizes(sizes) and is_settled(sizes) and sizes.size > max_tables {
    settled_tables_grow(sizes, max_tables)

    // The table beneath that many newer ones would have to be larger than any file.
    prove least_total(max_tables) > growth * Int.max_value()
  }
}
