// Folds updates that were written one at a time.
fn folded(updates: List<Update>) -> Chain { fold(updates.map(update => Chain.updates([update]))) }

test "a run of one kind becomes one update" {
  expect folded([:add(1), :add(2), :add(3)]) == :updates([:add(6)])
}

test "kinds stay separate, in the order that they first came" {
  expect folded([:append("a"), :add(1), :append("b"), :add(2)])
    == :updates([:append("ab"), :add(3)])
}

test "amounts stay separate if their sum doesn't fit" {
  most = Int.max_value()
  expect folded([:add(most), :add(1), :add(1)]) == :updates([:add(most), :add(2)])
  expect folded([:add(most), :add(1), :add(1)]).into_value() == Value.counter(i128(most) + 2)
}

test "a put or a delete ends the need for what's beneath" {
  add = Chain.updates([:add(1)])
  expect fold([add, :put(:counter(10)), add]) == :put(:counter(11))
  expect fold([add, :delete, add]) == :put(:counter(1))
  expect fold([add, :delete]) == :delete
}

test "on a missing key, the first update decides the kind" {
  expect folded([:append("a"), :add(1)]).into_value() == Value.text("a")
  expect folded([]).into_value() is none
}

test "a chain has one update of each kind, unless amounts are huge" (updates: List<Update>) {
  modest = updates.filter(update => update is not :add(n) or -1000 <= n <= 1000)
  kinds = Set.of(modest.map(update => update.kind()))
  expect folded(modest) is :updates(pending) and pending.size == kinds.size
}
