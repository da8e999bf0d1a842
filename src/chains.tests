// Folds updates that were written one at a time.
fn folded(updates: List<Update>) -> Chain { fold(updates.map(update => Chain.updates([update]))) }

test "a run of one kind becomes one update" {
  expect folded([:add(1), :add(2), :add(3)]) == :updates([:add(6)])
}

test "kinds stay separate, in the order that they first came" {
  expect folded([:append("a"), :add(1), :append("b"), :add(2)])
    == :updates([:append("ab"), :add(3)])
}

test "amounts stay separate if their sum doesn't fit" {
  most = Int.max_value()
  expect folded([:add(most), :add(1), :add(1)]) == :updates([:add(most), :add(2)])
  expect folded([:add(most), :add(1), :add(1)]).into_value() == Value.counter(i128(most) + 2)
}

test "an add and a deduct keep their order, even with other kinds between them" {
  expect folded([:add(1), :add(2), :deduct(3), :append("a"), :deduct(4), :add(5), :append("b")])
    == :updates([:add(3), :deduct(7), :append("ab"), :add(5)])
}

test "an update joins one of its kind among the last 64, and otherwise starts anew" {
  turns = List.filled_by(64, at => if at % 2 == 0 { Update.add(3) } else { Update.deduct(2) })
  (near, far) = (copy turns[..63], turns)
  expect folded([Update.append("a")] + near + [:append("b")])
    == :updates([Update.append("ab")] + near)
  expect folded([Update.append("a")] + far + [:append("b"), :append("c")])
    == :updates([Update.append("a")] + far + [:append("bc")])
}

test "deductions stay separate if their sum doesn't fit, so a large counter stays exact" {
  most = Int.max_value()
  deductions = folded([:deduct(most), :deduct(most), :deduct(1)])
  expect fold([:put(:counter(i128(most) * 3)), deductions]) == :put(:counter(most - 1))
}

test "a put or a delete ends the need for what's beneath" {
  add = Chain.updates([:add(1)])
  expect fold([add, :put(:counter(10)), add]) == :put(:counter(11))
  expect fold([add, :delete, add]) == :put(:counter(1))
  expect fold([add, :delete]) == :delete
}

test "on a missing key, the first update decides the kind" {
  expect folded([:append("a"), :add(1)]).into_value() == Value.text("a")
  expect folded([:deduct(5), :append("a"), :add(1)]).into_value() == Value.counter(1)
  expect folded([]).into_value() is none
}

test "a chain has one update of each kind, unless amounts are huge or adds meet deducts" (
  updates: List<Update>,
) {
  has_adds = each(true, false)
  modest = updates.filter(update => match update {
    :add(amount) => has_adds and -1000 <= amount <= 1000
    :deduct(amount) => not has_adds and amount <= 1000
    else => true
  })

  kinds = Set.of(modest.map(update => update.kind()))
  expect folded(modest) is :updates(pending) and pending.size == kinds.size
}
