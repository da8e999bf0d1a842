fn applied(take value: Value, update: Update) -> Value {
  var changed = value
  changed.apply(update)
  changed
}

fn items(texts: List<Text>) -> Deque<Text> { Deque.of(texts) }

test "a counter stays exact beyond 64 bits" {
  expect applied(:counter(2), :add(-5)) == :counter(-3)
  expect applied(:counter(Int.max_value()), :add(1)) == :counter(i128(Int.max_value()) + 1)
}

fn deducted(count: i128, amount: Deduction) -> Value { applied(:counter(count), :deduct(amount)) }

test deducted {
  10, 4                                      => :counter(6)
  5, 5                                       => :counter(0)
  3, 5                                       => :counter(0)
  3, 0                                       => :counter(3)
  0, 5                                       => :counter(0)
  -4, 2                                      => :counter(-4)
  Int.min_value(), Int.max_value()           => :counter(Int.min_value())
  i128(Int.max_value()) * 3, Int.max_value() => :counter(i128(Int.max_value()) * 2)
}

expect applied(:text("ab"), :append("c")) == :text("abc")

test "tags are added and removed, whether or not the set has them" {
  changes = Map<Text, Bool>.of_pairs([("a", false), ("b", true), ("c", true), ("d", false)])
  expect applied(:tags(Set<Text>.of(["a", "b"])), :retag(changes))
    == :tags(Set<Text>.of(["b", "c"]))
}

test "a push keeps the newest items" {
  expect applied(:list(items(["a", "b"])), :push(items(["c"]), 2)) == :list(items(["b", "c"]))
  expect applied(:list(items(["a"])), :push(items(["b"]), 9)) == :list(items(["a", "b"]))
  expect applied(Value.empty(:list), :push(items(["a", "b"]), 1)) == :list(items(["b"]))
}

test "an update of another kind has no effect" (update: Update, kind: Kind) {
  if kind != update.kind() {
    expect applied(Value.empty(kind), update) == Value.empty(kind)
  }
}

fn combined(take first: Update, second: Update) -> Update? {
  var both = first
  if both.absorb(second) { both } else { none }
}

fn retagging(tag: Text, is_member: Bool) -> Update { :retag(Map.of_pairs([(tag, is_member)])) }

test combined {
  :add(5), :add(-7)                           => :add(-2)
  :add(Int.max_value()), :add(1)              => none
  :add(Int.min_value()), :add(-1)             => none
  :deduct(5), :deduct(7)                      => :deduct(12)
  :deduct(Int.max_value()), :deduct(1)        => none
  :add(5), :deduct(7)                         => none
  :deduct(7), :add(5)                         => none
  :add(5), :append("a")                       => none
  :append("a"), :append("b")                  => :append("ab")
  retagging("a", true), retagging("a", false) => retagging("a", false)
}

test "a combined push doesn't keep what the first one would have dropped" {
  expect combined(:push(items(["a"]), 2), :push(items(["b"]), 10)) == :push(items(["a", "b"]), 3)
  expect combined(:push(items(["a"]), 10), :push(items(["b"]), 1)) == :push(items(["b"]), 1)

  most = Int.max_value()
  expect combined(:push(items(["a"]), most), :push(items(["b"]), most))
    == :push(items(["a", "b"]), most)
}
