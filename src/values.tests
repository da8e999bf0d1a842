fn applied(take value: Value, update: Update) -> Value {
  var changed = value
  changed.apply(update)
  changed
}

fn items(texts: List<Text>) -> Deque<Text> { Deque.of(texts) }

test "a counter stays exact beyond 64 bits" {
  expect applied(:counter(2), :add(-5)) == :counter(-3)
  expect applied(:counter(Int.max_value()), :add(1)) == :counter(i128(Int.max_value()) + 1)
}

expect applied(:text("ab"), :append("c")) == :text("abc")

test "tags are added and removed, whether or not the set has them" {
  changes = Map<Text, Bool>.of_pairs([("a", false), ("b", true), ("c", true), ("d", false)])
  expect applied(:tags(Set<Text>.of(["a", "b"])), :retag(changes))
    == :tags(Set<Text>.of(["b", "c"]))
}

test "a push keeps the newest items" {
  expect applied(:list(items(["a", "b"])), :push(items(["c"]), 2)) == :list(items(["b", "c"]))
  expect applied(:list(items(["a"])), :push(items(["b"]), 9)) == :list(items(["a", "b"]))
  expect applied(Value.empty(:list), :push(items(["a", "b"]), 1)) == :list(items(["b"]))
}

test "an update of another kind has no effect" (update: Update, kind: Kind) {
  if kind != update.kind() {
    expect applied(Value.empty(kind), update) == Value.empty(kind)
  }
}
