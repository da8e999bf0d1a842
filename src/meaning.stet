// What the operations mean, in the plainest terms. Only claims use this, and it never runs.
//
// A set is described one tag at a time: each function takes a `tag`, and says whether the set has
// it. Claims are made for every tag, so they cover the whole set, whatever order it's kept in.
import ./values { Update, Value }

// What a key holds. Numbers and lists have no limit here.
pub spec type State = missing | counter(Int) | text([u8]) | tags(has_tag: Bool) | list([Text])

pub spec fn of(value: Value, tag: Text) -> State {
  match value {
    :counter(count) => :counter(count)
    :text(text) => :text(text.bytes)
    :tags(tags) => :tags(tags.has(tag))
    :list(list) => :list(list.items())
  }
}

// The last `limit` items, or all of them if there are fewer.
pub spec fn newest(items: [Text], limit: Int) -> [Text] {
  if 0 <= limit < items.size { items[items.size - limit..] } else { items }
}

// An update starts from nothing on a missing key, and leaves a value of another kind alone.
pub spec fn after_update(state: State, update: Update, tag: Text) -> State {
  match update {
    :add(amount) => match state {
      :missing => :counter(amount)
      :counter(count) => :counter(count + amount)
      else => state
    }
    :append(suffix) => match state {
      :missing => :text(suffix.bytes)
      :text(text) => :text(text + suffix.bytes)
      else => state
    }
    :retag(changes) => match state {
      :missing => :tags(changes.get(tag) else false)
      :tags(has_tag) => :tags(changes.get(tag) else has_tag)
      else => state
    }
    :push(items, limit) => match state {
      :missing => :list(newest(items.items(), limit))
      :list(list) => :list(newest(list + items.items(), limit))
      else => state
    }
  }
}

// Updates of one kind can be combined, except for two amounts whose sum doesn't fit in 64 bits.
pub spec fn can_combine(first: Update, second: Update) -> Bool {
  if first is :add(a) and second is :add(b) {
    Int.min_value() <= a + b <= Int.max_value()
  } else {
    first.kind() == second.kind()
  }
}
