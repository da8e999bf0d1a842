// The values that a key can hold, and the updates that change them.
import ./meaning

pub type Kind = counter | text | tags | list

pub type Value =
  | counter(i128)  // Amounts have 64 bits, so it would take 2^64 of them to overflow this.
  | text(Text)
  | tags(Set<Text>)
  | list(Deque<Text>)  // The oldest item is first.

// The most items that a list may have after a push.
pub type Limit = Int where it >= 1

pub type Update =
  | add(Int)
  | append(Text)
  | retag(Map<Text, Bool>)  // True adds the tag to the set, and false removes it.
  | push(items: Deque<Text>, limit: Limit)

pub fn Update.kind(self) -> Kind {
  match self {
    :add(_) => :counter
    :append(_) => :text
    :retag(_) => :tags
    :push(_, _) => :list
  }
}

// What an update starts from if its key has no value.
pub fn Value.empty(kind: Kind) -> Value {
  match kind {
    :counter => :counter(0)
    :text => :text("")
    :tags => :tags(Set())
    :list => :list(Deque())
  }
}

// An update of another kind has no effect. Its writer didn't read the key, so it couldn't be
// refused, and a mistaken `add` shouldn't destroy a set.
pub fn Value.apply(edit self, update: Update) {
  claim every tag: Text {
    meaning.of(self, tag) == meaning.after_update(meaning.of(old self, tag), update, tag)
  }

  match update {
    :add(amount) => if edit self is :counter(count) { count += amount }
    :append(suffix) => if edit self is :text(text) { text.add(suffix) }
    :retag(changes) => if edit self is :tags(tags) { retag(edit tags, changes) }
    :push(items, limit) => if edit self is :list(list) { push(edit list, items, limit) }
  }
}

fn retag(edit tags: Set<Text>, changes: Map<Text, Bool>) {
  claim every tag: Text { tags.has(tag) == (changes.get(tag) else (old tags).has(tag)) }

  for tag, is_member in changes {
    if is_member { tags.add(tag) } else { tags.swap_remove(tag) }
  }
}

fn push(edit list: Deque<Text>, items: Deque<Text>, limit: Limit) {
  claim list.items() == meaning.newest((old list).items() + items.items(), limit)

  for at, item in items {
    invariant list.items() == (old list).items() + items.items()[..at]

    list.push_back(item)
  }

  spec whole = list.items()
  while list.size > limit {
    invariant min(limit, whole.size) <= list.size <= whole.size
    invariant list.items() == whole[whole.size - list.size..]

    list.pop_front()
  }
}
