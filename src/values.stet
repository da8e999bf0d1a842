// The values that a key can hold, and the updates that change them.
import ./meaning

pub type Kind = counter | text | tags | list

pub type Value =
  | counter(i128)  // Amounts have 64 bits, so it would take 2^64 of them to overflow this.
  | text(Text)
  | tags(Set<Text>)
  | list(Deque<Text>)  // The oldest item is first.

// The most items that a list may have after a push.
pub type Limit = Int where it >= 1

// The most that a `deduct` may take from a counter.
pub type Deduction = Int where it >= 0

pub type Update =
  | add(Int)
  | deduct(Deduction)
  | append(Text)
  | retag(Map<Text, Bool>)  // True adds the tag to the set, and false removes it.
  | push(items: Deque<Text>, limit: Limit)

pub fn Update.kind(self) -> Kind {
  match self {
    :add(_) | :deduct(_) => :counter
    :append(_) => :text
    :retag(_) => :tags
    :push(_, _) => :list
  }
}

// What an update starts from if its key has no value.
pub fn Value.empty(kind: Kind) -> Value {
  match kind {
    :counter => :counter(0)
    :text => :text("")
    :tags => :tags(Set())
    :list => :list(Deque())
  }
}

// An update of another kind has no effect. Its writer didn't read the key, so it couldn't be
// refused, and a mistaken `add` shouldn't destroy a set.
pub fn Value.apply(edit self, update: Update) {
  claim every tag: Text {
    meaning.of(self, tag) == meaning.after_update(meaning.of(old self, tag), update, tag)
  }

  // A deduct never raises a counter, and never takes one below zero or further below it.
  claim if update is :deduct(_) and old self is :counter(before) {
    self is :counter(now) and now <= before and (now >= 0 or now == before)
  }

  // A push never leaves a list over its limit, and never drops the item that was pushed last.
  claim if update is :push(items, limit) and self is :list(list) {
    list.size <= limit and (items.is_empty() or list.items().last() == items.items().last())
  }

  match update {
    :add(amount) => if edit self is :counter(count) { count += amount }
    :deduct(amount) => if edit self is :counter(count) and count > 0 { count -= min(count, amount) }
    :append(suffix) => if edit self is :text(text) { text.add(suffix) }
    :retag(changes) => if edit self is :tags(tags) { retag(edit tags, changes) }
    :push(items, limit) => if edit self is :list(list) { push(edit list, items, limit) }
  }
}

// Makes this update do the work of the next one too. Returns false if they have to stay separate.
pub fn Update.absorb(edit self, next: Update) -> Bool {
  // The combined update gives the same result as the two in order, whatever lies beneath.
  claim if result {
    every beneath: meaning.State, tag: Text {
      meaning.after_update(beneath, self, tag)
        == meaning.after_update(meaning.after_update(beneath, old self, tag), next, tag)
    }
  }

  claim if result {
    meaning.amount(self) == meaning.amount(old self) + meaning.amount(next)
  }

  claim result == meaning.can_combine(old self, next)
  claim result or identical(self, old self)
  claim @kind() == (old self).kind()

  match next {
    :add(amount) => {
      :add(total) = edit self else return false
      total = total.checked_add(amount) else return false
    }
    :deduct(amount) => {
      // It can't join an `add`, since what it takes depends on the counter beneath.
      :deduct(total) = edit self else return false
      total = total.checked_add(amount) else return false
    }
    :append(suffix) => {
      :append(text) = edit self else return false
      text.add(suffix)
    }
    :retag(changes) => {
      :retag(earlier) = edit self else return false
      overrule(edit earlier, changes)
    }
    :push(items, next_limit) => {
      :push(earlier, limit) = edit self else return false
      limit = combined_limit(limit, items.size, next_limit)
      push(edit earlier, items, limit)
    }
  }

  true
}

// A larger limit can't bring back what a smaller one has dropped. So after a push with a limit of
// 2, and then one more item with a limit of 10, the list has at most 3 items.
fn combined_limit(limit: Limit, next_count: Size, next_limit: Limit) -> Limit {
  claim result == min(limit + next_count, next_limit)

  if limit >= next_limit - next_count { next_limit } else { limit + next_count }
}

// A removal is kept even if it cancels an addition, since the set beneath may have that tag too.
fn overrule(edit earlier: Map<Text, Bool>, later: Map<Text, Bool>) {
  claim every tag: Text {
    earlier.get(tag) == (later.get(tag) else (old earlier).get(tag))
  }

  for tag, is_member in later { earlier[tag] = is_member }
}

fn retag(edit tags: Set<Text>, changes: Map<Text, Bool>) {
  claim every tag: Text { tags.has(tag) == (changes.get(tag) else (old tags).has(tag)) }

  for tag, is_member in changes {
    if is_member { tags.add(tag) } else { tags.swap_remove(tag) }
  }
}

fn push(edit list: Deque<Text>, items: Deque<Text>, limit: Limit) {
  claim list.items() == meaning.newest((old list).items() + items.items(), limit)

  for at, item in items {
    invariant list.items() == (old list).items() + items.items()[..at]

    list.push_back(item)
  }

  while list.size > limit { list.pop_front() }
}
