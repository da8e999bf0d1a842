// What the operations mean, in the plainest terms. Only claims use this, and it never runs.
//
// A set is described one tag at a time: each function takes a `tag`, and says whether the set has
// it. Claims are made for every tag, so they cover the whole set, whatever order it's kept in.
part proofs/meaning

import ./chains { Chain, Entry }
import ./values { Update, Value }

// What a key holds. Numbers and lists have no limit here.
pub spec type State = missing | counter(Int) | text([u8]) | tags(has_tag: Bool) | list([Text])

pub spec fn of(value: Value, tag: Text) -> State {
  match value {
    :counter(count) => :counter(count)
    :text(text) => :text(text.bytes)
    :tags(tags) => :tags(tags.has(tag))
    :list(list) => :list(list.items())
  }
}

pub spec fn of_optional(value: Value?, tag: Text) -> State {
  if value is some(present) { of(present, tag) } else { :missing }
}

// The last `limit` items, or all of them if there are fewer.
pub spec fn newest(items: [Text], limit: Int) -> [Text] {
  if 0 <= limit < items.size { items[items.size - limit..] } else { items }
}

// An update starts from nothing on a missing key, and leaves a value of another kind alone.
pub spec fn after_update(state: State, update: Update, tag: Text) -> State {
  match update {
    :add(amount) => match state {
      :missing => :counter(amount)
      :counter(count) => :counter(count + amount)
      else => state
    }
    :deduct(amount) => match state {
      :missing => :counter(0)
      :counter(count) => if count <= 0 { state } else { :counter(max(count - amount, 0)) }
      else => state
    }
    :append(suffix) => match state {
      :missing => :text(suffix.bytes)
      :text(text) => :text(text + suffix.bytes)
      else => state
    }
    :retag(changes) => match state {
      :missing => :tags(changes.get(tag) else false)
      :tags(has_tag) => :tags(changes.get(tag) else has_tag)
      else => state
    }
    :push(items, limit) => match state {
      :missing => :list(newest(items.items(), limit))
      :list(list) => :list(newest(list + items.items(), limit))
      else => state
    }
  }
}

// Applies the updates one by one.
pub spec fn after_updates(state: State, updates: [Update], tag: Text) -> State {
  last = updates.last() else return state
  after_update(after_updates(state, updates[..updates.size - 1], tag), last, tag)
}

pub spec fn after_chain(state: State, chain: Chain, tag: Text) -> State {
  match chain {
    :put(value) => of(value, tag)
    :delete => :missing
    :updates(updates) => after_updates(state, updates, tag)
  }
}

// Applies the chains one by one.
pub spec fn after_chains(state: State, chains: [Chain], tag: Text) -> State {
  last = chains.last() else return state
  after_chain(after_chains(state, chains[..chains.size - 1], tag), last, tag)
}

// An entry does nothing to other keys.
pub spec fn after_entry(state: State, entry: Entry, key: Text, tag: Text) -> State {
  if entry.key == key { after_chain(state, entry.chain, tag) } else { state }
}

// What a key holds after these entries are applied one by one.
pub spec fn after_entries(state: State, entries: [Entry], key: Text, tag: Text) -> State {
  last = entries.last() else return state
  after_entry(after_entries(state, entries[..entries.size - 1], key, tag), last, key, tag)
}

// The two lists of entries do the same to every key, whatever lies beneath.
pub spec fn same_effect(a: [Entry], b: [Entry]) -> Bool {
  every beneath: State, key: Text, tag: Text {
    after_entries(beneath, a, key, tag) == after_entries(beneath, b, key, tag)
  }
}

// The two give every key the same value, if nothing lies beneath them.
pub spec fn same_values(a: [Entry], b: [Entry]) -> Bool {
  every key: Text, tag: Text {
    after_entries(:missing, a, key, tag) == after_entries(:missing, b, key, tag)
  }
}

// The entries are in key order, with one for each key.
pub spec fn is_sorted(entries: [Entry]) -> Bool {
  every j in 0..entries.size {
    every i in 0..j { entries[i].key < entries[j].key }
  }
}

// Updates of one kind can be combined, except for an `add` with a `deduct`, and two amounts whose
// sum doesn't fit in 64 bits.
pub spec fn can_combine(first: Update, second: Update) -> Bool {
  match (first, second) {
    (:add(a), :add(b)) => Int.min_value() <= a + b <= Int.max_value()
    (:deduct(a), :deduct(b)) => a + b <= Int.max_value()
    (:add(_), :deduct(_)) | (:deduct(_), :add(_)) => false
    else => first.kind() == second.kind()
  }
}

// The sum of the amounts that are waiting to be added.
pub spec fn pending_total(chain: Chain) -> Int {
  if chain is :updates(updates) { total(updates) } else { 0 }
}

pub spec fn total(updates: [Update]) -> Int { updates.sum(update => amount(update)) }

pub spec fn amount(update: Update) -> Int {
  if update is :add(number) { number } else { 0 }
}
