// A chain is what a stretch of writes did to one key. Reads and merges both fold chains here.
part proofs/chains

import bytes { Bytes }
import ./meaning
import ./values { Update, Value }

// After a put or a delete, nothing older matters. Updates, oldest first, still need what's beneath.
pub type Chain = put(Value) | delete | updates(List<Update>)

pub data Entry { key: Text, chain: Chain }

pub Entry is Bytes { is_saved = true }

pub fn Chain.hides_older(self) -> Bool {
  claim if result {
    every a: meaning.State, b: meaning.State, tag: Text {
      meaning.after_chain(a, self, tag) == meaning.after_chain(b, self, tag)
    }
  }

  self is not :updates(_)
}

// Folds a key's chains, oldest first, into one.
pub fn fold(take chains: List<Chain>) -> Chain {
  // The shortened chain gives the same result as the originals in order, whatever lies beneath.
  claim every beneath: meaning.State, tag: Text {
    meaning.after_chain(beneath, result, tag) == meaning.after_chains(beneath, old chains, tag)
  }

  // Shortening updates neither loses an increment nor counts one twice, and makes up no value.
  claim if every chain in old chains { chain is :updates(_) } {
    result is :updates(_)
      and meaning.pending_total(result) == (old chains).sum(chain => meaning.pending_total(chain))
  }

  var folded = Chain.updates([])
  for at, chain in take chains {
    invariant every beneath: meaning.State, tag: Text {
      meaning.after_chain(beneath, folded, tag)
        == meaning.after_chains(beneath, (old chains)[..at], tag)
    }

    invariant if every earlier in (old chains)[..at] { earlier is :updates(_) } {
      folded is :updates(_)
        and meaning.pending_total(folded)
          == (old chains)[..at].sum(earlier => meaning.pending_total(earlier))
    }

    folded.extend(chain)
  }

  folded
}

// The key's value, if nothing lies beneath this chain.
pub fn Chain.into_value(take self) -> Value? {
  claim every tag: Text {
    meaning.of_optional(result, tag) == meaning.after_chain(:missing, old self, tag)
  }

  var whole = Chain.delete
  whole.extend(self)
  match take whole {
    :put(value) => value
    :delete => none
    :updates(_) => panic("a chain that starts with a delete has no pending updates")
  }
}

// What a merge writes for a key, if anything. Only a merge that takes in the oldest table knows
// that nothing lies beneath, so only it can turn updates into a value, or forget a delete.
pub fn Chain.into_stored(take self, is_oldest: Bool) -> Chain? {
  claim every beneath: meaning.State, tag: Text {
    if beneath is :missing or not is_oldest {
      meaning.after_chain(beneath, old self, tag)
        == if result is some(stored) { meaning.after_chain(beneath, stored, tag) } else { beneath }
    }
  }

  // A merge that takes in the oldest table leaves only values.
  claim if is_oldest and result is some(stored) { stored is :put(_) }

  if is_oldest { :put(try @into_value()) } else { self }
}

// Adds a newer chain to the end of this one, and shortens the result.
pub fn Chain.extend(edit self, take newer: Chain) {
  claim every beneath: meaning.State, tag: Text {
    meaning.after_chain(beneath, self, tag)
      == meaning.after_chain(meaning.after_chain(beneath, old self, tag), old newer, tag)
  }

  claim if old self is :updates(first) and old newer is :updates(second) {
    self is :updates(both) and meaning.total(both) == meaning.total(first) + meaning.total(second)
  }

  if newer is :updates(updates) {
    for at, update in updates {
      invariant every beneath: meaning.State, tag: Text {
        meaning.after_chain(beneath, self, tag)
          == meaning.after_updates(meaning.after_chain(beneath, old self, tag), updates[..at], tag)
      }

      invariant if old self is :updates(first) {
        self is :updates(both)
          and meaning.total(both) == meaning.total(first) + meaning.total(updates[..at])
      }

      @add(update)
    }
  } else {
    self = newer
  }
}

fn Chain.add(edit self, update: Update) {
  claim every beneath: meaning.State, tag: Text {
    meaning.after_chain(beneath, self, tag)
      == meaning.after_update(meaning.after_chain(beneath, old self, tag), update, tag)
  }

  claim if old self is :updates(before) {
    self is :updates(now) and meaning.total(now) == meaning.total(before) + meaning.amount(update)
  }

  if self is :delete { self = :put(Value.empty(update.kind())) }
  if edit self is :put(value) { value.apply(update) }
  if edit self is :updates(pending) { add_pending(edit pending, update) }
}

// Adds and deducts that take turns make a long chain. If each update of another kind searched all
// of that for one to join, folding it would take quadratic time.
const max_lookback = 64

// An update joins the last one of its kind, even past updates of other kinds. That's safe because
// the key has a value by then, and only one kind has any effect on it. We can't tell which kind
// that is, so none of them can be dropped.
fn add_pending(edit pending: List<Update>, update: Update) {
  claim every beneath: meaning.State, tag: Text {
    meaning.after_updates(beneath, pending, tag)
      == meaning.after_update(meaning.after_updates(beneath, old pending, tag), update, tag)
  }

  claim meaning.total(pending) == meaning.total(old pending) + meaning.amount(update)

  kind = update.kind()
  start = max(pending.size - max_lookback, 0)
  if pending[start..].find_last_where(earlier => earlier.kind() == kind) is some(offset) {
    at = start + offset
    if pending[at].absorb(update) {
      prove every beneath: meaning.State, tag: Text {
        meaning.after_updates(beneath, pending, tag)
          == meaning.after_update(meaning.after_updates(beneath, old pending, tag), update, tag)
      } by {
        joins_earlier(beneath, old pending, pending, at, update, tag)
      }

      return
    }
  }

  pending.push(update)
}
