part of chains

// If `joined` is `pending` with `update` absorbed at `at`, and only other kinds come after that,
// then it gives the same result as `pending` followed by `update`.
proof fn joins_earlier(
  beneath: meaning.State,
  pending: [Update],
  joined: [Update],
  at: Int,
  update: Update,
  tag: Text,
) {
  require 0 <= at < pending.size, joined.size == pending.size
  require pending[at].kind() == update.kind()
  require every i in at + 1..pending.size { pending[i].kind() != update.kind() }
  require joined == pending.with_item_at(at, joined[at])
  require every state: meaning.State {
    meaning.after_update(state, joined[at], tag)
      == meaning.after_update(meaning.after_update(state, pending[at], tag), update, tag)
  }

  claim meaning.after_updates(beneath, joined, tag)
    == meaning.after_update(meaning.after_updates(beneath, pending, tag), update, tag)
  decreases pending.size

  last = pending.size - 1
  if at < last {
    joins_earlier(beneath, pending[..last], joined[..last], at, update, tag)
    kinds_commute(meaning.after_updates(beneath, pending[..last], tag), pending[last], update, tag)
  }
}

// Once a key has a value, the order of two updates of different kinds doesn't matter.
proof fn kinds_commute(state: meaning.State, a: Update, b: Update, tag: Text) {
  require state is not :missing, a.kind() != b.kind()

  claim meaning.after_update(meaning.after_update(state, a, tag), b, tag)
    == meaning.after_update(meaning.after_update(state, b, tag), a, tag)
}
