// Entries that are gathered in memory, and folded into one chain for each key as they arrive.
import ./chains { Chain, Entry }
import ./meaning { State }

// `added` is each entry as it arrived.
pub type Batch { by_key: Map<Text, Chain>, pub readonly added: ProofOnly<List<Entry>> }
  claim every beneath: State, key: Text, tag: Text {
    meaning.after_entries(beneath, @added, key, tag)
      == if @by_key.get(key) is some(chain) {
        meaning.after_chain(beneath, chain, tag)
      } else {
        beneath
      }
  }
  claim every key, _ in @by_key {
    any entry in @added { entry.key == key }
  }

// The entries have to be oldest first.
pub fn Batch.of(take entries: List<Entry>) -> Batch {
  claim identical(result.added, old entries)

  var batch = Batch { by_key: Map(), added: proof_only([]) }
  for entry in take entries { batch.add(entry) }

  batch
}

pub fn Batch.add(edit self, take entry: Entry) {
  claim identical(@added, old @added + [old entry])

  @added = proof_only(@added + [entry])
  Entry { key, chain } = take entry
  @by_key.get_or_insert(key, :updates([])).extend(chain)
}

// Returns one entry for each key, in key order.
pub fn Batch.into_entries(take self) -> List<Entry> {
  claim meaning.is_sorted(result)
  claim every entry in result {
    any added in old @added { added.key == entry.key }
  }

  // They do just what the entries that were added do, in the order that those arrived.
  claim meaning.same_effect(result, old @added)

  var entries = List<Entry>()
  for key, chain in take @by_key { entries.push(Entry { key, chain }) }
  entries.sort_by(entry => entry.key[..])
  prove meaning.is_sorted(entries)

  prove every beneath: State, key: Text, tag: Text {
    meaning.after_entries(beneath, entries, key, tag)
      == meaning.after_entries(beneath, old @added, key, tag)
  } by {
    meaning.own_entry_decides(beneath, entries, key, tag)
    meaning.other_keys_are_skipped(beneath, entries, key, tag)
  }

  entries
}
