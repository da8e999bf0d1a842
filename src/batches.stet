// Entries that are gathered in memory, and folded into one chain for each key as they arrive.
import ./chains { Chain, Entry }

pub type Batch { by_key: Map<Text, Chain> }

// The entries have to be oldest first.
pub fn Batch.of(take entries: List<Entry>) -> Batch {
  var batch = Batch { by_key: Map() }
  for entry in take entries { batch.add(entry) }
  batch
}

pub fn Batch.add(edit self, take entry: Entry) {
  Entry { key, chain } = take entry
  @by_key.get_or_insert(key, :updates([])).extend(chain)
}

// Returns one entry for each key, in key order.
pub fn Batch.into_entries(take self) -> List<Entry> {
  var entries = List<Entry>()
  for key, chain in take @by_key { entries.push(Entry { key, chain }) }
  entries.sort_by(entry => entry.key[..])
  entries
}
