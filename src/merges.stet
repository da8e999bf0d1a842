// Goes through several sorted sources side by side. Both merges and scans use this.
import ./chains { Entry }
import ./tables { Cursor }

// Entries in key order, one for each key.
pub type Source = on_disk(Cursor) | in_memory(Deque<Entry>)

fn Source.next_entry(edit self) -> Entry? {
  match edit self {
    :on_disk(cursor) => cursor.next_entry()
    :in_memory(entries) => entries.pop_front()
  }
}

// `heads` has the entry that each source gave last, until that's used.
pub type Merger { sources: List<Source>, heads: List<Entry?> }

// The sources have to be oldest first.
pub fn Merger.of(take sources: List<Source>) -> Merger {
  var merger = Merger { sources, heads: [] }
  for edit source in merger.sources { merger.heads.push(source.next_entry()) }
  merger
}

// Returns the next key, with its chains from all of the sources folded into one.
pub fn Merger.next_entry(edit self) -> Entry? {
  key = try least_key(@heads)
  var found = List<chains.Chain>()
  for at in 0..@heads.size {
    if @heads[at] is some(head) and head.key == key {
      used = replace(edit @heads[at], @sources[at].next_entry()) else panic("it has a head")
      found.push(take used.chain)
    }
  }

  Entry { key, chain: chains.fold(found) }
}

fn least_key(heads: [Entry?]) -> Text? {
  var least: Str? = none
  for head in heads {
    if head is some(entry) and (least is not some(key) or entry.key < key) { least = entry.key[..] }
  }

  copy try least
}
