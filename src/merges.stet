// Goes through several sorted sources side by side. Both merges and scans use this.
part proofs/merges

import ./chains { Entry }
import ./meaning { State }
import ./stored { Files }
import ./tables { Cursor }

// Entries in key order, one for each key.
pub type Source = on_disk(Cursor) | in_memory(Deque<Entry>)

// The entries that it has yet to give.
pub spec fn Source.rest(self, files: Files) -> [Entry] {
  match self {
    :on_disk(cursor) => cursor.rest(files)
    :in_memory(entries) => entries.items()
  }
}

// The same of several sources, with a run of entries for each.
pub spec fn runs_of(sources: [Source], files: Files) -> [[Entry]] {
  sources.map(source => source.rest(files))
}

fn Source.next_entry(edit self) -> Entry? {
  claim every files: Files {
    if succeeds and stored.agree(files) {
      identical((old self).rest(files), run_of(result, self, files))
    }
  }

  match edit self {
    :on_disk(cursor) => cursor.next_entry()
    :in_memory(entries) => entries.pop_front()
  }
}

// `heads` has the entry that each source gave last, until that's used.
pub type Merger { sources: List<Source>, heads: List<Entry?> }
  claim @heads.size == @sources.size

// The entries that it has yet to use, with a run for each source.
pub spec fn Merger.runs(self, files: Files) -> [[Entry]] {
  claim result.size == @sources.size
  claim every i in 0..@sources.size { identical(result[i], run_of(@heads[i], @sources[i], files)) }

  range_list(0, @sources.size).map(at => run_of(@heads[at], @sources[at], files))
}

// The same, one run after another.
pub spec fn Merger.rest(self, files: Files) -> [Entry] { joined(@runs(files)) }

spec fn run_of(head: Entry?, source: Source, files: Files) -> [Entry] {
  if head is some(entry) { [entry] + source.rest(files) } else { [] }
}

// The sources have to be oldest first.
pub fn Merger.of(take sources: List<Source>) -> Merger {
  claim every files: Files {
    if succeeds and stored.agree(files) {
      identical(result.runs(files), runs_of(old sources, files))
    }
  }

  var started = sources, heads = List<Entry?>()
  for at in 0..started.size {
    invariant heads.size == at and started.size == (old sources).size
    invariant every i in at..started.size { identical(started[i], (old sources)[i]) }
    invariant every files: Files {
      if stored.agree(files) {
        every i in 0..at {
          identical(run_of(heads[i], started[i], files), (old sources)[i].rest(files))
        }
      }
    }

    heads.push(started[at].next_entry())
  }

  Merger { sources: started, heads }
}

// Returns the next key, with its chains from all of the sources folded into one.
pub fn Merger.next_entry(edit self) -> Entry? {
  // No entry is lost or used twice, and a key's chains are folded in the order of their sources.
  claim every files: Files {
    if succeeds and stored.agree(files) and all_sorted((old self).runs(files)) {
      if result is some(entry) {
        all_sorted(@runs(files)) and takes_least_key((old self).rest(files), entry, @rest(files))
      } else {
        (old self).rest(files).is_empty()
      }
    }
  }

  key = least_key(@heads) else {
    prove every files: Files { joined(@runs(files)).is_empty() } by {
      empty_runs_join(@runs(files))
    }

    return none
  }

  var found = List<chains.Chain>()
  for at in 0..@heads.size {
    invariant @heads.size == (old @heads).size and @sources.size == @heads.size
    invariant every i in at..@heads.size {
      identical(@heads[i], (old @heads)[i]) and identical(@sources[i], (old @sources)[i])
    }

    invariant every files: Files {
      identical(found, first_chains((old self).runs(files)[..at], key))
    }

    invariant every files: Files {
      if stored.agree(files) {
        every i in 0..at {
          identical(
            run_of(@heads[i], @sources[i], files),
            without_first((old self).runs(files)[i], key),
          )
        }
      }
    }

    if @heads[at] is some(head) and head.key == key {
      used = replace(edit @heads[at], @sources[at].next_entry()) else panic("it has a head")
      found.push(take used.chain)
    }
  }

  entry = Entry { key, chain: chains.fold(found) }
  prove every files: Files {
    if stored.agree(files) and all_sorted((old self).runs(files)) {
      all_sorted(@runs(files)) and takes_least_key((old self).rest(files), entry, @rest(files))
    }
  } by {
    if stored.agree(files) and all_sorted((old self).runs(files)) {
      step_keeps_effect((old self).runs(files), @runs(files), entry)
    }
  }

  entry
}

// `entry` has the least key in `before`, and does all that's done to it there. `rest` does the
// rest.
pub spec fn takes_least_key(before: [Entry], entry: Entry, rest: [Entry]) -> Bool {
  (any source in before { source.key == entry.key })
    and (every later in rest { entry.key < later.key })
    and meaning.same_effect([entry] + rest, before)
}

fn least_key(heads: [Entry?]) -> Text? {
  claim every head in heads {
    if head is some(entry) { result is some(key) and key <= entry.key }
  }

  claim if result is some(key) {
    any head in heads { head is some(entry) and entry.key == key }
  }

  var least: Str? = none
  for head in heads {
    if head is some(entry) and (least is not some(key) or entry.key < key) { least = entry.key[..] }
  }

  copy try least
}

pub spec fn all_sorted(runs: [[Entry]]) -> Bool {
  every run in runs { meaning.is_sorted(run) }
}

// The entries of all the runs, one run after another.
pub spec fn joined(runs: [[Entry]]) -> [Entry] {
  last = runs.last() else return []
  joined(runs[..runs.size - 1]) + last
}
