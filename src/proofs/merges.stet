part of merges

// The chain of each run that starts with this key.
spec fn first_chains(runs: [[Entry]], key: Text) -> [chains.Chain] {
  last = runs.last() else return []
  earlier = first_chains(runs[..runs.size - 1], key)
  if last.first() is some(entry) and entry.key == key { earlier + [entry.chain] } else { earlier }
}

spec fn without_first(run: [Entry], key: Text) -> [Entry] {
  if run.first() is some(entry) and entry.key == key { run[1..] } else { run }
}

proof fn empty_runs_join(runs: [[Entry]]) {
  claim if every run in runs { run.is_empty() } { joined(runs).is_empty() }
}

// `least` is no later than any key in the runs, and `now` is `before` without its entries.
spec fn is_step(before: [[Entry]], now: [[Entry]], least: Text) -> Bool {
  now.size == before.size
    and all_sorted(before)
    and (every run in before {
      if run.first() is some(entry) { least <= entry.key }
    })
    and every i in 0..before.size { identical(now[i], without_first(before[i], least)) }
}

proof fn step_keeps_effect(before: [[Entry]], now: [[Entry]], entry: Entry) {
  require is_step(before, now, entry.key)
  require every beneath: State, tag: Text {
    meaning.after_chain(beneath, entry.chain, tag)
      == meaning.after_chains(beneath, first_chains(before, entry.key), tag)
  }

  require any run in before { run.first() is some(first) and first.key == entry.key }
  claim all_sorted(now) and takes_least_key(joined(before), entry, joined(now))

  step_leaves_later_keys(before, now, entry.key)
  prove every beneath: State, key: Text, tag: Text {
    meaning.after_entries(beneath, [entry] + joined(now), key, tag)
      == meaning.after_entries(beneath, joined(before), key, tag)
  } by {
    meaning.entries_join(beneath, [entry], joined(now), key, tag)
    meaning.other_keys_are_skipped(
      meaning.after_entry(beneath, entry, key, tag),
      joined(now),
      key,
      tag,
    )
    step_on_key(before, now, entry.key, beneath, key, tag)
  }
}

proof fn step_leaves_later_keys(before: [[Entry]], now: [[Entry]], least: Text) {
  require is_step(before, now, least)
  claim all_sorted(now)
  claim every later in joined(now) { least < later.key }
  decreases before.size

  if before.size > 0 {
    last = before.size - 1
    step_leaves_later_keys(before[..last], now[..last], least)
  }
}

proof fn step_on_key(
  before: [[Entry]],
  now: [[Entry]],
  least: Text,
  state: State,
  key: Text,
  tag: Text,
) {
  require is_step(before, now, least)
  claim meaning.after_entries(state, joined(before), key, tag)
    == if key == least {
      meaning.after_chains(state, first_chains(before, least), tag)
    } else {
      meaning.after_entries(state, joined(now), key, tag)
    }

  decreases before.size

  if before.size > 0 {
    last = before.size - 1
    step_on_key(before[..last], now[..last], least, state, key, tag)
    meaning.entries_join(state, joined(now[..last]), now[last], key, tag)
    step_on_run(
      before[last],
      least,
      meaning.after_entries(state, joined(before[..last]), key, tag),
      key,
      tag,
    )
  }
}

proof fn step_on_run(run: [Entry], least: Text, state: State, key: Text, tag: Text) {
  require meaning.is_sorted(run), if run.first() is some(entry) { least <= entry.key }
  claim meaning.after_entries(state, run, key, tag)
    == if key != least {
      meaning.after_entries(state, without_first(run, least), key, tag)
    } else if run.first() is some(entry) and entry.key == least {
      meaning.after_chain(state, entry.chain, tag)
    } else {
      state
    }
}
