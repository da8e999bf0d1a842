// Writes and loads that come from a feed: which lines they take, and which they refuse.
import random
import server/scenarios { CommandResult, run_command, start_command }
import ../main {
  as_input, cut_short, files_in, gap, load_feed, output_of, receipt, refusal, run_all, scan_after,
  with_store, write_to_both,
}
import ../model { Key, Model, Write }

test "a feed's write of any kind counts once, however often it's sent" (key: Key, write: Write)
    with scenarios {
  with_store(["seek q 3"], () => {
    command = "db {model.command(key, write)} --feed q"
    expect run_command("{command} --from 5") == gap("q", expected: 4, from: 5)
    expect run_command("{command} --from 3") == receipt(1, 0, 3)
    expect output_of("scan") == ""

    expect run_command("{command} --from 4") == receipt(0, 1, 4)
    expect run_command("{command} --from 4") == receipt(1, 0, 4)
    expect run_command("{command} --from 1") == receipt(1, 0, 4)
    expect output_of("scan") == scan_after([(key, write)]) and output_of("feeds") == "q 4\n"
  })
}

test "a feed's bad write is refused, even if it would be skipped" with scenarios {
  with_store(["seek q 3"], () => {
    expect run_command("db add n x --feed q --from {each(1, 4)}")
      == refusal(2, "expected a whole number that fits in 64 bits")
    expect output_of("feeds") == "q 3\n"
  })
}

test "a feed's name is any text that a key may be" with scenarios {
  with_store([], () => {
    name = each(`""`, `"a c"`, "-x", "--from", "é", "n")
    expect run_command("db add n 1 --feed {name} --from 2") == gap(name, expected: 1, from: 2)
    expect run_command("db add n 1 --feed {name} --from 1") == receipt(0, 1, 1)
    expect output_of("position -- {name}") == "1\n" and output_of("feeds") == "{name} 1\n"
  })
}

test "--feed and --from go together, with a line's number" with scenarios {
  with_store([], () => {
    options = each(
      "--feed q",
      "--from 1",
      "--feed --from 1",
      "--feed q --from 0",
      "--feed q --from -1",
      "--feed q --from x",
      "--feed q --from 9223372036854775808",
    )

    files = files_in("db")
    result = run_command("db {each("add n 1", "load")} {options}", input: "add n 1\n")
    expect result.exit_code == 2 and result.stdout == "" and files_in("db") == files
  })
}

test "only writes and load take --feed and --from" with scenarios {
  with_store(["add n 1"], () => {
    command = each(
      "init",
      "get n",
      "scan",
      "chain n",
      "flush",
      "merge",
      "files",
      "position q",
      "feeds",
      "seek q 1",
    )
    files = files_in("db")
    result = run_command("db {command} {each("--feed q --from 1", "--feed q", "--from 1")}")
    expect result.exit_code == 2 and result.stdout == "" and files_in("db") == files
  })
}

test "a retried load takes only the lines that are new" with scenarios {
  with_store([], () => {
    (start, rest) = ("add n 1\n\npush q 5 a\n", "add n 10\npush q 5 b\n")
    expect run_command("db load --feed q --from 1", input: start) == receipt(0, 3, 3)
    expect run_command("db load --feed q --from 1", input: start + rest) == receipt(3, 2, 5)
    expect run_command("db load --feed q --from 7", input: "add n 100\n")
      == gap("q", expected: 6, from: 7)
    expect run_command("db add n 10 --feed q --from 4") == receipt(1, 0, 5)

    run_all(["seek 'old queue' 9000"])
    expect output_of("feeds") == "\"old queue\" 9000\nq 5\n"
    expect output_of("scan") == "n counter 11\nq list a b\n"
  })
}

test "an empty load moves no position, and is refused after a gap" with scenarios {
  with_store([], () => {
    expect load_feed(1, "") == receipt(0, 0, 0)
    expect output_of("feeds") == ""

    run_all(["seek q 5"])
    expect load_feed(each(1, 6), "") == receipt(0, 0, 5)
    files = files_in("db")
    expect load_feed(7, each("", "add n 1\n")) == gap("q", expected: 6, from: 7)
    expect files_in("db") == files
  })
}

test "a bad or unfinished line refuses a feed's load, even if it would be skipped" with scenarios {
  position = each(10, 11, 12, 20)
  with_store(["seek q {position}"], :small_batches, () => {
    limit = each(0, 1, 1000)
    expect load_feed(11, "add n 1\nadd n x\nadd n 1\n", limit)
      == refusal(2, "line 2: expected a whole number that fits in 64 bits")
    expect load_feed(11, "add n 1\nadd n 1", limit) == cut_short(2)
    expect load_feed(11, "\u{feff}", limit) == cut_short(1)
    expect output_of("scan") == "" and output_of("position q") == "{position}\n"
  })
}

test "a byte-order mark isn't part of a feed's first line" with scenarios {
  with_store([], () => {
    expect load_feed(1, "\u{feff}add n 1\r\n") == receipt(0, 1, 1)
    expect load_feed(1, "\u{feff}add n 1\r\nadd n 10\r\n") == receipt(1, 1, 2)
    expect output_of("get n") == "counter 11\n"
  })
}

test "a line's number can reach the limit, but not pass it" with scenarios {
  last = Int.max_value()
  with_store(["seek q {last - 2}"], :small_batches, () => {
    too_far = refusal(2, "line 3: its number in the feed would pass 9223372036854775807")
    expect load_feed(last - 1, "add n 1\nadd n 10\n\n", each(0, 1000)) == too_far
    expect output_of("scan") == ""

    expect load_feed(last - 1, "add n 1\nadd n 10\n") == receipt(0, 2, last)
    expect load_feed(last - 1, "add n 1\nadd n 10\nadd n 100\n") == too_far
    expect load_feed(1, "add n 1\n") == receipt(1, 0, last)
    expect run_command("db add n 10 --feed q --from {last}") == receipt(1, 0, last)
    expect output_of("get n") == "counter 11\n"
  })
}

test "a slow load holds up nobody, and skips by the position at its turn" with scenarios {
  (meanwhile, outcome, text) = each(
    ("append t b --feed q --from 2", receipt(1, 1, 3), "abc"),
    ("append t x", receipt(0, 2, 3), "axbc"),
    ("seek q 9", receipt(2, 0, 9), "a"),
    ("seek q 0", gap("q", expected: 1, from: 2), "a"),
  )

  with_store([], () => {
    expect load_feed(1, "append t a\n") == receipt(0, 1, 1)
    slow = start_command("db load --feed q --from 2")
    slow.type_text("append t b\nappend t c\n")
    expect slow.wait_for_exit(1s) is none
    _ = output_of(meanwhile)

    slow.close_input()
    expect slow.wait_for_exit(1m) == outcome.exit_code and slow.stdout() == outcome.stdout
    expect output_of("get t") == "text {text}\n"
  })
}

test "a load takes lines that a seek gave back while it waited" with scenarios {
  with_store(["seek q 2"], () => {
    slow = start_command("db load --feed q --from 1")
    slow.type_text("append t a\nappend t b\nappend t c\n")
    expect slow.wait_for_exit(1s) is none
    run_all(["seek q 1"])

    slow.close_input()
    expect slow.wait_for_exit(1m) == 0 and slow.stdout() == receipt(1, 2, 3).stdout
    expect output_of("get t") == "text bc\n"
  })
}

// Sends a few lines that start before the feed's next one, at it, or after a gap.
fn send_random_lines(edit rng: random.Rng, edit plain: Model, feed: Key) {
  next = plain.position(feed) + 1
  from = max(next + rng.between(-4, 1), 1)
  lines: List<(Key, Write)?> = List.filled_by(rng.below(7), _ => {
    if rng.below(5) == 0 { none } else { model.random_write(edit rng) }
  })

  commands =
    lines.map(line => if line is some((key, write)) { model.command(key, write) } else { "" })
  command = if lines is [some(_)] and rng.below(4) > 0 { commands[0] } else { "load" }
  options = "--log-limit {[0, 2, 60, 1000][rng.below(4)]} --feed {feed.typed} --from {from}"
  expect run_command("db {command} {options}", input: as_input(commands))
    == if plain.send(feed, from, lines) is some(stdout) {
      CommandResult { stdout }
    } else {
      gap(feed.typed, expected: next, from: from)
    }
}

test "feeds match a plain model, among seeks, plain writes and merges" (seed: u64) with scenarios {
  with_store([], :small_batches, () => {
    var rng = random.new(seed), plain = Model.new()
    for _ in 0..16 {
      feed = Key.all[rng.below(3)]
      match rng.below(8) {
        0 => {
          position = rng.below(8)
          run_all(["seek {feed.typed} {position}"])
          plain.seek(feed, position)
        }
        1 => write_to_both(edit plain, [model.random_write(edit rng)])
        2 => run_all([["flush", "merge", "merge 2", "init"][rng.below(4)]])
        else => send_random_lines(edit rng, edit plain, feed)
      }

      expect output_of("scan") == plain.scan() and output_of("feeds") == plain.feeds()
    }
  })
}
