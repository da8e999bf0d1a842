// Loads that have no feed, and the size of any load's batches.
import random
import sim
import server/scenarios {
  CommandResult, check_all_or_nothing, check_concurrent, main_host, run_command, start_command,
}
import ../main {
  Program, as_input, cut_short, output_of, refusal, scan_after, stored_names, with_store,
}
import ../manifests
import ../model { Key, Model, Write }

const bulk_input = "add n 10\n\ntag s \"a b\" c\r\nadd n 100\nuntag s c\npush l 1 x y\n"

test "a load does each line in order, in one batch or in many" with scenarios {
  with_store(["add n 1"], :small_batches, () => {
    limit = each(0, 1, 1000)
    expect run_command("db --log-limit {limit} load", input: bulk_input) == CommandResult {}
    expect output_of("scan") == "l list y\nn counter 111\ns tags \"a b\"\n"
  })
}

test "a load with a bad line changes nothing" with scenarios {
  with_store(["add n 1"], :small_batches, () => {
    limit = each(0, 1, 1000)
    expect run_command("db --log-limit {limit} load", input: "{bulk_input}push l 0 z\n")
      == refusal(2, "line 7: a list's limit has to be at least 1")
    expect output_of("scan") == "n counter 1\n"
    expect stored_names() == ["000001.log", "manifest"]
  })
}

test "a load doesn't take two halves of surrogate pairs for the same key" with scenarios {
  with_store([], () => {
    input = as_input([`put "caf\udce9" text one`, `delete "caf\udce8"`])
    expect run_command("db load", input: input)
      == refusal(2, "line 1: a quoted word has to be a JSON string of whole characters")
  })
}

test "an interrupted load counts whole or not at all" with scenarios {
  with_store(["add n 1"], :small_batches, () => {
    input = "add n 10\nadd m 1\nadd n 100\n"
    check_all_or_nothing("db --log-limit 0 load", input: input, reads: ["db scan"])
  })
}

test "a read during a load sees all of it or none" with scenarios {
  with_store(["add n 1"], :small_batches, () => {
    input = "add n 10\nadd m 1\nadd n 100\n"
    check_concurrent("db --log-limit 0 load", "db scan", reads: ["db scan"], first_input: input)
  })
}

test "a load refuses a last line that has no line break" with scenarios {
  with_store([], () => {
    whole = "put user:1 text keep\r\nadd n 1\n\n"
    expect run_command("db load", input: whole) == CommandResult {}

    expect run_command("db load", input: "add n 5\nadd n 10") == cut_short(2)
    expect run_command("db load", input: "delete user:1") == cut_short(1)
    expect run_command("db load", input: "add n 5\n  ") == cut_short(2)
    expect output_of("scan") == "n counter 1\nuser:1 text keep\n"
  })
}

test "a bad line is reported before a later one that was cut short" with scenarios {
  with_store([], () => {
    expect run_command("db load", input: "add n 1\nadd n x\nadd n 1")
      == refusal(2, "line 2: expected a whole number that fits in 64 bits")
  })
}

test "a load takes empty input, and a byte-order mark before a whole line" with scenarios {
  with_store([], () => {
    expect run_command("db load") == CommandResult {}
    expect run_command("db load", input: "\u{feff}add n 1\n") == CommandResult {}
    expect run_command("db load", input: "\u{feff}add n 10") == cut_short(1)
    expect run_command("db load", input: "\u{feff}") == cut_short(1)
    expect output_of("scan") == "n counter 1\n"
  })
}

test "a load waits for the rest of a line that arrives in pieces" with scenarios {
  with_store([], () => {
    load = start_command("db load")
    for piece in ["add n 10", "00\r", "\nadd", " n 1", "\n"] {
      load.type_text(piece)
      expect load.wait_for_exit(1s) is none
    }

    load.close_input()
    expect load.wait_for_exit(1s) == 0
    expect output_of("get n") == "counter 1001\n"
  })
}

// A line with no write is blank.
data InputLine { write: (Key, Write)?, is_crlf: Bool }
type InputLines = List<InputLine> where 1 <= it.size <= 4

test "wherever its input is cut, a load does whole lines or nothing" (lines: InputLines)
    with scenarios {
  load = "db --log-limit {each(0, 1, 1000)} load"
  with_store([], :small_batches, () => {
    var plain = Model.new(), whole_lines = ""
    for at, line in lines {
      command = if line.write is some((key, write)) { model.command(key, write) } else { "  " }
      text = command + if line.is_crlf { "\r\n" } else { "\n" }
      for cut in 1..text.size {
        input = concat([whole_lines, text.bytes[..cut]])
        expect run_command(load, input: input) == cut_short(at + 1)
      }

      expect output_of("scan") == plain.scan()

      whole_lines.add(text)
      expect run_command(load, input: whole_lines) == CommandResult {}
      plain.write_all(lines[..at + 1].filter_map(done => done.write))
      expect output_of("scan") == plain.scan()
    }
  })
}

// With a limit of 0, each batch that has a write makes a table, and the log after it.
test "a few lines make several batches only where a test asks for small ones" with scenarios {
  (program, log_number) = each((Program.real, 3), (Program.small_batches, 7))
  load = "db load --log-limit 0{each("", " --feed q --from 1")}"
  with_store([], program, () => {
    expect run_command(load, input: "put a text {"x".repeat(100)}\nadd b 1\nadd c 1\n").exit_code
      == 0
    expect output_of("files").ends_with("log {log_number}: 0 bytes\n")
  })
}

test "a load doesn't make a table for each line when the log's limit is small" with scenarios {
  with_store([], () => {
    input = as_input(List.filled_by(300, at => "add k{at + 1} 1"))
    load = "db load --log-limit {each(0, 1)}{each("", " --feed q --from 1")}"
    expect run_command(load, input: input).exit_code == 0
    expect stored_names().filter(name => name.ends_with(".table")) == ["000002.table"]
  })
}

type SmallLimit = Int where 0 <= it < 262_144

test "a load's work on the disk doesn't grow with its lines" (limit: SmallLimit, seed: u64)
    with scenarios {
  load = "db load --log-limit {limit}{each("", " --feed q --from 1")}"
  with_store(["add a 1"], () => {
    var rng = random.new(seed)
    count = 1 + rng.below(1000)
    writes = model.random_writes(edit rng, count)
    input = model.input(writes)

    // That's enough for one flush and its commit.
    (result, overran) =
      sim.pause_at_file_operation(80, 1m, () => run_command(load, input: input), _ => true)
    expect result.exit_code == 0 and overran is none

    expect output_of("scan") == scan_after([(Key.a, Write.add(1))] + writes)
    expect main_host().run_function(() => manifests.load_at("db")).log.size <= limit
  })
}

test "a short, slow load holds up nobody, even if the log's limit is 0" with scenarios {
  with_store([], () => {
    slow = start_command("db load --log-limit 0{each("", " --feed q --from 1")}")
    slow.type_text("append t b\nappend t c\n")
    expect slow.wait_for_exit(1s) is none
    expect start_command("db append t a").wait_for_exit(1s) == 0

    slow.close_input()
    expect slow.wait_for_exit(1m) == 0 and output_of("chain t") == "table 2: append abc\n"
  })
}
