// What the tests in src/tests/ share. They run the whole program on a simulated machine, and each
// file there has one subject.
import random
import sim
import tasks
import server/scenarios {
  CommandResult, check_all_or_nothing, check_concurrent, main_host, power_loss, read_file_bytes,
  remove_file, run_command, start_command, write_file,
}
import ./model { Key, Model, Write }

// Most tests run the real `main`. The others lower one setting, so that a small case does what it
// would otherwise take a large one to do.
pub type Program =
  | real
  // A load's batches shrink with the log's limit. So a few lines can make many batches, and one
  // line can make a load take its turn.
  | small_batches
  // A round of a merge takes only three tables.
  | narrow_merges

fn small_batch_main() -> u8 { run_command_line(merge_width: 64, min_batch_bytes: 0) }

fn narrow_merge_main() -> u8 { run_command_line(merge_width: 3, min_batch_bytes: 4 << 20) }

// Runs a scene on a machine that has no store yet.
pub fn with_machine(program: Program = :real, scene: fn()) {
  match program {
    :real => scenarios.run(main, autostart: false, scene)
    :small_batches => scenarios.run(small_batch_main, autostart: false, scene)
    :narrow_merges => scenarios.run(narrow_merge_main, autostart: false, scene)
  }
}

// Runs a scene on a store that these commands have filled.
pub fn with_store(commands: [Text], program: Program = :real, scene: fn()) {
  with_machine(program, () => {
    run_all(["init"] + commands)
    scene()
  })
}

pub fn run_all(commands: [Text]) {
  for command in commands { expect output_of(command) == "" }
}

// Runs a command on the store in db, expects it to succeed, and returns what it printed.
pub fn output_of(command: Str) -> Text {
  result = run_command("db {command}")
  expect result.exit_code == 0 and result.stderr == ""
  result.stdout
}

pub fn as_input(lines: [Text]) -> Text { lines.map(line => "{line}\n").join("") }

pub fn load_feed(from: Int, input: Str, log_limit: Int = 1000) -> CommandResult {
  run_command("db --log-limit {log_limit} load --feed q --from {from}", input: input)
}

pub fn refusal(exit_code: Int, message: Str) -> CommandResult {
  CommandResult { exit_code, stderr: "foldstore: {message}\n" }
}

pub fn cut_short(line_number: Int) -> CommandResult {
  refusal(2, "line {line_number}: expected a line break, so the input may have been cut short")
}

pub fn receipt(skipped: Int, taken: Int, position: Int) -> CommandResult {
  CommandResult { stdout: "skipped {skipped}, took {taken}, position {position}\n" }
}

pub fn gap(feed: Str, expected: Int, from: Int) -> CommandResult {
  refusal(5, "there's a gap in feed {feed}: expected line {expected}, but got line {from}")
}

pub fn stored_names() -> List<Text> { main_host().run_function(() => io.list_names("db")) }

pub fn files_in(folder: Path) -> List<(Text, List<u8>)> {
  main_host().run_function(() => {
    io.list_names(folder).map(name => (copy name, io.read("{folder}/{name}")))
  })
}

pub type Damage = flipped(at: Size, bit: u8) | cut(at: Size) | removed

// Damages what a file holds. If `torn` bytes can follow that without hiding a cut, they do.
pub fn damage_file(path: Str, damage: Damage, torn: [u8]) {
  var contents = read_file_bytes(path) else panic("the store has this file")
  match damage {
    :flipped(at, bit) => {
      contents[at % contents.size] ^= u8(1) << (bit % 8)
      write_file(path, concat([contents, torn]))
    }
    :cut(at) => write_file(path, contents[..at % contents.size])
    :removed => remove_file(path)
  }
}

// Does these writes on both the store and the model, with one command each.
pub fn write_to_both(edit plain: Model, writes: [(Key, Write)], options: Str = "") {
  run_all(writes.map(((key, write)) => "{options} {model.command(key, write)}"))
  plain.write_all(writes)
}

// Does these writes on both the store and the model, with one load.
pub fn load_into_both(edit plain: Model, writes: [(Key, Write)], options: Str = "") {
  expect run_command("db {options} load", input: model.input(writes)) == CommandResult {}
  plain.write_all(writes)
}

// What `scan` should print after just these writes.
pub fn scan_after(writes: [(Key, Write)]) -> Text {
  var plain = Model.new()
  plain.write_all(writes)
  plain.scan()
}

pub fn expect_reads_to_match(plain: Model) {
  expect output_of("scan") == plain.scan()
  expect output_of("scan a") == plain.scan("a")
  for key in Key.all {
    value = plain.get(key)
    expect run_command("db get {key.typed}")
      == CommandResult { exit_code: if value == "" { 1 } else { 0 }, stdout: value }
  }
}

// Three tables, of which only the oldest has full values.
pub const three_tables: List<Text> = [
  "put n counter 100", "put s tags a b", "put l list 1 2 3", "put d text x", "flush",
  "add n 5", "tag s c", "push l 2 4", "delete d", "flush",
  "add n -1", "untag s a c", "push l 9 5", "flush",
]

pub const two_tables_and_a_log: List<Text> = ["add n 1", "flush", "add n 10", "flush", "add n 100"]
pub const merging_write = "--log-limit 0 add n 1000"

test "seek moves a position forward or back, and changes no value" with scenarios {
  with_store(["add n 1"], () => {
    expect output_of("position q") == "0\n"
    for position in ["9000", "3", "9223372036854775807", "0"] {
      run_all(["seek q {position}"])
      expect output_of("position q") == "{position}\n"
    }

    expect output_of("feeds") == ""
    expect output_of("scan") == "n counter 1\n"
  })
}

test "seek refuses what isn't a position" with scenarios {
  with_store(["seek q 5"], () => {
    position = each("-1", "9223372036854775808", "1.5", "x", "")
    expect run_command("db seek q {position}").exit_code == 2
    expect output_of("feeds") == "q 5\n"
  })
}

test "the commands for feeds need a store, and a sound manifest" with scenarios {
  with_store([], () => {
    command = each("position q", "feeds", "seek q 1")
    expect run_command("elsewhere {command}") == refusal(2, "there's no store in elsewhere")

    damage_file("db/manifest", :flipped(9, 0), torn: "")
    expect run_command("db {command}") == refusal(3, "manifest is damaged or missing")
  })
}

test "feeds lists names in byte order, quoted as keys are" with scenarios {
  with_store(["seek é 1", "seek a 2", "seek 'a c' 3", "seek Z 4", "seek '' 5"], () => {
    run_all(["seek -- -x 6", "seek gone 7", "seek gone 0"])
    expect output_of("feeds") == "\"\" 5\n-x 6\nZ 4\na 2\n\"a c\" 3\né 1\n"
  })
}

test "a feed isn't a key" with scenarios {
  with_store(["seek q 5"], () => {
    expect run_command("db get q") == CommandResult { exit_code: 1 }
    expect output_of("scan") == "" and output_of("chain q") == ""

    run_all(["add q 1", "delete q", "add other 1"])
    expect output_of("feeds") == "q 5\n"
  })
}

test "positions last through flushes, merges and init" with scenarios {
  with_store(["seek q 5"] + two_tables_and_a_log, () => {
    for command in [merging_write, "delete n", "flush", "merge", "init"] {
      run_all([command])
      expect output_of("feeds") == "q 5\n"
    }
  })
}

test "an interrupted seek is made whole or not at all" with scenarios {
  with_store(["seek q 5"], () => check_all_or_nothing("db seek q 2", reads: ["db feeds"]))
}

test "seek waits for a writer, but position and feeds don't" with scenarios {
  with_store(["seek q 5"], :small_batches, () => {
    holder = start_command("db --log-limit 0 load")
    holder.type_text("add n 1\n")
    expect holder.wait_for_exit(1s) is none

    waiting = start_command("db seek q 2")
    expect waiting.wait_for_exit(1s) is none
    expect output_of("position q") == "5\n" and output_of("feeds") == "q 5\n"

    holder.close_input()
    expect waiting.wait_for_exit(1m) == 0
    expect output_of("position q") == "2\n" and output_of("get n") == "counter 1\n"
  })
}

test "a feed's write of any kind counts once, however often it's sent" (key: Key, write: Write)
    with scenarios {
  with_store(["seek q 3"], () => {
    command = "db {model.command(key, write)} --feed q"
    expect run_command("{command} --from 5") == gap("q", expected: 4, from: 5)
    expect run_command("{command} --from 3") == receipt(1, 0, 3)
    expect output_of("scan") == ""

    expect run_command("{command} --from 4") == receipt(0, 1, 4)
    expect run_command("{command} --from 4") == receipt(1, 0, 4)
    expect run_command("{command} --from 1") == receipt(1, 0, 4)
    expect output_of("scan") == scan_after([(key, write)]) and output_of("feeds") == "q 4\n"
  })
}

test "a feed's bad write is refused, even if it would be skipped" with scenarios {
  with_store(["seek q 3"], () => {
    expect run_command("db add n x --feed q --from {each(1, 4)}")
      == refusal(2, "expected a whole number that fits in 64 bits")
    expect output_of("feeds") == "q 3\n"
  })
}

test "a feed's name is any text that a key may be" with scenarios {
  with_store([], () => {
    name = each(`""`, `"a c"`, "-x", "--from", "é", "n")
    expect run_command("db add n 1 --feed {name} --from 2") == gap(name, expected: 1, from: 2)
    expect run_command("db add n 1 --feed {name} --from 1") == receipt(0, 1, 1)
    expect output_of("position -- {name}") == "1\n" and output_of("feeds") == "{name} 1\n"
  })
}

test "--feed and --from go together, with a line's number" with scenarios {
  with_store([], () => {
    options = each(
      "--feed q",
      "--from 1",
      "--feed --from 1",
      "--feed q --from 0",
      "--feed q --from -1",
      "--feed q --from x",
      "--feed q --from 9223372036854775808",
    )

    files = files_in("db")
    result = run_command("db {each("add n 1", "load")} {options}", input: "add n 1\n")
    expect result.exit_code == 2 and result.stdout == "" and files_in("db") == files
  })
}

test "only writes and load take --feed and --from" with scenarios {
  with_store(["add n 1"], () => {
    command = each(
      "init",
      "get n",
      "scan",
      "chain n",
      "flush",
      "merge",
      "files",
      "position q",
      "feeds",
      "seek q 1",
    )
    files = files_in("db")
    result = run_command("db {command} {each("--feed q --from 1", "--feed q", "--from 1")}")
    expect result.exit_code == 2 and result.stdout == "" and files_in("db") == files
  })
}

test "an interrupted write moves its feed's position only if it counts" with scenarios {
  with_store(two_tables_and_a_log, () => {
    write = each("add n 1000", merging_write)
    check_all_or_nothing("db {write} --feed q --from 1", reads: ["db get n", "db feeds"])
  })
}

test "a retried load takes only the lines that are new" with scenarios {
  with_store([], () => {
    (start, rest) = ("add n 1\n\npush q 5 a\n", "add n 10\npush q 5 b\n")
    expect run_command("db load --feed q --from 1", input: start) == receipt(0, 3, 3)
    expect run_command("db load --feed q --from 1", input: start + rest) == receipt(3, 2, 5)
    expect run_command("db load --feed q --from 7", input: "add n 100\n")
      == gap("q", expected: 6, from: 7)
    expect run_command("db add n 10 --feed q --from 4") == receipt(1, 0, 5)

    run_all(["seek 'old queue' 9000"])
    expect output_of("feeds") == "\"old queue\" 9000\nq 5\n"
    expect output_of("scan") == "n counter 11\nq list a b\n"
  })
}

test "an empty load moves no position, and is refused after a gap" with scenarios {
  with_store([], () => {
    expect load_feed(1, "") == receipt(0, 0, 0)
    expect output_of("feeds") == ""

    run_all(["seek q 5"])
    expect load_feed(each(1, 6), "") == receipt(0, 0, 5)
    files = files_in("db")
    expect load_feed(7, each("", "add n 1\n")) == gap("q", expected: 6, from: 7)
    expect files_in("db") == files
  })
}

test "a bad or unfinished line refuses a feed's load, even if it would be skipped" with scenarios {
  position = each(10, 11, 12, 20)
  with_store(["seek q {position}"], :small_batches, () => {
    limit = each(0, 1, 1000)
    expect load_feed(11, "add n 1\nadd n x\nadd n 1\n", limit)
      == refusal(2, "line 2: expected a whole number that fits in 64 bits")
    expect load_feed(11, "add n 1\nadd n 1", limit) == cut_short(2)
    expect load_feed(11, "\u{feff}", limit) == cut_short(1)
    expect output_of("scan") == "" and output_of("position q") == "{position}\n"
  })
}

test "a byte-order mark isn't part of a feed's first line" with scenarios {
  with_store([], () => {
    expect load_feed(1, "\u{feff}add n 1\r\n") == receipt(0, 1, 1)
    expect load_feed(1, "\u{feff}add n 1\r\nadd n 10\r\n") == receipt(1, 1, 2)
    expect output_of("get n") == "counter 11\n"
  })
}

test "a line's number can reach the limit, but not pass it" with scenarios {
  last = Int.max_value()
  with_store(["seek q {last - 2}"], :small_batches, () => {
    too_far = refusal(2, "line 3: its number in the feed would pass 9223372036854775807")
    expect load_feed(last - 1, "add n 1\nadd n 10\n\n", each(0, 1000)) == too_far
    expect output_of("scan") == ""

    expect load_feed(last - 1, "add n 1\nadd n 10\n") == receipt(0, 2, last)
    expect load_feed(last - 1, "add n 1\nadd n 10\nadd n 100\n") == too_far
    expect load_feed(1, "add n 1\n") == receipt(1, 0, last)
    expect run_command("db add n 10 --feed q --from {last}") == receipt(1, 0, last)
    expect output_of("get n") == "counter 11\n"
  })
}

test "a slow load holds up nobody, and skips by the position at its turn" with scenarios {
  (meanwhile, outcome, text) = each(
    ("append t b --feed q --from 2", receipt(1, 1, 3), "abc"),
    ("append t x", receipt(0, 2, 3), "axbc"),
    ("seek q 9", receipt(2, 0, 9), "a"),
    ("seek q 0", gap("q", expected: 1, from: 2), "a"),
  )

  with_store([], () => {
    expect load_feed(1, "append t a\n") == receipt(0, 1, 1)
    slow = start_command("db load --feed q --from 2")
    slow.type_text("append t b\nappend t c\n")
    expect slow.wait_for_exit(1s) is none
    _ = output_of(meanwhile)

    slow.close_input()
    expect slow.wait_for_exit(1m) == outcome.exit_code and slow.stdout() == outcome.stdout
    expect output_of("get t") == "text {text}\n"
  })
}

test "a load takes lines that a seek gave back while it waited" with scenarios {
  with_store(["seek q 2"], () => {
    slow = start_command("db load --feed q --from 1")
    slow.type_text("append t a\nappend t b\nappend t c\n")
    expect slow.wait_for_exit(1s) is none
    run_all(["seek q 1"])

    slow.close_input()
    expect slow.wait_for_exit(1m) == 0 and slow.stdout() == receipt(1, 2, 3).stdout
    expect output_of("get t") == "text bc\n"
  })
}

// Sends a few lines that start before the feed's next one, at it, or after a gap.
fn send_random_lines(edit rng: random.Rng, edit plain: Model, feed: Key) {
  next = plain.position(feed) + 1
  from = max(next + rng.between(-4, 1), 1)
  lines: List<(Key, Write)?> = List.filled_by(rng.below(7), _ => {
    if rng.below(5) == 0 { none } else { model.random_write(edit rng) }
  })

  commands =
    lines.map(line => if line is some((key, write)) { model.command(key, write) } else { "" })
  command = if lines is [some(_)] and rng.below(4) > 0 { commands[0] } else { "load" }
  options = "--log-limit {[0, 2, 60, 1000][rng.below(4)]} --feed {feed.typed} --from {from}"
  expect run_command("db {command} {options}", input: as_input(commands))
    == if plain.send(feed, from, lines) is some(stdout) {
      CommandResult { stdout }
    } else {
      gap(feed.typed, expected: next, from: from)
    }
}

test "feeds match a plain model, among seeks, plain writes and merges" (seed: u64) with scenarios {
  with_store([], :small_batches, () => {
    var rng = random.new(seed), plain = Model.new()
    for _ in 0..16 {
      feed = Key.all[rng.below(3)]
      match rng.below(8) {
        0 => {
          position = rng.below(8)
          run_all(["seek {feed.typed} {position}"])
          plain.seek(feed, position)
        }
        1 => write_to_both(edit plain, [model.random_write(edit rng)])
        2 => run_all([["flush", "merge", "merge 2", "init"][rng.below(4)]])
        else => send_random_lines(edit rng, edit plain, feed)
      }

      expect output_of("scan") == plain.scan() and output_of("feeds") == plain.feeds()
    }
  })
}

// Lines of a feed that each add their number to a text, which so shows all that has counted.
fn numbered_lines(first: Int, last: Int) -> Text {
  var lines = ""
  for number in first..=last { lines.add("append t {number}\n") }
  lines
}

// Runs a scene on a store that has taken the first of those lines.
fn with_started_feed(program: Program = :real, scene: fn()) {
  with_store([], program, () => {
    expect load_feed(1, numbered_lines(1, 1)) == receipt(0, 1, 1)
    scene()
  })
}

test "an interrupted load moves its feed's position only if it counts" with scenarios {
  with_started_feed(:small_batches, () => {
    load = "db --log-limit {each(0, 1000)} load --feed q --from 1"
    check_all_or_nothing(load, input: numbered_lines(1, 3), reads: ["db get t", "db feeds"])
  })
}

test "a feed's load takes turns with its retries, seeks and other commands" with scenarios {
  other = each(
    "db load --feed q --from 2",
    "db load --feed other --from 1",
    "db append t 2 --feed q --from 2",
    "db append t 4 --feed q --from 4",
    "db append t x",
    "db seek q 0",
    "db position q",
    "db init",
  )

  load = ("db load --feed q --from 1", numbered_lines(1, 3))
  (first, second) =
    each((load, (other, numbered_lines(2, 4))), ((other, numbered_lines(2, 4)), load))
  with_started_feed(() => {
    reads: List<Text> = ["db get t", "db feeds"]
    check_concurrent(first.0, second.0, reads, first_input: first.1, second_input: second.1)
  })
}

// The killed command may have renamed its manifest into place, and not yet synced that.
test "a retry outlasts a power cut, even if it skips every line" with scenarios {
  command = "db {each("load", "append t 2", "--log-limit 0 load")} --feed q --from 2"
  last_operation = 80
  with_started_feed(:small_batches, () => {
    operation = each(1..=last_operation)
    (_, killed) = sim.pause_at_file_operation(
      operation,
      1m,
      () => run_command(command, input: numbered_lines(2, 2)),
      caller => sim.kill(caller),
    )

    if killed is none { return }
    expect operation < last_operation  // So none was left out.

    expected = if output_of("position q") == "2\n" { receipt(1, 0, 2) } else { receipt(0, 1, 2) }
    expect run_command(command, input: numbered_lines(2, 2)) == expected
    power_loss()
    expect output_of("position q") == "2\n" and output_of("get t") == "text 12\n"
  })
}

test "whatever fails, just the lines up to the position have counted, once each" with scenarios {
  with_started_feed(:small_batches, () => {
    // Each sender's first line, last line and log limit. They all run at the same time.
    senders = [(1, 3, 1000), (2, 5, 0), (4, 6, 1000), (2, 2, 0)]
    codes = simulate(() => tasks.map(senders, ((first, last, limit)) => {
      load_feed(first, numbered_lines(first, last), limit).exit_code
    }))

    power_loss()
    position = output_of("position q").trim().to_int() else panic("it's a number")
    expect position >= 1 and output_of("get t") == "text {"123456"[..position]}\n"
    for at, (_, last, _) in senders {
      if codes[at] == 0 { expect position >= last }
    }

    expect load_feed(1, numbered_lines(1, 6)) == receipt(position, 6 - position, 6)
    expect output_of("get t") == "text 123456\n"
  })
}
