// What the tests in src/tests/ share. They run the whole program on a simulated machine, and each
// file there has one subject.
import server/scenarios {
  CommandResult, main_host, read_file_bytes, remove_file, run_command, write_file,
}
import ./model { Key, Model, Write }

// Most tests run the real `main`. The others lower one setting, so that a small case does what it
// would otherwise take a large one to do.
pub type Program =
  | real
  // A load's batches shrink with the log's limit. So a few lines can make many batches, and one
  // line can make a load take its turn.
  | small_batches
  // A round of a merge takes only three tables.
  | narrow_merges

fn small_batch_main() -> u8 { run_command_line(Settings { min_batch_bytes: 0 }) }

fn narrow_merge_main() -> u8 { run_command_line(Settings { merge_width: 3 }) }

// Runs a scene on a machine that has no store yet.
pub fn with_machine(program: Program = :real, scene: fn()) {
  match program {
    :real => scenarios.run(main, autostart: false, scene)
    :small_batches => scenarios.run(small_batch_main, autostart: false, scene)
    :narrow_merges => scenarios.run(narrow_merge_main, autostart: false, scene)
  }
}

// Runs a scene on a store that these commands have filled.
pub fn with_store(commands: [Text], program: Program = :real, scene: fn()) {
  with_machine(program, () => {
    run_all(["init"] + commands)
    scene()
  })
}

pub fn run_all(commands: [Text]) {
  for command in commands { expect output_of(command) == "" }
}

// Runs a command on the store in db, expects it to succeed, and returns what it printed.
pub fn output_of(command: Str) -> Text {
  result = run_command("db {command}")
  expect result.exit_code == 0 and result.stderr == ""
  result.stdout
}

pub fn as_input(lines: [Text]) -> Text { lines.map(line => "{line}\n").join("") }

pub fn load_feed(from: Int, input: Str, log_limit: Int = 1000) -> CommandResult {
  run_command("db --log-limit {log_limit} load --feed q --from {from}", input: input)
}

pub fn refusal(exit_code: Int, message: Str) -> CommandResult {
  CommandResult { exit_code, stderr: "foldstore: {message}\n" }
}

pub fn cut_short(line_number: Int) -> CommandResult {
  refusal(2, "line {line_number}: expected a line break, so the input may have been cut short")
}

pub fn receipt(skipped: Int, taken: Int, position: Int) -> CommandResult {
  CommandResult { stdout: "skipped {skipped}, took {taken}, position {position}\n" }
}

pub fn gap(feed: Str, expected: Int, from: Int) -> CommandResult {
  refusal(5, "there's a gap in feed {feed}: expected line {expected}, but got line {from}")
}

pub fn stored_names() -> List<Text> { main_host().run_function(() => io.list_names("db")) }

pub fn files_in(folder: Path) -> List<(Text, List<u8>)> {
  main_host().run_function(() => {
    io.list_names(folder).map(name => (copy name, io.read("{folder}/{name}")))
  })
}

pub type Damage = flipped(at: Size, bit: u8) | cut(at: Size) | removed

// Damages what a file holds. If `torn` bytes can follow that without hiding a cut, they do.
pub fn damage_file(path: Str, damage: Damage, torn: [u8]) {
  var contents = read_file_bytes(path) else panic("the store has this file")
  match damage {
    :flipped(at, bit) => {
      contents[at % contents.size] ^= u8(1) << (bit % 8)
      write_file(path, concat([contents, torn]))
    }
    :cut(at) => write_file(path, contents[..at % contents.size])
    :removed => remove_file(path)
  }
}

// Does these writes on both the store and the model, with one command each.
pub fn write_to_both(edit plain: Model, writes: [(Key, Write)], options: Str = "") {
  run_all(writes.map(((key, write)) => "{options} {model.command(key, write)}"))
  plain.write_all(writes)
}

// Does these writes on both the store and the model, with one load.
pub fn load_into_both(edit plain: Model, writes: [(Key, Write)], options: Str = "") {
  expect run_command("db {options} load", input: model.input(writes)) == CommandResult {}
  plain.write_all(writes)
}

// What `scan` should print after just these writes.
pub fn scan_after(writes: [(Key, Write)]) -> Text {
  var plain = Model.new()
  plain.write_all(writes)
  plain.scan()
}

pub fn expect_reads_to_match(plain: Model) {
  expect output_of("scan") == plain.scan()
  expect output_of("scan a") == plain.scan("a")
  for key in Key.all {
    value = plain.get(key)
    expect run_command("db get {key.typed}")
      == CommandResult { exit_code: if value == "" { 1 } else { 0 }, stdout: value }
  }
}

// Three tables, of which only the oldest has full values.
pub const three_tables: List<Text> = [
  "put n counter 100", "put s tags a b", "put l list 1 2 3", "put d text x", "flush",
  "add n 5", "tag s c", "push l 2 4", "delete d", "flush",
  "add n -1", "untag s a c", "push l 9 5", "flush",
]

pub const two_tables_and_a_log: List<Text> = ["add n 1", "flush", "add n 10", "flush", "add n 100"]
pub const merging_write = "--log-limit 0 add n 1000"
