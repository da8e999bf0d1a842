// The store's folder: which files a command removes, and that it keeps to one folder.
import io
import sim
import server/scenarios {
  CommandResult, HostProcess, main_host, read_file, run_command, start_command, write_file,
}
import ../main {
  files_in, gap, load_feed, merging_write, output_of, receipt, run_all, stored_names,
  two_tables_and_a_log, with_store,
}
import ../manifests

// Until a writer has committed, it can't know that the manifest which dropped a file is durable.
test "a killed writer's drafts go at once, but replaced files wait for a commit" with scenarios {
  with_store(["add n 1", "flush"], :small_batches, () => {
    write_file("db/000001.log", "replaced")
    write_file("db/000004.table", "draft")
    expect run_command("db --log-limit 0 load", input: "add n 1\nbad\n").exit_code == 2
    expect stored_names() == ["000001.log", "000002.table", "manifest"]

    run_all(["add n 1"])
    expect stored_names() == ["000002.table", "000003.log", "manifest"]
  })
}

const long_load_lines = 5000

// Starts a load whose lines each make a table, and returns once it has used over 10,000 numbers.
fn start_long_load() -> HostProcess {
  load = start_command("db --log-limit 0 load")
  load.type_text("add n 1\n".repeat(long_load_lines))
  expect load.wait_for_exit(1h) is none
  expect stored_names().any(name => (manifests.file_number(name) else 0) > 10_001)
  load
}

test "a refused load removes its drafts, however many numbers it has used" with scenarios {
  with_store([], :small_batches, () => {
    load = start_long_load()
    load.type_text("bad\n")
    expect load.wait_for_exit(1h) == 2 and stored_names() == ["manifest"]
  })
}

test "a killed load's drafts don't stop a later one, however far ahead they are" with scenarios {
  with_store([], :small_batches, () => {
    start_long_load().signal(:kill)

    // The same input needs the same numbers.
    retry = start_long_load()
    retry.close_input()
    expect retry.wait_for_exit(1h) == 0
    expect output_of("get n") == "counter {long_load_lines}\n"
    expect stored_names().size == output_of("files").lines().size + 1
  })
}

test "a draft is removed up to 10,000 past the last number, counting the write's own"
    with scenarios {
  (command, name) = each(("add n 1", "010005"), (merging_write, "010008"))
  with_store(two_tables_and_a_log, () => {
    path = "db/{name}.{each("log", "table")}"
    write_file(path, "draft")
    run_all([command])
    expect read_file(path) is none
  })
}

test "a write leaves my own file alone, though it's named like a log or a table" with scenarios {
  with_store([], () => {
    (path, orders) = (each("db/20270107.log", "db/202612.log", "db/20270107.table"), "add sold 1\n")
    write_file(path, orders)
    expect run_command("db load --feed orders --from 2", input: orders)
      == gap("orders", expected: 1, from: 2)
    expect read_file(path) == orders

    run_all(["add n 1"])
    expect read_file(path) == orders
  })
}

test "a load from my own file can be retried after a gap" with scenarios {
  with_store([], () => {
    orders = "add sold 1\nadd sold 2\n"
    write_file("db/20270107.log", orders)
    expect load_feed(2, orders) == gap("q", expected: 1, from: 2)
    expect load_feed(1, orders + "add n 1\n".repeat(3), log_limit: 0) == receipt(0, 5, 5)
    expect output_of("scan") == "n counter 3\nsold counter 3\n"
    expect read_file("db/20270107.log") == orders
  })
}

// Names that come close to the store's own.
const near_misses: List<Text> = [
  "9.log", "0000009.log", "+00009.log", "000009.LOG", "000009.log.1", "000009", "manifest.old",
]

test "no command touches a file unless its name is the store's" (further: u32) with scenarios {
  // Each with its exit code, and the last number that the store has used by its end.
  (command, exit_code, last_used) = each(
    ("init", 0, 5),
    ("scan", 0, 5),
    ("add n 1", 0, 5),
    ("add n 1 --feed q --from 2", 5, 5),
    ("seek q 1", 0, 5),
    ("load", 2, 5),
    ("merge", 0, 6),
    ("flush", 0, 7),
    (merging_write, 0, 8),
  )

  with_store(two_tables_and_a_log, () => {
    numbers = [last_used + 10_001, last_used + 10_002 + further].map(number => number.zero_pad(6))
    mine = near_misses + numbers.flat_map(number => ["{number}.log", "{number}.table"])
    for name in mine { write_file("db/{name}", "my {name}") }

    expect run_command("db {command}", input: "add n 1\nbad\n").exit_code == exit_code
    for name in mine { expect read_file("db/{name}") == "my {name}" }
  })
}

// Moves the store in db aside, and the one in other into its place.
fn swap_stores() {
  main_host().run_function(() => {
    io.rename("db", "aside")
    io.rename("other", "db")
  })
}

test "a command keeps to one store, whenever another takes its name" with scenarios {
  (command, added) = each(
    ("init", 0),
    ("get n", 0),
    ("scan", 0),
    ("add n 1000", 1000),
    (merging_write, 1000),
    ("flush", 0),
    ("merge", 0),
  )

  last_operation = 100
  with_store(two_tables_and_a_log, () => {
    // The stores' files have the same names.
    for step in ["init", "add n 2", "flush", "add n 20", "flush", "add n 200"] {
      expect run_command("other {step}") == CommandResult {}
    }

    (first_files, other_files) = (files_in("db"), files_in("other"))
    operation = each(1..=last_operation)
    (result, swapped) = sim.pause_at_file_operation(
      operation,
      1m,
      () => run_command("db {command}"),
      _ => swap_stores(),
    )

    expect result.exit_code == 0 and result.stderr == ""
    if swapped is none { return }
    expect operation < last_operation  // So none was left out.

    // Its first file operation settles which store it uses.
    if operation == 1 {
      expect output_of("get n") == "counter {222 + added}\n" and files_in("aside") == first_files
    } else {
      expect run_command("aside get n").stdout == "counter {111 + added}\n"
      expect files_in("db") == other_files
    }

    if command is "get n" | "scan" {
      expect result == run_command(if operation == 1 { "db {command}" } else { "aside {command}" })
    }
  })
}
