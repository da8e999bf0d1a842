// Files that are damaged, cut or missing.
import crc
import server/scenarios {
  CommandResult, main_host, read_file_bytes, remove_file, run_command, start_command, write_file,
}
import ../main {
  Damage, as_input, damage_file, files_in, load_feed, output_of, receipt, refusal, run_all,
  scan_after, three_tables, two_tables_and_a_log, with_store,
}
import ../manifests
import ../model { Key, Write }

test "a damaged, cut or missing file is reported" (position: Size, flip: u8) with scenarios {
  with_store(three_tables + ["add n 1"], () => {
    name = each("000002.table", "000006.table", "000007.log", "manifest")
    var contents = read_file_bytes("db/{name}") else panic("the store has this file")
    at = position % contents.size
    if flip == 0 { contents.truncate(at) } else { contents[at] ^= flip }
    write_file("db/{name}", contents)

    expect run_command("db scan") == refusal(3, "{name} is damaged or missing")
    expect run_command("db get n") == refusal(3, "{name} is damaged or missing")

    // A merge mustn't give the damage a fresh checksum.
    rewrite = if name.ends_with(".log") { "flush" } else { "merge" }
    expect run_command("db {rewrite}") == refusal(3, "{name} is damaged or missing")

    if name != "manifest" {
      remove_file("db/{name}")
      expect run_command("db scan") == refusal(3, "{name} is damaged or missing")
    }
  })
}

// Gives the log these contents, and the manifest their checksum.
fn replace_log(contents: [u8]) {
  main_host().run_function(() => {
    folder = manifests.open_to_edit("db")
    var manifest = manifests.load(folder)
    folder.save(manifest.log.name(), contents)
    manifest.log.checksum = crc.crc32c(0, contents)
    manifests.commit(folder, manifest)
  })
}

test "a write doesn't decode the log or read the tables" with scenarios {
  with_store(["add n 1", "flush", "add n 10"], () => {
    table = read_file_bytes("db/000002.table") else panic("it was flushed")
    log = read_file_bytes("db/000003.log") else panic("it was written")
    replace_log(List.filled(log.size, u8(0xff)))
    expect run_command("db get n") == refusal(3, "000003.log is damaged or missing")

    remove_file("db/000002.table")
    expect run_command(each("db add n 100", "db load"), input: "add n 100\n") == CommandResult {}

    longer = read_file_bytes("db/000003.log") else panic("it was written")
    write_file("db/000002.table", table)
    replace_log(concat([log, longer[log.size..]]))
    expect output_of("get n") == "counter 111\n"
  })
}

test "a write isn't acknowledged if the log has been cut" with scenarios {
  with_store(["add n 1"], () => {
    write_file("db/000001.log", "")
    expect run_command("db add n 1") == refusal(3, "000001.log is damaged or missing")
  })
}

test "a write isn't acknowledged if the log has been written over" with scenarios {
  with_store(["add n 1"], () => {
    write_file("db/000001.log", "x".repeat(200))
    damaged = refusal(3, "000001.log is damaged or missing")
    expect run_command("db add m 5") == damaged
    expect run_command("db load", input: "add m 5\n") == damaged
  })
}

data Attempt { key: Key, write: Write, as_load: Bool, overflows_log: Bool }

fn Attempt.run(self) -> CommandResult {
  start = if @overflows_log { "db --log-limit 0" } else { "db" }
  command = model.command(@key, @write)
  if @as_load {
    return run_command("{start} load", input: as_input([command]))
  }

  run_command("{start} {command}")
}

test "a write to a damaged log changes nothing" (attempt: Attempt, damage: Damage) with scenarios {
  with_store(["add n 1", "flush", "add n 10", "tag s a"], () => {
    damage_file("db/000003.log", damage, torn: each("", "torn"))
    files = files_in("db")
    expect attempt.run() == refusal(3, "000003.log is damaged or missing")
    expect files_in("db") == files
  })
}

test "a damaged log stops a load at its first write, but not a command with none" with scenarios {
  with_store(two_tables_and_a_log, :small_batches, () => {
    damage_file("db/000005.log", :flipped(0, 0), torn: "")
    load = "db --log-limit 40 load"
    blank_batches = "\n".repeat(2000)
    expect run_command(load, input: "{blank_batches}add n 1\n")
      == refusal(3, "000005.log is damaged or missing")

    expect run_command(load, input: blank_batches) == CommandResult {}
    run_all(["load", "merge", "init"])
    expect run_command("db get n") == refusal(3, "000005.log is damaged or missing")
  })
}

test "writers notice damage that was done while they waited for their turn" with scenarios {
  with_store(["add n 1"], :small_batches, () => {
    // With this limit, one blank line makes a load take its turn.
    holder = start_command("db --log-limit 0 load")
    holder.type_text("\n")
    expect holder.wait_for_exit(1s) is none

    waiting = [start_command("db add n 10"), start_command("db add m 5")]
    for writer in waiting { expect writer.wait_for_exit(1s) is none }
    damage_file("db/000001.log", :flipped(0, 0), torn: "")
    holder.close_input()
    for writer in waiting { expect writer.wait_for_exit(1m) == 3 }
  })
}

test "bytes past the log's end aren't damage" (attempt: Attempt, torn: List<u8>) with scenarios {
  with_store(["add a 1"], () => {
    log = read_file_bytes("db/000001.log") else panic("it was written")
    write_file("db/000001.log", concat([log, torn]))
    expect attempt.run() == CommandResult {}
    expect output_of("scan") == scan_after([(:a, :add(1)), (attempt.key, attempt.write)])
  })
}

test "a feed's write is refused by a damaged log, even if it's skipped" (damage: Damage)
    with scenarios {
  with_store([], () => {
    expect run_command("db add n 1 --feed q --from 1") == receipt(0, 1, 1)
    damage_file("db/000001.log", damage, torn: "")
    files = files_in("db")
    expect run_command("db add n 1 --feed q --from {each(1, 2)}")
      == refusal(3, "000001.log is damaged or missing")
    expect files_in("db") == files
  })
}

test "a feed's load is refused by a damaged log, even if it writes nothing" with scenarios {
  with_store(["add n 1", "seek q 1"], :small_batches, () => {
    damage_file("db/000001.log", :flipped(0, 0), torn: "")
    input = each("", "add n 1\n", "add n 1\n\n", "add n 1\nadd n 1\n")
    expect load_feed(1, input, each(0, 1000)) == refusal(3, "000001.log is damaged or missing")
    expect output_of("position q") == "1\n"
  })
}
