// Flushes and merges, whether they're asked for or set off by a write.
import random
import server/scenarios {
  CommandResult, check_all_or_nothing, check_concurrent, read_file_bytes, remove_file, run_command,
  write_file,
}
import ../main {
  as_input, expect_reads_to_match, load_into_both, merging_write, output_of, refusal, run_all,
  stored_names, three_tables, two_tables_and_a_log, with_store, write_to_both,
}
import ../model { Key, Model, Write }

test "a full log is flushed, and then removed" with scenarios {
  with_store(["add n 1"], () => {
    expect read_file_bytes("db/000001.log") is not none
    write_file("db/notes", "mine")
    run_all(["--log-limit 20 add n 2"])
    expect output_of("chain n") == "table 2: add 3\n"
    expect read_file_bytes("db/000001.log") is none and read_file_bytes("db/notes") is not none
  })
}

test "an interrupted flush counts each operation once" with scenarios {
  with_store(["add n 1", "flush", "add n 10"], () => {
    check_all_or_nothing("db --log-limit 0 add n 100", reads: ["db get n"])
  })
}

test "an interrupted flush keeps operations of every kind" with scenarios {
  with_store(three_tables + ["add n 1", "append t x", "delete s", "tag u d", "push l 9 6"], () => {
    check_all_or_nothing("db flush", reads: ["db scan"])
  })
}

test "a read during a flush sees each operation once" with scenarios {
  with_store(["add n 1", "flush", "add n 10"], () => {
    check_concurrent(each("db get n", "db add n 100"), "db flush", reads: ["db get n"])
  })
}

const three_table_values = "l list 3 4 5\nn counter 104\ns tags b\n"

test "a merge shortens chains without opening the table that has their values" with scenarios {
  with_store(three_tables, () => {
    oldest = read_file_bytes("db/000002.table") else panic("it was flushed")
    remove_file("db/000002.table")
    run_all(["merge 2"])
    write_file("db/000002.table", oldest)

    expect output_of("chain n") == "table 2: put counter 100\ntable 8: add 4\n"
    expect output_of("chain s") == "table 2: put tags a b\ntable 8: untag a c\n"
    expect output_of("chain l") == "table 2: put list 1 2 3\ntable 8: push 3 4 5\n"
    expect output_of("chain d") == "table 8: delete\n"
    expect output_of("scan") == three_table_values
  })
}

// Three tables, in which the first order is for more than there is.
const stock_tables: List<Text> = [
  "put n counter 3", "flush",
  "deduct n 5", "add n 100", "deduct n 1", "flush",
  "deduct n 2", "flush",
]

test "a merge joins deducts, but keeps an add between them in its place" with scenarios {
  with_store(stock_tables + ["merge 2"], () => {
    expect output_of("chain n")
      == "table 2: put counter 3\ntable 8: deduct 5\ntable 8: add 100\ntable 8: deduct 3\n"
    expect output_of("get n") == "counter 97\n"
  })
}

test "a merge keeps updates apart if their sum is too large, or their kinds differ" with scenarios {
  loads = [
    as_input([
      "put n counter 9223372036854775807",
      "put recent list a b c",
      "put s tags a b",
      "put gone text x",
      `put kept text "no later write touches this"`,
    ]),
    as_input(["add n 9223372036854775807", "push recent 2 d", "untag s a", "delete gone"]),
    as_input(["add n 2", "append n x", "push recent 10 e", "tag s c"]),
  ]

  with_store([], () => {
    for input in loads {
      expect run_command("db load --log-limit 0", input: input) == CommandResult {}
    }

    run_all(["merge 2"])
    expect output_of("chain n") == as_input([
      "table 2: put counter 9223372036854775807",
      "table 8: add 9223372036854775807",
      "table 8: add 2",
      "table 8: append x",
    ])

    // After `--`, a feed's options are items like any other.
    run_all(["push recent 10 -- -x --feed q --from 1"])
    expect output_of("feeds") == ""
    expect output_of("scan") == as_input([
      `kept text "no later write touches this"`,
      "n counter 18446744073709551616",
      "recent list c d e -x --feed q --from 1",
      "s tags b c",
    ])
  })
}

test "a merge of all tables leaves only values" with scenarios {
  with_store(three_tables + ["merge"], () => {
    expect output_of("chain n") == "table 8: put counter 104\n"
    expect output_of("chain d") == ""
    expect output_of("scan") == three_table_values
    expect stored_names() == ["000008.table", "manifest"]
  })
}

test "a merge that leaves nothing makes no table" with scenarios {
  with_store(["merge", "add n 1", "flush", "delete n", "flush", "merge"], () => {
    expect output_of("files") == "log 5: 0 bytes\n"
    expect stored_names() == ["manifest"]
    expect run_command("db merge 0").exit_code == 2
  })
}

test "an interrupted merge never applies an increment twice" with scenarios {
  with_store(three_tables, () => {
    check_all_or_nothing(each("db merge 2", "db merge"), reads: ["db scan"])
  })
}

test "an interrupted deduct or merge counts each deduct once, and in its place" with scenarios {
  with_store(stock_tables, () => {
    command = each("deduct n 10", "--log-limit 0 deduct n 10", "merge 2", "merge")
    check_all_or_nothing("db {command}", reads: ["db get n"])
  })
}

test "a command during a merge sees each operation once" with scenarios {
  with_store(three_tables, () => {
    other = each("db scan", "db add n 1000", "db merge")
    (first, second) = each((other, "db merge 2"), ("db merge 2", other))
    check_concurrent(first, second, reads: ["db scan"])
  })
}

// Small amounts keep a counter near zero, where the order of adds and deducts matters.
fn random_stock_write(edit rng: random.Rng) -> Write {
  match rng.below(9) {
    0 => :append(:x)
    1..=4 => :add(rng.between(-4, 9))
    else => :deduct(rng.below(7))
  }
}

test "merged adds and deducts match a plain model, whatever lies beneath" (seed: u64)
    with scenarios {
  beneath: Write = each(:delete, :put_counter(-9), :put_counter(0), :put_counter(9), :put_text(:y))
  with_store([], () => {
    var rng = random.new(seed), plain = Model.new()
    write_to_both(edit plain, [(:a, beneath)])
    run_all(["flush"])

    for upkeep in ["flush", "flush", "merge 2", "flush", "merge 2", "merge"] {
      writes = List.filled_by([3, 8, 200][rng.below(3)], _ => (Key.a, random_stock_write(edit rng)))
      load_into_both(edit plain, writes)
      run_all([upkeep])
      expect output_of("get a") == plain.get(:a) and output_of("scan") == plain.scan()
    }
  })
}

test "writes that overflow the log merge tables as they pile up" with scenarios {
  with_store(List.filled(30, "--log-limit 0 add n 1"), () => {
    expect output_of("get n") == "counter 30\n"
    expect stored_names().size <= 4
  })
}

test "a flush merges only when it would leave more than 200 tables" with scenarios {
  with_store(List.filled(200, "add n 1").flat_map(add => [add, "flush"]), () => {
    expect output_of("files").count("table") == 200

    // If that merge fails, so does the flush.
    run_all(["add n 1"])
    files = output_of("files")
    oldest = read_file_bytes("db/000002.table") else panic("it was flushed")
    remove_file("db/000002.table")
    expect run_command("db flush") == refusal(3, "000002.table is damaged or missing")
    expect output_of("files") == files

    write_file("db/000002.table", oldest)
    run_all(["flush"])
    expect output_of("files").count("table") == 1
    expect output_of("get n") == "counter 201\n"
  })
}

test "a third table of the same size sets off a merge" with scenarios {
  with_store(two_tables_and_a_log + [merging_write], () => {
    expect output_of("chain n") == "table 8: put counter 1111\n"
  })
}

test "a write that sets off a merge counts once or not at all" with scenarios {
  with_store(two_tables_and_a_log, () => {
    check_all_or_nothing("db {merging_write}", reads: ["db get n"])
  })
}

test "a write changes nothing if the merge that it sets off fails" with scenarios {
  with_store(two_tables_and_a_log, () => {
    oldest = read_file_bytes("db/000002.table") else panic("it was flushed")
    write_file("db/000002.table", List.filled(oldest.size, u8(0)))
    expect run_command("db {merging_write}") == refusal(3, "000002.table is damaged or missing")

    write_file("db/000002.table", oldest)
    expect output_of("get n") == "counter 111\n"
    expect stored_names() == ["000002.table", "000004.table", "000005.log", "manifest"]
  })
}

// The oldest table has full values. Merging the other four takes two rounds.
const five_tables: List<Text> = [
  "put n counter 10000",
  "put early text x",
  "put late text x",
  "put s tags a b",
  "put l list a b c",
  "flush",
  "add n 1",
  "delete early",
  "untag s a",
  "push l 3 d",
  "flush",
  "add n 10",
  "flush",
  "add n 100",
  "flush",
  "add n 1000",
  "delete late",
  "tag s c",
  "push l 9 e f",
  "flush",
]

test "a merge in rounds keeps the deletes and updates of values beneath it" with scenarios {
  with_store(five_tables + ["merge 4"], :narrow_merges, () => {
    expect output_of("chain early") == "table 13: delete\n"
    expect output_of("chain late") == "table 13: delete\n"
    expect output_of("chain n") == "table 2: put counter 10000\ntable 13: add 1111\n"
    expect output_of("scan") == "l list b c d e f\nn counter 11111\ns tags b c\n"
    expect stored_names() == ["000002.table", "000013.table", "manifest"]
  })
}

// These take one, two or three rounds, with or without older tables beneath them.
test "a merge in rounds matches a plain model, whatever lies beneath" (seed: u64) with scenarios {
  (beneath, merged) = (each(0, 2), each(3..=6))
  with_store([], :narrow_merges, () => {
    var rng = random.new(seed), plain = Model.new()
    for _ in 0..beneath + merged {
      load_into_both(edit plain, model.random_writes(edit rng, 6))
      run_all(["flush"])
    }

    untouched = copy stored_names()[..beneath]
    run_all(["merge {merged}"])
    expect_reads_to_match(plain)

    // Besides those, there's the manifest and at most one table.
    expect stored_names()[..beneath] == untouched and stored_names().size <= beneath + 2
  })
}

test "an interrupted merge in rounds never applies an increment twice" with scenarios {
  with_store(five_tables, :narrow_merges, () => {
    check_all_or_nothing(each("db merge 4", "db merge"), reads: ["db scan"])
  })
}
