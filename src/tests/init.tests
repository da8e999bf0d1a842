// Making a store, and opening one that an earlier version made.
import codec
import server/scenarios {
  check_all_or_nothing, check_concurrent, remove_file, run_command, write_file,
}
import ../main { output_of, refusal, run_all, stored_names, with_machine, with_store }

test "init makes an empty store" with scenarios {
  with_machine(() => {
    expect run_command("db files") == refusal(2, "there's no store in db")
    expect output_of("init") == ""
    expect output_of("files") == "log 1: 0 bytes\n"
  })
}

test "init refuses a folder that has other files" with scenarios {
  with_machine(() => {
    write_file("db/notes", "mine")
    expect run_command("db init") == refusal(3, "db: the folder isn't empty")
  })
}

test "init leaves an existing store as it is" with scenarios {
  with_store(["add n 5", "init"], () => { expect output_of("get n") == "counter 5\n" })
}

test "a store that has lost its manifest isn't taken for a new one" with scenarios {
  with_store(["add n 1", "flush"], () => {
    remove_file("db/manifest")
    expect run_command("db add n 1") == refusal(2, "there's no store in db")
    expect run_command("db init") == refusal(3, "db: the folder isn't empty")
    expect stored_names() == ["000002.table"]
  })
}

test "init is all or nothing" with scenarios {
  with_machine(() => check_all_or_nothing("db init", reads: ["db files"]))
}

test "an init doesn't undo a write that's made at the same time" with scenarios {
  with_store(["add n 1"], () => {
    write = each("db add n 10", "db --log-limit 0 add n 10")
    (first, second) = each(("db init", write), (write, "db init"))
    check_concurrent(first, second, reads: ["db get n"])
  })
}

fn write_store(files: [(Text, Text)]) {
  for (name, hex) in files {
    write_file("db/{name}", codec.from_hex(hex) else panic("it's hex"))
  }
}

// What `add n 1`, `flush` and `add n 10` left before there were feeds, in hex.
const store_before_feeds: List<(Text, Text)> = [
  ("000002.table", "8279a062c3416ec1831061c14d2901"),
  ("000003.log", "8279a062c3416ec1831061c14d290a"),
  (
    "manifest",
    "04639592834d2f006e5fe9a103b82e766b13c684ff6e87ab02c7fcfa"
      + "001b072362ab000f020183766b87abfcfa031b3c88eb320f04",
  ),
]

test "a store from before there were feeds opens with none" with scenarios {
  with_machine(() => {
    write_store(store_before_feeds)
    expect output_of("feeds") == "" and output_of("get n") == "counter 11\n"
    run_all(["seek q 5"])
    expect output_of("feeds") == "q 5\n" and output_of("get n") == "counter 11\n"
  })
}

// A table and a log from before there was `deduct`. Each has an update of every other sort.
const store_before_deduct: List<(Text, Text)> = [
  (
    "000002.table",
    "8279a062c3416cc1831061c2b278614178028279a062c3416ec1831061c14d290a8279"
      + "a062c34173c1831061c12088644161014162018279a062c34174c1831061c178844161",
  ),
  (
    "000003.log",
    "8279a062c3416cc1831061c2b278624179417a028279a062c3416ec1831061c14d29"
      + "228279a062c34173c1831061c12088624161008279a062c34174c1831061c178844162",
  ),
  (
    "manifest",
    "306f33e8844d2f006ea3d65fe9a103b82e766b13c684ff6e87ab02c7fcfa"
      + "001be8885d2c001846020483766b87abfcfa031b2598e31218456241710404",
  ),
]

test "a store from before there was deduct opens as it was" with scenarios {
  with_machine(() => {
    write_store(store_before_deduct)
    expect output_of("scan") == "l list y z\nn counter 7\ns tags b\nt text ab\n"
    expect output_of("feeds") == "q 4\n"

    run_all(["deduct n 2", "flush", "merge"])
    expect output_of("scan") == "l list y z\nn counter 5\ns tags b\nt text ab\n"
  })
}
