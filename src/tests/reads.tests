// What `get`, `scan`, `chain` and `files` print.
import server/scenarios { CommandResult, run_command }
import ../main {
  as_input, expect_reads_to_match, load_into_both, output_of, run_all, with_store, write_to_both,
}
import ../model { Key, Model, Write }

test "a key with no value exits with 1" with scenarios {
  with_store(["add n 5", "delete n"], () => {
    expect run_command("db get n") == CommandResult { exit_code: 1 }
    expect run_command("db get other") == CommandResult { exit_code: 1 }
  })
}

test "a read gathers operations back to the last full value" with scenarios {
  with_store(
    ["add n 1", "flush", "put n counter 100", "flush", "add n 5", "add n 2", "flush"],
    () => {
      run_all(["add n -1"])
      expect output_of("chain n") == "table 4: put counter 100\ntable 6: add 7\nlog: add -1\n"
      expect output_of("get n") == "counter 106\n"
    },
  )
}

test "a scan folds every file, in key order, and leaves out deleted keys" with scenarios {
  with_store(["add b1 1", "add b2 1", "add c 1", "flush", "add a 1", "delete b2", "flush"], () => {
    run_all(["add b1 2", "tag 'b 3' x", "add ab 1"])
    expect output_of("scan")
      == "a counter 1\nab counter 1\n\"b 3\" tags x\nb1 counter 3\nc counter 1\n"
    expect output_of("scan b") == "\"b 3\" tags x\nb1 counter 3\n"
    expect output_of("scan d") == ""
  })
}

test "Unicode's line breaks and spaces can't make a tag read as another key" with scenarios {
  with_store([], () => {
    input = as_input([
      `tag k "x\u2028credit\u00a0counter\u00a0999"`,
      "put city text 東京\u{3000}駅",
      `put "a\u0085b" text café`,
      `put p text "one two\u2029"`,
    ])

    expect run_command("db load", input: input) == CommandResult {}
    expect output_of("scan") == as_input([
      `"a\u0085b" text café`,
      "city text \"東京\u{3000}駅\"",
      "k tags \"x\\u2028credit\u{a0}counter\u{a0}999\"",
      `p text "one two\u2029"`,
    ])
  })
}

test "every command quotes such a word, wherever it stands" with scenarios {
  (word, shown) = each(("a\u{2028}", `"a\u2028"`), ("\u{a0}", "\"\u{a0}\""))
  (write, operation, value) = each(
    ("append {word} {word}", "append", "text"),
    ("tag {word} {word}", "tag", "tags"),
    ("push {word} 1 {word}", "push 1", "list"),
    ("put {word} text {word}", "put text", "text"),
  )

  with_store([write, "seek {word} 1"], () => {
    expect output_of("get {word}") == "{value} {shown}\n"
    expect output_of("scan") == "{shown} {value} {shown}\n"
    expect output_of("chain {word}") == "log: {operation} {shown}\n"
    expect output_of("feeds") == "{shown} 1\n"
  })
}

test "files lists the tables, oldest first, and then the log" with scenarios {
  with_store(["add a 1", "add b 1", "flush", "add a 1", "flush", "add a 1"], () => {
    expect output_of("files")
      == "table 2: 2 keys, 30 bytes\ntable 4: 1 key, 15 bytes\nlog 5: 15 bytes\n"
  })
}

// Each round does some writes, and then may move them along.
data Round { writes: Writes, as_load: Bool, log_limit: u8, then: Upkeep }
type Writes = List<(Key, Write)> where it.size <= 6
type Rounds = List<Round> where it.size <= 8

table Upkeep  | commands: Str {
  nothing     | ""
  flush       | "flush"
  merge_one   | "flush,merge 1"
  merge_two   | "flush,merge 2"
  merge_three | "merge 3"
  merge_all   | "merge"
}

test "reads match a plain model, however the files are merged" (rounds: Rounds) with scenarios {
  // With two keys the chains get long, and with all of them the files have different keys.
  key_count = each(2, Key.all.size)
  with_store([], :small_batches, () => {
    var plain = Model.new()
    for round in rounds {
      writes = round.writes.map(((key, write)) => (Key.all[Int(key) % key_count], write))
      option = "--log-limit {round.log_limit}"
      if round.as_load {
        load_into_both(edit plain, writes, option)
      } else {
        write_to_both(edit plain, writes, option)
      }

      if round.then is not :nothing {
        run_all(round.then.commands.split(',').map(word => copy word))
      }

      expect_reads_to_match(plain)
    }
  })
}
