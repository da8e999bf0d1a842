// Single writes: what each does, and that it counts once.
import tasks
import server/scenarios {
  CommandResult, check_all_or_nothing, check_concurrent, power_loss, run_command,
}
import ../main {
  as_input, files_in, output_of, receipt, refusal, run_all, two_tables_and_a_log, with_store,
}

test "each kind of value takes its updates" with scenarios {
  with_store(
    ["add n 5", "add n -7", "append t a", "append t b", "tag s b a c", "untag s c"],
    () => {
      run_all(["push l 3 a b", "push l 3 c d", "put p list x", "push p 9 y"])
      expect output_of("get n") == "counter -2\n"
      expect output_of("get t") == "text ab\n"
      expect output_of("get s") == "tags a b\n"
      expect output_of("get l") == "list b c d\n"
      expect output_of("get p") == "list x y\n"
    },
  )
}

test "a bad write is refused" with scenarios {
  with_store([], () => {
    expect run_command("db add n x") == refusal(2, "expected a whole number that fits in 64 bits")
    expect run_command("elsewhere add n 1") == refusal(2, "there's no store in elsewhere")
    expect output_of("files") == "log 1: 0 bytes\n"
  })
}

const bad_deduction = "expected a whole number from 0 to 9223372036854775807"

test "deduct lowers a counter, and stops at zero" with scenarios {
  with_store([], () => {
    puts = as_input([
      "put stock:a counter 10",
      "put stock:b counter 3",
      "put stock:c counter 5",
      "put owed counter -4",
      "put name text shop",
      "put big counter 9223372036854775807",
    ])

    expect run_command("db load", input: puts) == CommandResult {}
    run_all(["flush", "deduct stock:a 4"])
    expect output_of("chain stock:a") == "table 2: put counter 10\nlog: deduct 4\n"

    orders = as_input([
      "deduct stock:b 5",
      "deduct stock:c 5",
      "deduct owed 2",
      "deduct name 1",
      "deduct new 7",
      "deduct big 9223372036854775806",
      "deduct stock:a 0",
    ])

    expect run_command("db load --feed orders --from 1", input: orders) == receipt(0, 7, 7)
    expect run_command("db load", input: "deduct stock:a 1\ndeduct stock:a -1\n")
      == refusal(2, "line 2: {bad_deduction}")
    expect output_of("scan") == as_input([
      "big counter 1",
      "name text shop",
      "new counter 0",
      "owed counter -4",
      "stock:a counter 6",
      "stock:b counter 0",
      "stock:c counter 0",
    ])
  })
}

test "deduct refuses what isn't an amount, and changes nothing" with scenarios {
  with_store(["add n 5"], () => {
    amount = each("-1", "-9223372036854775808", "9223372036854775808", "1.5", "x", `""`)
    files = files_in("db")
    expect run_command("db deduct n {amount}") == refusal(2, bad_deduction)
    expect run_command("db load", input: "deduct n {amount}\n")
      == refusal(2, "line 1: {bad_deduction}")
    expect files_in("db") == files
  })
}

test "an interrupted write counts once or not at all" with scenarios {
  with_store(["add n 1"], () => check_all_or_nothing("db add n 10", reads: ["db get n"]))
}

test "writes at the same time are both kept" with scenarios {
  with_store(["append t a"], () => {
    check_concurrent("db append t b", "db append t c", reads: ["db get t"])
  })
}

test "a deduct and another write at the same time take turns" with scenarios {
  with_store(["put n counter 3"], () => {
    other = each("db deduct n 2", "db add n -2", "db --log-limit 0 add n 10")
    check_concurrent("db deduct n 2", other, reads: ["db get n"])
  })
}

test "whatever fails, each increment is counted as its exit code says" with scenarios {
  with_store(two_tables_and_a_log + ["put n counter 0"], () => {
    // Each command adds to its own decimal digit. They run at the same time as a merge.
    commands = ["add n 1", "--log-limit 0 add n 10", "add n 100", "merge 2"]
    codes = simulate(() => tasks.map(commands, command => run_command("db {command}").exit_code))
    power_loss()

    count = output_of("get n").trim().trim_prefix("counter ").to_int() else panic("it's a number")
    expect 0 <= count <= 111
    for place in 0..3 {
      times = count / 10.pow(place) % 10
      match codes[place] {
        0 => expect times == 1
        2 | 3 => expect times == 0
        else => expect times <= 1
      }
    }
  })
}
