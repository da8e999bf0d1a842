// `seek`, `position` and `feeds`.
import server/scenarios { CommandResult, check_all_or_nothing, run_command, start_command }
import ../main {
  damage_file, merging_write, output_of, refusal, run_all, two_tables_and_a_log, with_store,
}

test "seek moves a position forward or back, and changes no value" with scenarios {
  with_store(["add n 1"], () => {
    expect output_of("position q") == "0\n"
    for position in ["9000", "3", "9223372036854775807", "0"] {
      run_all(["seek q {position}"])
      expect output_of("position q") == "{position}\n"
    }

    expect output_of("feeds") == ""
    expect output_of("scan") == "n counter 1\n"
  })
}

test "seek refuses what isn't a position" with scenarios {
  with_store(["seek q 5"], () => {
    position = each("-1", "9223372036854775808", "1.5", "x", "")
    expect run_command("db seek q {position}").exit_code == 2
    expect output_of("feeds") == "q 5\n"
  })
}

test "the commands for feeds need a store, and a sound manifest" with scenarios {
  with_store([], () => {
    command = each("position q", "feeds", "seek q 1")
    expect run_command("elsewhere {command}") == refusal(2, "there's no store in elsewhere")

    damage_file("db/manifest", :flipped(9, 0), torn: "")
    expect run_command("db {command}") == refusal(3, "manifest is damaged or missing")
  })
}

test "feeds lists names in byte order, quoted as keys are" with scenarios {
  with_store(["seek é 1", "seek a 2", "seek 'a c' 3", "seek Z 4", "seek '' 5"], () => {
    run_all(["seek -- -x 6", "seek gone 7", "seek gone 0"])
    expect output_of("feeds") == "\"\" 5\n-x 6\nZ 4\na 2\n\"a c\" 3\né 1\n"
  })
}

test "a feed isn't a key" with scenarios {
  with_store(["seek q 5"], () => {
    expect run_command("db get q") == CommandResult { exit_code: 1 }
    expect output_of("scan") == "" and output_of("chain q") == ""

    run_all(["add q 1", "delete q", "add other 1"])
    expect output_of("feeds") == "q 5\n"
  })
}

test "positions last through flushes, merges and init" with scenarios {
  with_store(["seek q 5"] + two_tables_and_a_log, () => {
    for command in [merging_write, "delete n", "flush", "merge", "init"] {
      run_all([command])
      expect output_of("feeds") == "q 5\n"
    }
  })
}

test "an interrupted seek is made whole or not at all" with scenarios {
  with_store(["seek q 5"], () => check_all_or_nothing("db seek q 2", reads: ["db feeds"]))
}

test "seek waits for a writer, but position and feeds don't" with scenarios {
  with_store(["seek q 5"], :small_batches, () => {
    holder = start_command("db --log-limit 0 load")
    holder.type_text("add n 1\n")
    expect holder.wait_for_exit(1s) is none

    waiting = start_command("db seek q 2")
    expect waiting.wait_for_exit(1s) is none
    expect output_of("position q") == "5\n" and output_of("feeds") == "q 5\n"

    holder.close_input()
    expect waiting.wait_for_exit(1m) == 0
    expect output_of("position q") == "2\n" and output_of("get n") == "counter 1\n"
  })
}
