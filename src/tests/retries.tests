// A feed's lines count once, though its writers are killed, retried or run together.
import sim
import tasks
import server/scenarios { check_all_or_nothing, check_concurrent, power_loss, run_command }
import ../main {
  Program, load_feed, merging_write, output_of, receipt, two_tables_and_a_log, with_store,
}

// Lines of a feed that each add their number to a text, which so shows all that has counted.
fn numbered_lines(first: Int, last: Int) -> Text {
  var lines = ""
  for number in first..=last { lines.add("append t {number}\n") }
  lines
}

// Runs a scene on a store that has taken the first of those lines.
fn with_started_feed(program: Program = :real, scene: fn()) {
  with_store([], program, () => {
    expect load_feed(1, numbered_lines(1, 1)) == receipt(0, 1, 1)
    scene()
  })
}

test "an interrupted write moves its feed's position only if it counts" with scenarios {
  with_store(two_tables_and_a_log, () => {
    write = each("add n 1000", merging_write)
    check_all_or_nothing("db {write} --feed q --from 1", reads: ["db get n", "db feeds"])
  })
}

test "an interrupted load moves its feed's position only if it counts" with scenarios {
  with_started_feed(:small_batches, () => {
    load = "db --log-limit {each(0, 1000)} load --feed q --from 1"
    check_all_or_nothing(load, input: numbered_lines(1, 3), reads: ["db get t", "db feeds"])
  })
}

test "a feed's load takes turns with its retries, seeks and other commands" with scenarios {
  other = each(
    "db load --feed q --from 2",
    "db load --feed other --from 1",
    "db append t 2 --feed q --from 2",
    "db append t 4 --feed q --from 4",
    "db append t x",
    "db seek q 0",
    "db position q",
    "db init",
  )

  load = ("db load --feed q --from 1", numbered_lines(1, 3))
  (first, second) =
    each((load, (other, numbered_lines(2, 4))), ((other, numbered_lines(2, 4)), load))
  with_started_feed(() => {
    reads: List<Text> = ["db get t", "db feeds"]
    check_concurrent(first.0, second.0, reads, first_input: first.1, second_input: second.1)
  })
}

// The killed command may have renamed its manifest into place, and not yet synced that.
test "a retry outlasts a power cut, even if it skips every line" with scenarios {
  command = "db {each("load", "append t 2", "--log-limit 0 load")} --feed q --from 2"
  last_operation = 80
  with_started_feed(:small_batches, () => {
    operation = each(1..=last_operation)
    (_, killed) = sim.pause_at_file_operation(
      operation,
      1m,
      () => run_command(command, input: numbered_lines(2, 2)),
      caller => sim.kill(caller),
    )

    if killed is none { return }
    expect operation < last_operation  // So none was left out.

    expected = if output_of("position q") == "2\n" { receipt(1, 0, 2) } else { receipt(0, 1, 2) }
    expect run_command(command, input: numbered_lines(2, 2)) == expected
    power_loss()
    expect output_of("position q") == "2\n" and output_of("get t") == "text 12\n"
  })
}

test "whatever fails, just the lines up to the position have counted, once each" with scenarios {
  with_started_feed(:small_batches, () => {
    // Each sender's first line, last line and log limit. They all run at the same time.
    senders = [(1, 3, 1000), (2, 5, 0), (4, 6, 1000), (2, 2, 0)]
    codes = simulate(() => tasks.map(senders, ((first, last, limit)) => {
      load_feed(first, numbered_lines(first, last), limit).exit_code
    }))

    power_loss()
    position = output_of("position q").trim().to_int() else panic("it's a number")
    expect position >= 1 and output_of("get t") == "text {"123456"[..position]}\n"
    for at, (_, last, _) in senders {
      if codes[at] == 0 { expect position >= last }
    }

    expect load_feed(1, numbered_lines(1, 6)) == receipt(position, 6 - position, 6)
    expect output_of("get t") == "text 123456\n"
  })
}
