// These tests run the real main on a simulated machine.
import server/scenarios { CommandResult, check_all_or_nothing, run_command, write_file }

fn with_machine(scene: fn()) { scenarios.run(main, autostart: false, scene) }

// Runs a command on the store in db, expects it to succeed, and returns what it printed.
fn output_of(command: Str) -> Text {
  result = run_command("db {command}")
  expect result.exit_code == 0 and result.stderr == ""
  result.stdout
}

fn refusal(exit_code: Int, message: Str) -> CommandResult {
  CommandResult { exit_code, stderr: "foldstore: {message}\n" }
}

test "init makes an empty store" with scenarios {
  with_machine(() => {
    expect run_command("db files") == refusal(2, "there's no store in db")
    expect output_of("init") == ""
    expect output_of("files") == "log 1: 0 bytes\n"
  })
}

test "init refuses a folder that has other files" with scenarios {
  with_machine(() => {
    write_file("db/notes", "mine")
    expect run_command("db init") == refusal(3, "db: the folder isn't empty")
  })
}

test "init is all or nothing" with scenarios {
  with_machine(() => check_all_or_nothing("db init", reads: ["db files"]))
}
