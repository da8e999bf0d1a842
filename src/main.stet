// foldstore DIR COMMAND ...
import cli
import io
import system
import ./manifests { Damaged, NoStore, Uncertain }

// Keeps counters, texts, tag sets and lists, and updates them without reading them.
data Options { folder: cli.File, command: Command }

Options is cli.Cli { folder as "DIR", command as "COMMAND" }

type Command =
  | init   // make an empty store
  | files  // list the store's files, oldest first

table Exit    | code: u8 {
  success     | 0
  bad_request | 2
  failed      | 3
  uncertain   | 4
}

fn run(folder: Path, command: Command) -> Exit {
  match command {
    :init => manifests.create(folder)
    :files => print_files(folder)
  }

  :success
}

fn print_files(folder: Path) {
  manifest = manifests.load(folder)
  Console.print("log {manifest.log.number}: {manifest.log.size.with_noun("byte", "bytes")}")
}

fn report(exit: Exit, message: Str) -> u8 {
  io.report(exit.code, "foldstore: {system.unquoted_line(message)}")
}

fn main() -> u8 {
  options = cli.read<Options>("foldstore") catch e { return cli.report(e) }
  exit = run(options.folder.path(), options.command) catch failure {
    return match failure {
      NoStore(_) => report(:bad_request, "there's no store in {options.folder.text()}")
      Damaged(damage) => report(:failed, "{damage.name} is damaged or missing")
      io.Error(error) => report(:failed, error.unquoted())
      Uncertain(doubt) =>
        report(:uncertain, "the change may or may not have been saved: {doubt.cause.unquoted()}")
    }
  }

  exit.code
}
