// Help, and words that could be taken for a request for it.
import server/scenarios { CommandResult, run_command }
import ../main { files_in, output_of, receipt, refusal, run_all, with_machine, with_store }

test "the help lists deduct" with scenarios {
  with_machine(() => {
    expect run_command("--help").stdout.contains("deduct KEY AMOUNT")
  })
}

test "-h isn't taken for a write that was made, or for a value" with scenarios {
  with_store([], () => {
    result = run_command(each("db append note -h", "db get -h", "db get --help"))
    expect result.exit_code == 2 and result.stdout == "" and result.stderr.starts_with("usage")

    run_all(["append note -- -h"])
    expect output_of("scan") == "note text -h\n"
  })
}

// Pieces of words that could be taken for options.
table Piece | text: Str {
  dash      | "-"
  dashes    | "--"
  h         | "h"
  help      | "help"
  version   | "version"
  equals    | "="
  digit     | "1"
}

type Pieces = List<Piece> where it.size <= 3

test "a write that exits with 0 has been made, whatever its text looks like" (pieces: Pieces)
    with scenarios {
  word = each("-", "--") + pieces.map(piece => copy piece.text).join("")
  (command, line) = each(
    ("append k {word}", "k text {word}\n"),
    ("put k text {word}", "k text {word}\n"),
    ("add {word} 1", "{word} counter 1\n"),
  )

  with_store([], () => {
    result = run_command("db {command}")
    expect result.stdout == ""
    expect [(0, line), (2, "")].has((result.exit_code, output_of("scan")))
  })
}

const every_command: List<Text> = [
  "init", "add n 1", "deduct n 1", "append help append", "tag s help tag", "untag s a",
  "push l 2 a", "put n counter 5", "delete n", "load", "get n", "scan", "chain n", "flush", "merge",
  "files", "position q", "feeds", "seek q 1",
]

// If this fails, teach `role_after` in src/help.stet the new option, and then list it here.
test "the only options are those that src/help.stet knows how to pass over" with scenarios {
  with_machine(() => {
    lines = output_of("help {each(every_command).cut(' ').0}").lines().map(line => copy line.trim())
    options = lines.filter(line => line.starts_with("-")).map(line => copy line.cut_text("  ").0)
    expect options == ["--log-limit BYTES", "--feed NAME", "--from N", "-h, --help"]
  })
}

test "a help flag anywhere after a command's name refuses it, with its help" with scenarios {
  parts = each(every_command).split(' ').map(part => copy part)
  flag = each("-h", "--help")
  with_store(["add n 1"], () => {
    files = files_in("db")
    refused = CommandResult { exit_code: 2, stderr: output_of("help {parts[0]}") }
    expect refused.stderr.starts_with("usage: foldstore DIR {parts[0]} ")

    for at in 1..=parts.size {
      line = (parts[..at] + [flag] + parts[at..]).join(" ")
      expect run_command("db {line}", input: "add n 1\n") == refused
    }

    expect files_in("db") == files
  })
}

test "a help flag refuses a write, whatever else is on the line" with scenarios {
  line = each(
    "help add n 1 -h",
    "--log-limit 0 db add n 1 -h",
    "db --log-limit=0 add n 1 -h",
    "db --feed help --from 1 add n 1 -h",
    "db --feed -- --from 1 add n 1 -h",
    "db add n 1 --from 1 --feed --feed -h",
    "db add n 1 --feed q --from -h",
    "db add n 1 --log-limit --help",
    "db add n 1 -x -h",
    "db add n 1 2 -h",
    "db add -h -- n 1",
    "db add n 1 -hh",
  )

  with_store([], () => {
    expect run_command(line) == CommandResult { exit_code: 2, stderr: output_of("help add") }
    expect output_of("scan") == ""
  })
}

test "a help flag is ordinary text after --, or as a feed's name" with scenarios {
  flag = each("-h", "--help")
  with_store([], () => {
    expect run_command("db tag --feed {flag} --from 1 -- {flag} {flag}") == receipt(0, 1, 1)
    expect output_of("get -- {flag}") == "tags {flag}\n" and output_of("feeds") == "{flag} 1\n"

    // So another mistake is reported as itself.
    mistaken = run_command(each("db add -- {flag}", "db add n --feed {flag} --from 1"))
    expect mistaken == refusal(2, "too few arguments for KEY AMOUNT: expected 2 (see --help)")
  })
}

test "help that's asked for in place of a command is printed, with exit code 0" with scenarios {
  (line, usage) = each(
    ("--help", "[options] DIR COMMAND"),
    ("db --help", "[options] DIR COMMAND"),
    ("db -h append", "[options] DIR COMMAND"),
    ("db -h add n 1", "[options] DIR COMMAND"),
    ("db help", "[options] DIR COMMAND"),
    ("db help append", "DIR append [options] KEY TEXT"),
    ("db help append -h", "DIR append [options] KEY TEXT"),
    ("--log-limit 0 db --feed -h --from=1 help append", "DIR append [options] KEY TEXT"),
  )

  with_machine(() => {
    result = run_command(line)
    expect result.exit_code == 0 and result.stderr == ""
    expect result.stdout.starts_with("usage: foldstore {usage}\n")
  })
}
