// What happens when std/cli stops at a command line, for a request for help or for a mistake.
//
// A help flag after a command's name may have been meant as a key or a text, so it mustn't pass for
// success. But std/cli reports it just as it does `DIR help COMMAND`, and a mistake can stop
// std/cli before it reaches the flag. That's why this reads the arguments a second time.
import cli
import ./exits { Exit }

// Prints the help or the mistake, and returns the exit code.
pub fn report_usage(stop: cli.Error) -> u8 {
  if not is_flag_after_command(stop, Env.args().map(argument => "{argument}")) {
    return cli.report(stop)
  }

  // A script mustn't take this help for the command's output either.
  for line in stop.help { Log.line(line) }
  Exit.bad_request.code
}

fn is_flag_after_command(stop: cli.Error, arguments: [Text]) -> Bool {
  if stop.command.is_empty() { return false }

  words = operands_and_help_flags(arguments)
  words is not [_, "help", ..] and (stop.reason is :help or words.any(word => is_help_flag(word)))
}

fn is_help_flag(argument: Str) -> Bool { argument is "-h" | "--help" }

// What an argument is taken for. An option's value can't be a flag, an option or `--`, but a feed's
// name can be any text.
type Role = operand | option_value | feed_name

// The role of the argument that follows this option. This has to agree with `Options`, in
// src/command_line.stet, where every option takes one value and only `--feed` takes any text.
fn role_after(option: Str) -> Role {
  if option == "--feed" { :feed_name } else if option.has('=') { :operand } else { :option_value }
}

// Returns those that come before any `--`, in order.
fn operands_and_help_flags(arguments: [Text]) -> List<Text> {
  var words = List<Text>(), next_role = Role.operand
  for argument in arguments {
    role = replace(edit next_role, :operand)
    if role is :feed_name { continue }
    if argument == "--" { break }

    if is_help_flag(argument) {
      words.push(argument)
    } else if argument.starts_with("--") {
      next_role = role_after(argument)
    } else if role is :operand {
      words.push(argument)
    }
  }

  words
}
