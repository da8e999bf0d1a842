// The exit codes, as README.md lists them.
import io
import system

pub table Exit | code: u8 {
  success      | 0
  no_value     | 1
  bad_request  | 2
  failed       | 3
  uncertain    | 4
  gap          | 5
}

// Prints the message on standard error, and returns the exit code.
pub fn report(exit: Exit, message: Str) -> u8 {
  io.report(exit.code, "foldstore: {system.unquoted_line(message)}")
}
