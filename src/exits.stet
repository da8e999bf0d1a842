// The exit codes, as README.md lists them, and the code and message for each failure.
import io
import system
import ./feeds { Gap, PastLastNumber }
import ./loading { BadLine }
import ./manifests { Damaged, NoStore, Uncertain }
import ./syntax { Mistake }

pub table Exit | code: u8 {
  success      | 0
  no_value     | 1
  bad_request  | 2
  failed       | 3
  uncertain    | 4
  gap          | 5
}

// Runs a command on the store in this folder. If it fails, this says why on standard error.
pub fn code_of(
  folder_name: Str,
  command: fn() -> Exit fails Mistake | BadLine | PastLastNumber | Gap | NoStore | Damaged | io.Error | Uncertain,
) -> u8 {
  exit = command() catch failure {
    return match failure {
      Mistake(mistake) => report(:bad_request, mistake.message)
      BadLine(bad) => report(:bad_request, "line {bad.number}: {bad.mistake.message}")
      PastLastNumber(past) => report(
        :bad_request,
        "line {past.line}: its number in the feed would pass {Int.max_value()}",
      )
      Gap(gap) => report(:gap, gap.message())
      NoStore(_) => report(:bad_request, "there's no store in {folder_name}")
      Damaged(damage) => report(:failed, "{damage.name} is damaged or missing")
      io.Error(error) => report(:failed, error.unquoted())
      Uncertain(doubt) =>
        report(:uncertain, "the change may or may not have been saved: {doubt.cause.unquoted()}")
    }
  }

  exit.code
}

fn report(exit: Exit, message: Str) -> u8 {
  io.report(exit.code, "foldstore: {system.unquoted_line(message)}")
}
