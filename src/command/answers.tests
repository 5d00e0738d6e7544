// What the tests in this folder expect of the command.
import server/scenarios { CommandResult }

pub fn refusal(line: Int, message: Str) -> CommandResult {
  CommandResult { exit_code: 2, stderr: "sortline: line {line}: {message}\n" }
}
