// What the tests in this folder expect of the command.
import server/scenarios { CommandResult }

pub fn refusal(line: Int, message: Str) -> CommandResult {
  CommandResult { exit_code: 2, stderr: "sortline: line {line}: {message}\n" }
}

// The lines of a report, with one space between columns.
pub fn plain_lines(report: Str) -> List<Text> {
  report.lines().map(line => line.words().list().join(" "))
}

// The rows of the table whose title begins so, without its heading.
pub fn rows(run: CommandResult, title: Str) -> List<Text> {
  section = run.stdout.split_text("\n\n").first_where(section => section.starts_with(title))
    else panic("the report has that table")
  copy plain_lines(section)[2..]
}

const reports = embed "reports/"

// A test names the few rows that it's about, and then expects this, which has every other byte.
pub fn saved_report(name: Str, exit_code: Int = 0) -> CommandResult {
  (_, bytes) = reports.first_where(((file, _)) => file == "{name}.txt")
    else panic("that report is saved in reports/")
  CommandResult { exit_code, stdout: bytes.utf8() else panic("a report is UTF-8") }
}
