// Runs the real main on a simulated machine, for main.tests and the tests in this folder.
import server/scenarios { CommandResult, run_command, write_file }
import /src/main
import ./teams { shares }

// The machine starts with the table `shares` in the file shares.csv.
pub fn with_tool(scene: fn()) {
  scenarios.run(main.main, autostart: false, files: [("shares.csv", shares)], scene)
}

// The calendar starts on 2027-01-04.
pub fn run_calendar(table: Str, away: Str, weeks: Int) -> CommandResult {
  write_file("table.csv", table)
  write_file("away.csv", away)
  run_command("table.csv --from 2027-01-04 --weeks {weeks} --away away.csv")
}

pub fn refused(stderr: Str) -> CommandResult { CommandResult { exit_code: 1, stderr } }

pub fn note(day: Str, what: Str) -> Text { "rota: note: in the week of {day}, {what}\n" }
