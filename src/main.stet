// rota [FILE] [--from DATE --weeks N [--away FILE]]
import cli
import io
import time { Date }
import ./calendar
import ./job { AwayFile, Request }
import ./limits { CalendarWeeks, max_unnoted_cycle_weeks }
import ./period { Period }
import ./report
import ./unkept

// Turns agreed shares of shifts into the shortest cycle of weekly rosters.
//
// The shares are a CSV table, with a column for each shift:
//
//     name,  Friday night, Sunday
//     needs, 1,            1
//     hard,  yes,          no
//     Ann,   1/3,          1/2
//     Ben,   2/3,
//     Cat,   ,             1/2
//
// A share of 1/3 is one week in three, so a shift's shares add up to its need.
//
// A row of time away has a name, a first day, a last day and a stand-in:
//
//     Ann, 2027-01-11, 2027-01-24, Ben
//     Cat, 2027-02-01, , Ann
//
// The last two can be blank, or left off.
data Options {
  file: cli.FileOrDash?,  // the table, or else it's read from standard input
  from: Text?,            // print a calendar that starts on this day, such as 2027-01-04
  weeks: CalendarWeeks?,  // how many weeks the calendar has
  away: cli.File?,        // time away to cover, in rows such as: Ann, 2027-01-11, 2027-01-24
}

Options is cli.Cli {
  file as "FILE", from as "--from DATE", weeks as "--weeks N", away as "--away FILE"
}

// Returns the calendar's dates, or none if just the cycle is wanted.
fn Options.dates(self) -> Period? {
  match (@from, @weeks) {
    (none, none) if @away is not none => fail cli.invalid("rota", "--away needs --from and --weeks")
    (none, none) => none
    (some(_), none) => fail cli.invalid("rota", "--from needs --weeks")
    (none, some(_)) => fail cli.invalid("rota", "--weeks needs --from")
    (some(from), some(weeks)) => {
      first_day = Date.parse(from)
        else fail cli.invalid("rota", "--from {from} isn't a date such as 2027-01-04")
      Period.of(first_day, weeks)
        else fail cli.invalid("rota", "--from and --weeks take the calendar past 9999-12-31")
    }
  }
}

fn main() -> u8 {
  options = cli.read<Options>("rota", reject_repeats: true) catch e { return cli.report(e) }
  dates = options.dates() catch e { return cli.report(e) }
  input = io.reader_or_stdin(options.file?.path()).read_all() catch e {
    return io.report(2, "rota: {e}")
  }

  table = input.utf8() else return io.report(2, "rota: the table has to be saved as CSV in UTF-8")
  request = read_request(dates, options.away) catch e { return io.report(2, "rota: {e}") }
  checked = job.check(table, request) catch refused {
    for reason in refused.reasons { io.print_error("rota: {reason}") }
    return 1
  }

  // A few awkward fractions can need thousands of weeks, so this is said before the work starts.
  if checked.cycle_weeks > max_unnoted_cycle_weeks {
    print_note(report.of_long_cycle(checked.cycle_weeks))
  }

  planned = checked.plan()
  schedule = checked.schedule else return print_rota(report.of_rota(planned))
  dated = calendar.of(planned, schedule.dates, schedule.away)

  // These come before the printout, so that they aren't lost if its reader goes away.
  for week, notes in unkept.by_week(dated, schedule.absences) {
    for pair, reason in notes { print_note(report.of_unkept(dated, week, pair, reason)) }
  }

  print_rota(report.of_calendar(dated))
}

// Returns none if just the cycle is wanted.
fn read_request(wanted: Period?, away_file: cli.File?) -> Request? {
  dates = try wanted
  file = away_file else return Request { dates, away: none }
  Request { dates, away: AwayFile { name: "{file}", text: io.read_text(file.path()) } }
}

fn print_note(note: Str) { io.print_error("rota: note: {note}") }

// Returns the exit code.
fn print_rota(printout: Str) -> u8 {
  io.with_stdout(add => add(printout)) catch e {
    return io.report(3, "rota: the output is incomplete: {e}")
  }

  0
}
