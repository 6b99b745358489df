// rota [FILE] [--from DATE --weeks N [--away FILE]]
import cli
import io
import time { Date }
import ./away { Absence }
import ./away_file
import ./calendar { Calendar }
import ./cycle
import ./limits { CalendarWeeks, CycleWeeks, max_unnoted_cycle_weeks }
import ./period { Period }
import ./report
import ./rota
import ./sheet { Sheet }
import ./shortage
import ./unkept

// Turns agreed shares of shifts into the shortest cycle of weekly rosters.
//
// The shares are a CSV table, with a column for each shift:
//
//     name,  Friday night, Sunday
//     needs, 1,            1
//     hard,  yes,          no
//     Ann,   1/3,          1/2
//     Ben,   2/3,
//     Cat,   ,             1/2
//
// A share of 1/3 is one week in three, so a shift's shares add up to its need.
//
// A row of time away has a name, a first day, a last day and a stand-in:
//
//     Ann, 2027-01-11, 2027-01-24, Ben
//     Cat, 2027-02-01, , Ann
//
// The last two can be blank, or left off.
data Options {
  file: cli.FileOrDash?,  // the table, or else it's read from standard input
  from: Text?,            // print a calendar that starts on this day, such as 2027-01-04
  weeks: CalendarWeeks?,  // how many weeks the calendar has
  away: cli.File?,        // time away to cover, in rows such as: Ann, 2027-01-11, 2027-01-24
}

Options is cli.Cli {
  file as "FILE", from as "--from DATE", weeks as "--weeks N", away as "--away FILE"
}

// Returns the calendar's dates, or none if just the cycle is wanted.
fn Options.dates(self) -> Period? {
  match (@from, @weeks) {
    (none, none) if @away is not none => fail cli.invalid("rota", "--away needs --from and --weeks")
    (none, none) => none
    (some(_), none) => fail cli.invalid("rota", "--from needs --weeks")
    (none, some(_)) => fail cli.invalid("rota", "--weeks needs --from")
    (some(from), some(weeks)) => {
      first_day = Date.parse(from)
        else fail cli.invalid("rota", "--from {from} isn't a date such as 2027-01-04")
      Period.of(first_day, weeks)
        else fail cli.invalid("rota", "--from and --weeks take the calendar past 9999-12-31")
    }
  }
}

// The calendar that's wanted. With no --away, `away_file` and `away_text` are empty.
data Request { dates: Period, away_file: Text, away_text: Text }

// The input can't be made into a rota. There's a line for each reason.
data Refused { reasons: List<Text> }

// A few awkward fractions can need thousands of weeks, so this is said before the work starts.
fn warn_if_long(length: CycleWeeks) {
  if length > max_unnoted_cycle_weeks {
    advice = "simpler fractions would give a shorter one"
    io.print_error("rota: note: these shares need a cycle of {length.with_noun("week")}; {advice}")
  }
}

// These come before the printout, so that they aren't lost if its reader goes away.
fn note_unkept_names(dated: Calendar, absences: [Absence]) {
  for week, notes in unkept.by_week(dated, absences) {
    for pair, reason in notes {
      io.print_error("rota: note: {report.of_unkept(dated, week, pair, reason)}")
    }
  }
}

fn rota_for(text: Str, request: Request?) -> Text {
  table = sheet.parse(text) catch e { fail Refused { reasons: [e.message] } }
  agreed = table.agreed
  printout_for(table, request) catch e {
    reasons: List<Text> = match e {
      cycle.TooLong(refusal) => [report.of_too_long(agreed, refusal)]
      rota.Unbalanced(refusal) => report.of_faults(agreed, refusal.faults)
      Refused(refusal) => refusal.reasons
    }

    fail Refused { reasons }
  }
}

// Every refusal comes before the notes and the work.
fn printout_for(table: Sheet, request: Request?) -> Text {
  agreed = table.agreed
  length = rota.cycle_length(agreed)
  some(wanted) = request else {
    warn_if_long(length)
    return report.of_rota(rota.plan(agreed))
  }

  absences = away_file.parse(wanted.away_text, table) catch e {
    fail Refused { reasons: ["{wanted.away_file}: {e.message}"] }
  }

  weeks_away = away.by_week(absences, agreed.people.size, wanted.dates)
  shortages = shortage.all(agreed, weeks_away)
  if not shortages.is_empty() {
    fail Refused { reasons: shortages.map(week => report.of_shortage(agreed, wanted.dates, week)) }
  }

  warn_if_long(length)
  dated = calendar.of(rota.plan(agreed), wanted.dates, weeks_away)
  note_unkept_names(dated, absences)
  report.of_calendar(dated)
}

fn read_request(dates: Period, named: cli.File?) -> Request {
  file = named else return Request { dates, away_file: "", away_text: "" }
  Request { dates, away_file: "{file}", away_text: io.read_text(file.path()) }
}

fn main() -> u8 {
  options = cli.read<Options>("rota", reject_repeats: true) catch e { return cli.report(e) }
  dates = options.dates() catch e { return cli.report(e) }
  input = io.reader_or_stdin(options.file?.path()).read_all() catch e {
    return io.report(2, "rota: {e}")
  }

  table = input.utf8() else return io.report(2, "rota: the table has to be saved as CSV in UTF-8")
  var request: Request? = none
  if dates is some(span) {
    request = read_request(span, options.away) catch e { return io.report(2, "rota: {e}") }
  }

  output = rota_for(table, request) catch refused {
    for reason in refused.reasons { io.print_error("rota: {reason}") }
    return 1
  }

  io.with_stdout(add => add(output)) catch e {
    return io.report(3, "rota: the output is incomplete: {e}")
  }

  0
}
