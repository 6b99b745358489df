// rota [FILE] [--from DATE --weeks N]
import cli
import io
import time { Date }
import ./agreement { Agreement }
import ./balance
import ./calendar
import ./cycle
import ./period { Period }
import ./report
import ./rota
import ./sheet

const long_cycle_weeks = 520  // about ten years

// Turns agreed shares of shifts into the shortest cycle of weekly rosters.
//
// The shares are a CSV table, with a column for each shift:
//
//     name,  Friday night, Sunday
//     needs, 1,            1
//     hard,  yes,          no
//     Ann,   1/3,          1/2
//     Ben,   2/3,
//     Cat,   ,             1/2
//
// A share of 1/3 is one week in three, so a shift's shares add up to its need.
data Options {
  file: cli.FileOrDash?,  // the table, or else it's read from standard input
  from: Text?,            // print a calendar that starts on this day, such as 2027-01-04
  weeks: period.Length?,  // how many weeks the calendar has
}

Options is cli.Cli { file as "FILE", from as "--from DATE", weeks as "--weeks N" }

// Returns the calendar's dates, or none if just the cycle is wanted.
fn Options.dates(self) -> Period? {
  match (@from, @weeks) {
    (none, none) => none
    (some(_), none) => fail cli.invalid("rota", "--from needs --weeks")
    (none, some(_)) => fail cli.invalid("rota", "--weeks needs --from")
    (some(from), some(weeks)) => {
      first_day = Date.parse(from)
        else fail cli.invalid("rota", "--from {from} isn't a date such as 2027-01-04")
      Period.of(first_day, weeks)
        else fail cli.invalid("rota", "--from and --weeks take the calendar past 9999-12-31")
    }
  }
}

// The table can't be made into a rota. There's a line for each reason.
data Refused { reasons: List<Text> }

// A few awkward fractions can need thousands of weeks, so this is said before the work starts.
fn warn_if_long(agreed: Agreement) {
  length = cycle.shortest(agreed) catch cycle.TooLong(_) { return }  // That's refused instead.
  if length > long_cycle_weeks and balance.faults(agreed).is_empty() {
    advice = "simpler fractions would give a shorter one"
    io.print_error("rota: note: these shares need a cycle of {length.with_noun("week")}; {advice}")
  }
}

fn rota_for(table: Str, dates: Period?) -> Text {
  agreed = sheet.parse(table) catch e { fail Refused { reasons: [e.message] } }
  warn_if_long(agreed)
  planned = rota.plan(agreed) catch e {
    reasons: List<Text> = match e {
      cycle.TooLong(refusal) => [report.of_too_long(agreed, refusal)]
      rota.Unbalanced(refusal) => report.of_faults(agreed, refusal.faults)
    }

    fail Refused { reasons }
  }

  if dates is some(span) {
    report.of_calendar(calendar.of(planned, span))
  } else {
    report.of_rota(planned)
  }
}

fn main() -> u8 {
  options = cli.read<Options>("rota") catch e { return cli.report(e) }
  dates = options.dates() catch e { return cli.report(e) }
  input = io.reader_or_stdin(options.file?.path()).read_all() catch e {
    return io.report(2, "rota: {e}")
  }

  table = input.utf8() else return io.report(2, "rota: the table has to be saved as CSV in UTF-8")
  output = rota_for(table, dates) catch refused {
    for reason in refused.reasons { io.print_error("rota: {reason}") }
    return 1
  }

  io.with_stdout(add => add(output)) catch e {
    return io.report(3, "rota: the output is incomplete: {e}")
  }

  0
}
