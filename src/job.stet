// Checks the input, and makes every refusal, before any note is printed or any week is worked out.
import ./agreement { Agreement }
import ./away { Absence, TimeAway }
import ./away_file
import ./cycle
import ./limits { CycleWeeks }
import ./period { Period }
import ./report
import ./rota { Rota }
import ./sheet { Sheet }
import ./shortage

// The calendar that's asked for.
pub data Request { dates: Period, away: AwayFile? }

pub data AwayFile { name: Text, text: Text }

// The input can't be made into a rota. There's a line for each reason.
pub data Refused { reasons: List<Text> }

// The dates of a calendar, and its time away, both as the file's rows and by week.
pub data Schedule { dates: Period, absences: List<Absence>, away: List<TimeAway> }

// Work that can no longer be refused. With no schedule, just the cycle is wanted.
pub type Job {
  pub readonly agreed: Agreement,
  pub readonly cycle_weeks: CycleWeeks,
  pub readonly schedule: Schedule?,
}
  claim if @schedule is some(schedule) { schedule.can_be_filled(@agreed) }

spec fn Schedule.can_be_filled(self, agreed: Agreement) -> Bool {
  @away.size == @dates.weeks and shortage.can_all_be_filled(agreed, @away)
}

pub fn check(table_text: Str, request: Request?) -> Job {
  table = sheet.parse(table_text) catch e { fail Refused { reasons: [e.message] } }
  cycle_weeks = check_shares(table.agreed)
  some(wanted) = request else return Job { agreed: table.agreed, cycle_weeks, schedule: none }
  schedule = check_time_away(table, wanted)
  Job { agreed: table.agreed, cycle_weeks, schedule }
}

fn check_shares(agreed: Agreement) -> CycleWeeks {
  rota.cycle_length(agreed) catch e {
    reasons: List<Text> = match e {
      rota.Unbalanced(refusal) => report.of_faults(agreed, refusal.faults)
      cycle.TooLong(refusal) => [report.of_too_long(agreed, refusal)]
    }

    fail Refused { reasons }
  }
}

fn check_time_away(table: Sheet, request: Request) -> Schedule {
  claim if succeeds { result.can_be_filled(table.agreed) }

  absences = read_absences(table, request.away)
  weeks = away.by_week(absences, table.agreed.people.size, request.dates)
  shortages = shortage.all(table.agreed, weeks)
  if not shortages.is_empty() {
    reasons = shortages.map(week => report.of_shortage(table.agreed, request.dates, week))
    fail Refused { reasons }
  }

  Schedule { dates: request.dates, absences, away: weeks }
}

fn read_absences(table: Sheet, given: AwayFile?) -> List<Absence> {
  file = given else return []
  away_file.parse(file.text, table) catch e {
    fail Refused { reasons: ["{file.name}: {e.message}"] }
  }
}

// Works out the cycle, which is most of the work.
pub fn Job.plan(self) -> Rota {
  claim result.agreed == @agreed

  rota.plan(@agreed) catch _ { panic("`check` has made every refusal that `rota.plan` can") }
}
