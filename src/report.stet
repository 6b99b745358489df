// Puts a rota, or the reasons that there isn't one, into words.
import ./agreement { Agreement, Shift }
import ./away { Arrangement }
import ./balance
import ./calendar { Calendar }
import ./cycle
import ./drift { Scope }
import ./layout
import ./limits { CycleWeeks, Weeks, max_cycle_weeks }
import ./period { Period }
import ./roster { Roster }
import ./rota { Rota }
import ./shortage { Shortage }
import ./standing
import ./total
import ./unkept

const drift_heading = """
    How far ahead of or behind their share each person ever gets, in shifts,
    counting from week 1 to the end of any week:
    """

pub fn of_rota(planned: Rota) -> Text {
  rows = week_rows(planned.agreed, planned.weeks, "Week", at => "{at + 1}")
  weeks = layout.columns(rows, [:right])
  "{heading(planned)}\n\n{weeks}\n{drift_heading}\n\n{drift_table(planned, planned.weeks)}"
}

pub fn of_calendar(dated: Calendar) -> Text {
  planned = dated.planned
  rows = week_rows(planned.agreed, dated.weeks, "Week of", at => "{dated.dates.start_of(at)}")
  weeks = layout.columns(rows, [:left])
  figures = drift_table(planned, dated.weeks, shows_extra: true)
  "{heading(planned)}\n\n{weeks}\n{changes(dated)}\n{drift_heading}\n\n{figures}"
}

fn heading(planned: Rota) -> Text {
  var line = "The shortest cycle is {planned.weeks.size.with_noun("week")}."
  if planned.agreed.shifts.any(shift => shift.is_hard) { line += " Hard shifts are marked *." }
  line
}

fn title(shift: Shift) -> Text {
  name = layout.isolated(shift.name)
  if shift.is_hard { "{name}*" } else { name }
}

fn week_rows(
  agreed: Agreement,
  weeks: [Roster],
  corner: Str,
  label: fn(Int) -> Text,
) -> List<List<Text>> {
  var header: List<Text> = [corner]
  header += agreed.shifts.map(title)
  var rows: List<List<Text>> = [header]
  for at, week in weeks {
    var row: List<Text> = [label(at)]
    for shift in 0..agreed.shifts.size { row.push(staff(agreed, week, shift)) }
    rows.push(row)
  }

  rows
}

fn changes(dated: Calendar) -> Text {
  agreed = dated.planned.agreed
  var rows: List<List<Text>> = [["Week of", "Shift", "Off", "On"]]
  for at, week in dated.weeks {
    usual = dated.planned.week(at)
    for column, shift in agreed.shifts {
      off = names_where(agreed, person => is_only_in(usual, week, person, column))
      on = names_where(agreed, person => is_only_in(week, usual, person, column))
      if off != on {
        rows.push(["{dated.dates.start_of(at)}", title(shift), off, on])
      }
    }
  }

  if rows.size == 1 { return "No changes from the cycle.\n" }
  "Changes from the cycle:\n\n{layout.columns(rows, [:left])}"
}

fn is_only_in(week: Roster, other: Roster, person: Int, shift: Int) -> Bool {
  week.duties[person].is_on(shift) and not other.duties[person].is_on(shift)
}

fn staff(agreed: Agreement, week: Roster, shift: Int) -> Text {
  names_where(agreed, person => week.duties[person].is_on(shift))
}

// The names are joined by a plus, since a name may have a comma in it.
fn names_where(agreed: Agreement, is_listed: fn(Int) -> Bool) -> Text {
  var names = List<Text>()
  for at, person in agreed.people {
    if is_listed(at) { names.push(layout.isolated(person.name)) }
  }

  if names.is_empty() { "-" } else { names.join(" + ") }
}

fn drift_table(planned: Rota, weeks: [Roster], shows_extra: Bool = false) -> Text {
  proved require every week in weeks { week.is_complete(planned.agreed) }

  var rows: List<List<Text>> = [["Person", "Shift", "Share", "Turns", "Ahead", "Behind"]]
  if shows_extra { rows[0].push("Extra") }
  length = planned.weeks.size
  for row in standing.all(planned, weeks) {
    var cells: List<Text> = [
      layout.isolated(planned.agreed.people[row.person].name),
      scope_title(row.scope, planned.agreed.shifts),
      fraction(row.share.turns, length),
      "{row.turns}",
      fraction(row.ahead, length),
      fraction(row.behind, length),
    ]

    if shows_extra { cells.push(signed(row.extra(planned, weeks.size))) }
    rows.push(cells)
  }

  layout.columns(rows, [:left, :left, :right, :right, :right, :right, :right])
}

fn signed(number: Int) -> Text {
  if number > 0 { "+{number}" } else { "{number}" }
}

fn scope_title(scope: Scope, shifts: [Shift]) -> Text {
  match scope {
    :shift(at) => title(shifts[at])
    :hard_shifts => "(hard shifts)"
    :all_shifts => "(all shifts)"
  }
}

// Returns a line for each shift and each person at fault.
pub fn of_faults(agreed: Agreement, faults: balance.Faults) -> List<Text> {
  spec shifts = faults.shifts
  claim result.size == shifts.size + faults.people.size
  claim every at, shift in shifts { result[at].starts_with("{agreed.shifts[shift].name} needs ") }
  claim every at, person in faults.people {
    result[shifts.size + at].starts_with("{agreed.people[person].name}'s shares ")
  }

  var lines = List<Text>()
  for at in faults.shifts {
    shift = agreed.shifts[at]
    sum = balance.total_of_shift(agreed, at)
    need = shift.need.with_noun("person", "people")
    lines.push("{shift.name} needs {need}, so its shares must add up to {shift.need}, not {sum}")
  }

  for at in faults.people {
    person = agreed.people[at]
    sum = total.of(person.shares)
    lines.push("{person.name}'s shares add up to {sum}, which is more than one shift a week")
  }

  lines
}

pub fn of_too_long(agreed: Agreement, refusal: cycle.TooLong) -> Text {
  whose = "{agreed.people[refusal.person].name}'s share of {agreed.shifts[refusal.shift].name}"
  "{whose} takes the cycle past {max_cycle_weeks.with_commas()} weeks: use simpler fractions"
}

pub fn of_long_cycle(weeks: CycleWeeks) -> Text {
  advice = "simpler fractions would give a shorter one"
  "these shares need a cycle of {weeks.with_noun("week")}; {advice}"
}

pub fn of_shortage(agreed: Agreement, dates: Period, shortage: Shortage) -> Text {
  names = shortage.shifts.map(at => agreed.shifts[at].name).join(", ")
  "the week of {dates.start_of(shortage.week)} has too few people for {names}"
}

pub fn of_unkept(dated: Calendar, week: Size, pair: Arrangement, reason: unkept.Reason) -> Text {
  people = dated.planned.agreed.people
  person = people[pair.person].name
  stand_in = people[pair.stand_in].name
  why: Text = match reason {
    :no_shift => "the cycle gives {person} no shift then"
    :earlier_row(named, false) => "an earlier row names {people[named].name}"
    :earlier_row(named, true) =>
      "an earlier row names {people[named].name}, though {stand_in} is on that shift anyway"
    :ruled_out(:away_too) => "{stand_in} is away too"
    :ruled_out(:no_share) => "{stand_in} has no share of that shift"
    :ruled_out(:already_on) => "the cycle already has {stand_in} on that shift"
    :taking_other(other) => "{stand_in} is taking {people[other].name}'s place"
    :needed_elsewhere => "{stand_in} is needed on another shift"
  }

  "in the week of {dated.dates.start_of(week)}, {stand_in} isn't standing in for {person}: {why}"
}

// Writes a fraction in its lowest terms.
fn fraction(top: Int, bottom: Weeks) -> Text {
  common = top.gcd(bottom)
  if common == bottom { "{top / common}" } else { "{top / common}/{bottom / common}" }
}

expect fraction(4, 6) == "2/3" and fraction(12, 6) == "2" and fraction(0, 6) == "0"
