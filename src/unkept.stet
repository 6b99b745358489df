// The named stand-ins who don't get the place that they were named for, and why.
//
// This goes by the finished calendar, so it doesn't matter which step left a name out.
import ./away { Absence, Arrangement }
import ./calendar { Calendar }
import ./named

part proofs/unkept

// A Size here is a position in the table.
pub type Reason =
  | no_shift
  | earlier_row(stand_in: Size, is_on_anyway: Bool)
  | ruled_out(named.Obstacle)
  | taking_other(person: Size)
  | needed_elsewhere

// Returns, for each week, the names that get a note, in the file's order.
pub fn by_week(dated: Calendar, absences: [Absence]) -> List<Map<Arrangement, Reason>> {
  claim result.size == dated.weeks.size

  // With no note, a stand-in has the shift, wouldn't have had it by the cycle, and isn't being
  // relied on by anyone else.
  claim every week, noted in result {
    every absence in absences {
      if relied_on(dated, absence, week, noted) is some(stand_in) {
        has_place(dated, week, absence.person, stand_in) and every other in absences {
          other.person == absence.person or relied_on(dated, other, week, noted) != stand_in
        }
      }
    }
  }

  var notes = List.filled(dated.weeks.size, Map<Arrangement, Reason>())
  for row, absence in absences {
    invariant every week, noted in notes {
      every done in absences[..row] { is_kept_or_noted(dated, done, week, noted) }
    }

    stand_in = absence.stand_in else continue
    pair = Arrangement { person: absence.person, stand_in }
    (first, end) = absence.weeks_in(dated.dates)
    var has_shift = false
    for week in first..end {
      invariant every at, noted in notes {
        every done in absences[..row] { is_kept_or_noted(dated, done, at, noted) }
      }

      invariant every at, noted in notes {
        if at < week { is_kept_or_noted(dated, absence, at, noted) }
      }

      :on(shift) = dated.planned.week(week).duties[pair.person] else continue
      has_shift = true
      if why_not_kept(dated, week, pair, shift) is some(reason) { notes[week][pair] = reason }
    }

    if first < end and not has_shift { notes[first][pair] = :no_shift }
  }

  notes
}

// `shift` is the one that the cycle gives the person who's away.
fn why_not_kept(dated: Calendar, week: Size, pair: Arrangement, shift: Size) -> Reason? {
  counted = dated.away[week].arranged.first_where(other => other.person == pair.person)
    else panic("a row with a name is arranged, unless an earlier one is")
  if counted.stand_in != pair.stand_in {
    return :earlier_row(counted.stand_in, dated.weeks[week].duties[pair.stand_in].is_on(shift))
  }

  usual = dated.planned.week(week)
  obstacle = named.obstacle(dated.planned.agreed, usual, dated.away[week], pair.stand_in, shift)
  if obstacle is some(found) { return :ruled_out(found) }

  replaced = replaced_by(dated, week, pair.stand_in) else return :needed_elsewhere
  if replaced == pair.person { none } else { :taking_other(replaced) }
}

// Of those who named the stand-in, returns the first whose shift the stand-in has taken.
fn replaced_by(dated: Calendar, week: Size, stand_in: Size) -> Size? {
  usual = dated.planned.week(week)
  duty = dated.weeks[week].duties[stand_in]
  if duty == :off or duty == usual.duties[stand_in] { return none }
  pairs = dated.away[week].arranged
  pairs.first_where(pair => pair.stand_in == stand_in and usual.duties[pair.person] == duty)?.person
}
