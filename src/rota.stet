// Turns an agreement into a rota, or says why there can't be one.
//
// The claims here spell out the 100,000 weeks that README.md promises. If they used the code's
// `max_cycle_weeks`, a slip in that constant would leave them all true.
import ./agreement { Agreement }
import ./balance
import ./counting
import ./cycle
import ./decompose
import ./limits { CycleWeeks }
import ./roster { Roster }
import ./spread

pub type Rota { pub readonly agreed: Agreement, pub readonly weeks: List<Roster> }
  claim roster.honors(@agreed, @weeks)
  claim @weeks.size <= 100_000

// The cycle's roster for a week, counting from 0, as the cycle is repeated.
pub fn Rota.week(self, week: Size) -> read Roster { @weeks[week % @weeks.size] }

pub data Unbalanced { faults: balance.Faults }

// Makes every refusal that `plan` can, without the work of finding the weeks.
pub fn cycle_length(agreed: Agreement) -> CycleWeeks {
  faults = balance.faults(agreed)
  if not faults.is_empty() { fail Unbalanced { faults } }

  cycle.shortest(agreed)
}

pub fn plan(agreed: Agreement) -> Rota {
  claim if succeeds { result.agreed == agreed }

  // Shares that add up are never refused, unless their cycle is too long.
  claim if cycle.shortest(agreed) returns shortest and balance.adds_up(agreed, shortest) {
    succeeds
  }

  // Whatever `cycle_length` accepts gets a rota.
  claim if cycle_length(agreed) returns _ { succeeds }

  // No work is even started on a cycle that's too long.
  claim before decompose.into_rosters(_, weeks) { weeks <= 100_000 }

  // Nobody could draw up a shorter rota, or any rota at all for shares that are said not to add up.
  claim every other: List<Roster> {
    if roster.honors(agreed, other) {
      if other.size <= 100_000 {
        succeeds and result.weeks.size <= other.size
      } else {
        fails cycle.TooLong or succeeds
      }
    }
  }

  // The faults are those of any cycle that fits every share, so no rounding can hide or add one.
  claim if fails Unbalanced(refusal) {
    not refusal.faults.is_empty() and every weeks: Int {
      if weeks > 0 and agreed.fits(weeks) { refusal.faults.are_exactly_those_of(agreed, weeks) }
    }
  }

  claim if fails cycle.TooLong(refusal) { refusal.is_first_too_many(agreed) }

  // However long the cycle would be, its length never hides a fault.
  claim every weeks: Int {
    if weeks > 0 and agreed.fits(weeks) and not balance.adds_up(agreed, weeks) { fails Unbalanced }
  }

  prove every other: List<Roster> {
    if roster.honors(agreed, other) {
      agreed.fits(other.size) and balance.adds_up(agreed, other.size)
    }
  } by {
    counting.shares_add_up(agreed, other, other.size)
  }

  length = cycle_length(agreed)
  weeks = spread.arrange(agreed, decompose.into_rosters(agreed, length))

  // So the check can't fail. It's cheap, and stays as a second line of defense.
  prove roster.honors(agreed, weeks)
  if not roster.passes_check(agreed, weeks) { panic("the rota breaks the agreement") }
  Rota { agreed, weeks }
}
