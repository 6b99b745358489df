// Turns an agreement into a rota, or says why there can't be one.
import ./agreement { Agreement, Weeks, max_weeks }
import ./balance
import ./cycle
import ./decompose
import ./roster { Roster }

pub type Rota { pub readonly agreed: Agreement, pub readonly weeks: List<Roster> }
  claim roster.honors(@agreed, @weeks)
  claim @weeks.size <= max_weeks

// `length` is the cycle over which the faults' turns were counted.
pub data Unbalanced { faults: balance.Faults, length: Weeks }

pub fn plan(agreed: Agreement) -> Rota {
  claim if succeeds { result.agreed == agreed }

  length = cycle.shortest(agreed)
  faults = balance.faults(agreed, length)
  if not faults.is_empty() { fail Unbalanced { faults, length } }

  weeks = decompose.into_rosters(agreed, length)
  if not roster.passes_check(agreed, weeks) { panic("the rota breaks the agreement") }
  Rota { agreed, weeks }
}
