// How far a person gets ahead of their share, or behind it.
import ./agreement { Agreement, Share, Shift }
import ./limits { max_countable_weeks }
import ./roster { Duty, Roster }

// The shifts that are counted together.
pub type Scope = all_shifts | hard_shifts | shift(Size)

pub fn Scope.covers(self, duty: Duty, shifts: [Shift]) -> Bool {
  :on(given) = duty else return false
  match self {
    :all_shifts => true
    :hard_shifts => shifts[given].is_hard
    :shift(counted) => given == counted
  }
}

// Returns the scopes in which the person has any share.
pub fn scopes(agreed: Agreement, person: Size) -> List<Scope> {
  claim every at, share in agreed.people[person].shares {
    if share.turns > 0 { result.has(:shift(at)) }
  }

  var own = List<Scope>(), has_hard = false
  for at, share in agreed.people[person].shares {
    if share.turns == 0 { continue }
    own.push(:shift(at))
    if agreed.shifts[at].is_hard { has_hard = true }
  }

  if own.is_empty() { return [] }
  if has_hard { own.push(:hard_shifts) }
  own.push(:all_shifts)
  own
}

// Returns, for each week, whether the person works one of the scope's shifts.
pub fn Scope.worked(self, person: Size, weeks: [Roster], shifts: [Shift]) -> List<Bool> {
  weeks.map(week => @covers(week.duties[person], shifts))
}

// Both count in parts of a shift, where a shift has as many parts as the share has weeks.
pub data Drift { ahead: Int, behind: Int }

// The turns worked in the first `weeks` weeks, less those that the share comes to.
pub spec fn lead(worked: [Bool], share: Share, weeks: Int) -> Int {
  require 0 <= weeks <= worked.size

  worked[..weeks].count(is_on => is_on) * share.weeks - share.turns * weeks
}

pub fn measure(worked: [Bool], share: Share) -> Drift {
  require worked.size <= max_countable_weeks
  claim every weeks in 0..=worked.size {
    -result.behind <= lead(worked, share, weeks) <= result.ahead
  }

  claim any weeks in 0..=worked.size { lead(worked, share, weeks) == result.ahead }
  claim any weeks in 0..=worked.size { lead(worked, share, weeks) == -result.behind }

  all = leads(worked, share)
  (some(lowest), some(highest)) = (all.min(), all.max()) else panic("there's a lead at the start")
  Drift { ahead: highest, behind: -lowest }
}

// Returns the lead at the start, and at the end of each week.
pub fn leads(worked: [Bool], share: Share) -> List<Int> {
  require worked.size <= max_countable_weeks
  claim result.size == worked.size + 1
  claim every weeks, found in result { found == lead(worked, share, weeks) }

  var all: List<Int> = [0], done = 0
  for week, is_worked in worked {
    invariant all.size == week + 1 and done == worked[..week].count(is_on => is_on)

    if is_worked { done += 1 }
    all.push(done * share.weeks - share.turns * (week + 1))
  }

  all
}

// Returns the share that a whole cycle gives.
pub fn share_of(worked: [Bool]) -> Share {
  require 1 <= worked.size <= max_countable_weeks

  Share { turns: worked.count(is_on => is_on), weeks: worked.size }
}
