// The figures that are printed for each person: their turns, and how far from their share they get.
import ./agreement { Agreement, Share }
import ./balance
import ./drift { Scope }
import ./roster { Roster }
import ./rota { Rota }

// `turns` is for the weeks that were measured. `ahead` and `behind` count in parts of a shift,
// where a shift has as many parts as the cycle has weeks.
pub data Standing { person: Size, scope: Scope, share: Share, turns: Int, ahead: Int, behind: Int }

spec fn includes(scope: Scope, agreed: Agreement, shift: Int) -> Bool {
  0 <= shift < agreed.shifts.size and match scope {
    :all_shifts => true
    :hard_shifts => agreed.shifts[shift].is_hard
    :shift(only) => shift == only
  }
}

// The turns that the person's agreed shares of the scope's shifts come to in a cycle.
spec fn owed(agreed: Agreement, person: Int, scope: Scope, length: Int) -> Int {
  require 0 <= person < agreed.people.size

  range_list(0, agreed.shifts.size).sum(shift => {
    if includes(scope, agreed, shift) {
      balance.owed(agreed.people[person], shift, length)
    } else {
      0
    }
  })
}

spec fn works(week: Roster, agreed: Agreement, person: Int, scope: Scope) -> Bool {
  week.duties.get(person) is some(:on(shift)) and includes(scope, agreed, shift)
}

// The turns that the person works in these weeks, less their agreed share of that many weeks.
spec fn lead(planned: Rota, person: Int, scope: Scope, weeks: [Roster]) -> Int {
  require 0 <= person < planned.agreed.people.size

  length = planned.weeks.size
  weeks.count(week => works(week, planned.agreed, person, scope)) * length
    - owed(planned.agreed, person, scope, length) * weeks.size
}

// The lead is 0 when the cycle ends, so its figures also hold each time that it comes round again.
pub spec fn Standing.is_true_of(self, planned: Rota, weeks: [Roster]) -> Bool {
  length = planned.weeks.size
  @person < planned.agreed.people.size
    and planned.agreed.fits(length)  // So no share is rounded.
    and @share.weeks == length
    and @share.turns == owed(planned.agreed, @person, @scope, length)
    and @turns == weeks.count(week => works(week, planned.agreed, @person, @scope))
    and every end in 0..=weeks.size {
      -@behind <= lead(planned, @person, @scope, weeks[..end]) <= @ahead
    }
    and any end in 0..=weeks.size { lead(planned, @person, @scope, weeks[..end]) == @ahead }
    and any end in 0..=weeks.size { lead(planned, @person, @scope, weeks[..end]) == -@behind }
    and lead(planned, @person, @scope, planned.weeks) == 0
}

// Returns the rows of the printed table, measured over the given weeks.
pub fn all(planned: Rota, weeks: [Roster]) -> List<Standing> {
  proved require every week in weeks { week.is_complete(planned.agreed) }
  claim every row in result { row.is_true_of(planned, weeks) }
  claim every person, volunteer in planned.agreed.people {
    every shift, share in volunteer.shares {
      if share.turns > 0 {
        result.any(row => row.person == person and row.scope == :shift(shift))
      }
    }
  }

  var rows = List<Standing>()
  for person in 0..planned.agreed.people.size {
    // Everyone so far has a row for each of their shares.
    invariant every done, volunteer in planned.agreed.people[..person] {
      every shift, share in volunteer.shares {
        if share.turns > 0 {
          rows.any(row => row.person == done and row.scope == :shift(shift))
        }
      }
    }

    rows += shown_scopes(planned.agreed, person).map(scope => of(planned, weeks, person, scope))
  }

  rows
}

fn of(planned: Rota, weeks: [Roster], person: Size, scope: Scope) -> Standing {
  require person < planned.agreed.people.size
  proved require every week in weeks { week.is_complete(planned.agreed) }
  claim result.person == person and result.scope == scope
  claim result.is_true_of(planned, weeks)

  prove planned.agreed.fits(planned.weeks.size)
  in_cycle = scope.worked(person, planned.weeks, planned.agreed.shifts)
  prove every at, week in planned.weeks {
    in_cycle[at] == works(week, planned.agreed, person, scope)
  }

  proof works_what_is_owed(planned.agreed, planned.weeks, person, scope)
  share = drift.share_of(in_cycle)

  worked = scope.worked(person, weeks, planned.agreed.shifts)
  prove every at, week in weeks { worked[at] == works(week, planned.agreed, person, scope) }
  prove every end in 0..=worked.size {
    drift.lead(worked, share, end) == lead(planned, person, scope, weeks[..end])
  }

  furthest = drift.measure(worked, share)
  turns = worked.count(is_on => is_on)
  Standing { person, scope, share, turns, ahead: furthest.ahead, behind: furthest.behind }
}

// Returns the row's turns, less those that the cycle gives in that many weeks.
pub fn Standing.extra(self, planned: Rota, weeks: Size) -> Int {
  var extra = @turns
  for week in 0..weeks {
    if @scope.covers(planned.week(week).duties[@person], planned.agreed.shifts) { extra -= 1 }
  }

  extra
}

// Leaves out a total that would only repeat the row of one shift. Everyone gets at least one row.
fn shown_scopes(agreed: Agreement, person: Size) -> List<Scope> {
  require person < agreed.people.size
  claim every shift, share in agreed.people[person].shares {
    if share.turns > 0 { result.has(:shift(shift)) }
  }

  scopes = drift.scopes(agreed, person)
  if scopes.is_empty() { return [:all_shifts] }
  own = scopes.count(scope => scope is :shift(_))
  hard = scopes.count(scope => scope is :shift(at) and agreed.shifts[at].is_hard)
  scopes.filter(scope => match scope {
    :shift(_) => true
    :hard_shifts => hard > 1
    :all_shifts => own > 1
  })
}

spec fn turn(week: Roster, agreed: Agreement, person: Int, scope: Scope, shift: Int) -> Int {
  if includes(scope, agreed, shift) and week.has_on(person, shift) { 1 } else { 0 }
}

proof fn one_turn(week: Roster, agreed: Agreement, person: Int, scope: Scope, shifts: Int) {
  require shifts >= 0
  claim range_list(0, shifts).sum(shift => turn(week, agreed, person, scope, shift)) == Int(
    week.duties.get(person) is some(:on(given))
      and given < shifts
      and includes(scope, agreed, given)
  )

  if shifts > 0 { one_turn(week, agreed, person, scope, shifts - 1) }
}

// Counts the person's turns in two ways: week by week, and share by share.
proof fn works_what_is_owed(agreed: Agreement, weeks: [Roster], person: Int, scope: Scope) {
  require roster.honors(agreed, weeks), 0 <= person < agreed.people.size
  claim weeks.count(week => works(week, agreed, person, scope))
    == owed(agreed, person, scope, weeks.size)

  shifts = range_list(0, agreed.shifts.size)
  prove every week in weeks {
    shifts.sum(shift => turn(week, agreed, person, scope, shift))
      == Int(works(week, agreed, person, scope))
  } by {
    one_turn(week, agreed, person, scope, agreed.shifts.size)
  }

  sum_by_rows_or_columns(
    weeks,
    shifts,
    (week, shift) => turn(week, agreed, person, scope, shift),
    week => Int(works(week, agreed, person, scope)),
    shift => if includes(scope, agreed, shift) {
      balance.owed(agreed.people[person], shift, weeks.size)
    } else {
      0
    },
  )
}
