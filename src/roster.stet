// Weekly rosters, and the rules that a cycle of them has to keep.
import ./agreement { Agreement, Shift }

pub type Duty = off | on(shift: u32)

// One week. It has a single duty for each person, so nobody can be down to work twice.
pub data Roster { duties: List<Duty> }

pub fn Duty.is_on(self, shift: Int) -> Bool { self is :on(mine) and mine == shift }

pub fn Duty.is_hard(self, shifts: [Shift]) -> Bool { self is :on(shift) and shifts[shift].is_hard }

pub spec fn Roster.has_on(self, person: Int, shift: Int) -> Bool {
  @duties.get(person) is some(:on(given)) and given == shift
}

// Every shift has exactly the people that it needs.
pub spec fn Roster.is_complete(self, agreed: Agreement) -> Bool {
  @duties.size == agreed.people.size
    and every duty in @duties {
      if duty is :on(shift) { shift < agreed.shifts.size }
    }
    and every at, shift in agreed.shifts {
      @duties.count(duty => duty is :on(given) and given == at) == shift.need
    }
}

pub spec fn Roster.staff(self, shift: Int) -> Int {
  @duties.count(duty => duty is :on(given) and given == shift)
}

// No shift has too many people, though some may have too few.
pub spec fn Roster.is_within_needs(self, agreed: Agreement) -> Bool {
  every at, shift in agreed.shifts { @staff(at) <= shift.need }
}

pub spec fn has_share(agreed: Agreement, person: Int, shift: Int) -> Bool {
  agreed.people.get(person) is some(volunteer)
    and volunteer.shares.get(shift) is some(share)
    and share.turns > 0
}

pub spec fn may_work(agreed: Agreement, is_away: [Bool], person: Int, shift: Int) -> Bool {
  is_away.get(person) is some(false) and has_share(agreed, person, shift)
}

// Nobody works a shift that they have no share of.
pub spec fn Roster.keeps_to_shares(self, agreed: Agreement) -> Bool {
  @duties.size == agreed.people.size and every person, duty in @duties {
    if duty is :on(shift) { has_share(agreed, person, shift) }
  }
}

// Nor does anybody work while they're away.
pub spec fn Roster.is_allowed(self, agreed: Agreement, is_away: [Bool]) -> Bool {
  @duties.size == agreed.people.size and every person, duty in @duties {
    if duty is :on(shift) { may_work(agreed, is_away, person, shift) }
  }
}

// The rule for a week of a calendar.
pub spec fn Roster.suits(self, agreed: Agreement, is_away: [Bool]) -> Bool {
  @is_complete(agreed) and @is_allowed(agreed, is_away)
}

pub spec fn can_be_filled(agreed: Agreement, is_away: [Bool]) -> Bool {
  any week: Roster { week.suits(agreed, is_away) }
}

// Everyone works exactly their share of each shift.
pub spec fn gives_shares(agreed: Agreement, cycle: [Roster]) -> Bool {
  every person, volunteer in agreed.people {
    every shift, share in volunteer.shares {
      cycle.count(week => week.has_on(person, shift)) * share.weeks == cycle.size * share.turns
    }
  }
}

pub spec fn honors(agreed: Agreement, cycle: [Roster]) -> Bool {
  cycle.size > 0
    and every week in cycle { week.is_complete(agreed) }
    and gives_shares(agreed, cycle)
}

pub fn passes_check(agreed: Agreement, cycle: [Roster]) -> Bool {
  claim result == honors(agreed, cycle)

  if cycle.is_empty() or not cycle.all(week => fills_shifts(agreed, week)) { return false }
  for person, volunteer in agreed.people {
    for shift, share in volunteer.shares {
      worked = turns_worked(cycle, person, shift)
      if worked * share.weeks != cycle.size * share.turns { return false }
    }
  }

  true
}

fn fills_shifts(agreed: Agreement, week: Roster) -> Bool {
  claim result == week.is_complete(agreed)

  if week.duties.size != agreed.people.size { return false }
  if week.duties.any(duty => duty is :on(shift) and shift >= agreed.shifts.size) { return false }
  for at, shift in agreed.shifts {
    if week.duties.count(duty => duty.is_on(at)) != shift.need { return false }
  }

  true
}

fn turns_worked(cycle: [Roster], person: Size, shift: Size) -> Int {
  proved require every week in cycle { person < week.duties.size }
  claim result == cycle.count(week => week.has_on(person, shift))

  cycle.count(week => week.duties[person].is_on(shift))
}
