// The turns that are still owed, and a way to staff the next week from them that can't get stuck.
//
// Duties are numbered, and a week off counts as one of them. A week is a list of picks, with the
// number of one duty for each person.
part proofs/ledger

// With n weeks to go, each person is owed n turns, and each duty has n weeks' staff to come.
pub type Ledger {
  pub readonly owed: List<List<Int>>,  // by person, and then by duty
  pub readonly needs: List<Int>,       // the people on each duty in one week
  pub readonly weeks: Int,
}
  claim is_level(@owed, @needs, @weeks)

pub spec fn owed_at(row: [Int], duty: Int) -> Int { row.get(duty) else 0 }

pub spec fn is_level(owed: [List<Int>], needs: [Int], weeks: Int) -> Bool {
  needs.sum() == owed.size
    and every row in owed {
      row.size == needs.size and row.sum() == weeks and every turns in row { turns >= 0 }
    }
    and every duty, need in needs { owed.sum(row => owed_at(row, duty)) == need * weeks }
}

pub fn Ledger.new(take owed: List<List<Int>>, take needs: List<Int>, weeks: Int) -> Ledger {
  proved require is_level(owed, needs, weeks)
  claim result.owed == old owed and result.needs == old needs and result.weeks == weeks

  Ledger { owed, needs, weeks }
}

// Everyone is on a duty at which they're still owed a turn.
pub spec fn Ledger.allows(self, picks: [Int]) -> Bool {
  picks.size == @owed.size
    and every person, duty in picks { 0 <= duty < @needs.size and owed_at(@owed[person], duty) > 0 }
}

pub spec fn staff(picks: [Int], duty: Int) -> Int { picks.count(pick => pick == duty) }

pub spec fn fills(picks: [Int], needs: [Int]) -> Bool {
  every duty, need in needs { staff(picks, duty) == need }
}

// Staffs the next week, and takes its turns off the ledger, which is then level again.
pub fn Ledger.take_week(edit self, proposed: [Int]) -> List<Int> {
  proved require @weeks > 0
  claim never panics
  claim terminates
  claim (old self).allows(result) and fills(result, @needs)
  claim if (old self).allows(proposed) and fills(proposed, @needs) { result == proposed }
  claim @weeks == old @weeks - 1 and @needs == old @needs
  claim is_paid(old @owed, result, @owed)

  picks = @complete(proposed)
  spec before = @owed
  for person, duty in picks { @owed[person][duty] -= 1 }

  prove every duty, need in @needs {
    @owed.sum(row => owed_at(row, duty)) == need * (@weeks - 1)
  } by {
    paid_on_duty(before, picks, @owed, duty)
  }

  @weeks -= 1
  picks
}

// Each person is owed one turn less at the duty that they were picked for.
pub spec fn is_paid(before: [List<Int>], picks: [Int], after: [List<Int>]) -> Bool {
  after.size == before.size and picks.size == before.size and every person, row in before {
    0 <= picks[person] < row.size and after[person] == less_one(row, picks[person])
  }
}

pub spec fn less_one(row: [Int], duty: Int) -> [Int] {
  if 0 <= duty < row.size { row.with_item_at(duty, row[duty] - 1) } else { row }
}

// Returns a complete week. That's the proposed one if it will do, and otherwise it's mended.
fn Ledger.complete(self, proposed: [Int]) -> List<Int> {
  proved require @weeks > 0
  claim @allows(result) and fills(result, @needs)
  claim if @allows(proposed) and fills(proposed, @needs) { result == proposed }

  var picks = List.filled_by(@owed.size, person => @allowed_pick(person, proposed.get(person)))
  while @short_duty(picks) is some(short) {
    decreases vacancies(picks, @needs)

    picks = @with_vacancy_filled(picks, short)
  }

  proof none_short_is_full(self, picks)
  picks
}

fn Ledger.allowed_pick(self, person: Int, proposed: Int?) -> Int {
  proved require @weeks > 0 and 0 <= person < @owed.size
  claim 0 <= result < @needs.size and owed_at(@owed[person], result) > 0
  claim if proposed is some(duty) and owed_at(@owed[person], duty) > 0 { result == duty }

  row = @owed[person]
  if proposed is some(duty) and row.get(duty) is some(turns) and turns > 0 { return duty }
  row.find_where(left => left > 0) else panic("everyone is owed a turn for each week that's left")
}

fn Ledger.short_duty(self, picks: [Int]) -> Int? {
  claim if result is some(duty) {
    0 <= duty < @needs.size and staff(picks, duty) < @needs[duty]
  }

  claim if result is none {
    every duty, need in @needs { staff(picks, duty) >= need }
  }

  for duty, need in @needs {
    if picks.count(pick => pick == duty) < need { return duty }
  }

  none
}

// Moves someone onto the short duty, someone else into their place, and so on, until the one who
// moves leaves a duty that had too many.
fn Ledger.with_vacancy_filled(self, picks: [Int], short: Int) -> List<Int> {
  proved require @weeks > 0 and @allows(picks)
  proved require 0 <= short < @needs.size and staff(picks, short) < @needs[short]
  claim @allows(result) and 0 <= vacancies(result, @needs) < vacancies(picks, @needs)

  // For each duty that's reached, `weeks` has the picks after the vacancy has been passed on to it.
  var is_reached = List.filled(@needs.size, false), weeks = List.filled(@needs.size, List<Int>())
  is_reached[short] = true
  weeks[short] = picks
  loop {
    invariant every duty, week in weeks {
      if is_reached[duty] {
        staff(picks, duty) <= @needs[duty]
          and @allows(week)
          and is_passed_on(picks, week, short, duty, @needs.size)
          and leaves_others(picks, week, is_reached)
      }
    }

    decreases is_reached.count(reached => not reached)

    proof someone_can_move(self, picks, is_reached, short)
    (person, duty) = @find_move(picks, is_reached) else panic("a level ledger has no dead end")
    vacated = picks[person]
    var week = copy weeks[duty]
    week[person] = duty
    prove is_passed_on(picks, week, short, vacated, @needs.size)
    if picks.count(pick => pick == vacated) > @needs[vacated] {
      proof one_vacancy_fewer(picks, week, @needs, short, vacated)
      return week
    }

    is_reached[vacated] = true
    weeks[vacated] = week
  }
}

// Finds a person who isn't on a duty that's been reached, but is owed a turn at one.
fn Ledger.find_move(self, picks: [Int], is_reached: [Bool]) -> (Int, Int)? {
  proved require @allows(picks) and is_reached.size == @needs.size
  claim if result is some((person, duty)) {
    0 <= person < picks.size
      and 0 <= duty < @needs.size
      and not is_reached[picks[person]]
      and is_reached[duty]
      and owed_at(@owed[person], duty) > 0
  }

  claim if result is none { is_closed(@owed, picks, is_reached) }

  for person, row in @owed {
    if is_reached[picks[person]] { continue }
    for duty, turns in row {
      if is_reached[duty] and turns > 0 { return (person, duty) }
    }
  }

  none
}
