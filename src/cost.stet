// What counts against one way of covering a week.
import ./named { Ranks }
import ./roster { Duty }
import ./situation { Situation }

// A roster's cost is the sum of its people's, and the lowest wins. Each field only matters where
// those before it are tied. Named stand-ins come first, and then README.md's four rules of cover.
pub data Cost {
  left_out: Int = 0,      // people with a usable name, who aren't on a shift that they're named for
  name_ranks: Int = 0,    // the ranks of the names that are kept, so that earlier rows win a clash
  stand_ins: Int = 0,     // rule 1: people on a shift that the cycle didn't give them
  hard_running: Int = 0,  // rule 2: stand-ins on a hard shift, with one the week before or after
  extras: Int = 0,        // rule 3: the stand-ins' extras of the shifts that they take
  positions: Int = 0,     // rule 4: the stand-ins' positions in the table
}

pub Cost is Ordered

pub fn Cost.plus(self, other: Cost, times: Int = 1) -> Cost {
  Cost {
    left_out: @left_out + times * other.left_out,
    name_ranks: @name_ranks + times * other.name_ranks,
    stand_ins: @stand_ins + times * other.stand_ins,
    hard_running: @hard_running + times * other.hard_running,
    extras: @extras + times * other.extras,
    positions: @positions + times * other.positions,
  }
}

// Returns the cost of giving the person this duty. `ranks` has their own usable names.
pub fn Cost.of(now: Situation, person: Int, duty: Duty, ranks: Ranks) -> Cost {
  cost = by_four_rules(now, person, duty)
  if ranks.is_empty() { return cost }
  rank = ranks.get(duty) else return Cost { ..cost, left_out: 1 }
  Cost { ..cost, name_ranks: rank }
}

fn by_four_rules(now: Situation, person: Int, duty: Duty) -> Cost {
  :on(shift) = duty else return Cost {}
  if duty == now.usual.duties[person] { return Cost {} }

  shifts = now.agreed.shifts
  was_on_hard = now.earlier.last() is some(previous) and previous.duties[person].is_hard(shifts)
  is_due_on_hard = now.next_usual.duties[person].is_hard(shifts)
  Cost {
    stand_ins: 1,
    hard_running: Int(duty.is_hard(shifts) and (was_on_hard or is_due_on_hard)),
    extras: now.extras[person][shift],
    positions: person,
  }
}
