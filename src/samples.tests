// Agreements for the tests of several modules.
import random
import time { Date }
import ./agreement { Agreement, Person, Share, Shift }
import ./period { Period }
import ./roster { Duty, Roster }

// Each row is one person's shares, as (turns, weeks). The first `hard` shifts are hard.
pub fn agreement_of(needs: [Int], rows: [List<(Int, Int)>], hard: Int = 0) -> Agreement {
  Agreement {
    shifts: List.filled_by(needs.size, at => Shift {
      name: "S{at}",
      need: needs[at],
      is_hard: at < hard,
    }),
    people: List.filled_by(rows.size, at => Person {
      name: "P{at}",
      shares: rows[at].map(((turns, weeks)) => Share { turns, weeks }),
    }),
  }
}

// Each word is a week, with a character for each person: the number of a shift, or - for none.
pub fn cycle_of(text: Str) -> List<Roster> {
  text.words().map(word => Roster {
    duties: word.bytes.map(mark => if mark == '-' { Duty.off } else { Duty.on(u32(mark - '0')) }),
  })
}

pub fn day(text: Str) -> Date { Date.parse(text) else panic("{text} isn't a date") }

pub fn period_of(first_day: Str, weeks: Int) -> Period {
  Period.of(day(first_day), weeks) else panic("the period ends too late")
}

// The shape of an agreement that's known to have a rota, for tests to generate.
pub data Solvable { seed: u64, weeks: FewWeeks, shifts: Few, spare_people: Few, hard: Few }
pub type FewWeeks = Int where 1 <= it <= 12
pub type Few = Int where 0 <= it <= 3

// Deals out the shifts at random each week, and returns the shares that this gave.
pub fn Solvable.agreement(self) -> Agreement {
  var rng = random.new(@seed), needs = List<Int>()
  var seats = List.filled(@spare_people, Duty.off)
  for shift in 0..=@shifts {
    needs.push(rng.below(3))
    seats.grow_by(needs[shift], :on(u32(shift)))
  }

  var turns = List.filled(seats.size, List.filled(needs.size, 0))
  for _ in 0..@weeks {
    rng.shuffle(edit seats)
    for person, duty in seats {
      if duty is :on(shift) { turns[person][shift] += 1 }
    }
  }

  agreement_of(needs, turns.map(row => row.map(count => (count, Int(@weeks)))), @hard)
}
