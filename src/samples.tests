// Agreements for the tests of several modules.
import ./agreement { Agreement, Person, Share, Shift }
import ./roster { Duty, Roster }

// Each row is one person's shares, as (turns, weeks). The first `hard` shifts are hard.
pub fn agreement_of(needs: [Int], rows: [List<(Int, Int)>], hard: Int = 0) -> Agreement {
  Agreement {
    shifts: List.filled_by(needs.size, at => Shift {
      name: "S{at}",
      need: needs[at],
      is_hard: at < hard,
    }),
    people: List.filled_by(rows.size, at => Person {
      name: "P{at}",
      shares: rows[at].map(((turns, weeks)) => Share { turns, weeks }),
    }),
  }
}

// Each word is a week, with a character for each person: the number of a shift, or - for none.
pub fn cycle_of(text: Str) -> List<Roster> {
  text.words().map(word => Roster {
    duties: word.bytes.map(mark => if mark == '-' { Duty.off } else { Duty.on(u32(mark - '0')) }),
  })
}
