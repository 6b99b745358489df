// Agreements for the tests of several modules.
import ./agreement { Agreement, Person, Share, Shift }

// Each row is one person's shares, as (turns, weeks). The first `hard` shifts are hard.
pub fn agreement_of(needs: [Int], rows: [List<(Int, Int)>], hard: Int = 0) -> Agreement {
  Agreement {
    shifts: List.filled_by(needs.size, at => Shift {
      name: "S{at}",
      need: needs[at],
      is_hard: at < hard,
    }),
    people: List.filled_by(rows.size, at => Person {
      name: "P{at}",
      shares: rows[at].map(((turns, weeks)) => Share { turns, weeks }),
    }),
  }
}
