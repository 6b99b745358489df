// What the volunteers have agreed: the shifts, and each person's share of each.
import ./limits { Weeks }

// For a table with over a billion cells, or a rota that no machine could hold.
pub fn too_large() -> never { panic("the table is too large") }

// Works a shift `turns` times in every `weeks` weeks. It needn't be in lowest terms.
pub data Share { turns: Int, weeks: Weeks } where 0 <= turns <= weeks

// `need` is how many people work the shift each week.
pub data Shift { name: Text, need: Size, is_hard: Bool }

// `shares` has one share for each shift, in the order of the shifts.
pub data Person { name: Text, shares: List<Share> }

pub data Agreement { shifts: List<Shift>, people: List<Person> }
  where every person in people { person.shares.size == shifts.size }

// Whether the share comes to a whole number of turns in a cycle of this length.
pub spec fn Share.fits(self, length: Int) -> Bool { length * @turns % @weeks == 0 }

pub spec fn Agreement.fits(self, length: Int) -> Bool {
  every person in @people {
    every share in person.shares { share.fits(length) }
  }
}

// The turns that the share comes to in a cycle that it fits.
pub spec fn Share.owed_in(self, length: Int) -> Int { length * @turns / @weeks }

pub fn Share.turns_in(self, length: Weeks) -> Int {
  claim result == @owed_in(length) and 0 <= result <= length
  claim if @fits(length) { result * @weeks == length * @turns }

  length * @turns / @weeks
}
