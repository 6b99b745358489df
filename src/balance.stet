// Whether the shares add up. The claims count turns over a cycle that fits them, of any length.
import ./agreement { Agreement, Person }
import ./total { Total }

pub data Faults {
  shifts: List<Int>,  // those whose shares come to more or less than their need
  people: List<Int>,  // those whose shares come to more than one shift a week
}

pub fn Faults.is_empty(self) -> Bool { @shifts.is_empty() and @people.is_empty() }

pub spec fn owed(person: Person, shift: Int, length: Int) -> Int {
  if person.shares.get(shift) is some(share) { share.owed_in(length) } else { 0 }
}

pub spec fn owed_on_shift(agreed: Agreement, shift: Int, length: Int) -> Int {
  agreed.people.sum(person => owed(person, shift, length))
}

pub spec fn owed_by_person(person: Person, length: Int) -> Int {
  person.shares.sum(share => share.owed_in(length))
}

pub spec fn adds_up(agreed: Agreement, length: Int) -> Bool {
  every at, shift in agreed.shifts { owed_on_shift(agreed, at, length) == shift.need * length }
    and every person in agreed.people { owed_by_person(person, length) <= length }
}

// Each shift and person at fault is listed once, in the table's order, and nobody else is.
pub spec fn Faults.are_exactly_those_of(self, agreed: Agreement, length: Int) -> Bool {
  every shift: Int {
    @shifts.has(shift)
      == (0 <= shift < agreed.shifts.size
        and owed_on_shift(agreed, shift, length) != agreed.shifts[shift].need * length)
  }
    and every person: Int {
      @people.has(person)
        == (0 <= person < agreed.people.size
          and owed_by_person(agreed.people[person], length) > length)
    }
    and is_rising(@shifts)
    and is_rising(@people)
}

spec fn is_rising(positions: [Int]) -> Bool {
  every at in 1..positions.size { positions[at - 1] < positions[at] }
}

pub fn total_of_shift(agreed: Agreement, shift: Int) -> Total {
  require 0 <= shift < agreed.shifts.size
  claim every length: Int {
    if length > 0 and agreed.fits(length) {
      result.comes_to(owed_on_shift(agreed, shift, length), length)
    }
  }

  total.of(agreed.people.map(person => person.shares[shift]))
}

fn misses_need(agreed: Agreement, shift: Int) -> Bool {
  require 0 <= shift < agreed.shifts.size
  claim every length: Int {
    if length > 0 and agreed.fits(length) {
      result == (owed_on_shift(agreed, shift, length) != agreed.shifts[shift].need * length)
    }
  }

  total_of_shift(agreed, shift).compare(agreed.shifts[shift].need) != 0
}

fn is_overbooked(person: Person) -> Bool {
  claim every length: Int {
    if length > 0 and every share in person.shares { share.fits(length) } {
      result == (owed_by_person(person, length) > length)
    }
  }

  total.of(person.shares).compare(1) > 0
}

// The faults are the same in any cycle that fits every share, so no rounding can hide or add one.
pub fn faults(agreed: Agreement) -> Faults {
  claim every length: Int {
    if length > 0 and agreed.fits(length) {
      result.is_empty() == adds_up(agreed, length) and result.are_exactly_those_of(agreed, length)
    }
  }

  var shifts = List<Int>(), people = List<Int>()
  for at in 0..agreed.shifts.size {
    // The shifts are listed in order, so none is listed twice.
    invariant is_rising(shifts) and every found in shifts { 0 <= found < at }

    // Of the shifts so far, just those that miss their need are listed.
    invariant every length: Int {
      if length > 0 and agreed.fits(length) {
        every done, shift in agreed.shifts[..at] {
          shifts.has(done) == (owed_on_shift(agreed, done, length) != shift.need * length)
        }
      }
    }

    if misses_need(agreed, at) { shifts.push(at) }
  }

  for at, person in agreed.people {
    // The same holds of the people.
    invariant is_rising(people) and every found in people { 0 <= found < at }
    invariant every length: Int {
      if length > 0 and agreed.fits(length) {
        every done, earlier in agreed.people[..at] {
          people.has(done) == (owed_by_person(earlier, length) > length)
        }
      }
    }

    if is_overbooked(person) { people.push(at) }
  }

  Faults { shifts, people }
}
