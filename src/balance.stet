// Whether the shares add up. Counting turns over a cycle that fits them keeps the sums exact.
import ./agreement { Agreement, Person, Weeks }

pub data Faults {
  shifts: List<Int>,  // those whose shares come to more or less than their need
  people: List<Int>,  // those whose shares come to more than one shift a week
}

pub fn Faults.is_empty(self) -> Bool { @shifts.is_empty() and @people.is_empty() }

pub spec fn owed(person: Person, shift: Int, length: Int) -> Int {
  if person.shares.get(shift) is some(share) { share.owed_in(length) } else { 0 }
}

pub spec fn owed_on_shift(agreed: Agreement, shift: Int, length: Int) -> Int {
  agreed.people.sum(person => owed(person, shift, length))
}

pub spec fn owed_by_person(person: Person, length: Int) -> Int {
  person.shares.sum(share => share.owed_in(length))
}

pub spec fn adds_up(agreed: Agreement, length: Int) -> Bool {
  every at, shift in agreed.shifts { owed_on_shift(agreed, at, length) == shift.need * length }
    and every person in agreed.people { owed_by_person(person, length) <= length }
}

// Each shift and person at fault is listed once, in the table's order, and nobody else is.
pub spec fn Faults.are_exactly_those_of(self, agreed: Agreement, length: Int) -> Bool {
  every shift: Int {
    @shifts.has(shift)
      == (0 <= shift < agreed.shifts.size
        and owed_on_shift(agreed, shift, length) != agreed.shifts[shift].need * length)
  }
    and every person: Int {
      @people.has(person)
        == (0 <= person < agreed.people.size
          and owed_by_person(agreed.people[person], length) > length)
    }
    and is_rising(@shifts)
    and is_rising(@people)
}

spec fn is_rising(positions: [Int]) -> Bool {
  every at in 1..positions.size { positions[at - 1] < positions[at] }
}

pub fn turns_of_shift(agreed: Agreement, shift: Int, length: Weeks) -> Int {
  require 0 <= shift < agreed.shifts.size
  claim result == owed_on_shift(agreed, shift, length)

  agreed.people.sum(person => person.shares[shift].turns_in(length))
}

pub fn turns_of_person(person: Person, length: Weeks) -> Int {
  claim result == owed_by_person(person, length)

  person.shares.sum(share => share.turns_in(length))
}

pub fn faults(agreed: Agreement, length: Weeks) -> Faults {
  claim result.is_empty() == adds_up(agreed, length)
  claim result.are_exactly_those_of(agreed, length)

  var shifts = List<Int>(), people = List<Int>()
  for at, shift in agreed.shifts {
    if turns_of_shift(agreed, at, length) != i128(shift.need) * length { shifts.push(at) }
  }

  for at, person in agreed.people {
    if turns_of_person(person, length) > length { people.push(at) }
  }

  Faults { shifts, people }
}
