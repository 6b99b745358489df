// Whether the shares add up. Counting turns over a cycle that fits them keeps the sums exact.
import ./agreement { Agreement, Person, Weeks }

pub data Faults {
  shifts: List<Int>,  // those whose shares come to more or less than their need
  people: List<Int>,  // those whose shares come to more than one shift a week
}

pub fn Faults.is_empty(self) -> Bool { @shifts.is_empty() and @people.is_empty() }

pub fn turns_of_shift(agreed: Agreement, shift: Int, length: Weeks) -> Int {
  require 0 <= shift < agreed.shifts.size

  agreed.people.sum(person => person.shares[shift].turns_in(length))
}

pub fn turns_of_person(person: Person, length: Weeks) -> Int {
  person.shares.sum(share => share.turns_in(length))
}

pub fn faults(agreed: Agreement, length: Weeks) -> Faults {
  claim every shift: Int {
    result.shifts.has(shift)
      == (0 <= shift < agreed.shifts.size
        and turns_of_shift(agreed, shift, length) != agreed.shifts[shift].need * length)
  }

  claim every person: Int {
    result.people.has(person)
      == (0 <= person < agreed.people.size
        and turns_of_person(agreed.people[person], length) > length)
  }

  var shifts = List<Int>(), people = List<Int>()
  for at, shift in agreed.shifts {
    if turns_of_shift(agreed, at, length) != i128(shift.need) * length { shifts.push(at) }
  }

  for at, person in agreed.people {
    if turns_of_person(person, length) > length { people.push(at) }
  }

  Faults { shifts, people }
}
