// Whether the shares add up. Counting turns over a cycle that fits them keeps the sums exact.
import ./agreement { Agreement, Person, Weeks }

pub data Faults {
  shifts: List<Int>,  // those whose shares come to more or less than their need
  people: List<Int>,  // those whose shares come to more than one shift a week
}

pub fn Faults.is_empty(self) -> Bool { @shifts.is_empty() and @people.is_empty() }

pub spec fn owed(person: Person, shift: Int, length: Int) -> Int {
  if person.shares.get(shift) is some(share) { share.owed_in(length) } else { 0 }
}

pub spec fn owed_on_shift(agreed: Agreement, shift: Int, length: Int) -> Int {
  agreed.people.sum(person => owed(person, shift, length))
}

pub spec fn owed_by_person(person: Person, length: Int) -> Int {
  person.shares.sum(share => share.owed_in(length))
}

pub spec fn adds_up(agreed: Agreement, length: Int) -> Bool {
  every at, shift in agreed.shifts { owed_on_shift(agreed, at, length) == shift.need * length }
    and every person in agreed.people { owed_by_person(person, length) <= length }
}

pub fn turns_of_shift(agreed: Agreement, shift: Int, length: Weeks) -> Int {
  require 0 <= shift < agreed.shifts.size
  claim result == owed_on_shift(agreed, shift, length)

  agreed.people.sum(person => person.shares[shift].turns_in(length))
}

pub fn turns_of_person(person: Person, length: Weeks) -> Int {
  claim result == owed_by_person(person, length)

  person.shares.sum(share => share.turns_in(length))
}

pub fn faults(agreed: Agreement, length: Weeks) -> Faults {
  claim result.is_empty() == adds_up(agreed, length)
  claim every shift: Int {
    result.shifts.has(shift)
      == (0 <= shift < agreed.shifts.size
        and owed_on_shift(agreed, shift, length) != agreed.shifts[shift].need * length)
  }

  claim every person: Int {
    result.people.has(person)
      == (0 <= person < agreed.people.size
        and owed_by_person(agreed.people[person], length) > length)
  }

  var shifts = List<Int>(), people = List<Int>()
  for at, shift in agreed.shifts {
    if turns_of_shift(agreed, at, length) != i128(shift.need) * length { shifts.push(at) }
  }

  for at, person in agreed.people {
    if turns_of_person(person, length) > length { people.push(at) }
  }

  Faults { shifts, people }
}
