// The length of the cycle.
import ./agreement { Agreement, Share }
import ./divisibility
import ./limits { CycleWeeks, max_cycle_weeks }

// The share that takes the cycle past `max_cycle_weeks`.
pub data TooLong { person: Size, shift: Size }

// Whether a cycle of this length fits every share that comes before the given one in the table.
pub spec fn fits_before(agreed: Agreement, person: Int, shift: Int, length: Int) -> Bool {
  require 0 <= person < agreed.people.size, 0 <= shift <= agreed.shifts.size

  every earlier in agreed.people[..person] {
    every share in earlier.shares { share.fits(length) }
  } and every share in agreed.people[person].shares[..shift] { share.fits(length) }
}

// The shares before this one fit a cycle that isn't too long, and with this one they fit none.
pub spec fn TooLong.is_first_too_many(self, agreed: Agreement) -> Bool {
  @person < agreed.people.size
    and @shift < agreed.shifts.size
    and any length in 1..=max_cycle_weeks { fits_before(agreed, @person, @shift, length) }
    and every length in 1..=max_cycle_weeks { not fits_before(agreed, @person, @shift + 1, length) }
}

// Returns the fewest weeks in which every share comes to a whole number of turns.
pub fn shortest(agreed: Agreement) -> CycleWeeks {
  claim if succeeds { agreed.fits(result) }
  claim if succeeds {
    every shorter in 1..result { not agreed.fits(shorter) }
  }

  claim if fails {
    every weeks in 1..=max_cycle_weeks { not agreed.fits(weeks) }
  }

  claim if fails refusal { refusal.is_first_too_many(agreed) }

  var length: CycleWeeks = 1
  for person, volunteer in agreed.people {
    invariant every n: Int {
      if n > 0 {
        (n % length == 0) == every done in agreed.people[..person] {
          every share in done.shares { share.fits(n) }
        }
      }
    }

    spec before = length
    for shift, share in volunteer.shares {
      invariant every n: Int {
        if n > 0 {
          (n % length == 0)
            == (n % before == 0 and every done in volunteer.shares[..shift] { done.fits(n) })
        }
      }

      prove fits_before(agreed, person, shift, length)
      length = CycleWeeks.of(stretched(length, share)) else fail TooLong { person, shift }
    }
  }

  length
}

// Returns the least multiple of `length` that the share fits.
fn stretched(length: CycleWeeks, share: Share) -> Int {
  claim result >= 1
  claim every n: Int {
    if n > 0 { (n % result == 0) == (n % length == 0 and share.fits(n)) }
  }

  common = (length * share.turns).gcd(share.weeks)
  least = length * (share.weeks / common)
  prove every n: Int {
    if n > 0 { (n % least == 0) == (n % length == 0 and share.fits(n)) }
  } by {
    divisibility.least_multiple(n, length, share.turns, share.weeks, common)
  }

  least
}
