// The exact sum of some shares. A few awkward fractions are enough to outgrow an Int.
import big { Nat }
import ./agreement { Share }

// A fraction, which is kept in its lowest terms.
pub type Total { top: Nat, bottom: Nat }
  claim @bottom.value() > 0

// Whether the total comes to this many turns in a cycle of this length.
pub spec fn Total.comes_to(self, turns: Int, length: Int) -> Bool {
  @top.value() * length == @bottom.value() * turns
}

pub fn of(shares: [Share]) -> Total {
  claim every length: Int {
    if length > 0 and every share in shares { share.fits(length) } {
      result.comes_to(shares.sum(share => share.owed_in(length)), length)
    }
  }

  var sum = Total { top: nat(0), bottom: nat(1) }
  for at, share in shares {
    invariant every length: Int {
      if length > 0 and every done in shares[..at] { done.fits(length) } {
        sum.comes_to(shares[..at].sum(done => done.owed_in(length)), length)
      }
    }

    if share.turns == 0 { continue }
    spec before = sum
    sum = sum.plus(share)
    prove every length: Int {
      if length > 0 and every done in shares[..at + 1] { done.fits(length) } {
        sum.comes_to(shares[..at + 1].sum(done => done.owed_in(length)), length)
      }
    } by {
      adds_turns(before, share, sum, shares[..at].sum(done => done.owed_in(length)), length)
    }
  }

  sum
}

spec fn Total.is_sum(self, before: Total, share: Share) -> Bool {
  (top, bottom) = (before.top.value(), before.bottom.value())
  @comes_to(top * share.weeks + bottom * share.turns, bottom * share.weeks)
}

fn Total.plus(self, share: Share) -> Total {
  claim result.is_sum(self, share)

  top = @top.mul(nat(share.weeks)).add(@bottom.mul(nat(share.turns)))
  bottom = @bottom.mul(nat(share.weeks))

  // The old total was in its lowest terms, so whatever cancels now divides the square of the weeks.
  common = gcd(bottom, gcd(top, share.weeks * share.weeks))
  sum = Total { top: divide(top, common).quotient, bottom: divide(bottom, common).quotient }
  prove sum.top.value() * common == top.value() and sum.bottom.value() * common == bottom.value()
  prove sum.comes_to(top.value(), bottom.value())
  sum
}

proof fn adds_turns(before: Total, share: Share, after: Total, turns: Int, length: Int) {
  require after.is_sum(before, share), share.fits(length), before.comes_to(turns, length)
  claim after.comes_to(turns + share.owed_in(length), length)

  // This is the claim, with both sides multiplied by the sum's bottom before anything cancels.
  scale = before.bottom.value() * share.weeks
  prove scale * (after.top.value() * length)
    == scale * (after.bottom.value() * (turns + share.owed_in(length)))
}

// Returns -1, 0 or 1 if the total is less than, equal to or more than the whole number.
pub fn Total.compare(self, whole: Size) -> Int {
  claim every length: Int, turns: Int {
    if length > 0 and @comes_to(turns, length) {
      (result == 0) == (turns == whole * length) and (result > 0) == (turns > whole * length)
    }
  }

  @top.compare(@bottom.mul(nat(whole)))
}

pub Total is Shown {
  fn text(self) -> Text {
    if @bottom == nat(1) { "{@top}" } else { "{@top}/{@bottom}" }
  }
}

fn nat(number: Int) -> Nat { Nat.from_u64(u64(number)) }

fn divide(large: Nat, small: Int) -> big.NatDivision {
  large.div_rem(nat(small)) else panic("the divisor isn't 0")
}

// Nat has a gcd of its own, but it isn't proved.
fn gcd(large: Nat, small: Int) -> Int {
  require small > 0
  claim result > 0 and large.value() % result == 0 and small % result == 0

  remainder = divide(large, small).remainder.to_u64() else panic("it's less than the divisor")
  Int(remainder).gcd(small)
}
