// The number theory behind the proof that a cycle is the shortest. None of it is run.

pub spec fn is_gcd(common: Int, a: Int, b: Int) -> Bool {
  common > 0 and a % common == 0 and b % common == 0 and every d: Int {
    if d > 0 and a % d == 0 and b % d == 0 { common % d == 0 }
  }
}

// The multiples n of `length` for which n * turns / weeks is whole are the multiples of one number.
pub proof fn least_multiple(n: Int, length: Int, turns: Int, weeks: Int, common: Int) {
  require n > 0, length > 0, turns >= 0, weeks > 0, is_gcd(common, length * turns, weeks)
  require length * turns <= Int.max_value()
  claim weeks / common > 0
  claim (n % (length * (weeks / common)) == 0) == (n % length == 0 and n * turns % weeks == 0)

  if n % length == 0 and n * turns % weeks == 0 {
    times = n / length
    euclid(times, length * turns, weeks, common)
  }
}

// Euclid's lemma: if b divides k * a, then the part of b that a doesn't share divides k.
proof fn euclid(k: Int, a: Int, b: Int, common: Int) {
  require k >= 0, a >= 0, b > 0, is_gcd(common, a, b), k * a % b == 0
  claim b / common > 0 and k % (b / common) == 0

  found = bezout(a, b)
  prove found.divisor <= b
  scale = common / found.divisor
  quotient = k * a / b
  factor = b / common
  times = quotient * found.x + k * found.y

  // This is Bezout's identity, multiplied by k.
  prove k * found.divisor == times * b
  division_is_unique(k, factor, scale * times, 0)
}

spec data Bezout { divisor: Int, in_a: Int, in_b: Int, x: Int, y: Int }

// Finds a divisor of both numbers that is a * x + b * y.
spec fn bezout(a: Int, b: Int) -> Bezout {
  require a >= 0, b >= 0, a + b > 0
  decreases b
  claim result.divisor > 0 and result.divisor == a * result.x + b * result.y
  claim a == result.in_a * result.divisor and b == result.in_b * result.divisor

  if b == 0 { return Bezout { divisor: a, in_a: 1, in_b: 0, x: 1, y: 0 } }
  next = bezout(b, a % b)
  Bezout {
    divisor: next.divisor,
    in_a: a / b * next.in_a + next.in_b,
    in_b: next.in_a,
    x: next.y,
    y: next.x - a / b * next.y,
  }
}
