// Solves linear congruences, which is how two different steps are combined into one.

pub type Modulus = i128 where 1 <= it <= Int.max_value()

// The numbers that differ from `least` by a multiple of `period`.
pub data Solutions { least: i128, period: Modulus } where 0 <= least < period

type Reduced = i128 where 0 <= it <= Int.max_value()
type Congruence { factor: Reduced, target: Reduced }

pub spec fn divides(divisor: Int, n: Int) -> Bool { divisor > 0 and n % divisor == 0 }

// Whether `factor * k` and `target` leave the same remainder.
pub spec fn solves(k: Int, factor: Int, target: Int, modulus: Int) -> Bool {
  opaque
  divides(modulus, factor * k - target)
}

// Finds every k for which `factor * k` and `target` leave the same remainder.
pub fn solve(factor: i128, target: i128, modulus: Modulus) -> Solutions? {
  claim every k: i128 {
    solves(k, factor, target, modulus)
      == (result is some(found) and divides(found.period, k - found.least))
  }

  // This is Euclid's algorithm, run on a pair of congruences whose common solutions never change.
  // The first starts as one that every k satisfies.
  var larger = Congruence { factor: modulus, target: 0 }
  var smaller = Congruence { factor: factor.floor_mod(modulus), target: target.floor_mod(modulus) }
  prove every k: i128 {
    solves_both(k, larger, smaller, modulus) == solves(k, factor, target, modulus)
  } by {
    reducing_keeps_solutions(k, factor, target, modulus)
  }

  while smaller.factor > 0 {
    decreases smaller.factor
    invariant larger.factor > 0 and larger.target < modulus and smaller.target < modulus
    invariant every k: i128 {
      solves_both(k, larger, smaller, modulus) == solves(k, factor, target, modulus)
    }

    invariant every d: i128 {
      if divides(d, larger.factor) and divides(d, smaller.factor) { divides(d, modulus) }
    }

    (larger, smaller) = (smaller, remainder(larger, smaller, modulus))
  }

  // What's left is the greatest common divisor of the factor and the modulus.
  divisor = larger.factor
  prove divides(divisor, larger.factor) and divides(divisor, smaller.factor)
  prove every k: i128 {
    solves(k, 0, smaller.target, modulus) == (smaller.target == 0)
  }

  prove every k: i128 {
    solves(k, divisor, larger.target, modulus)
      == (divides(divisor, larger.target)
        and divides(modulus / divisor, k - larger.target / divisor))
  } by {
    dividing_through(k, divisor, larger.target, modulus)
  }

  if smaller.target != 0 or larger.target % divisor != 0 { return none }
  Solutions { least: larger.target / divisor, period: modulus / divisor }
}

// Subtracts b from a as many times as its factor fits.
fn remainder(a: Congruence, b: Congruence, modulus: Modulus) -> Congruence {
  require b.factor > 0
  claim result.factor < b.factor and result.target < modulus
  claim every k: i128 {
    solves_both(k, b, result, modulus) == solves_both(k, a, b, modulus)
  }

  claim every d: i128 {
    if divides(d, b.factor) and divides(d, result.factor) { divides(d, a.factor) }
  }

  times = a.factor / b.factor
  Congruence {
    factor: a.factor % b.factor,
    target: (a.target - times * b.target).floor_mod(modulus),
  }
}

spec fn solves_both(k: Int, a: Congruence, b: Congruence, modulus: Int) -> Bool {
  solves(k, a.factor, a.target, modulus) and solves(k, b.factor, b.target, modulus)
}

proof fn reducing_keeps_solutions(k: Int, factor: Int, target: Int, modulus: Int) {
  require modulus > 0
  claim solves(k, modulus, 0, modulus)
  claim solves(k, factor.floor_mod(modulus), target.floor_mod(modulus), modulus)
    == solves(k, factor, target, modulus)
}

proof fn dividing_through(k: Int, factor: Int, target: Int, modulus: Int) {
  require modulus > 0, divides(factor, modulus)
  claim solves(k, factor, target, modulus)
    == (divides(factor, target) and divides(modulus / factor, k - target / factor))
}
