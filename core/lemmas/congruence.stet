// Why each step of `solve` keeps the same solutions.

part of congruence

proof fn reducing_keeps_solutions(k: Int, factor: Int, target: Int, modulus: Int) {
  require modulus > 0
  claim solves(k, modulus, 0, modulus)
  claim solves(k, factor.floor_mod(modulus), target.floor_mod(modulus), modulus)
    == solves(k, factor, target, modulus)

  divides_its_multiple(modulus, k, modulus * k)
  reduced = factor.floor_mod(modulus) * k - target.floor_mod(modulus)
  times = factor.floor_div(modulus) * k - target.floor_div(modulus)
  multiply_both_sides(factor, factor.floor_div(modulus) * modulus + factor.floor_mod(modulus), k)
  adding_a_multiple(modulus, reduced, times, modulus, factor * k - target)
}

proof fn subtracting_keeps_solutions(k: Int, a: Congruence, b: Congruence, modulus: Int) {
  require b.factor > 0, modulus > 0, solves(k, b.factor, b.target, modulus)
  claim solves(
    k,
    a.factor % b.factor,
    (a.target - a.factor / b.factor * b.target).floor_mod(modulus),
    modulus,
  ) == solves(k, a.factor, a.target, modulus)

  times = a.factor / b.factor
  factor = a.factor % b.factor
  target = a.target - times * b.target
  multiply_both_sides(a.factor, times * b.factor + factor, k)
  adding_a_multiple(
    modulus,
    factor * k - target,
    times,
    b.factor * k - b.target,
    a.factor * k - a.target,
  )
  adding_a_multiple(
    modulus,
    factor * k - target,
    target.floor_div(modulus),
    modulus,
    factor * k - target.floor_mod(modulus),
  )
}

proof fn dividing_through(k: Int, factor: Int, target: Int, modulus: Int) {
  require modulus > 0, divides(factor, modulus)
  claim solves(k, factor, target, modulus)
    == (divides(factor, target) and divides(modulus / factor, k - target / factor))

  difference = factor * k - target
  if divides(modulus, difference) {
    adding_a_multiple(factor, 0, difference / modulus, modulus, difference)
    adding_a_multiple(factor, -difference, k, factor, target)
  }

  if divides(factor, target) {
    scaling_both(modulus / factor, k - target / factor, factor)
    prove factor * (modulus / factor) == modulus and factor * (k - target / factor) == difference
  }
}
