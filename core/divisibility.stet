// Facts about multiples, for the proofs about steps. Nothing here is compiled.

pub spec fn divides(divisor: Int, n: Int) -> Bool { divisor > 0 and n % divisor == 0 }

pub proof fn divides_its_multiple(divisor: Int, times: Int, n: Int) {
  require divisor > 0, n == times * divisor
  claim divides(divisor, n)

  if times >= 0 {
    division_is_unique(n, divisor, times, 0)
  } else {
    division_is_unique(-n, divisor, -times, 0)
  }
}

pub proof fn adding_a_multiple(divisor: Int, n: Int, times: Int, multiple: Int, sum: Int) {
  require divides(divisor, multiple), sum == n + times * multiple
  claim divides(divisor, sum) == divides(divisor, n)

  multiply_both_sides(multiple, multiple / divisor * divisor, times)
  if divides(divisor, n) {
    divides_its_multiple(divisor, n / divisor + times * (multiple / divisor), sum)
  }

  if divides(divisor, sum) {
    divides_its_multiple(divisor, sum / divisor - times * (multiple / divisor), n)
  }
}

pub proof fn scaling_both(divisor: Int, n: Int, scale: Int) {
  require divisor > 0, scale > 0
  claim divides(scale * divisor, scale * n) == divides(divisor, n)

  if divides(divisor, n) {
    multiply_both_sides(n, n / divisor * divisor, scale)
    divides_its_multiple(scale * divisor, n / divisor, scale * n)
  }

  if divides(scale * divisor, scale * n) {
    divides_its_multiple(divisor, scale * n / (scale * divisor), n)
  }
}
