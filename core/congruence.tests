test "every small congruence has just the solutions that a search finds" {
  for modulus in 1..=12 {
    for factor in -3..=15 {
      for target in -13..=13 {
        found = solve(factor, target, modulus)
        for k in -12..=24 {
          is_found = found is some(all) and (k - all.least) % all.period == 0
          expect is_found == ((factor * k - target) % modulus == 0)
        }
      }
    }
  }
}

test "the largest modulus doesn't overflow" {
  modulus = Int.max_value()
  expect solve(2, 1, modulus) == Solutions { least: modulus / 2 + 1, period: modulus }
  expect solve(modulus - 1, 1, modulus) == Solutions { least: modulus - 1, period: modulus }
}
