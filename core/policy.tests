test "nearest takes the lower of two that are equally close" {
  expect Policy.nearest.best(16, [30, 20, 10]) == 20
  expect Policy.nearest.best(15, [30, 20, 10]) == 10
}

test "down and up pass over a closer value on the wrong side" {
  expect Policy.down.best(19, [30, 10, 20]) == 10
  expect Policy.up.best(21, [30, 10, 20]) == 30
}

test "down and up turn round when there's nothing on their side" {
  expect Policy.down.best(5, [30, 10, 20]) == 10
  expect Policy.up.best(35, [30, 10, 20]) == 30
}

test "every policy takes the target itself" { expect each(Policy.all).best(20, [30, 20, 10]) == 20 }

test "a distance may be larger than any Int" {
  expect Policy.nearest.best(Int.min_value(), [Int.max_value(), 1]) == 1
}
