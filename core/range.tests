fn between(low: Int, high: Int) -> Range { Range { first: low, high, stride: 1 } }

fn members(range: Range?) -> List<Int> {
  found = range else return []
  List.filled_by(81, at => at - 40).filter(n => found.has(n))
}

test "bounds move inward to the step" {
  expect members(between(-40, 40).on_step(10, 5)?.at_least(-6)?.at_most(24)) == [-5, 5, 15]
  expect between(-40, 40).on_step(10, 5)?.at_least(6)?.at_most(14) is none
}

test "every pair of small steps leaves the numbers that are on both" {
  for a in 1..=8 {
    for b in 1..=8 {
      for origin in -8..=8 {
        range = between(-17, 23)
        expected = members(range).filter(n => (n - 1) % a == 0 and (n - origin) % b == 0)
        both = range.on_step(a, 1)?.on_step(b, origin)
        expect members(both) == expected and (both is none) == expected.is_empty()
      }
    }
  }
}

test "floor and ceiling find the members on either side" {
  range = Range { first: -5, high: 19, stride: 10 }
  for limit in -10..=25 {
    expect range.floor(limit) == members(range).filter(n => n <= limit).max()
    expect range.ceiling(limit) == members(range).filter(n => n >= limit).min()
  }
}

test "two steps may combine into a stride that's larger than any Int" {
  // Their product is 2^64 - 1, so only the two ends of Int are left.
  low = Int.min_value()
  ends = Range.everything().on_step(0xffff_ffff, low)?.on_step(0x1_0000_0001, low)
  expect ends?.floor(0) == low and ends?.ceiling(0) == Int.max_value()
}

test "many huge steps leave their one common number" {
  var range = Range.everything()
  for less in 0..10 {
    range = range.on_step(Int.max_value() - less, 7) else panic("7 is on each")
  }

  expect range.floor(Int.max_value()) == 7 and range.ceiling(Int.min_value()) == 7
}
