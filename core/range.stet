// The numbers that any mix of bounds and steps leaves, held without listing them.

import ./congruence { Modulus, divides, solve, solves }
import ./restriction { StepSize }

// Two steps can combine into a stride that's too large for an Int.
pub type Stride = i128 where 1 <= it <= u64.max_value()

// `first`, `first + stride` and so on, as far as `high`. A range is never empty.
pub type Range { pub readonly first: Int, high: Int, pub readonly stride: Stride }
  where first <= high

internal fn Range.everything() -> Range {
  claim every n: Int { result.has(n) }

  Range { first: Int.min_value(), high: Int.max_value(), stride: 1 }
}

pub fn Range.has(self, n: Int) -> Bool {
  @first <= n <= @high and (i128(n) - @first) % @stride == 0
}

pub fn Range.last(self) -> Int {
  claim @has(result)
  claim every n: Int {
    if @has(n) { n <= result }
  }

  @floor(@high) else never
}

// Returns the greatest member that's no more than the limit.
pub fn Range.floor(self, limit: Int) -> Int? {
  claim if result is some(found) { @has(found) and found <= limit }
  claim every n: Int {
    if @has(n) and n <= limit { result is some(found) and n <= found }
  }

  if limit < @first { return none }
  top = i128(min(limit, @high))
  Int(top - (top - @first) % @stride)
}

// Returns the least member that's no less than the limit.
pub fn Range.ceiling(self, limit: Int) -> Int? {
  claim if result is some(found) { @has(found) and found >= limit }
  claim every n: Int {
    if @has(n) and n >= limit { result is some(found) and n >= found }
  }

  below = @floor(limit) else return @first
  if below == limit { return limit }
  next = below + @stride
  if next > @high { none } else { Int(next) }
}

internal fn Range.at_most(self, high: Int) -> Range? {
  claim every n: Int {
    (result is some(left) and left.has(n)) == (@has(n) and n <= high)
  }

  if high < @first { none } else { Range { ..self, high: min(@high, high) } }
}

internal fn Range.at_least(self, low: Int) -> Range? {
  claim every n: Int {
    (result is some(left) and left.has(n)) == (@has(n) and n >= low)
  }

  first = try @ceiling(low)
  Range { ..self, first }
}

// Keeps the members that are a whole number of steps from the origin.
internal fn Range.on_step(self, size: StepSize, origin: Int) -> Range? {
  claim every n: Int {
    (result is some(left) and left.has(n)) == (@has(n) and (n - origin) % size == 0)
  }

  // The member `first + k * stride` is on the step for just these values of k.
  positions = solve(@stride, i128(origin) - @first, size)
  prove every n: Int {
    if @has(n) {
      divides(size, n - origin) == solves(@position(n), @stride, origin - @first, size)
    }
  }

  found = try positions
  @every_nth(found.least, found.period)
}

// Keeps the members at the positions `start`, `start + period` and so on.
fn Range.every_nth(self, start: i128, period: Modulus) -> Range? {
  require 0 <= start < period
  claim never panics
  claim every n: Int {
    (result is some(left) and left.has(n)) == (@has(n) and divides(period, @position(n) - start))
  }

  first = @first + start * @stride
  stride = @stride * period
  prove every n: Int {
    (n >= first and divides(stride, n - first))
      == (n >= @first and divides(@stride, n - @first) and divides(period, @position(n) - start))
  }

  if first > @high { return none }

  // A lone member needs no stride, and keeping one would let it grow with each further step.
  if stride > @high - first {
    return Range { first: Int(first), high: Int(first), stride: 1 }
  }

  Range { first: Int(first), high: @high, stride }
}

spec fn Range.position(self, n: Int) -> Int { (n - @first) / @stride }
