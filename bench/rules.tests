// What the long ban does. test/costs.py checks how long it takes.

test "the members with odd numbers are left, in order" {
  expect half_banned().resolve("Bob", "plugins").value
    == :list(List.filled_by(50_000, at => "m{2 * at + 1}"))
}
