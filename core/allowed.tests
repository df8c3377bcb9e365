fn left_by(kind: Kind, restrictions: [Restriction]) -> Allowed? {
  var allowed = Allowed.everything(kind)
  for restriction in restrictions { allowed = try allowed.narrowed(restriction) }
  allowed
}

test "listed numbers meet bounds and steps, whichever comes first" {
  listed = Restriction.only_numbers([90, 30, 15, 10, 30])
  expect left_by(:number, [listed, :at_most(60), :step(10, 0)]) == :numbers([10, 30])
  expect left_by(:number, [:at_most(60), :step(10, 0), listed]) == :numbers([10, 30])
  expect left_by(:number, [listed, :only_numbers([15, 20])]) == :numbers([15])
  expect left_by(:number, [listed, :at_least(91)]) is none
}

test "a second list of numbers doesn't reorder or repeat them" {
  expect left_by(:number, [:only_numbers([10, 20, 30]), :only_numbers([30, 10, 30])])
    == :numbers([10, 30])
}

test "choices stay in the order that they were declared" {
  kind = Kind.choice(Set.of(["a", "b", "c"]))
  expect left_by(kind, [:only_choices(["c", "a"])]) == :choices(["a", "c"])
  expect left_by(kind, [:only_choices(["c", "a"]), :only_choices(["b"])]) is none
}

test "forcing a value doesn't get it past another restriction" {
  expect left_by(:number, [:at_most(60), :force(:number(60))]) == :forced(:number(60))
  expect left_by(:number, [:at_most(60), :force(:number(61))]) is none
  expect left_by(:number, [:force(:number(61)), :at_most(60)]) is none
  expect left_by(:number, [:force(:number(1)), :force(:number(2))]) is none
  expect left_by(:list, [:require_members(["a"]), :force(:list(["b"]))]) is none
}

test "forcing a list fixes its order too" {
  expect left_by(:list, [:force(:list(["a", "b"])), :force(:list(["b", "a"]))]) is none
}
