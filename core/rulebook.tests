fn after(changes: [Change]) -> List<Restriction> {
  var book = Rulebook.new()
  for change in changes { book.apply(:number, "acme", change) }
  book.imposed_by("acme")
}

test "a level's restrictions add up, and can be lifted or replaced one at a time" {
  both: List<Change> = [:add(:at_most(60)), :add(:at_least(5))]
  expect after(both) == [:at_most(60), :at_least(5)]
  expect after(both + [:lift(:at_most(60))]) == [:at_least(5)]
  expect after(both + [:replace(:at_most(60), :at_most(90))]) == [:at_least(5), :at_most(90)]
}

test "a restriction that was added twice is gone after one lift" {
  expect after([:add(:at_most(60)), :add(:at_most(60)), :lift(:at_most(60))]) == []
}

test "a level can't lift another level's restriction" {
  var book = Rulebook.new()
  book.apply(:number, "acme", :add(:at_most(60)))
  expect book.apply(:number, "sales", :lift(:at_most(60))) fails :unknown_rule(_)
}

test "a replacement that's refused leaves the old restriction in force" {
  var book = Rulebook.new()
  book.apply(:number, "acme", :add(:at_most(60)))
  expect book.apply(:number, "acme", :replace(:at_most(60), :only_members([]))) fails :wrong_kind(_)
  expect book.rules_along(["acme", "sales"]) == [Rule { level: "acme", restriction: :at_most(60) }]
}
