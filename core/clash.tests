import ./restriction { Restriction }

fn rule(level: Str, restriction: Restriction) -> Rule { Rule { level, restriction } }

test "a level that takes no part in a clash isn't blamed" {
  clash = Clash.among(:number, [
    rule("acme", :at_most(60)),
    rule("sales", :step(5, 0)),
    rule("ann", :at_least(90)),
  ])
  expect clash.levels() == ["acme", "ann"]
  expect "{clash}" == "no value is legal: acme allows at most 60; ann requires at least 90"
}

test "three levels can clash though any two of them agree" {
  rules = [
    rule("acme", :only_numbers([1, 2])),
    rule("sales", :only_numbers([2, 3])),
    rule("ann", :only_numbers([1, 3])),
  ]

  expect Clash.among(:number, rules).rules == rules
}

test "the levels that clash are named from the top down" {
  rules = [rule("sales", :at_most(60)), rule("ann", :at_least(90))]
  expect Clash.among(:number, rules).levels() == ["sales", "ann"]
}

test "a step is blamed if it skips the whole range" {
  rules = [rule("acme", :at_least(11)), rule("acme", :at_most(19)), rule("sales", :step(10, 0))]
  clash = Clash.among(:number, rules)
  expect clash.rules == rules and clash.levels() == ["acme", "sales"]
}

test "one restriction can leave nothing by itself" {
  rules = [rule("acme", :at_most(60)), rule("sales", :only_numbers([]))]
  expect Clash.among(:number, rules).levels() == ["sales"]
}

test "of two caps that each clash with a floor, the higher level's is blamed" {
  rules = [rule("acme", :at_most(60)), rule("sales", :at_most(30)), rule("ann", :at_least(90))]
  expect Clash.among(:number, rules).levels() == ["acme", "ann"]
}
