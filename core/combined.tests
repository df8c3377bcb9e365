import ./restriction { Restriction }

fn rule(level: Str, restriction: Restriction) -> Rule { Rule { level, restriction } }

test "a lower level's looser cap widens nothing" {
  limits = Limits.combine(Setting.number(30, :nearest), [
    rule("acme", :at_most(60)),
    rule("sales", :at_most(90)),
  ])
  expect limits.permits(:number(60)) and not limits.permits(:number(61))
}

test "with no rules, every value of the setting is legal" {
  limits = Limits.combine(Setting.choice(["a", "b"], "a", :down), [])
  expect limits.allowed() == :choices(["a", "b"])
}

test "a lower level that forces a value past a cap causes a clash" {
  rules = [rule("acme", :at_most(60)), rule("sales", :force(:number(90)))]
  expect Limits.combine(Setting.number(30, :nearest), rules) fails Clash { rules: [_, _] }
}

test "a restriction for another kind of setting is a mistake, and not a clash" {
  expect Limits.combine(Setting.list([], :nearest), [rule("acme", :at_most(60))]) fails :wrong_kind(
    "list"
  )
}
