import ./policy { Policy }
import ./restriction { Restriction }

fn rule(level: Str, restriction: Restriction) -> Rule { Rule { level, restriction } }

test "a lower level's looser cap widens nothing" {
  limits = Limits.combine(Setting.number(30, :nearest), [
    rule("acme", :at_most(60)),
    rule("sales", :at_most(90)),
  ])
  expect limits.permits(:number(60)) and not limits.permits(:number(61))
}

test "with no rules, every value of the setting is legal" {
  limits = Limits.combine(Setting.choice(["a", "b"], "a", :down), [])
  expect limits.allowed() == :choices(["a", "b"])
}

test "a lower level that forces a value past a cap causes a clash" {
  rules = [rule("acme", :at_most(60)), rule("sales", :force(:number(90)))]
  expect Limits.combine(Setting.number(30, :nearest), rules) fails Clash { rules: [_, _] }
}

test "a restriction for another kind of setting is a mistake, and not a clash" {
  expect Limits.combine(Setting.list([], :nearest), [rule("acme", :at_most(60))]) fails :wrong_kind(
    "list"
  )
}

test "a mistake is refused wherever it is in the chain, even below a clash" {
  mistakes: List<(Restriction, Problem)> = [
    (:only_choices(["team", "pubilc"]), :unknown_option("pubilc")),
    (:force(:choice("Team")), :unknown_option("Team")),
    (:at_most(1), :wrong_kind("choice")),
  ]

  (mistake, expected) = each(mistakes)
  setting = Setting.choice(["private", "team", "public"], "team", :down)
  var rules: List<Rule> = [
    rule("acme", :only_choices(["private", "team"])),
    rule("sales", :only_choices([each("team", "public")])),
  ]
  rules.insert(each(0..3), rule("east", mistake))
  expect Limits.combine(setting, rules) fails Problem(problem) and problem == expected
}

test "each level that moves a value is named, and the others aren't" {
  rules = [rule("acme", :at_most(50)), rule("sales", :at_least(10)), rule("east", :step(20, 0))]

  // The preference is on east's step, but the value that acme leaves isn't.
  resolution = Limits.combine(Setting.number(20, :nearest), rules).resolve(:number(100))
  expect "{resolution}"
    == "40 (100 became 50 because acme allows at most 50; "
      + "50 became 40 because east requires steps of 20)"
}

test "a value isn't rounded twice" {
  // 14 rounds to 16 and that would round to 20, but 10 is nearer to what was wanted.
  rules = [rule("acme", :only_numbers([10, 16, 20])), rule("sales", :step(10, 0))]
  expect Limits.combine(Setting.number(0, :nearest), rules).resolve(:number(14)).value
    == :number(10)
}

test "a choice moves by its position among all of the options" {
  (policy, expected) =
    each((Policy.nearest, "d"), (Policy.down, "a"), (Policy.up, "d"), (Policy.reset, "e"))
  setting = Setting.choice(["a", "b", "c", "d", "e"], "e", policy)
  limits = Limits.combine(setting, [rule("acme", :only_choices(["e", "a", "d"]))])
  expect limits.resolve(:choice("c")).value == :choice(expected)
}

test "reset keeps a legal preference, and never falls back on an illegal default" {
  limits = Limits.combine(Setting.number(5, :reset), [
    rule("acme", :at_least(10)),
    rule("acme", :at_most(60)),
  ])
  expect "{limits.resolve(:number(45))}" == "45"
  expect limits.resolve(:number(90)).value == :number(10)
}

test "a list is repaired, or reset and then repaired" {
  rules = [rule("acme", :require_members(["audit"]))]
  wanted = Value.list(["vim"])
  expect Limits.combine(Setting.list(["git"], :nearest), rules).resolve(wanted).value
    == :list(["vim", "audit"])
  expect Limits.combine(Setting.list(["git"], :reset), rules).resolve(wanted).value
    == :list(["git", "audit"])
}

test "a list's repeats are kept, and count when it's forced" {
  setting = Setting.list([], :nearest)
  rules = [rule("acme", :only_members(["a", "c"])), rule("sales", :require_members(["c", "c"]))]
  expect Limits.combine(setting, rules).resolve(:list(["a", "b", "a"])).value
    == :list(["a", "a", "c"])

  twice = rule("acme", :force(:list(["a", "a"])))
  expect Limits.combine(setting, [twice]).resolve(:list(["a"])).value == :list(["a", "a"])
  expect Limits.combine(setting, [twice, rule("sales", :force(:list(["a"])))]) fails Clash { .. }
}

test "a preference of the wrong kind is refused" {
  expect Limits.combine(Setting.number(0, :up), []).resolve(:choice("1")) fails :wrong_kind(
    "number"
  )
}
