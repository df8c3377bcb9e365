import limits { Clash, Setting }
import ./acme { acme }

test "a restriction binds its own level and those under it, and no others" {
  var org = acme()
  org.restrict("Finance", "timeout", :at_most(60))
  levels = ["Acme", "Finance", "Sales", "Ann", "Bob", "Cy"]
  expect levels.filter(level => not org.limits(level, "timeout").permits(:number(61)))
    == ["Finance", "Ann", "Bob"]
}

test "rules are listed from the top down, whichever was added first" {
  var org = acme()
  org.restrict("Ann", "timeout", :at_least(5))
  org.restrict("Acme", "timeout", :at_most(60))
  expect org.rules("Ann", "timeout").map(rule => rule.level) == ["Acme", "Ann"]
}

test "a lower level can't block a cap, and the clash lasts until one side is lifted" {
  var org = acme()
  org.restrict("Finance", "timeout", :force(:number(90)))
  org.restrict("Acme", "timeout", :at_most(60))
  expect org.limits("Ann", "timeout") fails Clash { .. }
  expect org.limits("Cy", "timeout").permits(:number(60))
  org.lift("Finance", "timeout", :force(:number(90)))
  expect org.limits("Ann", "timeout").permits(:number(60))
}

test "a looser cap doesn't displace the same level's tighter one" {
  var org = acme()
  for cap in [45, 60] { org.restrict("Finance", "timeout", :at_most(cap)) }
  org.prefer("Ann", "timeout", :number(90))
  expect org.resolve("Ann", "timeout").value == :number(45)
  org.lift("Finance", "timeout", :at_most(45))
  expect org.resolve("Ann", "timeout").value == :number(60)
}

test "a misspelled name is refused, and isn't taken to have no limits" {
  var org = acme()
  expect org.limits("Anne", "timeout") fails :unknown_level("Anne")
  expect org.limits("Ann", "time") fails :unknown_setting("time")
  expect org.restrict("Acne", "timeout", :at_most(1)) fails :unknown_level("Acne")
}

test "declaring a setting again doesn't wipe its restrictions" {
  var org = acme()
  org.restrict("Acme", "timeout", :at_most(60))
  expect org.declare("timeout", Setting.number(1, :up)) fails :duplicate_setting("timeout")
  expect org.rules("Ann", "timeout").size == 1
}

test "a preference is kept, and comes back as the limits loosen" {
  var org = acme()
  org.restrict("Acme", "timeout", :at_most(60))
  org.restrict("Finance", "timeout", :at_most(45))
  org.prefer("Ann", "timeout", :number(90))
  expect org.resolve("Ann", "timeout").value == :number(45)
  expect org.preference("Ann", "timeout") == :number(90)
  org.lift("Finance", "timeout", :at_most(45))
  expect org.resolve("Ann", "timeout").value == :number(60)
  org.lift("Acme", "timeout", :at_most(60))
  expect org.resolve("Ann", "timeout").value == :number(90)
}

test "a level with no preference takes the closest one above it, or else the default" {
  var org = acme()
  for (level, minutes) in [("Acme", 40), ("Finance", 50), ("Ann", 60)] {
    org.prefer(level, "timeout", :number(minutes))
  }

  for (level, minutes) in [("Ann", 50), ("Finance", 40), ("Acme", 30)] {
    org.clear_preference(level, "timeout")
    expect org.resolve("Ann", "timeout").value == :number(minutes)
    expect org.preference("Ann", "timeout") is none
  }
}

test "the default is limited like any preference" {
  var org = acme()
  org.restrict("Acme", "timeout", :at_most(10))
  expect "{org.resolve("Bob", "timeout")}" == "10 (30 became 10 because Acme allows at most 10)"
}

test "a preference of the wrong kind is refused, and the old one stays" {
  var org = acme()
  org.prefer("Ann", "timeout", :number(90))
  expect org.prefer("Ann", "timeout", :list([])) fails :wrong_kind("number")
  expect org.preference("Ann", "timeout") == :number(90)
}

test "each clash is reported once, at the level where it starts" {
  var org = acme()
  org.restrict("Finance", "timeout", :at_least(90))
  org.restrict("Ann", "timeout", :at_least(100))
  org.restrict("Cy", "timeout", :force(:number(61)))
  expect org.clashes() == []
  org.restrict("Acme", "timeout", :at_most(60))
  expect org.clashes().map(report => "{report}") == [
    "timeout at Finance: no value is legal: Acme allows at most 60; Finance requires at least 90",
    "timeout at Cy: no value is legal: Acme allows at most 60; Cy forces 61",
  ]
}

test "clashes are reported for every setting that has one" {
  var org = acme()
  for setting in ["quota", "retries"] { org.declare(setting, Setting.number(0, :up)) }
  for (setting, level) in [("timeout", "Finance"), ("retries", "Finance"), ("retries", "Cy")] {
    org.restrict("Acme", setting, :at_most(60))
    org.restrict(level, setting, :at_least(90))
  }

  expect org.clashes().map(report => "{report.setting} at {report.level}")
    == ["timeout at Finance", "retries at Finance", "retries at Cy"]
}

test "clashes go by who restricted the setting first, even if that was lifted" {
  var org = acme()
  org.restrict("Acme", "timeout", :at_most(60))
  org.restrict("Sales", "timeout", :at_least(5))
  org.lift("Sales", "timeout", :at_least(5))
  org.restrict("Finance", "timeout", :at_least(70))
  org.restrict("Sales", "timeout", :at_least(80))
  expect org.clashes().map(report => report.level) == ["Sales", "Finance"]
}

test "departments that disagree don't clash, since neither is under the other" {
  var org = acme()
  org.restrict("Finance", "timeout", :at_least(90))
  org.restrict("Sales", "timeout", :at_most(10))
  expect org.clashes() == []
}

test "the chart gives a level's parent, the levels directly under it, and the top levels" {
  var org = acme()
  org.add_level("Globex", under: none)
  org.add_level("Al", under: "Finance")
  expect org.top_levels() == ["Acme", "Globex"]
  expect org.children_of("Acme") == ["Finance", "Sales"]
  expect org.children_of("Finance") == ["Ann", "Bob", "Al"]
  expect org.children_of("Ann") == []
  expect org.parent_of("Ann") == "Finance"
  expect org.parent_of("Acme") is none
}

test "an unknown level isn't taken to be at the top, or to have nothing under it" {
  expect acme().parent_of("Anne") fails :unknown_level("Anne")
  expect acme().children_of("Anne") fails :unknown_level("Anne")
}
