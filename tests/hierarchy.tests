import limits { Clash, Setting }
import ./acme { acme }

test "a restriction binds its own level and those under it, and no others" {
  var org = acme()
  org.restrict("sales", "timeout", :at_most(60))
  levels = ["acme", "sales", "legal", "ann", "bo", "cy"]
  expect levels.filter(level => not org.limits(level, "timeout").permits(:number(61)))
    == ["sales", "ann", "bo"]
}

test "rules are listed from the top down, whichever was added first" {
  var org = acme()
  org.restrict("ann", "timeout", :at_least(5))
  org.restrict("acme", "timeout", :at_most(60))
  expect org.rules("ann", "timeout").map(rule => rule.level) == ["acme", "ann"]
}

test "a lower level can't block a cap, and the clash lasts until one side is lifted" {
  var org = acme()
  org.restrict("sales", "timeout", :force(:number(90)))
  org.restrict("acme", "timeout", :at_most(60))
  expect org.limits("ann", "timeout") fails Clash { .. }
  expect org.limits("cy", "timeout").permits(:number(60))
  org.lift("sales", "timeout", :force(:number(90)))
  expect org.limits("ann", "timeout").permits(:number(60))
}

test "a looser cap doesn't displace the same level's tighter one" {
  var org = acme()
  for cap in [45, 60] { org.restrict("sales", "timeout", :at_most(cap)) }
  org.prefer("ann", "timeout", :number(90))
  expect org.resolve("ann", "timeout").value == :number(45)
  org.lift("sales", "timeout", :at_most(45))
  expect org.resolve("ann", "timeout").value == :number(60)
}

test "a misspelled name is refused, and isn't taken to have no limits" {
  var org = acme()
  expect org.limits("anne", "timeout") fails :unknown_level("anne")
  expect org.limits("ann", "time") fails :unknown_setting("time")
  expect org.restrict("acne", "timeout", :at_most(1)) fails :unknown_level("acne")
}

test "declaring a setting again doesn't wipe its restrictions" {
  var org = acme()
  org.restrict("acme", "timeout", :at_most(60))
  expect org.declare("timeout", Setting.number(1, :up)) fails :duplicate_setting("timeout")
  expect org.rules("ann", "timeout").size == 1
}

test "a preference is kept, and comes back as the limits loosen" {
  var org = acme()
  org.restrict("acme", "timeout", :at_most(60))
  org.restrict("sales", "timeout", :at_most(45))
  org.prefer("ann", "timeout", :number(90))
  expect org.resolve("ann", "timeout").value == :number(45)
  expect org.preference("ann", "timeout") == :number(90)
  org.lift("sales", "timeout", :at_most(45))
  expect org.resolve("ann", "timeout").value == :number(60)
  org.lift("acme", "timeout", :at_most(60))
  expect org.resolve("ann", "timeout").value == :number(90)
}

test "a level with no preference takes the closest one above it, or else the default" {
  var org = acme()
  for (level, minutes) in [("acme", 40), ("sales", 50), ("ann", 60)] {
    org.prefer(level, "timeout", :number(minutes))
  }

  for (level, minutes) in [("ann", 50), ("sales", 40), ("acme", 30)] {
    org.clear_preference(level, "timeout")
    expect org.resolve("ann", "timeout").value == :number(minutes)
    expect org.preference("ann", "timeout") is none
  }
}

test "the default is limited like any preference" {
  var org = acme()
  org.restrict("acme", "timeout", :at_most(10))
  expect "{org.resolve("bo", "timeout")}" == "10 (30 became 10 because acme allows at most 10)"
}

test "a preference of the wrong kind is refused, and the old one stays" {
  var org = acme()
  org.prefer("ann", "timeout", :number(90))
  expect org.prefer("ann", "timeout", :list([])) fails :wrong_kind("number")
  expect org.preference("ann", "timeout") == :number(90)
}

test "each clash is reported once, at the level where it starts" {
  var org = acme()
  org.restrict("sales", "timeout", :at_least(90))
  org.restrict("ann", "timeout", :at_least(100))
  org.restrict("cy", "timeout", :force(:number(61)))
  expect org.clashes() == []
  org.restrict("acme", "timeout", :at_most(60))
  expect org.clashes().map(report => "{report}") == [
    "timeout at sales: no value is legal: acme allows at most 60; sales requires at least 90",
    "timeout at cy: no value is legal: acme allows at most 60; cy forces 61",
  ]
}

test "clashes are reported for every setting that has one" {
  var org = acme()
  for setting in ["quota", "retries"] { org.declare(setting, Setting.number(0, :up)) }
  for (setting, level) in [("timeout", "sales"), ("retries", "sales"), ("retries", "cy")] {
    org.restrict("acme", setting, :at_most(60))
    org.restrict(level, setting, :at_least(90))
  }

  expect org.clashes().map(report => "{report.setting} at {report.level}")
    == ["timeout at sales", "retries at sales", "retries at cy"]
}

test "departments that disagree don't clash, since neither is under the other" {
  var org = acme()
  org.restrict("sales", "timeout", :at_least(90))
  org.restrict("legal", "timeout", :at_most(10))
  expect org.clashes() == []
}

test "the chart gives a level's parent, the levels directly under it, and the top levels" {
  var org = acme()
  org.add_level("globex", under: none)
  org.add_level("al", under: "sales")
  expect org.top_levels() == ["acme", "globex"]
  expect org.children_of("acme") == ["sales", "legal"]
  expect org.children_of("sales") == ["ann", "bo", "al"]
  expect org.children_of("ann") == []
  expect org.parent_of("ann") == "sales"
  expect org.parent_of("acme") is none
}

test "an unknown level isn't taken to be at the top, or to have nothing under it" {
  expect acme().parent_of("anne") fails :unknown_level("anne")
  expect acme().children_of("anne") fails :unknown_level("anne")
}
