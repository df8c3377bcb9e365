import limits { Change, Clash, Outcome }
import ./acme { acme }

test "a preview lists just those whose value would change, and changes nothing" {
  var org = acme()
  for person in ["Ann", "Cy"] { org.prefer(person, "timeout", :number(90)) }
  expect org.preview("Finance", "timeout", :add(:at_most(60))).map(impact => "{impact}")
    == ["Ann: 90 -> 60 (90 became 60 because Finance allows at most 60)"]
  expect org.resolve("Ann", "timeout").value == :number(90)
}

test "someone who's already held lower isn't affected by a new cap" {
  var org = acme()
  org.prefer("Ann", "timeout", :number(90))
  org.restrict("Finance", "timeout", :at_most(45))
  expect org.preview("Acme", "timeout", :add(:at_most(60))) == []
}

test "a preview shows who would be left with no value" {
  var org = acme()
  org.restrict("Sales", "timeout", :force(:number(90)))
  expect org.preview("Acme", "timeout", :add(:at_most(60))).map(impact => "{impact}") == [
    "Sales: 90 -> no value is legal: Acme allows at most 60; Sales forces 90",
    "Cy: 90 -> no value is legal: Acme allows at most 60; Sales forces 90",
  ]
}

test "loosening and lifting can be previewed too" {
  var org = acme()
  org.restrict("Acme", "timeout", :at_most(60))
  org.restrict("Cy", "timeout", :at_least(70))
  expect org.preview("Cy", "timeout", :lift(:at_least(70))).map(impact => "{impact}")
    == ["Cy: no value -> 30"]
  expect org.preview("Acme", "timeout", :replace(:at_most(60), :at_most(80)))
      .map(impact => "{impact}")
    == ["Cy: no value -> 70 (30 became 70 because Cy requires at least 70)"]
}

test "a preview leaves out someone who only goes from one clash to another" {
  var org = acme()
  org.restrict("Acme", "timeout", :at_most(60))
  org.restrict("Sales", "timeout", :at_most(65))
  org.restrict("Cy", "timeout", :at_least(70))
  expect org.resolve("Cy", "timeout") fails Clash(clash)
    and "{clash}" == "no value is legal: Acme allows at most 60; Cy requires at least 70"
  expect org.preview("Acme", "timeout", :lift(:at_most(60))) == []

  org.lift("Acme", "timeout", :at_most(60))
  expect org.resolve("Cy", "timeout") fails Clash(clash)
    and "{clash}" == "no value is legal: Sales allows at most 65; Cy requires at least 70"
}

test "replacing a restriction with itself affects nobody" {
  var org = acme()
  for plugin in ["audit", "vpn"] { org.restrict("Acme", "plugins", :require_members([plugin])) }
  unedited = Change.replace(:require_members(["audit"]), :require_members(["audit"]))
  expect org.preview("Acme", "plugins", unedited) == []
  org.apply("Acme", "plugins", unedited)
  expect org.resolve("Ann", "plugins").value == :list(["audit", "vpn"])
}

test "a replacement goes last, which can reorder everyone's list" {
  var org = acme()
  for plugin in ["audit", "vpn"] { org.restrict("Acme", "plugins", :require_members([plugin])) }
  change = Change.replace(:require_members(["audit"]), :require_members(["audit", "vpn"]))
  impacts = org.preview("Acme", "plugins", change)
  expect impacts.map(impact => impact.level) == ["Acme", "Finance", "Sales", "Ann", "Bob", "Cy"]
  for impact in impacts {
    expect impact.before.value() == :list(["audit", "vpn"])
    expect impact.after.value() == :list(["vpn", "audit"])
  }
}

test "a change that would be refused can't be previewed" {
  expect acme().preview("Acme", "timeout", :lift(:at_most(1))) fails :unknown_rule(_)
  expect acme().preview("Acme", "timeout", :add(:only_members([]))) fails :wrong_kind("number")
  expect acme().preview("Acne", "timeout", :add(:at_most(1))) fails :unknown_level("Acne")
}

test "people who end at the same value each get their own explanation" {
  var org = acme()
  org.add_level("Di", under: "Finance")
  for department in ["Finance", "Sales"] { org.restrict(department, "timeout", :at_most(60)) }
  for person in ["Ann", "Bob", "Cy", "Di"] {
    org.prefer(person, "timeout", :number(if person == "Bob" { 70 } else { 90 }))
  }

  org.restrict("Di", "timeout", :step(25, origin: 0))
  impacts = org.preview("Acme", "timeout", :add(:at_most(45)))
  expect impacts.map(impact => "{impact.level}: {impact.before}") == [
    "Ann: 60 (90 became 60 because Finance allows at most 60)",
    "Bob: 60 (70 became 60 because Finance allows at most 60)",
    "Cy: 60 (90 became 60 because Sales allows at most 60)",
    "Di: 50 (90 became 60 because Finance allows at most 60; "
      + "60 became 50 because Di requires steps of 25)",
  ]

  expect impacts.map(impact => "{impact.level}: {impact.after}") == [
    "Ann: 45 (90 became 45 because Acme allows at most 45)",
    "Bob: 45 (70 became 45 because Acme allows at most 45)",
    "Cy: 45 (90 became 45 because Acme allows at most 45)",
    "Di: 25 (90 became 45 because Acme allows at most 45; "
      + "45 became 25 because Di requires steps of 25)",
  ]
}

test "a shared outcome is read like a plain one, and compared by its `.value`" {
  var org = acme()
  org.prefer("Bob", "timeout", :number(90))
  expect org.preview("Finance", "timeout", :add(:at_most(60))) is [impact]
    and impact.after.value() == :number(60)
    and impact.after is :resolved(resolution)
    and resolution.value == :number(60)
    and resolution.adjustments[0].rule.level == "Finance"
    and impact.before.value == Outcome.resolved(org.resolve("Bob", "timeout"))
}
