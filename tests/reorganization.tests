import limits { Hierarchy, Refusal, Setting, Step }

fn acme() -> Hierarchy {
  var org = Hierarchy.new()
  org.add_level("Acme", under: none)
  for department in ["Finance", "Sales"] { org.add_level(department, under: "Acme") }
  for person in ["Ann", "Bob"] { org.add_level(person, under: "Finance") }
  org.add_level("Cy", under: "Sales")
  org.declare("timeout", Setting.number(30, :nearest))
  org.declare("plugins", Setting.list([], :nearest))
  org.restrict("Acme", "timeout", :at_most(60))
  org.restrict("Finance", "timeout", :at_most(45))
  org.restrict("Finance", "plugins", :require_members(["audit"]))
  org.prefer("Sales", "timeout", :number(50))
  org.prefer("Ann", "timeout", :number(90))
  org
}

// All that can be asked about the levels of acme().
fn answers(org: Hierarchy) -> List<Text> {
  var lines: List<Text> = ["{org.top_levels()} {org.clashes()}"]
  for level in ["Acme", "Finance", "Sales", "Ann", "Bob", "Cy"] {
    lines.push("{org.parent_of(level) else "nobody"} {org.children_of(level)}")
    for setting in ["timeout", "plugins"] {
      saved = org.preference(level, setting).map(value => "{value}") else "nothing"
      lines.push("{saved} {org.rules(level, setting)} {org.resolve(level, setting)}")
    }
  }

  lines
}

fn expect_refused(steps: [Step], refusal: Refusal) {
  var org = acme()
  expect org.reorganize(steps) fails found and found == refusal
  expect answers(org) == answers(acme())
}

test "someone who transfers keeps their preference, and their place in the order" {
  var org = acme()
  org.reorganize([:move("Ann", under: "Sales")])
  expect org.parent_of("Ann") == "Sales" and org.children_of("Sales") == ["Ann", "Cy"]
  expect org.preference("Ann", "timeout") == :number(90)
  expect org.resolve("Ann", "timeout").value == :number(60)

  org.reorganize([:move("Ann", under: "Finance")])
  expect org.resolve("Ann", "timeout").value == :number(45)
  expect org.children_of("Finance") == ["Ann", "Bob"]
}

test "a department takes its people along, even under one that was added later" {
  var org = acme()
  org.reorganize([:move("Finance", under: "Sales")])
  impacts = org.preview("Sales", "timeout", :add(:at_most(40)))
  expect impacts.map(impact => impact.level) == ["Finance", "Sales", "Ann", "Bob", "Cy"]
  expect impacts.all(impact => impact.after.value() == :number(40))
}

test "each step is taken on the result of those before it" {
  var org = acme()
  org.reorganize([:move("Ann", under: none), :move("Finance", under: "Ann")])
  expect org.top_levels() == ["Acme", "Ann"] and org.parent_of("Ann") is none
  expect org.parent_of("Finance") == "Ann"
}

test "no steps, or a move to where a level already is, does nothing" {
  var org = acme()
  org.reorganize([])
  org.reorganize([:move("Ann", under: "Finance"), :move("Acme", under: none)])
  expect answers(org) == answers(acme())
}

test "a level can't be moved under itself, or under anything below it" {
  below = each("Acme", "Sales", "Cy")
  expect_refused([:move("Acme", under: below)], Refusal { step: 1, reason: :under_itself("Acme") })
  expect_refused([:move("Finance", under: "Cy"), :move("Sales", under: "Bob")], Refusal {
    step: 2,
    reason: :under_itself("Sales"),
  })
}

test "an unknown name comes before the other reasons, and the first name before the second" {
  refusal = Refusal { step: 1, reason: :unknown_level("Di") }
  expect_refused([:move("Di", under: each("Acme", "Di", "Ed"))], refusal)
  expect_refused([:move("Acme", under: "Di")], refusal)
}
