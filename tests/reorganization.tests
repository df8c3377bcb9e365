import limits { Hierarchy, Refusal, Rule, Step }
import ./acme { acme }

fn with_rules() -> Hierarchy {
  var org = acme()
  org.restrict("Acme", "timeout", :at_most(60))
  org.restrict("Finance", "timeout", :at_most(45))
  org.restrict("Finance", "plugins", :require_members(["audit"]))
  org.prefer("Sales", "timeout", :number(50))
  org.prefer("Ann", "timeout", :number(90))
  org
}

// All that can be asked about Acme's levels.
fn answers(org: Hierarchy) -> List<Text> {
  var lines: List<Text> = ["{org.top_levels()} {org.clashes()}"]
  for level in ["Acme", "Finance", "Sales", "Ann", "Bob", "Cy"] {
    lines.push("{org.parent_of(level) else "nobody"} {org.children_of(level)}")
    for setting in ["timeout", "plugins"] {
      saved = org.preference(level, setting).map(value => "{value}") else "nothing"
      lines.push("{saved} {org.rules(level, setting)} {org.resolve(level, setting)}")
    }
  }

  lines
}

fn preview(org: Hierarchy, steps: [Step]) -> List<Text> {
  org.preview_reorganization(steps).map(impact => "{impact}")
}

fn expect_refused(steps: [Step], refusal: Refusal) {
  var org = with_rules()
  expect org.preview_reorganization(steps) fails found and found == refusal
  expect org.reorganize(steps) fails found and found == refusal
  expect answers(org) == answers(with_rules())
}

test "someone who transfers keeps their preference, and their place in the order" {
  var org = with_rules()
  org.reorganize([:move("Ann", under: "Sales")])
  expect org.parent_of("Ann") == "Sales" and org.children_of("Sales") == ["Ann", "Cy"]
  expect org.preference("Ann", "timeout") == :number(90)
  expect org.resolve("Ann", "timeout").value == :number(60)

  org.reorganize([:move("Ann", under: "Finance")])
  expect org.resolve("Ann", "timeout").value == :number(45)
  expect org.children_of("Finance") == ["Ann", "Bob"]
}

test "a department takes its people along, even under one that was added later" {
  var org = with_rules()
  org.reorganize([:move("Finance", under: "Sales")])
  impacts = org.preview("Sales", "timeout", :add(:at_most(40)))
  expect impacts.map(impact => impact.level) == ["Finance", "Sales", "Ann", "Bob", "Cy"]
  expect impacts.all(impact => impact.after.value() == :number(40))
}

test "each step is taken on the result of those before it" {
  var org = with_rules()
  org.reorganize([:move("Ann", under: none), :move("Finance", under: "Ann")])
  expect org.top_levels() == ["Acme", "Ann"] and org.parent_of("Ann") is none
  expect org.parent_of("Finance") == "Ann"
}

test "no steps, or a move to where a level already is, does nothing" {
  var org = with_rules()
  org.reorganize([])
  org.reorganize([:move("Ann", under: "Finance"), :move("Acme", under: none)])
  expect answers(org) == answers(with_rules())
}

test "a level can't be moved under itself, or under anything below it" {
  below = each("Acme", "Sales", "Cy")
  expect_refused([:move("Acme", under: below)], Refusal { step: 1, reason: :under_itself("Acme") })
  expect_refused([:move("Finance", under: "Cy"), :move("Sales", under: "Bob")], Refusal {
    step: 2,
    reason: :under_itself("Sales"),
  })
}

test "an unknown name comes before the other reasons, and the first name before the second" {
  refusal = Refusal { step: 1, reason: :unknown_level("Di") }
  expect_refused([:move("Di", under: each("Acme", "Di", "Ed"))], refusal)
  expect_refused([:move("Acme", under: "Di")], refusal)
}

test "a move that leaves someone with no value is made, and removing them ends the clash" {
  var org = with_rules()
  org.restrict("Cy", "timeout", :at_least(50))
  org.reorganize([:move("Cy", under: "Finance")])
  expect org.clashes().map(report => "{report}")
    == ["timeout at Cy: no value is legal: Finance allows at most 45; Cy requires at least 50"]

  org.reorganize([:remove("Cy")])
  expect org.clashes() == []
  org.add_level("Cy", under: "Finance")
  expect org.resolve("Cy", "timeout").value == :number(30)
}

test "a removed level is unknown, and its name comes back as a new level" {
  var org = with_rules()
  org.prefer("Ann", "plugins", :list(["vim"]))
  org.reorganize([:remove("Ann")])
  expect org.resolve("Ann", "timeout") fails :unknown_level("Ann")
  expect org.parent_of("Ann") fails :unknown_level("Ann")
  expect org.add_level("Di", under: "Ann") fails :unknown_level("Ann")

  org.add_level("Ann", under: "Finance")
  expect org.children_of("Finance") == ["Bob", "Ann"]
  for setting in ["timeout", "plugins"] { expect org.preference("Ann", setting) is none }
}

test "a department can be removed once earlier steps have emptied it" {
  var org = with_rules()
  org.reorganize([:move("Ann", under: "Sales"), :remove("Bob"), :remove("Finance")])
  expect org.children_of("Acme") == ["Sales"]
}

test "a level can't be removed while anything is under it, even if that has just arrived" {
  expect_refused([:remove("Finance")], Refusal { step: 1, reason: :has_children("Finance") })
  expect_refused([:move("Ann", under: "Cy"), :remove("Cy")], Refusal {
    step: 2,
    reason: :has_children("Cy"),
  })
}

test "a refusal undoes the steps before it" {
  expect_refused(
    [:move("Ann", under: "Sales"), :remove("Bob"), :move("Acme", under: "Ann")],
    Refusal { step: 3, reason: :under_itself("Acme") },
  )
}

test "a step can't name a level that an earlier one removed" {
  steps: List<Step> = [:move("Bob", under: "Sales"), :move("Ann", under: "Bob"), :remove("Bob")]
  expect_refused([:remove("Bob"), steps[each(0..steps.size)]], Refusal {
    step: 2,
    reason: :unknown_level("Bob"),
  })
}

test "a leaver doesn't reorder the others, in the chart, in a preview or in the clashes" {
  var org = with_rules()
  for person in ["Di", "Ed", "Flo"] { org.add_level(person, under: "Finance") }
  for person in ["Bob", "Ed", "Di", "Flo"] { org.restrict(person, "timeout", :at_least(50)) }
  org.reorganize([:remove("Bob")])
  expect org.children_of("Finance") == ["Ann", "Di", "Ed", "Flo"]
  expect org.preview("Finance", "timeout", :lift(:at_most(45))).map(impact => impact.level)
    == ["Ann", "Di", "Ed", "Flo"]
  expect org.clashes().map(report => report.level) == ["Ed", "Di", "Flo"]
}

test "a merge hands over the people, and not the restrictions" {
  var org = with_rules()
  org.reorganize([:merge("Finance", into: "Sales")])
  expect org.children_of("Sales") == ["Ann", "Bob", "Cy"]
  expect org.resolve("Finance", "timeout") fails :unknown_level("Finance")

  org.add_level("Finance", under: "Acme")
  expect org.children_of("Finance") == []
  expect org.rules("Finance", "timeout") == [Rule { level: "Acme", restriction: :at_most(60) }]
  expect org.rules("Finance", "plugins") == []
  expect org.children_of("Acme") == ["Sales", "Finance"]
}

test "a merge takes those who have just arrived, and not those who have just left" {
  var org = with_rules()
  org.reorganize([
    :move("Cy", under: "Finance"),
    :move("Ann", under: none),
    :merge("Finance", into: "Sales"),
    :merge("Sales", into: "Acme"),
  ])

  expect org.children_of("Acme") == ["Bob", "Cy"] and org.top_levels() == ["Acme", "Ann"]
}

test "a level can't be merged into itself or into anything below it, even if it's empty" {
  for (level, into) in [("Acme", "Sales"), ("Sales", "Sales"), ("Acme", "Cy"), ("Cy", "Cy")] {
    expect_refused([:merge(level, into)], Refusal { step: 1, reason: :under_itself(level) })
  }

  expect_refused([:merge("Cy", into: "Di")], Refusal { step: 1, reason: :unknown_level("Di") })
}

test "a transfer's preview has each setting, with the outcomes before and after" {
  org = with_rules()
  transfer = Step.move("Ann", under: "Sales")
  expect preview(org, [transfer]) == [
    "timeout at Ann: 45 -> 60 (90 became 60 because Acme allows at most 60)",
    "plugins at Ann: [audit] -> []",
  ]

  expect org.preview_reorganization([transfer]).map(impact => "{impact.before}")
    == ["timeout", "plugins"].map(setting => "{org.resolve("Ann", setting)}")
  expect answers(org) == answers(with_rules())
}

test "a preview reaches those who are taken along, unless their value stays" {
  expect preview(with_rules(), [:move("Finance", under: "Sales")]) == [
    "timeout at Finance: 30 -> 45 (50 became 45 because Finance allows at most 45)",
    "timeout at Bob: 30 -> 45 (50 became 45 because Finance allows at most 45)",
  ]
}

test "a merge's preview leaves out the level that goes" {
  expect preview(with_rules(), [:merge("Finance", into: "Sales")]) == [
    "timeout at Ann: 45 -> 60 (90 became 60 because Acme allows at most 60)",
    "timeout at Bob: 30 -> 50",
    "plugins at Ann: [audit] -> []",
    "plugins at Bob: [audit] -> []",
  ]
}

test "a preview shows a value that's lost to a clash, and one that comes back" {
  var org = with_rules()
  org.restrict("Cy", "timeout", :at_least(50))
  expect preview(org, [:move("Cy", under: "Finance")]) == [
    "timeout at Cy: 50 -> no value is legal: Finance allows at most 45; Cy requires at least 50",
    "plugins at Cy: [] -> [audit] ([] became [audit] because Finance requires the members [audit])",
  ]

  org.reorganize([:move("Cy", under: "Finance")])
  expect preview(org, [:move("Cy", under: "Sales")])
    == ["timeout at Cy: no value -> 50", "plugins at Cy: [audit] -> []"]
}

test "a preview compares now with the end of the last step" {
  transfer = Step.move("Ann", under: "Sales")
  expect preview(with_rules(), []) == []
  expect preview(with_rules(), [transfer, :move("Ann", under: "Finance")]) == []
  expect preview(with_rules(), [transfer, :remove("Bob"), :remove("Finance")])
    == preview(with_rules(), [transfer])
  expect preview(with_rules(), [:move("Finance", under: "Sales"), :remove("Bob")]).size == 1
}

test "a preview keeps the order that levels were added in, whoever ends up on top" {
  expect preview(with_rules(), [:move("Ann", under: none), :move("Finance", under: "Ann")]) == [
    "timeout at Finance: 30 -> 45 (90 became 45 because Finance allows at most 45)",
    "timeout at Ann: 45 -> 90",
    "timeout at Bob: 30 -> 45 (90 became 45 because Finance allows at most 45)",
    "plugins at Ann: [audit] -> []",
  ]
}

test "a merge can lose a limit, though its preview is empty" {
  var org = acme()
  org.restrict("Finance", "timeout", :at_most(45))
  merge = Step.merge("Finance", into: "Sales")
  expect preview(org, [merge]) == []
  expect not org.limits("Ann", "timeout").permits(:number(90))
  org.reorganize([merge])
  expect org.limits("Ann", "timeout").permits(:number(90))
}

test "someone who inherits another preference is listed only if it gives another value" {
  var org = acme()
  org.restrict("Acme", "timeout", :at_most(45))
  org.prefer("Finance", "timeout", :number(50))
  cases: List<(Int, List<Text>)> = [(50, []), (90, []), (40, ["timeout at Ann: 45 -> 40"])]
  for (saved, expected) in cases {
    org.prefer("Sales", "timeout", :number(saved))
    expect preview(org, [:move("Ann", under: "Sales")]) == expected
  }
}
