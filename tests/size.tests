// Long lists, at sizes where work that grows faster than the input goes over a test's limits.

import limits { Limits, Rule, Setting }

fn names(count: Size) -> List<Text> { List.filled_by(count, at => "item {at}") }

test "a long forced list is checked against a long pool below it" {
  items = names(200_000)
  rules = [
    Rule { level: "acme", restriction: :force(:list(items)) },
    Rule { level: "sales", restriction: :only_members(items) },
  ]

  expect Limits.combine(Setting.list([], :nearest), rules).resolve(:list([])).value == :list(items)
}
