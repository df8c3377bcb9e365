// A preview costs nothing for the rules that it has no bearing on. The sizes are such that paying
// for them each time goes over a test's time limit.

import limits { Change, Hierarchy, Restriction }
import ../../bench/common { numbered }
import ../acme { acme }

fn two_companies() -> Hierarchy {
  var org = acme(default_plugins: ["a", "b"])
  org.add_level("Globex", under: none)
  org
}

type Clutter = one_long_rule | many_levels | many_lifted

fn Clutter.add_under(self, edit org: Hierarchy, parent: Str) {
  count = if self == :one_long_rule { 1 } else { 50_000 }
  restriction = Restriction.ban_members(numbered("m", 500_000 / count))
  for level in numbered("other ", count) {
    org.add_level(level, under: parent)
    org.restrict(level, "plugins", restriction)
    if self == :many_lifted { org.lift(level, "plugins", restriction) }
  }
}

test "a preview costs nothing for the rules of levels that are neither above nor under it" {
  var org = two_companies()
  (own, other) = (Restriction.ban_members(["a"]), Restriction.ban_members(["b"]))
  org.restrict("Ann", "plugins", own)
  each(Clutter.all).add_under(edit org, each("Finance", "Sales", "Globex"))

  changes: List<Change> = [:add(other), :lift(own), :replace(own, other)]
  for _ in 0..3_000 {
    for change in changes { expect org.preview("Ann", "plugins", change).size == 1 }
    expect org.preview_reorganization([:move("Bob", under: "Ann")]).size == 1
  }
}

test "a transfer that leaves someone's rules and wish alone costs its preview nothing for them" {
  var org = two_companies()
  org.restrict("Acme", "plugins", :ban_members(numbered("m", 100_000)))
  for _ in 0..20_000 {
    expect org.preview_reorganization([:move("Ann", under: "Sales")]) == []
  }
}
