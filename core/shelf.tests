// Level n is under level (n - 1) / 2, and each has a restriction.
type Level = Int where 0 <= it < 15

fn binary_tree() -> Hierarchy {
  var org = Hierarchy.new()
  org.declare("timeout", Setting.number(30, :nearest))
  org.add_level("0", under: none)
  for level in 1..15 { org.add_level("{level}", under: "{(level - 1) / 2}") }
  for level in 0..15 { org.restrict("{level}", "timeout", :at_most(level)) }
  org
}

// Whether a later use is of this level, or is the first to go through one directly under it.
fn is_still_needed(org: Hierarchy, level: Text, done: [Text], to_come: [Text]) -> Bool {
  (combined, needed) = (with_all_above(org, done), with_all_above(org, to_come))
  to_come.has(level)
    or org.children_of(level).any(child => needed.has(child) and not combined.has(child))
}

fn with_all_above(org: Hierarchy, levels: [Text]) -> List<Text> {
  levels.flat_map(level => org.rules(level, "timeout").map(rule => rule.level))
}

test "a shelf holds just the combined rules that will be needed again" (uses: [Level; 12]) {
  org = binary_tree()
  levels = uses.map(number => "{number}")
  entry = org.entries["timeout"]
  (draft, edition) = (org.tree.unchanged(), entry.rulebook.unchanged())
  var shelf = Shelf { scene: Scene { entry, draft, edition } }
  for use, level in levels { shelf.plan(level[..], use) }
  for use, level in levels {
    _ = shelf.outcome(Standing { source: level[..], wisher: none }, use)
    shelf.finish(level[..], use)

    (done, to_come) = (levels[..=use], levels[use + 1..])
    expected = with_all_above(org, done).filter(one => is_still_needed(org, one, done, to_come))
    expect Set.of(shelf.kept.keys().map(kept => "{kept else "no level"}")) == Set.of(expected)
  }
}
