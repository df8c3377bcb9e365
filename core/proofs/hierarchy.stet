// Lemmas for the claims of a Hierarchy. Most go by induction up the tree.

part of hierarchy

proof fn closest_is_inherited(org: Hierarchy, level: Str, setting: Str) {
  require org.entries.has(setting)
  decreases org.tree.order(level) + 1
  claim org.wanted_by(level, setting) == org.entries[setting].last_saved(org.tree.path(level))

  if org.parent(level) is some(above) { closest_is_inherited(org, above, setting) }
}

proof fn rules_follow_path(tree: Tree, rulebook: Rulebook, level: Str) {
  decreases tree.order(level) + 1
  claim rulebook.along(tree.path(level)) == rulebook.rules_for(tree, level)

  if tree.parent(level) is some(above) { rules_follow_path(tree, rulebook, above) }
}
