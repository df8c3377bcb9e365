// Lemmas for the claims of a Hierarchy. Most go by induction up the tree.

part of hierarchy

proof fn closest_is_inherited(org: Hierarchy, level: Str, setting: Str) {
  require org.entries.has(setting)
  decreases org.tree.chart.rank(level) + 1
  claim org.wanted_by(level, setting) == org.entries[setting].last_saved(org.tree.path(level))

  if org.parent(level) is some(above) { closest_is_inherited(org, above, setting) }
}

proof fn rules_follow_path(tree: Tree, rulebook: Rulebook, level: Str) {
  claim rulebook.unchanged().along(tree.path(level)) == rulebook.rules_for(tree, level)

  // It's the next lemma, for the edition that changes nothing.
  edition_follows_path(tree, rulebook, rulebook.unchanged(), level)
}

// An edition gives a level the same rules as a rulebook that agrees with it from there up.
proof fn edition_follows_path(tree: Tree, rulebook: Rulebook, edition: Edition, level: Str) {
  decreases tree.chart.rank(level) + 1
  claim if (every top: Text {
    if tree.is_within(level, top) { edition.imposed_by(top) == rulebook.imposed_by(top) }
  }) {
    edition.along(tree.path(level)) == rulebook.rules_for(tree, level)
  }

  if tree.parent(level) is some(above) { edition_follows_path(tree, rulebook, edition, above) }
}

proof fn rules_are_inherited(tree: Tree, rulebook: Rulebook, level: Str) {
  decreases tree.chart.rank(level) + 1
  claim every rule: Rule {
    rulebook.rules_for(tree, level).has(rule)
      == (rulebook.has(rule) and tree.is_within(level, rule.level))
  }

  if tree.parent(level) is some(above) { rules_are_inherited(tree, rulebook, above) }
}

proof fn rules_decide_legality(org: Hierarchy, level: Str, setting: Str) {
  require org.entries.has(setting)

  spec entry = org.entries[setting]
  spec rules = entry.rulebook.rules_for(org.tree, level)

  claim org.has_no_value(level, setting) == are_contradictory(entry.setting.kind, rules)

  rules_are_inherited(org.tree, entry.rulebook, level)
}

proof fn clash_is_inherited(org: Hierarchy, level: Str, setting: Str, clash: Clash) {
  require org.is_fair(level, setting, clash), every rule in clash.rules { rule.level != level }
  claim org.parent(level) is some(above) and org.has_no_value(above, setting)

  spec entry = org.entries[setting]
  prove not entry.setting.kind.is_legal(entry.setting.default, clash.rules)
  if org.parent(level) is some(above) {
    prove every rule in clash.rules { org.binds(above, setting, rule) }
  }
}

proof fn runs_out_by_own_rule(org: Hierarchy, level: Str, setting: Str) {
  require org.runs_out_at(level, setting)
  claim not org.entries[setting].rulebook.imposed_by(level).is_empty()
}

// If a level's parent has no value either, the level isn't blamed.
proof fn highest_clash_spares_heirs(org: Hierarchy, level: Str, setting: Str, clash: Clash) {
  require org.entries.has(setting)

  spec entry = org.entries[setting]
  spec rules = entry.rulebook.rules_for(org.tree, level)

  require clash.is_highest_in(entry.setting.kind, rules)

  claim if org.parent(level) is some(above) and org.has_no_value(above, setting) {
    every rule in clash.rules { rule.level != level }
  }

  if org.parent(level) is some(above) {
    spec inherited = entry.rulebook.rules_for(org.tree, above)
    rules_decide_legality(org, above, setting)
    rules_are_inherited(org.tree, entry.rulebook, above)
    ancestors_come_first(org.tree, above, level)
    prove rules[..inherited.size] == inherited
  }
}

proof fn other_branches_keep_their_rules(
  tree: Tree,
  a: Rulebook,
  b: Rulebook,
  top: Str,
  level: Str,
) {
  require every other: Text { other == top or a.imposed_by(other) == b.imposed_by(other) }
  decreases tree.chart.rank(level) + 1
  claim tree.is_within(level, top) or a.rules_for(tree, level) == b.rules_for(tree, level)
  claim a.imposed_by(top) != b.imposed_by(top)
    or a.rules_for(tree, level) == b.rules_for(tree, level)

  if tree.parent(level) is some(above) { other_branches_keep_their_rules(tree, a, b, top, above) }
}

proof fn rules_leave_wishes_alone(a: Hierarchy, b: Hierarchy, level: Str, setting: Str) {
  require identical(a.tree, b.tree), identical(a.declared(setting), b.declared(setting))
  require every who: Text { a.saved(who, setting) == b.saved(who, setting) }
  decreases a.tree.chart.rank(level) + 1
  claim a.wanted_by(level, setting) == b.wanted_by(level, setting)

  if a.parent(level) is some(above) { rules_leave_wishes_alone(a, b, above, setting) }
}

proof fn outcome_follows_path(org: Hierarchy, level: Str, setting: Str) {
  require org.entries.has(setting)
  claim org.outcome(level, setting) == org.outcome_in(org.chart(), level, setting)

  closest_is_inherited(org, level, setting)
  rules_follow_path(org.tree, org.entries[setting].rulebook, level)
}

proof fn change_is_foreseen(
  org: Hierarchy,
  earlier: Hierarchy,
  proposed: Edition,
  setting: Str,
  level: Str,
) {
  require org.entries.has(setting), earlier.entries.has(setting), identical(org.tree, earlier.tree)
  require identical(org.declared(setting), earlier.declared(setting))
  require org.wanted_by(level, setting) == earlier.wanted_by(level, setting)
  require every who: Text {
    proposed.imposed_by(who) == org.entries[setting].rulebook.imposed_by(who)
  }

  claim org.outcome(level, setting) == earlier.outcome_under(proposed, level, setting)

  closest_is_inherited(earlier, level, setting)
  edition_follows_path(org.tree, org.entries[setting].rulebook, proposed, level)
}

// What `apply` claims of everyone's outcomes follows from what it did to the one rulebook.
proof fn only_the_rules_differ(
  org: Hierarchy,
  earlier: Hierarchy,
  level: Str,
  setting: Str,
  change: Change,
) {
  require org.is_after(earlier, level, setting, change), identical(org.tree, earlier.tree)
  require identical(org.declared(setting), earlier.declared(setting))
  require every who: Text { org.saved(who, setting) == earlier.saved(who, setting) }

  spec (before, after) = (earlier.entries[setting].rulebook, org.entries[setting].rulebook)

  claim if earlier.entries[setting].proposal(level, change) returns proposed {
    every who: Text {
      org.outcome(who, setting) == earlier.outcome_under(proposed, who, setting)
    }
  }

  claim if after.imposed_by(level) == before.imposed_by(level) {
    org.has_outcomes_of(earlier, setting)
  }

  prove every who: Text {
    org.wanted_by(who, setting) == earlier.wanted_by(who, setting)
  } by {
    rules_leave_wishes_alone(org, earlier, who, setting)
  }

  prove every who: Text {
    if earlier.entries[setting].proposal(level, change) returns proposed {
      org.outcome(who, setting) == earlier.outcome_under(proposed, who, setting)
    }
  } by {
    if earlier.entries[setting].proposal(level, change) returns proposed {
      change_is_foreseen(org, earlier, proposed, setting, who)
    }
  }

  prove every who: Text {
    if after.imposed_by(level) == before.imposed_by(level) {
      after.rules_for(org.tree, who) == before.rules_for(org.tree, who)
    }
  } by {
    other_branches_keep_their_rules(org.tree, after, before, level, who)
  }
}

proof fn path_decides(a: Entry, b: Entry, chart: Chart, level: Str) {
  require chart.has(level), identical(a.setting, b.setting)
  require every who: Text {
    if chart.has(who) { a.agrees_with(b, who) }
  }

  decreases chart.rank(level) + 1

  spec path = chart.path(level)

  claim a.rulebook.unchanged().along(path) == b.rulebook.unchanged().along(path)
    and a.last_saved(path) == b.last_saved(path)

  if chart.parent(level) is some(above) { path_decides(a, b, chart, above) }
}

proof fn only_the_chart_differs(org: Hierarchy, earlier: Hierarchy) {
  require org.keeps_levels_of(earlier)
  claim org.has_outcomes_foreseen_by(earlier)

  prove every setting: Text {
    every level: Text {
      if org.knows(level, setting) {
        org.outcome(level, setting) == earlier.outcome_in(org.chart(), level, setting)
      }
    }
  } by {
    outcome_is_foreseen(org, earlier, level, setting)
  }
}

proof fn outcome_is_foreseen(org: Hierarchy, earlier: Hierarchy, level: Str, setting: Str) {
  require org.keeps_levels_of(earlier)
  claim if org.knows(level, setting) {
    org.outcome(level, setting) == earlier.outcome_in(org.chart(), level, setting)
  }

  if org.knows(level, setting) {
    outcome_follows_path(org, level, setting)
    path_decides(org.entries[setting], earlier.entries[setting], org.chart(), level)
  }
}

proof fn only_sources_matter(edition: Edition, chain: [Text]) {
  decreases chain.size
  claim edition.along(chain.filter(level => not edition.imposed_by(level).is_empty()))
    == edition.along(chain)

  if not chain.is_empty() { only_sources_matter(edition, chain[..chain.size - 1]) }
}

proof fn parents_decide_path(a: Tree, b: Tree, level: Str) {
  require every who: Text { a.parent(who) == b.parent(who) }
  decreases a.chart.rank(level) + 1
  claim a.path(level) == b.path(level)

  if a.parent(level) is some(above) { parents_decide_path(a, b, above) }
}
