// What holds of every hierarchy. The laws about a series of changes are in proved.stet.

part of hierarchy

pub proof fn never_widens(org: Hierarchy, lower: Text, upper: Text, setting: Text, value: Value) {
  // Whatever is legal for a level is legal for every level above it.
  claim if org.is_within(lower, upper) and org.is_legal(lower, setting, value) {
    org.is_legal(upper, setting, value)
  }

  shares_ancestors(org.tree, lower, upper)
}

pub proof fn no_clash_is_missed(org: Hierarchy, level: Text, setting: Text) {
  decreases org.tree.chart.rank(level) + 1

  // Whoever has no legal value is at or under a level that `clashes` reports.
  claim if org.has_no_value(level, setting) {
    any report in org.clashes() {
      report.setting == setting and org.is_within(level, report.level)
    }
  }

  if org.parent(level) is some(above) { no_clash_is_missed(org, above, setting) }
}

pub proof fn nobody_is_under_themselves(org: Hierarchy, level: Text) {
  claim if org.parent(level) is some(above) {
    org.has_level(above) and not org.is_within(above, level)
  }

  if org.parent(level) is some(above) { ancestors_come_first(org.tree, above, level) }
}

// A hierarchy that has been reorganized answers as one that was built afresh in its shape.
pub proof fn history_is_forgotten(org: Hierarchy, afresh: Hierarchy, level: Text, setting: Text) {
  require org.knows(level, setting), org.keeps_levels_of(afresh)
  require every who: Text {
    org.has_level(who) == afresh.has_level(who) and org.parent(who) == afresh.parent(who)
  }

  claim org.outcome(level, setting) == afresh.outcome(level, setting)
  claim if org.rules(level, setting) returns ours and afresh.rules(level, setting) returns theirs {
    ours == theirs
  }

  parents_decide_path(org.tree, afresh.tree, level)
  outcome_follows_path(afresh, level, setting)
  path_decides(org.entries[setting], afresh.entries[setting], org.chart(), level)
  rules_follow_path(org.tree, org.entries[setting].rulebook, level)
  rules_follow_path(afresh.tree, afresh.entries[setting].rulebook, level)
}
