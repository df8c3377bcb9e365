// The terms that a Hierarchy's claims are written in. None of this is ever run.

part of hierarchy

pub spec fn Hierarchy.knows(self, level: Str, setting: Str) -> Bool {
  @tree.has(level) and @entries.has(setting)
}

pub spec fn Hierarchy.has_level(self, level: Str) -> Bool { @tree.has(level) }

pub spec fn Hierarchy.parent(self, level: Str) -> Str? { @tree.parent(level) }

pub spec fn Hierarchy.chart(self) -> Chart { @tree.chart }

pub spec fn Hierarchy.declared(self, setting: Str) -> Setting? { @entries.get(setting)?.setting }

pub spec fn Hierarchy.is_within(self, level: Str, top: Str) -> Bool { @tree.is_within(level, top) }

pub spec fn Hierarchy.imposes(self, setting: Str, rule: Rule) -> Bool {
  @entries.get(setting) is some(entry) and entry.rulebook.has(rule)
}

pub spec fn Hierarchy.binds(self, level: Str, setting: Str, rule: Rule) -> Bool {
  @imposes(setting, rule) and @is_within(level, rule.level)
}

pub spec fn Hierarchy.is_legal(self, level: Str, setting: Str, value: Value) -> Bool {
  @knows(level, setting) and @entries[setting].setting.kind.has(value) and every rule: Rule {
    if @binds(level, setting, rule) { rule.restriction.has(value) }
  }
}

pub spec fn Hierarchy.is_banned(self, level: Str, setting: Str, member: Text) -> Bool {
  any rule: Rule {
    @binds(level, setting, rule) and rule.restriction.bans(member)
  }
}

pub spec fn Hierarchy.has_no_value(self, level: Str, setting: Str) -> Bool {
  @knows(level, setting) and every value: Value { not @is_legal(level, setting, value) }
}

pub spec fn Hierarchy.is_fair(self, level: Str, setting: Str, clash: Clash) -> Bool {
  @entries.get(setting) is some(entry)
    and clash.is_fair_to(entry.setting.kind, clash.rules)
    and every rule in clash.rules { @binds(level, setting, rule) }
}

// Whether this is the clash that `resolve` fails with.
pub spec fn Hierarchy.clashes_with(self, level: Str, setting: Str, clash: Clash) -> Bool {
  @outcome(level, setting) == :clash(Frozen.of(clash))
}

pub spec fn Hierarchy.is_highest(self, level: Str, setting: Str, clash: Clash) -> Bool {
  @entries.get(setting) is some(entry)
    and clash.is_highest_in(entry.setting.kind, entry.rulebook.rules_for(@tree, level))
}

pub spec fn Hierarchy.accepts(self, level: Str, setting: Str, change: Change) -> Bool {
  @tree.has(level)
    and @entries.get(setting) is some(entry)
    and entry.rulebook.accepts(entry.setting.kind, level, change)
}

// Whether this one change has been made, and all of the other restrictions are as they were.
pub spec fn Hierarchy.is_after(
  self,
  earlier: Hierarchy,
  level: Str,
  setting: Str,
  change: Change,
) -> Bool {
  @knows(level, setting)
    and earlier.knows(level, setting)
    and @entries[setting].rulebook.is_after(earlier.entries[setting].rulebook, level, change)
    and (every rule: Rule {
      @imposes(setting, rule) == change.leaves(level, rule, earlier.imposes(setting, rule))
    })
    and every other: Text {
      other == setting or identical(@entries.get(other), earlier.entries.get(other))
    }
}

spec fn Hierarchy.imposes_same_as(self, other: Hierarchy, setting: Str) -> Bool {
  every rule: Rule { @imposes(setting, rule) == other.imposes(setting, rule) }
}

spec fn Hierarchy.has_outcomes_of(self, other: Hierarchy, setting: Str) -> Bool {
  every who: Text { @outcome(who, setting) == other.outcome(who, setting) }
}

spec fn Hierarchy.has_outcomes_previewed_by(
  self,
  earlier: Hierarchy,
  level: Str,
  setting: Str,
  change: Change,
) -> Bool {
  earlier.entries.get(setting) is some(entry)
    and entry.proposal(level, change) returns proposed
    and every who: Text {
      @outcome(who, setting) == earlier.outcome_under(proposed, who, setting)
    }
}

pub spec fn Hierarchy.saved(self, level: Str, setting: Str) -> Value? {
  @entries.get(setting)?.preferences.get(level)
}

// A level's own preference, or else what its parent wants, or at the top, the default.
pub spec fn Hierarchy.wanted_by(self, level: Str, setting: Str) -> Value? {
  decreases @tree.chart.rank(level) + 1

  if @saved(level, setting) is some(own) { return own }
  above = @parent(level) else return @declared(setting)?.default
  @wanted_by(above, setting)
}

spec fn Entry.has_nothing_of(self, level: Str) -> Bool {
  @rulebook.imposed_by(level).is_empty() and not @preferences.has(level)
}

spec fn Entry.last_saved(self, chain: [Text]) -> Value {
  last = chain.last() else return @setting.default
  @preferences.get(last) else @last_saved(chain[..chain.size - 1])
}

// Whether this one preference is now the given value, and all of the others are as they were.
spec fn Hierarchy.saved_only(
  self,
  earlier: Hierarchy,
  level: Str,
  setting: Str,
  value: Value?,
) -> Bool {
  every who: Text {
    every what: Text {
      @saved(who, what)
        == if who == level and what == setting { value } else { earlier.saved(who, what) }
    }
  }
}
