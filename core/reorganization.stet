// Changes who is under whom, and works out who that would affect.

part of hierarchy

// Takes the steps in order, or none of them if one is refused. A step is taken even if it leaves
// someone with no legal value.
pub fn Hierarchy.reorganize(edit self, steps: [Step]) fails Refusal {
  claim succeeds == (old self).chart().accepts(steps)
  claim if fails refusal { (old self).chart().refuses(steps, refusal) }
  claim if succeeds { identical(@chart(), (old self).chart().after(steps)) }

  // The levels that remain keep their own restrictions and preferences. The others have none, as
  // the claim on Hierarchy says.
  claim @keeps_levels_of(old self)

  // Each level gets what `preview_reorganization` works out for it.
  claim if succeeds { @has_outcomes_foreseen_by(old self) }

  @tree.reorganize(steps)
  removed: List<Text> = steps.filter_map(step => step.removed())
  forget(edit @entries, removed)

  proof loses_only_the_removed((old self).chart(), steps)
  prove every level: Text {
    @has_level(level) == ((old self).has_level(level) and not removed.has(level))
  }

  proof only_the_chart_differs(self, old self)
}

fn forget(edit entries: Map<Text, Entry>, levels: [Text]) {
  claim every setting: Text { entries.has(setting) == (old entries).has(setting) }
  claim every setting, entry in entries { entry.is_without((old entries)[setting], levels) }

  for _, edit entry in entries { entry.forget(levels) }
}

fn Entry.forget(edit self, levels: [Text]) {
  claim @is_without(old self, levels)

  for at, level in levels {
    invariant @is_without(old self, levels[..at])

    @rulebook.forget(level)
    @preferences.swap_remove(level)
  }
}

// An Impact, and the setting that it's on.
pub data SettingImpact {
  setting: Text,
  level: Text,
  before: Frozen<Outcome>,
  after: Frozen<Outcome>,
}

SettingImpact is Shown {
  fn text(self) -> Text {
    "{@setting} at {Impact { level: @level, before: @before, after: @after }}"
  }
}

// Lists the values that `reorganize` would alter, by setting in the order that they were declared,
// and then by level in the order that they were added. It fails just as `reorganize` would.
pub fn Hierarchy.preview_reorganization(self, steps: [Step]) -> List<SettingImpact> fails Refusal {
  spec after = @chart().after(steps)

  claim succeeds == @chart().accepts(steps)
  claim if fails refusal { @chart().refuses(steps, refusal) }
  claim if succeeds { lists_nothing_twice(result) }
  claim if succeeds {
    every impact in result { @is_impact_of(after, impact) }
  }

  claim if succeeds {
    every setting: Text {
      every level: Text {
        if @is_affected_by(after, level, setting) { is_listed(result, level, setting) }
      }
    }
  }

  draft = @tree.draft(steps)
  displaced = draft.displaced()
  var impacts = List<SettingImpact>()
  for setting, entry in @entries {
    invariant lists_nothing_twice(impacts)
    invariant every impact in impacts {
      @is_impact_of(after, impact) and not _rest.has(impact.setting)
    }

    invariant every what: Text {
      every who: Text {
        if @is_affected_by(after, who, what) and not _rest.has(what) {
          is_listed(impacts, who, what)
        }
      }
    }

    spec earlier = impacts
    shifts = entry.survey(displaced, draft, entry.rulebook.unchanged())
    for at, link in displaced {
      invariant lists_nothing_twice(impacts) and earlier.is_prefix_of(impacts)
      invariant every impact in impacts { @is_impact_of(after, impact) }
      invariant every impact in impacts {
        earlier.has(impact) or (impact.setting == setting and lists(displaced[..at], impact.level))
      }

      invariant every done in displaced[..at] {
        if @is_affected_by(after, done.level, setting) { is_listed(impacts, done.level, setting) }
      }

      level = link.level
      proof outcome_follows_path(self, level, setting)
      if shifts[at] is some(shift) {
        impacts.push(SettingImpact { setting, level, before: shift.before, after: shift.after })
      }
    }

    prove every who: Text {
      if @is_affected_by(after, who, setting) { lists(displaced, who) }
    } by {
      outcome_follows_path(self, who, setting)
    }
  }

  impacts
}

// The claims are written in these terms.

// What a level would get if the levels were arranged as in this chart, and nothing else were
// different.
spec fn Hierarchy.outcome_in(self, chart: Chart, level: Str, setting: Str) -> Outcome? {
  entry = try @entries.get(setting)
  entry.outcome_under(entry.rulebook.unchanged(), chart.path(level))
}

spec fn Hierarchy.is_affected_by(self, chart: Chart, level: Str, setting: Str) -> Bool {
  @knows(level, setting)
    and chart.has(level)
    and value_of(@outcome(level, setting)) != value_of(@outcome_in(chart, level, setting))
}

spec fn Hierarchy.is_impact_of(self, chart: Chart, impact: SettingImpact) -> Bool {
  @is_affected_by(chart, impact.level, impact.setting)
    and @outcome(impact.level, impact.setting) == impact.before.value
    and @outcome_in(chart, impact.level, impact.setting) == impact.after.value
}

pub spec fn is_listed(impacts: [SettingImpact], level: Str, setting: Str) -> Bool {
  any impact in impacts { impact.level == level and impact.setting == setting }
}

spec fn lists_nothing_twice(impacts: [SettingImpact]) -> Bool {
  every at, impact in impacts { not is_listed(impacts[..at], impact.level, impact.setting) }
}

// Whether the settings are the same, and each level has the restrictions and preferences that it
// has in the other hierarchy.
pub spec fn Hierarchy.keeps_levels_of(self, other: Hierarchy) -> Bool {
  every setting: Text {
    identical(@declared(setting), other.declared(setting)) and every level: Text {
      if @knows(level, setting) { @entries[setting].agrees_with(other.entries[setting], level) }
    }
  }
}

spec fn Hierarchy.has_outcomes_foreseen_by(self, earlier: Hierarchy) -> Bool {
  every setting: Text {
    every level: Text {
      if @knows(level, setting) {
        @outcome(level, setting) == earlier.outcome_in(@chart(), level, setting)
      }
    }
  }
}

spec fn Entry.agrees_with(self, other: Entry, level: Str) -> Bool {
  @rulebook.imposed_by(level) == other.rulebook.imposed_by(level)
    and @preferences.get(level) == other.preferences.get(level)
}

spec fn Entry.is_without(self, earlier: Entry, levels: [Text]) -> Bool {
  identical(@setting, earlier.setting) and every level: Text {
    if levels.has(level) { @has_nothing_of(level) } else { @agrees_with(earlier, level) }
  }
}
