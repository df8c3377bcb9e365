// Searches a whole hierarchy for the places where the legal values run out.

part of hierarchy

// A clash, and the highest level that it leaves with no value. Those under it have none either.
pub data ClashReport { setting: Text, level: Text, clash: Clash }

ClashReport is Shown {
  fn text(self) -> Text { "{@setting} at {@level}: {@clash}" }
}

// Reports each place where a setting runs out of legal values.
pub fn Hierarchy.clashes(self) -> List<ClashReport> {
  claim every report in result { @is_fair(report.level, report.setting, report.clash) }

  // It blames the same rules as `resolve` does.
  claim every report in result { @clashes_with(report.level, report.setting, report.clash) }

  // Each such place is reported once, and nothing else is.
  claim every report in result { @runs_out_at(report.level, report.setting) }
  claim has_no_repeats(result)
  claim every level: Text {
    every setting: Text {
      if @runs_out_at(level, setting) { is_reported(result, level, setting) }
    }
  }

  var reports = List<ClashReport>()
  for setting, entry in @entries {
    invariant has_no_repeats(reports)
    invariant every report in reports { not _rest.has(report.setting) }
    invariant every who: Text {
      every what: Text {
        if @runs_out_at(who, what) and not _rest.has(what) { is_reported(reports, who, what) }
      }
    }

    spec earlier = reports
    levels = entry.rulebook.levels()
    for at, level in levels {
      invariant has_no_repeats(reports)
      invariant earlier.is_prefix_of(reports)
      invariant every report in reports {
        earlier.has(report) or (report.setting == setting and levels[..at].has(report.level))
      }

      invariant every who in levels[..at] {
        if @runs_out_at(who, setting) { is_reported(reports, who, setting) }
      }

      if @clash_starting_at(level, setting) is some(clash) {
        // Stating this first keeps the proof quick.
        prove not levels[..at].has(level) and not is_reported(reports, level, setting)
        reports.push(ClashReport { setting, level, clash })
      }
    }

    prove every who: Text {
      if @runs_out_at(who, setting) { levels.has(who) }
    } by {
      runs_out_by_own_rule(self, who, setting)
    }
  }

  reports
}

fn Hierarchy.clash_starting_at(self, level: Str, setting: Str) -> Clash? {
  proved require @entries.has(setting)
  claim (result is not none) == @runs_out_at(level, setting)
  claim if result is some(clash) { @is_fair(level, setting, clash) }
  claim if result is some(clash) { @clashes_with(level, setting, clash) }

  entry = @entries[setting]
  rules = entry.rulebook.rules_along(@tree.chain(level))
  proof rules_follow_path(@tree, entry.rulebook, level)
  proof rules_decide_legality(self, level, setting)
  stages = Stages.new(entry.setting).with_all(rules)
  prove if stages.clash is none { entry.setting.kind.is_legal(stages.left().example(), rules) }

  clash = (try stages.clash).value
  proof closest_is_inherited(self, level, setting)
  proof highest_clash_spares_heirs(self, level, setting, clash)

  // A clash that doesn't involve this level is reported higher up.
  if clash.levels().has(level) { return clash }
  proof clash_is_inherited(self, level, setting, clash)
  none
}

// The claims are written in these terms.

// Whether the level has no legal value, though its parent has one.
pub spec fn Hierarchy.runs_out_at(self, level: Str, setting: Str) -> Bool {
  @has_no_value(level, setting)
    and not (@parent(level) is some(above) and @has_no_value(above, setting))
}

pub spec fn is_reported(reports: [ClashReport], level: Str, setting: Str) -> Bool {
  any report in reports { report.level == level and report.setting == setting }
}

spec fn has_no_repeats(reports: [ClashReport]) -> Bool {
  every at, report in reports { not is_reported(reports[..at], report.level, report.setting) }
}
