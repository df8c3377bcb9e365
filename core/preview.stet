// Works out who a change would affect, without making it. survey.stet walks through an example.

part of hierarchy

// A clash is shared, since its rules may hold long lists, and it may reach everyone.
pub type Outcome = resolved(Resolution) | clash(Frozen<Clash>)

// A level whose effective value would change, be lost to a clash, or come back from one. The
// outcomes are shared, since an explanation may be long, and may be the same for everyone.
pub data Impact { level: Text, before: Frozen<Outcome>, after: Frozen<Outcome> }

pub fn Outcome.value(self) -> Value? {
  claim result == value_of(self)

  match self {
    :resolved(resolution) => resolution.value
    :clash(_) => none
  }
}

Outcome is Shown {
  fn text(self) -> Text {
    match self {
      :resolved(resolution) => "{resolution}"
      :clash(clash) => "{clash}"
    }
  }
}

Impact is Shown {
  fn text(self) -> Text {
    before = @before.value().map(value => "{value}") else "no value"
    "{@level}: {before} -> {@after}"
  }
}

// Lists the levels that `apply` would affect, in the order that they were added. It fails just when
// `apply` would.
pub fn Hierarchy.preview(self, level: Str, setting: Str, change: Change) -> List<Impact>
    fails Problem {
  claim succeeds == @accepts(level, setting, change)
  claim if succeeds { names_nobody_twice(result) }
  claim if succeeds {
    @entries[setting].proposal(level, change) returns proposed
      and @are_impacts(result, setting, proposed)
  }

  entry = @entry(level, setting)
  proposed = entry.proposal(level, change)

  branch = @tree.branches(Set<Text>.of([level]))
  shifts = entry.survey(branch, @tree.unchanged(), proposed)
  var impacts = List<Impact>()
  for at, link in branch {
    invariant names_nobody_twice(impacts) and every impact in impacts {
      any done in branch[..at] { done.level == impact.level }
    }

    invariant every impact in impacts { @is_impact(impact, setting, proposed) }
    invariant every done in branch[..at] {
      if @is_affected(done.level, setting, proposed) {
        any impact in impacts { impact.level == done.level }
      }
    }

    proof outcome_follows_path(self, link.level, setting)
    if shifts[at] is some(Shift { before, after }) {
      impacts.push(Impact { level: link.level, before, after })
    }
  }

  prove every who: Text {
    if @is_affected(who, setting, proposed) {
      any link in branch { link.level == who }
    }
  } by {
    edition_follows_path(@tree, entry.rulebook, proposed, who)
  }

  impacts
}

fn Entry.proposal(self, level: Str, change: Change) -> Edition fails Problem {
  @rulebook.proposal(@setting.kind, level, change)
}

fn outcome_from(stages: Stages, wanted: Value) -> Outcome fails Problem {
  if stages.clash is some(clash) { :clash(clash) } else { :resolved(stages.resolve(wanted)) }
}

// The claims are written in these terms.

// What `resolve` gives a level, as its claims say.
pub spec fn Hierarchy.outcome(self, level: Str, setting: Str) -> Outcome? {
  entry = try @entries.get(setting)
  outcome_of(entry.setting, entry.rulebook.rules_for(@tree, level), try @wanted_by(level, setting))
}

// What a level would get if the setting had these rules, and nothing else were different.
spec fn Hierarchy.outcome_under(self, edition: Edition, level: Str, setting: Str) -> Outcome? {
  (try @entries.get(setting)).outcome_under(edition, @tree.path(level))
}

spec fn Entry.outcome_under(self, edition: Edition, chain: [Text]) -> Outcome? {
  outcome_of(@setting, edition.along(chain), @last_saved(chain))
}

// Whether these are just the levels whose value would be different under the proposed edition.
spec fn Hierarchy.are_impacts(self, impacts: [Impact], setting: Str, proposed: Edition) -> Bool {
  (every impact in impacts { @is_impact(impact, setting, proposed) }) and every level: Text {
    if @is_affected(level, setting, proposed) {
      any impact in impacts { impact.level == level }
    }
  }
}

spec fn Hierarchy.is_impact(self, impact: Impact, setting: Str, proposed: Edition) -> Bool {
  @is_affected(impact.level, setting, proposed)
    and @outcome(impact.level, setting) == impact.before.value
    and @outcome_under(proposed, impact.level, setting) == impact.after.value
}

spec fn Hierarchy.is_affected(self, level: Str, setting: Str, proposed: Edition) -> Bool {
  @has_level(level)
    and value_of(@outcome(level, setting)) != value_of(@outcome_under(proposed, level, setting))
}

spec fn names_nobody_twice(impacts: [Impact]) -> Bool {
  every at, impact in impacts {
    every other in impacts[..at] { other.level != impact.level }
  }
}

spec fn value_of(outcome: Outcome?) -> Value? {
  if outcome is some(:resolved(resolution)) { resolution.value } else { none }
}

spec fn outcome_of(setting: Setting, rules: [Rule], wanted: Value) -> Outcome? {
  opaque

  settle(stages_of(setting, rules), wanted)
}

// Resolves with nothing shared. Only the claims use this.
fn settle(stages: Stages?, wanted: Value) -> Outcome? {
  outcome_from(try stages, wanted) catch _ { return none }
}
