// Works out who a change would affect, without making it.

part of hierarchy

// A clash is shared, since its rules may hold long lists, and it may reach everyone.
pub type Outcome = resolved(Resolution) | clash(Frozen<Clash>)

// A level whose effective value would change, be lost to a clash, or come back from one.
pub data Impact { level: Text, before: Outcome, after: Outcome }

pub fn Outcome.value(self) -> Value? {
  claim result == value_of(self)

  match self {
    :resolved(resolution) => resolution.value
    :clash(_) => none
  }
}

Outcome is Shown {
  fn text(self) -> Text {
    match self {
      :resolved(resolution) => "{resolution}"
      :clash(clash) => "{clash}"
    }
  }
}

Impact is Shown {
  fn text(self) -> Text {
    before = @before.value().map(value => "{value}") else "no value"
    "{@level}: {before} -> {@after}"
  }
}

// Lists the levels that `apply` would affect, in the order that they were added. It fails just when
// `apply` would.
pub fn Hierarchy.preview(self, level: Str, setting: Str, change: Change) -> List<Impact>
    fails Problem {
  claim succeeds == @accepts(level, setting, change)
  claim if succeeds { names_nobody_twice(result) }
  claim if succeeds {
    @entries[setting].proposal(level, change) returns proposed
      and @are_impacts(result, setting, proposed)
  }

  entry = @entry(level, setting)
  proposed = entry.proposal(level, change)

  var current = Survey { tree: @tree, setting: entry.setting, rulebook: entry.rulebook }
  var changed = Survey { tree: @tree, setting: entry.setting, rulebook: proposed }
  var impacts = List<Impact>()
  branch = @tree.branch(level)
  for reached in branch {
    invariant identical(current.tree, @tree) and identical(changed.tree, @tree)
    invariant identical(current.setting, entry.setting)
      and identical(changed.setting, entry.setting)
    invariant identical(current.rulebook, entry.rulebook) and identical(changed.rulebook, proposed)
    invariant names_nobody_twice(impacts)
      and every impact in impacts { not _rest.has(impact.level) }
    invariant every impact in impacts { @is_impact(impact, setting, proposed) }
    invariant every who in branch {
      if not _rest.has(who) and @is_affected(who, setting, proposed) {
        any impact in impacts { impact.level == who }
      }
    }

    chain = @tree.chain(reached)
    wanted = entry.wanted_along(chain)
    proof closest_is_inherited(self, reached, setting)
    proof rules_follow_path(@tree, entry.rulebook, reached)
    proof rules_follow_path(@tree, proposed, reached)
    before = current.outcome(chain, wanted)
    after = changed.outcome(chain, wanted)
    if before.value() != after.value() { impacts.push(Impact { level: reached, before, after }) }
  }

  prove every who: Text {
    if @is_affected(who, setting, proposed) { branch.has(who) }
  } by {
    other_branches_keep_their_rules(@tree, entry.rulebook, proposed, level, who)
  }

  impacts
}

// The rulebook as it would be after a change.
fn Entry.proposal(self, level: Str, change: Change) -> Rulebook fails Problem {
  var proposed = copy @rulebook
  proposed.apply(@setting.kind, level, change)
  proposed
}

// Resolves many levels under one rulebook. Most people have no restrictions of their own, so the
// limits that a level hands down are combined once and shared.
type Survey {
  tree: read Tree,
  setting: read Setting,
  rulebook: read Rulebook,
  handed_down: Map<Text, Combined> = Map(),
}
  // What's shared is what combining that level's rules afresh would give.
  claim every level, combined in @handed_down {
    combined.is_from(@setting, @rulebook.rules_for(@tree, level))
  }

type Combined = limits(Limits) | clash(Frozen<Clash>)

fn Survey.outcome(edit self, chain: [Text], wanted: Value) -> Outcome fails Problem {
  proved require not chain.is_empty() and chain == @tree.path(chain[chain.size - 1])
  claim succeeds or not @setting.kind.has(wanted)
  claim if succeeds {
    outcome_of(@setting, @rulebook.along(chain), wanted) == result
  }

  claim identical(@setting, old @setting)
    and identical(@rulebook, old @rulebook)
    and identical(@tree, old @tree)

  source = chain.find_last_where(level => not @rulebook.imposed_by(level).is_empty()) else 0
  proof nothing_is_added_below(@tree, @rulebook, chain, source)

  // Limits aren't kept until someone inherits them, or each person's own would fill the memory.
  if source == chain.size - 1 { return @combine(chain).outcome(wanted) }
  if not @handed_down.has(chain[source]) { @handed_down[chain[source]] = @combine(chain) }
  @handed_down[chain[source]].outcome(wanted)
}

fn Survey.combine(self, chain: [Text]) -> Combined {
  Combined.of(@setting, @rulebook.rules_along(chain))
}

fn Combined.of(setting: Setting, rules: [Rule]) -> Combined {
  Combined.limits(Limits.of_checked(setting, rules)) catch clash { :clash(Frozen.of(clash)) }
}

fn Combined.outcome(self, wanted: Value) -> Outcome fails Problem {
  match self {
    :limits(limits) => :resolved(limits.resolve(wanted))
    :clash(clash) => :clash(clash)
  }
}

// The claims are written in these terms.

// What `resolve` gives a level, as its claims say.
pub spec fn Hierarchy.outcome(self, level: Str, setting: Str) -> Outcome? {
  @outcome_under((try @entries.get(setting)).rulebook, level, setting)
}

// What a level would get if the setting had this rulebook, and nothing else were different.
spec fn Hierarchy.outcome_under(self, rulebook: Rulebook, level: Str, setting: Str) -> Outcome? {
  outcome_of(
    try @declared(setting),
    rulebook.rules_for(@tree, level),
    try @wanted_by(level, setting),
  )
}

// Whether these are just the levels whose value would be different under the proposed rulebook.
spec fn Hierarchy.are_impacts(self, impacts: [Impact], setting: Str, proposed: Rulebook) -> Bool {
  (every impact in impacts { @is_impact(impact, setting, proposed) }) and every level: Text {
    if @is_affected(level, setting, proposed) {
      any impact in impacts { impact.level == level }
    }
  }
}

spec fn Hierarchy.is_impact(self, impact: Impact, setting: Str, proposed: Rulebook) -> Bool {
  @is_affected(impact.level, setting, proposed)
    and @outcome(impact.level, setting) == impact.before
    and @outcome_under(proposed, impact.level, setting) == impact.after
}

spec fn Hierarchy.is_affected(self, level: Str, setting: Str, proposed: Rulebook) -> Bool {
  @has_level(level)
    and value_of(@outcome(level, setting)) != value_of(@outcome_under(proposed, level, setting))
}

spec fn names_nobody_twice(impacts: [Impact]) -> Bool {
  every at, impact in impacts {
    every other in impacts[..at] { other.level != impact.level }
  }
}

spec fn value_of(outcome: Outcome?) -> Value? {
  if outcome is some(:resolved(resolution)) { resolution.value } else { none }
}

// No list in a running program is longer than this, though one in a proof may be.
const longest_list = 1 << 48

spec fn outcome_of(setting: Setting, rules: [Rule], wanted: Value) -> Outcome? {
  opaque

  if rules.size > longest_list { none } else { settle(setting, rules, wanted) }
}

// Resolves with nothing shared. Only the claims use this.
fn settle(setting: Setting, rules: [Rule], wanted: Value) -> Outcome? {
  Combined.of(setting, rules).outcome(wanted) catch _ { return none }
}

spec fn Combined.is_from(self, setting: Setting, rules: [Rule]) -> Bool {
  rules.size <= longest_list
    and Combined.of(setting, rules) returns _
    and identical(self, Combined.of(setting, rules))
}
