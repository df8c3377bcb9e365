// Works out who a change would affect, without making it.

part of hierarchy

// A clash is shared, since its rules may hold long lists, and it may reach everyone.
pub type Outcome = resolved(Resolution) | clash(Frozen<Clash>)

// A level whose effective value would change, be lost to a clash, or come back from one. The
// outcomes are shared, since an explanation may be long, and may be the same for everyone.
pub data Impact { level: Text, before: Frozen<Outcome>, after: Frozen<Outcome> }

pub fn Outcome.value(self) -> Value? {
  claim result == value_of(self)

  match self {
    :resolved(resolution) => resolution.value
    :clash(_) => none
  }
}

Outcome is Shown {
  fn text(self) -> Text {
    match self {
      :resolved(resolution) => "{resolution}"
      :clash(clash) => "{clash}"
    }
  }
}

Impact is Shown {
  fn text(self) -> Text {
    before = @before.value().map(value => "{value}") else "no value"
    "{@level}: {before} -> {@after}"
  }
}

// Lists the levels that `apply` would affect, in the order that they were added. It fails just when
// `apply` would.
pub fn Hierarchy.preview(self, level: Str, setting: Str, change: Change) -> List<Impact>
    fails Problem {
  claim succeeds == @accepts(level, setting, change)
  claim if succeeds { names_nobody_twice(result) }
  claim if succeeds {
    @entries[setting].proposal(level, change) returns proposed
      and @are_impacts(result, setting, proposed)
  }

  entry = @entry(level, setting)
  proposed = entry.proposal(level, change)

  current = entry.rulebook.unchanged()
  var survey = Survey { tree: @tree, setting: entry.setting, current, proposed }
  var impacts = List<Impact>()
  branch = @tree.branches(Set<Text>.of([level]))
  for at, link in branch {
    invariant identical(survey.tree, @tree) and identical(survey.setting, entry.setting)
    invariant identical(survey.current, current) and identical(survey.proposed, proposed)
    invariant names_nobody_twice(impacts) and every impact in impacts {
      any done in branch[..at] { done.level == impact.level }
    }

    invariant every impact in impacts { @is_impact(impact, setting, proposed) }
    invariant every done in branch[..at] {
      if @is_affected(done.level, setting, proposed) {
        any impact in impacts { impact.level == done.level }
      }
    }

    // Looking up each person's parent again would be the slowest step in a large preview.
    reached = link.level
    var chain: List<Text> = if link.parent is some(above) { @tree.chain(above) } else { [] }
    chain.push(reached)
    wanted = entry.wanted_along(chain)
    proof closest_is_inherited(self, reached, setting)
    proof edition_follows_path(@tree, entry.rulebook, current, reached)
    if survey.shift(chain, wanted) is some(Shift { before, after }) {
      impacts.push(Impact { level: reached, before, after })
    }
  }

  prove every who: Text {
    if @is_affected(who, setting, proposed) {
      any link in branch { link.level == who }
    }
  } by {
    edition_follows_path(@tree, entry.rulebook, proposed, who)
  }

  impacts
}

fn Entry.proposal(self, level: Str, change: Change) -> Edition fails Problem {
  @rulebook.proposal(@setting.kind, level, change)
}

// The outcomes on either side of a change that alters a value.
type Shift { before: Frozen<Outcome>, after: Frozen<Outcome> }

// Resolves many levels under two rulebooks. Most people have no restrictions of their own, so all
// who inherit their limits from one level make up a cohort, which is kept under that level's name.
type Survey {
  tree: read Tree,
  setting: read Setting,
  current: read Edition,
  proposed: read Edition,
  cohorts: Map<Text, Cohort> = Map(),
}
  // What's shared is what combining that level's rules afresh would give.
  claim every level, cohort in @cohorts {
    cohort.before.is_from(@setting, @current.along(@tree.path(level)))
      and cohort.after.is_from(@setting, @proposed.along(@tree.path(level)))
  }
  // Nobody is handed a Shift but the one that resolving their value afresh would give.
  claim every level, cohort in @cohorts {
    every wanted, shift in cohort.shifts {
      value_of(shift.before.value) != value_of(shift.after.value)
        and shift.before.is_from(@setting, @current.along(@tree.path(level)), wanted)
        and shift.after.is_from(@setting, @proposed.along(@tree.path(level)), wanted)
    }
  }

// Levels that are bound by the same rules, so those that want the same value share one Shift.
type Cohort { before: Combined, after: Combined, shifts: Map<Value, Shift> = Map() }

type Combined = limits(Limits) | clash(Frozen<Clash>)

// Returns none if the change leaves the value alone for the level at the end of the chain.
fn Survey.shift(edit self, chain: [Text], wanted: Value) -> Shift? fails Problem {
  proved require not chain.is_empty() and chain == @tree.path(chain[chain.size - 1])

  spec before = outcome_of(old @setting, (old @current).along(chain), wanted)
  spec after = outcome_of(old @setting, (old @proposed).along(chain), wanted)

  claim succeeds or not @setting.kind.has(wanted)
  claim if succeeds { is_shift(result, before, after) }
  claim identical(@tree, old @tree) and identical(@setting, old @setting)
  claim identical(@current, old @current) and identical(@proposed, old @proposed)

  source = chain.find_last_where(level => @has_restrictions(level)) else 0
  proof nothing_is_added_below(@tree, @current, chain, source)
  proof nothing_is_added_below(@tree, @proposed, chain, source)

  // Limits aren't kept until someone inherits them, or each person's own would fill the memory.
  if source == chain.size - 1 {
    from = @combine(@current, chain).outcome(wanted)
    to = @combine(@proposed, chain).outcome(wanted)
    return Shift.between(from, to)
  }

  if not @cohorts.has(chain[source]) {
    @cohorts[chain[source]] = Cohort {
      before: @combine(@current, chain),
      after: @combine(@proposed, chain),
    }
  }

  edit cohort = @cohorts[chain[source]]
  if cohort.shifts.get(wanted) is some(known) { return known }

  // Only what the preview will hold anyway is kept, so those who aren't affected cost no memory.
  shift = try Shift.between(cohort.before.outcome(wanted), cohort.after.outcome(wanted))
  cohort.shifts[wanted] = shift
  shift
}

fn Survey.has_restrictions(self, level: Str) -> Bool {
  not @current.imposed_by(level).is_empty() or not @proposed.imposed_by(level).is_empty()
}

fn Survey.combine(self, rulebook: Edition, chain: [Text]) -> Combined {
  Combined.of(@setting, rulebook.rules_along(chain))
}

fn Shift.between(take before: Outcome, take after: Outcome) -> Shift? {
  if before.value() == after.value() { return none }
  Shift { before: Frozen.of(before), after: Frozen.of(after) }
}

fn Combined.of(setting: Setting, rules: [Rule]) -> Combined {
  Combined.limits(Limits.of_checked(setting, rules)) catch clash { :clash(Frozen.of(clash)) }
}

fn Combined.outcome(self, wanted: Value) -> Outcome fails Problem {
  match self {
    :limits(limits) => :resolved(limits.resolve(wanted))
    :clash(clash) => :clash(clash)
  }
}

// The claims are written in these terms.

// What `resolve` gives a level, as its claims say.
pub spec fn Hierarchy.outcome(self, level: Str, setting: Str) -> Outcome? {
  entry = try @entries.get(setting)
  outcome_of(entry.setting, entry.rulebook.rules_for(@tree, level), try @wanted_by(level, setting))
}

// What a level would get if the setting had these rules, and nothing else were different.
spec fn Hierarchy.outcome_under(self, edition: Edition, level: Str, setting: Str) -> Outcome? {
  outcome_of(
    try @declared(setting),
    edition.along(@tree.path(level)),
    try @wanted_by(level, setting),
  )
}

// Whether these are just the levels whose value would be different under the proposed rulebook.
spec fn Hierarchy.are_impacts(self, impacts: [Impact], setting: Str, proposed: Edition) -> Bool {
  (every impact in impacts { @is_impact(impact, setting, proposed) }) and every level: Text {
    if @is_affected(level, setting, proposed) {
      any impact in impacts { impact.level == level }
    }
  }
}

spec fn Hierarchy.is_impact(self, impact: Impact, setting: Str, proposed: Edition) -> Bool {
  @is_affected(impact.level, setting, proposed)
    and @outcome(impact.level, setting) == impact.before.value
    and @outcome_under(proposed, impact.level, setting) == impact.after.value
}

spec fn Hierarchy.is_affected(self, level: Str, setting: Str, proposed: Edition) -> Bool {
  @has_level(level)
    and value_of(@outcome(level, setting)) != value_of(@outcome_under(proposed, level, setting))
}

// Whether this holds the two outcomes, or is none because they have the same value.
spec fn is_shift(shift: Shift?, before: Outcome?, after: Outcome?) -> Bool {
  found = shift else return value_of(before) == value_of(after)
  value_of(before) != value_of(after)
    and before == found.before.value
    and after == found.after.value
}

spec fn names_nobody_twice(impacts: [Impact]) -> Bool {
  every at, impact in impacts {
    every other in impacts[..at] { other.level != impact.level }
  }
}

spec fn value_of(outcome: Outcome?) -> Value? {
  if outcome is some(:resolved(resolution)) { resolution.value } else { none }
}

// No list in a running program is longer than this, though one in a proof may be.
const longest_list = 1 << 48

spec fn outcome_of(setting: Setting, rules: [Rule], wanted: Value) -> Outcome? {
  opaque

  if rules.size > longest_list { none } else { settle(setting, rules, wanted) }
}

// Resolves with nothing shared. Only the claims use this.
fn settle(setting: Setting, rules: [Rule], wanted: Value) -> Outcome? {
  Combined.of(setting, rules).outcome(wanted) catch _ { return none }
}

spec fn Combined.is_from(self, setting: Setting, rules: [Rule]) -> Bool {
  rules.size <= longest_list
    and Combined.of(setting, rules) returns _
    and identical(self, Combined.of(setting, rules))
}

spec fn Outcome.is_from(self, setting: Setting, rules: [Rule], wanted: Value) -> Bool {
  rules.size <= longest_list
    and settle(setting, rules, wanted) returns _
    and settle(setting, rules, wanted) == self
}
