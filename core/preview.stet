// Works out who a change would affect, without making it.

part of hierarchy

pub type Outcome = resolved(Resolution) | clash(Clash)

// A level whose effective value would change, be lost to a clash, or come back from one.
pub data Impact { level: Text, before: Outcome, after: Outcome }

pub fn Outcome.value(self) -> Value? {
  match self {
    :resolved(resolution) => resolution.value
    :clash(_) => none
  }
}

Outcome is Shown {
  fn text(self) -> Text {
    match self {
      :resolved(resolution) => "{resolution}"
      :clash(clash) => "{clash}"
    }
  }
}

Impact is Shown {
  fn text(self) -> Text {
    before = @before.value().map(value => "{value}") else "no value"
    "{@level}: {before} -> {@after}"
  }
}

// Lists the levels that `apply` would affect, in the order that they were added. It fails just when
// `apply` would.
pub fn Hierarchy.preview(self, level: Str, setting: Str, change: Change) -> List<Impact>
    fails Problem {
  entry = @entry(level, setting)
  var proposed = copy entry.rulebook
  proposed.apply(entry.setting.kind, level, change)

  var current = Survey { setting: entry.setting, rulebook: entry.rulebook }
  var changed = Survey { setting: entry.setting, rulebook: proposed }
  var impacts = List<Impact>()
  for reached in @tree.branch(level) {
    chain = @tree.chain(reached)
    wanted = entry.wanted_along(chain)
    before = current.outcome(chain, wanted)
    after = changed.outcome(chain, wanted)
    if before.value() != after.value() { impacts.push(Impact { level: reached, before, after }) }
  }

  impacts
}

// Resolves many levels under one rulebook. Most people have no restrictions of their own, so the
// limits that a level hands down are combined once and shared.
type Survey {
  setting: read Setting,
  rulebook: read Rulebook,
  handed_down: Map<Text, Combined> = Map(),
}

type Combined = limits(Limits) | clash(Clash)

fn Survey.outcome(edit self, chain: [Text], wanted: Value) -> Outcome fails Problem {
  proved require not chain.is_empty()

  source = chain.find_last_where(level => not @rulebook.imposed_by(level).is_empty()) else 0

  // Limits aren't kept until someone inherits them, or each person's own would fill the memory.
  if source == chain.size - 1 { return @combine(chain).outcome(wanted) }
  if not @handed_down.has(chain[source]) { @handed_down[chain[source]] = @combine(chain) }
  @handed_down[chain[source]].outcome(wanted)
}

fn Survey.combine(self, chain: [Text]) -> Combined {
  limits = Limits.of_checked(@setting, @rulebook.rules_along(chain)) catch clash {
    return :clash(clash)
  }

  :limits(limits)
}

fn Combined.outcome(self, wanted: Value) -> Outcome fails Problem {
  match self {
    :limits(limits) => :resolved(limits.resolve(wanted))
    :clash(clash) => :clash(clash)
  }
}
