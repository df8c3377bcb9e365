// Combines a chain of rules one at a time. A copy shares all that has been combined so far, so
// chains that begin alike needn't each pay for the beginning.

import ./allowed { Allowed }
import ./clash { Clash, are_contradictory }
import ./problem { Problem }
import ./replacement { replacement }
import ./resolution { Adjustment, Resolution }
import ./restriction { Rule, Value, is_banned_by }
import ./setting { Setting }

pub type Combined = stages(Stages) | clash(Frozen<Clash>)

// Each stage is what the rules before that position allow, which is kept to explain adjustments.
pub type Stages {
  pub readonly setting: Frozen<Setting>,
  pub readonly rules: ProofOnly<List<Rule>>,
  stages: List<Frozen<Allowed>>,
  shared_rules: List<Frozen<Rule>>,  // What the adjustments refer to.
} where stages.size == shared_rules.size + 1
  claim @shared_rules.size == @rules.size
    and every at, rule in @shared_rules { rule.value == @rules[at] }
  claim every at, stage in @stages {
    every value: Value {
      stage.has(value) == @setting.kind.is_legal(value, @rules[..at])
    }
  }
  claim if @stages[@shared_rules.size].value is :lists(lists) {
    every member: Text { lists.is_banned(member) == is_banned_by(member, @rules) }
  }

pub fn Combined.new(setting: Setting) -> Combined {
  Combined.stages(Stages {
    setting: Frozen.of(setting),
    rules: proof_only([]),
    stages: [Frozen.of(Allowed.everything(setting.kind))],
    shared_rules: [],
  })
}

pub fn Combined.of(setting: Setting, rules: [Rule]) -> Combined {
  Combined.new(setting).with_all(rules)
}

// Adds rules below those that are already combined.
pub fn Combined.with_all(take self, rules: [Rule]) -> Combined {
  var combined = self
  for rule in rules { combined = combined.with_rule(rule) }
  combined
}

// Once there's a clash, no rule below it matters.
fn Combined.with_rule(take self, rule: Rule) -> Combined {
  match take self {
    :stages(stages) => stages.with_rule(rule)
    :clash(clash) => :clash(clash)
  }
}

fn Stages.with_rule(take self, rule: Rule) -> Combined {
  left = @left().narrowed(rule.restriction) else {
    suspects = @shared_rules.map(shared => shared.value) + [rule]
    return :clash(Frozen.of(Clash.among(@setting.kind, suspects)))
  }

  Stages { setting, rules, stages, shared_rules } = take self
  :stages(Stages {
    setting,
    rules: proof_only(rules + [rule]),
    stages: stages + [Frozen.of(left)],
    shared_rules: shared_rules + [Frozen.of(rule)],
  })
}

// What all of the rules allow. Its pool may still have banned members in it.
pub fn Stages.left(self) -> read Allowed { @stages[@shared_rules.size].value }

pub fn Stages.resolve(self, wanted: Value) -> Resolution fails Problem {
  claim succeeds == @setting.kind.has(wanted)
  claim if succeeds {
    result.wanted == wanted and result.is_right_for(@setting, @rules)
  }

  @setting.kind.check_value(wanted)
  var resolution = Resolution { wanted, value: wanted, adjustments: [] }, index = wanted.index()
  for at, rule in @shared_rules {
    invariant resolution.value.is_indexed_by(index)
    invariant resolution.wanted == wanted and @stages[at].has(resolution.value)
    invariant resolution.is_explained_by(@rules)
    invariant resolution.blames_fairly(@setting, @rules)
    invariant if @stages[at].has(wanted) { resolution.adjustments.is_empty() }
    invariant resolution.adjustments.is_empty() or every other: Value {
      if @stages[at].has(other) { @setting.prefers(wanted, resolution.value, other) }
    }

    left = @stages[at + 1]
    prove every value: Value {
      left.has(value) == (@stages[at].has(value) and rule.restriction.has(value))
    }

    // The rules above permit the value, so this rule and `left` agree on it.
    verdict = rule.restriction.quick_verdict(resolution.value, index)
    if verdict else left.permits(resolution.value) { continue }

    // This starts again from the preference, since rounding an adjusted value would let it drift.
    to = replacement(@setting, left, wanted)
    resolution.adjustments.push(Adjustment { rule, from: resolution.value, to })
    resolution.value = to
    index = resolution.value.index()
  }

  resolution
}
