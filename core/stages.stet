// Combines a chain of rules one at a time. A copy shares all that has been combined so far, so
// chains that begin alike needn't each pay for the beginning.

import ./allowed { Allowed }
import ./clash { Clash, are_contradictory }
import ./problem { Problem }
import ./replacement { replacement }
import ./resolution { Adjustment, Resolution }
import ./restriction { Rule, Value, is_banned_by }
import ./setting { Setting }

// Each stage is what the rules before that position allow, which is kept to explain adjustments.
// The stages stop at a clash.
pub type Stages {
  pub readonly setting: Frozen<Setting>,
  pub readonly rules: ProofOnly<List<Rule>>,
  pub readonly clash: Frozen<Clash>?,
  stages: List<Frozen<Allowed>>,
  shared_rules: List<Frozen<Rule>>,  // What the adjustments refer to.
} where stages.size == shared_rules.size + 1
  claim @shared_rules.size <= @rules.size
    and (@clash is none) == (@shared_rules.size == @rules.size)
  claim every at, rule in @shared_rules { rule.value == @rules[at] }
  claim every at, stage in @stages {
    every value: Value {
      stage.has(value) == @setting.kind.is_legal(value, @rules[..at])
    }
  }
  claim if @clash is none and @stages[@shared_rules.size].value is :lists(lists) {
    every member: Text { lists.is_banned(member) == is_banned_by(member, @rules) }
  }
  claim if @clash is some(clash) {
    are_contradictory(@setting.kind, @rules)
      and clash.is_fair_to(@setting.kind, @rules)
      and clash.is_highest_in(@setting.kind, @rules)
  }

pub fn Stages.new(setting: Setting) -> Stages {
  claim identical(result.setting.value, setting) and result.rules == []

  Stages {
    setting: Frozen.of(setting),
    rules: proof_only([]),
    clash: none,
    stages: [Frozen.of(Allowed.everything(setting.kind))],
    shared_rules: [],
  }
}

// Adds rules below those that are already combined.
pub fn Stages.with_all(take self, rules: [Rule]) -> Stages {
  claim identical(result.setting, old @setting) and result.rules == old @rules + rules

  // It makes no difference how the rules were split between calls.
  claim if (old self).are_of(old @setting, old @rules) {
    result.are_of(old @setting, old @rules + rules)
  }

  var longer = self
  for at, rule in rules {
    invariant if (old self).are_of(old @setting, old @rules) {
      longer.are_of(old @setting, old @rules + rules[..at])
    }

    longer = longer.with_rule(rule)
  }

  longer
}

fn Stages.with_rule(take self, rule: Rule) -> Stages {
  claim identical(result.setting, old @setting) and result.rules == old @rules + [rule]

  rules: ProofOnly<List<Rule>> = proof_only(@rules + [rule])
  if @clash is not none { return Stages { ..self, rules } }
  left = @stages[@shared_rules.size].narrowed(rule.restriction) else {
    suspects = @shared_rules.map(shared => shared.value) + [rule]
    clash = Frozen.of(Clash.among(@setting.kind, suspects))
    return Stages { ..self, rules, clash }
  }

  Stages { setting, stages, shared_rules, .. } = take self
  Stages {
    setting,
    rules,
    clash: none,
    stages: stages + [Frozen.of(left)],
    shared_rules: shared_rules + [Frozen.of(rule)],
  }
}

// What all of the rules allow. Its pool may still have banned members in it.
pub fn Stages.left(self) -> read Allowed {
  proved require @clash is none
  claim every value: Value { result.has(value) == @setting.kind.is_legal(value, @rules) }
  claim if result is :lists(lists) {
    every member: Text { lists.is_banned(member) == is_banned_by(member, @rules) }
  }

  @stages[@shared_rules.size].value
}

pub fn Stages.resolve(self, wanted: Value) -> Resolution fails Problem {
  proved require @clash is none
  claim succeeds == @setting.kind.has(wanted)
  claim if succeeds {
    result.wanted == wanted and result.is_right_for(@setting, @rules)
  }

  @setting.kind.check_value(wanted)
  var resolution = Resolution { wanted, value: wanted, adjustments: [] }, index = wanted.index()
  for at, rule in @shared_rules {
    invariant resolution.wanted == wanted and @stages[at].has(resolution.value)
    invariant resolution.is_explained_by(@rules)
    invariant resolution.blames_fairly(@setting, @rules)
    invariant if @stages[at].has(wanted) { resolution.adjustments.is_empty() }
    invariant resolution.adjustments.is_empty() or every other: Value {
      if @stages[at].has(other) { @setting.prefers(wanted, resolution.value, other) }
    }

    left = @stages[at + 1]
    prove every value: Value {
      left.has(value) == (@stages[at].has(value) and rule.restriction.has(value))
    }

    // The rules above permit the value, so this rule and `left` agree on it, and either may be
    // asked. A rule that's shorter than the list is asked, which saves a pass over the list.
    // Otherwise `left` is, which saves a pass over the rule.
    is_permitted = match rule.restriction.quick_verdict(resolution.value, index) {
      some(verdict) => verdict
      none => left.permits(resolution.value)
    }

    if is_permitted { continue }

    // This starts again from the preference, since rounding an adjusted value would let it drift.
    to = replacement(@setting, left, wanted)
    resolution.adjustments.push(Adjustment { rule, from: resolution.value, to })
    resolution.value = to
    index = resolution.value.index()
  }

  resolution
}

// Whether these are what combining the rules afresh would give.
pub spec fn Stages.are_of(self, setting: Setting, rules: [Rule]) -> Bool {
  identical(@setting.value, setting)
    and @rules == rules
    and identical(stages_of(setting, rules), self)
}

pub spec fn stages_of(setting: Setting, rules: [Rule]) -> Stages? {
  last = rules.last() else return first_stage(setting)
  next_stage(stages_of(setting, rules[..rules.size - 1]), last)
}

// Only the claims use these two. A spec function can't assume that the code it calls returns, so
// their results are optional.
fn first_stage(setting: Setting) -> Stages? { Stages.new(setting) }

fn next_stage(stages: Stages?, rule: Rule) -> Stages? { (try stages).with_rule(rule) }
