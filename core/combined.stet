// A setting's restrictions from a whole chain of levels, combined once for any number of
// preferences.

import ./allowed { Allowed }
import ./clash { Clash, are_contradictory }
import ./problem { Problem }
import ./replacement { replacement }
import ./resolution { Adjustment, Resolution }
import ./restriction { Rule, Value, is_banned_by }
import ./setting { Setting }

// Each stage is what the rules before that position allow, which is kept to explain adjustments.
pub type Limits {
  pub readonly setting: Setting,
  pub readonly rules: List<Rule>,
  stages: List<Allowed>,
  shared_rules: List<Frozen<Rule>>,  // What the adjustments refer to.
} where stages.size == rules.size + 1 and shared_rules.size == rules.size
  claim every at, rule in @shared_rules { rule.value == @rules[at] }
  claim are_stages_of(@stages, @setting, @rules)
  claim offers_nothing_banned(@stages[@rules.size], @rules)

// Combines rules that are listed from the highest level down. Their order decides how things are
// explained, and not what's legal.
pub fn Limits.combine(setting: Setting, rules: [Rule]) -> Limits fails Problem | Clash {
  // A mistake in any rule is refused, and is never passed off as a clash.
  spec are_accepted = every rule in rules { setting.kind.accepts(rule.restriction) }

  claim (fails Problem(_)) == not are_accepted
  claim succeeds == (are_accepted and not are_contradictory(setting.kind, rules))
  claim if succeeds { identical(result.setting, setting) and result.rules == rules }
  claim if fails Clash(clash) { clash.is_fair_to(setting.kind, rules) }
  claim if fails Clash(clash) { clash.is_highest_in(setting.kind, rules) }

  for rule in rules { setting.kind.check_restriction(rule.restriction) }
  Limits.of_checked(setting, rules)
}

internal fn Limits.of_checked(setting: Setting, rules: [Rule]) -> Limits fails Clash {
  claim fails == are_contradictory(setting.kind, rules)
  claim if succeeds { identical(result.setting, setting) and result.rules == rules }
  claim if fails clash { clash.is_fair_to(setting.kind, rules) }
  claim if fails clash { clash.is_highest_in(setting.kind, rules) }

  var stages: List<Allowed> = [Allowed.everything(setting.kind)]
  for at, rule in rules {
    invariant stages.size == at + 1 and are_stages_of(stages, setting, rules)
    invariant if stages[at] is :lists(lists) {
      every member: Text { lists.is_banned(member) == is_banned_by(member, rules[..at]) }
    }

    left = stages[at].narrowed(rule.restriction) else fail Clash.among(setting.kind, rules)
    stages.push(left)
  }

  // The last stage is the one that a form sees.
  if edit stages[rules.size] is :lists(lists) { lists.trim_pool() }

  prove setting.kind.is_legal(stages[rules.size].example(), rules)
  Limits { setting, rules, stages, shared_rules: rules.map(rule => Frozen.of(rule)) }
}

// The legal values, as a form would need them to offer a slider or a menu.
pub fn Limits.allowed(self) -> read Allowed {
  claim every value: Value { result.has(value) == @is_legal(value) }
  claim offers_nothing_banned(result, @rules)

  @stages[@rules.size]
}

// The members that any of the rules bans, in the order that they were first banned.
pub fn Limits.banned(self) -> Set<Text> {
  claim every member: Text { result.has(member) == is_banned_by(member, @rules) }

  var banned = Set<Text>()
  for rule in @rules {
    if rule.restriction is :ban_members(members) { banned.extend(members) }
  }

  banned
}

pub fn Limits.permits(self, value: Value) -> Bool {
  claim result == @is_legal(value)

  @allowed().permits(value)
}

// Finds the effective value for a preference, and explains how it got there.
pub fn Limits.resolve(self, wanted: Value) -> Resolution fails Problem {
  claim succeeds == @setting.kind.has(wanted)
  claim if succeeds {
    result.wanted == wanted and result.is_right_for(@setting, @rules)
  }

  // Nobody gets a banned member.
  claim if succeeds and result.value is :list(members) {
    every member in members { not is_banned_by(member, @rules) }
  }

  @setting.kind.check_value(wanted)
  var resolution = Resolution { wanted, value: wanted, adjustments: [] }, index = wanted.index()
  for at, rule in @shared_rules {
    invariant resolution.value.is_indexed_by(index)
    invariant resolution.wanted == wanted and @stages[at].has(resolution.value)
    invariant resolution.is_explained_by(@rules)
    invariant resolution.blames_fairly(@setting, @rules)
    invariant if @stages[at].has(wanted) { resolution.adjustments.is_empty() }
    invariant resolution.adjustments.is_empty() or every other: Value {
      if @stages[at].has(other) { @setting.prefers(wanted, resolution.value, other) }
    }

    left = @stages[at + 1]
    prove every value: Value {
      left.has(value) == (@stages[at].has(value) and rule.restriction.has(value))
    }

    // The rules above permit the value, so this rule and `left` agree on it.
    verdict = rule.restriction.quick_verdict(resolution.value, index)
    if verdict else left.permits(resolution.value) { continue }

    // This starts again from the preference, since rounding an adjusted value would let it drift.
    to = replacement(@setting, left, wanted)
    resolution.adjustments.push(Adjustment { rule, from: resolution.value, to })
    resolution.value = to
    index = resolution.value.index()
  }

  resolution
}

pub spec fn Limits.is_legal(self, value: Value) -> Bool { @setting.kind.is_legal(value, @rules) }

pub spec fn offers_nothing_banned(allowed: Allowed, rules: [Rule]) -> Bool {
  :lists(lists) = allowed else return true
  every member: Text { not (lists.offers(member) and is_banned_by(member, rules)) }
}

spec fn are_stages_of(stages: [Allowed], setting: Setting, rules: [Rule]) -> Bool {
  stages.size <= rules.size + 1 and every at, stage in stages {
    every value: Value {
      stage.has(value) == setting.kind.is_legal(value, rules[..at])
    }
  }
}
