// An effective value with its explanation, and what makes one right.

import ./restriction { Rule, Value }
import ./setting { Setting }

// The rule didn't permit `from`, and `to` is what the policy chose under it and the rules above it.
// The rule is shared, since it may hold a long list, and a preview may blame it for everyone.
pub data Adjustment { rule: Frozen<Rule>, from: Value, to: Value }

// The adjustments lead from what was wanted to the effective value, from the highest level down.
pub data Resolution { wanted: Value, value: Value, adjustments: List<Adjustment> }

Adjustment is Shown {
  fn text(self) -> Text { "{@from} became {@to} because {@rule}" }
}

Resolution is Shown {
  fn text(self) -> Text {
    if @adjustments.is_empty() { return "{@value}" }
    "{@value} ({@adjustments.map(adjustment => "{adjustment}").join("; ")})"
  }
}

pub spec fn Resolution.is_right_for(self, setting: Setting, rules: [Rule]) -> Bool {
  setting.kind.is_legal(@value, rules)
    and @follows_policy(setting, rules)
    and @is_explained_by(rules)
    and @blames_fairly(setting, rules)
}

// A legal preference is left alone. In place of any other, no legal value would be better.
pub spec fn Resolution.follows_policy(self, setting: Setting, rules: [Rule]) -> Bool {
  if setting.kind.is_legal(@wanted, rules) { return @value == @wanted and @adjustments.is_empty() }
  every other: Value {
    if setting.kind.is_legal(other, rules) { setting.prefers(@wanted, @value, other) }
  }
}

// The adjustments form an unbroken chain, and each blames a real rule that required it.
pub spec fn Resolution.is_explained_by(self, rules: [Rule]) -> Bool {
  @value == @value_after(@adjustments.size) and every at, adjustment in @adjustments {
    adjustment.from == @value_after(at)
      and rules.has(adjustment.rule.value)
      and not adjustment.rule.restriction.has(adjustment.from)
      and adjustment.rule.restriction.has(adjustment.to)
  }
}

// No rule is blamed for a move that a higher one required, or that only a lower one did.
pub spec fn Resolution.blames_fairly(self, setting: Setting, rules: [Rule]) -> Bool {
  every adjustment in @adjustments {
    any at in 0..rules.size { adjustment.is_made_at(at, setting, rules, @wanted) }
  }
}

// Whether the rules above this position permitted `from`, and `to` is the policy's choice under
// those rules and this one.
pub spec fn Adjustment.is_made_at(
  self,
  at: Int,
  setting: Setting,
  rules: [Rule],
  wanted: Value,
) -> Bool {
  0 <= at < rules.size
    and rules[at] == @rule.value
    and setting.kind.is_legal(@from, rules[..at])
    and setting.kind.is_legal(@to, rules[..at + 1])
    and every other: Value {
      if setting.kind.is_legal(other, rules[..at + 1]) { setting.prefers(wanted, @to, other) }
    }
}

spec fn Resolution.value_after(self, count: Int) -> Value {
  @adjustments.get(count - 1)?.to else @wanted
}
