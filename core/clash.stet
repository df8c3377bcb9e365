// Finds which of some contradictory rules are to blame.

import ./allowed { Allowed }
import ./restriction { Rule, Value, satisfies }
import ./setting { Kind }

// Rules that together leave no legal value, from the highest level down. Without any one of them,
// the others would leave one.
pub data Clash { rules: List<Rule> }

// The levels that clash, each named once.
pub fn Clash.levels(self) -> List<Text> {
  claim every level: Text { result.has(level) == @rules.any(rule => rule.level == level) }

  Set.of(@rules.map(rule => rule.level)).keys()
}

Clash is Shown {
  fn text(self) -> Text {
    "no value is legal: {@rules.map(rule => "{rule}").join("; ")}"
  }
}

// Where several sets of rules clash, this blames the one whose lowest rule is highest.
internal fn Clash.among(kind: Kind, rules: [Rule]) -> Clash {
  proved require are_contradictory(kind, rules)
  claim result.is_fair_to(kind, rules)
  claim result.is_highest_in(kind, rules)

  // Each pass starts from what the culprits allow, and adds the suspects until nothing is left. The
  // last one added is a culprit, and those below it are cleared.
  var culprits = List<Rule>(), allowed = Allowed.everything(kind), suspects = rules.size
  spec var witnesses = List<Value>()
  loop {
    decreases suspects
    invariant every value: Value { allowed.has(value) == kind.is_legal(value, culprits) }

    // The culprits and the suspects still clash.
    invariant every value: Value {
      not (allowed.has(value) and satisfies(value, rules[..suspects]))
    }

    // If the first few rules clash by themselves, the culprits and the suspects are among them.
    invariant if culprits.is_empty() {
      suspects == rules.size
    } else {
      every count in 0..=rules.size {
        if are_contradictory(kind, rules[..count]) {
          suspects < count and every rule in culprits { rules[..count].has(rule) }
        }
      }
    }

    // Each culprit has a witness, which is a value that nothing else rules out.
    invariant every at, value in witnesses {
      kind.has(value)
        and satisfies_all_but(value, culprits, at)
        and satisfies(value, rules[..suspects])
    }

    (at, before) = last_straw(allowed, rules[..suspects])
    prove if culprits.is_empty() {
      every count in 0..=at { kind.is_legal(before.example(), rules[..count]) }
    }

    spec witnesses = [before.example()] + witnesses
    culprits.insert(0, rules[at])
    suspects = at
    allowed = allowed.narrowed(rules[at].restriction) else {
      prove every j, value in witnesses {
        kind.has(value) and satisfies_all_but(value, culprits, j)
      }

      return Clash { rules: culprits }
    }
  }
}

// Returns the position of the rule that removes the last value, and what was left just before it.
fn last_straw(start: Allowed, rules: [Rule]) -> (Size, Allowed) {
  proved require every value: Value { not (start.has(value) and satisfies(value, rules)) }
  claim result.0 < rules.size
  claim every value: Value {
    result.1.has(value) == (start.has(value) and satisfies(value, rules[..result.0]))
  }

  claim every value: Value {
    not (result.1.has(value) and rules[result.0].restriction.has(value))
  }

  var left = copy start
  for at, rule in rules {
    invariant every value: Value {
      left.has(value) == (start.has(value) and satisfies(value, rules[..at]))
    }

    left = left.narrowed(rule.restriction) else return (at, left)
  }

  prove left.has(left.example())
  never
}

pub spec fn are_contradictory(kind: Kind, rules: [Rule]) -> Bool {
  every value: Value { not kind.is_legal(value, rules) }
}

// Whether the clash is made of these rules, is a real one, and has no rule that it could do
// without.
pub spec fn Clash.is_fair_to(self, kind: Kind, rules: [Rule]) -> Bool {
  (every rule in @rules { rules.has(rule) })
    and are_contradictory(kind, @rules)
    and every at in 0..@rules.size { is_needed(kind, @rules, at) }
}

// If the first few rules clash by themselves, none of the later ones is blamed.
pub spec fn Clash.is_highest_in(self, kind: Kind, rules: [Rule]) -> Bool {
  every count in 0..=rules.size {
    if are_contradictory(kind, rules[..count]) {
      every rule in @rules { rules[..count].has(rule) }
    }
  }
}

spec fn is_needed(kind: Kind, rules: [Rule], at: Int) -> Bool {
  any value: Value { kind.has(value) and satisfies_all_but(value, rules, at) }
}

spec fn satisfies_all_but(value: Value, rules: [Rule], skipped: Int) -> Bool {
  every at, rule in rules { at == skipped or rule.restriction.has(value) }
}
