// The restrictions that each level has put on one setting.

import ./problem { Problem }
import ./restriction { Restriction, Rule }
import ./setting { Kind }

// A change to one level's restrictions.
pub type Change = add(Restriction) | lift(Restriction) | replace(from: Restriction, to: Restriction)

fn Change.added(self) -> Restriction? {
  match self {
    :add(added) | :replace(_, added) => added
    :lift(_) => none
  }
}

fn Change.lifted(self) -> Restriction? {
  match self {
    :lift(lifted) | :replace(lifted, _) => lifted
    :add(_) => none
  }
}

// Whether a rule is in force once this change has been made at the level.
pub spec fn Change.leaves(self, level: Str, rule: Rule, was_in_force: Bool) -> Bool {
  if rule.level != level { return was_in_force }
  match self {
    :add(added) => rule.restriction == added or was_in_force
    :lift(lifted) => rule.restriction != lifted and was_in_force
    :replace(from, to) => rule.restriction == to or (rule.restriction != from and was_in_force)
  }
}

pub type Rulebook { by_level: Map<Text, List<Restriction>> }

pub fn Rulebook.new() -> Rulebook { Rulebook { by_level: Map() } }

// Every level that has restricted the setting, even if it has since lifted its restrictions.
pub fn Rulebook.levels(self) -> List<Text> { @by_level.keys() }

// A level's own restrictions, in the order that it added them.
pub fn Rulebook.imposed_by(self, level: Str) -> [Restriction] { @by_level.get(level) else [] }

pub spec fn Rulebook.has(self, rule: Rule) -> Bool { @imposed_by(rule.level).has(rule.restriction) }

pub fn Rulebook.rules_along(self, chain: [Text]) -> List<Rule> {
  claim every rule: Rule { result.has(rule) == (chain.has(rule.level) and @has(rule)) }

  chain.flat_map(level => @imposed_by(level).map(restriction => Rule { level, restriction }))
}

pub fn Rulebook.apply(edit self, kind: Kind, level: Str, change: Change) fails Problem {
  claim if fails { identical(self, old self) }
  claim if succeeds {
    every rule: Rule {
      @has(rule) == change.leaves(level, rule, (old self).has(rule))
    }
  }

  if change.added() is some(added) { kind.check_restriction(added) }
  var own = copy @imposed_by(level)
  if change.lifted() is some(lifted) {
    // Otherwise a caller who named the wrong level would think that the limit was gone.
    if not own.has(lifted) { fail :unknown_rule(Rule { level, restriction: lifted }) }
    own.retain(restriction => restriction != lifted)
  }

  if change.added() is some(added) { own.push_unique(added) }
  @by_level[level] = own
}
