// Levels, settings, restrictions and preferences. No effective value is ever stored, so none can be
// out of date.

import ./clash { Clash, are_contradictory }
import ./combined { Limits }
import ./problem { Problem }
import ./restriction { Restriction, Rule, Value }
import ./rulebook { Change, Rulebook }
import ./setting { Setting }
import ./tree { Tree }

pub type Hierarchy { tree: Tree, entries: Map<Text, Entry> }

// All that's stored about one setting.
type Entry { setting: Setting, rulebook: Rulebook }

pub fn Hierarchy.new() -> Hierarchy { Hierarchy { tree: Tree.new(), entries: Map() } }

// Adds an organization, a department, a person or any other level.
pub fn Hierarchy.add_level(edit self, level: Str, under: Str? = none) fails Problem {
  claim if succeeds and under is some(parent) { @is_within(level, parent) }

  @tree.add(level, under)
}

pub fn Hierarchy.declare(edit self, name: Str, take setting: Setting) fails Problem {
  if @entries.has(name) { fail :duplicate_setting(name) }
  @entries[name] = Entry { setting, rulebook: Rulebook.new() }
}

// Changes a level's restrictions, even if that causes a clash, so that no lower level has a veto.
pub fn Hierarchy.apply(edit self, level: Str, setting: Str, change: Change) fails Problem {
  claim if succeeds {
    every rule: Rule {
      @imposes(setting, rule) == change.leaves(level, rule, (old self).imposes(setting, rule))
    }
  }

  claim every other: Text {
    if fails or other != setting { identical(@entries.get(other), (old @entries).get(other)) }
  }

  edit entry = @entry(level, setting)
  entry.rulebook.apply(entry.setting.kind, level, change)
}

pub fn Hierarchy.restrict(edit self, level: Str, setting: Str, take restriction: Restriction)
    fails Problem {
  claim if succeeds {
    @imposes(setting, Rule { level, restriction: old restriction })
  }

  @apply(level, setting, :add(restriction))
}

pub fn Hierarchy.lift(edit self, level: Str, setting: Str, restriction: Restriction) fails Problem {
  claim if succeeds { not @imposes(setting, Rule { level, restriction }) }

  @apply(level, setting, :lift(restriction))
}

// The restrictions that bind a level, from the top level's down to its own.
pub fn Hierarchy.rules(self, level: Str, setting: Str) -> List<Rule> fails Problem {
  claim succeeds == @knows(level, setting)
  claim if succeeds {
    every rule: Rule { result.has(rule) == @binds(level, setting, rule) }
  }

  @entry(level, setting).rulebook.rules_along(@tree.chain(level))
}

pub fn Hierarchy.limits(self, level: Str, setting: Str) -> Limits fails Problem | Clash {
  claim (fails Problem(_)) == not @knows(level, setting)
  claim if succeeds {
    every value: Value { result.is_legal(value) == @is_legal(level, setting, value) }
  }

  claim if fails Clash(clash) { @is_fair(level, setting, clash) }

  Limits.of_checked(@entry(level, setting).setting, @rules(level, setting))
}

fn Hierarchy.entry(self, level: Str, setting: Str) -> edit Entry fails Problem {
  @tree.check(level)
  @entries.get(setting) else fail :unknown_setting(setting)
}

// The claims are written in these terms.

pub spec fn Hierarchy.knows(self, level: Str, setting: Str) -> Bool {
  @tree.has(level) and @entries.has(setting)
}

pub spec fn Hierarchy.is_within(self, level: Str, top: Str) -> Bool { @tree.is_within(level, top) }

pub spec fn Hierarchy.imposes(self, setting: Str, rule: Rule) -> Bool {
  @entries.get(setting) is some(entry) and entry.rulebook.has(rule)
}

pub spec fn Hierarchy.binds(self, level: Str, setting: Str, rule: Rule) -> Bool {
  @imposes(setting, rule) and @is_within(level, rule.level)
}

pub spec fn Hierarchy.is_legal(self, level: Str, setting: Str, value: Value) -> Bool {
  @entries.get(setting) is some(entry) and entry.setting.kind.has(value) and every rule: Rule {
    if @binds(level, setting, rule) { rule.restriction.permits(value) }
  }
}

pub spec fn Hierarchy.is_fair(self, level: Str, setting: Str, clash: Clash) -> Bool {
  @entries.get(setting) is some(entry)
    and clash.is_fair_to(entry.setting.kind, clash.rules)
    and every rule in clash.rules { @binds(level, setting, rule) }
}
