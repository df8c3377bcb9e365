// Levels, settings, restrictions and preferences. No effective value is ever stored, so none can be
// out of date. This file has the everyday calls. Their claims are written in the terms of
// terms.stet, and the other parts each say what they're for.

part clash_reports, laws, preview, reorganization, scene, shelf, survey, terms, proofs/hierarchy

import ./chart { Chart, loses_only_the_removed }
import ./clash { Clash, are_contradictory }
import ./combined { Limits }
import ./links { Link, lists }
import ./problem { Problem }
import ./resolution { Resolution }
import ./restriction { Restriction, Rule, Value }
import ./rulebook { Change, Edition, Rulebook }
import ./setting { Setting }
import ./stages { Stages, stages_of }
import ./step { Refusal, Step }
import ./tree { Draft, Tree, ancestors_come_first, shares_ancestors }

pub type Hierarchy { tree: Tree, entries: Map<Text, Entry> }
  // Only a level that's in the tree has restrictions or a preference.
  claim every _, entry in @entries {
    every level: Text { @tree.has(level) or entry.has_nothing_of(level) }
  }
  // A call that fails has changed nothing.
  claim every pub method {
    if fails { identical(self, old self) }
  }
  // Nothing adds, moves or loses a level except the two calls that are meant to.
  claim every pub method except [add_level, reorganize] { identical(@tree, old @tree) }
  // Nothing adds, alters or loses a setting except the call that's meant to.
  claim every pub method except [declare] {
    every setting: Text { identical(@declared(setting), (old self).declared(setting)) }
  }
  // Nothing adds or loses a restriction except the four calls that are meant to.
  claim every pub method except [apply, restrict, lift, reorganize] {
    every setting: Text {
      every rule: Rule { @imposes(setting, rule) == (old self).imposes(setting, rule) }
    }
  }
  // Nothing changes a preference except the three calls that are meant to.
  claim every pub method except [prefer, clear_preference, reorganize] {
    every level: Text {
      every setting: Text { @saved(level, setting) == (old self).saved(level, setting) }
    }
  }

// All that's stored about one setting.
type Entry { setting: Setting, rulebook: Rulebook, preferences: Map<Text, Value> }
  claim every _, value in @preferences { @setting.kind.has(value) }

pub fn Hierarchy.new() -> Hierarchy {
  claim every name: Text { not result.has_level(name) and result.declared(name) is none }

  Hierarchy { tree: Tree.new(), entries: Map() }
}

// Adds an organization, a department, a person or any other level. `under` has no default, since a
// level that was left at the top by mistake would escape every limit.
pub fn Hierarchy.add_level(edit self, level: Str, under: Str?) fails Problem {
  claim succeeds
    == (not (old self).has_level(level) and if under is some(above) { (old self).has_level(above) })
  claim if succeeds { @has_level(level) and @parent(level) == under }
  claim if succeeds and under is some(parent) { @is_within(level, parent) }
  claim identical(@entries, old @entries)
  claim every other: Text {
    other == level
      or (@has_level(other) == (old self).has_level(other)
        and @parent(other) == (old self).parent(other))
  }

  @tree.add(level, under)
}

// The level that this one is directly under, or none if it's at the top.
pub fn Hierarchy.parent_of(self, level: Str) -> Text? fails Problem {
  claim succeeds == @has_level(level)
  claim if succeeds { result == @parent(level) }

  @tree.check(level)
  @tree.parent(level)
}

// The levels directly under this one, in the order that they were added.
pub fn Hierarchy.children_of(self, level: Str) -> List<Text> fails Problem {
  claim succeeds == @has_level(level)
  claim if succeeds {
    every other: Text { result.has(other) == (@parent(other) == level) }
  }

  @tree.check(level)
  @tree.children_of(level)
}

// The levels that are under no other, in the order that they were added.
pub fn Hierarchy.top_levels(self) -> List<Text> {
  claim every level: Text {
    result.has(level) == (@has_level(level) and @parent(level) is none)
  }

  @tree.children_of(none)
}

pub fn Hierarchy.declare(edit self, name: Str, take setting: Setting) fails Problem {
  claim succeeds == ((old self).declared(name) is none)
  claim if succeeds {
    @declared(name) is some(stored) and identical(stored, old setting)
  }

  claim every other: Text {
    other == name or identical(@entries.get(other), (old @entries).get(other))
  }

  if @entries.has(name) { fail :duplicate_setting(name) }
  @entries[name] = Entry { setting, rulebook: Rulebook.new(), preferences: Map() }
}

// Changes a level's restrictions, even if that causes a clash, so that no lower level has a veto.
pub fn Hierarchy.apply(edit self, level: Str, setting: Str, change: Change) fails Problem {
  claim succeeds == (old self).accepts(level, setting, change)
  claim if succeeds { @is_after(old self, level, setting, change) }

  // Each level gets what `preview` works out for it.
  claim if succeeds { @has_outcomes_previewed_by(old self, level, setting, change) }

  // A change that leaves the same restrictions in force alters nobody's value or explanation.
  claim if @imposes_same_as(old self, setting) { @has_outcomes_of(old self, setting) }

  edit entry = @entry(level, setting)
  entry.rulebook.apply(entry.setting.kind, level, change)
  proof only_the_rules_differ(self, old self, level, setting, change)
}

pub fn Hierarchy.restrict(edit self, level: Str, setting: Str, take restriction: Restriction)
    fails Problem {
  spec change = Change.add(old restriction)

  claim succeeds == (old self).accepts(level, setting, change)
  claim if succeeds { @is_after(old self, level, setting, change) }
  claim if succeeds {
    @imposes(setting, Rule { level, restriction: old restriction })
  }

  // Restricting never lets anyone have a value that they couldn't have before.
  claim every who: Text {
    every what: Text {
      every value: Value {
        if @is_legal(who, what, value) { (old self).is_legal(who, what, value) }
      }
    }
  }

  @apply(level, setting, :add(restriction))
}

pub fn Hierarchy.lift(edit self, level: Str, setting: Str, restriction: Restriction) fails Problem {
  claim succeeds == (old self).accepts(level, setting, :lift(restriction))
  claim if succeeds { @is_after(old self, level, setting, :lift(restriction)) }
  claim if succeeds { not @imposes(setting, Rule { level, restriction }) }

  // Lifting never takes a legal value away from anyone.
  claim every who: Text {
    every what: Text {
      every value: Value {
        if (old self).is_legal(who, what, value) { @is_legal(who, what, value) }
      }
    }
  }

  @apply(level, setting, :lift(restriction))
}

// The restrictions that bind a level, from the top level's down to its own.
pub fn Hierarchy.rules(self, level: Str, setting: Str) -> List<Rule> fails Problem {
  claim succeeds == @knows(level, setting)
  claim if succeeds { result == @entries[setting].rulebook.rules_for(@tree, level) }
  claim if succeeds {
    every rule: Rule { result.has(rule) == @binds(level, setting, rule) }
  }

  rulebook = @entry(level, setting).rulebook
  proof rules_follow_path(@tree, rulebook, level)
  rulebook.rules_along(@tree.chain(level))
}

pub fn Hierarchy.limits(self, level: Str, setting: Str) -> Limits fails Problem | Clash {
  claim (fails Problem(_)) == not @knows(level, setting)
  claim if succeeds { identical(result.setting, @entries[setting].setting) }
  claim if succeeds {
    result.rules == @entries[setting].rulebook.rules_for(@tree, level)
  }

  claim if succeeds {
    every value: Value { result.is_legal(value) == @is_legal(level, setting, value) }
  }

  claim if fails Clash(clash) { @is_fair(level, setting, clash) }
  claim if fails Clash(clash) { @is_highest(level, setting, clash) }

  Limits.of_checked(@entry(level, setting).setting, @rules(level, setting))
}

// Saves a preference as it's given, whether or not it's permitted at the moment.
pub fn Hierarchy.prefer(edit self, level: Str, setting: Str, value: Value) fails Problem {
  // Whether it's accepted doesn't depend on the restrictions.
  claim succeeds == (@knows(level, setting) and @entries[setting].setting.kind.has(value))
  claim if succeeds {
    @saved_only(old self, level, setting, value)
  } else {
    identical(self, old self)
  }

  edit entry = @entry(level, setting)
  entry.setting.kind.check_value(value)
  entry.preferences[level] = value
}

pub fn Hierarchy.clear_preference(edit self, level: Str, setting: Str) fails Problem {
  claim succeeds == @knows(level, setting)
  claim if succeeds {
    @saved_only(old self, level, setting, none)
  } else {
    identical(self, old self)
  }

  @entry(level, setting).preferences.swap_remove(level)
}

// The preference that this level saved itself, if it has one.
pub fn Hierarchy.preference(self, level: Str, setting: Str) -> Value? fails Problem {
  claim succeeds == @knows(level, setting)
  claim if succeeds { result == @saved(level, setting) }

  @entry(level, setting).preferences.get(level)
}

// Finds a level's effective value. It starts from the level's own preference, or else the closest
// one above it, or else the setting's default.
pub fn Hierarchy.resolve(self, level: Str, setting: Str) -> Resolution fails Problem | Clash {
  // Nobody gets a value that their own level, or any level above it, forbids.
  claim if succeeds { @is_legal(level, setting, result.value) }

  // Nobody gets a member that's banned at their level or above it.
  claim if succeeds and result.value is :list(members) {
    every member in members { not @is_banned(level, setting, member) }
  }

  // Nobody is refused a value while there's a legal one, or blamed for a clash without cause.
  claim every value: Value {
    if @is_legal(level, setting, value) { succeeds }
  }

  claim (fails Problem(_)) == not @knows(level, setting)
  claim if fails Clash(clash) { @is_fair(level, setting, clash) }
  claim if fails Clash(clash) { @is_highest(level, setting, clash) }

  // A level with no preference of its own inherits the closest one.
  claim if succeeds { result.wanted == @wanted_by(level, setting) }

  // The claims of `preview` speak of this same answer.
  claim if succeeds { @outcome(level, setting) == :resolved(result) }
  claim if fails Clash(clash) { @clashes_with(level, setting, clash) }

  // A saved preference is what's wanted, and is given whenever it's legal.
  claim if succeeds and @saved(level, setting) is some(saved) {
    result.wanted == saved and if @is_legal(level, setting, saved) { result.value == saved }
  }

  // The policy is followed, and the explanation is true of the rules that bind this level.
  claim if succeeds and @rules(level, setting) returns rules {
    result.is_right_for(@entries[setting].setting, rules)
  }

  wanted = @entry(level, setting).wanted_along(@tree.chain(level))
  proof closest_is_inherited(self, level, setting)
  @limits(level, setting).resolve(wanted)
}

fn Entry.wanted_along(self, chain: [Text]) -> read Value {
  claim result == @last_saved(chain)

  closest = chain.last_where(level => @preferences.has(level)) else return @setting.default
  @preferences[closest]
}

fn Hierarchy.entry(self, level: Str, setting: Str) -> edit Entry fails Problem {
  @tree.check(level)
  @entries.get(setting) else fail :unknown_setting(setting)
}
