// Levels, settings, restrictions and preferences. No effective value is ever stored, so none can be
// out of date.

part preview, reorganization, scene, shelf, survey, proofs/hierarchy

import ./chart { Chart, loses_only_the_removed }
import ./clash { Clash, are_contradictory }
import ./combined { Limits }
import ./links { Link, lists }
import ./problem { Problem }
import ./resolution { Resolution }
import ./restriction { Restriction, Rule, Value }
import ./rulebook { Change, Edition, Rulebook }
import ./setting { Setting }
import ./stages { Stages, stages_of }
import ./step { Refusal, Step }
import ./tree { Draft, Tree, ancestors_come_first, shares_ancestors }

pub type Hierarchy { tree: Tree, entries: Map<Text, Entry> }
  // Only a level that's in the tree has restrictions or a preference.
  claim every _, entry in @entries {
    every level: Text { @tree.has(level) or entry.has_nothing_of(level) }
  }
  // A call that fails has changed nothing.
  claim every pub method {
    if fails { identical(self, old self) }
  }
  // Nothing adds, moves or loses a level except the two calls that are meant to.
  claim every pub method except [add_level, reorganize] { identical(@tree, old @tree) }
  // Nothing adds, alters or loses a setting except the call that's meant to.
  claim every pub method except [declare] {
    every setting: Text { identical(@declared(setting), (old self).declared(setting)) }
  }
  // Nothing adds or loses a restriction except the four calls that are meant to.
  claim every pub method except [apply, restrict, lift, reorganize] {
    every setting: Text {
      every rule: Rule { @imposes(setting, rule) == (old self).imposes(setting, rule) }
    }
  }
  // Nothing changes a preference except the three calls that are meant to.
  claim every pub method except [prefer, clear_preference, reorganize] {
    every level: Text {
      every setting: Text { @saved(level, setting) == (old self).saved(level, setting) }
    }
  }

// All that's stored about one setting.
type Entry { setting: Setting, rulebook: Rulebook, preferences: Map<Text, Value> }
  claim every _, value in @preferences { @setting.kind.has(value) }

// A clash, and the highest level that it leaves with no value. Those under it have none either.
pub data ClashReport { setting: Text, level: Text, clash: Clash }

ClashReport is Shown {
  fn text(self) -> Text { "{@setting} at {@level}: {@clash}" }
}

pub fn Hierarchy.new() -> Hierarchy {
  claim every name: Text { not result.has_level(name) and result.declared(name) is none }

  Hierarchy { tree: Tree.new(), entries: Map() }
}

// Adds an organization, a department, a person or any other level. `under` has no default, since a
// level that was left at the top by mistake would escape every limit.
pub fn Hierarchy.add_level(edit self, level: Str, under: Str?) fails Problem {
  claim succeeds
    == (not (old self).has_level(level) and if under is some(above) { (old self).has_level(above) })
  claim if succeeds { @has_level(level) and @parent(level) == under }
  claim if succeeds and under is some(parent) { @is_within(level, parent) }
  claim identical(@entries, old @entries)
  claim every other: Text {
    other == level
      or (@has_level(other) == (old self).has_level(other)
        and @parent(other) == (old self).parent(other))
  }

  @tree.add(level, under)
}

// The level that this one is directly under, or none if it's at the top.
pub fn Hierarchy.parent_of(self, level: Str) -> Text? fails Problem {
  claim succeeds == @has_level(level)
  claim if succeeds { result == @parent(level) }

  @tree.check(level)
  @tree.parent(level)
}

// The levels directly under this one, in the order that they were added.
pub fn Hierarchy.children_of(self, level: Str) -> List<Text> fails Problem {
  claim succeeds == @has_level(level)
  claim if succeeds {
    every other: Text { result.has(other) == (@parent(other) == level) }
  }

  @tree.check(level)
  @tree.children_of(level)
}

// The levels that are under no other, in the order that they were added.
pub fn Hierarchy.top_levels(self) -> List<Text> {
  claim every level: Text {
    result.has(level) == (@has_level(level) and @parent(level) is none)
  }

  @tree.children_of(none)
}

pub fn Hierarchy.declare(edit self, name: Str, take setting: Setting) fails Problem {
  claim succeeds == ((old self).declared(name) is none)
  claim if succeeds {
    @declared(name) is some(stored) and identical(stored, old setting)
  }

  claim every other: Text {
    other == name or identical(@entries.get(other), (old @entries).get(other))
  }

  if @entries.has(name) { fail :duplicate_setting(name) }
  @entries[name] = Entry { setting, rulebook: Rulebook.new(), preferences: Map() }
}

// Changes a level's restrictions, even if that causes a clash, so that no lower level has a veto.
pub fn Hierarchy.apply(edit self, level: Str, setting: Str, change: Change) fails Problem {
  claim succeeds == (old self).accepts(level, setting, change)
  claim if succeeds { @is_after(old self, level, setting, change) }

  // Each level gets what `preview` works out for it.
  claim if succeeds {
    (old @entries)[setting].proposal(level, change) returns proposed and every who: Text {
      @outcome(who, setting) == (old self).outcome_under(proposed, who, setting)
    }
  }

  // A change that leaves the same restrictions in force alters nobody's value or explanation.
  claim if (every rule: Rule { @imposes(setting, rule) == (old self).imposes(setting, rule) }) {
    every who: Text { @outcome(who, setting) == (old self).outcome(who, setting) }
  }

  claim every other: Text {
    if fails or other != setting { identical(@entries.get(other), (old @entries).get(other)) }
  }

  edit entry = @entry(level, setting)
  entry.rulebook.apply(entry.setting.kind, level, change)
  prove every who: Text {
    @wanted_by(who, setting) == (old self).wanted_by(who, setting)
  } by {
    rules_leave_wishes_alone(self, old self, who, setting)
  }

  prove every who: Text {
    if (old @entries)[setting].proposal(level, change) returns proposed {
      @outcome(who, setting) == (old self).outcome_under(proposed, who, setting)
    }
  } by {
    if (old @entries)[setting].proposal(level, change) returns proposed {
      change_is_foreseen(self, old self, proposed, setting, who)
    }
  }

  spec (earlier, later) = ((old @entries)[setting].rulebook, @entries[setting].rulebook)
  prove every who: Text {
    if later.imposed_by(level) == earlier.imposed_by(level) {
      later.rules_for(@tree, who) == earlier.rules_for(@tree, who)
    }
  } by {
    other_branches_keep_their_rules(@tree, later, earlier, level, who)
  }
}

pub fn Hierarchy.restrict(edit self, level: Str, setting: Str, take restriction: Restriction)
    fails Problem {
  spec change = Change.add(old restriction)

  claim succeeds == (old self).accepts(level, setting, change)
  claim if succeeds { @is_after(old self, level, setting, change) }
  claim if succeeds {
    @imposes(setting, Rule { level, restriction: old restriction })
  }

  // Restricting never lets anyone have a value that they couldn't have before.
  claim every who: Text {
    every what: Text {
      every value: Value {
        if @is_legal(who, what, value) { (old self).is_legal(who, what, value) }
      }
    }
  }

  @apply(level, setting, :add(restriction))
}

pub fn Hierarchy.lift(edit self, level: Str, setting: Str, restriction: Restriction) fails Problem {
  claim succeeds == (old self).accepts(level, setting, :lift(restriction))
  claim if succeeds { @is_after(old self, level, setting, :lift(restriction)) }
  claim if succeeds { not @imposes(setting, Rule { level, restriction }) }

  // Lifting never takes a legal value away from anyone.
  claim every who: Text {
    every what: Text {
      every value: Value {
        if (old self).is_legal(who, what, value) { @is_legal(who, what, value) }
      }
    }
  }

  @apply(level, setting, :lift(restriction))
}

// The restrictions that bind a level, from the top level's down to its own.
pub fn Hierarchy.rules(self, level: Str, setting: Str) -> List<Rule> fails Problem {
  claim succeeds == @knows(level, setting)
  claim if succeeds { result == @entries[setting].rulebook.rules_for(@tree, level) }
  claim if succeeds {
    every rule: Rule { result.has(rule) == @binds(level, setting, rule) }
  }

  rulebook = @entry(level, setting).rulebook
  proof rules_follow_path(@tree, rulebook, level)
  rulebook.rules_along(@tree.chain(level))
}

pub fn Hierarchy.limits(self, level: Str, setting: Str) -> Limits fails Problem | Clash {
  claim (fails Problem(_)) == not @knows(level, setting)
  claim if succeeds { identical(result.setting, @entries[setting].setting) }
  claim if succeeds {
    result.rules == @entries[setting].rulebook.rules_for(@tree, level)
  }

  claim if succeeds {
    every value: Value { result.is_legal(value) == @is_legal(level, setting, value) }
  }

  claim if fails Clash(clash) { @is_fair(level, setting, clash) }
  claim if fails Clash(clash) { @is_highest(level, setting, clash) }

  Limits.of_checked(@entry(level, setting).setting, @rules(level, setting))
}

// Saves a preference as it's given, whether or not it's permitted at the moment.
pub fn Hierarchy.prefer(edit self, level: Str, setting: Str, value: Value) fails Problem {
  // Whether it's accepted doesn't depend on the restrictions.
  claim succeeds == (@knows(level, setting) and @entries[setting].setting.kind.has(value))
  claim if succeeds {
    @saved_only(old self, level, setting, value)
  } else {
    identical(self, old self)
  }

  edit entry = @entry(level, setting)
  entry.setting.kind.check_value(value)
  entry.preferences[level] = value
}

pub fn Hierarchy.clear_preference(edit self, level: Str, setting: Str) fails Problem {
  claim succeeds == @knows(level, setting)
  claim if succeeds {
    @saved_only(old self, level, setting, none)
  } else {
    identical(self, old self)
  }

  @entry(level, setting).preferences.swap_remove(level)
}

// The preference that this level saved itself, if it has one.
pub fn Hierarchy.preference(self, level: Str, setting: Str) -> Value? fails Problem {
  claim succeeds == @knows(level, setting)
  claim if succeeds { result == @saved(level, setting) }

  @entry(level, setting).preferences.get(level)
}

// Finds a level's effective value. It starts from the level's own preference, or else the closest
// one above it, or else the setting's default.
pub fn Hierarchy.resolve(self, level: Str, setting: Str) -> Resolution fails Problem | Clash {
  // Nobody gets a value that their own level, or any level above it, forbids.
  claim if succeeds { @is_legal(level, setting, result.value) }

  // Nobody gets a member that's banned at their level or above it.
  claim if succeeds and result.value is :list(members) {
    every member in members { not @is_banned(level, setting, member) }
  }

  // Nobody is refused a value while there's a legal one, or blamed for a clash without cause.
  claim every value: Value {
    if @is_legal(level, setting, value) { succeeds }
  }

  claim (fails Problem(_)) == not @knows(level, setting)
  claim if fails Clash(clash) { @is_fair(level, setting, clash) }
  claim if fails Clash(clash) { @is_highest(level, setting, clash) }

  // A level with no preference of its own inherits the closest one.
  claim if succeeds { result.wanted == @wanted_by(level, setting) }

  // The claims of `preview` speak of this same answer.
  claim if succeeds { @outcome(level, setting) == :resolved(result) }
  claim if fails Clash(clash) { @clashes_with(level, setting, clash) }

  // A saved preference is what's wanted, and is given whenever it's legal.
  claim if succeeds and @saved(level, setting) is some(saved) {
    result.wanted == saved and if @is_legal(level, setting, saved) { result.value == saved }
  }

  // The policy is followed, and the explanation is true of the rules that bind this level.
  claim if succeeds and @rules(level, setting) returns rules {
    result.is_right_for(@entries[setting].setting, rules)
  }

  wanted = @entry(level, setting).wanted_along(@tree.chain(level))
  proof closest_is_inherited(self, level, setting)
  @limits(level, setting).resolve(wanted)
}

// Reports each place where a setting runs out of legal values.
pub fn Hierarchy.clashes(self) -> List<ClashReport> {
  claim every report in result { @is_fair(report.level, report.setting, report.clash) }

  // It blames the same rules as `resolve` does.
  claim every report in result { @clashes_with(report.level, report.setting, report.clash) }

  // Each such place is reported once, and nothing else is.
  claim every report in result { @runs_out_at(report.level, report.setting) }
  claim has_no_repeats(result)
  claim every level: Text {
    every setting: Text {
      if @runs_out_at(level, setting) { is_reported(result, level, setting) }
    }
  }

  var reports = List<ClashReport>()
  for setting, entry in @entries {
    invariant has_no_repeats(reports)
    invariant every report in reports { not _rest.has(report.setting) }
    invariant every who: Text {
      every what: Text {
        if @runs_out_at(who, what) and not _rest.has(what) { is_reported(reports, who, what) }
      }
    }

    spec earlier = reports
    levels = entry.rulebook.levels()
    for at, level in levels {
      invariant has_no_repeats(reports)
      invariant earlier.is_prefix_of(reports)
      invariant every report in reports {
        earlier.has(report) or (report.setting == setting and levels[..at].has(report.level))
      }

      invariant every who in levels[..at] {
        if @runs_out_at(who, setting) { is_reported(reports, who, setting) }
      }

      if @clash_starting_at(level, setting) is some(clash) {
        // Stating this first keeps the proof quick.
        prove not levels[..at].has(level) and not is_reported(reports, level, setting)
        reports.push(ClashReport { setting, level, clash })
      }
    }

    prove every who: Text {
      if @runs_out_at(who, setting) { levels.has(who) }
    } by {
      runs_out_by_own_rule(self, who, setting)
    }
  }

  reports
}

fn Hierarchy.clash_starting_at(self, level: Str, setting: Str) -> Clash? {
  proved require @entries.has(setting)
  claim (result is not none) == @runs_out_at(level, setting)
  claim if result is some(clash) { @is_fair(level, setting, clash) }
  claim if result is some(clash) { @clashes_with(level, setting, clash) }

  entry = @entries[setting]
  rules = entry.rulebook.rules_along(@tree.chain(level))
  proof rules_follow_path(@tree, entry.rulebook, level)
  proof rules_decide_legality(self, level, setting)
  _ = Limits.of_checked(entry.setting, rules) catch clash {
    proof closest_is_inherited(self, level, setting)
    proof highest_clash_spares_heirs(self, level, setting, clash)

    // A clash that doesn't involve this level is reported higher up.
    if clash.levels().has(level) { return clash }
    proof clash_is_inherited(self, level, setting, clash)
  }

  none
}

fn Entry.wanted_along(self, chain: [Text]) -> read Value {
  claim result == @last_saved(chain)

  closest = chain.last_where(level => @preferences.has(level)) else return @setting.default
  @preferences[closest]
}

fn Hierarchy.entry(self, level: Str, setting: Str) -> edit Entry fails Problem {
  @tree.check(level)
  @entries.get(setting) else fail :unknown_setting(setting)
}

// The claims are written in these terms.

pub spec fn Hierarchy.knows(self, level: Str, setting: Str) -> Bool {
  @tree.has(level) and @entries.has(setting)
}

pub spec fn Hierarchy.has_level(self, level: Str) -> Bool { @tree.has(level) }

pub spec fn Hierarchy.parent(self, level: Str) -> Str? { @tree.parent(level) }

pub spec fn Hierarchy.chart(self) -> Chart { @tree.chart }

pub spec fn Hierarchy.declared(self, setting: Str) -> Setting? { @entries.get(setting)?.setting }

pub spec fn Hierarchy.is_within(self, level: Str, top: Str) -> Bool { @tree.is_within(level, top) }

pub spec fn Hierarchy.imposes(self, setting: Str, rule: Rule) -> Bool {
  @entries.get(setting) is some(entry) and entry.rulebook.has(rule)
}

pub spec fn Hierarchy.binds(self, level: Str, setting: Str, rule: Rule) -> Bool {
  @imposes(setting, rule) and @is_within(level, rule.level)
}

pub spec fn Hierarchy.is_legal(self, level: Str, setting: Str, value: Value) -> Bool {
  @knows(level, setting) and @entries[setting].setting.kind.has(value) and every rule: Rule {
    if @binds(level, setting, rule) { rule.restriction.has(value) }
  }
}

pub spec fn Hierarchy.is_banned(self, level: Str, setting: Str, member: Text) -> Bool {
  any rule: Rule {
    @binds(level, setting, rule) and rule.restriction.bans(member)
  }
}

pub spec fn Hierarchy.has_no_value(self, level: Str, setting: Str) -> Bool {
  @knows(level, setting) and every value: Value { not @is_legal(level, setting, value) }
}

// Whether the level has no legal value, though its parent has one.
pub spec fn Hierarchy.runs_out_at(self, level: Str, setting: Str) -> Bool {
  @has_no_value(level, setting)
    and not (@parent(level) is some(above) and @has_no_value(above, setting))
}

pub spec fn is_reported(reports: [ClashReport], level: Str, setting: Str) -> Bool {
  any report in reports { report.level == level and report.setting == setting }
}

spec fn has_no_repeats(reports: [ClashReport]) -> Bool {
  every at, report in reports { not is_reported(reports[..at], report.level, report.setting) }
}

pub spec fn Hierarchy.is_fair(self, level: Str, setting: Str, clash: Clash) -> Bool {
  @entries.get(setting) is some(entry)
    and clash.is_fair_to(entry.setting.kind, clash.rules)
    and every rule in clash.rules { @binds(level, setting, rule) }
}

// Whether this is the clash that `resolve` fails with.
pub spec fn Hierarchy.clashes_with(self, level: Str, setting: Str, clash: Clash) -> Bool {
  @outcome(level, setting) == :clash(Frozen.of(clash))
}

pub spec fn Hierarchy.is_highest(self, level: Str, setting: Str, clash: Clash) -> Bool {
  @entries.get(setting) is some(entry)
    and clash.is_highest_in(entry.setting.kind, entry.rulebook.rules_for(@tree, level))
}

pub spec fn Hierarchy.accepts(self, level: Str, setting: Str, change: Change) -> Bool {
  @tree.has(level)
    and @entries.get(setting) is some(entry)
    and entry.rulebook.accepts(entry.setting.kind, level, change)
}

// Whether this one change has been made, and all of the other restrictions are as they were.
pub spec fn Hierarchy.is_after(
  self,
  earlier: Hierarchy,
  level: Str,
  setting: Str,
  change: Change,
) -> Bool {
  @knows(level, setting)
    and earlier.knows(level, setting)
    and @entries[setting].rulebook.is_after(earlier.entries[setting].rulebook, level, change)
    and (every rule: Rule {
      @imposes(setting, rule) == change.leaves(level, rule, earlier.imposes(setting, rule))
    })
    and every other: Text {
      other == setting or identical(@entries.get(other), earlier.entries.get(other))
    }
}

pub spec fn Hierarchy.saved(self, level: Str, setting: Str) -> Value? {
  @entries.get(setting)?.preferences.get(level)
}

// A level's own preference, or else what its parent wants, or at the top, the default.
pub spec fn Hierarchy.wanted_by(self, level: Str, setting: Str) -> Value? {
  decreases @tree.chart.rank(level) + 1

  if @saved(level, setting) is some(own) { return own }
  above = @parent(level) else return @declared(setting)?.default
  @wanted_by(above, setting)
}

spec fn Entry.has_nothing_of(self, level: Str) -> Bool {
  @rulebook.imposed_by(level).is_empty() and not @preferences.has(level)
}

spec fn Entry.last_saved(self, chain: [Text]) -> Value {
  last = chain.last() else return @setting.default
  @preferences.get(last) else @last_saved(chain[..chain.size - 1])
}

// Whether this one preference is now the given value, and all of the others are as they were.
spec fn Hierarchy.saved_only(
  self,
  earlier: Hierarchy,
  level: Str,
  setting: Str,
  value: Value?,
) -> Bool {
  every who: Text {
    every what: Text {
      @saved(who, what)
        == if who == level and what == setting { value } else { earlier.saved(who, what) }
    }
  }
}

pub proof fn never_widens(org: Hierarchy, lower: Text, upper: Text, setting: Text, value: Value) {
  // Whatever is legal for a level is legal for every level above it.
  claim if org.is_within(lower, upper) and org.is_legal(lower, setting, value) {
    org.is_legal(upper, setting, value)
  }

  shares_ancestors(org.tree, lower, upper)
}

pub proof fn no_clash_is_missed(org: Hierarchy, level: Text, setting: Text) {
  decreases org.tree.chart.rank(level) + 1

  // Whoever has no legal value is at or under a level that `clashes` reports.
  claim if org.has_no_value(level, setting) {
    any report in org.clashes() {
      report.setting == setting and org.is_within(level, report.level)
    }
  }

  if org.parent(level) is some(above) { no_clash_is_missed(org, above, setting) }
}

pub proof fn nobody_is_under_themselves(org: Hierarchy, level: Text) {
  claim if org.parent(level) is some(above) {
    org.has_level(above) and not org.is_within(above, level)
  }

  if org.parent(level) is some(above) { ancestors_come_first(org.tree, above, level) }
}
