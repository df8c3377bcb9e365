// The restrictions that each level has put on one setting.

import ./problem { Problem }
import ./restriction { Restriction, Rule }
import ./setting { Kind }
import ./tree { Tree }

// A change to one level's restrictions.
pub type Change = add(Restriction) | lift(Restriction) | replace(from: Restriction, to: Restriction)

fn Change.added(self) -> Restriction? {
  match self {
    :add(added) | :replace(_, added) => added
    :lift(_) => none
  }
}

fn Change.lifted(self) -> Restriction? {
  match self {
    :lift(lifted) | :replace(lifted, _) => lifted
    :add(_) => none
  }
}

// Whether a rule is in force once this change has been made at the level.
pub spec fn Change.leaves(self, level: Str, rule: Rule, was_in_force: Bool) -> Bool {
  if rule.level != level { return was_in_force }
  match self {
    :add(added) => rule.restriction == added or was_in_force
    :lift(lifted) => rule.restriction != lifted and was_in_force
    :replace(from, to) => rule.restriction == to or (rule.restriction != from and was_in_force)
  }
}

// A level's own restrictions, in order, once this change has been made to them.
pub spec fn Change.applied_to(self, own: [Restriction]) -> [Restriction] {
  match self {
    :add(added) => including(own, added)
    :lift(lifted) => own.filter(restriction => restriction != lifted)
    :replace(from, to) if from == to => own
    :replace(from, to) => including(own.filter(restriction => restriction != from), to)
  }
}

spec fn including(own: [Restriction], added: Restriction) -> [Restriction] {
  if own.has(added) { own } else { own + [added] }
}

pub type Rulebook { by_level: Map<Text, Page>, change_count: Int }

// One level's restrictions, and the number of the change that gave it its first. The Map's own
// order doesn't say which came first once a level has been forgotten.
type Page { first_change: Int, restrictions: List<Restriction> }

pub fn Rulebook.new() -> Rulebook { Rulebook { by_level: Map(), change_count: 0 } }

// Every level that has restricted the setting, in the order that they first did, even if it has
// since lifted its restrictions.
pub fn Rulebook.levels(self) -> List<Text> {
  var levels = @by_level.keys()
  levels.sort_by(level => @by_level[level].first_change)
  levels
}

pub fn Rulebook.forget(edit self, level: Str) {
  claim every who: Text {
    @imposed_by(who) == if who == level { [] } else { (old self).imposed_by(who) }
  }

  @by_level.swap_remove(level)
}

// A level's own restrictions, in the order that it added them.
pub fn Rulebook.imposed_by(self, level: Str) -> [Restriction] {
  @by_level.get(level)?.restrictions else []
}

pub spec fn Rulebook.has(self, rule: Rule) -> Bool { @imposed_by(rule.level).has(rule.restriction) }

// Whether what's added suits the setting, and what's lifted is the level's own.
pub spec fn Rulebook.accepts(self, kind: Kind, level: Str, change: Change) -> Bool {
  match change {
    :add(added) => kind.accepts(added)
    :lift(lifted) => @imposed_by(level).has(lifted)
    :replace(from, to) => @imposed_by(level).has(from) and kind.accepts(to)
  }
}

// Whether this is the earlier rulebook with just that change made.
pub spec fn Rulebook.is_after(self, earlier: Rulebook, level: Str, change: Change) -> Bool {
  @imposed_by(level) == change.applied_to(earlier.imposed_by(level)) and every other: Text {
    other == level or @imposed_by(other) == earlier.imposed_by(other)
  }
}

// The rules that a level is handed by its parent, and then its own.
pub spec fn Rulebook.rules_for(self, tree: Tree, level: Str) -> [Rule] {
  decreases tree.chart.rank(level) + 1

  own = @unchanged().along([level])
  above = tree.parent(level) else return own
  @rules_for(tree, above) + own
}

pub fn Rulebook.rules_along(self, chain: [Text]) -> List<Rule> {
  claim result == @unchanged().along(chain)
  claim every rule: Rule { result.has(rule) == (chain.has(rule.level) and @has(rule)) }

  chain.flat_map(level => as_rules(level, @imposed_by(level)))
}

fn as_rules(level: Str, restrictions: [Restriction]) -> List<Rule> {
  restrictions.map(restriction => Rule { level, restriction })
}

pub fn Rulebook.apply(edit self, kind: Kind, level: Str, change: Change) fails Problem {
  claim succeeds == (old self).accepts(kind, level, change)
  claim if succeeds { @is_after(old self, level, change) } else { identical(self, old self) }
  claim if succeeds {
    every rule: Rule {
      @has(rule) == change.leaves(level, rule, (old self).has(rule))
    }
  }

  // Restrictions are only reordered when one comes or goes.
  claim if (every rule: Rule { @has(rule) == (old self).has(rule) }) {
    @imposed_by(level) == (old self).imposed_by(level)
  }

  own = @changed(kind, level, change)
  blank = Page { first_change: @change_count, restrictions: [] }
  @by_level.get_or_insert(level, blank).restrictions = own
  @change_count += 1

  prove if change.added() is some(restriction) { @has(Rule { level, restriction }) }
}

// A level's own restrictions, as they would be after a change.
fn Rulebook.changed(self, kind: Kind, level: Str, change: Change) -> List<Restriction>
    fails Problem {
  claim succeeds == @accepts(kind, level, change)
  claim if succeeds { result == change.applied_to(@imposed_by(level)) }

  if change.added() is some(added) { kind.check_restriction(added) }
  var own = copy @imposed_by(level)
  if change.lifted() is some(lifted) {
    // Otherwise a caller who named the wrong level would think that the limit was gone.
    if not own.has(lifted) { fail :unknown_rule(Rule { level, restriction: lifted }) }

    // Moving it to the end would reorder the members that it adds to people's lists.
    if change.added() == lifted { return own }
    own.retain(restriction => restriction != lifted)
  }

  if change.added() is some(added) { own.push_unique(added) }
  own
}

// A rulebook as it is, or as it would be after one change. It holds only what differs, so it costs
// nothing for the other levels' restrictions.
pub type Edition { rulebook: read Rulebook, changed_level: Str?, restrictions: List<Restriction> }

pub fn Rulebook.unchanged(self) -> Edition {
  claim every level: Text { result.imposed_by(level) == @imposed_by(level) }

  Edition { rulebook: self, changed_level: none, restrictions: [] }
}

// Fails just when `apply` would.
pub fn Rulebook.proposal(self, kind: Kind, level: Str, change: Change) -> Edition fails Problem {
  claim succeeds == @accepts(kind, level, change)
  claim if succeeds {
    result.imposed_by(level) == change.applied_to(@imposed_by(level)) and every other: Text {
      other == level or result.imposed_by(other) == @imposed_by(other)
    }
  }

  Edition { rulebook: self, changed_level: level, restrictions: @changed(kind, level, change) }
}

pub fn Edition.is_unchanged(self) -> Bool { @changed_level is none }

pub spec fn Edition.is_of(self, rulebook: Rulebook) -> Bool { identical(@rulebook, rulebook) }

pub fn Edition.imposed_by(self, level: Str) -> [Restriction] {
  if @changed_level == level { @restrictions } else { @rulebook.imposed_by(level) }
}

// The rules that these levels impose, in order.
pub spec fn Edition.along(self, chain: [Text]) -> [Rule] {
  chain.flat_map(level => @imposed_by(level).map(restriction => Rule { level, restriction }))
}

pub fn Edition.own_rules(self, level: Str) -> List<Rule> {
  claim result == @along([level])

  as_rules(level, @imposed_by(level))
}
