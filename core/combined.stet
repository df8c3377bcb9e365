// A setting's restrictions from a whole chain of levels, combined once for any number of
// preferences. Stages does the combining and the resolving. Limits is what a caller gets: it always
// has a legal value, and adds what a form needs to offer one.

import ./allowed { Allowed }
import ./clash { Clash, are_contradictory }
import ./problem { Problem }
import ./resolution { Resolution }
import ./restriction { Rule, Value, is_banned_by }
import ./setting { Setting }
import ./stages { Stages }

pub type Limits {
  pub readonly setting: Setting,
  pub readonly rules: List<Rule>,
  stages: Stages,
  offered: Allowed,  // What a form sees.
}
  claim @stages.are_of(@setting, @rules) and @stages.clash is none
  claim every value: Value { @offered.has(value) == @setting.kind.is_legal(value, @rules) }
  claim offers_nothing_banned(@offered, @rules)

// Combines rules that are listed from the highest level down. Their order decides how things are
// explained, and not what's legal.
pub fn Limits.combine(setting: Setting, rules: [Rule]) -> Limits fails Problem | Clash {
  // A mistake in any rule is refused, and is never passed off as a clash.
  spec are_accepted = every rule in rules { setting.kind.accepts(rule.restriction) }

  claim (fails Problem(_)) == not are_accepted
  claim succeeds == (are_accepted and not are_contradictory(setting.kind, rules))
  claim if succeeds { identical(result.setting, setting) and result.rules == rules }
  claim if fails Clash(clash) { clash.is_fair_to(setting.kind, rules) }
  claim if fails Clash(clash) { clash.is_highest_in(setting.kind, rules) }

  for rule in rules { setting.kind.check_restriction(rule.restriction) }
  Limits.of_checked(setting, rules)
}

internal fn Limits.of_checked(setting: Setting, rules: [Rule]) -> Limits fails Clash {
  claim fails == are_contradictory(setting.kind, rules)
  claim if succeeds { identical(result.setting, setting) and result.rules == rules }
  claim if fails clash { clash.is_fair_to(setting.kind, rules) }
  claim if fails clash { clash.is_highest_in(setting.kind, rules) }

  stages = Stages.new(setting).with_all(rules)
  if stages.clash is some(clash) { fail clash.value }
  var offered = copy stages.left()
  if edit offered is :lists(lists) { lists.trim_pool() }

  prove setting.kind.is_legal(offered.example(), rules)
  Limits { setting, rules, stages, offered }
}

// The legal values, as a form would need them to offer a slider or a menu.
pub fn Limits.allowed(self) -> read Allowed {
  claim every value: Value { result.has(value) == @is_legal(value) }
  claim offers_nothing_banned(result, @rules)

  @offered
}

// The members that any of the rules bans, in the order that they were first banned.
pub fn Limits.banned(self) -> Set<Text> {
  claim every member: Text { result.has(member) == is_banned_by(member, @rules) }

  // The stages' Bans can't answer this. It doesn't keep the order, and a forced list has none.
  var banned = Set<Text>()
  for rule in @rules {
    if rule.restriction is :ban_members(members) { banned.extend(members) }
  }

  banned
}

pub fn Limits.permits(self, value: Value) -> Bool {
  claim result == @is_legal(value)

  @allowed().permits(value)
}

// Finds the effective value for a preference, and explains how it got there.
pub fn Limits.resolve(self, wanted: Value) -> Resolution fails Problem {
  claim succeeds == @setting.kind.has(wanted)
  claim if succeeds {
    result.wanted == wanted and result.is_right_for(@setting, @rules)
  }

  // Nobody gets a banned member.
  claim if succeeds and result.value is :list(members) {
    every member in members { not is_banned_by(member, @rules) }
  }

  @stages.resolve(wanted)
}

pub spec fn Limits.is_legal(self, value: Value) -> Bool { @setting.kind.is_legal(value, @rules) }

pub spec fn offers_nothing_banned(allowed: Allowed, rules: [Rule]) -> Bool {
  :lists(lists) = allowed else return true
  every member: Text { not (lists.offers(member) and is_banned_by(member, rules)) }
}
