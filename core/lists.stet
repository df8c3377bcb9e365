// The lists that are left when some members are required and others are ruled out.

import ./bans { Bans }

// The lists that have every required member, no banned one, and none from outside the pool, if
// there's a pool. The pool and the bans are shared, since they may be long, and Stages keeps one of
// these for every rule.
pub type Lists {
  pub readonly required: Set<Text>,
  pub readonly pool: Frozen<Set<Text>>?,
  bans: Bans,
}
  // There's always at least one such list.
  claim every member in @required { @admits(member) }

internal fn Lists.everything() -> Lists {
  claim every members: List<Text> { result.has(members) }

  Lists { required: Set(), pool: none, bans: Bans.new() }
}

pub spec fn Lists.has(self, members: [Text]) -> Bool {
  (every member in @required { members.has(member) })
    and every member in members { @admits(member) }
}

// Whether there's a pool, and the member is in it.
pub spec fn Lists.offers(self, member: Text) -> Bool { @pool is some(pool) and pool.has(member) }

internal spec fn Lists.is_banned(self, member: Text) -> Bool { @bans.has(member) }

pub fn Lists.permits(self, members: [Text]) -> Bool {
  claim result == @has(members)

  Set.of(members).has_all(@required) and members.all(member => @admits(member))
}

internal fn Lists.requiring(self, needed: [Text]) -> Lists? {
  claim every members: List<Text> {
    holds(result, members) == (@has(members) and every member in needed { members.has(member) })
  }

  if not needed.all(member => @admits(member)) { return none }
  Lists { required: (copy @required).union(Set.of(needed)), pool: copy @pool, bans: copy @bans }
}

internal fn Lists.limited_to(self, offered: [Text]) -> Lists? {
  claim every members: List<Text> {
    holds(result, members) == (@has(members) and every member in members { offered.has(member) })
  }

  pool = Set.of(offered.filter(member => @admits(member)))
  if not pool.has_all(@required) { return none }
  Lists { required: copy @required, pool: Frozen.of(pool), bans: copy @bans }
}

internal fn Lists.banning(self, banned: [Text]) -> Lists? {
  claim every members: List<Text> {
    holds(result, members) == (@has(members) and every member in members { not banned.has(member) })
  }

  if banned.any(member => @required.has(member)) { return none }
  Lists { required: copy @required, pool: copy @pool, bans: @bans.adding(banned) }
}

// Takes the banned members out of the pool. `banning` leaves that for the end of a chain, or each
// ban would cost a copy of the pool.
internal fn Lists.trim_pool(edit self) {
  claim every members: List<Text> { @has(members) == (old self).has(members) }
  claim every member: Text {
    if (old self).is_banned(member) { not @offers(member) }
  }

  if not @bans.is_empty() and @pool is some(pool) {
    @pool = Frozen.of(pool.filter(member => not @bans.has(member)))
  }
}

// Drops the members that are ruled out, and adds the missing required ones at the end.
internal fn Lists.repair(self, wanted: [Text]) -> List<Text> {
  claim @has(result)
  claim if @has(wanted) { result == wanted }
  claim every other: List<Text> {
    if @has(other) { changes_no_more(wanted, result, other) }
  }

  present = Set.of(wanted)
  kept = wanted.filter(member => @admits(member))
  kept + @required.keys().filter(member => not present.has(member))
}

// Whether each member that `chosen` adds or drops is added or dropped by `other` too.
pub spec fn changes_no_more(wanted: [Text], chosen: [Text], other: [Text]) -> Bool {
  (every member in chosen { wanted.has(member) or other.has(member) })
    and every member in wanted { chosen.has(member) or not other.has(member) }
}

pub spec fn holds(lists: Lists?, members: [Text]) -> Bool {
  lists is some(found) and found.has(members)
}

fn Lists.admits(self, member: Str) -> Bool {
  (@pool?.has(member) else true) and not @bans.has(member)
}
