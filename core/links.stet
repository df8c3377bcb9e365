// Each level's parent, with an index of who is directly under whom, so that no question about one
// branch costs a pass over everybody.

// A level's place in the order that the levels were added. It's stored, since a Map's own order
// doesn't survive a removal.
type Arrival = Int

// The top levels are the children of none.
pub type Links {
  parents: Map<Text, Text?>,
  children: Map<Text?, Map<Text, Arrival>>,
  next_arrival: Arrival,
}
  // The index has each level under its parent, and nowhere else.
  claim every level: Text {
    every parent: Text? {
      (@children.get(parent) is some(arrivals) and arrivals.has(level))
        == (@parents.get(level) is some(stored) and stored == parent)
    }
  }

pub data Link { level: Str, parent: Str?, arrival: Arrival }

pub fn Links.new() -> Links { Links { parents: Map(), children: Map(), next_arrival: 0 } }

pub fn Links.has(self, level: Str) -> Bool { @parents.has(level) }

pub fn Links.parent(self, level: Str) -> Str? { try try @parents.get(level) }

// In no particular order.
pub fn Links.levels(self) -> List<Text> {
  claim every level: Text { result.has(level) == @has(level) }

  @parents.keys()
}

// Adds a level, or moves one, which keeps its place in the order.
pub fn Links.put(edit self, level: Str, parent: Str?) {
  claim @has(level) and @parent(level) == parent
  claim every other: Text { other == level or @agrees_with(old self, other) }

  var arrival = @next_arrival
  if @remove(level) is some(kept) { arrival = kept } else { @next_arrival += 1 }
  @parents[level] = parent
  @children.get_or_insert(parent, Map())[level] = arrival
}

// Returns the level's place in the order, if it was here.
pub fn Links.remove(edit self, level: Str) -> ignorable Arrival? {
  claim not @has(level)
  claim every other: Text { other == level or @agrees_with(old self, other) }

  parent = try @parents.swap_remove(level)
  edit siblings = @children[parent]
  arrival = siblings.swap_remove(level)
  if siblings.is_empty() { @children.swap_remove(parent) }
  arrival
}

pub fn Links.put_all(edit self, others: Links) {
  claim every level: Text {
    @agrees_with(if others.has(level) { others } else { old self }, level)
  }

  for level, parent in others.parents {
    invariant every who: Text {
      @agrees_with(if others.has(who) and not _rest.has(who) { others } else { old self }, who)
    }

    @put(level, parent)
  }
}

pub fn Links.remove_all(edit self, levels: Set<Text>) {
  claim every level: Text {
    if levels.has(level) { not @has(level) } else { @agrees_with(old self, level) }
  }

  for level in levels { @remove(level) }
}

// The levels directly under this one, or the top levels, in the order that they were added.
pub fn Links.children_of(self, parent: Str?) -> List<Text> {
  claim every level: Text {
    result.has(level) == (@has(level) and @parent(level) == parent)
  }

  arrivals = @children.get(parent) else return []
  var levels = arrivals.keys()
  levels.sort_by(level => arrivals[level])
  levels
}

// These levels and all that are under them, once each, in the order that they were added.
pub fn Links.branches(self, tops: Set<Text>) -> List<Link> {
  from self
  proved require every top in tops { @has(top) }
  claim are_distinct(result)
  claim every link in result { @has(link.level) and link.parent == @parent(link.level) }
  claim every level: Text {
    lists(result, level)
      == (tops.has(level) or (@parent(level) is some(above) and lists(result, above)))
  }

  var found = List<Link>()
  for top in tops {
    invariant are_distinct(found)
    invariant every link in found { @has(link.level) and link.parent == @parent(link.level) }
    invariant every who: Text { lists(found, who) == (tops.has(who) and not _rest.has(who)) }

    level: Str = @parents.key_at(@parents.position(top) else never)
    parent = @parent(level)
    found.push(Link { level, parent, arrival: @children[parent][level] })
  }

  var at = 0
  while at < found.size {
    invariant 0 <= at <= found.size and are_distinct(found)
    invariant every link in found { @has(link.level) and link.parent == @parent(link.level) }
    invariant every who: Text {
      lists(found, who)
        == (tops.has(who) or (@parent(who) is some(above) and lists(found[..at], above)))
    }

    parent = found[at].level
    if @children.get(parent) is some(arrivals) {
      spec earlier = found
      for level, arrival in arrivals {
        invariant earlier.is_prefix_of(found) and are_distinct(found)
        invariant every link in found { @has(link.level) and link.parent == @parent(link.level) }
        invariant every who: Text {
          lists(found, who) == (lists(earlier, who) or (arrivals.has(who) and not _rest.has(who)))
        }

        if not tops.has(level) { found.push(Link { level, parent, arrival }) }
      }
    }

    at += 1
  }

  found.sort_by_int(link => link.arrival)
  found
}

pub spec fn Links.agrees_with(self, other: Links, level: Str) -> Bool {
  @has(level) == other.has(level) and @parent(level) == other.parent(level)
}

pub spec fn lists(links: [Link], level: Str) -> Bool {
  any link in links { link.level == level }
}

pub spec fn are_distinct(links: [Link]) -> Bool {
  every at, link in links { not lists(links[..at], link.level) }
}
