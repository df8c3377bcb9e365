// Each level's parent, with an index of who is directly under whom, so that no question about one
// branch costs a pass over everybody.

// A level's place in the order that the levels were added. It's stored, since a Map's own order
// doesn't survive a removal.
type Turn = Int

// The top levels are the children of none.
pub type Links { parents: Map<Text, Text?>, children: Map<Text?, Map<Text, Turn>>, next_turn: Turn }

pub data Link { level: Str, parent: Str?, turn: Turn }

pub fn Links.new() -> Links { Links { parents: Map(), children: Map(), next_turn: 0 } }

pub fn Links.has(self, level: Str) -> Bool { @parents.has(level) }

pub fn Links.parent(self, level: Str) -> Str? { try try @parents.get(level) }

pub spec fn Links.order(self, level: Str) -> Int { @parents.position(level) else -1 }

// In no particular order.
pub fn Links.levels(self) -> List<Text> { @parents.keys() }

// Adds a level, or moves one, which keeps its turn.
pub fn Links.put(edit self, level: Str, parent: Str?) {
  var turn = @next_turn
  if @remove(level) is some(kept) { turn = kept } else { @next_turn += 1 }
  @parents[level] = parent
  @children.get_or_insert(parent, Map())[level] = turn
}

// Returns the level's turn, if it was here.
pub fn Links.remove(edit self, level: Str) -> ignorable Turn? {
  parent = try @parents.swap_remove(level)
  edit siblings = @children[parent]
  turn = siblings.swap_remove(level)
  if siblings.is_empty() { @children.swap_remove(parent) }
  turn
}

// The levels directly under this one, or the top levels, in the order that they were added.
pub fn Links.children_of(self, parent: Str?) -> List<Text> {
  turns = @children.get(parent) else return []
  var levels = turns.keys()
  levels.sort_by(level => turns[level])
  levels
}

// These levels and all that are under them, once each, in the order that they were added.
pub fn Links.branches(self, tops: Set<Text>) -> List<Link> {
  from self

  var found = List<Link>()
  for top in tops {
    level: Str = @parents.key_at(@parents.position(top) else never)
    parent = @parent(level)
    found.push(Link { level, parent, turn: @children[parent][level] })
  }

  var at = 0
  while at < found.size {
    parent = found[at].level
    if @children.get(parent) is some(turns) {
      for level, turn in turns {
        if not tops.has(level) { found.push(Link { level, parent, turn }) }
      }
    }

    at += 1
  }

  found.sort_by_int(link => link.turn)
  found
}
