// The levels of authority, and which is under which. A person is a level like any other.

import ./problem { Problem }

pub type Tree { pub readonly parents: Map<Text, Text?> }
  // A level comes after its parent, so none can be its own ancestor.
  claim every level, parent in @parents {
    if parent is some(above) { 0 <= order(@parents, above) < order(@parents, level) }
  }

pub fn Tree.new() -> Tree { Tree { parents: Map() } }

pub fn Tree.add(edit self, level: Str, parent: Str?) fails Problem {
  claim succeeds
    == (not (old self).has(level) and if parent is some(above) { (old self).has(above) })
  claim if succeeds { @has(level) and @parent(level) == parent } else { identical(self, old self) }
  claim every other: Text {
    other == level or @parents.get(other) == (old @parents).get(other)
  }

  if @has(level) { fail :duplicate_level(level) }
  if parent is some(above) { @check(above) }
  @parents[level] = parent
}

pub fn Tree.has(self, level: Str) -> Bool { @parents.has(level) }

pub fn Tree.check(self, level: Str) fails Problem {
  if not @has(level) { fail :unknown_level(level) }
}

pub fn Tree.parent(self, level: Str) -> Str? { try try @parents.get(level) }

// The levels from the top down to this one, which is the last.
pub fn Tree.chain(self, level: Str) -> List<Text> {
  claim terminates
  claim result == @path(level)
  claim every other: Text { result.has(other) == @is_within(level, other) }
  claim result.size > 0 and result[result.size - 1] == level

  var upward = List<Text>(), current = level
  loop {
    decreases order(@parents, current) + 1
    invariant @path(level) == @path(current) + upward.reversed()
    invariant (upward.first() else current) == level
    invariant every other: Text {
      @is_within(level, other) == (upward.has(other) or @is_within(current, other))
    }

    upward.push(current)
    current = @parent(current) else return upward.reversed()
  }
}

// This level and all that are under it, in the order that they were added, each with its parent.
pub fn Tree.branch(self, top: Str) -> Map<Str, Str?> {
  claim every level: Text {
    result.has(level) == (@has(level) and @is_within(level, top))
  }

  claim every level, parent in result { parent == @parent(level) }

  var found = Map<Str, Str?>()
  for at in 0..@parents.size {
    level = @parents.key_at(at)
    parent: Str? = @parents.value_at(at)
    if level == top or (parent is some(above) and found.has(above)) { found[level] = parent }
  }

  found
}

// Whether the level is `top` itself, or is anywhere under it.
pub spec fn Tree.is_within(self, level: Str, top: Str) -> Bool {
  decreases order(@parents, level) + 1

  level == top or (@parent(level) is some(above) and @is_within(above, top))
}

// The levels from the top down to this one.
pub spec fn Tree.path(self, level: Str) -> [Text] {
  decreases @order(level) + 1
  claim result.size > 0 and result[result.size - 1] == level

  above = @parent(level) else return [level]
  @path(above) + [level]
}

// A level's position, which is after its parent's, so that a definition or a proof can walk upward.
pub spec fn Tree.order(self, level: Str) -> Int { order(@parents, level) }

spec fn order(parents: Map<Text, Text?>, level: Str) -> Int { parents.position(level) else -1 }

pub proof fn shares_ancestors(tree: Tree, lower: Str, upper: Str) {
  decreases order(tree.parents, lower) + 1
  claim if tree.is_within(lower, upper) and tree.has(lower) {
    tree.has(upper) and every top: Text {
      if tree.is_within(upper, top) { tree.is_within(lower, top) }
    }
  }

  if tree.parent(lower) is some(above) { shares_ancestors(tree, above, upper) }
}

pub proof fn ancestors_come_first(tree: Tree, lower: Str, upper: Str) {
  decreases tree.order(lower) + 1
  claim if tree.is_within(lower, upper) { tree.order(upper) <= tree.order(lower) }

  if tree.parent(lower) is some(above) { ancestors_come_first(tree, above, upper) }
}
