// The levels of authority, and which is under which. A person is a level like any other.

part draft

import ./chart { Chart }
import ./links { Link, Links, are_distinct, lists }
import ./problem { Problem }
import ./step { Reason, Refusal, Step }

pub type Tree { links: Links, pub readonly chart: ProofOnly<Chart> }
  // The links are those of a chart, so no level is its own ancestor.
  claim every level: Text {
    @links.has(level) == @chart.has(level) and @links.parent(level) == @chart.parent(level)
  }

pub fn Tree.new() -> Tree {
  Tree { links: Links.new(), chart: proof_only(Chart.empty()) }
}

pub fn Tree.add(edit self, level: Str, parent: Str?) fails Problem {
  claim succeeds
    == (not (old self).has(level) and if parent is some(above) { (old self).has(above) })
  claim if succeeds { @has(level) and @parent(level) == parent } else { identical(self, old self) }
  claim every other: Text {
    other == level
      or (@has(other) == (old self).has(other) and @parent(other) == (old self).parent(other))
  }

  if @has(level) { fail :duplicate_level(level) }
  if parent is some(above) { @check(above) }
  @links.put(level, parent)
  @chart = proof_only(@chart.with_level(level, parent))
}

pub fn Tree.has(self, level: Str) -> Bool { @links.has(level) }

pub fn Tree.check(self, level: Str) fails Problem {
  if not @has(level) { fail :unknown_level(level) }
}

pub fn Tree.parent(self, level: Str) -> Str? { @links.parent(level) }

// The levels directly under this one, or the top levels, in the order that they were added.
pub fn Tree.children_of(self, parent: Str?) -> List<Text> { @links.children_of(parent) }

pub fn Tree.chain(self, level: Str) -> List<Text> {
  claim terminates
  claim result == @path(level)

  chain_to(level, @chart, lower => @parent(lower))
}

// The levels from the top down to this one, which is the last, in a tree or in a draft of one.
fn chain_to(level: Str, chart: ProofOnly<Chart>, parent_of: pure fn(Str) -> Str?) -> List<Text> {
  proved require every who: Text {
    if who == level or chart.has(who) { parent_of(who) == chart.parent(who) }
  }

  claim terminates
  claim result == chart.path(level)
  claim every other: Text { result.has(other) == chart.is_within(level, other) }
  claim result.size > 0 and result[result.size - 1] == level

  var upward = List<Text>(), current = level
  loop {
    decreases chart.rank(current) + 1
    invariant current == level or chart.has(current)
    invariant chart.path(level) == chart.path(current) + upward.reversed()
    invariant every other: Text {
      chart.is_within(level, other) == (upward.has(other) or chart.is_within(current, other))
    }

    upward.push(current)
    current = parent_of(current) else break
  }

  upward.reverse()
  upward
}

// These levels and all that are under them, in the order that they were added, each with its
// parent.
pub fn Tree.branches(self, tops: Set<Text>) -> List<Link> {
  from self
  proved require every top in tops { @has(top) }
  claim are_distinct(result)
  claim every link in result { @has(link.level) and link.parent == @parent(link.level) }
  claim every level: Text {
    lists(result, level) == any top in tops { @is_within(level, top) }
  }

  found = @links.branches(tops)
  prove every level: Text {
    lists(found, level) == any top in tops { @is_within(level, top) }
  } by {
    walk_finds_branches(self, tops, found, level)
  }

  found
}

// Whether the level is `top` itself, or is anywhere under it.
pub spec fn Tree.is_within(self, level: Str, top: Str) -> Bool { @chart.is_within(level, top) }

// The levels from the top down to this one.
pub spec fn Tree.path(self, level: Str) -> [Text] { @chart.path(level) }

proof fn walk_finds_branches(tree: Tree, tops: Set<Text>, found: [Link], level: Str) {
  require every who: Text {
    lists(found, who)
      == (tops.has(who) or (tree.parent(who) is some(above) and lists(found, above)))
  }

  decreases tree.chart.rank(level) + 1
  claim lists(found, level) == any top in tops { tree.is_within(level, top) }

  if tree.parent(level) is some(above) { walk_finds_branches(tree, tops, found, above) }
}

pub proof fn shares_ancestors(tree: Tree, lower: Str, upper: Str) {
  decreases tree.chart.rank(lower) + 1
  claim if tree.is_within(lower, upper) and tree.has(lower) {
    tree.has(upper) and every top: Text {
      if tree.is_within(upper, top) { tree.is_within(lower, top) }
    }
  }

  if tree.parent(lower) is some(above) { shares_ancestors(tree, above, upper) }
}

pub proof fn ancestors_come_first(tree: Tree, lower: Str, upper: Str) {
  decreases tree.chart.rank(lower) + 1
  claim if tree.is_within(lower, upper) { tree.chart.rank(upper) <= tree.chart.rank(lower) }

  if tree.parent(lower) is some(above) { ancestors_come_first(tree, above, upper) }
}
