// Takes the steps of a reorganization on paper, so that a refusal or a preview changes nothing.

part of tree

// A tree as it is, or as it would be after some steps. It holds only what differs, so it costs no
// pass over everybody.
pub type Draft {
  pub readonly tree: read Tree,
  moved: Links,
  removed: Set<Text>,
  pub readonly chart: ProofOnly<Chart>,
}
  claim every level: Text {
    @chart.has(level) == (@tree.has(level) and not @removed.has(level))
      and if @moved.has(level) {
        @chart.has(level) and @chart.parent(level) == @moved.parent(level)
      } else if @chart.has(level) {
        @chart.parent(level) == @tree.parent(level)
      }
  }

pub fn Tree.unchanged(self) -> Draft {
  claim identical(result.tree, self) and identical(result.chart, @chart)

  Draft { tree: self, moved: Links.new(), removed: Set(), chart: @chart }
}

pub fn Tree.draft(self, steps: [Step]) -> Draft fails Refusal {
  claim succeeds == @chart.accepts(steps)
  claim if fails refusal { @chart.refuses(steps, refusal) }
  claim if succeeds {
    identical(result.tree, self) and identical(result.chart, @chart.after(steps))
  }

  var draft = @unchanged()
  for at, step in steps {
    invariant identical(draft.tree, self) and identical(draft.chart, @chart.after(steps[..at]))

    if draft.objection(step) is some(reason) { fail Refusal { step: at + 1, reason } }
    draft.take_step(step)
  }

  draft
}

pub fn Tree.reorganize(edit self, steps: [Step]) fails Refusal {
  claim succeeds == (old @chart).accepts(steps)
  claim if fails refusal {
    (old @chart).refuses(steps, refusal) and identical(self, old self)
  }

  claim if succeeds { identical(@chart, (old @chart).after(steps)) }

  Draft { moved, removed, chart, .. } = @draft(steps)
  @links.put_all(moved)
  @links.remove_all(removed)
  @chart = chart
}

// The levels that would be moved or taken along, and not removed, in the order that they were
// added.
pub fn Draft.displaced(self) -> List<Link> {
  claim are_distinct(result)
  claim every link in result { @chart.has(link.level) and @tree.has(link.level) }

  // Everyone else stays under the same levels.
  claim every level: Text {
    if @chart.has(level) and not lists(result, level) { @chart.path(level) == @tree.path(level) }
  }

  var links = @tree.branches(Set.of(@moved.levels()))
  prove every level: Text {
    if @chart.has(level) and not lists(links, level) { @chart.path(level) == @tree.path(level) }
  } by {
    others_stay(self, level)
  }

  links.retain(link => @has(link.level))
  links
}

fn Draft.has(self, level: Str) -> Bool { @tree.has(level) and not @removed.has(level) }

pub fn Draft.parent(self, level: Str) -> Str? {
  claim if @chart.has(level) { result == @chart.parent(level) }

  if @moved.has(level) { @moved.parent(level) } else { @tree.parent(level) }
}

// In no particular order.
fn Draft.children_of(self, parent: Str) -> List<Text> {
  claim every level: Text { result.has(level) == (@chart.parent(level) == parent) }

  var stayed = @tree.children_of(parent)
  stayed.retain(level => not @moved.has(level) and not @removed.has(level))
  stayed + @moved.children_of(parent)
}

pub fn Draft.chain(self, level: Str) -> List<Text> {
  proved require @chart.has(level)
  claim terminates
  claim result == @chart.path(level)

  chain_to(level, @chart, lower => @parent(lower))
}

fn Draft.objection(self, step: Step) -> Reason? {
  claim result == @chart.objection(step)

  level = step.level()
  if not @has(level) { return :unknown_level(level) }
  if step.destination() is some(above) {
    if not @has(above) { return :unknown_level(above) }
    if @chain(above).has(level) { return :under_itself(level) }
  }

  if step is :remove(_) and not @children_of(level).is_empty() { return :has_children(level) }
  none
}

fn Draft.take_step(edit self, step: Step) {
  proved require @chart.objection(step) is none
  claim identical(@chart, (old @chart).after_step(step)) and identical(@tree, old @tree)

  match step {
    :move(level, under) => @moved.put(level, under)
    :remove(_) => {}
    :merge(level, into) => {
      children = @children_of(level)
      for at, child in children {
        invariant every who: Text {
          if children[..at].has(who) {
            @moved.has(who) and @moved.parent(who) == into
          } else {
            @moved.agrees_with(old @moved, who)
          }
        }

        @moved.put(child, into)
      }
    }
  }

  if step.removed() is some(level) {
    @moved.remove(level)
    @removed.add(level)
  }

  @chart = proof_only(@chart.after_step(step))
}

proof fn others_stay(draft: Draft, level: Str) {
  decreases draft.tree.chart.rank(level) + 1
  claim if draft.chart.has(level)
      and not (any top: Text { draft.moved.has(top) and draft.tree.is_within(level, top) }) {
    draft.chart.path(level) == draft.tree.path(level)
  }

  if draft.tree.parent(level) is some(above) { others_stay(draft, above) }
}
