// Takes the steps of a reorganization on paper, so that a refusal or a preview changes nothing.

part of tree

// A tree as it would be after some steps. It holds only what differs, so it costs no pass over
// everybody.
pub type Draft { tree: read Tree, moved: Links, removed: Set<Text> }

pub fn Tree.draft(self, steps: [Step]) -> Draft fails Refusal {
  var draft = Draft { tree: self, moved: Links.new(), removed: Set() }
  for at, step in steps {
    if draft.objection(step) is some(reason) { fail Refusal { step: at + 1, reason } }
    draft.take_step(step)
  }

  draft
}

pub fn Tree.reorganize(edit self, steps: [Step]) fails Refusal {
  Draft { moved, removed, .. } = @draft(steps)
  for level in moved.levels() { @links.put(level, moved.parent(level)) }
  for level in removed { @links.remove(level) }
}

// The levels that would be moved or taken along, and not removed, in the order that they were
// added.
pub fn Draft.displaced(self) -> List<Link> {
  var links = @tree.branches(Set.of(@moved.levels()))
  links.retain(link => @has(link.level))
  links
}

fn Draft.has(self, level: Str) -> Bool { @tree.has(level) and not @removed.has(level) }

fn Draft.parent(self, level: Str) -> Str? {
  if @moved.has(level) { @moved.parent(level) } else { @tree.parent(level) }
}

// In no particular order.
fn Draft.children_of(self, parent: Str) -> List<Text> {
  var stayed = @tree.children_of(parent)
  stayed.retain(level => not @moved.has(level) and not @removed.has(level))
  stayed + @moved.children_of(parent)
}

// The levels from the top down to this one, which is the last.
pub fn Draft.chain(self, level: Str) -> List<Text> {
  var chain = List<Text>(), current = level
  loop {
    chain.push(current)
    current = @parent(current) else break
  }

  chain.reverse()
  chain
}

fn Draft.objection(self, step: Step) -> Reason? {
  level = step.level()
  if not @has(level) { return :unknown_level(level) }
  if step.destination() is some(above) {
    if not @has(above) { return :unknown_level(above) }
    if @chain(above).has(level) { return :under_itself(level) }
  }

  if step is :remove(_) and not @children_of(level).is_empty() { return :has_children(level) }
  none
}

fn Draft.take_step(edit self, step: Step) {
  match step {
    :move(level, under) => @moved.put(level, under)
    :remove(level) => @remove(level)
    :merge(level, into) => {
      for child in @children_of(level) { @moved.put(child, into) }
      @remove(level)
    }
  }
}

fn Draft.remove(edit self, level: Str) {
  @moved.remove(level)
  @removed.add(level)
}
