// Changes who is under whom.

part of hierarchy

// Takes the steps in order, or none of them if one is refused. A step is taken even if it leaves
// someone with no legal value.
pub fn Hierarchy.reorganize(edit self, steps: [Step]) fails Refusal {
  @tree.reorganize(steps)
  for step in steps {
    level = step.removed() else continue
    for _, edit entry in @entries { entry.forget(level) }
  }
}

fn Entry.forget(edit self, level: Str) {
  @rulebook.forget(level)
  @preferences.swap_remove(level)
}
