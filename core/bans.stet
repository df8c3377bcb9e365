// A set of banned members that's cheap to copy and add to, since Stages keeps one for every rule.

// The members are spread over shared sets. Each is over twice the size of the next, so there are
// only a few to look in, and adding a member seldom copies a large one.
pub type Bans { layers: List<Frozen<Set<Text>>> }

pub fn Bans.new() -> Bans {
  claim every member: Text { not result.has(member) }

  Bans { layers: [] }
}

pub fn Bans.is_empty(self) -> Bool { @layers.all(layer => layer.is_empty()) }

pub fn Bans.has(self, member: Str) -> Bool { @layers.any(layer => layer.has(member)) }

pub fn Bans.adding(self, banned: [Text]) -> Bans {
  claim every member: Text { result.has(member) == (@has(member) or banned.has(member)) }

  var layers = copy @layers, newest = Set.of(banned)
  while layers.last() is some(last) and last.size <= 2 * newest.size {
    invariant every member: Text {
      (newest.has(member) or layers.any(layer => layer.has(member)))
        == (@has(member) or banned.has(member))
    }

    newest.add_all(last.value)
    _ = layers.pop()
  }

  layers.push(Frozen.of(newest))
  Bans { layers }
}
