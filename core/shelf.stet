// Combines each source's rules once for a preview, and keeps them only until their last use.

part of hierarchy

// A use is a position on the survey's agenda. All are planned before the first is made, so there's
// nothing to count, and a source goes when its last use is reached.
type Shelf { scene: Scene, last_uses: Map<Str?, Int> = Map(), kept: Map<Str?, Stages> = Map() }
  // What's shared is what combining that level's rules afresh would give.
  claim every source, stages in @kept { @scene.combines_to(source, stages) }
  claim every method { @scene.is_like((old self).scene) }

// Says that a source will be used. Uses are planned in the order that they'll be made.
fn Shelf.plan(edit self, take source: Str?, use: Int) {
  proved require @scene.has(source)

  // A source's first use starts from the rules of the one above it, so it's a use of that one too.
  var current = source
  while @last_uses.put(current, use) is none and current is some(level) {
    current = @scene.source_above(level)
  }
}

// Resolves a wish under its source's rules, which go on the shelf if they aren't there yet.
fn Shelf.outcome(edit self, take standing: Standing, use: Int) -> Frozen<Outcome> {
  proved require @scene.has(standing.source)
  claim @scene.outcome_at(standing) == result.value

  position = @kept.position(standing.source) else {
    stages = @combine(standing.source, use)
    @kept.position_or_insert(standing.source, stages)
  }

  frozen_outcome(@kept.value_at(position), @scene.entry.wish_of(standing.wisher))
}

// Lets the source's rules go, unless they'll be used again.
fn Shelf.finish(edit self, source: Str?, use: Int) {
  if not @is_used_after(source, use) { @kept.swap_remove(source) }
}

// Starts from the closest source above that's on the shelf, and so shares all that it hands down.
fn Shelf.combine(edit self, take source: Str?, use: Int) -> Stages {
  proved require @scene.has(source)
  claim @scene.combines_to(source, result)

  var climbed = List<Str>(), current = source
  while not @kept.has(current) and current is some(level) {
    invariant @scene.is_like((old self).scene) and @scene.has(current)
    invariant (climbed.first() else current) == source
    invariant every at, step in climbed {
      @scene.rules_of(step)
        == @scene.rules_of(climbed.get(at + 1) else current) + @scene.edition.along([step])
    }

    climbed.push(level)
    current = @scene.source_above(level)
  }

  var stages = @kept.swap_remove(current) else Stages.new(@scene.entry.setting)
  spec highest = current
  for at, level in reverse climbed {
    invariant @scene.is_like((old self).scene) and current == (climbed.get(at) else highest)
    invariant @scene.combines_to(current, stages)

    if @is_used_after(current, use) { @kept[current] = stages }
    stages = stages.with_all(@scene.edition.own_rules(level))
    current = level
  }

  stages
}

fn Shelf.is_used_after(self, source: Str?, use: Int) -> Bool {
  last = @last_uses.get(source) else panic("each use of a source was planned")
  last > use
}

fn frozen_outcome(stages: Stages, wanted: Value) -> Frozen<Outcome> {
  claim if stages.are_of(stages.setting, stages.rules) {
    outcome_of(stages.setting, stages.rules, wanted) == result.value
  }

  Frozen.of(outcome_from(stages, wanted)) catch _ {
    panic("a saved value is of its setting's kind")
  }
}

spec fn Scene.combines_to(self, source: Str?, stages: Stages) -> Bool {
  stages.are_of(@entry.setting, @rules_of(source))
}
