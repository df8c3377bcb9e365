// One side of a preview: a setting, with the levels and the rules as they are or as they would be.

part of hierarchy

// All that decides a level's outcome. It holds only names, so comparing two takes no time for the
// rules or the value that they stand for.
type Standing {
  source: Str?,  // The closest level, at or above this one, that has restrictions.
  wisher: Str?,  // The first level found to have saved what this one wants, if any did.
}

type Scene {
  entry: read Entry,
  draft: read Draft,
  edition: read Edition,
  parents: Map<Str, Standing> = Map(),
  wishers: Map<read Value, Str> = Map(),
  bookings: Map<Str?, Int> = Map(),  // How many more times each source's rules will be needed.
  kept: Map<Str?, Stages> = Map(),   // Only for the sources that still have bookings.
  outcomes: Map<Standing, Frozen<Outcome>> = Map(),
}
  claim every level, standing in @parents { @fits(standing, level) }
  claim every wish, level in @wishers { @entry.wish(level) == wish }
  claim every source, _ in @bookings { @has(source) }
  // What's shared is what combining that level's rules afresh would give.
  claim every source, stages in @kept { stages.are_of(@entry.setting, @rules_of(source)) }
  // Nobody is handed an Outcome but the one that resolving their value afresh would give.
  claim every standing, outcome in @outcomes { @outcome_at(standing) == outcome.value }
  claim every method { @is_like(old self) }

fn Scene.standing(edit self, take level: Str) -> Standing {
  proved require @has(level)
  claim @fits(result, level)

  inherited = @inherited_by(level)
  @with_own(inherited, level)
}

// The standing of a level's parent. Each parent's is remembered, so that those under it don't each
// climb to the top.
fn Scene.inherited_by(edit self, take level: Str) -> Standing {
  proved require @has(level)
  claim @fits(result, @draft.chart.parent(level))

  var standing = Standing { source: none, wisher: none }, climbed = List<Str>(), current = level
  while @draft.parent(current) is some(above) {
    invariant @has(current) and current == (climbed.last() else level)
    invariant standing.source is none and standing.wisher is none
    invariant every at, step in climbed {
      @draft.chart.parent(climbed.get(at - 1) else level) == step
    }

    if @parents.get(above) is some(known) {
      standing = known
      break
    }

    climbed.push(above)
    current = above
  }

  for at, above in reverse climbed {
    invariant @is_like(old self)
    invariant @fits(standing, @draft.chart.parent(climbed.get(at - 1) else level))

    standing = @with_own(standing, above)
    @parents[above] = standing
  }

  standing
}

fn Scene.with_own(edit self, inherited: Standing, take level: Str) -> Standing {
  proved require @has(level) and @fits(inherited, @draft.chart.parent(level))
  claim @fits(result, level)

  source = if @edition.imposed_by(level).is_empty() { inherited.source } else { level }
  saved = @entry.preferences.get(level) else return Standing { source, wisher: inherited.wisher }
  Standing { source, wisher: @wishers.get_or_insert(saved, level) }
}

fn Entry.wish_of(self, wisher: Str?) -> read Value {
  claim @wish(wisher) == result

  level = wisher else return @setting.default
  @preferences.get(level) else panic("a wisher has saved a preference")
}

// The levels that have restrictions, from the top down to this source.
fn Scene.sources(self, source: Str?) -> List<Text> {
  proved require @has(source)
  claim @edition.along(result) == @rules_of(source)

  level = source else return []
  proof only_sources_matter(@edition, @draft.chart.path(level))
  @draft.chain(level).filter(above => not @edition.imposed_by(above).is_empty())
}

// Says that `outcome` will be asked about this source. Its rules are combined once, starting from
// those of the source above it, so its first booking books that one too.
fn Scene.book(edit self, take source: Str?) {
  proved require @has(source)

  var current = source
  loop {
    invariant @is_like(old self) and @has(current)

    is_first = not @bookings.has(current)
    @bookings.increment(current)
    level = current else return
    if not is_first { return }
    current = @inherited_by(level).source
  }
}

// Returns whether the source has any bookings left.
fn Scene.use_booking(edit self, source: Str?) -> Bool {
  edit left = @bookings.get(source) else panic("a source is booked before it's used")
  left -= 1
  left > 0
}

// Numbers the booked sources so that each is followed by all of those under it. Taking them in
// that order finishes with one branch's rules before it starts on the next.
fn Scene.turns(edit self) -> Map<Str?, Int> {
  var heirs = Map<Str?, List<Str?>>()
  for source in @bookings.keys() {
    if source is some(level) {
      heirs.get_or_insert(@inherited_by(level).source, []).push(level)
    }
  }

  var turns = Map<Str?, Int>(), waiting: List<Str?> = [none]
  while waiting.pop() is some(source) {
    turns[source] = turns.size
    waiting.append(heirs.swap_remove(source) else [])
  }

  turns
}

// Uses one of the source's bookings, which `combine` does itself.
fn Scene.outcome(edit self, take standing: Standing) -> Frozen<Outcome> {
  proved require @has(standing.source)
  claim @outcome_at(standing) == result.value

  source = standing.source
  wanted = @entry.wish_of(standing.wisher)
  outcome = @outcomes.get(standing) else {
    stages = @kept.get(source) else return share(@combine(source), wanted)
    share(stages, wanted)
  }

  if not @use_booking(source) { @kept.swap_remove(source) }
  outcome
}

// Starts from the closest source that has been kept, and so shares all that it hands down.
fn Scene.combine(edit self, take source: Str?) -> Stages {
  proved require @has(source)
  claim result.are_of(@entry.setting, @rules_of(source))

  var climbed = List<Str>(), highest = source
  while not @kept.has(highest) and highest is some(level) {
    invariant @is_like(old self) and @has(highest)
    invariant (climbed.first() else highest) == source
    invariant every at, step in climbed {
      @rules_of(step) == @rules_of(climbed.get(at + 1) else highest) + @edition.along([step])
    }

    climbed.push(level)
    highest = @inherited_by(level).source
  }

  var stages = @kept.swap_remove(highest) else Stages.new(@entry.setting)
  if @use_booking(highest) { @kept[highest] = stages }
  for at, level in reverse climbed {
    invariant @is_like(old self)
    invariant stages.are_of(@entry.setting, @rules_of(climbed.get(at) else highest))

    stages = stages.with_all(@edition.own_rules(level))
    if @use_booking(level) { @kept[level] = stages }
  }

  stages
}

fn share(stages: Stages, wanted: Value) -> Frozen<Outcome> {
  claim if stages.are_of(stages.setting, stages.rules) {
    outcome_of(stages.setting, stages.rules, wanted) == result.value
  }

  Frozen.of(outcome_from(stages, wanted)) catch _ {
    panic("a saved value is of its setting's kind")
  }
}

// The claims are written in these terms. A level of none is what's above the top levels.

spec fn Scene.has(self, level: Str?) -> Bool {
  if level is some(name) { @draft.chart.has(name) }
}

spec fn Scene.path(self, level: Str?) -> [Text] {
  if level is some(name) { @draft.chart.path(name) } else { [] }
}

spec fn Scene.rules_of(self, level: Str?) -> [Rule] { @edition.along(@path(level)) }

spec fn Entry.wish(self, wisher: Str?) -> Value? {
  level = wisher else return @setting.default
  @preferences.get(level)
}

// Whether the standing gives the level's own rules and wish.
spec fn Scene.fits(self, standing: Standing, level: Str?) -> Bool {
  @has(standing.source)
    and @rules_of(standing.source) == @rules_of(level)
    and @entry.wish(standing.wisher) == @entry.last_saved(@path(level))
}

spec fn Scene.outcome_at(self, standing: Standing) -> Outcome? {
  outcome_of(@entry.setting, @rules_of(standing.source), try @entry.wish(standing.wisher))
}

// Whether the two differ only in what they remember.
spec fn Scene.is_like(self, other: Scene) -> Bool {
  identical(@entry, other.entry)
    and identical(@draft, other.draft)
    and identical(@edition, other.edition)
}
