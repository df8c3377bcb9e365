// Finds where each level stands on one side of a preview. survey.stet shows how that's used.

part of hierarchy

// All that decides a level's outcome. It holds only names, so comparing two takes no time for the
// rules or the value that they stand for.
type Standing {
  source: Str?,  // The closest level, at or above this one, that has restrictions.
  wisher: Str?,  // The first level found to have saved what this one wants, if any did.
}

// A setting, with the levels and the rules as they are or as they would be.
type Scene {
  entry: read Entry,
  draft: read Draft,
  edition: read Edition,
  parents: Map<Str, Standing> = Map(),
  wishers: Map<read Value, Str> = Map(),
}
  claim every level, standing in @parents { @fits(standing, level) }
  claim every wish, level in @wishers { @entry.wish(level) == wish }
  claim every method { @is_like(old self) }

fn Scene.standing(edit self, take level: Str) -> Standing {
  proved require @has(level)
  claim @fits(result, level)

  inherited = @inherited_by(level)
  @with_own(inherited, level)
}

// The closest level above this one that has restrictions.
fn Scene.source_above(edit self, take level: Str) -> Str? {
  proved require @has(level)
  claim @has(result) and @rules_of(level) == @rules_of(result) + @edition.along([level])

  @inherited_by(level).source
}

// The standing of a level's parent. Each parent's is remembered, so that those under it don't each
// climb to the top.
fn Scene.inherited_by(edit self, take level: Str) -> Standing {
  proved require @has(level)
  claim @fits(result, @draft.chart.parent(level))

  var standing = Standing { source: none, wisher: none }, climbed = List<Str>(), current = level
  while @draft.parent(current) is some(above) {
    invariant @has(current) and current == (climbed.last() else level)
    invariant standing.source is none and standing.wisher is none
    invariant every at, step in climbed {
      @draft.chart.parent(climbed.get(at - 1) else level) == step
    }

    if @parents.get(above) is some(known) {
      standing = known
      break
    }

    climbed.push(above)
    current = above
  }

  for at, above in reverse climbed {
    invariant @is_like(old self)
    invariant @fits(standing, @draft.chart.parent(climbed.get(at - 1) else level))

    standing = @with_own(standing, above)
    @parents[above] = standing
  }

  standing
}

fn Scene.with_own(edit self, inherited: Standing, take level: Str) -> Standing {
  proved require @has(level) and @fits(inherited, @draft.chart.parent(level))
  claim @fits(result, level)

  source = if @edition.imposed_by(level).is_empty() { inherited.source } else { level }
  saved = @entry.preferences.get(level) else return Standing { source, wisher: inherited.wisher }
  Standing { source, wisher: @wishers.get_or_insert(saved, level) }
}

fn Entry.wish_of(self, wisher: Str?) -> read Value {
  claim @wish(wisher) == result

  level = wisher else return @setting.default
  @preferences.get(level) else panic("a wisher has saved a preference")
}

// The levels that have restrictions, from the top down to this source.
fn Scene.sources(self, source: Str?) -> List<Text> {
  proved require @has(source)
  claim @edition.along(result) == @rules_of(source)

  level = source else return []
  proof only_sources_matter(@edition, @draft.chart.path(level))
  @draft.chain(level).filter(above => not @edition.imposed_by(above).is_empty())
}

// The claims are written in these terms. A level of none is what's above the top levels.

spec fn Scene.has(self, level: Str?) -> Bool {
  if level is some(name) { @draft.chart.has(name) }
}

spec fn Scene.path(self, level: Str?) -> [Text] {
  if level is some(name) { @draft.chart.path(name) } else { [] }
}

spec fn Scene.rules_of(self, level: Str?) -> [Rule] { @edition.along(@path(level)) }

spec fn Entry.wish(self, wisher: Str?) -> Value? {
  level = wisher else return @setting.default
  @preferences.get(level)
}

// Whether the standing gives the level's own rules and wish.
spec fn Scene.fits(self, standing: Standing, level: Str?) -> Bool {
  @has(standing.source)
    and @rules_of(standing.source) == @rules_of(level)
    and @entry.wish(standing.wisher) == @entry.last_saved(@path(level))
}

spec fn Scene.outcome_at(self, standing: Standing) -> Outcome? {
  outcome_of(@entry.setting, @rules_of(standing.source), try @entry.wish(standing.wisher))
}

// Whether the two differ only in what they remember.
spec fn Scene.is_like(self, other: Scene) -> Bool {
  identical(@entry, other.entry)
    and identical(@draft, other.draft)
    and identical(@edition, other.edition)
}
