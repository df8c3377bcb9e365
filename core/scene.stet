// One side of a preview: a setting, with the levels and the rules as they are or as they would be.

part of hierarchy

// All that decides a level's outcome. It holds only names, so comparing two takes no time for the
// rules or the value that they stand for.
type Standing {
  source: Str?,  // The closest level, at or above this one, that has restrictions.
  wisher: Str?,  // The first level that was found to have saved what this one wants.
}

type Scene {
  entry: read Entry,
  draft: read Draft,
  edition: read Edition,
  parents: Map<Str, Standing> = Map(),
  wishers: Map<read Value, Str> = Map(),
  kept: Map<Str?, Combined> = Map(),
  outcomes: Map<Standing, Frozen<Outcome>> = Map(),
}
  // What's shared is what combining that level's rules afresh would give.
  claim every source, combined in @kept {
    is_combined_from(combined, @entry.setting, @rules_of(source))
  }
  // Nobody is handed an Outcome but the one that resolving their value afresh would give.
  claim every standing, outcome in @outcomes {
    outcome.is_from(@entry.setting, @rules_of(standing.source), @entry.wish_of(standing.wisher))
  }

spec fn Scene.rules_of(self, source: Str?) -> [Rule] {
  level = source else return []
  @edition.along(@draft.chart.path(level))
}

fn Scene.standing(edit self, take level: Str) -> Standing {
  inherited = @inherited_by(level)
  @with_own(inherited, level)
}

// The standing of a level's parent. Each parent's is remembered, so that those under it don't each
// climb to the top.
fn Scene.inherited_by(edit self, take level: Str) -> Standing {
  var standing = Standing { source: none, wisher: none }, climbed = List<Str>(), current = level
  while @draft.parent(current) is some(above) {
    if @parents.get(above) is some(known) {
      standing = known
      break
    }

    climbed.push(above)
    current = above
  }

  for above in reverse climbed {
    standing = @with_own(standing, above)
    @parents[above] = standing
  }

  standing
}

fn Scene.with_own(edit self, inherited: Standing, take level: Str) -> Standing {
  source = if @edition.imposed_by(level).is_empty() { inherited.source } else { level }
  saved = @entry.preferences.get(level) else return Standing { source, wisher: inherited.wisher }
  Standing { source, wisher: @wishers.get_or_insert(saved, level) }
}

fn Entry.wish_of(self, wisher: Str?) -> read Value {
  level = wisher else return @setting.default
  @preferences.get(level) else panic("a wisher has saved a preference")
}

// The levels that have restrictions, from the top down to this source.
fn Scene.sources(self, source: Str?) -> List<Text> {
  claim @edition.along(result) == @rules_of(source)

  level = source else return []
  proof only_sources_matter(@edition, @draft.chart.path(level))
  @draft.chain(level).filter(above => not @edition.imposed_by(above).is_empty())
}

fn Scene.outcome(edit self, standing: Standing) -> Frozen<Outcome> {
  from standing

  if @outcomes.get(standing) is some(known) { return known }
  wanted = @entry.wish_of(standing.wisher)
  if @kept.get(standing.source) is some(combined) { return share(combined, wanted) }

  combined = Combined.of(@entry.setting, @edition.rules_along(@sources(standing.source)))
  outcome = share(combined, wanted)

  // Limits aren't kept unless someone inherits them, or each person's own would fill the memory.
  if standing.source.map(level => @parents.has(level)) else true {
    @kept[standing.source] = combined
  }

  outcome
}

fn share(combined: Combined, wanted: Value) -> Frozen<Outcome> {
  Frozen.of(outcome_from(combined, wanted)) catch _ {
    panic("a saved value is of its setting's kind")
  }
}
