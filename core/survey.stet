// Compares many levels' values before and after a change, for both previews. Those who want the
// same value under the same rules are only worked out once.
//
// Say that Acme allows at most 60, and Finance, under it, at most 45. Ann and Bob are in Finance,
// and have each saved 90. The default is 30, and Acme previews a cap of 40.
//
// 1. There's a Scene for now, and another for after the change. Each gives a level its Standing.
//    Ann's *source* is Finance, the closest level with restrictions, and her *wisher* is Ann, the
//    first level found to have saved 90. Bob's are the same.
// 2. A level's two standings are its Case. Ann and Bob share one, so the four levels have three
//    cases.
// 3. The *agenda* lists the cases that may have changed, a branch at a time. Here that's Acme's,
//    Finance's and Ann's.
// 4. Each Side of the change works out a case's outcome from its source's combined rules, which it
//    takes from its Shelf. The shelf keeps Acme's until Finance's have been built on them, and
//    keeps Finance's until Ann's case is done.
// 5. If a case's two values differ, it has a Shift. Ann's goes from 45 to 40, and Bob is given the
//    same one. Acme and Finance stay at 30, and have none.

part of hierarchy

// The outcomes on either side of a change that alters a value.
type Shift { before: Frozen<Outcome>, after: Frozen<Outcome> }

// How each of these levels would fare under the draft and the edition. It has none for a level
// whose value would stay the same.
fn Entry.survey(self, links: [Link], draft: Draft, edition: Edition) -> List<Shift?> {
  proved require edition.is_of(@rulebook)
  proved require every link in links { draft.tree.has(link.level) and draft.chart.has(link.level) }
  claim result.size == links.size
  claim every at, link in links {
    is_shift(
      result[at],
      @outcome_under(@rulebook.unchanged(), draft.tree.path(link.level)),
      @outcome_under(edition, draft.chart.path(link.level)),
    )
  }

  (tree_now, rules_now) = (draft.tree.unchanged(), @rulebook.unchanged())
  var before = Scene { entry: self, draft: tree_now, edition: rules_now }
  var after = Scene { entry: self, draft, edition }
  spec (first_before, first_after) = (before, after)

  var cases = Map<Case, Shift?>(), positions = List<Int>()
  for at, link in links {
    invariant before.is_like(first_before) and after.is_like(first_after) and positions.size == at
    invariant every case, shift in cases { case.is_in(first_before, first_after) and shift is none }
    invariant every done, position in positions {
      0 <= position < cases.size
        and first_before.fits(cases.key_at(position).before, links[done].level)
        and first_after.fits(cases.key_at(position).after, links[done].level)
    }

    case = Case { before: before.standing(link.level), after: after.standing(link.level) }
    positions.push(cases.position_or_insert(case, none))
  }

  spec found = cases.keys()
  agenda = make_agenda(cases.keys(), edit before, after)
  var survey = Survey.new(before, after, agenda)
  for at, case in agenda {
    invariant survey.is_between(first_before, first_after) and cases.keys() == found
    invariant every other, shift in cases {
      agenda[at..].has(other) or other.has_shift(shift, first_before, first_after)
    }

    cases[case] = survey.shift(case, use: at)
  }

  positions.map(at => cases.value_at(at))
}

// Where a level stands on either side of the change.
type Case { before: Standing, after: Standing }

// The cases that have to be worked out, in the order to take them.
fn make_agenda(take cases: List<Case>, edit before: Scene, after: Scene) -> List<Case> {
  proved require before.precedes(after) and every case in cases { case.is_in(before, after) }
  claim before.is_like(old before)
  claim every case in result { (old cases).has(case) }
  claim every case in old cases { result.has(case) or case.has_shift(none, before, after) }

  var agenda = cases
  agenda.retain(case => not case.is_untouched(before, after))
  if agenda.size > 1 { sorted_by_branch(agenda, edit before) } else { agenda }
}

// Each source's cases are followed by those of all the sources that are now under it. Finishing
// with one branch before starting on the next keeps few sources' rules on the shelves at once.
fn sorted_by_branch(take cases: List<Case>, edit before: Scene) -> List<Case> {
  proved require every case in cases { before.has(case.before.source) }
  claim before.is_like(old before)
  claim every case: Case { result.has(case) == (old cases).has(case) }

  var heirs = Map<Str?, List<Str?>>(), seen = Set<Str>()
  for case in cases {
    var current = case.before.source
    while current is some(level) and seen.add(level) {
      current = before.source_above(level)
      heirs.get_or_insert(current, []).push(level)
    }
  }

  var order = Map<Str?, Int>(), waiting: List<Str?> = [none]
  while waiting.pop() is some(source) {
    order[source] = order.size
    waiting.append(heirs.swap_remove(source) else [])
  }

  cases.sort_by_int(case => order.get(case.before.source) else panic("each source is numbered"))
  cases
}

// Whether the rules and the wish are the same on both sides, as they are for most transfers.
fn Case.is_untouched(self, before: Scene, after: Scene) -> Bool {
  proved require before.precedes(after) and @is_in(before, after)
  claim if result { @has_shift(none, before, after) }

  after.edition.is_unchanged()
    and before.sources(@before.source) == after.sources(@after.source)
    and before.entry.wish_of(@before.wisher) == after.entry.wish_of(@after.wisher)
}

// Works through the agenda, on both sides of the change.
type Survey { before: Side, after: Side }
  claim every method {
    @is_between((old self).before.shelf.scene, (old self).after.shelf.scene)
  }

fn Survey.new(take before: Scene, take after: Scene, agenda: [Case]) -> Survey {
  proved require every case in agenda { case.is_in(before, after) }
  claim result.is_between(old before, old after)

  var shelf_before = Shelf { scene: before }, shelf_after = Shelf { scene: after }
  for use, case in agenda {
    shelf_before.plan(case.before.source, use)
    shelf_after.plan(case.after.source, use)
  }

  Survey { before: Side { shelf: shelf_before }, after: Side { shelf: shelf_after } }
}

fn Survey.shift(edit self, case: Case, use: Int) -> Shift? {
  from case
  proved require case.is_in(@before.shelf.scene, @after.shelf.scene)
  claim case.has_shift(result, @before.shelf.scene, @after.shelf.scene)

  (before, after) = (@before.outcome(case.before, use), @after.outcome(case.after, use))
  if before.value() == after.value() { return none }

  // Only what the preview will hold anyway is shared, so no other explanation costs any memory.
  @before.share(case.before, before)
  @after.share(case.after, after)
  Shift { before, after }
}

// Works out the outcomes on one side of the change. Two cases may have the same standing on this
// side and differ on the other, so it can share an outcome between them.
type Side { shelf: Shelf, shared: Map<Standing, Frozen<Outcome>> = Map() }
  // Nobody is handed an Outcome but the one that resolving their value afresh would give.
  claim every standing, outcome in @shared { @shelf.scene.outcome_at(standing) == outcome.value }
  claim every method { @shelf.scene.is_like((old self).shelf.scene) }

fn Side.outcome(edit self, take standing: Standing, use: Int) -> Frozen<Outcome> {
  proved require @shelf.scene.has(standing.source)
  claim @shelf.scene.outcome_at(standing) == result.value

  outcome = @shared.get(standing) else @shelf.outcome(standing, use)
  @shelf.finish(standing.source, use)
  outcome
}

fn Side.share(edit self, take standing: Standing, take outcome: Frozen<Outcome>) {
  proved require @shelf.scene.outcome_at(standing) == outcome.value

  @shared[standing] = outcome
}

// The claims are written in these terms.

// Whether this is how things are now, and the other is how the same setting would be.
spec fn Scene.precedes(self, after: Scene) -> Bool {
  identical(@entry, after.entry)
    and @edition.is_unchanged()
    and @edition.is_of(@entry.rulebook)
    and after.edition.is_of(@entry.rulebook)
}

spec fn Survey.is_between(self, before: Scene, after: Scene) -> Bool {
  @before.shelf.scene.is_like(before) and @after.shelf.scene.is_like(after)
}

spec fn Case.is_in(self, before: Scene, after: Scene) -> Bool {
  before.has(@before.source) and after.has(@after.source)
}

spec fn Case.has_shift(self, shift: Shift?, before: Scene, after: Scene) -> Bool {
  is_shift(shift, before.outcome_at(@before), after.outcome_at(@after))
}

// Whether this holds the two outcomes, or is none because they have the same value.
spec fn is_shift(shift: Shift?, before: Outcome?, after: Outcome?) -> Bool {
  found = shift else return value_of(before) == value_of(after)
  value_of(before) != value_of(after)
    and before == found.before.value
    and after == found.after.value
}
