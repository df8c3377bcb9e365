// Compares many levels' values before and after a change, for both previews. Those who want the
// same value under the same rules are only worked out once.

part of hierarchy

// The outcomes on either side of a change that alters a value.
type Shift { before: Frozen<Outcome>, after: Frozen<Outcome> }

// How each of these levels would fare under the draft and the edition. It has none for a level
// whose value would stay the same.
fn Entry.survey(self, links: [Link], draft: Draft, edition: Edition) -> List<Shift?> {
  proved require edition.is_of(@rulebook)
  proved require every link in links { draft.tree.has(link.level) and draft.chart.has(link.level) }
  claim result.size == links.size
  claim every at, link in links {
    is_shift(
      result[at],
      @outcome_along(draft.tree.path(link.level)),
      @outcome_under(edition, draft.chart.path(link.level)),
    )
  }

  (tree_now, rules_now) = (draft.tree.unchanged(), @rulebook.unchanged())
  var survey = Survey {
    before: Scene { entry: self, draft: tree_now, edition: rules_now },
    after: Scene { entry: self, draft, edition },
  }

  var cases = Map<Case, Shift?>(), positions = List<Int>()
  spec start = survey
  for at, link in links {
    invariant survey.is_like(start) and positions.size == at
    invariant every case, shift in cases { survey.has(case) and shift is none }
    invariant every done, position in positions {
      0 <= position < cases.size and start.fits(cases.key_at(position), links[done].level)
    }

    case = Case {
      before: survey.before.standing(link.level),
      after: survey.after.standing(link.level),
    }

    positions.push(cases.position_or_insert(case, none))
  }

  spec found = cases.keys()
  agenda = survey.agenda(cases.keys())
  for at, case in agenda {
    invariant survey.is_like(start) and cases.keys() == found
    invariant every other, shift in cases {
      agenda[at..].has(other) or start.is_right(other, shift)
    }

    cases[case] = survey.shift(case)
  }

  positions.map(at => cases.value_at(at))
}

type Survey { before: Scene, after: Scene }
  claim identical(@before.entry, @after.entry)
  claim @before.edition.is_unchanged()
    and @before.edition.is_of(@before.entry.rulebook)
    and @after.edition.is_of(@before.entry.rulebook)
  claim every method { @is_like(old self) }

// Where a level stands on either side of the change.
type Case { before: Standing, after: Standing }

// Books the cases that have to be worked out, and puts them in an order that keeps few sources'
// rules in memory at once.
fn Survey.agenda(edit self, take cases: List<Case>) -> List<Case> {
  proved require every case in cases { @has(case) }
  claim every case in result { (old cases).has(case) }
  claim every case in old cases { result.has(case) or @is_right(case, none) }

  var agenda = cases
  agenda.retain(case => not @is_untouched(case))
  for case in agenda {
    @before.book(case.before.source)
    @after.book(case.after.source)
  }

  turns = @before.turns()
  agenda.sort_by_int(case => turns.get(case.before.source) else panic("each source is booked"))
  agenda
}

fn Survey.shift(edit self, case: Case) -> Shift? {
  from case
  proved require @has(case)
  claim @is_right(case, result)

  (before, after) = (@before.outcome(case.before), @after.outcome(case.after))
  if before.value() == after.value() { return none }

  // Only what the preview will hold anyway is kept, so no other explanation costs any memory.
  @before.outcomes[case.before] = before
  @after.outcomes[case.after] = after
  Shift { before, after }
}

// Whether the rules and the wish are the same on both sides, as they are for most transfers.
fn Survey.is_untouched(self, case: Case) -> Bool {
  proved require @has(case)
  claim if result { @is_right(case, none) }

  @after.edition.is_unchanged()
    and @before.sources(case.before.source) == @after.sources(case.after.source)
    and @before.entry.wish_of(case.before.wisher) == @after.entry.wish_of(case.after.wisher)
}

// The claims are written in these terms.

spec fn Survey.has(self, case: Case) -> Bool {
  @before.has(case.before.source) and @after.has(case.after.source)
}

spec fn Survey.fits(self, case: Case, level: Str) -> Bool {
  @before.fits(case.before, level) and @after.fits(case.after, level)
}

spec fn Survey.is_like(self, other: Survey) -> Bool {
  @before.is_like(other.before) and @after.is_like(other.after)
}

spec fn Survey.is_right(self, case: Case, shift: Shift?) -> Bool {
  is_shift(shift, @before.outcome_at(case.before), @after.outcome_at(case.after))
}

// Whether this holds the two outcomes, or is none because they have the same value.
spec fn is_shift(shift: Shift?, before: Outcome?, after: Outcome?) -> Bool {
  found = shift else return value_of(before) == value_of(after)
  value_of(before) != value_of(after)
    and before == found.before.value
    and after == found.after.value
}
