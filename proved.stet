// Laws that are about more than one call. This file is only here for their proofs.

import ./core/hierarchy { history_is_forgotten }
import ./limits { Change, Clash, Hierarchy, Impact, Outcome, Restriction, Rule, Step, Value }

// A preference that was in effect is back in effect once a restriction has come and gone.
pub fn lifting_brings_back(
  edit org: Hierarchy,
  person: Text,
  level: Text,
  setting: Text,
  restriction: Restriction,
) -> Value? {
  claim if succeeds
      and (old org).knows(person, setting)
      and (old org).saved(person, setting) is some(saved)
      and (old org).is_legal(person, setting, saved) {
    result == saved
  }

  org.restrict(level, setting, restriction)
  org.lift(level, setting, restriction) catch _ { return none }
  resolution = org.resolve(person, setting) catch _ { return none }
  resolution.value
}

// Once a new ban, or any other new restriction, has been lifted, everyone has the value and the
// explanation, or the clash, that they had before it.
pub fn lifting_undoes(edit org: Hierarchy, level: Text, setting: Text, restriction: Restriction) {
  spec is_new = not (old org).imposes(setting, Rule { level, restriction })

  claim succeeds == (old org).accepts(level, setting, :add(restriction))
  claim if succeeds and is_new {
    every person: Text {
      if org.has_level(person) {
        org.outcome(person, setting) == (old org).outcome(person, setting)
      }
    }
  }

  org.restrict(level, setting, restriction)
  org.lift(level, setting, restriction)
  prove if is_new { org.keeps_levels_of(old org) }
  prove every person: Text {
    if is_new and org.has_level(person) {
      org.outcome(person, setting) == (old org).outcome(person, setting)
    }
  } by {
    history_is_forgotten(org, old org, person, setting)
  }
}

// A preview names a person just when making the change alters their value, and what it shows for
// them is what `resolve` gives before and after.
pub fn preview_comes_true(
  edit org: Hierarchy,
  person: Text,
  level: Text,
  setting: Text,
  change: Change,
) -> Bool {
  claim succeeds == ((old org).has_level(person) and (old org).accepts(level, setting, change))
  claim if succeeds { result }

  impacts = org.preview(level, setting, change)
  before = outcome(org, person, setting)
  org.apply(level, setting, change)
  after = outcome(org, person, setting)

  // Stating these first keeps the proof quick.
  prove (old org).outcome(person, setting) == before and org.outcome(person, setting) == after
  prove every impact in impacts {
    if impact.level == person {
      impact.before.value == before and impact.after.value == after
    }
  }

  actual = Impact { level: person, before: Frozen.of(before), after: Frozen.of(after) }
  impacts.any(impact => impact.level == person) == (before.value() != after.value())
    and impacts.all(impact => impact.level != person or impact == actual)
}

// The same is true of a reorganization, for every setting and everyone who remains.
pub fn reorganization_preview_comes_true(
  edit org: Hierarchy,
  person: Text,
  setting: Text,
  steps: [Step],
) -> Bool {
  claim succeeds
    == ((old org).chart().accepts(steps)
      and org.knows(person, setting)
      and (old org).has_level(person))
  claim if succeeds { result }

  impacts = org.preview_reorganization(steps)
  before = outcome(org, person, setting)
  org.reorganize(steps)
  after = outcome(org, person, setting)

  // Stating these first keeps the proof quick.
  prove (old org).outcome(person, setting) == before and org.outcome(person, setting) == after
  prove every impact in impacts {
    if impact.level == person and impact.setting == setting {
      impact.before.value == before and impact.after.value == after
    }
  }

  found = impacts.first_where(impact => impact.level == person and impact.setting == setting)
    else return before.value() == after.value()
  before.value() != after.value() and found.before.value == before and found.after.value == after
}

fn outcome(org: Hierarchy, person: Text, setting: Text) -> Outcome {
  Outcome.resolved(org.resolve(person, setting)) catch Clash(clash) { :clash(Frozen.of(clash)) }
}
