// Runs a Hierarchy and a plain model of one through the same generated history.

import limits { Change, Clash, Hierarchy, Impact, Outcome, Resolution, Rule, Value }
import ./model { RestrictionSeed, ValueSeed, World }

// A level is under those that its name starts with. There are two separate organizations.
const levels: List<Text> = ["a", "aa", "ab", "b", "aaa", "aba", "aab", "ba", "aaaa"]

type Level = Int where 0 <= it < levels.size

// A number picks one of the rules that are in force.
type Step =
  | restrict(Level, RestrictionSeed)
  | lift(u8)
  | replace(u8, RestrictionSeed)
  | prefer(Level, ValueSeed)
  | clear(Level)

type Model { world: World, rules: List<Rule> = [], preferences: Map<Text, Value> = Map() }

fn Model.rules_for(self, level: Str) -> List<Rule> {
  @rules.filter(rule => level.starts_with(rule.level)).sorted_by(rule => rule.level.size)
}

fn Model.resolve(self, level: Str) -> Resolution? {
  var wanted = @world.value(@world.default)
  for size in 1..=level.size {
    if @preferences.get(level[..size]) is some(preference) { wanted = preference }
  }

  @world.resolve(@rules_for(level), wanted)
}

// Takes a step that's about restrictions, and returns it as a level and a change.
fn Model.change_rules(edit self, step: Step) -> (Text, Change)? {
  match step {
    :restrict(level, seed) => {
      restriction = @world.restriction(seed)
      @rules.push_unique(Rule { level: levels[level], restriction })
      (levels[level], :add(restriction))
    }
    :lift(pick) if not @rules.is_empty() => {
      lifted = @rules.remove(Int(pick) % @rules.size)
      (lifted.level, :lift(lifted.restriction))
    }
    :replace(pick, seed) if not @rules.is_empty() => {
      lifted = @rules.remove(Int(pick) % @rules.size)
      restriction = @world.restriction(seed)
      @rules.push_unique(Rule { level: lifted.level, restriction })
      (lifted.level, :replace(lifted.restriction, restriction))
    }
    else => none
  }
}

fn outcome(org: Hierarchy, level: Str) -> Outcome {
  Outcome.resolved(org.resolve(level, "used")) catch Clash(clash) { :clash(clash) }
}

fn apply_as_previewed(edit org: Hierarchy, level: Str, change: Change) {
  earlier = copy org
  org.apply(level, "used", change)
  everyone = levels.map(who => Impact {
    level: who,
    before: outcome(earlier, who),
    after: outcome(org, who),
  })

  expect earlier.preview(level, "used", change)
    == everyone.filter(impact => impact.before.value() != impact.after.value())
}

fn expect_agreement(org: Hierarchy, model: Model) {
  reports = org.clashes()
  for level in levels {
    expect org.preference(level, "used") == model.preferences.get(level)
    expect org.resolve(level, "untouched").value == model.world.value(model.world.default)
    reported =
      reports.filter(report => report.level == level).map(report => (report.setting, report.clash))
    match outcome(org, level) {
      :resolved(resolution) => expect resolution == model.resolve(level) and reported == []
      :clash(clash) => {
        model.world.expect_fair_blame(clash.rules, model.rules_for(level))
        starts_here = model.resolve(level[..level.size - 1]) is not none
        expect reported == if starts_here { [("used", clash)] } else { [] }
      }
    }
  }
}

test "a hierarchy and its previews agree with the model" (world: World, steps: List<Step>) {
  var org = Hierarchy.new(), model = Model { world }
  for name in ["untouched", "used"] { org.declare(name, world.setting()) }
  for level in levels {
    org.add_level(level, if level.size > 1 { level[..level.size - 1] } else { none })
  }

  for step in steps {
    match step {
      :prefer(level, seed) => {
        org.prefer(levels[level], "used", world.value(seed))
        model.preferences[levels[level]] = world.value(seed)
      }
      :clear(level) => {
        org.clear_preference(levels[level], "used")
        model.preferences.swap_remove(levels[level])
      }
      else => if model.change_rules(step) is some((level, change)) {
        apply_as_previewed(edit org, level, change)
      }
    }

    expect_agreement(org, model)
  }
}
