// Runs a Hierarchy and a plain model of one through the same generated history.

import limits { Change, Clash, ClashReport, Hierarchy, Impact, Outcome, Resolution, Rule, Value }
import ./model { RestrictionSeed, ValueSeed, World }

// A level is under those that its name starts with. There are two separate organizations.
const levels: List<Text> = ["a", "aa", "ab", "b", "aaa", "aba", "aab", "ba", "aaaa"]

// Picks one of the levels, settings or rules that there are.
type Pick = Int where 0 <= it < 24

// Whether a change is made by `apply`, or by `restrict` or `lift`.
type Route = apply | shorthand

type Action =
  | restrict(RestrictionSeed, Route)
  | lift(rule: Pick, Route)
  | replace(rule: Pick, RestrictionSeed)
  | prefer(ValueSeed)
  | clear

type Step { level: Pick, setting: Pick, action: Action }

// All that the model knows of one setting.
type Book {
  name: Text,
  world: World,
  rules: List<Rule> = [],
  preferences: Map<Text, Value> = Map(),
}

fn Book.rules_for(self, level: Str) -> List<Rule> {
  @rules.filter(rule => level.starts_with(rule.level)).sorted_by(rule => rule.level.size)
}

fn Book.resolve(self, level: Str) -> Resolution? {
  var wanted = @world.value(@world.default)
  for size in 1..=level.size {
    if @preferences.get(level[..size]) is some(preference) { wanted = preference }
  }

  @world.resolve(@rules_for(level), wanted)
}

fn Book.remove_rule(edit self, pick: Pick) -> Rule? {
  if @rules.is_empty() { none } else { @rules.remove(pick % @rules.size) }
}

// The real hierarchy, beside its model.
type Run { org: Hierarchy, levels: List<Text> = [], books: List<Book> = [] }

fn Run.new(worlds: [World]) -> Run {
  var run = Run { org: Hierarchy.new() }
  for at, world in worlds { run.declare("setting {at}", world) }
  for level in levels { run.add_level(level) }
  run
}

fn Run.declare(edit self, name: Str, world: World) {
  @org.declare(name, world.setting())
  @books.push(Book { name, world })
}

fn Run.add_level(edit self, level: Str) {
  @org.add_level(level, if level.size > 1 { level[..level.size - 1] } else { none })
  @levels.push(level)
}

fn Run.take_step(edit self, step: Step) {
  level = @levels[step.level % @levels.size]
  edit book = @books[step.setting % @books.size]
  match step.action {
    :restrict(seed, route) => {
      restriction = book.world.restriction(seed)
      book.rules.push_unique(Rule { level, restriction })
      change_as_previewed(edit @org, @levels, level, book.name, :add(restriction), route)
    }
    :lift(pick, route) => if book.remove_rule(pick) is some(rule) {
      change_as_previewed(edit @org, @levels, rule.level, book.name, :lift(rule.restriction), route)
    }
    :replace(pick, seed) => if book.remove_rule(pick) is some(rule) {
      restriction = book.world.restriction(seed)
      book.rules.push_unique(Rule { level: rule.level, restriction })
      change = Change.replace(rule.restriction, restriction)
      change_as_previewed(edit @org, @levels, rule.level, book.name, change, :apply)
    }
    :prefer(seed) => {
      @org.prefer(level, book.name, book.world.value(seed))
      book.preferences[level] = book.world.value(seed)
    }
    :clear => {
      @org.clear_preference(level, book.name)
      book.preferences.swap_remove(level)
    }
  }
}

fn outcome(org: Hierarchy, level: Str, setting: Str) -> Outcome {
  Outcome.resolved(org.resolve(level, setting)) catch Clash(clash) { :clash(clash) }
}

fn make_change(edit org: Hierarchy, level: Str, setting: Str, change: Change, route: Route) {
  match (route, change) {
    (:shorthand, :add(restriction)) => org.restrict(level, setting, restriction)
    (:shorthand, :lift(restriction)) => org.lift(level, setting, restriction)
    else => org.apply(level, setting, change)
  }
}

fn change_as_previewed(
  edit org: Hierarchy,
  everyone: [Text],
  level: Str,
  setting: Str,
  change: Change,
  route: Route,
) {
  earlier = copy org
  make_change(edit org, level, setting, change, route)
  impacts = everyone.map(who => Impact {
    level: who,
    before: outcome(earlier, who, setting),
    after: outcome(org, who, setting),
  })

  expect earlier.preview(level, setting, change)
    == impacts.filter(impact => impact.before.value() != impact.after.value())
}

fn Run.expect_agreement(self) {
  var expected = List<ClashReport>()
  for book in @books {
    for level in @levels {
      expect @org.preference(level, book.name) == book.preferences.get(level)
      expect @org.rules(level, book.name) == book.rules_for(level)
      match outcome(@org, level, book.name) {
        :resolved(resolution) => expect resolution == book.resolve(level)
        :clash(clash) => {
          book.world.expect_fair_blame(clash.rules, book.rules_for(level))
          starts_here = book.resolve(level[..level.size - 1]) is not none
          if starts_here {
            expected.push(ClashReport { setting: book.name, level, clash })
          }
        }
      }
    }
  }

  reports = @org.clashes()
  expect reports.size == expected.size and expected.all(report => reports.has(report))
}

test "a hierarchy and its previews agree with the model" (worlds: [World; 2], steps: List<Step>) {
  var run = Run.new(worlds)
  for step in steps {
    run.take_step(step)
    run.expect_agreement()
  }
}
