// Runs a Hierarchy and a plain model of one through the same generated history.

import limits {
  Change, Clash, ClashReport, Hierarchy, Impact, Outcome, Problem, Refusal, Resolution, Restriction,
  Rule, SettingImpact, Step, Value,
}
import ./chart { Chart, Row }
import ./model { Letter, RestrictionSeed, Shape, ValueSeed, World }

// At first, a level is under those that its name starts with. There are two separate organizations.
const first_levels: List<Text> = ["a", "aa", "ab", "b", "aaa", "aba", "aab", "ba", "aaaa"]

// Picks one of the levels, settings or rules that there are.
type Pick = Int where 0 <= it < 24

// Whether a change is made by `apply`, or by `restrict` or `lift`.
type Route = apply | shorthand

type Action =
  | restrict(RestrictionSeed, Route)
  | lift(rule: Pick, Route)
  | replace(rule: Pick, RestrictionSeed?)  // With no seed, the rule replaces itself.
  | prefer(ValueSeed)
  | clear
  | add_level(Letter, is_at_top: Bool)
  | declare(Letter, World)
  | reorganize(List<StepSeed>, skips_refused: Bool)  // Most long lists would be refused.
  | blunder(Mistake, RestrictionSeed)

type Mistake =
  | unknown_level
  | unknown_setting
  | wrong_kind
  | unknown_option
  | unknown_rule
  | duplicate_level

type StepKind = move | promote | remove | merge

type StepSeed { kind: StepKind, level: Pick, destination: Pick }

fn StepSeed.step(self, names: [Text]) -> Step {
  (level, destination) = (names[@level % names.size], names[@destination % names.size])
  match @kind {
    :move => :move(level, under: destination)
    :promote => :move(level, under: none)
    :remove => :remove(level)
    :merge => :merge(level, into: destination)
  }
}

type Event { level: Pick, setting: Pick, action: Action }

// All that the model knows of one setting.
type Book {
  name: Text,
  world: World,
  rules: List<Rule> = [],
  preferences: Map<Text, Value> = Map(),
  restricted_by: List<Text> = [],  // In the order that they first did.
}

fn Book.rules_for(self, path: [Text]) -> List<Rule> {
  path.flat_map(level => @rules.filter(rule => rule.level == level))
}

fn Book.resolve(self, path: [Text]) -> Resolution? {
  var wanted = @world.value(@world.default)
  for level in path {
    if @preferences.get(level) is some(preference) { wanted = preference }
  }

  @world.resolve(@rules_for(path), wanted)
}

fn Book.pick_rule(self, pick: Pick) -> Rule? {
  if @rules.is_empty() { none } else { @rules[pick % @rules.size] }
}

// The real hierarchy, beside its model.
type Run { org: Hierarchy, chart: Chart = Chart {}, books: List<Book> = [] }

fn Run.new(worlds: [World]) -> Run {
  var run = Run { org: Hierarchy.new() }
  for at, world in worlds { run.declare(Letter.all[at].name, world) }
  for level in first_levels {
    run.add_level(level, under: if level.size > 1 { level[..level.size - 1] } else { none })
  }

  run
}

fn Run.declare(edit self, name: Str, world: World) {
  if @books.any(book => book.name == name) {
    expect @org.declare(name, world.setting()) fails :duplicate_setting(named) and named == name
    return
  }

  @org.declare(name, world.setting())
  @books.push(Book { name, world })
}

fn Run.add_level(edit self, level: Str, under: Str?) {
  if @chart.levels().has(level) {
    expect @org.add_level(level, under) fails :duplicate_level(named) and named == level
    return
  }

  @org.add_level(level, under)
  @chart.rows.push(Row { level, parent: under })
}

fn Run.reorganize(edit self, steps: [Step]) {
  var chart = copy @chart
  for at, step in steps {
    chart.take_step(step) catch reason {
      refusal = Refusal { step: at + 1, reason }
      expect @org.preview_reorganization(steps) fails found and found == refusal
      expect @org.reorganize(steps) fails found and found == refusal
      return
    }
  }

  earlier = copy @org
  @org.reorganize(steps)
  remaining = chart.levels()
  for gone in @chart.levels().filter(level => not remaining.has(level)) {
    for book in @books {
      value = book.world.value(book.world.default)
      expect_unknown(edit @org, gone, book.name, value, :unknown_level(gone))
    }
  }

  @chart = chart
  for edit book in @books {
    book.rules.retain(rule => remaining.has(rule.level))
    book.preferences.retain((level, _) => remaining.has(level))
    book.restricted_by.retain(level => remaining.has(level))
  }

  impacts = @books.flat_map(book => remaining.map(level => SettingImpact {
    setting: book.name,
    level,
    before: Frozen.of(outcome(earlier, level, book.name)),
    after: Frozen.of(outcome(@org, level, book.name)),
  }))

  expect earlier.preview_reorganization(steps)
    == impacts.filter(impact => impact.before.value() != impact.after.value())
}

fn without_refused(chart: Chart, steps: [Step]) -> List<Step> {
  var trial = copy chart, accepted = List<Step>()
  for step in steps {
    trial.take_step(step) catch _ { continue }
    accepted.push(step)
  }

  accepted
}

fn Run.play(edit self, event: Event) {
  if @chart.rows.is_empty() { @add_level("a", under: none) }
  levels = @chart.levels()
  level = levels[event.level % levels.size]
  edit book = @books[event.setting % @books.size]
  match event.action {
    :restrict(seed, route) => {
      restriction = book.world.restriction(seed)
      book.rules.push_unique(Rule { level, restriction })
      book.restricted_by.push_unique(level)
      change_as_previewed(edit @org, levels, level, book.name, :add(restriction), route)
    }
    :lift(pick, route) => if book.pick_rule(pick) is some(rule) {
      book.rules.retain(other => other != rule)
      change_as_previewed(edit @org, levels, rule.level, book.name, :lift(rule.restriction), route)
    }
    :replace(pick, seed) => if book.pick_rule(pick) is some(rule) {
      restriction = seed.map(other => book.world.restriction(other)) else rule.restriction
      book.rules.push_unique(Rule { level: rule.level, restriction })
      if restriction != rule.restriction { book.rules.retain(other => other != rule) }
      change = Change.replace(rule.restriction, restriction)
      change_as_previewed(edit @org, levels, rule.level, book.name, change, :apply)
    }
    :prefer(seed) => {
      @org.prefer(level, book.name, book.world.value(seed))
      book.preferences[level] = book.world.value(seed)
    }
    :clear => {
      @org.clear_preference(level, book.name)
      book.preferences.swap_remove(level)
    }
    :add_level(letter, is_at_top) => if is_at_top {
      @add_level("{letter}", none)
    } else {
      @add_level("{level}{letter}", level)
    }
    :declare(letter, world) => @declare(letter.name, world)
    :reorganize(seeds, skips_refused) => {
      steps = seeds.map(seed => seed.step(levels + ["nobody"]))
      @reorganize(if skips_refused { without_refused(@chart, steps) } else { steps })
    }
    :blunder(mistake, seed) => blunder(edit @org, book, level, mistake, seed)
  }
}

// Makes each call that can have this mistake. The model stays as it was, so the hierarchy has to.
fn blunder(edit org: Hierarchy, book: Book, level: Str, mistake: Mistake, seed: RestrictionSeed) {
  (world, setting) = (book.world, book.name)
  (restriction, value) = (world.restriction(seed), world.value(seed.value))
  match mistake {
    :unknown_level => {
      expect org.add_level("new", under: "nobody") fails :unknown_level("nobody")
      expect org.resolve("new", setting) fails :unknown_level("new")
      expect_unknown(edit org, "nobody", setting, value, :unknown_level("nobody"))
    }
    :unknown_setting =>
      expect_unknown(edit org, level, "nothing", value, :unknown_setting("nothing"))
    :wrong_kind => for shape in Shape.all.filter(shape => shape != world.shape) {
      other = World { ..world, shape }
      problem = Problem.wrong_kind(world.shape.name)
      expect_bad_restriction(edit org, book, level, other.restriction(seed), problem)
      expect org.prefer(level, setting, other.value(seed.value)) fails found and found == problem
    }
    :unknown_option => if world.shape == :choice {
      misspelled = Restriction.only_choices([seed.value.letter.name, "z"])
      expect_bad_restriction(edit org, book, level, misspelled, :unknown_option("z"))
      expect_bad_restriction(edit org, book, level, :force(:choice("z")), :unknown_option("z"))
      expect org.prefer(level, setting, :choice("z")) fails :unknown_option("z")
    }
    :unknown_rule => for lifted in [restriction] + book.rules.map(rule => rule.restriction) {
      rule = Rule { level, restriction: lifted }
      if book.rules.has(rule) { continue }
      expect_refused(edit org, level, setting, :lift(lifted), :unknown_rule(rule))
      expect_refused(edit org, level, setting, :replace(lifted, restriction), :unknown_rule(rule))
    }
    :duplicate_level => {
      expect org.add_level(level, under: none) fails :duplicate_level(_)
      expect org.add_level(level, under: "b") fails :duplicate_level(_)
    }
  }
}

fn expect_unknown(edit org: Hierarchy, level: Str, setting: Str, value: Value, problem: Problem) {
  expect_refused(edit org, level, setting, :add(:force(value)), problem)
  expect_refused(edit org, level, setting, :lift(:force(value)), problem)
  expect org.prefer(level, setting, value) fails found and found == problem
  expect org.clear_preference(level, setting) fails found and found == problem
  expect org.preference(level, setting) fails found and found == problem
  expect org.rules(level, setting) fails found and found == problem
  expect org.resolve(level, setting) fails Problem(found) and found == problem
}

// It can't be added, and it can't replace any rule that's in force.
fn expect_bad_restriction(
  edit org: Hierarchy,
  book: Book,
  level: Str,
  bad: Restriction,
  problem: Problem,
) {
  expect_refused(edit org, level, book.name, :add(bad), problem)
  for rule in book.rules {
    expect_refused(edit org, rule.level, book.name, :replace(rule.restriction, bad), problem)
  }
}

fn expect_refused(edit org: Hierarchy, level: Str, setting: Str, change: Change, problem: Problem) {
  expect org.preview(level, setting, change) fails found and found == problem
  for route in Route.all {
    expect make_change(edit org, level, setting, change, route) fails found and found == problem
  }
}

fn outcome(org: Hierarchy, level: Str, setting: Str) -> Outcome {
  Outcome.resolved(org.resolve(level, setting)) catch Clash(clash) { :clash(Frozen.of(clash)) }
}

fn make_change(edit org: Hierarchy, level: Str, setting: Str, change: Change, route: Route) {
  match (route, change) {
    (:shorthand, :add(restriction)) => org.restrict(level, setting, restriction)
    (:shorthand, :lift(restriction)) => org.lift(level, setting, restriction)
    else => org.apply(level, setting, change)
  }
}

fn change_as_previewed(
  edit org: Hierarchy,
  everyone: [Text],
  level: Str,
  setting: Str,
  change: Change,
  route: Route,
) {
  earlier = copy org
  make_change(edit org, level, setting, change, route)
  impacts = everyone.map(who => Impact {
    level: who,
    before: Frozen.of(outcome(earlier, who, setting)),
    after: Frozen.of(outcome(org, who, setting)),
  })

  expect earlier.preview(level, setting, change)
    == impacts.filter(impact => impact.before.value() != impact.after.value())
}

fn Run.expect_agreement(self) {
  expect @org.top_levels() == @chart.children(none)
  for level in @chart.levels() {
    expect @org.parent_of(level) == @chart.parent(level)
    expect @org.children_of(level) == @chart.children(level)
  }

  var expected = List<ClashReport>()
  for book in @books {
    // Those who have restrictions go first, so that the clashes are found in their order.
    for level in Set.of(book.restricted_by + @chart.levels()).keys() {
      path = @chart.path(level)
      expect @org.preference(level, book.name) == book.preferences.get(level)
      expect @org.rules(level, book.name) == book.rules_for(path)
      match outcome(@org, level, book.name) {
        :resolved(resolution) => expect resolution == book.resolve(path)
        :clash(clash) => {
          book.world.expect_fair_blame(clash.rules, book.rules_for(path))
          starts_here = book.resolve(path[..path.size - 1]) is not none
          if starts_here {
            expected.push(ClashReport { setting: book.name, level, clash: clash.value })
          }
        }
      }
    }
  }

  expect @org.clashes() == expected
}

test "a hierarchy and its previews agree with the model" (worlds: [World; 2], events: List<Event>) {
  var run = Run.new(worlds)
  for event in events {
    run.play(event)
    run.expect_agreement()
  }
}

// A long history seldom has many rules left by the time that it reorganizes.
test "a hierarchy that's full of rules and wishes is reorganized as the model is" (
  worlds: [World; 2],
  rules: [(Pick, RestrictionSeed); 8],
  wishes: [(Pick, ValueSeed); 6],
  seeds: [StepSeed; 4],
) {
  var run = Run.new(worlds)
  for setting, (level, seed) in rules {
    run.play(Event { level, setting, action: :restrict(seed, :apply) })
  }

  for setting, (level, seed) in wishes { run.play(Event { level, setting, action: :prefer(seed) }) }
  run.play(Event { level: 0, setting: 0, action: :reorganize(seeds, skips_refused: true) })
  run.expect_agreement()
}
