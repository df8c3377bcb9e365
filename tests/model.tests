// A slow model of one chain of rules, which tries every value of a small world. It uses the
// package's plain data types, and none of its logic.

import limits { Adjustment, Policy, Resolution, Restriction, Rule, Setting, Value }

pub type Small = Int where -8 <= it <= 8
pub type SmallStep = Int where 1 <= it <= 5
pub type Letter = a | b | c | d
pub type Shape = number | choice | list

// Generated material, from which a value or a restriction can be made for a setting of any shape.
pub data ValueSeed { number: Small, letter: Letter, letters: List<Letter> }
pub type Form = low | high | step | only | all_but | ban | force
pub data RestrictionSeed { form: Form, value: ValueSeed, step: SmallStep, numbers: List<Small> }

pub data World { shape: Shape, any_policy: Policy, default: ValueSeed }

const options: List<Text> = ["a", "b", "c", "d"]

// Repeats are kept, in a value and in a restriction alike.
fn names(letters: [Letter]) -> List<Text> { letters.map(letter => "{letter}") }

fn World.policy(self) -> Policy {
  if @shape == :list and @any_policy != :reset { :nearest } else { @any_policy }
}

pub fn World.setting(self) -> Setting {
  match @value(@default) {
    :number(n) => Setting.number(n, @policy())
    :choice(choice) => Setting.choice(options, choice, @policy())
    :list(members) => Setting.list(members, @policy())
  }
}

pub fn World.value(self, seed: ValueSeed) -> Value {
  match @shape {
    :number => :number(seed.number)
    :choice => :choice(seed.letter.name)
    :list => :list(names(seed.letters))
  }
}

pub fn World.restriction(self, seed: RestrictionSeed) -> Restriction {
  others = options.filter(option => option != seed.value.letter.name)
  match (@shape, seed.form) {
    (_, :force) => :force(@value(seed.value))
    (:number, :low) => :at_least(seed.value.number)
    (:number, :high) => :at_most(seed.value.number)
    (:number, :step) => :step(seed.step, seed.value.number)
    (:number, :only) => :only_numbers(seed.numbers.map(n => Int(n)))
    (:number, :all_but | :ban) =>
      :only_numbers(List.filled_by(17, at => 8 - at).filter(n => not seed.numbers.has(n)))
    (:choice, :only) => :only_choices(names(seed.value.letters))
    (:choice, _) => :only_choices(others)
    (:list, :only) => :only_members(names(seed.value.letters))
    (:list, :all_but) => :only_members(others)
    (:list, :ban) => :ban_members(names(seed.value.letters.first_items(seed.step)))
    (:list, :step) => :require_members(names(seed.value.letters))
    (:list, :low | :high) => :require_members([seed.value.letter.name])
  }
}

// Small steps repeat every 60, so these numbers reach a whole period past any small bound.
fn World.every_value(self) -> List<Value> {
  match @shape {
    :number => List.filled_by(141, at => Value.number(at - 70))
    :choice => options.map(option => Value.choice(option))
    :list => arrangements(options).map(members => Value.list(members))
  }
}

fn arrangements(items: [Text]) -> List<List<Text>> {
  var found: List<List<Text>> = [[]]
  for item in items {
    for rest in arrangements(items.filter(other => other != item)) { found.push(rest + [item]) }
  }

  found
}

fn obeys(value: Value, restriction: Restriction) -> Bool {
  match (value, restriction) {
    (_, :force(forced)) => value == forced
    (:number(n), :at_least(low)) => low <= n
    (:number(n), :at_most(high)) => n <= high
    (:number(n), :step(size, origin)) => n.floor_mod(size) == origin.floor_mod(size)
    (:number(n), :only_numbers(listed)) => listed.has(n)
    (:choice(choice), :only_choices(listed)) => listed.has(choice)
    (:list(members), :only_members(pool)) => Set.of(pool).has_all(Set.of(members))
    (:list(members), :require_members(needed)) => Set.of(members).has_all(Set.of(needed))
    (:list(members), :ban_members(banned)) =>
      Set.of(members).intersection(Set.of(banned)).is_empty()
    else => false
  }
}

fn obeys_all(value: Value, rules: [Rule]) -> Bool {
  rules.all(rule => obeys(value, rule.restriction))
}

fn forced_value(rules: [Rule]) -> Value? {
  for rule in rules {
    if rule.restriction is :force(value) { return value }
  }

  none
}

// Lists with repeats are left out unless one is forced. No other rule can tell such a list from the
// same one without its repeats, so this is empty just when no value is legal.
pub fn World.legal_values(self, rules: [Rule]) -> List<Value> {
  candidates: List<Value> = if forced_value(rules) is some(value) {
    [value]
  } else {
    @every_value()
  }

  candidates.filter(value => obeys_all(value, rules))
}

// Returns none if no value is legal.
pub fn World.resolve(self, rules: [Rule], wanted: Value) -> Resolution? {
  var value = copy wanted, adjustments = List<Adjustment>()
  for at, rule in rules {
    to = try @effective_value(rules[..=at], wanted)
    if to != value {
      adjustments.push(Adjustment { rule: Frozen.of(rule), from: value, to })
    }

    value = to
  }

  Resolution { wanted, value, adjustments }
}

fn World.effective_value(self, rules: [Rule], wanted: Value) -> Value? {
  if obeys_all(wanted, rules) { return wanted }
  legal = @legal_values(rules)
  if legal.is_empty() or forced_value(rules) is not none { return legal.first() }
  target = if @policy() == :reset { @value(@default) } else { wanted }
  if target is :list(members) { return :list(repaired(members, rules)) }
  match @policy() {
    :down => legal.last_where(value => height(value) <= height(target)) else legal.first()
    :up => legal.first_where(value => height(value) >= height(target)) else legal.last()
    :nearest | :reset => legal.min_by(value => (height(value) - height(target)).abs())
  }
}

fn height(value: Value) -> Int {
  match value {
    :number(n) => n
    :choice(choice) => choice[0]
    :list(_) => panic("lists have no order")
  }
}

fn repaired(wanted: [Text], rules: [Rule]) -> List<Text> {
  var members = copy wanted
  for rule in rules {
    if rule.restriction is :only_members(pool) { members.retain(member => pool.has(member)) }
    if rule.restriction is :ban_members(banned) { members.retain(member => not banned.has(member)) }
    if rule.restriction is :require_members(needed) {
      for member in needed { members.push_unique(member) }
    }
  }

  members
}

// What the bans name, with no repeats.
pub fn banned_members(rules: [Rule]) -> List<Text> {
  var found = List<Text>()
  for rule in rules {
    :ban_members(banned) = rule.restriction else continue
    for member in banned { found.push_unique(member) }
  }

  found
}

// The members that are in some legal list.
pub fn World.legal_members(self, rules: [Rule]) -> Set<Text> {
  Set.of(@legal_values(rules).flat_map(value => if value is :list(members) { members } else { [] }))
}

// The blamed rules are among the real ones and in their order, leave nothing, and are all needed.
pub fn World.expect_fair_blame(self, blamed: [Rule], rules: [Rule]) {
  expect blamed == Set.of(rules).keys().filter(rule => blamed.has(rule))
  expect @legal_values(blamed).is_empty()
  for spared in blamed {
    expect not @legal_values(blamed.filter(rule => rule != spared)).is_empty()
  }

  // No clash ends higher up than this one.
  expect rules.find(blamed[blamed.size - 1]) is some(lowest)
    and not @legal_values(rules[..lowest]).is_empty()
}
