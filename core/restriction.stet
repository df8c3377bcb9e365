// Values, and what each kind of restriction means. The claims in the other modules all rest on
// `Restriction.has`.

// Two lists are the same value only if they have the same members in the same order.
pub type Value = number(Int) | choice(Text) | list(List<Text>)

pub type StepSize = Int where it >= 1

pub type Restriction =
  | at_least(Int)
  | at_most(Int)
  | step(size: StepSize, origin: Int)  // `:step(10, origin: 5)` permits -5, 5, 15, 25 and so on.
  | only_numbers(List<Int>)
  | only_choices(List<Text>)
  | only_members(List<Text>)
  | require_members(List<Text>)
  | ban_members(List<Text>)
  | force(Value)

// A restriction, and the level that imposes it.
pub data Rule { level: Text, restriction: Restriction }

// Whether a value satisfies this restriction. A value of another kind never does.
pub spec fn Restriction.has(self, value: Value) -> Bool {
  match self {
    :at_least(low) => value is :number(n) and n >= low
    :at_most(high) => value is :number(n) and n <= high
    :step(size, origin) => value is :number(n) and (n - origin) % size == 0
    :only_numbers(numbers) => value is :number(n) and numbers.has(n)
    :only_choices(choices) => value is :choice(choice) and choices.has(choice)
    :only_members(pool) => value is :list(members) and members.all(member => pool.has(member))
    :require_members(needed) => value is :list(members) and needed.all(one => members.has(one))
    :ban_members(banned) => value is :list(members) and not members.any(one => banned.has(one))
    :force(forced) => value == forced
  }
}

// Whether a value satisfies this restriction. It takes linear time, however long the lists are.
pub fn Restriction.permits(self, value: Value) -> Bool {
  claim result == @has(value)

  match (self, value) {
    (:at_least(low), :number(n)) => n >= low
    (:at_most(high), :number(n)) => n <= high
    (:step(size, origin), :number(n)) => (i128(n) - origin) % size == 0
    (:only_numbers(numbers), :number(n)) => numbers.has(n)
    (:only_choices(choices), :choice(choice)) => choices.has(choice)
    (:only_members(pool), :list(members)) => has_all(pool, members)
    (:require_members(needed), :list(members)) => has_all(members, needed)
    (:ban_members(banned), :list(members)) => not has_any(members, banned)
    (:force(forced), _) => value == forced
    else => false
  }
}

// A list's members, for `quick_verdict` to look in. Any other value has none.
internal fn Value.index(self) -> Set<Text> {
  claim @is_indexed_by(result)

  if self is :list(members) { Set.of(members) } else { Set() }
}

internal spec fn Value.is_indexed_by(self, index: Set<Text>) -> Bool {
  :list(members) = self else return true
  every member: Text { index.has(member) == members.has(member) }
}

// Whether a list satisfies this restriction, found without a pass over the list. Returns none
// unless the restriction names members, and is the shorter of the two.
internal fn Restriction.quick_verdict(self, value: Value, index: Set<Text>) -> Bool? {
  proved require value.is_indexed_by(index)
  claim if result is some(verdict) { verdict == @has(value) }

  :list(members) = value else return none
  match self {
    :only_members(pool) if pool.size < members.size => Set.of(pool).has_all(index)
    :require_members(needed) if needed.size < members.size => needed.all(one => index.has(one))
    :ban_members(banned) if banned.size < members.size => not banned.any(one => index.has(one))
    else => none
  }
}

fn has_all(items: [Text], sought: [Text]) -> Bool {
  lookup = Set.of(items)
  sought.all(one => lookup.has(one))
}

fn has_any(items: [Text], sought: [Text]) -> Bool {
  lookup = Set.of(items)
  sought.any(one => lookup.has(one))
}

pub spec fn satisfies(value: Value, rules: [Rule]) -> Bool {
  every rule in rules { rule.restriction.has(value) }
}

pub spec fn Restriction.bans(self, member: Text) -> Bool {
  self is :ban_members(banned) and banned.has(member)
}

pub spec fn is_banned_by(member: Text, rules: [Rule]) -> Bool {
  any rule in rules { rule.restriction.bans(member) }
}

Value is Shown {
  fn text(self) -> Text {
    match self {
      :number(n) => "{n}"
      :choice(choice) => choice
      :list(members) => bracketed(members)
    }
  }
}

Restriction is Shown {
  fn text(self) -> Text {
    match self {
      :at_least(low) => "requires at least {low}"
      :at_most(high) => "allows at most {high}"
      :step(size, 0) => "requires steps of {size}"
      :step(size, origin) => "requires steps of {size} from {origin}"
      :only_numbers(numbers) => "allows only {bracketed(numbers.map(n => "{n}"))}"
      :only_choices(choices) => "allows only {bracketed(choices)}"
      :only_members(pool) => "allows only the members {bracketed(pool)}"
      :require_members(needed) => "requires the members {bracketed(needed)}"
      :ban_members(banned) => "bans the members {bracketed(banned)}"
      :force(forced) => "forces {forced}"
    }
  }
}

Rule is Shown {
  fn text(self) -> Text { "{@level} {@restriction}" }
}

fn bracketed(items: [Text]) -> Text { "[{items.map(item => list_item(item)).join(", ")}]" }

const list_punctuation = ascii_set(`,[]"`)

// Quotes an item that could be misread, so that two different lists never read the same.
fn list_item(item: Str) -> Text {
  has_outer_space = item.starts_with(" ") or item.ends_with(" ")
  if item.is_empty() or has_outer_space or item.find_in(list_punctuation) is not none {
    return `"` + item.replace(`\`, `\\`).replace(`"`, `\"`) + `"`
  }

  item
}
