// The set of values that some restrictions leave, for any kind of setting.

import ./lists { Lists }
import ./range { Range }
import ./restriction { Restriction, Value }
import ./setting { Kind }

pub type Numbers = List<Int> where not it.is_empty()
pub type Choices = List<Text> where not it.is_empty()

// This always holds at least one value.
pub type Allowed =
  | range(Range)
  | numbers(Numbers)  // From lowest to highest.
  | choices(Choices)  // In the order that they were declared.
  | lists(Lists)
  | forced(Value)

pub fn Allowed.everything(kind: Kind) -> Allowed {
  claim every value: Value { result.has(value) == kind.has(value) }

  match kind {
    :number => :range(Range.everything())
    :choice(options) => :choices(options.keys())
    :list => :lists(Lists.everything())
  }
}

pub spec fn Allowed.has(self, value: Value) -> Bool {
  match self {
    :range(range) => value is :number(n) and range.has(n)
    :numbers(numbers) => value is :number(n) and numbers.has(n)
    :choices(choices) => value is :choice(choice) and choices.has(choice)
    :lists(lists) => value is :list(members) and lists.has(members)
    :forced(forced) => value == forced
  }
}

pub fn Allowed.permits(self, value: Value) -> Bool {
  claim result == @has(value)

  match self {
    :range(range) => value is :number(n) and range.has(n)
    :numbers(numbers) => value is :number(n) and numbers.has(n)
    :choices(choices) => value is :choice(choice) and choices.has(choice)
    :lists(lists) => value is :list(members) and lists.permits(members)
    :forced(forced) => value == forced
  }
}

// Keeps the values that the restriction permits, and returns none if that leaves nothing.
internal fn Allowed.narrowed(self, restriction: Restriction) -> Allowed? {
  claim every value: Value {
    (result is some(left) and left.has(value)) == (@has(value) and restriction.has(value))
  }

  // No ban is forgotten.
  claim if result is some(:lists(left)) {
    self is :lists(lists) and every member: Text {
      left.is_banned(member) == (lists.is_banned(member) or restriction.bans(member))
    }
  }

  match (self, restriction) {
    (_, :force(value)) => if @permits(value) { :forced(value) } else { none }
    (:forced(value), _) => if restriction.permits(value) { :forced(copy value) } else { none }
    (:range(range), :at_least(low)) => :range(try range.at_least(low))
    (:range(range), :at_most(high)) => :range(try range.at_most(high))
    (:range(range), :step(size, origin)) => :range(try range.on_step(size, origin))
    (:range(range), :only_numbers(listed)) =>
      :numbers(try Numbers.of(Set.of(listed).keys().filter(n => range.has(n)).sorted()))
    (:numbers(numbers), :only_numbers(listed)) => :numbers(try Numbers.of(common(numbers, listed)))
    (:numbers(numbers), _) =>
      :numbers(try Numbers.of(numbers.filter(n => restriction.permits(:number(n)))))
    (:choices(choices), :only_choices(listed)) => :choices(try Choices.of(common(choices, listed)))
    (:lists(lists), :only_members(pool)) => :lists(try lists.limited_to(pool))
    (:lists(lists), :require_members(needed)) => :lists(try lists.requiring(needed))
    (:lists(lists), :ban_members(banned)) => :lists(try lists.banning(banned))
    else => none  // The restriction is for another kind of setting.
  }
}

// One of the values, which shows a proof that there is one.
internal spec fn Allowed.example(self) -> Value {
  opaque

  claim @has(result)

  match self {
    :range(range) => :number(range.first)
    :numbers(numbers) => :number(numbers[0])
    :choices(choices) => :choice(choices[0])
    :lists(lists) => :list(lists.required.keys())
    :forced(forced) => forced
  }
}

fn common<T: Key + Copy>(items: [T], others: [T]) -> List<T> {
  claim every item: T { result.has(item) == (items.has(item) and others.has(item)) }

  lookup = Set.of(others)
  items.filter(item => lookup.has(item))
}
