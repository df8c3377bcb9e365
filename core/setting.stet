// A setting's declaration, and the values and restrictions that make sense for it.

import ./lists { changes_no_more }
import ./policy { Policy }
import ./problem { Problem }
import ./restriction { Restriction, Rule, Value, satisfies }

// A choice's options are in order from lowest to highest, which is what a policy goes by.
pub type Options = Set<Text> where not it.is_empty()
pub type Kind = number | choice(Options) | list

// One list isn't above or below another.
pub type ListPolicy = Policy where it is :nearest | :reset

pub type Setting {
  pub readonly kind: Kind,
  pub readonly default: Value,
  pub readonly policy: Policy,
}
  claim @kind.has(@default)

pub fn Setting.number(default: Int, policy: Policy) -> Setting {
  claim result.kind is :number and result.default == :number(default) and result.policy == policy

  Setting { kind: :number, default: :number(default), policy }
}

// List the options from lowest to highest.
pub fn Setting.choice(options: [Text], default: Str, policy: Policy) -> Setting fails Problem {
  spec are_distinct = every at, option in options { not options[..at].has(option) }

  claim succeeds == (are_distinct and options.has(default))
  claim if succeeds { result.kind is :choice(stored) and stored.keys() == options }
  claim if succeeds {
    result.default == :choice(default) and result.policy == policy
  }

  var distinct = Set<Text>()
  for at, option in options {
    invariant distinct.keys() == options[..at]

    // An option with two positions would leave it unclear which way is down.
    if not distinct.add(option) { fail :duplicate_option(option) }
  }

  if not distinct.has(default) { fail :unknown_option(default) }
  Setting { kind: :choice(distinct), default: :choice(default), policy }
}

pub fn Setting.list(default: [Text], policy: ListPolicy) -> Setting {
  claim result.kind is :list and result.default == :list(default) and result.policy == policy

  Setting { kind: :list, default: :list(default), policy }
}

// Whether the policy likes `chosen` at least as well as `other`, in place of a value that's ruled
// out.
pub spec fn Setting.prefers(self, wanted: Value, chosen: Value, other: Value) -> Bool {
  target = if @policy == :reset { @default } else { wanted }
  match (@kind, target, chosen, other) {
    (:number, :number(aim), :number(a), :number(b)) => @policy.prefers(aim, a, b)
    (:choice(options), :choice(aim), :choice(a), :choice(b)) => options.position(aim)
        is some(aim_at)
      and options.position(a) is some(a_at)
      and options.position(b) is some(b_at)
      and @policy.prefers(aim_at, a_at, b_at)
    (:list, :list(aim), :list(a), :list(b)) => changes_no_more(aim, a, b)
    else => false
  }
}

pub spec fn Kind.has(self, value: Value) -> Bool {
  match self {
    :number => value is :number(_)
    :choice(options) => value is :choice(choice) and options.has(choice)
    :list => value is :list(_)
  }
}

// Whether the restriction is for this kind of setting, and names only options that were declared.
pub spec fn Kind.accepts(self, restriction: Restriction) -> Bool {
  match restriction {
    :at_least(_) | :at_most(_) | :step(_, _) | :only_numbers(_) => self is :number
    :only_choices(choices) => self is :choice(options) and every one in choices { options.has(one) }
    :only_members(_) | :require_members(_) | :ban_members(_) => self is :list
    :force(value) => @has(value)
  }
}

pub spec fn Kind.is_legal(self, value: Value, rules: [Rule]) -> Bool {
  @has(value) and satisfies(value, rules)
}

pub fn Kind.check_value(self, value: Value) fails Problem {
  claim succeeds == @has(value)

  match (self, value) {
    (:number, :number(_)) | (:list, :list(_)) => {}
    (:choice(options), :choice(choice)) => if not options.has(choice) {
      fail :unknown_option(choice)
    }
    else => fail :wrong_kind(@name)
  }
}

// A misspelled option is refused, since it would silently rule out the one that was meant.
pub fn Kind.check_restriction(self, restriction: Restriction) fails Problem {
  claim succeeds == @accepts(restriction)

  match (self, restriction) {
    (_, :force(value)) => @check_value(value)
    (:number, :at_least(_) | :at_most(_) | :step(_, _) | :only_numbers(_)) => {}
    (:choice(_), :only_choices(choices)) => for choice in choices { @check_value(:choice(choice)) }
    (:list, :only_members(_) | :require_members(_) | :ban_members(_)) => {}
    else => fail :wrong_kind(@name)
  }
}
