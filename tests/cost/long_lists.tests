// Combining and resolving take time and memory in proportion to the lists and the rules, and not to
// their product. The sizes are such that a product goes over a test's limits.

import limits { Limits, ListPolicy, Restriction, Rule, Setting, Value }
import tasks
import ../../bench/common { numbered }

test "a long forced list is checked against a long pool below it" {
  items = numbered("item ", 200_000)
  rules = [
    Rule { level: "acme", restriction: :force(:list(items)) },
    Rule { level: "sales", restriction: :only_members(items) },
  ]

  expect Limits.combine(Setting.list([], :nearest), rules).resolve(:list([])).value == :list(items)
}

// A setting, a value, and every form of restriction that can hold a list, each permitting the
// value.
fn long_restrictions(kind: Str, size: Size) -> (Setting, Value, List<Restriction>) {
  items = numbered("item ", size)
  last = items[size - 1]
  match kind {
    "number" =>
      (Setting.number(0, :up), :number(size - 1), [:only_numbers(List.filled_by(size, at => at))])
    "choice" => (Setting.choice(items, last, :up), :choice(last), [:only_choices(items)])
    else => (
      Setting.list([], :nearest),
      :list(items),
      [
        :only_members(items),
        :require_members(items),
        :ban_members(items.map(item => "other {item}")),
      ],
    )
  }
}

test "no two long restrictions take quadratic time, in either order" {
  (setting, value, listed) = long_restrictions(each("number", "choice", "list"), 200_000)
  restrictions = listed + [Restriction.force(value)]
  (upper, lower) = (each(0..restrictions.size), each(0..restrictions.size))
  rules = [upper, lower].map(at => Rule { level: "acme", restriction: restrictions[at] })
  expect Limits.combine(setting, rules).resolve(value).value == value
  expect restrictions[upper].permits(value)
}

// This is many times what the inputs below take up, and far less than a copy for each rule would.
const tight = tasks.Limits { memory: 32 << 20 }

test "members that are required one at a time don't each cost a copy of the pool" {
  pool = numbered("item ", 10_000)
  required = pool[..300]
  rules = [Rule { level: "acme", restriction: :only_members(pool) }]
    + required.map(member => Rule { level: "sales", restriction: :require_members([member]) })
  setting = Setting.list(required, :nearest)
  expect tasks.isolated(
    limits: tight,
    () => Limits.combine(setting, rules).permits(setting.default),
  )
}

test "members that are banned one at a time don't each cost a copy of the pool or of the other bans" {
  pool = numbered("item ", 10_000)
  rules = [
    Rule { level: "acme", restriction: :only_members(pool) },
    Rule { level: "acme", restriction: :ban_members(pool[5_000..]) },
  ] + pool[1..2_000].map(member => Rule { level: "sales", restriction: :ban_members([member]) })
  setting = Setting.list([pool[0], pool[1], pool[1_999], pool[2_000], pool[5_000]], :nearest)
  expect tasks.isolated(
    limits: tight,
    () => Limits.combine(setting, rules).resolve(setting.default).value,
  ) == :list([pool[0], pool[2_000]])
}

// The kinds of restriction that name members.
type Form = ban | requirement | pool

// Each is different, and permits the list [a, b].
fn Form.restriction(self, stem: Str, size: Size) -> Restriction {
  match self {
    :ban => :ban_members(numbered(stem, size))
    :requirement => :require_members(List.filled(size, "a"))
    :pool => :only_members(["a", "b"] + numbered(stem, size))
  }
}

fn by_acme(restrictions: [Restriction]) -> List<Rule> {
  restrictions.map(restriction => Rule { level: "acme", restriction })
}

test "a short rule that permits a long list doesn't cost a pass over it" {
  form = each(Form.all)
  long = List.filled_by(100_000, at => match form {
    :pool => if at % 2 == 0 { "a" } else { "b" }
    :ban | :requirement => if at == 0 { "a" } else { "m{at}" }
  })

  // The long list is what's wanted, what's left of that, or the default that replaces it.
  cases: List<(ListPolicy, List<Text>)> = [
    (:nearest, long),
    (:nearest, long + ["game"]),
    (:reset, ["game"]),
  ]
  (policy, wanted) = cases[each(0..cases.size)]
  rules = by_acme(
    [Restriction.ban_members(["game"])]
      + numbered("rule ", 4_000).map(stem => form.restriction(stem, 1))
  )
  resolution = Limits.combine(Setting.list(long, policy), rules).resolve(:list(wanted))
  expect resolution.value == :list(long)
  expect resolution.adjustments.size == wanted.count(member => member == "game")
}

test "once it's combined, a long rule doesn't cost a pass over it for each short list" {
  rules = by_acme([each(Form.all).restriction("m", 100_000)])
  combined = Limits.combine(Setting.list([], :nearest), rules)
  wanted = Value.list(["a", "b"])
  for _ in 0..20_000 { expect combined.resolve(wanted).value == wanted }
}
