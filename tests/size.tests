// Long lists, at sizes where work that grows faster than the input goes over a test's limits.

import limits { Change, Hierarchy, Limits, Restriction, Rule, Setting, Value }
import tasks

fn names(count: Size) -> List<Text> { List.filled_by(count, at => "item {at}") }

test "a long forced list is checked against a long pool below it" {
  items = names(200_000)
  rules = [
    Rule { level: "acme", restriction: :force(:list(items)) },
    Rule { level: "sales", restriction: :only_members(items) },
  ]

  expect Limits.combine(Setting.list([], :nearest), rules).resolve(:list([])).value == :list(items)
}

// A setting, a value, and every form of restriction that can hold a list, each permitting the
// value.
fn long_restrictions(kind: Str, size: Size) -> (Setting, Value, List<Restriction>) {
  items = names(size)
  last = items[size - 1]
  match kind {
    "number" =>
      (Setting.number(0, :up), :number(size - 1), [:only_numbers(List.filled_by(size, at => at))])
    "choice" => (Setting.choice(items, last, :up), :choice(last), [:only_choices(items)])
    else => (
      Setting.list([], :nearest),
      :list(items),
      [
        :only_members(items),
        :require_members(items),
        :ban_members(items.map(item => "other {item}")),
      ],
    )
  }
}

test "no two long restrictions take quadratic time, in either order" {
  (setting, value, listed) = long_restrictions(each("number", "choice", "list"), 200_000)
  restrictions = listed + [Restriction.force(value)]
  (upper, lower) = (each(0..restrictions.size), each(0..restrictions.size))
  rules = [upper, lower].map(at => Rule { level: "acme", restriction: restrictions[at] })
  expect Limits.combine(setting, rules).resolve(value).value == value
  expect restrictions[upper].permits(value)
}

// This is many times what the inputs below take up, and far less than a copy for each rule or
// person would.
const tight = tasks.Limits { memory: 32 << 20 }

test "members that are required one at a time don't each cost a copy of the pool" {
  pool = names(10_000)
  required = pool[..300]
  rules = [Rule { level: "acme", restriction: :only_members(pool) }]
    + required.map(member => Rule { level: "sales", restriction: :require_members([member]) })
  setting = Setting.list(required, :nearest)
  expect tasks.isolated(
    limits: tight,
    () => Limits.combine(setting, rules).permits(setting.default),
  )
}

test "members that are banned one at a time don't each cost a copy of the pool or of the other bans" {
  pool = names(10_000)
  rules = [
    Rule { level: "acme", restriction: :only_members(pool) },
    Rule { level: "acme", restriction: :ban_members(pool[5_000..]) },
  ] + pool[1..2_000].map(member => Rule { level: "sales", restriction: :ban_members([member]) })
  setting = Setting.list([pool[0], pool[1], pool[1_999], pool[2_000], pool[5_000]], :nearest)
  expect tasks.isolated(
    limits: tight,
    () => Limits.combine(setting, rules).resolve(setting.default).value,
  ) == :list([pool[0], pool[2_000]])
}

// The people are all in sales, and none has a preference or a restriction.
fn large_org(setting: Setting) -> Hierarchy {
  var org = Hierarchy.new()
  org.declare("setting", setting)
  org.add_level("acme", under: none)
  org.add_level("sales", under: "acme")
  for person in names(2_000) { org.add_level(person, under: "sales") }
  org
}

test "a preview doesn't hold a copy of the proposed choices for each person" {
  zones = names(2_000)
  org = large_org(Setting.choice(zones, zones[0], :nearest))
  change = Change.add(:only_choices(zones[1..]))
  expect tasks.isolated(limits: tight, () => org.preview("sales", "setting", change).size) == 2_001
}

test "a preview shares whichever long restriction it blames, before or after the change" {
  pool = names(2_000)
  cases: List<(Setting, Restriction, Value)> = [
    (Setting.number(-1, :up), :only_numbers(List.filled_by(8_000, at => at)), :number(-1)),
    (Setting.choice(pool, pool[0], :up), :only_choices(pool[1..]), :choice(pool[0])),
    (Setting.list(["other"], :nearest), :only_members(pool), :list(["other"])),
    (Setting.list([pool[0]], :nearest), :ban_members(pool), :list([pool[0]])),
  ]

  (setting, long, forbidden) = cases[each(0..cases.size)]
  var org = large_org(setting)
  is_clash = each(false, true)
  if is_clash { org.restrict("sales", "setting", :force(forbidden)) }

  is_lifted = each(false, true)
  if is_lifted { org.restrict("acme", "setting", long) }
  change = if is_lifted { Change.lift(long) } else { Change.add(long) }
  expect tasks.isolated(limits: tight, () => org.preview("acme", "setting", change).size) == 2_002
}

test "a preview doesn't hold a copy of one explanation for each person" {
  var org = large_org(Setting.list([], :nearest))
  for app in names(25) { org.restrict("acme", "setting", :require_members([app])) }
  change = Change.add(:require_members(["vpn"]))
  expect tasks.isolated(limits: tight, () => org.preview("acme", "setting", change).size) == 2_002
}
