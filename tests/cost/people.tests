// Each further person who wants what someone else does, under the same rules, adds little to a
// preview's memory and time. One whom it doesn't affect adds little memory, even if they're unique.

import limits { Change, Hierarchy, Restriction, Setting, Step, Value }
import tasks
import ../../bench/common { numbered }

const people = 2_000

// This is less than one of the long explanations below for each person.
const budget = tasks.Limits { memory: people * 2_000 }

// What makes an explanation long.
type Length = many_caps | many_menus | many_members | long_wish | long_result

// How a person comes to want a value.
type Wish = default | inherited | saved

// Restrictions that give a long explanation. The standing ones rule out both wishes, and the last
// one moves them further. The first wish is the setting's default.
data Tightening {
  setting: Setting,
  wishes: [Value; 2],
  standing: List<Restriction>,
  last: Restriction,
}

fn Tightening.new(length: Length) -> Tightening {
  items = numbered("item ", 200)
  match length {
    :many_caps => Tightening {
      setting: Setting.number(200, :nearest),
      wishes: [:number(200), :number(300)],
      standing: List.filled_by(80, at => Restriction.at_most(100 - at)),
      last: :at_most(0),
    }
    :many_menus => Tightening {
      setting: Setting.choice(items[..50], "item 0", :up),
      wishes: [:choice("item 0"), :choice("item 1")],
      standing: List.filled_by(40, at => Restriction.only_choices(items[at + 2..50])),
      last: :only_choices(["item 49"]),
    }
    :many_members => Tightening.of_lists([], required: items[..20], last: :require_members(["vpn"]))
    :long_wish => Tightening.of_lists(items, required: ["audit"], last: :only_members(["audit"]))
    :long_result => Tightening.of_lists([], required: ["item 0"], last: :force(:list(items)))
  }
}

fn Tightening.of_lists(default: [Text], required: [Text], last: Restriction) -> Tightening {
  Tightening {
    setting: Setting.list(default, :nearest),
    wishes: [:list(default), :list(default + ["vim"])],
    standing: required.map(member => Restriction.require_members([member])),
    last,
  }
}

// People who are alike aren't added together, and half of them each have a manager of their own.
fn Tightening.org(self, wish: Wish, imposed_by: [Text]) -> Hierarchy {
  departments: List<Text> = ["sales", "legal"]
  var org = Hierarchy.new()
  org.declare("setting", @setting)
  org.add_level("acme", under: none)
  for at, department in departments {
    org.add_level(department, under: "acme")
    if wish == :inherited { org.prefer(department, "setting", @wishes[at]) }
  }

  everyone = numbered("person ", people)
  for at, person in everyone {
    org.add_level(person, under: everyone.get(at - people / 2) else departments[at % 2])
    if wish == :saved { org.prefer(person, "setting", @wishes[at / 2 % 2]) }
  }

  for level in imposed_by {
    for restriction in @standing { org.restrict(level, "setting", restriction) }
  }

  org
}

test "people who are alike cost a preview little, however long their explanation is" {
  set_time_limit(120s)
  tightening = Tightening.new(each(Length.all))
  imposed_by: List<Text> = if each(false, true) { ["acme"] } else { ["sales", "legal"] }
  var org = tightening.org(each(Wish.all), imposed_by)

  is_clash = each(false, true)
  last = if is_clash { Restriction.force(tightening.wishes[0]) } else { tightening.last }
  is_lifted = each(false, true)
  if is_lifted { org.restrict("acme", "setting", last) }
  change = if is_lifted { Change.lift(last) } else { Change.add(last) }
  affected = tasks.isolated(limits: budget, () => {
    org.preview("acme", "setting", change).count(impact => impact.level.starts_with("person"))
  })

  expect affected == people
}

test "a preview keeps nothing of those it doesn't affect, even if no two are alike" {
  set_time_limit(120s)
  tightening = Tightening.new(:many_members)
  var org = tightening.org(:default, ["acme"])
  for person in numbered("person ", people) {
    org.prefer(person, "setting", :list([person, "vpn"]))
  }

  change = Change.add(tightening.last)
  expect tasks.isolated(limits: budget, () => org.preview("acme", "setting", change).size) == 3
}

fn count_affected(org: Hierarchy, steps: [Step]) -> Int {
  tasks.isolated(limits: budget, () => {
    org.preview_reorganization(steps).count(impact => impact.level.starts_with("person"))
  })
}

test "people who are alike cost a reorganization's preview little, on their way in or out" {
  set_time_limit(120s)
  tightening = Tightening.new(each(Length.all))
  var org = tightening.org(each(Wish.all), ["acme"])
  org.add_level("division", under: "acme")
  is_clash = each(false, true)
  org.restrict(
    "division",
    "setting",
    if is_clash { :force(tightening.wishes[0]) } else { tightening.last },
  )

  joining: List<Step> = [:move("sales", under: "division"), :move("legal", under: "division")]
  expect count_affected(org, joining) == people
  org.reorganize(joining)
  expect count_affected(org, [:merge("division", into: "acme")]) == people
}

test "people who were each at the top, under no rules, share their explanations too" {
  set_time_limit(120s)
  var org = Tightening.new(:long_wish).org(:default, ["acme"])
  org.reorganize(numbered("person ", people).map(person => Step.move(person, under: none)))
  expect count_affected(
    org,
    numbered("person ", people).map(person => Step.move(person, under: "acme")),
  ) == people
}

test "a reorganization's preview keeps nothing of those it doesn't affect" {
  set_time_limit(120s)
  tightening = Tightening.new(:many_members)
  var org = tightening.org(:default, ["acme"])
  for person in numbered("person ", people) {
    org.prefer(person, "setting", :list([person, "vpn"]))
  }

  org.add_level("globex", under: none)
  org.restrict("globex", "setting", tightening.last)
  expect count_affected(org, [:move("acme", under: "globex")]) == 0
}

// This is far less than a copy of a long restriction for each person.
const tight = tasks.Limits { memory: 32 << 20 }

// The people are all in sales, and none has a preference or a restriction.
fn large_org(setting: Setting) -> Hierarchy {
  var org = Hierarchy.new()
  org.declare("setting", setting)
  org.add_level("acme", under: none)
  org.add_level("sales", under: "acme")
  for person in numbered("person ", people) { org.add_level(person, under: "sales") }
  org
}

test "a preview doesn't hold a copy of the proposed choices for each person" {
  zones = numbered("item ", 2_000)
  org = large_org(Setting.choice(zones, zones[0], :nearest))
  change = Change.add(:only_choices(zones[1..]))
  expect tasks.isolated(limits: tight, () => org.preview("sales", "setting", change).size) == 2_001
}

test "a preview shares whichever long restriction it blames, before or after the change" {
  pool = numbered("item ", 2_000)
  cases: List<(Setting, Restriction, Value)> = [
    (Setting.number(-1, :up), :only_numbers(List.filled_by(8_000, at => at)), :number(-1)),
    (Setting.choice(pool, pool[0], :up), :only_choices(pool[1..]), :choice(pool[0])),
    (Setting.list(["other"], :nearest), :only_members(pool), :list(["other"])),
    (Setting.list([pool[0]], :nearest), :ban_members(pool), :list([pool[0]])),
  ]

  (setting, long, forbidden) = cases[each(0..cases.size)]
  var org = large_org(setting)
  is_clash = each(false, true)
  if is_clash { org.restrict("sales", "setting", :force(forbidden)) }

  is_lifted = each(false, true)
  if is_lifted { org.restrict("acme", "setting", long) }
  change = if is_lifted { Change.lift(long) } else { Change.add(long) }
  expect tasks.isolated(limits: tight, () => org.preview("acme", "setting", change).size) == 2_002
}

test "a preview doesn't hold a copy of one explanation for each person" {
  var org = large_org(Setting.list([], :nearest))
  for app in numbered("item ", 25) { org.restrict("acme", "setting", :require_members([app])) }
  change = Change.add(:require_members(["vpn"]))
  expect tasks.isolated(limits: tight, () => org.preview("acme", "setting", change).size) == 2_002
}

// What makes it slow to work out one person's value.
type Burden = bans | requirements | levels | long_wish | long_result

const crowd = 20_000

// Everyone is under sales and wants a list with torrent, and half of them each have a manager of
// their own.
fn Burden.org(self, wish: Wish) -> Hierarchy {
  wanted = ["torrent"] + numbered("app", if self == :long_wish { 100_000 } else { 1 })
  var org = Hierarchy.new(), lowest: Text = "acme"
  org.declare("plugins", Setting.list(if wish == :default { wanted } else { [] }, :nearest))
  for top in ["acme", "globex"] { org.add_level(top, under: none) }
  match self {
    :bans => for member in numbered("m", 4_000) {
      org.restrict("acme", "plugins", :ban_members([member]))
    }
    :requirements => for member in numbered("m", 100) {
      org.restrict("acme", "plugins", :require_members([member]))
    }
    :levels => for level in numbered("tier ", 1_000) {
      org.add_level(level, under: lowest)
      org.restrict(level, "plugins", :ban_members([level]))
      lowest = level
    }
    :long_wish => {}
    :long_result => org.restrict("acme", "plugins", :require_members(numbered("m", 100_000)))
  }

  org.add_level("sales", under: lowest)
  if wish != :default { org.prefer("sales", "plugins", :list(wanted)) }
  everyone = numbered("person ", crowd)
  for at, person in everyone {
    org.add_level(person, under: everyone.get(at - crowd / 2) else "sales")

    // A long list takes as long to save for each person as to compare.
    if wish == :saved and self != :long_wish { org.prefer(person, "plugins", :list(wanted)) }
  }

  org
}

test "each further person who's like another adds little to a preview's time, listed or not" {
  var org = each(Burden.all).org(each(Wish.all))
  for (banned, affected) in [("miner", 0), ("torrent", crowd)] {
    ban = Restriction.ban_members([banned])
    expect org.preview("acme", "plugins", :add(ban))
        .count(impact => impact.level.starts_with("person"))
      == affected

    org.restrict("globex", "plugins", ban)
    expect org.preview_reorganization([:move("acme", under: "globex")])
        .count(impact => impact.level.starts_with("person"))
      == affected
  }
}
