// Teams with rules of their own share what's handed down to them, so a preview neither holds a copy
// of it for each team nor combines it again.

import limits { Change, Hierarchy, Restriction, Setting, Step, Value }
import tasks
import ../../bench/common { numbered }
import ../acme { acme }

const teams = 300

// This is less than a third of a copy for each team.
const budget = tasks.Limits { memory: 8 << 20 }

type Heirloom = pool | blamed_pool | long_ban | many_bans | numbers | choices | clash

// Acme hands down the long restrictions, and each team adds its own. `harmless` affects nobody, and
// `drastic` affects everybody.
data Inheritance {
  setting: Setting,
  wish: Value,
  long: List<Restriction>,
  own: Restriction,
  harmless: Restriction,
  drastic: Restriction,
}

fn Inheritance.new(heirloom: Heirloom) -> Inheritance {
  apps = numbered("app", 3_000)
  match heirloom {
    :pool => Inheritance.of_lists([:only_members(apps)])
    :blamed_pool => Inheritance.of_lists([:only_members(apps.filter(app => app != "app1"))])
    :long_ban => Inheritance.of_lists([:ban_members(apps[3..])])
    :many_bans => Inheritance.of_lists(apps[3..500].map(app => Restriction.ban_members([app])))
    :clash => Inheritance {
      ..Inheritance.of_lists([:only_members(apps)]),
      drastic: :require_members(["vpn"]),
    }
    :numbers => Inheritance {
      setting: Setting.number(0, :up),
      wish: :number(1),
      long: [:only_numbers(List.filled_by(12_000, at => at))],
      own: :at_most(11_000),
      harmless: :at_least(0),
      drastic: :at_least(2),
    }
    :choices => Inheritance {
      setting: Setting.choice(apps, "app0", :up),
      wish: :choice("app1"),
      long: [:only_choices(apps[..2_999])],
      own: :only_choices(apps[..5]),
      harmless: :only_choices(apps),
      drastic: :only_choices(apps[2..]),
    }
  }
}

fn Inheritance.of_lists(long: [Restriction]) -> Inheritance {
  Inheritance {
    setting: Setting.list(["app0", "app1"], :nearest),
    wish: :list(["app0", "app1", "app2"]),
    long,
    own: :ban_members(["game"]),
    harmless: :ban_members(["miner"]),
    drastic: :ban_members(["app0"]),
  }
}

// Each team has a member, one with a wish of their own, and a lead who repeats the team's rule. A
// team's people aren't added together.
fn Inheritance.org(self) -> Hierarchy {
  var org = Hierarchy.new()
  org.declare("setting", @setting)
  for top in ["acme", "globex"] { org.add_level(top, under: none) }
  for restriction in @long { org.restrict("acme", "setting", restriction) }
  for team in numbered("team ", teams) {
    org.add_level(team, under: "acme")
    org.restrict(team, "setting", @own)
  }

  for role in ["member", "wisher", "lead"] {
    for at, person in numbered(role, teams) {
      org.add_level(person, under: "team {at}")
      if role == "wisher" { org.prefer(person, "setting", @wish) }
      if role == "lead" { org.restrict(person, "setting", @own) }
    }
  }

  org
}

test "teams with rules of their own cost either preview little memory, listed or not" {
  set_time_limit(120s)
  inheritance = Inheritance.new(each(Heirloom.all))
  var org = inheritance.org()
  (added, affected) = each((inheritance.harmless, 0), (inheritance.drastic, 1 + 4 * teams))
  expect tasks.isolated(limits: budget, () => org.preview("acme", "setting", :add(added)).size)
    == affected

  org.restrict("globex", "setting", added)
  takeover = Step.move("acme", under: "globex")
  expect tasks.isolated(limits: budget, () => org.preview_reorganization([takeover]).size)
    == affected
}

test "a team's own numbers are let go once its last person has been previewed" {
  var org = Hierarchy.new()
  org.declare("timeout", Setting.number(30, :nearest))
  org.add_level("acme", under: none)
  org.restrict("acme", "timeout", :only_numbers(List.filled_by(12_000, at => at)))
  for team in numbered("team ", teams) {
    org.add_level(team, under: "acme")
    org.restrict(team, "timeout", :at_most(11_000))
    org.add_level("{team} member", under: team)
    org.prefer("{team} member", "timeout", :number(40))
  }

  (floor, affected) = each((10, 0), (50, 1 + 2 * teams))
  change = Change.add(:at_least(floor))
  expect tasks.isolated(limits: budget, () => org.preview("acme", "timeout", change).size)
    == affected
}

test "teams share a long pool or ban, even when people go from each to any other" {
  set_time_limit(120s)
  org = Inheritance.new(each(Heirloom.pool, Heirloom.long_ban, Heirloom.many_bans)).org()
  steps = List.filled_by(teams, at => Step.move("member{at}", under: "team {(at + 1) % teams}"))
    + List.filled_by(teams, at => Step.move("wisher{at}", under: "team {at * 7 % teams}"))
  expect tasks.isolated(limits: budget, () => org.preview_reorganization(steps).size) == 0
}

test "a long rule isn't combined again for each pair of departments that people move between" {
  var org = acme(default_plugins: ["a", "b"]), steps = List<Step>()
  departments = numbered("department ", 100)
  for from in departments {
    org.add_level(from, under: "Acme")
    org.restrict(from, "plugins", :only_members(["a", "b"] + numbered("m", 10_000)))
    for to in departments {
      org.add_level("{from} to {to}", under: from)
      steps.push(:move("{from} to {to}", under: to))
    }
  }

  expect org.preview_reorganization(steps) == []
}
