// Resolves and previews under many rules, or long ones. Name a scenario, as in `rules long_list`.
// It prints the answer, and the time that it took, leaving out building the hierarchy.

import limits { Change, Hierarchy, Impact, Restriction, Setting }
import ./common { numbered, report }

const departments = 200

type Scenario =
  | long_ban
  | long_list
  | long_list_with_one_banned
  | own_caps
  | own_caps_lifted
  | rare_ban
  | rare_ban_by_takeover
  | old_requirement
  | teams_rare_ban
  | teams_common_ban
  | teams_takeover
  | teams_under_long_ban
  | many_teams
  | teams_with_wishes
  | teams_with_caps

fn company(setting: Str, declaration: Setting) -> Hierarchy {
  var org = Hierarchy.new()
  org.declare(setting, declaration)
  org.add_level("Acme", under: none)
  org
}

fn add_people(edit org: Hierarchy, count: Size) {
  for department in numbered("D", departments) { org.add_level(department, under: "Acme") }
  for at, person in numbered("P", count) { org.add_level(person, under: "D{at % departments}") }
}

fn ban_each(edit org: Hierarchy, members: [Text]) {
  for member in members { org.restrict("Acme", "plugins", :ban_members([member])) }
}

// Bob has saved 100,000 members, and one ban has every other one of them.
fn half_banned() -> Hierarchy {
  var org = company("plugins", Setting.list(["mail", "chat"], :nearest))
  org.add_level("Finance", under: "Acme")
  org.add_level("Bob", under: "Finance")
  org.prefer("Bob", "plugins", :list(numbered("m", 100_000)))
  org.restrict("Acme", "plugins", :ban_members(List.filled_by(50_000, at => "m{2 * at}")))
  org
}

fn count_plugins(org: Hierarchy, level: Str) -> Int {
  :list(kept) = org.resolve(level, "plugins").value else panic("plugins is a list setting")
  kept.size
}

fn resolve_long_list(banned: [Text]) {
  saved = numbered("m", 100_000)
  var org = company("plugins", Setting.list([], :nearest))
  org.add_level("Bob", under: "Acme")
  org.prefer("Bob", "plugins", :list(saved))
  ban_each(edit org, numbered("bad", 8_000) + banned)
  report(
    () => org.resolve("Bob", "plugins"),
    resolution => {
      is_right = resolution.value == :list(saved.filter(member => not banned.has(member)))
      blamed = resolution.adjustments.map(adjustment => "{adjustment.rule}")
      "{if is_right { "the right list" } else { "a wrong list" }}, blaming {blamed}"
    },
  )
}

fn preview_own_caps(is_lifted: Bool) {
  people = numbered("P", 100_000)
  var org = company("timeout", Setting.number(30, :nearest))
  add_people(edit org, people.size)
  report(
    () => people.count(person => {
      impacts = org.preview(person, "timeout", :add(:at_most(20)))
      org.restrict(person, "timeout", :at_most(20))
      if is_lifted { org.lift(person, "timeout", :at_most(20)) }
      impacts is [impact]
        and impact.level == person
        and impact.before.value() == :number(30)
        and impact.after.value() == :number(20)
    }),
    count => "{count} right previews",
  )
}

// Says how many levels are listed, which is first, and each way that their values change.
fn summary(impacts: [Impact]) -> Text {
  first = impacts.first() else return "nobody"
  shifts = impacts.map(
    impact => [impact.before, impact.after]
      .map(outcome => outcome.value().map(value => "{value}") else "no value")
      .join(" -> ")
  )
  "{impacts.size} from {first.level}: {Set.of(shifts).keys().join("; ")}"
}

fn preview_at_acme(org: Hierarchy, change: Change) {
  report(() => org.preview("Acme", "plugins", change), impacts => summary(impacts))
}

fn preview_takeover(take org: Hierarchy, banned: Text) {
  org.add_level("Globex", under: none)
  org.restrict("Globex", "plugins", :ban_members([banned]))
  report(
    () => org.preview_reorganization([:move("Acme", under: "Globex")]),
    impacts => {
      summary(impacts.map(one => Impact { level: one.level, before: one.before, after: one.after }))
    },
  )
}

fn under_separate_bans() -> Hierarchy {
  var org = company("plugins", Setting.list(numbered("app", 25), :nearest))
  add_people(edit org, 50_000)
  ban_each(edit org, numbered("bad", 1_000))
  org.prefer("P7", "plugins", :list(["vim", "torrent"]))
  org
}

fn under_separate_requirements() -> Hierarchy {
  var org = company("plugins", Setting.list([], :nearest))
  add_people(edit org, 50_000)
  for app in numbered("app", 100) { org.restrict("Acme", "plugins", :require_members([app])) }
  org
}

// Each team has five people, and a ban of its own.
fn teams(count: Size, handed_down: Restriction) -> Hierarchy {
  var org = company("plugins", Setting.list(["app0", "app1"], :nearest))
  org.restrict("Acme", "plugins", handed_down)
  for team in numbered("T", count) {
    org.add_level(team, under: "Acme")
    org.restrict(team, "plugins", :ban_members(["game"]))
    for person in numbered("{team} P", 5) { org.add_level(person, under: team) }
  }

  org
}

// Each team's cap leaves it a long list of numbers of its own, and it has one person with a wish.
fn capped_teams() -> Hierarchy {
  var org = company("timeout", Setting.number(30, :nearest))
  org.restrict("Acme", "timeout", :only_numbers(List.filled_by(50_000, at => at)))
  for team in numbered("T", 1_000) {
    org.add_level(team, under: "Acme")
    org.restrict(team, "timeout", :at_most(49_000))
    org.add_level("{team} P0", under: team)
    org.prefer("{team} P0", "timeout", :number(40))
  }

  org
}

fn long_pool() -> Restriction { :only_members(numbered("app", 5_000)) }

fn long_ban() -> Restriction { :ban_members(numbered("bad", 50_000)) }

fn ban(member: Text) -> Change { :add(:ban_members([member])) }

fn Scenario.run(self) {
  match self {
    :long_ban => {
      org = half_banned()
      report(() => count_plugins(org, "Bob"), count => "{count} members")
    }
    :long_list => resolve_long_list([])
    :long_list_with_one_banned => resolve_long_list(["m5"])
    :own_caps => preview_own_caps(is_lifted: false)
    :own_caps_lifted => preview_own_caps(is_lifted: true)
    :rare_ban => preview_at_acme(under_separate_bans(), ban("torrent"))
    :rare_ban_by_takeover => preview_takeover(under_separate_bans(), "torrent")
    :old_requirement =>
      preview_at_acme(under_separate_requirements(), :add(:require_members(["app0", "app1"])))
    :teams_rare_ban => preview_at_acme(teams(1_000, long_pool()), ban("miner"))
    :teams_common_ban => preview_at_acme(teams(1_000, long_pool()), ban("app0"))
    :teams_takeover => preview_takeover(teams(1_000, long_pool()), "miner")
    :teams_under_long_ban => preview_at_acme(teams(200, long_ban()), ban("miner"))
    :many_teams => preview_at_acme(teams(4_000, long_pool()), ban("miner"))
    :teams_with_wishes => {
      var org = teams(1_000, long_pool())
      for team in numbered("T", 1_000) { org.prefer("{team} P0", "plugins", :list(["app2"])) }
      preview_at_acme(org, ban("miner"))
    }
    :teams_with_caps => {
      org = capped_teams()
      report(() => org.preview("Acme", "timeout", :add(:at_least(10))), impacts => summary(impacts))
    }
  }
}

fn main() -> u8 {
  if Env.args() is [name] and Scenario.from_name(name) is some(scenario) {
    scenario.run()
    return 0
  }

  Log.line("usage: rules {Scenario.all.map(scenario => scenario.name).join("|")}")
  2
}
