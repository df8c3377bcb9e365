// What mustn't multiply in the time that a call takes. Each test has two things that are large, at
// sizes where their product goes over a test's time limit.

import limits { Change, Hierarchy, Limits, ListPolicy, Restriction, Rule, Setting, Step, Value }
import ./acme { acme }

fn numbered(stem: Str, count: Size) -> List<Text> { List.filled_by(count, at => "{stem}{at}") }

// The kinds of restriction that name members.
type Form = ban | requirement | pool

// Each is different, and permits the list [a, b].
fn Form.restriction(self, stem: Str, size: Size) -> Restriction {
  match self {
    :ban => :ban_members(numbered(stem, size))
    :requirement => :require_members(List.filled(size, "a"))
    :pool => :only_members(["a", "b"] + numbered(stem, size))
  }
}

fn by_acme(restrictions: [Restriction]) -> List<Rule> {
  restrictions.map(restriction => Rule { level: "acme", restriction })
}

test "a short rule that permits a long list doesn't cost a pass over it" {
  form = each(Form.all)
  long = List.filled_by(100_000, at => match form {
    :pool => if at % 2 == 0 { "a" } else { "b" }
    :ban | :requirement => if at == 0 { "a" } else { "m{at}" }
  })

  // The long list is what's wanted, what's left of that, or the default that replaces it.
  cases: List<(ListPolicy, List<Text>)> = [
    (:nearest, long),
    (:nearest, long + ["game"]),
    (:reset, ["game"]),
  ]
  (policy, wanted) = cases[each(0..cases.size)]
  rules = by_acme(
    [Restriction.ban_members(["game"])]
      + numbered("rule ", 4_000).map(stem => form.restriction(stem, 1))
  )
  resolution = Limits.combine(Setting.list(long, policy), rules).resolve(:list(wanted))
  expect resolution.value == :list(long)
  expect resolution.adjustments.size == wanted.count(member => member == "game")
}

test "once it's combined, a long rule doesn't cost a pass over it for each short list" {
  rules = by_acme([each(Form.all).restriction("m", 100_000)])
  combined = Limits.combine(Setting.list([], :nearest), rules)
  wanted = Value.list(["a", "b"])
  for _ in 0..20_000 { expect combined.resolve(wanted).value == wanted }
}

fn two_companies() -> Hierarchy {
  var org = acme(default_plugins: ["a", "b"])
  org.add_level("Globex", under: none)
  org
}

type Clutter = one_long_rule | many_levels | many_lifted

fn Clutter.add_under(self, edit org: Hierarchy, parent: Str) {
  count = if self == :one_long_rule { 1 } else { 50_000 }
  restriction = Restriction.ban_members(numbered("m", 500_000 / count))
  for level in numbered("other ", count) {
    org.add_level(level, under: parent)
    org.restrict(level, "plugins", restriction)
    if self == :many_lifted { org.lift(level, "plugins", restriction) }
  }
}

test "a preview costs nothing for the rules of levels that are neither above nor under it" {
  var org = two_companies()
  (own, other) = (Restriction.ban_members(["a"]), Restriction.ban_members(["b"]))
  org.restrict("Ann", "plugins", own)
  each(Clutter.all).add_under(edit org, each("Finance", "Sales", "Globex"))

  changes: List<Change> = [:add(other), :lift(own), :replace(own, other)]
  for _ in 0..3_000 {
    for change in changes { expect org.preview("Ann", "plugins", change).size == 1 }
    expect org.preview_reorganization([:move("Bob", under: "Ann")]).size == 1
  }
}

// What makes it slow to work out one person's value.
type Burden = bans | requirements | levels | long_wish | long_result

type Wish = default | inherited | saved

const crowd = 20_000

// Everyone is under sales and wants a list with torrent, and half of them each have a manager of
// their own.
fn Burden.org(self, wish: Wish) -> Hierarchy {
  wanted = ["torrent"] + numbered("app", if self == :long_wish { 100_000 } else { 1 })
  var org = Hierarchy.new(), lowest: Text = "acme"
  org.declare("plugins", Setting.list(if wish == :default { wanted } else { [] }, :nearest))
  for top in ["acme", "globex"] { org.add_level(top, under: none) }
  match self {
    :bans => for member in numbered("m", 4_000) {
      org.restrict("acme", "plugins", :ban_members([member]))
    }
    :requirements => for member in numbered("m", 100) {
      org.restrict("acme", "plugins", :require_members([member]))
    }
    :levels => for level in numbered("tier ", 1_000) {
      org.add_level(level, under: lowest)
      org.restrict(level, "plugins", :ban_members([level]))
      lowest = level
    }
    :long_wish => {}
    :long_result => org.restrict("acme", "plugins", :require_members(numbered("m", 100_000)))
  }

  org.add_level("sales", under: lowest)
  if wish != :default { org.prefer("sales", "plugins", :list(wanted)) }
  everyone = numbered("person ", crowd)
  for at, person in everyone {
    org.add_level(person, under: everyone.get(at - crowd / 2) else "sales")

    // A long list takes as long to save for each person as to compare.
    if wish == :saved and self != :long_wish { org.prefer(person, "plugins", :list(wanted)) }
  }

  org
}

test "each further person who's like another adds little to a preview's time, listed or not" {
  var org = each(Burden.all).org(each(Wish.all))
  for (banned, affected) in [("miner", 0), ("torrent", crowd)] {
    ban = Restriction.ban_members([banned])
    expect org.preview("acme", "plugins", :add(ban))
        .count(impact => impact.level.starts_with("person"))
      == affected

    org.restrict("globex", "plugins", ban)
    expect org.preview_reorganization([:move("acme", under: "globex")])
        .count(impact => impact.level.starts_with("person"))
      == affected
  }
}

test "a long rule isn't combined again for each pair of departments that people move between" {
  var org = two_companies(), steps = List<Step>()
  departments = numbered("department ", 100)
  for from in departments {
    org.add_level(from, under: "Acme")
    org.restrict(from, "plugins", Form.pool.restriction("m", 10_000))
    for to in departments {
      org.add_level("{from} to {to}", under: from)
      steps.push(:move("{from} to {to}", under: to))
    }
  }

  expect org.preview_reorganization(steps) == []
}

test "a transfer that leaves someone's rules and wish alone costs its preview nothing for them" {
  var org = two_companies()
  org.restrict("Acme", "plugins", Form.ban.restriction("m", 100_000))
  for _ in 0..20_000 {
    expect org.preview_reorganization([:move("Ann", under: "Sales")]) == []
  }
}
