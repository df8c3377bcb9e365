// An organization, a department and two people, with one setting of each kind.

import limits { Change, Clash, Hierarchy, Setting }

fn set_up() -> Hierarchy {
  var org = Hierarchy.new()
  org.declare("timeout", Setting.number(default: 30, policy: :down))
  org.declare(
    "sharing",
    Setting.choice(["private", "team", "company", "public"], default: "team", policy: :down),
  )
  org.declare("plugins", Setting.list(default: [], policy: :nearest))

  org.add_level("Acme", under: none)
  org.add_level("Finance", under: "Acme")
  org.add_level("Ann", under: "Finance")
  org.add_level("Bo", under: "Finance")

  org.restrict("Acme", "timeout", :at_most(50))
  org.restrict("Acme", "plugins", :require_members(["audit"]))
  org.restrict("Finance", "timeout", :at_least(15))
  org.restrict("Finance", "timeout", :step(15, origin: 0))
  org.restrict("Finance", "sharing", :only_choices(["private", "team"]))
  org.restrict("Finance", "plugins", :only_members(["audit", "spelling"]))

  org.prefer("Ann", "timeout", :number(90))
  org.prefer("Ann", "sharing", :choice("public"))
  org.prefer("Ann", "plugins", :list(["spelling", "games"]))
  org
}

fn show(org: Hierarchy, person: Str, setting: Str) {
  answer = ("{org.resolve(person, setting)}") catch Clash(clash) { "{clash}" }
  Console.print("  {person}'s {setting}: {answer}")
}

fn main() {
  var org = set_up()
  Console.print("Ann's preferences are moved to permitted values.")
  for setting in ["timeout", "sharing", "plugins"] { show(org, "Ann", setting) }

  Console.print("Who would notice if Acme lowered its cap to 40?")
  proposal = Change.replace(from: :at_most(50), to: :at_most(40))
  for impact in org.preview("Acme", "timeout", proposal) { Console.print("  {impact}") }

  Console.print("Acme forces a timeout that Finance doesn't permit.")
  org.restrict("Acme", "timeout", :force(:number(10)))
  for report in org.clashes() { Console.print("  {report}") }
  show(org, "Bo", "timeout")

  Console.print("Acme lifts both restrictions, and Ann's preference comes back.")
  org.lift("Acme", "timeout", :force(:number(10)))
  org.lift("Acme", "timeout", :at_most(50))
  show(org, "Ann", "timeout")
}
