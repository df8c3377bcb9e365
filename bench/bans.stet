// Times the resolving of a list of 100,000 members, of which 50,000 are banned.

import limits { Hierarchy, Setting }

const members = 100_000

fn company() -> Hierarchy {
  var org = Hierarchy.new()
  org.add_level("Acme", under: none)
  org.add_level("Finance", under: "Acme")
  org.add_level("Bob", under: "Finance")
  org.declare("plugins", Setting.list(["mail", "chat"], :nearest))
  org.prefer("Bob", "plugins", :list(List.filled_by(members, at => "m{at}")))
  org.restrict("Acme", "plugins", :ban_members(List.filled_by(members / 2, at => "m{2 * at}")))
  org
}

fn main() {
  org = company()
  start = Clock.monotonic()
  :list(kept) = org.resolve("Bob", "plugins").value else panic("plugins is a list setting")
  Console.print("{kept.size} members in {(Clock.monotonic() - start).ms()} ms")
}
