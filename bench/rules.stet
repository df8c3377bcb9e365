// Resolves and previews under many rules, or long ones. Name a scenario, as in `rules long_list`.
// It prints the answer, and then the milliseconds that it took, leaving out building the hierarchy.

import limits { Hierarchy, Setting }

type Scenario = long_list | long_list_with_one_banned

fn numbered(stem: Str, count: Size) -> List<Text> { List.filled_by(count, at => "{stem}{at}") }

fn acme(setting: Str, declaration: Setting) -> Hierarchy {
  var org = Hierarchy.new()
  org.declare(setting, declaration)
  org.add_level("Acme", under: none)
  org
}

fn ban_each(edit org: Hierarchy, members: [Text]) {
  for member in members { org.restrict("Acme", "plugins", :ban_members([member])) }
}

// Only the work is timed, and not putting its answer into words.
fn report<T: Owned, E>(work: fn() -> T fails E, describe: fn(T) -> Text) fails E {
  start = Clock.monotonic()
  answer = work()
  taken = Clock.monotonic() - start
  Console.print("{describe(answer)}\n{taken.ms()}")
}

fn resolve_long_list(banned: [Text]) {
  saved = numbered("m", 100_000)
  var org = acme("plugins", Setting.list([], :nearest))
  org.add_level("Bob", under: "Acme")
  org.prefer("Bob", "plugins", :list(saved))
  ban_each(edit org, numbered("bad", 8_000) + banned)
  report(
    () => org.resolve("Bob", "plugins"),
    resolution => {
      is_right = resolution.value == :list(saved.filter(member => not banned.has(member)))
      blamed = resolution.adjustments.map(adjustment => "{adjustment.rule}")
      "{if is_right { "the right list" } else { "a wrong list" }}, blaming {blamed}"
    },
  )
}

fn Scenario.run(self) {
  match self {
    :long_list => resolve_long_list([])
    :long_list_with_one_banned => resolve_long_list(["m5"])
  }
}

fn main() -> u8 {
  if Env.args() is [name] and Scenario.from_name(name) is some(scenario) {
    scenario.run()
    return 0
  }

  Log.line("usage: rules {Scenario.all.map(scenario => scenario.name).join("|")}")
  2
}
