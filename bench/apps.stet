// Previews a change to the required apps of 50,000 people in 200 departments. Name a scenario, as
// in `apps one_more`, and measure the program's peak memory. The time that it prints includes
// building the hierarchy.

import limits { Change, Hierarchy, Impact, Setting }
import ./common { numbered, report }

const people = 50_000
const departments = 200

type Scenario =
  | one_more
  | one_fewer
  | department_tools
  | two_editors
  | some_unique
  | all_unique
  | own_rules

fn Scenario.saved_app(self, person: Int) -> Text? {
  match self {
    :one_more | :one_fewer | :department_tools | :own_rules => none
    :two_editors => if person % 3 == 0 { "vim" } else { "emacs" }
    :some_unique => if person % 10 == 0 { "own{person}" } else { none }
    :all_unique => "own{person}"
  }
}

fn require_each(edit org: Hierarchy, level: Str, apps: [Text]) {
  for app in apps { org.restrict(level, "apps", :require_members([app])) }
}

fn Scenario.org(self) -> Hierarchy {
  var org = Hierarchy.new()
  org.declare("apps", Setting.list([], :nearest))
  org.add_level("Acme", under: none)
  require_each(edit org, "Acme", numbered("app", if self == :department_tools { 20 } else { 25 }))
  for department in numbered("D", departments) {
    org.add_level(department, under: "Acme")
    if self == :department_tools {
      require_each(edit org, department, numbered("{department} tool", 5))
    }
  }

  for at, person in numbered("P", people) {
    org.add_level(person, under: "D{at % departments}")
    if @saved_app(at) is some(app) { org.prefer(person, "apps", :list([app])) }
    if self == :own_rules { require_each(edit org, person, ["own{at}"]) }
  }

  org
}

fn Scenario.preview(self) -> List<Impact> {
  change = if self == :one_fewer {
    Change.lift(:require_members(["app0"]))
  } else {
    Change.add(:require_members(["vpn"]))
  }

  @org().preview("Acme", "apps", change)
}

fn main() -> u8 {
  if Env.args() is [name] and Scenario.from_name(name) is some(scenario) {
    report(() => scenario.preview(), impacts => "{impacts.size} affected")
    return 0
  }

  Log.line("usage: apps {Scenario.all.map(scenario => scenario.name).join("|")}")
  2
}
