// Reorganizes 100,000 people in 200 departments. Name a scenario, as in `reorganize takeover`. It
// prints a count and the time that the work took, leaving out building the hierarchy.

import limits { Hierarchy, Setting, SettingImpact, Step }
import ./common { numbered, report }

const people = 100_000
const departments = 200
const weekly_changes = 10_000

type Scenario = takeover | turnover | previewed_turnover | restricted_turnover

fn company() -> Hierarchy {
  var org = Hierarchy.new()
  org.declare("apps", Setting.list([], :nearest))
  org.add_level("Acme", under: none)
  for app in numbered("app", 25) { org.restrict("Acme", "apps", :require_members([app])) }
  for department in numbered("D", departments) { org.add_level(department, under: "Acme") }
  for at, person in numbered("P", people) {
    org.add_level(person, under: "D{at % departments}")
    org.prefer(person, "apps", :list(["vim"]))
  }

  org.add_level("Globex", under: none)
  org.restrict("Globex", "apps", :require_members(["vpn"]))
  org
}

fn takeover(org: Hierarchy) -> List<SettingImpact> {
  org.preview_reorganization([:move("Acme", under: "Globex")])
}

// Transfers and leavers, each in a reorganization of its own.
fn turnover(edit org: Hierarchy, is_previewed: Bool) {
  for at, person in numbered("P", weekly_changes) {
    step = if at % 2 == 0 { Step.move(person, under: "D0") } else { Step.remove(person) }
    if is_previewed { _ = org.preview_reorganization([step]) }
    org.reorganize([step])
  }
}

fn Scenario.run(self) {
  var org = company()
  if self == :restricted_turnover {
    for person in numbered("P", people) { org.restrict(person, "apps", :require_members(["vim"])) }
  }

  report(() => @count_levels(edit org), count => "{count} levels")
}

fn Scenario.count_levels(self, edit org: Hierarchy) -> Int {
  if self == :takeover { return takeover(org).size }
  turnover(edit org, is_previewed: self == :previewed_turnover)
  org.children_of("D0").size
}

fn main() -> u8 {
  if Env.args() is [name] and Scenario.from_name(name) is some(scenario) {
    scenario.run()
    return 0
  }

  Log.line("usage: reorganize {Scenario.all.map(scenario => scenario.name).join("|")}")
  2
}
