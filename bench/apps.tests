// What the previews say. test/costs.py checks what they cost.

import limits { Outcome, Resolution }

const levels = 1 + departments + people

fn resolution(outcome: Outcome) -> read Resolution {
  :resolved(found) = outcome else panic("there's no clash in these scenarios")
  found
}

fn gives(outcome: Outcome, apps: [Text], adjustments: Int) -> Bool {
  found = resolution(outcome)
  found.value is :list(members) and members == apps and found.adjustments.size == adjustments
}

fn after(impacts: [Impact], level: Str) -> Outcome {
  impact = impacts.first_where(impact => impact.level == level) else panic("it isn't listed")
  impact.after
}

test "one more required app is explained to everyone, in order" {
  impacts = Scenario.one_more.preview()
  expect impacts.map(impact => impact.level)
    == ["Acme"] + numbered("D", departments) + numbered("P", people)

  (apps, more) = (numbered("app", 25), numbered("app", 25) + ["vpn"])
  expect impacts.all(impact => gives(impact.before, apps, 25) and gives(impact.after, more, 26))
}

test "lifting one required app leaves everyone the others" {
  impacts = Scenario.one_fewer.preview()
  apps = numbered("app", 25)
  expect impacts.size == levels and impacts.all(impact => gives(impact.after, apps[1..], 24))
}

test "a person's explanation names their own department" {
  impacts = Scenario.department_tools.preview()
  expect impacts.size == levels

  outcome = after(impacts, "P7")
  expect gives(outcome, numbered("app", 20) + ["vpn"] + numbered("D7 tool", 5), 26)
  expect resolution(outcome).adjustments[21..].all(adjustment => adjustment.rule.level == "D7")
}

test "people in one department keep the editors that they saved" {
  impacts = Scenario.two_editors.preview()
  expect impacts.size == levels
  expect gives(after(impacts, "P0"), ["vim"] + numbered("app", 25) + ["vpn"], 26)
  expect gives(after(impacts, "P200"), ["emacs"] + numbered("app", 25) + ["vpn"], 26)
}

test "someone keeps an app that nobody else saved" {
  set_time_limit(120s)
  impacts = Scenario.some_unique.preview()
  expect impacts.size == levels
  expect gives(after(impacts, "P10"), ["own10"] + numbered("app", 25) + ["vpn"], 26)
}
