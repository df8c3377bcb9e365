// What the reorganizations do. test/costs.py checks what they cost.

test "a takeover's preview lists everyone, with the new owner's app first" {
  set_time_limit(120s)
  impacts = takeover(company())
  expect impacts.map(impact => impact.level)
    == ["Acme"] + numbered("D", departments) + numbered("P", people)

  first = impacts[1 + departments]
  expect first.level == "P0" and first.after.value() == :list(["vim", "vpn"] + numbered("app", 25))
}

test "those who transfer take their places among those who were there" {
  set_time_limit(120s)
  var org = company()
  turnover(edit org, is_previewed: false)
  staff = org.children_of("D0")
  expect staff.size == 5_450 and staff[..3] == ["P0", "P2", "P4"]
}
