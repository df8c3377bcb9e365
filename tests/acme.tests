// The small company that the tests share.

import limits { Hierarchy, Setting }

// Ann and Bob are in Finance, and Cy is in Sales. Nothing is restricted or saved yet.
pub fn acme(default_plugins: List<Text> = []) -> Hierarchy {
  var org = Hierarchy.new()
  org.declare("timeout", Setting.number(30, :nearest))
  org.declare("plugins", Setting.list(default_plugins, :nearest))
  org.add_level("Acme", under: none)
  for department in ["Finance", "Sales"] { org.add_level(department, under: "Acme") }
  for person in ["Ann", "Bob"] { org.add_level(person, under: "Finance") }
  org.add_level("Cy", under: "Sales")
  org
}
