import limits { Hierarchy, Setting }

// Ann and Bo are in sales, and Cy is in legal. Nothing is restricted yet.
pub fn acme() -> Hierarchy {
  var org = Hierarchy.new()
  org.declare("timeout", Setting.number(30, :nearest))
  org.add_level("acme", under: none)
  for department in ["sales", "legal"] { org.add_level(department, under: "acme") }
  for person in ["ann", "bo"] { org.add_level(person, under: "sales") }
  org.add_level("cy", under: "legal")
  org
}
