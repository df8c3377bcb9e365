test "a chain runs from the top down, and leaves out other branches" {
  var tree = Tree.new()
  tree.add("acme", none)
  tree.add("sales", "acme")
  tree.add("legal", "acme")
  tree.add("ann", "sales")
  tree.add("globex", none)
  expect tree.chain("ann") == ["acme", "sales", "ann"]
  expect tree.chain("globex") == ["globex"]
}

test "a level needs a new name, and a parent that's already there" {
  var tree = Tree.new()
  tree.add("acme", none)
  expect tree.add("acme", none) fails :duplicate_level("acme")
  expect tree.add("sales", "sales") fails :unknown_level("sales")
}

test "branches that overlap list each level once, in the order that they were added" {
  var tree = Tree.new()
  tree.add("acme", none)
  tree.add("sales", "acme")
  tree.add("ann", "sales")
  tree.add("globex", none)
  tree.add("legal", "acme")
  expect tree.branches(Set<Text>.of(["sales", "acme"])).map(link => "{link.level}")
    == ["acme", "sales", "ann", "legal"]
}
