test "a repair keeps the order of what stays, and adds what's missing at the end" {
  lists = Lists.everything().requiring(["audit", "vpn"])?.limited_to(["vpn", "audit", "vim", "git"])
  expect lists?.repair(["vim", "games", "vpn", "git"]) == ["vim", "vpn", "git", "audit"]
  expect lists?.repair([]) == ["audit", "vpn"]
}

test "a member that's required twice is added once" {
  expect Lists.everything().requiring(["a", "a"])?.requiring(["b", "a"])?.repair([]) == ["a", "b"]
}

test "a second pool can't bring back what the first ruled out" {
  lists = Lists.everything().limited_to(["a", "b"])?.limited_to(["b", "c"])
  expect lists?.repair(["a", "b", "c"]) == ["b"]
}

test "no list is left when a required member is outside the pool, whichever comes first" {
  expect Lists.everything().requiring(["a"])?.limited_to(["b"]) is none
  expect Lists.everything().limited_to(["b"])?.requiring(["a"]) is none
}

test "an empty pool still leaves the empty list" {
  expect Lists.everything().limited_to([])?.repair(["a"]) == []
}

test "a repeated member is kept every time, or dropped every time" {
  expect Lists.everything().limited_to(["a"])?.repair(["a", "b", "a", "b"]) == ["a", "a"]
}
