fn permitted(restriction: Restriction) -> List<Int> {
  List.filled_by(13, at => at - 6).filter(n => restriction.permits(:number(n)))
}

test "a range includes its ends" {
  expect permitted(:at_least(4)) == [4, 5, 6]
  expect permitted(:at_most(-5)) == [-6, -5]
}

test "steps run both ways from their origin" {
  expect permitted(:step(5, 1)) == [-4, 1, 6]
  expect Restriction.step(3, Int.min_value()).permits(:number(Int.max_value()))
}

test "only what is listed or forced is permitted" {
  expect permitted(:only_numbers([3, -1, 3])) == [-1, 3]
  expect permitted(:only_numbers([])) == []
  expect permitted(:force(:number(2))) == [2]
  expect Restriction.only_choices(["team"]).permits(:choice("team"))
  expect not Restriction.only_choices(["team"]).permits(:choice("public"))
}

test "a list needs every required member, and none from outside the pool" {
  expect Restriction.require_members(["a", "b"]).permits(:list(["b", "c", "a"]))
  expect not Restriction.require_members(["a", "b"]).permits(:list(["a"]))
  expect Restriction.only_members(["a", "b"]).permits(:list(["b"]))
  expect not Restriction.only_members(["a", "b"]).permits(:list(["a", "c"]))
}

test "a list can't have a banned member, and a ban of no members rules nothing out" {
  expect Restriction.ban_members(["a", "b"]).permits(:list(["c"]))
  expect not Restriction.ban_members(["a", "b"]).permits(:list(["c", "b"]))
  expect Restriction.ban_members([]).permits(:list(["a"]))
}

test "a value of another kind is never permitted" {
  expect not Restriction.at_most(5).permits(:choice("1"))
  expect not Restriction.require_members([]).permits(:number(1))
  expect not Restriction.ban_members([]).permits(:choice("a"))
}

test "a rule reads as a sentence" {
  sentences: List<(Restriction, Text)> = [
    (:at_least(5), "acme requires at least 5"),
    (:at_most(60), "acme allows at most 60"),
    (:step(5, 0), "acme requires steps of 5"),
    (:step(5, 1), "acme requires steps of 5 from 1"),
    (:only_numbers([1, 2]), "acme allows only [1, 2]"),
    (:only_choices(["a", "b"]), "acme allows only [a, b]"),
    (:only_members([]), "acme allows only the members []"),
    (:require_members(["a"]), "acme requires the members [a]"),
    (:ban_members(["torrent", "miner"]), "acme bans the members [torrent, miner]"),
    (:force(:list(["a", "b"])), "acme forces [a, b]"),
  ]

  for (restriction, sentence) in sentences {
    expect "{Rule { level: "acme", restriction }}" == sentence
  }
}

test "an item of a list is quoted only where it could be misread" {
  members = Value.list(["", "a]", `say "hi"`, `a\b`, `a\b,c`, "Visual Studio"])
  expect "{members}" == `["", "a]", "say \"hi\"", a\b, "a\\b,c", Visual Studio]`
  expect "{Value.list([])}" == "[]"

  rule = Rule { level: "Acme", restriction: :only_choices(["low", "high, audited"]) }
  expect "{rule}" == `Acme allows only [low, "high, audited"]`
}

test "a choice that's shown by itself is never quoted" {
  expect "{Value.choice("high, audited")}" == "high, audited"
  expect "{Restriction.force(:choice("high, audited"))}" == "forces high, audited"
}
