test "a choice needs distinct options, and a default that's one of them" {
  expect Setting.choice(["a", "b", "a"], "a", :down) fails :duplicate_option("a")
  expect Setting.choice(["a", "b"], "c", :down) fails :unknown_option("c")
  expect Setting.choice([], "a", :down) fails :unknown_option("a")
}

test "a value or a restriction can't name an option that wasn't declared" {
  kind = Setting.choice(["a", "b"], "a", :down).kind
  expect kind.check_value(:choice("c")) fails :unknown_option("c")
  expect kind.check_restriction(:only_choices(["a", "c"])) fails :unknown_option("c")
  expect kind.check_restriction(:force(:choice("c"))) fails :unknown_option("c")
}

test "each restriction applies to one kind of setting" {
  restrictions: List<(Restriction, Text)> = [
    (:at_least(1), "number"),
    (:at_most(1), "number"),
    (:step(1, 0), "number"),
    (:only_numbers([]), "number"),
    (:force(:number(1)), "number"),
    (:only_choices([]), "choice"),
    (:force(:choice("a")), "choice"),
    (:only_members([]), "list"),
    (:require_members([]), "list"),
    (:ban_members([]), "list"),
    (:force(:list([])), "list"),
  ]

  kind =
    each(Setting.number(0, :up), Setting.choice(["a"], "a", :up), Setting.list([], :reset)).kind
  for (restriction, kind_name) in restrictions {
    if kind.name == kind_name {
      kind.check_restriction(restriction)
    } else {
      expect kind.check_restriction(restriction) fails :wrong_kind(_)
    }
  }
}
