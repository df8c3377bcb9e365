test "each problem says what was wrong" {
  messages: List<(Problem, Text)> = [
    (:unknown_level("x"), `there's no level named "x"`),
    (:duplicate_level("x"), `there's already a level named "x"`),
    (:unknown_setting("x"), `there's no setting named "x"`),
    (:duplicate_setting("x"), `there's already a setting named "x"`),
    (:wrong_kind("list"), "that doesn't apply to a list setting"),
    (:unknown_option("x"), `the setting has no option named "x"`),
    (:duplicate_option("x"), `the option "x" is listed twice`),
    (
      :unknown_rule(Rule { level: "x", restriction: :at_most(1) }),
      "there's no rule that x allows at most 1",
    ),
  ]

  for (problem, message) in messages { expect "{problem}" == message }
}
