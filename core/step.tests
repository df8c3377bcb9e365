test "a refusal says which step, and why" {
  messages: List<(Reason, Text)> = [
    (:unknown_level("x"), `step 2: there's no level named "x"`),
    (:under_itself("x"), `step 2: "x" would be under itself`),
    (:has_children("x"), `step 2: "x" has levels under it`),
  ]

  for (reason, message) in messages { expect "{Refusal { step: 2, reason }}" == message }
}
