// What mustn't multiply in the time that a call takes. Each test has two things that are large, at
// sizes where their product goes over a test's time limit.

import limits { Limits, ListPolicy, Restriction, Rule, Setting, Value }

fn numbered(stem: Str, count: Size) -> List<Text> { List.filled_by(count, at => "{stem}{at}") }

// The kinds of restriction that name members.
type Form = ban | requirement | pool

// Each is different, and permits the list [a, b].
fn Form.restriction(self, stem: Str, size: Size) -> Restriction {
  match self {
    :ban => :ban_members(numbered(stem, size))
    :requirement => :require_members(List.filled(size, "a"))
    :pool => :only_members(["a", "b"] + numbered(stem, size))
  }
}

fn by_acme(restrictions: [Restriction]) -> List<Rule> {
  restrictions.map(restriction => Rule { level: "acme", restriction })
}

test "a short rule that permits a long list doesn't cost a pass over it" {
  form = each(Form.all)
  long = List.filled_by(100_000, at => match form {
    :pool => if at % 2 == 0 { "a" } else { "b" }
    :ban | :requirement => if at == 0 { "a" } else { "m{at}" }
  })

  // The long list is what's wanted, what's left of that, or the default that replaces it.
  cases: List<(ListPolicy, List<Text>)> = [
    (:nearest, long),
    (:nearest, long + ["game"]),
    (:reset, ["game"]),
  ]
  (policy, wanted) = cases[each(0..cases.size)]
  rules = by_acme(
    [Restriction.ban_members(["game"])]
      + numbered("rule ", 4_000).map(stem => form.restriction(stem, 1))
  )
  resolution = Limits.combine(Setting.list(long, policy), rules).resolve(:list(wanted))
  expect resolution.value == :list(long)
  expect resolution.adjustments.size == wanted.count(member => member == "game")
}

test "once it's combined, a long rule doesn't cost a pass over it for each short list" {
  rules = by_acme([each(Form.all).restriction("m", 100_000)])
  combined = Limits.combine(Setting.list([], :nearest), rules)
  wanted = Value.list(["a", "b"])
  for _ in 0..20_000 { expect combined.resolve(wanted).value == wanted }
}
