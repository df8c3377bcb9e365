import limits { Clash, Limits, Policy, Restriction, Rule, Setting, StepSize, Value }
import ./model { RestrictionSeed, ValueSeed, World, banned_members }

test "a chain of rules agrees with the model" (
  world: World,
  seeds: List<RestrictionSeed>,
  seed: ValueSeed,
) {
  wanted = world.value(seed)
  var rules = List<Rule>()
  for at, restriction in seeds {
    rules.push(Rule { level: "level {at}", restriction: world.restriction(restriction) })
    combined = Limits.combine(world.setting(), rules) catch Clash(clash) {
      world.expect_fair_blame(clash.rules, rules)
      _ = rules.pop()  // Carrying on without it lets the chain grow long.
      continue
    }

    expect combined.resolve(wanted) == world.resolve(rules, wanted)

    // A menu offers each legal value once, from lowest to highest.
    if combined.allowed() is :numbers(numbers) {
      expect numbers.map(n => Value.number(n)) == world.legal_values(rules)
    }

    if combined.allowed() is :choices(choices) {
      expect choices.map(choice => Value.choice(choice)) == world.legal_values(rules)
    }

    if combined.allowed() is :lists(lists) and lists.pool is some(pool) {
      expect pool.value == world.legal_members(rules)
    }

    expect combined.banned().keys() == banned_members(rules)
  }
}

test "steps of any size that share a number never clash" (
  common: Int,
  sizes: List<StepSize>,
  wanted: Int,
  policy: Policy,
) {
  rules =
    sizes.map(size => Rule { level: "acme", restriction: :step(size, common.floor_mod(size)) })
  combined = Limits.combine(Setting.number(0, policy), rules)
  value = combined.resolve(:number(wanted)).value
  expect combined.permits(:number(common)) and rules.all(rule => rule.restriction.permits(value))
}

test "a form can read a slider's ends and its step" {
  restrictions: List<Restriction> = [:at_least(1), :at_most(100), :step(4, 0), :step(6, 0)]
  rules = restrictions.map(restriction => Rule { level: "acme", restriction })
  combined = Limits.combine(Setting.number(0, :up), rules)
  expect combined.allowed() is :range(range)
    and (range.first, range.last(), range.stride) == (12, 96, 12)
}
