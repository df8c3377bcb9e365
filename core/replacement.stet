// Applies a setting's policy to a preference that has been ruled out.

import ./allowed { Allowed }
import ./policy { Policy }
import ./range { Range }
import ./restriction { Value }
import ./setting { Options, Setting }

pub fn replacement(setting: Setting, allowed: Allowed, wanted: Value) -> Value {
  proved require setting.kind.has(wanted)
  proved require every value: Value {
    if allowed.has(value) { setting.kind.has(value) }
  }

  claim allowed.has(result)
  claim every other: Value {
    if allowed.has(other) { setting.prefers(wanted, result, other) }
  }

  policy = setting.policy
  target = if policy == :reset { setting.default } else { wanted }
  prove setting.kind.has(allowed.example())
  match (setting.kind, allowed, target) {
    (_, :forced(value), _) => value
    (_, :range(range), :number(n)) => :number(best_in_range(policy, n, range))
    (_, :numbers(numbers), :number(n)) => :number(policy.best(n, numbers))
    (:choice(options), :choices(choices), :choice(choice)) => {
      prove every one in choices { allowed.has(:choice(one)) and setting.kind.has(:choice(one)) }
      :choice(best_choice(policy, choice, choices, options))
    }
    (_, :lists(lists), :list(members)) => :list(lists.repair(members))
    else => never
  }
}

fn best_in_range(policy: Policy, target: Int, range: Range) -> Int {
  claim range.has(result)
  claim every other: Int {
    if range.has(other) { policy.prefers(target, result, other) }
  }

  below = range.floor(target) else return range.first
  above = range.ceiling(target) else return below
  policy.best(target, [below, above])
}

fn best_choice(policy: Policy, target: Text, choices: [Text], options: Options) -> Text {
  proved require options.has(target) and not choices.is_empty()
  proved require every choice in choices { options.has(choice) }
  claim choices.has(result)
  claim every other in choices {
    policy.prefers(rank(options, target), rank(options, result), rank(options, other))
  }

  options.key_at(policy.best(rank(options, target), choices.map(choice => rank(options, choice))))
}

fn rank(options: Options, option: Text) -> Int {
  proved require options.has(option)

  options.position(option) else never
}
