# limits
This Stet package is for settings that several levels of authority restrict. An organization caps a
timeout, a department narrows it further, and a person picks a value of their own. The package finds
the value that the person really gets, and explains which level adjusted it. It keeps their preference
as it was given, so it comes back when the limits loosen. It also previews who a change or a
reorganization would affect, and reports restrictions that clash.

## A first program
Run these in the folder that holds this one, which they assume is named `limits`:

```sh
stet new app tool empty
cd app
stet add ../limits local/limits
```

Replace src/main.stet with this:

```stet
import local/limits { Hierarchy, Setting }

fn main() {
  // Set up the levels and a setting.
  var org = Hierarchy.new()
  org.add_level("Acme", under: none)
  org.add_level("Finance", under: "Acme")
  org.add_level("Ann", under: "Finance")
  org.declare("timeout", Setting.number(default: 30, policy: :nearest))

  // Restrict the setting, and resolve Ann's value.
  org.restrict("Acme", "timeout", :at_most(60))
  org.prefer("Ann", "timeout", :number(90))
  Console.print("{org.resolve("Ann", "timeout")}")

  // Preview a tighter cap, without making it.
  for impact in org.preview("Finance", "timeout", :add(:at_most(45))) { Console.print("{impact}") }

  // Lift Acme's cap, and Ann's preference comes back.
  org.lift("Acme", "timeout", :at_most(60))
  if org.resolve("Ann", "timeout").value is :number(minutes) { Console.print("{minutes} minutes") }
}
```

Then build it and run it:

```sh
stet build
tmp/main
```

It prints:

```text
60 (90 became 60 because Acme allows at most 60)
Ann: 60 -> 45 (90 became 60 because Acme allows at most 60; 60 became 45 because Finance allows at most 45)
90 minutes
```

demo/main.stet goes on to choices, lists and clashes. In this folder, build it with
`stet build demo/main.stet -o tmp/demo`, and run `tmp/demo`.

## Settings and restrictions
| Setting | Its values | Its restrictions, besides `:force(value)` |
|-|-|-|
| `Setting.number(default, policy)` | `:number(90)`, for any Int | `:at_least(5)`, `:at_most(60)`, `:step(15, origin: 0)`, `:only_numbers([30, 60])` |
| `Setting.choice(options, default, policy)` | `:choice("team")` | `:only_choices(["private", "team"])` |
| `Setting.list(default, policy)` | `:list(["vim"])` | `:require_members(["audit"])`, `:only_members(["audit", "vim"])`, `:ban_members(["torrent"])` |

A preference that's permitted is used as it is. Any other is moved by the setting's policy. A
choice's options are declared from lowest to highest, and distance is counted in positions.

| Policy | A number or a choice becomes | A list |
|-|-|-|
| `:nearest` | the closest permitted one, or the lower of two | loses its forbidden members, and gains the required ones |
| `:down` | the closest below, or if there's none, the lowest | can't have this policy |
| `:up` | the closest above, or if there's none, the highest | can't have this policy |
| `:reset` | the setting's default, moved as by `:nearest` if need be | becomes the default, changed as by `:nearest` if need be |

A step's size below 1 panics, and so does a policy that a list can't have. For input from outside,
use `StepSize.of(n)` and `ListPolicy.of(policy)`, which return none instead.

Bans add up. Banning a member that's required, or that's in a forced list, is a clash, whichever level
is higher. Members are compared exactly, so settle on one spelling for each: a ban of `torrent` leaves
`Torrent`. To make a slip visible, a message quotes a list's item if it's empty, begins or ends with a
space, or has a comma, a square bracket or a double quote in it, as in
`Acme bans the members ["torrent, miner"]`. Inside the quotes, a backslash goes before each double
quote and each backslash. A choice that's shown by itself isn't quoted.

## Calls on a Hierarchy
A person is a level like any other, so any level may restrict and prefer. One with no preference
takes the closest one above it, or else the default. There may be several top levels.

| Call | What it does |
|-|-|
| `add_level(level, under)`, `declare(name, setting)` | Adds a level, or a setting. |
| `restrict(level, setting, restriction)`, `lift(level, setting, restriction)` | Adds or removes one restriction. It binds that level and all those under it. |
| `apply(level, setting, change)` | Makes a change: `:add(r)`, `:lift(r)` or `:replace(from, to)`. |
| `preview(level, setting, change)` | Lists the levels whose value the change would alter, each with its `before` and `after`. |
| `prefer(level, setting, value)`, `preference(level, setting)`, `clear_preference(level, setting)` | Saves, reads or forgets a level's own preference. |
| `resolve(level, setting)` | Returns the effective `value`, what was `wanted`, and the `adjustments` between them, each with its `rule`, `from` and `to`. |
| `limits(level, setting)` | Returns the combined `Limits`. Its `permits(value)` tests a value, its `allowed()` gives what a slider or a menu should offer, and its `banned()` gives the banned members. |
| `rules(level, setting)` | Lists each `restriction` that binds a level, with the `level` that imposes it. |
| `clashes()` | Lists each setting and level at which the legal values run out. |
| `parent_of(level)`, `children_of(level)`, `top_levels()` | Reads who is under whom. |
| `reorganize(steps)` | Moves, removes and merges levels. |
| `preview_reorganization(steps)` | Lists each `setting` and `level` whose value the steps would alter, with its `before` and `after`. |

A restriction or a step is accepted even if it leaves someone with no legal value, so that no
department can block a cap from above. So preview it first. Until a side is lifted, `resolve` and
`limits` fail for those levels with a `Clash`, which has the `rules` and the `levels()` to blame. A
mistake, such as an unknown name or a value of the wrong kind, fails with a `Problem`.

Both previews compare values only. They leave out a level whose value stays the same, even if its
limits or its explanation change, and one that has no value both before and after. So an empty preview
doesn't mean that no limit is lost. Previews and lists of levels are in the order that the settings
and the levels were added, which a move never changes.

An impact's `before` and `after`, an adjustment's `rule`, a preview's clash and the `pool` in
`allowed()` are shared, as `Frozen` values. Add `.value` to compare one with a plain value, and use
`Frozen.of` to build one. So `impact.after.value` is the whole `Outcome`, and `impact.after.value()` is
its effective value.

A Hierarchy is only in memory. If you keep your own chart of who's under whom, pass one person's
`Rule`s, from the top down, to `Limits.combine(setting, rules)`, and call `resolve(wanted)` on that.

## Reorganizing
| Step | What it does |
|-|-|
| `:move(level, under)` | Moves a level, and all that's under it, under another, or with `none` to the top. They keep their own restrictions and preferences. |
| `:remove(level)` | Removes a level that has nothing under it, with its restrictions and preferences. Its name may be added again, as a new level. |
| `:merge(level, into)` | Moves what's directly under the first level to the second, and removes the first. Its restrictions and preferences aren't carried over. |

In `org.reorganize([:remove("Bob"), :merge("Finance", into: "Sales")])`, each step is taken on the
result of those before it. The preview compares now with the end of the last step, and leaves out
removed levels. If a step is refused, nothing changes, and both calls fail with a `Refusal`. That has
the `step`, counted from 1, and the `reason`: `:unknown_level(name)`, which comes first,
`:under_itself(name)` or `:has_children(name)`.

## Time and memory
- For many people under the same rules, call `limits` once, and pass each one's wish to its `resolve`.
- Require many members in one restriction, and not one at a time. Where a long list is required or
  forced, do the same with bans.
- Avoid giving thousands of levels their own long lists or restrictions, since a preview can't share
  their explanations.
- Avoid chains of thousands of restricted levels, and thousands of restrictions at one level.

For a million people, resolving a number, or previewing a cap or a move, takes under two seconds. Among
100,000, the 10,000 transfers and leavers in bench/ take 30 ms, and a takeover's preview takes 55 MB. A
list of 100,000 members resolves in 50 ms under a ban of 50,000, or under 8,000 bans that don't touch
it. In a preview, each further person with the same wish and rules adds about a microsecond and 200
bytes, and anyone unaffected adds a few hundred bytes. Teams share what's handed down to them, and
unrelated rules cost nothing. A merge takes time for each level directly under the one that goes, and a
reorganization's preview for each setting of each level that's moved or taken along.

These cost more:

| What costs | For example |
|-|-|
| Each `resolve` or `limits` on a Hierarchy combines the level's rules afresh. | 50,000 people take 27 s under a pool of 5,000, 40 s under 1,000 bans, and over 4 minutes under one ban of 50,000. Sharing one `Limits` under that pool takes 20 ms. |
| Each rule copies the required members, the forced list or the listed numbers so far. A preview holds those for one team at a time, and for the teams that people are moving into. | 8,000 separate requirements take 6 GB. 200 bans after 100,000 required members take 1.2 GB. |
| An explanation holds the whole list twice for each rule that changes it. | 200 bans that each drop one of 100,000 members take 2 GB. |
| A preview holds a whole explanation for each affected level with a wish or restrictions of its own. | Under 25 separate requirements, that's 67 KB each, or 3.4 GB for 50,000. 1,000 such teams with a list of 5,000 take 1.3 GB. |
| A preview goes through all the rules for each such level, even if it isn't affected. | 10,000 of them under 1,000 bans take 0.6 s. |
| A clash copies the rules that it blames. | 1,000 teams that each clash with a pool of 5,000 take 200 MB. |
| `clashes` combines the rules afresh for each level that has had restrictions. | 10,000 of them under a pool of 5,000 take 3 to 5 s. |
| The previews and `clashes` grow with the square of a chain of restricted levels, and adding restrictions with the square of their number at one level. | A depth of 3,000 to 5,000 takes a second, and so do 6,000 restrictions. |

## What's proved
These hold for every hierarchy, and for the whole range of Int. A value is *legal* for a level if it
satisfies every restriction at that level and above it.

**Values**
- An effective value is legal, and a lower level never widens a limit.
- Nobody gets a member that's banned at their level or above it. `banned()` has just those members,
  and a `pool` in `allowed()` has none of them.
- A level wants its own preference, or else the closest one above it, or else the default. It gets
  that if it's legal, and otherwise the legal value that suits the policy best. For a list, this
  covers which members it has, and not their order or repeats.
- The adjustments lead from what was wanted to the effective value. Each names the highest rule that
  forbids its `from`, and its `to` is the policy's choice under that rule and those above it.

**Clashes**
- `resolve` fails with a clash exactly when no value is legal. The rules that it blames all bind that
  level, and together leave no value. Each is needed for that, and none comes after the values have
  run out.
- `clashes` reports each setting and level that has no legal value, unless its parent has none either.
  It reports each once, with the clash that `resolve` gives, and nothing else.
- `Limits.combine` fails with a `Problem` exactly when any restriction is of the wrong kind or names an
  unknown option. Otherwise it fails with a clash exactly when no value is legal.

**Changes and reorganizations**
- Either preview lists just those whose value would be altered, once each, with what `resolve` gives
  them before and after. It fails just when the change or the reorganization would.
- `restrict`, `lift` and `apply` make only the change that they're given. `restrict` never makes a
  value legal, and `lift` never makes one illegal.
- A change that leaves the same restrictions in force alters nobody's value or explanation. Nor does
  adding a restriction that the level didn't have, and then lifting it. A preference that was in effect
  is in effect again after any restriction has been added and lifted.
- Levels, settings, restrictions and preferences are changed only by the calls that are meant to
  change them. Such a call succeeds exactly when its arguments are valid, and one that fails has
  changed nothing.
- `reorganize` leaves the levels and parents that its steps call for, or names the first step that's
  refused and why. No level is ever under itself, and `parent_of`, `children_of` and `top_levels` name
  just the levels in those places.
- The levels that remain keep their restrictions and preferences, and nothing is left of the others'.
  Each has the rules, value, explanation and clash that it would have in a hierarchy built afresh.

No index is out of range, and no arithmetic overflows, short of a count of calls passing 2^63. The
proofs trust the standard library, and are about calls that return, so they say nothing of time or
memory.

## What's only tested
These are tested by examples, and most are also compared with a slow model over generated histories.
- The proofs take as given what each restriction, policy and step means, so that is only tested.
- A preview's own bookkeeping, which decides what to work out first and when to let it go, is tested
  and not proved. It has panics of its own, so a slip there could panic or hold memory, though it
  couldn't give a wrong answer.
- The order of a preview, of `clashes`, of a clash's rules and levels and of `banned()` is only tested.
  So are the order and the repeats of a repaired list, and that `allowed()`, `children_of` and
  `top_levels` are in order, with no repeats.
- If a rule clashes with several sets of rules above it, which set is blamed is only tested.
- The choice of `Problem`, the wording of the messages, and that two different lists never read the
  same are only tested.
- The rules of time and memory in NOTES.md are tested in tests/cost and by test/costs.py, and so is
  that long lists combine and resolve in linear time, without a copy of a pool or a ban for each rule.

To check all of this, run `stet prove --thorough`, and then `stet test --thorough --scripts`.
