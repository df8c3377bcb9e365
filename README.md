# limits
A Stet package that combines restrictions from several levels of authority and finds each setting's
effective value. It explains each adjustment, previews who a change would affect, and reports
restrictions that clash. Preferences are kept as they were given, so they come back when the limits
loosen. Levels can be moved, removed and merged, with a preview of that too.

Add it with `stet add PATH/TO/THIS/FOLDER local/limits`, and then:

```stet
import local/limits { Hierarchy, Setting }

fn main() {
  var org = Hierarchy.new()
  org.declare("timeout", Setting.number(default: 30, policy: :nearest))
  org.add_level("Acme", under: none)
  org.add_level("Finance", under: "Acme")
  org.add_level("Ann", under: "Finance")

  org.restrict("Acme", "timeout", :at_most(60))
  org.prefer("Ann", "timeout", :number(90))
  Console.print("{org.resolve("Ann", "timeout")}")
  // 60 (90 became 60 because Acme allows at most 60)

  for impact in org.preview("Finance", "timeout", :add(:at_most(45))) {
    Console.print("{impact.level} would be affected")  // Ann would be affected
  }

  org.lift("Acme", "timeout", :at_most(60))
  if org.resolve("Ann", "timeout").value is :number(minutes) {
    Console.print("{minutes} minutes")  // 90 minutes
  }
}
```

demo/main.stet goes on to choices, lists and clashes. Build it with
`stet build demo/main.stet -o tmp/demo`, and run `tmp/demo`.

## Settings and restrictions
| Setting | Its values | Its restrictions, besides `:force(value)` |
|-|-|-|
| `Setting.number(default, policy)` | `:number(90)`, for any Int | `:at_least(5)`, `:at_most(60)`, `:step(15, origin: 0)`, `:only_numbers([30, 60])` |
| `Setting.choice(options, default, policy)` | `:choice("team")` | `:only_choices(["private", "team"])` |
| `Setting.list(default, policy)` | `:list(["vim"])` | `:require_members(["audit"])`, `:only_members(["audit", "vim"])`, `:ban_members(["torrent"])` |

A ban keeps out just the members that it names, and bans add up. Banning a member that's required, or
that's in a forced list, is a clash, so preview it first.

Members are stored and compared exactly as they're given, so settle on one spelling for each before
you pass it in. A ban of `torrent` leaves `Torrent`, and a ban of the one member `torrent, miner`
leaves both. To make such a slip visible, a message puts a list's item in double quotes if it's empty,
begins or ends with a space, or has a comma, a square bracket or a double quote in it, as in
`Acme bans the members ["torrent, miner"]`. Inside the quotes, a backslash goes before each double
quote and each backslash. A choice that's shown by itself isn't quoted.

A preference that's permitted is used as it is. Any other is moved by the setting's policy. A
choice's options are declared from lowest to highest, and distance is counted in positions.

| Policy | A number or a choice becomes | A list |
|-|-|-|
| `:nearest` | the closest permitted one, or the lower of two | loses its forbidden members, and gains the required ones |
| `:down` | the closest below, or if there's none, the lowest | can't have this policy |
| `:up` | the closest above, or if there's none, the highest | can't have this policy |
| `:reset` | the default, moved as by `:nearest` if need be | becomes the default, changed as by `:nearest` if need be |

## Calls on a Hierarchy
A person is a level like any other, so any level may restrict and prefer. One with no preference
takes the closest one above it, or else the default.

| Call | What it does |
|-|-|
| `add_level(level, under)`, `declare(name, setting)` | Adds a level, or a setting. |
| `restrict(level, setting, restriction)`, `lift(level, setting, restriction)` | Adds or removes one restriction. It binds that level and all those under it. |
| `apply(level, setting, change)` | Makes a change: `:add(r)`, `:lift(r)` or `:replace(from, to)`. |
| `preview(level, setting, change)` | Lists the levels whose value the change would alter, each with its `before` and `after`. |
| `prefer(level, setting, value)`, `preference(level, setting)`, `clear_preference(level, setting)` | Saves, reads or forgets a level's own preference. |
| `resolve(level, setting)` | Returns the effective `value`, what was `wanted`, and the `adjustments` between them, each with its `rule`, `from` and `to`. |
| `limits(level, setting)` | Returns the combined `Limits`. Its `permits(value)` tests a value, its `allowed()` gives what a slider or a menu should offer, and its `banned()` gives the set of banned members. |
| `rules(level, setting)` | Lists each `restriction` that binds a level, with the `level` that imposes it. |
| `clashes()` | Lists each setting and level at which the legal values run out. |
| `parent_of(level)`, `children_of(level)`, `top_levels()` | Reads the chart. The lists are in the order that the levels were added, which a move never changes. |
| `reorganize(steps)` | Moves, removes and merges levels. |
| `preview_reorganization(steps)` | Lists each `setting` and `level` whose value the steps would alter, with its `before` and `after`. |

A restriction is stored even if it leaves someone with no legal value, so preview it first. For those
levels, `resolve` and `limits` fail with a `Clash`, which has the `rules` and the `levels()` to blame.
A mistake, such as an unknown name or a value of the wrong kind, fails with a `Problem` and changes
nothing.

A Hierarchy is only in memory. If you keep your own chart of who's under whom, you can do without it.
Pass one person's rules from the top down:

```stet
import local/limits { Limits, Rule, Setting }

fn main() {
  rules = [
    Rule { level: "Acme", restriction: :step(4, origin: 0) },
    Rule { level: "Finance", restriction: :step(6, origin: 0) },
  ]

  combined = Limits.combine(Setting.number(default: 24, policy: :down), rules)
  Console.print("{combined.resolve(:number(58)).value}")  // 48
}
```

## Reorganizing
| Step | What it does |
|-|-|
| `:move(level, under)` | Moves a level, and all that's under it, under another, or with `none` to the top. They keep their own restrictions and preferences. |
| `:remove(level)` | Removes a level that has nothing under it, with its restrictions and preferences. Its name may be added again, as a new level. |
| `:merge(level, into)` | Moves what's directly under the first level to the second, and removes the first. Its restrictions and preferences aren't carried over. |

```stet
import local/limits { Hierarchy, Setting, Step }

fn main() {
  var org = Hierarchy.new()
  org.declare("timeout", Setting.number(default: 30, policy: :nearest))
  org.add_level("Acme", under: none)
  for department in ["Finance", "Sales"] { org.add_level(department, under: "Acme") }
  for person in ["Ann", "Bob"] { org.add_level(person, under: "Finance") }
  org.restrict("Acme", "timeout", :at_most(60))
  org.restrict("Finance", "timeout", :at_most(45))
  org.prefer("Ann", "timeout", :number(90))

  steps: List<Step> = [:remove("Bob"), :merge("Finance", into: "Sales")]
  for impact in org.preview_reorganization(steps) { Console.print("{impact}") }
  // timeout at Ann: 45 -> 60 (90 became 60 because Acme allows at most 60)

  org.reorganize(steps)
  Console.print("{org.children_of("Sales")}")  // ["Ann"]

  org.reorganize([:move("Ann", under: none), :move("Acme", under: "Sales")]) catch refusal {
    Console.print("{refusal}")  // step 2: "Acme" would be under itself
  }
}
```

Each step is taken on the result of those before it. If one is refused, nothing changes, and both
calls fail with a `Refusal`. That has the `step`, counted from 1, and the `reason`:
`:unknown_level(name)`, which comes first, `:under_itself(name)` or `:has_children(name)`. A step that
leaves someone with no legal value is still taken, so preview it first.

The preview compares now with the end of the last step, and leaves out removed levels. It goes through
the settings in the order that they were declared, and each one's levels in the order that they were
added.

## Time and memory
In bench/main.stet, resolving a number for a million people takes under two seconds, and so does
previewing a cap on all of them, or a move of all of them.

A transfer or a leaver doesn't cost a pass over everybody, and nor does its preview. In
bench/reorganize.stet, 10,000 of them among 100,000 people take about 30 ms together, and previewing
a takeover of everyone peaks at 55 MB. A merge takes time for each level directly under the one that
goes, and a preview for each setting of each level that's moved or taken along.

In bench/rules.stet, resolving a list of 100,000 members under a ban of 50,000 takes about 50 ms.
Members can be banned one at a time: in bench/rules.stet, a saved list of that length takes about
30 ms under 8,000 separate bans that don't touch it.

Each `resolve` or `limits` on a Hierarchy combines the level's rules afresh, so it pays for all of a
long ban or pool, however short the person's list is:

| Under | Each resolve takes | 50,000 people, one by one, take |
|-|-:|-:|
| A pool of 5,000 members | 0.5 ms | 27 seconds |
| 1,000 separate bans | 0.8 ms | 40 seconds |
| One ban of 50,000 members | 5 ms | over 4 minutes |

For many people under the same rules, call `limits` once, and pass what each of them wants to its
`resolve`. Under that pool, 50,000 of those take 20 ms.

Either preview works out each wanted value once for each set of rules. Each further person who wants
the same value under the same rules takes about a microsecond, whether or not they're listed, and
however many rules there are. A team with restrictions of its own shares all that's handed down to it,
and the rules of levels that are neither above nor under a change cost its preview nothing. In
bench/rules.stet:

| Scenario | What's previewed | Time | The program's peak memory |
|-|-|-:|-:|
| `rare_ban` | One more ban, for 50,000 people under 1,000 separate ones. | 15 ms | 14 MB |
| `many_teams` | A ban, for 4,000 teams with a ban each, under a pool of 5,000. | 30 ms | 11 MB |
| `own_caps` | A cap for each of 100,000 people in turn, which is then added. | 300 ms | 42 MB |

People who want the same value under the same rules also share one explanation, whether they inherit
that value or each saved it. Each further one costs 100 to 200 bytes. But an affected level that wants
a value that nobody else under those rules does, or that has restrictions of its own, costs a whole
explanation, in which every adjustment holds two values. One that isn't affected costs a few hundred
bytes. bench/apps.stet has 50,000 people in 200 departments, with 25 apps required one by one, and
previews requiring one more:

| Scenario | Who differs | The program's peak memory |
|-|-|-:|
| `one_more` | Nobody. | 17 MB |
| `two_editors` | Each person saved one of two lists. | 25 MB |
| `department_tools` | Five of the 25 apps are each department's own. | 30 MB |
| `some_unique` | One person in ten saved a list that nobody else did, which costs 67 KB each. | 350 MB |
| `all_unique` | Everyone did. | 3.4 GB |
| `own_rules` | Everyone has a restriction of their own. | 3.4 GB |

An impact's `before` and `after`, an adjustment's `rule`, a preview's clash and the `pool` in
`allowed()` are shared, as `Frozen` values. Read them as usual, add `.value` to compare one with a
plain value, and use `Frozen.of` to build one. So `impact.after.value` is the whole `Outcome`, and
`impact.after.value()` is its effective value.

Some costs grow faster than the input:
- Each rule keeps its own copy of the required members, the forced list or the listed numbers that
  hold so far. So require many members in one restriction: resolving under 8,000 separate ones takes
  6 GB. And where a long list is required or forced, ban many members in one restriction too: 200
  separate bans after a required list of 100,000 take 1.2 GB. A preview holds those copies for one
  team at a time, except for the teams that people are moving into.
- An explanation holds the whole list twice for each rule that changes it. Resolving 100,000 members
  under 200 separate bans that each drop one takes 2 GB. A preview that changes a list of 5,000
  members for 1,000 teams with restrictions of their own takes 1.3 GB.
- A clash holds its own copy of the rules that it blames. A preview in which 1,000 teams' own rules
  each clash with a pool of 5,000 takes 200 MB.
- A preview goes through all the rules that bind a level if it has restrictions of its own, or a wish
  that's new under them. For 10,000 such levels under 1,000 separate bans, that takes 0.6 seconds.
- `clashes` combines the rules afresh for each level that has had restrictions of its own. For 10,000
  of them under a pool of 5,000 members, it takes 8 seconds.
- If each level of a deep hierarchy has restrictions, time grows with the square of its depth in the
  previews and `clashes`, and reaches a second at a depth of 3,000 to 5,000. It also grows with the
  square of the number of restrictions that one level adds, and reaches a second at about 6,000.

## What's proved
These hold for every hierarchy, and for the whole range of Int. A rule *binds* the level that imposes
it and all those under it. A value is *legal* for a level if it satisfies every rule that binds it.

Values
- An effective value satisfies every restriction at its level and at each level above.
- Nobody gets a member that's banned at their level or above it. `banned()` has all of those
  members and no others, and a `pool` in `allowed()` has none of them.
- A lower level never widens a limit: what's legal for it is legal for every level above it.
- What a level wants is its own preference, or else the closest one above it, or else the default.
- What's wanted is used whenever it's legal. Otherwise the level gets the legal value that suits the
  policy best. For a list, this covers which members it has, and not their order or repeats.
- The adjustments lead from what was wanted to the effective value. Each names the highest of the
  level's rules that forbids its `from`. Its `to` is what the policy chooses under that rule and
  those above it.

Clashes
- `resolve` fails with a clash exactly when no value is legal. The rules that it blames all bind that
  level. Together they leave no value, and without any one of them the rest would leave one. Reading
  from the top down, no rule is blamed that comes after the values have run out.
- `clashes` reports each setting and level that has no legal value, unless its parent has none
  either. It reports each once, with the clash that `resolve` gives, and nothing else. So whoever
  has no value is at or under a report.
- `Limits.combine` fails with a `Problem` exactly when a restriction is of the wrong kind or names
  an unknown option. Otherwise it fails with a clash exactly when no value is legal.

Changes
- A preview lists each level whose value the change would alter, once, and no others. Its `before`
  and `after` are what `resolve` gives that level before and after `apply`, with the same
  explanation. It fails just when `apply` would.
- `restrict`, `lift` and `apply` make the one change that they're given, and leave every other
  restriction in force and in order. Nothing else adds or removes one, except that a level's
  restrictions go with it when it's removed or merged into another.
- `restrict` never makes a value legal, and `lift` never makes one illegal. A change that leaves the
  same restrictions in force alters nobody's value or explanation.
- If a level adds a new ban or other restriction and then lifts it, everyone has the value and the
  explanation, or the clash, that they had before. This isn't so if the level already had that
  restriction, since one lift removes it however often it was added.
- Only `prefer` and `clear_preference` change a preference, except that it goes with its level in the
  same way as a restriction. One that was in effect is in effect again after a restriction has been
  added and lifted.
- Levels and settings are stored as they're given. No later call alters or loses a setting, and only
  `reorganize` moves or removes a level.
- A call that changes a Hierarchy succeeds exactly when its names, its value, its restrictions or
  its steps are valid. One that fails has changed nothing.

Reorganizations
- `reorganize` leaves the levels and the parents that its steps call for, or fails with the number
  and the reason of the first step that's refused. No level is ever under itself.
- The levels that remain keep their own restrictions and preferences. Nothing is left of those of a
  level that was removed or merged into another.
- Each level has the rules, value, explanation and clash that it would have in a hierarchy built
  afresh in the new shape, with the same settings, restrictions and preferences.
- `preview_reorganization` lists each setting and remaining level whose value would be altered,
  once, and no others. Its `before` and `after` are what `resolve` gives before and after
  `reorganize`. It fails just when `reorganize` would, with the same refusal.
- `parent_of`, `children_of` and `top_levels` name just the levels that are in those places.

Both previews compare values only. They leave out a level whose limits change while its value stays
the same, and one that has no value both before and after. So an empty preview doesn't mean that no
limit is lost.

No index is out of range, and no arithmetic overflows, short of a count of calls passing 2^63.

The proofs stop in three places. They take as given what each restriction, policy and step means
(`Restriction.has`, `Setting.prefers` and core/chart.stet). They trust the standard library, including
its sorts. And they're about calls that return, so they say nothing of time or memory.

## What's only tested
These are tested by examples, and most are also compared with a slow model over generated histories.
A history has several settings, gains levels and settings as it goes, is reorganized, and includes
calls that fail.
- What each restriction, policy and step means.
- The order and the repeats of a repaired list.
- Which rules are blamed when the last of them clashes with several sets of rules above it, and the
  order of a clash's rules and levels.
- The order of a preview and of `clashes`, and that `children_of` and `top_levels` list each level
  once, in order.
- That the numbers or choices in `allowed()` are in order, with no repeats, and the order of
  `banned()`.
- Which `Problem` a mistake fails with, and the wording of the messages.
- That two different lists never read the same.
- That two long lists combine in linear time, and that a pool, a ban or an inherited rule isn't
  copied for each rule or person.
- That people who are alike cost a preview little memory, and that it keeps no explanation for those
  it doesn't affect.
- That each further person who's like another costs a preview little time, and that the rules of
  unrelated levels cost it nothing.
- That a preview doesn't hold a copy of what's handed down for each team with rules of its own.
- That a short ban doesn't cost a pass over a long saved list.
- That a transfer or a leaver doesn't cost a pass over everybody.

Two things are checked at run time, and panic if a caller gets them wrong: a step's size is at least
1, and a list's policy is `:nearest` or `:reset`. For input from outside, use `StepSize.of(n)` and
`ListPolicy.of(policy)`, which return none instead.
