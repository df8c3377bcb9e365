# Notes

## Rules that must always hold
1. My effective value satisfies every restriction at my level and at every level above me, so I never
   get a member that's banned there.
2. A lower level can never widen a limit.
3. I get what I asked for whenever it's permitted. Otherwise I get the permitted value that the
   setting's policy says.
4. No restriction changes my saved preference, so lifting a ban or any other restriction gives me back
   what I had before it.
5. A clash is reported exactly when no legal value is left, and it names only the levels and
   restrictions that take part in it.
6. Every adjustment names the highest restriction that ruled out the value before it, and the
   adjustments lead from my preference to my effective value.
7. A preview changes nothing, and lists exactly those whose value the change or the reorganization
   would alter, each with the value and the explanation that they'd really get.
8. After a reorganization, I have the value, explanation, limits and clash that I'd have in a
   hierarchy built afresh in the new shape. Nothing of a removed level lingers.
9. No level is ever under itself, and a reorganization that fails changes nothing.
10. Two different lists never read the same.
11. Each further person who wants the same value as another, under the same rules both before and
    after, adds only a small, fixed amount to a preview's memory and time. That's so however long their
    explanation is, however many rules there are, and whether or not they're listed.
12. A preview doesn't hold a copy of a pool or a ban for each team under it that has rules of its own,
    except in a clash that blames them both.
13. Previewing a change at one level costs nothing for the rules of levels that are neither above nor
    under it.
14. A transfer or a leaver doesn't cost a pass over everybody.

## Other rules that a user would notice
- Names are compared exactly, and a level's name is unique in its whole hierarchy.
- A looser restriction at a lower level is accepted, and matters only once the tighter one is lifted.
- Forcing a value overrides nothing. If a restriction above or below forbids it, that's a clash.
- A list's order and repeats count, so forcing the same members in two orders is a clash. A restriction
  that lists the same items in another order is a different one.
- Adding a restriction that the level already has does nothing. Lifting one that it doesn't have fails.
- Rules are taken from the top level down, and within a level in the order that they were added. A
  replacement goes last, unless the level already has it, so replacing a restriction with itself
  does nothing.
- An explanation names each rule that moves the value, even if a later one moves it further, and none
  that only steered a move. If Acme allows only 10 or 90, and Sales at most 60, it says "90 became 10
  because Sales allows at most 60".
- Each move starts again from the preference, so a value is never rounded twice.
- A repaired list keeps the order and the repeats of what stays. Missing members go at the end, in the
  order that they were required.
- The limits name every banned member, once, in the order that they were first banned. That includes
  one that wasn't allowed anyway, and holds when the list is forced.
- Where several sets of rules clash, the one whose lowest rule is highest is reported. Mending it may
  uncover another.
- `clashes` goes through the settings in the order that they were declared, and through each one's
  levels in the order that they first restricted it, whatever they've lifted or wherever they've moved
  since.
- Only a plain space at either end of an item gets it quoted. A tab or a line break is shown as it is.
- A step whose two names are both unknown is refused for the first.
- A level that's merged into itself, or into one below it, is the one that "would be under itself".
