# Reviews

## 2027-01-08, after bans were added (1e95689)
I found no wrong answer, panic or lost data. I found two bugs of time, both of which can take minutes.

### What I tried
I called the package from an optimized program of my own, and compared it with a separate model over
2,000 random histories, or 1.7 million calls. They had every restriction and policy, repeats, empty
lists, ties, both ends of Int, both previews, and reorganizations, including refused ones. Every value,
explanation, clash and order matched, as did the required, offered and banned members of a list. Then
I timed large inputs, changing one argument at a time, and tried the gaps that the notes name.

### Bugs
**1. Previewing a ban that affects few people takes minutes.**
- Input: Acme has D0 to D199 under it, and P0 to P49999 are spread evenly under those. A list setting
  has the default [app0, ..., app24] and the nearest policy. Acme bans bad0 to bad999, in 1,000
  restrictions. P7 has saved [vim, torrent], and nobody else has a preference or a restriction.
  Preview Acme banning [torrent].
- Right answer: P7 alone, within a second or so. This is the usual preview of a ban, since few people
  have any one plugin. README.md says that members can be banned one at a time, and none of its costs
  that grow faster than the input covers this.
- What it did: it listed one level, after **158 seconds**.

| The same hierarchy, without P7's preference | Levels listed | Time |
|-|-:|-:|
| Preview banning [app0] | 50,201 | 24 ms |
| Preview banning [miner] | 0 | **154 s** |
| The same, with 100 bans in place of 1,000 | 0 | 17 s |
| The same, with the 1,000 members in one ban | 0 | 0.3 s |
| Preview moving Acme under a new top level that bans [miner] | 0 | **164 s** |
| The same, if that level bans [app0] too | 50,201 | 39 ms |

It happens without bans too. With an empty default, and app0 to app99 required in 100 restrictions,
previewing Acme requiring [app0, app1] lists nobody and takes 50 s, while requiring [vpn] lists
everybody and takes 11 ms. With 25 such restrictions, as in bench/apps.stet, it takes 4 s.

**2. Resolving one long list under separate bans takes over a minute, even if it has none of them.**
- Input: Bob is under Acme, and has saved m0 to m99999, as in the ticket's case 8. Acme bans bad0 to
  bad7999, in 8,000 restrictions. Resolve Bob's list.
- Right answer: his list with no adjustment, within a second or so. README.md gives 40 ms for a list
  of this length, and in the next sentence says that "resolving under 8,000 separate bans takes about
  15 ms", with no condition on the list.
- What it did: it gave no adjustment, after **79 seconds**. Under 1,000 separate bans it took 8 s, and
  with all 8,000 members in one ban, 15 ms.

### For the owner to decide
The notes or README.md give each of these, or they follow from what's there. I tried each one.
1. **A department's requirement turns a ban into no list at all.** If Finance requires torrent and Acme
   bans it, `resolve` fails for everyone in Finance until a side is lifted. An app that falls back on
   the last list or the saved one would keep the unsafe plugin. Should a higher ban win?
2. **A merge drops the merged level's bans, and its preview may be empty.** Finance bans miner, which
   nobody has yet. The preview of merging Finance into Sales lists nothing, and afterwards Bob can save
   miner and get it. Should a preview also say which restrictions would be lost?
3. **A ban is by exact spelling.** Under a ban of torrent, [vim, torrent, Torrent] becomes
   [vim, Torrent]. Should README.md tell callers to settle on one spelling first?
4. **One lift undoes a ban that was added twice.** If two administrators each ban torrent at Acme, and
   one of them lifts it, Ann has torrent again.
5. **A ban is only lifted as it was written.** After a ban of [miner, worm], lifting [miner] or
   [worm, miner] fails. The second is told that there's no rule that "Finance bans the members
   [worm, miner]", though both are banned.
6. **A clash hides what's under it.** While Sales has a clash, `clashes` leaves out Bob's own one below
   it, and the preview of Acme banning vim leaves out Ann, who saved vim and will lose it once the
   clash is mended.
7. **An explanation holds the whole list twice for each ban that changes it.** Resolving 100,000
   members under 200 separate bans of members that Bob has takes 4 s and 2 GB.

## 2027-01-08, a second look at the same code (824b521)
I found no wrong answer, panic or lost data. I found one bug of memory and one of time. The code hasn't
changed, so the two bugs above are still open.

### What I tried
I added the package to a project of my own with `stet add`, and looked where the last review didn't.
These all behaved:
- README.md's three examples, which print what they say.
- 200,000 random chains of number rules, half of them with values out to both ends of Int, against a
  model with unbounded integers. I compared what a form is offered (first, last, stride, floor, ceiling
  and listed numbers) and the text of each explanation, and checked that each clash is real and minimal.
- 20,000 rounds of previews and resolves on one hierarchy from several threads, and copies of a
  hierarchy and of its limits that were kept while the original changed.
- Forging or editing a Setting, which doesn't compile, and editing a shared pool, which edits a copy.
- Empty, blank and non-ASCII names, a chain a million levels deep, and 200 settings for 50,000 people.

Then I measured time and peak memory while changing who has rules of their own.

### Bugs
**1. A preview that lists nobody takes 11 GB, when teams have rules of their own.**
- Input: Acme has the teams T0 to T3999 under it, with five people in each. A list setting has the
  default [app0, app1] and the nearest policy. Acme allows only the members app0 to app4999, in one
  restriction, and each team bans [game]. Nobody has a preference. Preview Acme banning [miner].
- Right answer: an empty preview, in tens of MB. README.md describes 10,000 levels with rules of their
  own under a pool of 5,000, and the only copies it warns of there are of the rules that a listed level
  blames. This preview lists none. It also says that a pool, a ban or an inherited rule isn't copied
  for each rule or person.
- What it did: it gave an empty preview, and peaked at **10.8 GB**. That's 2.7 MB a team, so README.md's
  10,000 would need about 27 GB. I didn't run that, since it's more than I had.

| The same, but | Time | Peak memory |
|-|-:|-:|
| As above | 12 s | **10.8 GB** |
| One person in each team bans [game], in place of the team | 4 s | 11 MB |
| Nobody bans [game] | 32 ms | 9 MB |
| 1,000 teams | 4 s | **2.7 GB** |
| 500 teams, and Acme has one ban of 50,000 members in place of the pool | 11 s | **7.3 GB** |
| Preview moving Acme under another top level that bans [miner] | 13 s | **10.8 GB** |

**2. Previewing one person's restriction takes time for everyone else who has ever had one.**
- Input: Acme has D0 to D199 under it, and P0 to P99999 are spread evenly under those. A number setting
  has the default 30 and the nearest policy. For each person in turn, preview adding `:at_most(20)` at
  that person, and then add it.
- Right answer: each preview lists that one person, and all of them take a second or so together.
  README.md tells callers to preview a restriction first. Its costs for levels with rules of their own
  are about combining their rules, and the other people's rules have no bearing on this preview. While
  nobody has a restriction, 10,000 of these previews take 19 ms.
- What it did: it listed one level each time, and took **241 seconds**, against 33 ms without the
  previews. With 10,000 people it took 2.4 s. If each restriction is lifted again at once, so that none
  is in force at any preview, it still takes **144 seconds**.

### For the owner to decide
The notes or README.md give each of these, or they follow from what's there. I tried each one.
1. **A ban that wasn't split into members looks right, and bans neither.** A ban of the one member
   "torrent, miner" reads "Acme bans the members [torrent, miner]", exactly as the real ban does, and
   Ann keeps torrent. Should a message quote a member that has a comma in it?
2. **Resolving everyone's list pays for a long ban once for each person.** Under one ban of 50,000
   members, resolving a two-member list for each of 50,000 people takes 203 s, while a preview that
   lists them all takes 53 ms. Should there be a call that resolves a whole branch?
3. **Under the reset policy, requiring one member replaces people's whole lists.** When Acme requires
   [audit], Ann's [vim, git] becomes [mail, chat, audit], until she saves a list with audit in it or
   the rule is lifted. Should a missing member just be added?
4. **Two levels that force the same members in different orders leave their people with no list.** Acme
   forces [mail, chat], Finance forces [chat, mail], and Ann's `resolve` fails with a clash.
5. **An explanation can leave out the rule that cost the most.** Acme allows only 10 or 90, and Finance
   at most 60. Ann reads "90 became 10 because Finance allows at most 60", and nothing tells her why she
   can't have 60.
