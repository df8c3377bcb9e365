# Reviews

## 2027-01-08, after bans were added (1e95689)
I found no wrong answer, panic or lost data. I found two bugs of time, both of which can take minutes.

### What I tried
I called the package from an optimized program of my own, and compared it with a separate model over
2,000 random histories, or 1.7 million calls. They had every restriction and policy, repeats, empty
lists, ties, both ends of Int, both previews, and reorganizations, including refused ones. Every value,
explanation, clash and order matched, as did the required, offered and banned members of a list. Then
I timed large inputs, changing one argument at a time, and tried the gaps that the notes name.

### Bugs
**1. Previewing a ban that affects few people takes minutes.**
- Input: Acme has D0 to D199 under it, and P0 to P49999 are spread evenly under those. A list setting
  has the default [app0, ..., app24] and the nearest policy. Acme bans bad0 to bad999, in 1,000
  restrictions. P7 has saved [vim, torrent], and nobody else has a preference or a restriction.
  Preview Acme banning [torrent].
- Right answer: P7 alone, within a second or so. This is the usual preview of a ban, since few people
  have any one plugin. README.md says that members can be banned one at a time, and none of its costs
  that grow faster than the input covers this.
- What it did: it listed one level, after **158 seconds**.

| The same hierarchy, without P7's preference | Levels listed | Time |
|-|-:|-:|
| Preview banning [app0] | 50,201 | 24 ms |
| Preview banning [miner] | 0 | **154 s** |
| The same, with 100 bans in place of 1,000 | 0 | 17 s |
| The same, with the 1,000 members in one ban | 0 | 0.3 s |
| Preview moving Acme under a new top level that bans [miner] | 0 | **164 s** |
| The same, if that level bans [app0] too | 50,201 | 39 ms |

It happens without bans too. With an empty default, and app0 to app99 required in 100 restrictions,
previewing Acme requiring [app0, app1] lists nobody and takes 50 s, while requiring [vpn] lists
everybody and takes 11 ms. With 25 such restrictions, as in bench/apps.stet, it takes 4 s.

**2. Resolving one long list under separate bans takes over a minute, even if it has none of them.**
- Input: Bob is under Acme, and has saved m0 to m99999, as in the ticket's case 8. Acme bans bad0 to
  bad7999, in 8,000 restrictions. Resolve Bob's list.
- Right answer: his list with no adjustment, within a second or so. README.md gives 40 ms for a list
  of this length, and in the next sentence says that "resolving under 8,000 separate bans takes about
  15 ms", with no condition on the list.
- What it did: it gave no adjustment, after **79 seconds**. Under 1,000 separate bans it took 8 s, and
  with all 8,000 members in one ban, 15 ms.

### For the owner to decide
The notes or README.md give each of these, or they follow from what's there. I tried each one.
1. **A department's requirement turns a ban into no list at all.** If Finance requires torrent and Acme
   bans it, `resolve` fails for everyone in Finance until a side is lifted. An app that falls back on
   the last list or the saved one would keep the unsafe plugin. Should a higher ban win?
2. **A merge drops the merged level's bans, and its preview may be empty.** Finance bans miner, which
   nobody has yet. The preview of merging Finance into Sales lists nothing, and afterwards Bob can save
   miner and get it. Should a preview also say which restrictions would be lost?
3. **A ban is by exact spelling.** Under a ban of torrent, [vim, torrent, Torrent] becomes
   [vim, Torrent]. Should README.md tell callers to settle on one spelling first?
4. **One lift undoes a ban that was added twice.** If two administrators each ban torrent at Acme, and
   one of them lifts it, Ann has torrent again.
5. **A ban is only lifted as it was written.** After a ban of [miner, worm], lifting [miner] or
   [worm, miner] fails. The second is told that there's no rule that "Finance bans the members
   [worm, miner]", though both are banned.
6. **A clash hides what's under it.** While Sales has a clash, `clashes` leaves out Bob's own one below
   it, and the preview of Acme banning vim leaves out Ann, who saved vim and will lose it once the
   clash is mended.
7. **An explanation holds the whole list twice for each ban that changes it.** Resolving 100,000
   members under 200 separate bans of members that Bob has takes 4 s and 2 GB.
