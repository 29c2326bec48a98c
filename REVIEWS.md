# Reviews

## 2027-01-09, at 3b8874a
Three bugs, none of which changes a verdict. I found no panic, and no wrong verdict for an animal that keeps to its limits and whose messages are intact and its own. The worst answers come from known gaps, under "For the owner to decide".

**What I tried.** I called the package from a separate project, and compared it with a plain version written from README.md and NOTES.md, on 14,000 random farms. They had cells from 1 m to 400 km, reports of 1 to 64 bits, the largest tags and slots, and lost, late and repeated messages among changes, forgetting and drops. The bytes, receipts, verdicts and slots to revisit all agreed, and so did the ranking, once it allowed for bug 2. By hand I tried the largest map, long thin farms, an outage, a trucked herd, a year's log, 200,000 drops and the gaps below.

Unless it says otherwise, a case has a map of 4000 by 3000, the default settings and options, one paddock from (200, 200) to (1900, 2800), a speed limit of 100 and a position error of 10.

### Bugs
1. **Forgetting takes minutes while a long log is worked through.**
   - Input: load a year (262,800 slots) of tags 0 to 99, oldest first as README.md advises, with tag `t` at (500 + 10 × `t`, 500). Then for each hour (30 slots) in turn, call `tracks` for it, and `forget_before` the next.
   - Right: a few seconds, in proportion to the log. Loading takes 1 s, all the calls of `tracks` take 6 s, and "What's slow" doesn't list this.
   - Seen: the calls of `forget_before` take 78 s. That's 4.5 s for 91 days and 18 s for 182, so it grows with the square of the log. Forgetting after every slot takes 145 s, and once a day 3 s.
2. **The candidate with the most of the herd around it doesn't always come first.**
   - Input, all in slot 1: tag 0 at (1000, 2000), and the fixes of tag 15 at (1090, 2000), tag 31 at (910, 2000), tag 47 at (1000, 2090) and tag 63 at (1550, 390).
   - Right: tag 0's first candidate is (1005, 2005), which has three certain animals within `herd_radius`. README.md says that "those with the most of the herd within `herd_radius` come first", and that "each other animal has one vote".
   - Seen: (1555, 395), which has one, comes first, and the true cell second. A comment in herd.stet says that votes fade with distance, but neither README.md nor NOTES.md does. So it may be their words that should change.
3. **Forgotten messages still take their memory.**
   - Input: load the year of bug 1, and call `forget_before(262800)`.
   - Right: nearly all of it is freed, since README.md says that the call "frees old messages", and that each takes 16 bytes "until then".
   - Seen: there are no tracks, and the program still holds about 600 MB. Other tags can't use it: after three such years, each with a new hundred tags and each forgotten, it holds 1.7 GB. If the tags are also dropped, that's 17 MB after one year and 50 MB after three.

### For the owner to decide
README.md or NOTES.md names each of these gaps, apart from the last two. The worst come first.

1. **One late message from a sold animal can make the new one certain and wrong.** Tag 0 is heard at (500, 500) in slots 0 to 19, dropped, and heard at (1600, 500) in slot 21. Then the old animal's slot 20 arrives. It's stored, and slot 21 becomes certain at (1125, 1785). That kind of answer came for 99 of 400 places of the new animal. With the new one at (1500, 2500) in slots 21 to 48, slots 20 to 32 become conflicts instead. The ticket says that the old animal's positions must never do either. Should a drop take the slot of the sale?
2. **A drop that's entered late loses the new animal's track for good.** In the ticket's case 3, drop the tag after slot 48, once the conflicts have been noticed. Entering slots 21 to 48 again gives `too_late` for each, and there's no track. The ticket has the tag start "as a tag that was never heard would".
3. **One message with a far-future slot can't be undone.** Once tag 0 has a message for slot 4,000,000,001, dropping it makes every real message `too_late`. Leaving it can do harm too. With a paddock from (300, 300) to (800, 800) and tag 0 at (500, 500) in slots 0 to 44, give its message for slot 7 as slot 2^31 + 7 as well. Every report since its latest fix is then a conflict.
4. **A damaged short report can be certain and wrong for good.** Tag 0 is at (1000, 1000) in slots 0 to 16, and slot 1 first arrives with bit 1 flipped. It's certain at (1135, 1005), and the good copy is refused. Of the 180 single flips in slots 1 to 15, 26 stay certain.
5. **A stray can be certain inside the fence.** Tag 0 is at (1890, 300) in slot 0, and through the fence at (1940, 300) in slot 1. Slot 1 is certain at (1835, 305) when it arrives. Of 240 such escapes, 20 had a wrong certain report before the next fix.
6. **A ring that's accepted can lose its land.** List the paddock's four corners twice over, and a fix from (1000, 1200) is `outside`. So it is for the ring (200, 200), (1900, 200), (1900, 2800), (200, 2800), (200, 200), (1500, 500), (1500, 1500), (500, 1500), which has a second loop inside the first.
7. **The speed limit holds only from one report to the next.** With a limit of 0, tag 0 goes east from (500, 500) at 30 m a slot, and all of slots 0 to 32 are certain.
8. **A tag with other settings doesn't have all of its fixes refused,** though "What's slow" speaks as if it did. On a map and paddock 100 km square, a fix has only 5 check bits. A tag that's set for a width of 99,000 and stands at (50000, 50000) had 33 of 1,000 fixes stored. With only those heard, each was certain, the first at (50505, 49505).
9. **A wide `herd_radius` is slow on a large farm.** On that farm, the first slot of 100 cows takes 0.9 s with the default, 3 s with 2 km, and 46 s with 10 km.

## 2027-01-09, a second review, at 9faa965
Two more bugs, both of time. Neither changes a verdict. I found no panic, and no wrong verdict for an animal that keeps to its limits and whose messages are intact and its own. The code is the same as at the review above, so its bugs and gaps still stand.

**What I tried.** I read the code, apart from its tests and proofs, and called the package from a separate project, as README.md says to add it. Its example and the demos print what it says. demo/bench.stet has the same counts and about the same times as before the drop ticket. The rule under "Choosing the bits" held for 11 splits of 6 to 16 bits. I also tried the same farm in different places on the map, logs without fixes, 50,000 tags whose numbers differ only in their high bits, a crowd of 20,000, and a caller's own test with slots from a real clock. A sale yard's year of 54,750 tags ranks in 5 s, against 0.6 s unranked. I didn't repeat the random farms, or check "What's proved" again.

Unless it says otherwise, a case has the same map, settings and limits as in the review above.

### Bugs
1. **A traced fence is over 40 times slower when the farm is far north on the map,** as it is with national grid coordinates.
   - Input: a map of 1,000,000 by 10,000,000, with `fix_bits` 48. The paddock is round, with 10,000 corners, a radius of 3,000 and its centre at (500000, 6000000). Tags 0 to 99 are heard for a year (262,800 slots), with tag `t` at (500000 + 10 × `t`, 6000000). Call `tracks()` once.
   - Right: about 4 s, which is what it takes on the same map with the paddock and the herd at y = 3200. README.md gives 0.3 µs a message, and "What's slow" says nothing of where a farm lies.
   - Seen: 188 s, or 7 µs a message. At y = 1,000,000 it's 14 times slower than at 3200. With 1,000 corners at y = 6,000,000, it's 8 times.
2. **Working through a log takes time with the square of its length if a tag has no fixes,** even though old slots are forgotten.
   - Input: load a year of just tag 0 at (500, 500), oldest first, without its fixes (every 16th slot), as if the link dropped the longer frames. Then for each hour (30 slots) in turn, call `tracks` for it, and `forget_before` the next.
   - Right: well under a second. The whole log resolves in 0.03 s in one call, and the same loop spends 0.03 s in `tracks` if the fixes are there. NOTES.md says that "so long as old slots are forgotten, a tag's time and memory stop growing once its stretch is overdue". README.md warns only that a call goes *back* to the last fix.
   - Seen: the calls of `tracks` take 54 s for that one tag, and 15 s for half a year. With nothing lost and `fix_every` at its largest, a month of 100 tags takes 65 s, against 0.3 s in one call. This isn't bug 1 of the review above, since `forget_before` takes under a second here.

### For the owner to decide
README.md or NOTES.md names each of these gaps, apart from the third. The worst come first.

1. **A short bolt can be certain and wrong for good, with no conflict to show for it.** Tag 48 is at (500, 500) in slot 0, and at (700, 500) in slots 1 to 48. Slot 1 is certain at (545, 505), and no report is a conflict, even with every fix heard. That kind of answer came for 62 of 1,500 bolts of 200 m, 26 of 250 m, and none of 400 m.
2. **A repeat that's given the slot in which it arrived is stored, and can be certain and wrong.** Tag 0 is at (500, 500) in slots 0 to 32, and its message for slot 5 is also given as slot 6, in place of that slot's own. Slot 6 is certain at (605, 575). All of 1,400 such repeats were stored, and 185 left a wrong certain report.
3. **`slots_to_revisit` names forgotten slots, though a change and a drop leave them out.** Tag 0 is at (500, 500) in slots 0 to 11, with `forget_before(10)` before the last. Slot 11's answer is 0 to 11, where a change for that slot and a drop both answer 10 to 11. `tracks(0, 11)` has nothing before slot 10, so a caller who replaces those slots in its own copy erases slots 0 to 9, and can't get them back.
4. **One bolt after an outage blanks the good reports from before it.** Tag 0 is at (500, 500) in slots 0 to 14, and all but one are certain. It's next heard there in slots 82 to 84, and at (900, 500) in slots 85 to 96. All 28 short reports become conflicts with no points at all, including those from over two hours before the bolt.
5. **Changes of limits fill the memory, however much is forgotten.** Give each of 100 tags its own limits once a day for a year, as with a virtual fence, and forget each day as it ends. With no messages at all, the program reaches 1.4 GB. Could changes that no kept slot needs be freed?
6. **A herd that's outside the fence is slow on a large farm.** The map is 100 km square, with a paddock from (1000, 1000) to (99000, 99000), and 100 tags stand near (500, 50000) for a day (720 slots). One call of `tracks()` takes 66 s, and lists 9 million guesses, of which none can be right.
7. **A paddock inside an exclusion is accepted, and has no land.** Add a lake from (700, 700) to (1300, 1300), and an island paddock from (900, 900) to (1100, 1100). For a tag at (1000, 1000), every fix is `outside` and every short report a conflict.
