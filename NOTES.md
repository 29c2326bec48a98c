# Notes

## Open questions
None.

## Rules that must always hold
1. A report is certain only when exactly one candidate satisfies the speed and boundary limits that are in force for its tag, slot by slot.
2. While an animal keeps to those limits and its messages arrive intact, its true place is never ruled out, however many fixes are lost. So a certain report is never wrong.
3. The herd only changes the order of candidates. It never adds one, removes one or makes one certain.
4. Every message fits its bit allowance.
5. A repeated message changes nothing, even after its tag is dropped, and nor does a refused one. Nor does a change of limits that's refused or too late, or a drop that's too late.
6. The tracks depend on which messages arrived and which changes of limits stand, and not on their order or when they were given.
7. No receiver is made with, or changed to, a ring that crosses itself: one with two edges that aren't parallel, and meet at a point that's an end of neither.
8. Forgetting old slots never changes the report for a slot that's kept.
9. Dropping a tag changes nothing in another tag's reports but the order of their points.
10. Once a tag is dropped, the old animal's positions and own limits never narrow the new one's reports, or put them in conflict. That's for the slots that the drop shut, since later ones are taken for the new animal's.
11. Once a drop has taken the slot of a sale, no message from before that slot affects the tag's reports, whenever it arrives. That drop loses none from that slot on.
12. A slot that any drop has shut stays shut.
13. No call names a forgotten slot to revisit.

## Other rules
- There are two bit allowances, one for a short report and one for a fix, both fixed when the format is made. The tag's number and the slot come from the radio link, and count against neither.
- A candidate is a cell from which the tag would have sent exactly this message, check value included.
- If no candidate satisfies the limits, no report is certain from the fix before to the fix after, those two included.
- The speed limit applies between each report and the next that was heard, in a straight line between the nearest points of their cells. It allows the `max_walk` of every slot after the earlier one, up to and including the later, and the position error of each report's own slot. Slots with no message count, but their fences don't. There's no limit over many slots at once, so error and rounding are allowed for at every step.
- Fences limit where an animal is, and not its route. It may go from one paddock to another.
- A report is judged by the fence and the position error of its own slot. A cell is within the fence if, widened by the error, it touches a paddock and isn't wholly inside any one exclusion. So the seam between two exclusions that only touch is allowed.
- Limits are refused for a crossing only if there's no other reason, even a search that's too large. The two edges come in the ring's order.
- A reported point is its cell's centre, so it may lie just beyond a fence or the map's edge.
- `receive_bytes` refuses the wrong number of bytes even for a forgotten or dropped slot, where `receive` answers `too_late` to anything.
- If two different messages arrive for one tag and slot, the first stays and the second is refused. This, forgetting and dropping are the only exceptions to rule 6.
- A fix with a wrong check value is refused, as is any message with impossible digits or padding. Other damage to a short report is the radio link's job to catch. If such a report is stored, it may show later as a conflict, or be certain and wrong for good.
- A fix between a stretch in conflict and a sound one is marked as a conflict, but still anchors the sound one.
- The receiver waits for a fix for ever, and starts a tag afresh only when it's told to drop it. A tag in conflict stays so until its next fix, and one that falls silent is kept.
- A stretch is a tag's messages from one stored fix to the next, or as far as they go. It's overdue if its first and last are more than 4 × `fix_every` slots apart, so that at least four fixes in a row were missed. If an overdue stretch is in conflict, none of its short reports has guesses, whether or not anything was forgotten. Its fixes keep theirs. Any other conflict has a guess whenever its message has a candidate within the fence.
- So long as old slots are forgotten, a tag's time and memory stop growing once its stretch is overdue. With a very large `fix_every`, that takes as long as four fixes would.
- Only reports from the same slot count as the herd, and those in conflict or outside don't. Candidates that tie are listed from south to north, and then from west to east. Two candidates always tie if each other animal supports them equally.
- Certain reports always count as the herd. Doubtful ones count while their candidates fit in `max_votes`, those with the fewest first, and then in order of tag.
- Each report is ranked by itself, so the first candidates of several doubtful reports needn't form a possible walk.
- A change of limits is for the herd or for one tag, heard yet or not. It governs the slots from its own until the next change for the same herd or tag. A second one for the same slot replaces it.
- In each slot a tag's own limits come first, then the herd's, and then those that the receiver was made with. A tag's change may say "back to the herd's limits".
- A change is refused just as a new receiver with the same options would be. For a forgotten slot, giving, replacing or cancelling is too late, even if the limits are bad or there's nothing to cancel.
- Changes in forgotten slots still count, so `forget_before` frees none of them.
- The slots to revisit after a change run from the stored fix before the slots that it governs to the one after them, or as far as the messages go, and leave out forgotten slots. A herd's change doesn't govern a tag while that has its own limits. A tag whose messages are all before those slots, or all after, adds nothing.
- A message in a forgotten slot has slots to revisit only while the receiver still holds it for later reports.
- A change that alters no report, such as the same limits given twice, may still name slots to revisit. Cancelling one that isn't there names none.
- A drop with a slot acts at once, even if that slot is still to come, or the tag was never heard. So one that's given in advance frees the old animal's track, and turns away the rest of its messages.
- Each drop takes away all of the tag's own changes, even if it's a repeat of an earlier drop, or its slot is 0.
- After a drop, a message for a slot that it shut is `too_late`, whether or not it's a repeat. The tag may be given limits for any slot that isn't forgotten.
- A long log need only load quickly oldest first.
