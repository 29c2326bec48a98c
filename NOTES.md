# Notes

## Open questions
None.

## Rules that must always hold
1. A report is certain only when exactly one candidate satisfies the speed and boundary limits that are in force for its tag, slot by slot.
2. While an animal keeps to those limits and its messages arrive intact, its true place is never ruled out, however many fixes are lost. So a certain report is never wrong.
3. The herd only changes the order of candidates. It never adds one, removes one or makes one certain.
4. Every message fits its bit allowance.
5. A repeated message changes nothing, even after its tag is dropped. Nor does any call that's refused or too late.
6. The tracks depend on which messages arrived and which changes of limits stand, and not on their order or when they were given. The only exceptions are forgetting, dropping, and two different messages for one tag and slot, of which the first stays and the second is refused.
7. No receiver is made with, or changed to, a ring that crosses itself: one with two edges that aren't parallel, and meet at a point that's an end of neither.
8. Forgetting old slots never changes the report for a slot that's kept, and no call names a forgotten slot to revisit.
9. Dropping a tag changes nothing in another tag's reports but the order of their points.
10. A slot that any drop has shut stays shut. Neither a message for such a slot, whenever it arrives, nor the old animal's own limits ever affect the new animal's reports. The drop loses no message for a later slot.

## Other rules
**Messages**
- `format.is_fix` and `format.allowance` say what a slot's message will be. `encode` keeps no state, so a tag needs nothing from earlier slots.
- `receive_bytes` refuses the wrong number of bytes even for a forgotten or shut slot, where `receive` answers `too_late` to anything.

**Verdicts**
- A cell is within the fence if, widened by the position error, it touches a paddock and isn't wholly inside any one exclusion. So the seam between two exclusions that only touch is allowed.
- The speed limit is measured in a straight line between the nearest points of two reports' cells. It allows the `max_walk` of every slot after the earlier one, up to and including the later, and the position error of each report's own slot. Slots with no message count, but their fences don't.
- Fences limit where an animal is, and not its route. It may go from one paddock to another.
- A reported point is its cell's centre, so it may lie just beyond a fence or the map's edge.
- If no candidate satisfies the limits, no report is certain from the fix before to the fix after, those two included. A fix between such a stretch and a sound one still anchors the sound one.
- The receiver waits for a fix for ever. A tag in conflict stays so until its next fix, and one that falls silent is kept until it's dropped.
- A stretch is a tag's messages from one stored fix to the next, or as far as they go. It's overdue if its first and last are more than 4 × `fix_every` slots apart. If an overdue stretch is in conflict, its fixes have guesses and its short reports have none, whether or not anything was forgotten.

**Ranking**
- Only reports from the same slot count as the herd, and those in conflict or outside don't.
- A vote fades with the square of the distance. A doubtful animal splits its vote evenly among its candidates. That's exact for up to 36, and otherwise each share is rounded down to a whole number of the vote's 144,403,552,893,600 parts.
- Two candidates always tie if each other animal supports them equally. Ties go from south to north, and then from west to east.
- Certain reports always vote. Doubtful ones vote while their candidates fit in `max_votes`, those with the fewest first, and then in order of tag.
- Each report is ranked by itself, so the first candidates of several doubtful reports needn't form a possible walk.

**Limits, and changes to them**
- Being too late comes before anything else, so it's the answer even if the limits are bad, or there's nothing to cancel.
- A ring may repeat a corner, have corners in a line or touch itself, and different rings may overlap.
- Limits are refused for a crossing only if there's no other reason, even a search that's too large. The two edges come in the ring's order.

**Slots to revisit**
- A change's slots to revisit run from the stored fix before the slots that it governs to the one after them, or as far as the messages go. A tag whose messages are all before those slots, or all after, adds nothing. A herd's change doesn't govern a tag while that has its own limits.
- A change that alters no report, such as the same limits given twice, may still name slots to revisit. Cancelling one that isn't there names none.
- A message that isn't stored has no slots to revisit. One in a forgotten slot has some only while the receiver still holds it for later reports.

**Drops**
- A drop with a slot acts at once, even if that slot is still to come, or the tag was never heard. So one that's given in advance frees the old animal's track, and turns away the rest of its messages.
- Each drop takes away all of the tag's own changes, even if it's a repeat of an earlier drop, or its slot is 0. The tag may then be given limits for any slot that isn't forgotten, even one that's shut.
- A drop without a slot is never too late, and shuts no slots if the tag has no messages. It answers with the first and last slots to revisit, or none.
- Of the old animal, only the tag's number and the first open slot are kept, until the shut slots are forgotten.
