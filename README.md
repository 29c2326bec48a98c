# herdcode
Livestock tags can send only a few bits, and never hear a reply. With this package, a tag rounds its position to a cell, and sends just the cell's remainders on a changing grid, with a short check value. Now and then it sends a full fix. The receiver lists the cells that a report could have come from, and rules them out by fences and walking speed. If several are left, it ranks them by the rest of the herd.

By default a report takes 12 bits, and one message in sixteen is a 32-bit fix.

## Using it
Add the package to your program with `stet add PATH/TO/THIS/FOLDER farm/herdcode`.

```stet
import farm/herdcode { Format, Limits, Point, Receiver, Settings }

fn main() {
  // Tags and the receiver share these settings. Positions are in metres from the map's south-west corner.
  format = Format.new(Settings { width: 4000, height: 3000 })

  paddock = [(200, 200), (3800, 200), (3800, 2800), (200, 2800)].map(((x, y)) => Point { x, y })
  limits = Limits { paddocks: [paddock], max_walk: 100, position_error: 10 }
  var receiver = Receiver.new(format, limits)

  for slot in [u32(1), 2, 3] {
    var first = slot, last = slot
    for tag in [u64(12), 13] {
      // On the tag:
      bytes = format.encode(tag, slot, Point { x: 1200 + 30 * Int(slot), y: 800 }).bytes()

      // At the receiver. A bad message is no reason to stop.
      _ = receiver.receive_bytes(tag, slot, bytes) catch refusal {
        Log.line("tag {tag}: {refusal}")
        continue
      }

      (from, to) = receiver.slots_to_revisit(tag, slot) else continue
      (first, last) = (min(first, from), max(last, to))
    }

    // This resolves the whole herd, so call it once a slot, and not after every message.
    Console.print("After slot {slot}:")
    for track in receiver.tracks(first, last) {
      for report in track.reports {
        Console.print("  tag {track.tag}, slot {report.slot}: " + match report.verdict {
          :certain(point) => "at {point.x}, {point.y}"
          :doubtful(points) => "one of {points.size} places"
          :conflict(_) => "the limits were broken"
          :outside(point) => "strayed to {point.x}, {point.y}"
        })
      }
    }
  }
}
```
```text
After slot 1:
  tag 12, slot 1: one of 25 places
  tag 13, slot 1: one of 26 places
After slot 2:
  tag 12, slot 1: one of 3 places
  tag 12, slot 2: one of 3 places
  tag 13, slot 1: one of 6 places
  tag 13, slot 2: one of 6 places
After slot 3:
  tag 12, slot 1: at 1235, 805
  tag 12, slot 2: at 1265, 805
  tag 12, slot 3: at 1295, 805
  tag 13, slot 1: at 1235, 805
  tag 13, slot 2: at 1265, 805
  tag 13, slot 3: at 1295, 805
```

Time is counted in *slots*, such as one every two minutes, and a tag reports once in each. The tag's number and the slot aren't in the message, so they have to come from the radio link. Slots have to follow one clock for the whole herd. A frame counter won't do if it stops while its tag is silent, since the speed limit would then allow too little time, and a wrong cell could be marked certain. A repeat or a late message has to be given the slot in which it was made.

| Call | What it does |
|-|-|
| `Format.new(settings)` | Fixes the map, the cell size, the bit allowances and how often there's a fix. See `Settings` in format.stet. |
| `format.encode(tag, slot, position)` | Makes a message, as `bits` and their `size`, or as `bytes()`. It keeps no state. |
| `format.allowance(tag, slot)`, `format.is_fix(tag, slot)` | Say what a slot's message will be. |
| `Receiver.new(format, limits, options)` | Takes paddocks, exclusions such as ponds, and the speed limit. See `Limits` in limits.stet, and `Options` in receiver.stet. |
| `receiver.receive(tag, slot, message)`, `receive_bytes` | Store a message. They may come in any order, or not at all. |
| `receiver.tracks(first, last)` | Resolves each tag's reports for those slots, or for all, from what has arrived so far. |
| `receiver.slots_to_revisit(tag, slot)` | Says which slots a message may have changed, leaving out forgotten ones. If that leaves none, or there's no such message, the answer is none. |
| `receiver.change_limits(scope, slot, limits)` | Gives `:herd` or `:tag(tag)` other limits from that slot on. See "Changing the limits" below. |
| `receiver.return_to_herd(tag, slot)` | Puts a tag back to the herd's limits from that slot on. |
| `receiver.cancel_change(scope, slot)` | Takes back either kind of change, as if it had never been given. |
| `receiver.drop_tag_before(tag, slot)` | Moves a tag to another animal from that slot on. It frees the tag's earlier messages, and its own limits. See "Dropping a tag" below. |
| `receiver.drop_tag(tag)` | The same without a slot, which frees all of its messages. |
| `receiver.forget_before(slot)` | Frees old messages for any tag to use, and changes no later report. Until then each takes 16 bytes. A tag keeps those since its last fix, but no more than 4 × `fix_every` slots' worth. The rest are freed in batches, once they come to over an eighth of what it keeps. |

| Verdict | What it means |
|-|-|
| `certain(point)` | Exactly one candidate satisfies the speed and boundary limits. |
| `doubtful(points)` | Several do. Those with the most of the herd within `herd_radius` come first. If no animal is that near, the order means nothing. |
| `conflict(points)` | Nothing satisfies them between the fixes on either side. The points are only guesses, and there may be none. A short report has none if its tag went more than 4 × `fix_every` slots without a fix at the time. |
| `outside(point)` | A full fix came from beyond the fence. |

**Certain means certain if the limits are true and the messages are intact.** When an animal bolts or strays, or a short report is damaged, a look-alike cell can be marked certain. After a bolt or a stray, the next few reports or the next fix usually expose it, and those reports then become conflicts. Damage is worse: for an animal that stands still, with the demo's bits and speed limit, one flipped bit in five left a wrong report certain for good. So set the limits generously, and use a radio link that drops damaged frames. The check value is no defence against forgery.

**Listing the corners.** `Receiver.new` refuses a paddock or an exclusion that crosses itself, and gives the two edges. Only one kind of crossing is caught: two edges that aren't parallel, and meet at a point that's an end of neither. So a ring may repeat a corner, have corners in a line or touch itself, and different rings may overlap. A ring that passes through itself exactly at a corner is accepted too, and can lose land.

**The order of candidates.** Each other animal has one vote, which a doubtful one splits evenly among its candidates. Candidates with equal support go from south to north, and then from west to east. A vote has 144,403,552,893,600 parts, so it splits exactly among up to 36 candidates, and otherwise each share is rounded down to a whole part. That never separates two candidates that each animal supports equally.

**Choosing the bits.** Count the cells in a circle whose radius is `max_walk + 2 * position_error + cell_size`. Most reports are certain if that's under a third of 2^`report_bits`. As it nears the whole, most are doubtful, and they take longer to resolve.

demo/main.stet follows forty cows for a day, and loses one message in five. No certain report is wrong. Three quarters are certain on arrival, and 86% once they're revisited. Of the rest, 96% have the true cell first.

demo/bench.stet times it. On one core, for 100 cows over a month, a message takes about 20 ns to encode, 40 ns to store and 0.3 µs to resolve and rank. With 2,000 cows in one crowd, that last figure is 1 µs.

**What's slow.** These times are for a farm that's 100 km across, with the default settings.
- Until a tag's first fix, and after it breaks a limit, the whole farm is searched. A report can then have 25,000 candidates, which take 12 ms and 400 KB to list and rank, so a herd of 1,000 takes 12 s in its first slot. `max_search` limits one report, and not the herd.
- Each call of `tracks` goes back to each tag's last fix, or to what `forget_before` left of it. A tag whose fixes are all refused, as when it has other settings, adds about 2 ms for each of its slots until it has missed four. Once those slots are forgotten, it adds almost nothing. If `fix_every` is very large, that's a long wait. A call also goes on to each tag's next fix, so if a loaded log has a tag with no fixes, ask for all of its tracks at once, and not hour by hour.
- A tag that's heard only a few times a day can add 60 ms to a call, and 10 s on a farm that's 400 km across. If it also misses its fixes, `forget_before` does that search too as it frees each message, and keeps one report's candidates in their place.
- A ring whose edges mostly span the same stretch from west to east is checked pair by pair. A zigzag of 10,000 corners takes 0.1 s, and one of 50,000 takes 3 s. A round paddock of a million takes 0.15 s.
- It doesn't matter where a farm lies on the map, but a traced fence is slower if the same limits have another paddock far to the north or south. With 10,000 corners, a message takes 0.4 µs to resolve if that's 100 km away, and 2.6 µs at 1,000 km.
- On a farm of any size, storing a message moves the tag's later ones. So load a long log oldest first: a year of one tag takes 12 ms that way, and 27 s newest first.

## Changing the limits
A change gives a slot and a whole set of limits, for the herd or for one tag, heard yet or not. It holds until the next change for the same herd or tag, and a second one for the same slot replaces it. In each slot a tag's own limits come first, then the herd's, and then those that the receiver was made with. Changes may be given in any order, in advance or after the messages.

In demo/changes.stet, the usual limits allow 100 m a slot. Tag 0 is mustered at 250 m a slot in slots 20 to 27, and tag 16 gets through the fence. Both are entered afterwards:

```stet
// A muster: the herd may go 300 m a slot from slot 20, and has the usual limits again from 28.
_ = receiver.change_limits(:herd, 28, usual)
muster = receiver.change_limits(:herd, 20, Limits { ..usual, max_walk: 300 })
show(receiver, "After the muster is entered, {describe(muster)}:")

// A stray: tag 16 may be anywhere on the map from slot 1, until it's brought home in slot 60.
anywhere = Limits { ..usual, paddocks: [rectangle(0, 0, 4000, 3000)] }
search = receiver.change_limits(:tag(16), 1, anywhere)
_ = receiver.return_to_herd(16, 60)
show(receiver, "After the stray is given the whole map, {describe(search)}:")
```
It prints a mark for each of slots 0 to 48: `.` for certain, `?` for doubtful, `x` for a conflict and `o` for outside.
```text
With the usual limits:
  tag 00 ......?.........xxxxxxxxxxxxxxxxx.?.?..?...?.....
  tag 16 ......?..?......xxxxxxxxxxxxxxxxoxxxxxxxxxxxxxxxo
After the muster is entered, look again at slots 16 to 32:
  tag 00 ......?..............??.?.........?.?..?...?.....
  tag 16 ......?..?......xxxxxxxxxxxxxxxxoxxxxxxxxxxxxxxxo
After the stray is given the whole map, look again at slots 0 to 48:
  tag 00 ......?..............??.?.........?.?..?...?.....
  tag 16 ......?..?...............?....?........?....?....
```

| Answer | What it means |
|-|-|
| `revisit(first, last)` | Ask `tracks` for those slots again. They reach to the stored fixes on either side of the slots that the change governs, or as far as the messages go. |
| `nothing_to_revisit` | It's done, and no report was altered, as for a change that's given in advance. |
| `too_late` | Its slot has been forgotten, so nothing was done. This comes before any refusal. |

Otherwise `change_limits` fails just as `Receiver.new` would with those limits and the same options, and alters nothing.

- A report's cell has to be within the fence of its own slot, by that slot's position error. So while a herd moves from one paddock to another, give it both, and the way between.
- Between two reports, the distance allowed is the sum of the speed limits of every slot after the earlier one, up to and including the later, plus the position error of each report's own slot. Slots with no message count, but their fences don't.
- A change doesn't start a tag afresh. For an animal that's trucked, raise its speed limit for the journey.
- A tag with its own limits takes no part in the herd's rotations and musters until it's put back.

A change takes about as long as making a receiver, which is 10 to 20 µs on this farm. One for the herd also takes up to 0.2 µs for each tag, to find the slots to revisit. With a year of daily changes, a day's receiving, forgetting and resolving takes about a tenth longer, and with a change in every slot, resolving takes twice as long. Each change keeps its own fence, which is 40 KB here, and `forget_before` frees none of them.

## Dropping a tag
When an animal is sold, drop its tag, or the receiver will take the next one to wear it for the same animal. The messages can't say when the sale was, so give `drop_tag_before` the new animal's first slot. You can do that before or after either animal's messages arrive. In demo/sale.stet, the two are over 2 km apart, and the sale is entered afterwards:

```stet
for slot in u32(0)..=48 {
  position = if slot < 21 { sold } else { bought }
  _ = receiver.receive(0, slot, format.encode(0, slot, position))
}

match receiver.drop_tag_before(0, 21) {
  :revisit(first, last) => Console.print("Look again at slots {first} to {last}.")
  :nothing_to_revisit => {}
  :too_late => Console.print("Slot 21 has been forgotten, so nothing was done.")
}
```
```text
Look again at slots 0 to 48.
The track now starts in slot 21, and has 0 conflicts.
```

- The tag's messages from earlier slots are freed at once, and no longer count as the herd. Those from that slot on stay, as its new track.
- Every earlier slot is shut for that tag, heard or not. `receive` answers `too_late` for those, so a repeat or a late message can't bring the old animal back. A slot that any drop has shut stays shut.
- All of the tag's own changes of limits go, even those in forgotten slots or given in advance. So give the new animal its own after the drop. The herd's stay, and so do other tags'.
- The slots to revisit run from the tag's first report that wasn't forgotten to its last, as they were before the drop. With no such report, the answer is `nothing_to_revisit`. In those slots, other tags' points may now be in another order. If you keep a copy of the tracks, replace those slots in it, since `tracks` just leaves the old animal's reports out.
- If the slot has been forgotten, the answer is `too_late`, and nothing is done. So enter a sale before you forget its slot.

**What a wrong slot costs.** A drop can't be taken back.
- If the slot is too early, the old animal's messages from then until the sale are taken for the new one's. Up to the new animal's first fix, reports can then be conflicts, or certain and wrong. Drop the tag again with the right slot, before that's forgotten, and give it any limits of its own again.
- If the slot is too far on, the new animal's messages from before it are lost for good, and can't be entered again. A slot far in the future shuts the tag out until then.

**Without a slot,** `drop_tag(tag)` takes the sale to be just after the last slot in which the tag was heard, so it frees all of its messages. It's never too late, and answers with the first and last slots to revisit, or none. For a tag with no messages it shuts no slots, and only takes away its own changes. Use it only after the old animal's last message has arrived, and before the new one's first. A straggler for a later slot than any before the drop is taken for the new animal's, and a message with a slot far in the future shuts the tag out until then.

Dropping a tag with a year of messages and daily changes takes 1 ms. Of the old animal, only the tag's number and its last shut slot are kept, until that slot is forgotten.

## The format
This is what a tag in another language needs. All division rounds down.
- The cell is `column = x / cell_size` and `row = y / cell_size`. The map has `width / cell_size + 1` columns and `height / cell_size + 1` rows, and `m` is the fewest bits that can number all of its cells.
- If `(tag + slot) % fix_every` is 0, the message is a fix of `fix_bits` bits. Then `d = m`, and the grid is the map.
- Otherwise it has `report_bits` bits, and `d = min(report_bits - check_bits, m)`. The grid has `columns = max(isqrt(2^d) * w / 16, 1)` and `rows = 2^d / columns`, where `w` is item `(tag + slot) % 7` of 16, 11, 21, 14, 24, 12, 19.
- The low `d` bits are `(row % rows) * columns + column % columns`.
- The other bits are the same bits of `mix(mix(mix(f xor tag) xor slot) xor (row << 24) xor column)`, where `mix` is SplitMix64's finalizer. `f` starts at 0, and becomes `mix(f + n)` for each `n` of width, height, cell_size, report_bits, fix_bits, check_bits and fix_every.
- Bytes are little-endian, and padded with zeros.

## What's proved
A *walk* picks one cell for each of a tag's messages, from the fix before a report to the fix after it, or as far as the messages go. Each cell has to be one that would have sent its message, within its slot's fence, and within the speed limit of the cell before. A cell *satisfies the limits* for a report if some walk picks it for that report. The exact definitions are in walk.stet, boundary.stet and the spec functions in schedule.stet.

**The verdicts** (`Receiver.tracks`)
- A report is certain exactly when one cell satisfies the limits, and its point is that cell's centre. A doubtful report lists every cell that does, once each, and no other. If none does, the report is a conflict, or outside if it's a fix from beyond the fence.
- A conflict has a guess whenever its message has a candidate within the fence, unless it's a short report whose tag went more than 4 × `fix_every` slots without a fix at the time.
- That's all still so after ranking. The herd changes only the order of candidates.
- There's one report for each stored message in the slots that were asked for and not forgotten, in order of tag and then slot.

**The limits, and changes to them**
- The limits are the ones given to `Receiver.new` or `change_limits`, with every paddock and every exclusion. `Receiver.new` refuses only limits that are malformed, that have a ring which crosses itself, or whose search it reckons too large.
- A ring is always refused if two of its edges cross at a point that's an end of neither. A refusal for a crossing gives two edges that really do.
- Giving, replacing or cancelling a change alters just what stands for that slot and that herd or tag. No other call alters the limits, except a drop.
- The same messages and the same standing changes give the same verdicts, whenever the changes were given. With no changes, the receiver's first limits hold throughout.
- A change is too late exactly when its slot has been forgotten. Otherwise it's refused exactly when a new receiver would be, and for the same reason. Neither alters anything, and nor does cancelling a change that isn't there.

**Dropping a tag**
- A drop with a slot is too late exactly when that slot has been forgotten, and then alters nothing. Otherwise it takes away that tag's messages from earlier slots and no others, and shuts just those slots. Whatever happens next, the tag's verdicts never rest on a message from before that slot.
- A drop without a slot takes away all of that tag's messages and no others, and shuts just its slots up to its last stored message.
- Either takes away all of that tag's changes and no others, and opens no slot that was shut. Its answer is exactly the first and last slots in which the tag had a report that wasn't forgotten.
- Other tags' verdicts stay the same.

**The animal** (proved.stet)
- Suppose that an animal keeps to its fence and speed limit, its tag's readings are within the position error, and each message that arrives for its tag is its own, intact and given the right slot. Then each of its reports is certain or doubtful, and includes the cell of the tag's reading. So a certain report is never wrong by more than that error and the rounding to a cell.
- That's so even if messages are lost, late or repeated, slots are forgotten, tags are dropped, or other tags send anything at all. The limits that count are those that stand when the tracks are asked for.
- The same holds for the next animal to wear a dropped tag, whatever the old one's limits were. If the drop was given the new animal's first slot, anything at all may arrive for earlier slots, before the drop or after it. Without a slot, that's so only up to the last slot that was stored. A straggler for a later one is taken for the new animal's, and can make its reports certain and wrong.

**The messages,** by `receive` and by `receive_bytes` alike
- Every message fits its bit allowance. `encode` fails only for a position that's off the map, and never panics or allocates. (`bytes()` does allocate.)
- What a tag with the receiver's settings encodes is stored, bit for bit, unless its slot already has a message, has been forgotten, or is too late after a drop. Storing it leaves the other messages as they were.
- Once a message has been accepted, repeating it changes nothing, whatever was received, forgotten, changed or dropped in between. A refused message changes nothing either.
- A message of the wrong size or with bad padding is never stored, and nor is a fix that no cell of the map would have sent. But one that's damaged, or made with other settings, is stored if it happens to look right.

**Forgetting**
- Forgotten messages still count as evidence. So the reports that are kept have the same verdicts as if nothing had been forgotten, even if the limits are changed afterwards.
- No slot to revisit has been forgotten, whether it's named for a message, a change or a drop. A stored message that isn't forgotten always has its own slot among them.
- The messages that a tag still holds from forgotten slots span at most 4 × `fix_every` slots, with or without fixes. Any that are waiting to be freed come to at most an eighth of those that it holds.

**Where the proofs stop**
- "The same verdicts" means the same kind of verdict, with the same cells if it's certain or doubtful. The order of the points, and which guesses a conflict has, are only tested.
- The speed limit is applied only from each report to the next, with the position error and the rounding allowed for at every step. So an animal can go somewhat faster than `max_walk` and still be certain.
- The receiver isn't proved never to panic. Where the compiler hasn't proved an index or a sum safe, it's checked as the receiver runs.
- Nothing is proved about the receiver's time or memory, except that ranking keeps to its limit on a slot's votes. The limits under "Forgetting" are on numbers of messages, and don't say that the others' memory is freed.
- "Would have sent" means by this package's own encoder. That it follows the format above is only tested.
- A point is inside a ring if a ray from it crosses the border an odd number of times. So land that one ring goes round twice is outside it, and such a ring isn't always refused.

## What's only tested
- The order in which the herd puts candidates, against a plain version with exact fractions, that ties keep their order, and that it uses `herd_radius` and `max_votes`. test/station.stet times it for a large herd on a large farm.
- Which guesses a conflict lists, on a few examples. On random farms, that they're candidates within the fence, and that a short report has none after four missed fixes.
- The order of arrival, the order in which changes were given, the range of slots that's asked for, and forgetting earlier slots make no difference to a report, down to its guesses and the order of its candidates.
- `slots_to_revisit` covers every report that a message changed. The answer to a change covers every report that it altered, and goes no further than the fixes around it. A copy of the tracks that's replaced in the slots to revisit stays up to date, and keeps its forgotten reports.
- After either kind of drop, the tracks are as if the old animal had never been heard or given limits, down to their guesses and the order of their candidates. Other tags' conflicts keep the same guesses, and nothing is reordered outside the slots to revisit.
- A season's 565 changes take under a second, and then a day takes at most twice as long as with none, and about as long at the end of the year as at its start (test/season.stet).
- The bytes on the air match the format above, a short report with impossible digits is refused, and the check value rules out about as many look-alikes as it should.
- Which settings `Format.new` accepts, how large a search `max_search` allows, and which refusal comes first when limits have several faults.
- As a long log is worked through, forgetting takes no longer than the tracks do (test/long_log.stet). The memory of messages that are forgotten or dropped is used again by other tags (test/memory.stet).
- A farm's tracks take about as long wherever it lies on the map (test/national_grid.stet).
- A tag whose fixes are all refused costs no more on its seventh day than on its second (test/badly_set_tag.stet), and a round paddock of 10,000 corners is accepted within a second (test/round_paddock.stet).

As a check on the definitions that the proofs use, the tests also compare the candidates with a slow, plain version on random farms. Those have one to three paddocks with ponds, on maps from tens of metres to the largest, with slots from the first to the last, animals that break the limits, and damaged messages. On half of them, the limits change for the herd and for single tags.
