# herdcode
This package tracks livestock whose tags can send only a few bits, and never hear a reply. A tag rounds its position to a cell, and sends just the cell's remainders on a changing grid, with a short check value. The receiver lists the cells that a report could have come from, and rules them out by fences and walking speed. If several are left, it ranks them by the rest of the herd.

By default a report takes 12 bits, and one message in sixteen is a full *fix* of 32 bits, which gives the whole position.

## Tracking a herd
Add the package to your program with `stet add PATH/TO/THIS/FOLDER farm/herdcode`. This program follows two tags for three *slots*. A slot is a step of time, such as two minutes, in which each tag reports once.

```stet
import farm/herdcode { Format, Limits, Point, Receiver, Settings }

fn main() {
  // Tags and the receiver share these settings. Positions are metres from the south-west corner.
  format = Format.new(Settings { width: 4000, height: 3000 })

  paddock = [(200, 200), (3800, 200), (3800, 2800), (200, 2800)].map(((x, y)) => Point { x, y })
  limits = Limits { paddocks: [paddock], max_walk: 100, position_error: 10 }
  var receiver = Receiver.new(format, limits)

  for slot in [u32(1), 2, 3] {
    var first = slot, last = slot
    for tag in [u64(12), 13] {
      // On the tag:
      bytes = format.encode(tag, slot, Point { x: 1200 + 30 * Int(slot), y: 800 }).bytes()

      // At the receiver. A bad message is no reason to stop.
      _ = receiver.receive_bytes(tag, slot, bytes) catch refusal {
        Log.line("tag {tag}: {refusal}")
        continue
      }

      (from, to) = receiver.slots_to_revisit(tag, slot) else continue
      (first, last) = (min(first, from), max(last, to))
    }

    // This resolves the whole herd, so call it once a slot, and not after every message.
    Console.print("After slot {slot}:")
    for track in receiver.tracks(first, last) {
      for report in track.reports {
        Console.print(
          "  tag {track.tag}, slot {report.slot}: " + match report.verdict {
            :certain(point) => "at {point.x}, {point.y}"
            :doubtful(points) => "one of {points.size} places"
            :conflict(_) => "the limits were broken"
            :outside(point) => "strayed to {point.x}, {point.y}"
          }
        )
      }
    }
  }
}
```
```text
After slot 1:
  tag 12, slot 1: one of 25 places
  tag 13, slot 1: one of 26 places
After slot 2:
  tag 12, slot 1: one of 3 places
  tag 12, slot 2: one of 3 places
  tag 13, slot 1: one of 6 places
  tag 13, slot 2: one of 6 places
After slot 3:
  tag 12, slot 1: at 1235, 805
  tag 12, slot 2: at 1265, 805
  tag 12, slot 3: at 1295, 805
  tag 13, slot 1: at 1235, 805
  tag 13, slot 2: at 1265, 805
  tag 13, slot 3: at 1295, 805
```

Messages may come in any order, or not at all. Each one can settle other reports, so `slots_to_revisit` says which slots to ask `tracks` for again. Every report has one of four verdicts.

| Verdict | What it means |
|-|-|
| `certain(point)` | Exactly one candidate satisfies the speed and boundary limits. |
| `doubtful(points)` | Several do, and those that the herd supports most come first. Each other animal has a vote, which fades with distance to nothing at `herd_radius`. So one animal on the spot can outweigh three further off, and if none is in range, the order means nothing. |
| `conflict(points)` | Nothing satisfies the limits between the fixes on either side. The points are only guesses, and there may be none. |
| `outside(point)` | A fix came from beyond the fence. |

A receiver that runs for long should call `forget_before(slot)` now and then, which frees old messages and changes no later report. Until then, each takes 16 bytes. A forgotten slot has no reports, and a message, a change or a sale for it is answered with `too_late`.

The choices are described under `Settings` in format.stet, `Limits` in limits.stet and `Options` in receiver.stet. To choose `report_bits`, count the cells in a circle whose radius is `max_walk + 2 * position_error + cell_size`. Most reports are certain if that's under a third of 2^`report_bits`. As it nears the whole, most are doubtful, and take longer to resolve.

For a larger example, `stet run demo/main.stet` follows forty cows for a day, and loses one message in five. Three quarters of the reports are certain on arrival, 86% are once they're revisited, and none of those is wrong. NOTES.md has the finer rules.

## Warnings
- **Certain means certain if the limits are true and the messages are intact.** When an animal bolts or strays, a look-alike cell can be marked certain, though later messages usually turn that into a conflict. Damage is worse: for an animal that stood still, one flipped bit in five left a wrong report certain for good. So set the limits generously, and use a radio link that drops damaged frames. The check value is no defence against forgery.
- **The radio link has to supply the tag's number and the slot,** since the message has neither. Slots have to follow one clock for the whole herd, and a late or repeated message has to be given the slot in which it was made. A frame counter that stops while its tag is silent allows too little time for walking, so a wrong cell can be certain.
- **Every tag needs the receiver's settings.** A large map leaves a fix few check bits, so a tag with other settings can have some fixes stored, and those can be certain and wrong.
- **Limits that are accepted can still lose land.** A paddock or an exclusion is refused if two of its edges cross between their ends, but not if it passes through itself at a corner. Land that one ring goes round twice is outside it, and a paddock inside an exclusion, such as an island in a lake, has no land.

## Changing the limits
`change_limits(scope, slot, limits)` gives `:herd` or `:tag(tag)` a whole new set of limits, from that slot until its next change. A second change for the same slot replaces the first, and `cancel_change(scope, slot)` takes it back. Changes may be given in any order, before or after the messages, and for a tag that hasn't been heard. The answer is `revisit(first, last)` with the slots to ask for again, `nothing_to_revisit` or `too_late`. demo/changes.stet enters a muster after the event, and finds a stray.

- In each slot a tag's own limits come first, then the herd's, and then those that the receiver was made with. So a tag with its own misses the herd's rotations and musters until you call `return_to_herd(tag, slot)`.
- A report is judged by the fence of its own slot. While a herd moves from one paddock to another, give it both, and the way between.
- A change doesn't start a tag afresh. For an animal that's trucked, raise its speed limit for the journey.

## Selling an animal
When a tag moves to another animal, call `drop_tag_before(tag, slot)` with the new animal's first slot, or the receiver will take the two for one. You can do that before or after their messages arrive, as demo/sale.stet shows, but not once the slot is forgotten.

The drop frees the tag's earlier messages, and *shuts* every earlier slot, so that a message for one is `too_late`. It also takes away all of the tag's own limits, so give the new animal its own afterwards. It answers as a change does. If you keep a copy of the tracks, replace the slots to revisit in it, since `tracks` just leaves the old animal out.

**A drop can't be taken back.**
- If its slot is too early, the old animal's later messages are taken for the new one's. Up to the new animal's first fix, reports can then be conflicts, or certain and wrong. Drop the tag again with the right slot.
- If its slot is too far on, the new animal's messages from before it are lost for good, and the tag is shut out until then.
- `drop_tag(tag)` takes the sale to be just after the tag's last stored message, even if that's far in the future. Use it only after the old animal's last message has arrived, and before the new one's first. A straggler for a later slot is taken for the new animal's, and can make its reports certain and wrong.

## The format
This is what a tag in another language needs. All division rounds down.
- The cell is `column = x / cell_size` and `row = y / cell_size`. The map has `width / cell_size + 1` columns and `height / cell_size + 1` rows, and `m` is the fewest bits that can number all of its cells.
- If `(tag + slot) % fix_every` is 0, the message is a fix of `fix_bits` bits. Then `d = m`, and the grid is the map.
- Otherwise it has `report_bits` bits, and `d = min(report_bits - check_bits, m)`. The grid has `columns = max(isqrt(2^d) * w / 16, 1)` and `rows = 2^d / columns`, where `w` is item `(tag + slot) % 7` of 16, 11, 21, 14, 24, 12, 19.
- The low `d` bits are `(row % rows) * columns + column % columns`.
- The other bits are the same bits of `mix(mix(mix(f xor tag) xor slot) xor (row << 24) xor column)`, where `mix` is SplitMix64's finalizer. `f` starts at 0, and becomes `mix(f + n)` for each `n` of width, height, cell_size, report_bits, fix_bits, check_bits and fix_every.
- Bytes are little-endian, and padded with zeros.

## What's proved
A *walk* picks one cell for each of a tag's messages, from the fix before a report to the fix after it, or as far as the messages go. Each cell has to be one that would have sent its message, within its slot's fence, and within the speed limit of the cell before. A cell *satisfies the limits* for a report if some walk picks it. The exact definitions are in walk.stet, boundary.stet and schedule.stet.

**Verdicts**
- A report is certain exactly when one cell satisfies the limits, and its point is that cell's centre. A doubtful report lists every cell that does, once each, and no other. If none does, the report is a conflict, or outside if it's a fix from beyond the fence. The herd changes only the order of candidates.
- A conflict has a guess whenever its message has a candidate within the fence, unless it's a short report whose tag went more than 4 × `fix_every` slots without a fix.
- There's one report for each stored message in the slots that were asked for and not forgotten, in order of tag and then slot.
- Suppose that an animal keeps to the limits that stand, its tag's readings are within the position error, and the tag's messages are its own, intact and given the right slots. Then each of its reports is certain or doubtful, and includes the cell of the reading. That's so even if messages are lost, late or repeated, slots are forgotten, or other tags send anything at all. It's so for the next animal to wear a dropped tag too, whatever arrives for the slots that were shut.

**Messages**
- Every message fits its bit allowance. `encode` fails only for a position that's off the map, and never panics or allocates.
- What a tag with the receiver's settings encodes is stored, bit for bit, unless its slot has a message, is forgotten or is shut. The other messages stay as they were.
- A refused message changes nothing. Nor does a repeat of one that was accepted, whatever happened in between.
- A message of the wrong size or with bad padding is never stored, and nor is a fix that no cell of the map would have sent.

**Limits**
- The receiver uses the limits that it was given, with every paddock and exclusion. It refuses only those that are malformed, that have a ring which crosses itself, or whose search it reckons too large. Such a ring is always refused, and a refusal for a crossing gives two edges that really do cross.
- Giving, replacing or cancelling a change alters just what stands for that slot and that herd or tag. No other call alters the limits, except a drop. The same messages and standing changes give the same verdicts, whenever the changes were given.
- A change is too late exactly when its slot is forgotten. Otherwise it's refused exactly when a new receiver would be, and for the same reason. Neither alters anything, and nor does cancelling a change that isn't there.

**Drops and forgetting**
- A drop with a slot is too late exactly when that's forgotten, and then alters nothing. Otherwise either kind of drop takes away just that tag's changes and its messages from before the sale, shuts just those slots, and opens none. After a drop with a slot, the tag's verdicts never rest on a message from before it.
- A drop's answer is exactly the first and last slots in which the tag had a report. Other tags' verdicts stay the same.
- After forgetting, the reports that are kept have the same verdicts as if nothing had been forgotten, even if the limits are then changed.
- No slot to revisit is a forgotten one. A stored message that isn't forgotten has its own slot among them.
- The messages that a tag still holds from forgotten slots span at most 4 × `fix_every` slots. Any that are waiting to be freed come to at most an eighth of those that it holds.

**Where the proofs stop**
- "The same verdicts" means the same kind of verdict, with the same cells if it's certain or doubtful.
- The speed limit applies only from each report to the next, with the position error and the rounding allowed for at every step. So an animal can go somewhat faster than `max_walk` and still be certain.
- The receiver isn't proved never to panic. Nothing is proved about its time or memory, apart from the numbers of messages above, and that ranking keeps to its limit on a slot's votes.

## What's only tested
- The bytes on the air match the format above, a short report with impossible digits is refused, and the check value rules out about as many look-alikes as it should.
- The herd puts candidates in the same order as a plain version with exact fractions does. A conflict's guesses are candidates within the fence, and a short report has none after four missed fixes.
- The order of the points and the guesses don't depend on the order of messages or changes, on the slots that are asked for, or on forgetting. After a drop, they're as if the old animal had never been there.
- The slots to revisit cover every report that a call altered, and a change's go no further than the fixes around it.
- The right settings and searches are accepted, and limits with several faults get the right refusal.
- The proofs' definitions agree with a slow, plain version on random farms, which have ponds, changing limits, animals that break them, and damaged messages.
- The scripts in test/ check time and memory, for large herds, long logs, traced fences, badly set tags and a season's changes.

## What's slow
Ordinarily a message takes about 20 ns to encode, 40 ns to store and 0.3 µs to resolve and rank, or 1 µs in a crowd of 2,000. demo/bench.stet measures that. These cases are much slower.

**On a farm that's 100 km across**
- Until a tag's first fix, and after it breaks a limit, the whole farm is searched. A report can then have 25,000 candidates, which take 400 KB. `max_search` limits one report, and not the herd.
- The first slot of 100 tags takes 0.5 s with the default `herd_radius`, and 35 s with one of 10 km.
- A day of 100 tags outside the fence takes 70 s.
- Each call of `tracks` goes back to each tag's last fix. A tag whose fixes are lost or refused adds about 2 ms for each of its slots, until it has missed four and those slots are forgotten. With a very large `fix_every`, that's a long wait.
- A tag that's heard only a few times a day can add 60 ms to a call, or 10 s on a farm that's 400 km across. If it also misses its fixes, `forget_before` does that search too, and keeps one report's candidates.

**On any farm**
- Load a long log oldest first. A year of one tag takes 12 ms that way, and 27 s newest first.
- Each call of `tracks` also goes on to each tag's next fix, however much is forgotten. So if a loaded log has a tag with no fixes, ask for all of its tracks at once. One tag's year without fixes takes 73 s, hour by hour.
- Each change of limits keeps its own fence, which is 40 KB for the example's farm, and `forget_before` frees none of them. With a change in every slot, resolving takes twice as long.
- A ring whose edges mostly span the same stretch from west to east is slow to check. A zigzag of 50,000 corners takes 3 s, where a round paddock of a million takes 0.15 s.
- A traced fence is slower if the same limits have another paddock far to the north or south. With 10,000 corners, a message takes 0.4 µs to resolve if that's 100 km away, and 2.6 µs at 1,000 km.
