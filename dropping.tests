// Dropping a tag when its animal is sold.

import random
import ./herdcode { Point, Receipt, Slot }
import ./ledger { Ledger }
import ./test/farms { at, east, farm, west }
import ./trial { Trial, marks }
import ./worlds { World }

fn resend(edit trial: Trial, slot: Slot, position: Point) -> Receipt {
  trial.receiver.receive(0, slot, farm().encode(0, slot, position))
}

// The new animal's marks, if it stands at (1500, 2500) in slots 21 to 48.
fn new_track() -> Text { marks(doubtful: [33, 41, 43])[21..] }

test "a sold animal has no track, and dropping it again does nothing" {
  var trial = Trial()
  trial.stand(0, 0, 20, at(1000, 1000))
  trial.stand(16, 3, 18, at(1030, 1000))
  expect trial.marks(0) == marks(doubtful: [13])[..21]

  expect trial.receiver.drop_tag(16) == (3, 18)
  tracks = trial.receiver.tracks()
  expect tracks.map(track => track.tag) == [0] and trial.marks(0) == marks(doubtful: [13])[..21]
  expect trial.receiver.slots_to_revisit(16, 5) is none

  for tag in [u64(16), 99] {
    expect trial.receiver.drop_tag(tag) is none
    expect trial.receiver.tracks() == tracks
  }
}

test "a dropped tag no longer counts as the herd" {
  var trial = Trial()
  trial.send(0, 1, at(1000, 2000))
  trial.send(15, 1, at(1030, 2000))
  :doubtful(before) = trial.receiver.tracks()[0].reports[0].verdict else panic("it isn't doubtful")
  expect before.size == 10 and before[0] == at(1005, 2005)

  expect trial.receiver.drop_tag(15) == (1, 1)
  :doubtful(after) = trial.receiver.tracks()[0].reports[0].verdict else panic("it isn't doubtful")
  expect after == before.sorted_by(point => (point.y, point.x))
  expect after[..3] == [at(1005, 395), at(1555, 395), at(1885, 395)]
}

test "a tag that's used again starts a new track, and can be dropped again" {
  var undropped = Trial()
  undropped.stand(0, 0, 20, at(500, 500))
  var trial = copy undropped
  undropped.stand(0, 21, 48, at(1500, 2500))
  expect undropped.marks(0)[16..33] == "x".repeat(17)

  expect trial.receiver.drop_tag(0) == (0, 20)
  trial.stand(0, 21, 48, at(1500, 2500))
  expect trial.marks(0) == new_track()

  expect trial.receiver.drop_tag(0) == (21, 48)
  expect trial.receiver.tracks() == []
}

test "a tag's own limits go, whether forgotten or given in advance, and it can be given others" {
  var trial = Trial()
  for (tag, slot) in [(0, 0), (16, 0), (16, 40)] {
    _ = trial.receiver.change_limits(:tag(u64(tag)), u32(slot), east())
  }

  for slot in [u32(0), 16, 32, 48] {
    for tag in [u64(0), 16] { trial.send(tag, slot, at(3000, 1000)) }
    if slot == 16 {
      trial.receiver.forget_before(10)
      expect trial.receiver.drop_tag(16) == (16, 16)
    }
  }

  expect trial.marks(0) == "..." and trial.marks(16) == "oo"
  _ = trial.receiver.change_limits(:tag(16), 30, east())
  expect trial.marks(16) == ".."
}

test "a tag that's long been silent has nothing to revisit, and still starts afresh" {
  (is_dropped, expected) = each((true, "."), (false, "x"))
  var trial = Trial()
  trial.stand(0, 0, 20, at(500, 500))
  trial.receiver.forget_before(30)
  if is_dropped { expect trial.receiver.drop_tag(0) is none }
  trial.send(0, 32, at(1500, 2700))
  expect trial.marks(0) == expected
}

test "a tag that was never heard loses its own changes, and the herd's stay" {
  var trial = Trial()
  _ = trial.receiver.change_limits(:herd, 0, east())
  _ = trial.receiver.change_limits(:tag(0), 0, west())
  expect trial.receiver.drop_tag(0) is none
  trial.send(0, 0, at(3000, 1000))
  expect trial.marks(0) == "."
}

test "the old animal's return to the herd doesn't end the new one's own limits" {
  var trial = Trial()
  _ = trial.receiver.return_to_herd(0, 10)
  expect trial.receiver.drop_tag(0) is none
  _ = trial.receiver.change_limits(:tag(0), 0, east())
  trial.send(0, 16, at(3000, 1000))
  expect trial.marks(0) == "."
}

test "the old animal's repeats and late messages can't put the new one in conflict" {
  var trial = Trial()
  trial.stand(0, 0, 17, at(500, 500))
  trial.send(0, 20, at(500, 500))
  expect trial.receiver.drop_tag(0) == (0, 20)

  // Neither of these lets them back in.
  if each(true, false) { expect trial.receiver.drop_tag(0) is none }
  trial.receiver.forget_before(each(u32(0), 20, 21))

  trial.stand(0, 21, 48, at(1500, 2500))
  for slot in u32(0)..=20 {
    message = farm().encode(0, slot, at(500, 500))
    expect trial.receiver.receive(0, slot, message) == :too_late
    expect trial.receiver.receive_bytes(0, slot, message.bytes()) == :too_late
  }

  expect trial.marks(0) == new_track()
}

test "a drop shuts out only that tag, and only up to its own last message" {
  var trial = Trial()
  trial.send(0, 16, at(500, 500))
  trial.send(16, 48, at(500, 500))
  expect trial.receiver.drop_tag(0) == (16, 16) and trial.receiver.drop_tag(32) is none
  trial.send(0, 17, at(1500, 2500))
  trial.send(16, 16, at(500, 500))
  trial.send(32, 0, at(500, 500))
}

test "a repeat doesn't bring back a dropped tag, even in the first or last slot" {
  slot = each(u32(0), 0xffff_ffff)
  var trial = Trial()
  trial.send(0, slot, at(500, 500))
  expect trial.receiver.drop_tag(0) == (slot, slot)
  expect resend(edit trial, slot, at(500, 500)) == :too_late
  expect trial.receiver.tracks() == []
}

test "a straggler from before the sale is too late, though its slot was never heard" {
  var trial = Trial()
  trial.stand(0, 0, 19, at(500, 500))
  expect trial.receiver.drop_tag_before(0, 21) == :revisit(0, 19)
  trial.send(0, 21, at(1600, 500))
  expect resend(edit trial, 20, at(500, 500)) == :too_late
  expect trial.receiver.tracks() is [track]
    and track.reports is [report]
    and report.slot == 21
    and report.verdict is :doubtful(points)
    and points.size == 15
    and points.has(at(1605, 505))
}

test "a sale that's entered late keeps the new animal's track, and an earlier slot opens nothing" {
  var trial = Trial()
  trial.stand(0, 0, 20, at(500, 500))
  trial.stand(0, 21, 48, at(1500, 2500))
  expect trial.receiver.drop_tag_before(0, 21) == :revisit(0, 48)
  expect trial.marks(0) == new_track()
  expect resend(edit trial, 20, at(500, 500)) == :too_late
  expect resend(edit trial, 21, at(1500, 2500)) == :repeat

  expect trial.receiver.drop_tag_before(0, 10) == :revisit(21, 48)
  expect trial.marks(0) == new_track()
  expect resend(edit trial, 15, at(500, 500)) == :too_late
}

test "a message with a slot far in the future doesn't shut the new animal out" {
  var trial = Trial()
  trial.stand(0, 0, 20, at(500, 500))
  trial.send(0, 4_000_000, at(500, 500))
  expect trial.receiver.drop_tag_before(0, 21) == :revisit(0, 4_000_000)
  trial.stand(0, 21, 48, at(1500, 2500))
  expect trial.marks(0) == new_track() + "."
}

test "a sale takes away all of the tag's own limits, unless its slot has been forgotten" {
  var trial = Trial()
  for slot in [u32(0), 40] { _ = trial.receiver.change_limits(:tag(0), slot, east()) }
  trial.stand(0, 0, 20, at(3000, 1000))
  trial.stand(0, 21, 48, at(1500, 2500))
  trial.receiver.forget_before(21)

  expect trial.receiver.drop_tag_before(0, 20) == :too_late
  expect trial.marks(0) == marks(conflicts: (21, 48), outside: [32, 48])[21..]

  expect trial.receiver.drop_tag_before(0, 21) == :revisit(21, 48)
  expect trial.marks(0) == new_track()
}

test "a sale shuts just the slots before its own, for a tag that was never heard too" {
  sale = each(u32(0), 1, 21, 0xffff_ffff)
  var trial = Trial()
  expect trial.receiver.drop_tag_before(0, sale) == :nothing_to_revisit
  expect trial.receiver.drop_tag(0) is none
  if sale > 0 {
    expect resend(edit trial, sale - 1, at(500, 500)) == :too_late
  }

  trial.send(0, sale, at(500, 500))
  trial.send(16, 0, at(500, 500))
}

test "a sale doesn't open the slots that a drop without one has shut" {
  var trial = Trial()
  trial.stand(0, 0, 30, at(500, 500))
  expect trial.receiver.drop_tag(0) == (0, 30)
  expect trial.receiver.drop_tag_before(0, 21) == :nothing_to_revisit
  expect resend(edit trial, 30, at(500, 500)) == :too_late
  trial.send(0, 31, at(1500, 2500))
}

test "a sale whose slot was too early is put right by dropping the tag again" {
  var trial = Trial()
  trial.stand(0, 0, 20, at(500, 500))
  trial.stand(0, 21, 48, at(1500, 2500))
  expect trial.receiver.drop_tag_before(0, 18) == :revisit(0, 48)
  expect trial.marks(0) == marks(conflicts: (18, 32), doubtful: [33, 41, 43])[18..]

  expect trial.receiver.drop_tag_before(0, 21) == :revisit(18, 48)
  expect trial.marks(0) == new_track()
}

test "a sale in advance acts at once, and entering it again takes the new animal's limits away" {
  var trial = Trial()
  trial.stand(0, 0, 10, at(500, 500))
  expect trial.receiver.drop_tag_before(0, 21) == :revisit(0, 10)
  expect trial.receiver.tracks() == []
  expect resend(edit trial, 11, at(500, 500)) == :too_late

  _ = trial.receiver.change_limits(:tag(0), 21, east())
  trial.send(0, 32, at(3000, 1000))
  expect trial.marks(0) == "."
  expect trial.receiver.drop_tag_before(0, 21) == :revisit(32, 32)
  expect trial.marks(0) == "o"
}

// A sale may be entered early, late or twice, and with a slot that's wrong or forgotten. Each farm
// is also run with drops that never have a slot.
test "among repeats, changes and forgetting, it's as if a sold animal had never been there" (
  seed: u64,
  is_unruly: Bool,
) {
  var rng = random.new(seed)
  world = World(edit rng, is_unruly).with_few_fixes(edit rng, is_unruly)
  for has_slots in [false, true] {
    var ledger = Ledger(world)
    for sent in (world.sent + world.sent).sorted_by(sent => Int(sent.slot) + rng.below(12)) {
      ledger.receive(sent) catch :damaged { continue }
      match rng.below(30) {
        0 | 1 if has_slots => {
          sale = u32(max(Int(sent.slot) + rng.between(-12, 4), 0))
          _ = ledger.drop_tag_before(sent.tag, sale)
        }
        2 if not has_slots or rng.chance(0.3) => _ = ledger.drop_tag(sent.tag)
        3 | 4 => ledger.forget_before(sent.slot.saturating_sub(u32(rng.below(12))))
        5 => _ = ledger.revise(edit rng)
        else => continue
      }

      ledger.check_tracks()
    }

    ledger.check_tracks()
  }
}
