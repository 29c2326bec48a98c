// The slots that a caller is told to ask for again, after a message, a change or a drop.

import random
import ./herdcode { ChangeReceipt, Receiver, Scope, Slot, Tag, Track, Verdict }
import ./ledger { Ledger }
import ./plain { Change }
import ./test/farms { at, both, east, west }
import ./trial { Trial }
import ./worlds { Sent, World, pick }

test "a message's slots to revisit leave out forgotten ones, and may then be none" {
  var trial = Trial()
  trial.stand(0, 0, 10, at(500, 500))
  trial.receiver.forget_before(10)
  trial.send(0, 11, at(500, 500))
  expect trial.receiver.slots_to_revisit(0, 11) == (10, 11)

  trial.receiver.forget_before(12)
  expect trial.receiver.slots_to_revisit(0, 11) is none
}

test "a forgotten message has slots to revisit only while later reports rest on it" {
  var trial = Trial()
  trial.stand(0, 0, 20, at(500, 500))
  trial.receiver.forget_before(18)
  expect trial.receiver.slots_to_revisit(0, 17) == (18, 20)
  expect trial.receiver.slots_to_revisit(0, 5) is none
}

test "the slots to revisit reach past a fix that the change governs, and no further" {
  (first, last, expected) =
    each((17, 31, (16, 32)), (16, 31, (0, 32)), (17, 32, (16, 48)), (48, 60, (32, 48)))
  var trial = Trial()
  trial.follow(0, _ => at(500, 500))
  scope = each(Scope.herd, Scope.tag(0))
  receipt = ChangeReceipt.revisit(u32(expected.0), u32(expected.1))
  _ = trial.receiver.change_limits(scope, u32(last + 1), west())
  expect trial.receiver.change_limits(scope, u32(first), east()) == receipt
  expect trial.receiver.cancel_change(scope, u32(first)) == receipt
}

test "there's nothing to revisit before a tag's messages or after them, but there is in a silence" {
  var trial = Trial()
  for slot in [u32(10), 20] { trial.send(0, slot, at(500, 500)) }
  scope = each(Scope.herd, Scope.tag(0))
  expect trial.receiver.change_limits(scope, 21, both()) == :nothing_to_revisit
  expect trial.receiver.change_limits(scope, 20, both()) == :revisit(10, 20)
  expect trial.receiver.change_limits(scope, 15, both()) == :revisit(10, 20)
  expect trial.receiver.change_limits(scope, 10, both()) == :revisit(10, 20)
  expect trial.receiver.change_limits(scope, 0, both()) == :nothing_to_revisit
  expect trial.receiver.change_limits(:tag(16), 15, both()) == :nothing_to_revisit
}

test "a herd's change doesn't concern a tag while it has its own limits" {
  var trial = Trial()
  trial.follow(0, _ => at(500, 500))
  expect trial.receiver.change_limits(:tag(0), 0, west()) == :revisit(0, 48)
  expect trial.receiver.change_limits(:herd, 1, east()) == :nothing_to_revisit
  expect trial.receiver.return_to_herd(0, 20) == :revisit(16, 48)
  _ = trial.receiver.change_limits(:tag(0), 25, west())
  expect trial.receiver.change_limits(:herd, 1, both()) == :revisit(16, 32)
}

// The slots of the fixes on either side of those in which a change governs a tag.
fn World.fixes_around(self, change: Change, tag: Tag, stored: [Slot]) -> List<Slot> {
  // Who governs can only alter at a change, so these slots include the first and last.
  ends = (@plan.changes + [change]).flat_map(each => [each.slot - 1, each.slot]) + [0xffff_ffff]
  governed = ends.filter(slot => @plan.governs(change, tag, slot)).sorted()
  (first, last) = (governed.first() else return [], governed.last() else return [])
  fixes = stored.filter(slot => @format.is_fix(tag, slot))
  [
    fixes.last_where(slot => slot < first) else stored[0],
    fixes.first_where(slot => slot > last) else stored[stored.size - 1],
  ]
}

test "the slots to revisit have all that a change altered, and end at the fixes around it" (
  seed: u64,
  is_unruly: Bool,
) {
  var rng = random.new(seed)
  world = World(edit rng, is_unruly)
  var ledger = Ledger(world)
  for sent in world.sent {
    ledger.receive(sent) catch :damaged {}
  }

  for _ in 0..8 {
    before = ledger.receiver.tracks()

    // The ledger checks that they have all that it altered.
    (change, receipt) = ledger.revise(edit rng)
    if receipt is :revisit(first, last) {
      fixes = before.flat_map(track => {
        ledger.world.fixes_around(change, track.tag, track.reports.map(each => each.slot))
      })

      expect fixes.any(slot => slot <= first) and fixes.any(slot => slot >= last)
    }
  }
}

// Each report but those of one tag, with its points from south to north.
fn others_unranked(receiver: Receiver, tag: Tag) -> List<Track> {
  var tracks = receiver.tracks().filter(track => track.tag != tag)
  for edit track in tracks {
    for edit report in track.reports {
      if edit report.verdict is :doubtful(several) | :conflict(several) {
        several.sort_by(point => (point.y, point.x))
      }
    }
  }

  tracks
}

test "a drop only reorders other tags' points, and only in the slots to revisit" (
  seed: u64,
  is_unruly: Bool,
) {
  var rng = random.new(seed)
  var world = World(edit rng, is_unruly)
  if rng.chance(0.5) { world = world.with_few_fixes(edit rng, is_unruly) }
  var before = world.receiver(world.sent)
  if rng.chance(0.5) { before.forget_before(pick(edit rng, world.slots)) }
  for tag in Set.of(world.sent.map(sent => sent.tag)) {
    var after = copy before
    revisit = after.drop_tag(tag)
    expect others_unranked(after, tag) == others_unranked(before, tag)

    reports = before.tracks().filter(track => track.tag == tag).flat_map(track => track.reports)
    expect revisit == reports.last().map(last => (reports[0].slot, last.slot))
    for slot in world.slots {
      expect after.slots_to_revisit(tag, slot) is none
      expect after.tracks(slot, slot) == before.tracks(slot, slot)
        or (revisit is some((first, last)) and first <= slot <= last)
    }
  }
}

fn reports_by_slot(tracks: [Track]) -> Map<(Tag, Slot), Verdict> {
  var verdicts = Map<(Tag, Slot), Verdict>()
  for track in tracks {
    for report in track.reports { verdicts[(track.tag, report.slot)] = report.verdict }
  }

  verdicts
}

fn slots_in(receipt: ChangeReceipt) -> (Slot, Slot)? {
  if receipt is :revisit(first, last) { (first, last) } else { none }
}

// Takes in messages, and keeps a copy of the tracks by replacing just the slots that it's told to.
// With other calls, it also forgets, and sometimes makes another call in place of a message.
fn keep_a_copy(edit rng: random.Rng, world: World, arrivals: [Sent], has_other_calls: Bool) {
  var ledger = Ledger(world)
  var shown = Map<(Tag, Slot), Verdict>(), archive = Map<(Tag, Slot), Verdict>()
  for sent in arrivals {
    nearby = sent.slot.saturating_sub(u32(rng.below(8)))
    if has_other_calls and rng.chance(0.2) {
      ledger.forget_before(nearby)
      archive = copy shown
      archive.retain(((_, slot), _) => slot < ledger.horizon)
    }

    revisit = match rng.below(30) {
      0 if has_other_calls => ledger.drop_tag(sent.tag)
      1 if has_other_calls => slots_in(ledger.drop_tag_before(sent.tag, nearby))
      2 | 3 if has_other_calls => slots_in(ledger.revise(edit rng).1)
      4 | 5 if has_other_calls => ledger.receiver.slots_to_revisit(sent.tag, nearby)
      else => {
        ledger.receive(sent) catch :damaged { continue }
        ledger.receiver.slots_to_revisit(sent.tag, sent.slot)
      }
    }

    if revisit is some((first, last)) {
      shown.retain(((_, slot), _) => slot < first or slot > last)
      for key, verdict in reports_by_slot(ledger.receiver.tracks(first, last)) {
        shown[key] = verdict
      }
    }

    var expected = reports_by_slot(ledger.receiver.tracks())
    for key, verdict in archive { expected[key] = verdict }
    expect shown == expected
  }
}

test "a copy that's replaced where any call says stays up to date, and keeps what was forgotten" (
  seed: u64,
  is_unruly: Bool,
) {
  var rng = random.new(seed)
  var world = World(edit rng, is_unruly)
  rng.shuffle(edit world.sent)
  keep_a_copy(edit rng, world, world.sent, has_other_calls: false)

  // Once slots are forgotten, messages have to come nearly in order, or most would be too late.
  if rng.chance(0.5) { world = world.with_few_fixes(edit rng, is_unruly) }
  nearly_in_order = world.sent.sorted_by(sent => Int(sent.slot) + rng.below(8))
  keep_a_copy(edit rng, world, nearly_in_order, has_other_calls: true)
}
