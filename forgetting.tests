// Forgetting old slots, on random farms.

import random
import ./worlds { Sent, World, pick }

test "forgetting changes no later report, and can't be undone by repeats" (
  seed: u64,
  is_unruly: Bool,
) {
  var rng = random.new(seed)
  world = World(edit rng, is_unruly)
  at = rng.below(world.slots.size)
  horizon = world.slots[at].saturating_add(u32(rng.below(2)))
  now = Int(pick(edit rng, world.slots[at..])) + 1
  var receiver = world.receiver(world.sent.filter(sent => sent.slot < now))
  receiver.forget_before(horizon)
  receiver.forget_before(horizon / 2)
  for sent in world.sent {
    receipt = receiver.receive(sent.tag, sent.slot, sent.message) catch :damaged { continue }
    expect (receipt is :too_late) == (sent.slot < horizon)
  }

  expect receiver.tracks() == world.receiver(world.sent).tracks(horizon)
}

test "without fixes, forgetting still frees old messages and changes no report" (
  seed: u64,
  is_unruly: Bool,
) {
  var rng = random.new(seed)
  world = World(edit rng, is_unruly).with_few_fixes(edit rng, is_unruly)
  var forgetful = world.receiver([]), complete = world.receiver([]), horizon = u32(0)
  for sent in world.sent {
    receipt = forgetful.receive(sent.tag, sent.slot, sent.message) catch :damaged { continue }
    if receipt is :stored { _ = complete.receive(sent.tag, sent.slot, sent.message) }
    if rng.chance(0.3) {
      slot = sent.slot.saturating_sub(u32(rng.below(6)))
      forgetful.forget_before(slot)
      horizon = max(horizon, slot)
      expect forgetful.tracks() == complete.tracks(horizon)

      held = forgetful.histories.get(sent.tag).map(history => history.count_before(horizon)) else 0
      expect held <= 4 * world.format.settings.fix_every + 1
    }
  }

  expect forgetful.tracks() == complete.tracks(horizon)
}

test "changes that come between forgetting and more messages count as if nothing was forgotten" (
  seed: u64,
  is_unruly: Bool,
) {
  var rng = random.new(seed)
  var world = World(edit rng, is_unruly).with_few_fixes(edit rng, is_unruly)
  var forgetful = world.receiver([]), stored = List<Sent>(), horizon = u32(0)
  for sent in copy world.sent {
    receipt = forgetful.receive(sent.tag, sent.slot, sent.message) catch :damaged { continue }
    if receipt is :stored { stored.push(sent) }
    if not rng.chance(0.2) { continue }
    horizon = max(horizon, sent.slot.saturating_sub(u32(rng.below(12))))
    forgetful.forget_before(horizon)
    before = forgetful.tracks()
    (change, answer) = world.revise(edit rng, edit forgetful)
    expect (answer is :too_late) == (change.slot < horizon)
    after = forgetful.tracks()
    expect after == world.receiver(stored).tracks(horizon)
    for i, track in after {
      for j, report in track.reports {
        expect report == before[i].reports[j]
          or (answer is :revisit(first, last) and horizon <= first <= report.slot <= last)
      }
    }
  }
}
