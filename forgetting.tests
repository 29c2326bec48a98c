// Forgetting old slots, on random farms.

import random
import ./ledger { Ledger }
import ./worlds { World, pick }

test "forgetting changes no later report, and can't be undone by repeats" (
  seed: u64,
  is_unruly: Bool,
) {
  var rng = random.new(seed)
  world = World(edit rng, is_unruly)
  at = rng.below(world.slots.size)
  horizon = world.slots[at].saturating_add(u32(rng.below(2)))
  now = Int(pick(edit rng, world.slots[at..])) + 1
  var ledger = Ledger(world)
  for sent in world.sent.filter(sent => sent.slot < now) {
    ledger.receive(sent) catch :damaged {}
  }

  ledger.forget_before(horizon)
  ledger.forget_before(horizon / 2)
  for sent in world.sent {
    ledger.receive(sent) catch :damaged {}
  }

  expect ledger.receiver.tracks() == world.receiver(world.sent).tracks(horizon)
}

test "without fixes, forgetting still frees old messages and changes no report" (
  seed: u64,
  is_unruly: Bool,
) {
  var rng = random.new(seed)
  world = World(edit rng, is_unruly).with_few_fixes(edit rng, is_unruly)
  var ledger = Ledger(world)
  for sent in world.sent {
    ledger.receive(sent) catch :damaged { continue }
    if not rng.chance(0.3) { continue }
    ledger.forget_before(sent.slot.saturating_sub(u32(rng.below(6))))
    ledger.check_tracks()
    if ledger.receiver.histories.get(sent.tag) is some(history) {
      expect history.count_before(ledger.horizon) <= 4 * world.format.settings.fix_every + 1
    }
  }

  ledger.check_tracks()
}

test "changes that come between forgetting and more messages count as if nothing was forgotten" (
  seed: u64,
  is_unruly: Bool,
) {
  var rng = random.new(seed)
  world = World(edit rng, is_unruly).with_few_fixes(edit rng, is_unruly)
  var ledger = Ledger(world)
  for sent in world.sent {
    ledger.receive(sent) catch :damaged { continue }
    if not rng.chance(0.2) { continue }
    ledger.forget_before(sent.slot.saturating_sub(u32(rng.below(12))))
    _ = ledger.revise(edit rng)
    ledger.check_tracks()
  }
}
