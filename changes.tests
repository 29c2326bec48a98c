// Limits that change with time.

import random
import ./herdcode { Limits, Options, Point, Receiver, Scope }
import ./test/farms { at, both, east, farm, inside, rectangle, ring, west }
import ./trial { Trial, marks }
import ./worlds { World }

// Tag 0 goes to the east paddock, and tag 16 is left behind.
fn Trial.walk_east(edit self) {
  @follow(0, slot => at(1700 + 50 * min(slot, 16), 1000))
  @follow(16, _ => at(1000, 1000))
}

fn rotated() -> Trial {
  var trial = Trial()
  trial.walk_east()
  _ = trial.receiver.change_limits(:herd, 1, both())
  _ = trial.receiver.change_limits(:herd, 17, east())
  trial
}

test "a rotation follows the cow that moved, and shows up the one that was left behind" {
  var unchanged = Trial()
  unchanged.walk_east()
  expect unchanged.marks(0) == marks(conflicts: (0, 48), outside: [16, 32, 48])
  expect rotated().marks(0) == marks()
  expect rotated().marks(16) == marks(conflicts: (16, 48), outside: [32, 48], doubtful: [14])
}

test "a rotation may be given in either order, and before or after the messages" {
  var trial = Trial(), changes = [(u32(1), both()), (u32(17), east())]
  if each(true, false) { changes.reverse() }
  is_in_advance = each(true, false)
  if not is_in_advance { trial.walk_east() }
  for (slot, limits) in changes { _ = trial.receiver.change_limits(:herd, slot, limits) }
  if is_in_advance { trial.walk_east() }
  expect trial.receiver.tracks() == rotated().receiver.tracks()
}

test "an animal's own limits come first, until it's put back to the herd's" {
  var trial = rotated()
  _ = trial.receiver.change_limits(:tag(16), 10, west())
  expect trial.marks(16) == marks(doubtful: [14, 46]) and trial.marks(0) == marks()
  before = trial.receiver.tracks()

  _ = trial.receiver.return_to_herd(16, 40)
  expect trial.marks(16) == marks(conflicts: (32, 47), outside: [48], doubtful: [14])
  expect trial.marks(0) == marks()

  _ = trial.receiver.cancel_change(:tag(16), 40)
  expect trial.receiver.tracks() == before
}

test "cancelling a change that isn't there does nothing" {
  var trial = rotated()
  (scope, slot) = each((Scope.herd, u32(16)), (Scope.herd, u32(18)), (Scope.tag(16), u32(17)))
  expect trial.receiver.cancel_change(scope, slot) == :nothing_to_revisit
  expect trial.receiver.tracks() == rotated().receiver.tracks()
}

test "a muster can be entered afterwards, and replaced" {
  var trial = Trial()
  trial.follow(0, slot => at(500, 500 + 250 * (slot - 19).clamp(0, 8)))
  (before, was) = (trial.receiver.tracks(), trial.marks(0))
  expect was[16..33] == "x".repeat(17)

  _ = trial.receiver.change_limits(:herd, 28, west())
  expect trial.receiver.change_limits(:herd, 20, Limits { ..west(), max_walk: 300 })
    == :revisit(16, 32)
  expect trial.marks(0)[16..33] == marks(doubtful: [21, 22, 24])[16..33]
  reports = trial.receiver.tracks()[0].reports
  expect reports[..16] == before[0].reports[..16] and reports[33..] == before[0].reports[33..]

  expect trial.receiver.change_limits(:herd, 20, west()) == :revisit(16, 32)
  expect trial.receiver.tracks() == before
}

test "the speed limits of silent slots count, and their position errors don't" {
  (north, expected) = each((2360, ".."), (2370, "xx"))
  var trial = Trial()
  trial.send(0, 0, at(500, 500))
  trial.send(0, 16, at(500, north))
  for (slot, max_walk, position_error) in [(5, 300, 500), (7, 0, 10), (9, 100, 40)] {
    _ = trial.receiver.change_limits(:herd, u32(slot), Limits {
      ..west(),
      max_walk,
      position_error,
    })
  }

  expect trial.marks(0) == expected
}

test "a stray is found by giving it the whole map" {
  var trial = Trial()
  trial.follow(0, slot => at(max(500 - 20 * slot, 50), 1000))
  trial.follow(16, slot => at(max(500 - 20 * slot, 50), 1200))
  other = trial.marks(16)
  lost = marks(conflicts: (16, 48), outside: [32, 48])
  expect trial.marks(0)[16..] == lost[16..] and other[16..] == lost[16..]

  _ = trial.receiver.change_limits(:tag(0), 1, inside(rectangle(0, 0, 4000, 3000)))
  expect trial.marks(0) == marks(doubtful: [2, 8, 18, 43, 46, 47])
  expect trial.marks(16) == other
}

test "changes in forgotten slots still count, and it's too late to alter them" {
  still = Limits { ..west(), max_walk: 0 }
  var trial = Trial(still)
  for tag in [u64(0), 16] { trial.send(tag, 0, at(500, 500)) }
  _ = trial.receiver.change_limits(:herd, 10, west())
  _ = trial.receiver.change_limits(:herd, 20, still)
  trial.receiver.forget_before(40)
  trial.send(0, 48, at(500, 1530))
  trial.send(16, 48, at(500, 1540))
  expect trial.marks(0) == "." and trial.marks(16) == "x"

  expect trial.receiver.change_limits(:herd, 39, west()) == :too_late
  expect trial.receiver.change_limits(:herd, 39, Limits { ..west(), paddocks: [] }) == :too_late
  expect trial.receiver.return_to_herd(16, 39) == :too_late
  expect trial.receiver.cancel_change(:herd, 20) == :too_late
  expect trial.receiver.cancel_change(:herd, 21) == :too_late
  expect trial.marks(0) == "." and trial.marks(16) == "x"

  expect trial.receiver.change_limits(:herd, 40, west()) == :revisit(40, 48)
  expect trial.marks(0) == "." and trial.marks(16) == "."
}

test "a change is refused as a new receiver would be, and alters nothing" {
  var trial = rotated()
  scope = each(Scope.herd, Scope.tag(0))
  crossed = inside(ring([(200, 200), (3800, 200), (200, 2800), (3800, 2800)]))
  expect Receiver.new(farm(), crossed) fails :crosses_itself(a, b)
    and trial.receiver.change_limits(scope, 17, crossed) fails :crosses_itself(c, d)
    and (a, b) == (c, d)
  expect trial.receiver.change_limits(scope, 17, Limits {
    ..east(),
    paddocks: [],
  }) fails :no_paddock

  off_map = inside(ring([(200, 200), (3800, 200), (5000, 2800), (200, 2800)]))
  expect trial.receiver.change_limits(scope, 17, off_map) fails :corner_off_map(Point {
    x: 5000,
    y: 2800,
  })

  expect trial.receiver.tracks() == rotated().receiver.tracks()
}

test "a change keeps to the receiver's max_search" {
  options = Options { max_search: 300 }
  var receiver = Receiver.new(farm(), west(), options)
  expect Receiver.new(farm(), both(), options) fails :search_too_large(cells)
    and receiver.change_limits(:herd, 1, both()) fails :search_too_large(same)
    and same == cells
}

test "the tracks depend only on which changes stand" (seed: u64, is_unruly: Bool) {
  var rng = random.new(seed)
  var world = World(edit rng, is_unruly)
  rng.shuffle(edit world.sent)
  var receiver = world.receiver([])
  for sent in copy world.sent {
    if rng.chance(0.3) { _ = world.revise(edit rng, edit receiver) }
    _ = receiver.receive(sent.tag, sent.slot, sent.message) catch :damaged { continue }
  }

  rng.shuffle(edit world.plan.changes)
  expect receiver.tracks() == world.receiver(world.sent).tracks()
}
