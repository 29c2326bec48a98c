import random
import ./format { Format, Settings }
import ./geometry { Metres, max_metres }
import ./test/farms { inside, ring }

// The speed limit tells one set of limits from another.
fn bounds(max_walk: Metres) -> Bounds {
  limits = inside(ring([(0, 0), (9, 0), (0, 9)]), max_walk, position_error: 0)
  Bounds.new(Format.new(Settings { width: 9, height: 9 }), limits, max_search: 100)
}

test "a tag's own limits come first, then the herd's, and then the initial ones" {
  var schedule = Schedule(bounds(1))
  schedule.set(:tag(7), 5, :back_to_herd)
  schedule.set(:herd, 4, :to(bounds(100)))
  schedule.set(:tag(7), 3, :to(bounds(7)))
  schedule.set(:herd, 2, :to(bounds(10)))
  speeds = [u64(7), 8].map(
    tag => List.filled_by(6, i => Int(schedule.span_at(tag, u32(i)).bounds.max_walk))
  )
  expect speeds == [[1, 1, 10, 7, 7, 100], [1, 1, 10, 10, 100, 100]]
  expect schedule.max_walk(7, 1, 4) == 10 + 7 + 7
}

test "the fastest limit can be summed over every slot" {
  var schedule = Schedule(bounds(max_metres))
  schedule.set(:herd, last_slot, :to(bounds(1)))
  expect schedule.max_walk(0, 0, last_slot) == max_metres * (last_slot - 1) + 1
}

test "it agrees with going through the slots one by one" (seed: u64) {
  var rng = random.new(seed)
  start = if rng.chance(0.5) { 0 } else { last_slot - 11 }
  slots = List.filled_by(12, i => u32(start + i))
  var schedule = Schedule(bounds(1)), standing = Map<(Scope, Slot), Int?>()
  for speed in 2..rng.below(20) {
    (scope, slot) = ([Scope.herd, :tag(0), :tag(1)][rng.below(3)], slots[rng.below(12)])
    expect schedule.has_change(scope, slot) == standing.has((scope, slot))
    if rng.chance(0.2) {
      schedule.set(scope, slot, none)
      _ = standing.swap_remove((scope, slot))
    } else if scope is :tag(_) and rng.chance(0.4) {
      schedule.set(scope, slot, :back_to_herd)
      standing[(scope, slot)] = none
    } else {
      schedule.set(scope, slot, :to(bounds(speed)))
      standing[(scope, slot)] = speed
    }
  }

  var own: Int? = none, herd: Int? = none, speeds = List<Int>()
  for slot in slots {
    if standing.get((:tag(0), slot)) is some(speed) { own = speed }
    if standing.get((:herd, slot)) is some(speed) { herd = speed }
    speeds.push(own else herd else 1)
  }

  for i, slot in slots {
    span = schedule.span_at(0, slot)
    expect span.has(slot)
    for j, other in slots {
      if span.has(other) { expect span.bounds.max_walk == speeds[j] }
      if i <= j {
        expect schedule.max_walk(0, slot, other) == speeds[i + 1..j + 1].sum()
      }
    }
  }
}
