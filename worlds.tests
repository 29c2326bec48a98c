// Small random farms, on which the whole package is compared with the plain version and the truth.

import random
import ./herdcode { Format, Limits, Message, Point, Receiver, Settings, Slot, Tag, Verdict }
import ./plain { Land, Sighting, Spot }

const side = 40
const slots = 12

data Sent { tag: Tag, slot: Slot, position: Point, message: Message }

data World { format: Format, land: Land, max_walk: Int, sent: List<Sent> }

// The paddock is an L, and the pond is in its corner.
const paddock: List<Spot> = [(2, 2), (38, 2), (38, 20), (20, 20), (20, 38), (2, 38)]
const pond: List<Spot> = [(6, 6), (16, 6), (16, 16), (6, 16)]

fn is_pasture(x: Int, y: Int) -> Bool {
  2 <= x <= 38 and 2 <= y <= 38 and (x <= 20 or y <= 20) and not (6 < x < 16 and 6 < y < 16)
}

fn nudged(edit rng: random.Rng, from: Spot, metres: Int) -> Spot {
  loop {
    (x, y) = (rng.between(-metres, metres), rng.between(-metres, metres))
    if x * x + y * y <= metres * metres { return (from.0 + x, from.1 + y) }
  }
}

// Three animals wander, and a quarter of their messages are lost. Unruly ones sometimes jump to
// anywhere on the map, or have a bit of a message flipped.
fn World.new(edit rng: random.Rng, is_unruly: Bool) -> World {
  check_bits = rng.between(0, 2)
  format = Format.new(Settings {
    width: side,
    height: side,
    cell_size: rng.between(2, 4),
    report_bits: check_bits + rng.between(3, 5),
    check_bits,
    fix_every: rng.between(1, 9),
  })

  cell_size = format.settings.cell_size
  land = Land { paddocks: [paddock], exclusions: [pond], cell_size, error: rng.between(0, 2) }
  max_walk = rng.between(0, 6)
  var sent = List<Sent>()
  for _ in 0..3 {
    tag = rng.next()
    var place = (rng.between(16, 20), rng.between(2, 38))
    for slot in 0..slots {
      next = nudged(edit rng, place, max_walk)
      if is_pasture(next.0, next.1) { place = next }
      if is_unruly and rng.chance(0.08) { place = (rng.between(2, 38), rng.between(2, 38)) }
      (x, y) = nudged(edit rng, place, land.error)
      var message = format.encode(tag, u32(slot), Point { x, y })
      if is_unruly and rng.chance(0.03) { message.bits ^= u64(1) << rng.below(message.size) }
      if rng.chance(0.75) {
        sent.push(Sent { tag, slot: u32(slot), position: Point { x, y }, message })
      }
    }
  }

  World { format, land, max_walk, sent }
}

fn points(ring: [Spot]) -> List<Point> { ring.map(((x, y)) => Point { x, y }) }

fn World.receiver(self, arrivals: [Sent]) -> Receiver {
  var receiver = Receiver.new(@format, Limits {
    paddocks: [points(paddock)],
    exclusions: [points(pond)],
    max_walk: @max_walk,
    position_error: @land.error,
  })

  for each in arrivals {
    _ = receiver.receive(each.tag, each.slot, each.message) catch :damaged { continue }
  }

  receiver
}

fn World.sighting(self, sent: Sent) -> Sighting {
  size = @land.cell_size
  var cells = List<Spot>()
  for row in 0..=side / size {
    for column in 0..=side / size {
      message = @format.encode(sent.tag, sent.slot, Point { x: column * size, y: row * size })
      if message == sent.message { cells.push((column, row)) }
    }
  }

  Sighting { slot: sent.slot, is_fix: @format.is_fix(sent.tag, sent.slot), cells }
}

fn World.cells(self, places: [Point]) -> List<Spot> {
  places.map(point => (point.x / @land.cell_size, point.y / @land.cell_size)).sorted()
}

test "the candidates are exactly those that satisfy the limits" (seed: u64, is_unruly: Bool) {
  var rng = random.new(seed)
  world = World(edit rng, is_unruly)
  for track in world.receiver(world.sent).tracks() {
    sightings = world.sent
      .filter(sent => sent.tag == track.tag and track.reports.any(each => each.slot == sent.slot))
      .map(sent => world.sighting(sent))
    for i, report in track.reports {
      expected = world.land.candidates(world.max_walk, sightings, i).sorted()
      match report.verdict {
        :certain(point) => expect world.cells([point]) == expected
        :doubtful(several) => expect several.size > 1 and world.cells(several) == expected
        :conflict(_) => expect expected == []
        :outside(point) => {
          expect sightings[i].is_fix and world.cells([point]) == sightings[i].cells
          expect not world.land.allows(sightings[i].cells[0])
        }
      }
    }
  }
}

test "an animal that keeps to the limits is never ruled out, as each message arrives" (seed: u64) {
  var rng = random.new(seed)
  var world = World(edit rng, is_unruly: false)
  rng.shuffle(edit world.sent)
  for count in 0..=world.sent.size {
    tracks = world.receiver(world.sent[..count]).tracks()
    expect tracks.sum(track => track.reports.size) == count
    for sent in world.sent[..count] {
      track = tracks.first_where(each => each.tag == sent.tag) else panic("a tag is missing")
      report =
        track.reports.first_where(each => each.slot == sent.slot) else panic("a slot is missing")
      truth = world.cells([sent.position])[0]
      expect match report.verdict {
        :certain(point) => world.cells([point]) == [truth]
        :doubtful(several) => world.cells(several).has(truth)
        :conflict(_) | :outside(_) => false
      }
    }
  }
}

test "repeats and the order of arrival make no difference" (seed: u64, is_unruly: Bool) {
  var rng = random.new(seed)
  world = World(edit rng, is_unruly)
  var arrivals = world.sent + world.sent + rng.sample(world.sent, world.sent.size / 2)
  rng.shuffle(edit arrivals)
  expect world.receiver(arrivals).tracks() == world.receiver(world.sent).tracks()
}

test "asking for one slot gives the same answer as asking for all" (seed: u64, is_unruly: Bool) {
  var rng = random.new(seed)
  world = World(edit rng, is_unruly)
  receiver = world.receiver(world.sent)
  all = receiver.tracks()
  for slot in 0..slots {
    expect receiver.tracks(u32(slot), u32(slot)).flat_map(track => track.reports)
      == all.flat_map(track => track.reports.filter(report => report.slot == slot))
  }
}

test "a copy that's updated only where told stays up to date" (seed: u64, is_unruly: Bool) {
  var rng = random.new(seed)
  var world = World(edit rng, is_unruly)
  rng.shuffle(edit world.sent)
  var receiver = world.receiver([]), shown = Map<(Tag, Slot), Verdict>()
  for sent in world.sent {
    _ = receiver.receive(sent.tag, sent.slot, sent.message) catch :damaged { continue }
    (first, last) = receiver.slots_to_revisit(sent.tag, sent.slot) else panic("it was just stored")
    for track in receiver.tracks(first, last) {
      for report in track.reports { shown[(track.tag, report.slot)] = report.verdict }
    }

    for track in receiver.tracks() {
      expect track.reports.all(report => shown.get((track.tag, report.slot)) == report.verdict)
    }
  }
}

test "forgetting changes no later report, and can't be undone by repeats" (
  seed: u64,
  is_unruly: Bool,
) {
  var rng = random.new(seed)
  world = World(edit rng, is_unruly)
  horizon = u32(rng.between(0, slots))
  now = rng.between(horizon, slots)
  var receiver = world.receiver(world.sent.filter(sent => sent.slot < now))
  receiver.forget_before(horizon)
  receiver.forget_before(horizon / 2)
  for sent in world.sent {
    receipt = receiver.receive(sent.tag, sent.slot, sent.message) catch :damaged { continue }
    expect (receipt is :too_late) == (sent.slot < horizon)
  }

  expect receiver.tracks() == world.receiver(world.sent).tracks(horizon)
}
