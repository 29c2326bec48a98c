// The verdicts on random farms, against the plain version and the truth.

import random
import ./herd
import ./herdcode { Point, Settings }
import ./plain { Sighting, Spot }
import ./worlds { Sent, World, bounds }

// Every cell of the map that's near a paddock. A cell is wider than the position error, so these
// include all that the fence could allow.
fn World.nearby_cells(self) -> List<Spot> {
  Settings { width, height, cell_size, .. } = @format.settings
  var cells = Set<Spot>()
  for ring in @land.paddocks {
    (low, high) = bounds(ring)
    for row in max(low.1 / cell_size - 3, 0)..=min(high.1 / cell_size + 3, height / cell_size) {
      for column in max(low.0 / cell_size - 3, 0)..=min(high.0 / cell_size + 3, width / cell_size) {
        cells.add((column, row))
      }
    }
  }

  cells.keys()
}

fn World.would_send(self, sent: Sent, cell: Spot) -> Bool {
  corner = Point { x: cell.0 * @land.cell_size, y: cell.1 * @land.cell_size }
  @format.encode(sent.tag, sent.slot, corner) == sent.message
}

fn World.sighting(self, sent: Sent, cells: [Spot]) -> Sighting {
  Sighting {
    slot: sent.slot,
    is_fix: @format.is_fix(sent.tag, sent.slot),
    cells: cells.filter(cell => @would_send(sent, cell)),
  }
}

fn World.cells(self, places: [Point]) -> List<Spot> {
  places.map(point => (point.x / @land.cell_size, point.y / @land.cell_size)).sorted()
}

test "the candidates are exactly those that satisfy the limits" (seed: u64, is_unruly: Bool) {
  var rng = random.new(seed)
  world = World(edit rng, is_unruly)
  nearby = world.nearby_cells()
  for track in world.receiver(world.sent).tracks() {
    heard = world.sent.filter(
      sent => sent.tag == track.tag and track.reports.any(each => each.slot == sent.slot)
    )
    sightings = heard.map(sent => world.sighting(sent, nearby))
    for i, report in track.reports {
      expected = world.plan.candidates(track.tag, sightings, i).sorted()
      land = world.plan.terms(track.tag, report.slot).land
      match report.verdict {
        :certain(point) => expect world.cells([point]) == expected
        :doubtful(several) => expect several.size > 1 and world.cells(several) == expected
        :conflict(guesses) => {
          expect expected == []
          fenced = sightings[i].cells.filter(cell => land.allows(cell))
          (first, last) = plain.fixes_around(sightings, i)
          is_overdue =
            sightings[last].slot - sightings[first].slot > 4 * world.format.settings.fix_every
          expect guesses.is_empty()
            == (fenced.is_empty() or (is_overdue and not sightings[i].is_fix))
          expect world.cells(guesses).all(cell => fenced.has(cell))
        }
        :outside(point) => {
          cell = world.cells([point])[0]
          expect sightings[i].is_fix and world.would_send(heard[i], cell)
          expect not land.allows(cell)
        }
      }
    }
  }
}

test "an animal that keeps to the limits is never ruled out, as each message arrives" (seed: u64) {
  var rng = random.new(seed)
  var world = World(edit rng, is_unruly: false)
  rng.shuffle(edit world.sent)
  for count in 0..=world.sent.size {
    tracks = world.receiver(world.sent[..count]).tracks()
    expect tracks.sum(track => track.reports.size) == count
    for sent in world.sent[..count] {
      track = tracks.first_where(each => each.tag == sent.tag) else panic("a tag is missing")
      report =
        track.reports.first_where(each => each.slot == sent.slot) else panic("a slot is missing")
      truth = world.cells([sent.position])[0]
      expect match report.verdict {
        :certain(point) => world.cells([point]) == [truth]
        :doubtful(several) => world.cells(several).has(truth)
        :conflict(_) | :outside(_) => false
      }
    }
  }
}

test "candidates go from south to north, until the herd within the chosen radius ranks them" (
  seed: u64,
  is_unruly: Bool,
) {
  var rng = random.new(seed)
  world = World(edit rng, is_unruly)
  var expected = World { ..world, herd_radius: 0 }.receiver(world.sent).tracks()
  for report in expected.flat_map(track => track.reports) {
    if report.verdict is :doubtful(several) | :conflict(several) {
      expect several == several.sorted_by(point => (point.y, point.x))
    }
  }

  herd.rank(edit expected, world.herd_radius, world.max_votes)
  expect world.receiver(world.sent).tracks() == expected
}

test "repeats and the order of arrival make no difference" (seed: u64, is_unruly: Bool) {
  var rng = random.new(seed)
  world = World(edit rng, is_unruly)
  var arrivals = world.sent + world.sent + rng.sample(world.sent, world.sent.size / 2)
  rng.shuffle(edit arrivals)
  expect world.receiver(arrivals).tracks() == world.receiver(world.sent).tracks()
}

test "asking for one slot gives the same answer as asking for all" (seed: u64, is_unruly: Bool) {
  var rng = random.new(seed)
  world = World(edit rng, is_unruly)
  receiver = world.receiver(world.sent)
  all = receiver.tracks()
  for slot in world.slots {
    expect receiver.tracks(slot, slot).flat_map(track => track.reports)
      == all.flat_map(track => track.reports.filter(report => report.slot == slot))
  }
}
