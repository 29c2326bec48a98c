import random
import ./fence { Edge }
import ./format { Settings }
import ./geometry { Point, cell_at, max_metres }
import ./plain { Spot }
import ./test/farms { at, farm, inside, rectangle, ring }
import ./trial { Trial }

const spot = Point { x: 1234, y: 567 }

fn limits(paddock: [Point]) -> Limits { inside(paddock, position_error: 5) }

fn fresh() -> Receiver { Receiver.new(farm(), limits(rectangle(0, 0, 4000, 3000))) }

test "limits that describe no usable land are refused" {
  triangle = limits(ring([(0, 0), (9, 0), (0, 9)]))
  expect Receiver.new(farm(), Limits { ..triangle, paddocks: [] }) fails :no_paddock
  expect Receiver.new(farm(), limits(ring([(0, 0), (9, 0)]))) fails :too_few_corners
  expect Receiver.new(farm(), Limits { ..triangle, exclusions: [[]] }) fails :too_few_corners
  expect Receiver.new(farm(), limits(ring([(0, 0), (4001, 0), (0, 9)]))) fails :corner_off_map(
    Point { x: 4001, y: 0 }
  )
}

test "a paddock that crosses itself is refused, with the two edges" {
  crossed = limits(ring([(200, 200), (3800, 200), (200, 2800), (3800, 2800)]))
  expect Receiver.new(farm(), crossed) fails refusal
    and "{refusal}"
      == "a paddock or an exclusion crosses itself, where the edge from (3800, 200) "
        + "to (200, 2800) meets the edge from (3800, 2800) to (200, 200)"
  expect Receiver.new(farm(), limits(rectangle(200, 200, 3800, 2800))) succeeds
}

test "an exclusion that crosses itself is refused, wherever it's listed" {
  good = limits(rectangle(200, 200, 3800, 2800))
  pond = rectangle(500, 500, 700, 700)
  crossed = ring([(1000, 1000), (1200, 1200), (1200, 1000), (1000, 1200)])
  exclusions: List<List<Point>> = if each(true, false) { [crossed] } else { [pond, crossed] }
  expect Receiver.new(farm(), Limits { ..good, exclusions }) fails :crosses_itself(_, _)
}

test "a ring may repeat a corner, have corners in a line, or touch itself" {
  shapes: List<List<Spot>> = [
    [(200, 200), (2000, 200), (3800, 200), (3800, 2800), (3800, 2800), (200, 2800), (200, 200)],
    [(200, 200), (3800, 200), (2000, 1500), (3800, 2800), (200, 2800), (2000, 1500)],
    [(200, 200), (3800, 200), (3800, 2800), (2000, 200), (200, 2800)],
  ]

  (shape, candidates) = each((0, 22), (1, 13), (2, 12))
  var receiver = Receiver.new(farm(), inside(ring(shapes[shape])))
  _ = receiver.receive(0, 1, farm().encode(0, 1, spot))
  expect receiver.tracks()[0].reports[0].verdict is :doubtful(points)
    and points.size == candidates
    and points.has(Point { x: 1235, y: 565 })
}

test "a ring that crosses itself is the last reason for a refusal" {
  off_map = limits(ring([(200, 200), (3800, 200), (200, 2800), (5000, 2800)]))
  expect Receiver.new(farm(), off_map) fails :corner_off_map(Point { x: 5000, y: 2800 })

  crossed = limits(ring([(200, 200), (3800, 200), (200, 2800), (3800, 2800)]))
  expect Receiver.new(farm(), Limits { ..crossed, exclusions: [[]] }) fails :too_few_corners
  expect Receiver.new(farm(), crossed, Options { max_search: 1 }) fails :search_too_large(_)
}

fn ends(edge: Edge) -> (Spot, Spot) { ((edge.from.x, edge.from.y), (edge.to.x, edge.to.y)) }

// With few places for corners, many rings repeat one, run back along an edge or touch themselves.
test "limits are refused just when a ring crosses itself, and the refusal says where" (seed: u64) {
  var rng = random.new(seed)
  side = max_metres
  format = Format.new(Settings { width: side, height: side, cell_size: side / 9 })
  for (places, step) in [(2, 1), (4, 1), (3, side / 3), (side, 1)] {
    rings = List.filled_by(rng.between(1, 3), _ => {
      List.filled_by(rng.between(3, 6), _ => {
        (rng.between(0, places) * step, rng.between(0, places) * step)
      })
    })

    (all, count) = (rings.map(corners => ring(corners)), rng.between(1, rings.size))
    land = Limits { ..limits([]), paddocks: copy all[..count], exclusions: copy all[count..] }
    crossings = rings.flat_map(corners => plain.crossings(corners))
    if crossings.is_empty() {
      expect Receiver.new(format, land) succeeds
    } else {
      expect Receiver.new(format, land) fails :crosses_itself(first, second)
        and crossings.has((ends(first), ends(second)))
    }
  }
}

test "a message is stored once, and another for its slot is refused" {
  var receiver = fresh()
  slot = u32(each(0, 1))
  message = farm().encode(0, slot, spot)
  expect receiver.receive(0, slot, message) == :stored
  before = copy receiver.histories
  expect receiver.receive(0, slot, message) == :repeat
  expect receiver.receive(0, slot, farm().encode(0, slot, Point { x: 9, y: 9 })) fails :differs
  expect receiver.histories[0].held() == before[0].held()
}

test "a message of the wrong size, or with bits beyond its size, is refused" {
  var receiver = fresh()
  expect receiver.receive(0, 1, farm().encode(0, 0, spot)) fails :wrong_size
  expect receiver.receive(0, 0, farm().encode(0, 1, spot)) fails :wrong_size
  expect receiver.receive(0, 1, Message { bits: 1 << 12, size: 12 }) fails :damaged

  // This slot's grid is 11 by 23, so its digits stop at 252.
  expect receiver.receive(0, 1, Message { bits: 253, size: 12 }) fails :damaged
  expect receiver.histories.is_empty()
}

test "a fix with a flipped bit is refused, and doesn't keep the good copy out" {
  var receiver = fresh()
  fix = farm().encode(0, 0, spot)
  for bit in 0..32 {
    expect receiver.receive(0, 0, Message {
      ..fix,
      bits: fix.bits ^ (u64(1) << bit),
    }) fails :damaged
  }

  expect receiver.receive(0, 0, fix) == :stored
}

test "bytes are the same message as bits" {
  var receiver = fresh()
  slot = u32(each(0, 1))
  message = farm().encode(0, slot, spot)
  expect receiver.receive_bytes(0, slot, message.bytes()) == :stored
  expect receiver.receive(0, slot, message) == :repeat
  expect receiver.receive_bytes(0, slot, message.bytes() + [u8(0)]) fails :wrong_size
  expect receiver.receive_bytes(0, slot, []) fails :wrong_size
  expect receiver.receive_bytes(0, 2, [0, 0x10]) fails :damaged
}

test "the slot given to forget_before is the first that's still taken in" {
  var receiver = fresh()
  receiver.forget_before(5)
  (slot, receipt) = each((u32(4), Receipt.too_late), (u32(5), Receipt.stored))
  message = farm().encode(0, slot, spot)
  expect receiver.receive_bytes(0, slot, message.bytes()) == receipt
  expect receiver.receive(1, slot, farm().encode(1, slot, spot)) == receipt
  expect receiver.tracks().size == if receipt is :stored { 2 } else { 0 }
}

test "for a forgotten slot, only the wrong number of bytes is refused, and the rest is too late" {
  var trial = Trial()
  trial.stand(0, 0, 20, at(500, 500))
  trial.receiver.forget_before(18)
  expect trial.receiver.receive_bytes(0, 5, [0, 0, 0]) fails :wrong_size
  expect trial.receiver.receive_bytes(0, 5, [0, 0]) == :too_late
  expect trial.receiver.receive(0, 5, Message { bits: 0, size: 24 }) == :too_late
}

test "noise is stored or refused, and can be resolved" (noise: List<(Tag, Slot, List<u8>)>) {
  var receiver = fresh(), stored = 0
  for (tag, slot, bytes) in noise {
    receipt = receiver.receive_bytes(tag, slot, bytes) catch _ { continue }
    if receipt is :stored { stored += 1 }
  }

  expect receiver.tracks().sum(each => each.reports.size) == stored
}

test "a receiver that forgets keeps only a stretch for each tag" {
  var receiver = fresh()
  for slot in 0..1000 {
    _ = receiver.receive(0, u32(slot), farm().encode(0, u32(slot), spot))
    receiver.forget_before(u32(slot))
    expect receiver.histories[0].held().size <= 17
  }
}

const resting_place = Point { x: 2000, y: 2000 }

fn square_farm(max_walk: Metres) -> Receiver {
  format = Format.new(Settings { width: 4000, height: 4000 })
  Receiver.new(format, inside(rectangle(0, 0, 4000, 4000), max_walk))
}

fn Receiver.verdict(self, slot: Slot) -> track.Verdict { @tracks(slot, slot)[0].reports[0].verdict }

test "a badly set tag holds little all week, and recovers once it's set" {
  var receiver = square_farm(150)
  format = receiver.rules.format
  badly_set = Format.new(Settings { ..format.settings, fix_bits: 40 })
  for slot in u32(0)..5040 {
    message = badly_set.encode(0, slot, resting_place)
    _ = receiver.receive(0, slot, message) catch :wrong_size { continue }
    expect match receiver.verdict(slot) {
      :doubtful(_) => slot <= 2
      :certain(_) => slot == 3
      :conflict(_) => slot > 3
      :outside(_) => false
    }

    if slot % 30 == 29 { receiver.forget_before(slot - 29) }
    expect receiver.histories[0].held().size <= 120
  }

  for slot in u32(5040)..=5056 {
    _ = receiver.receive(0, slot, format.encode(0, slot, resting_place))
  }

  for slot in u32(5036)..=5056 {
    verdict = receiver.verdict(slot)
    expect match slot {
      5036..=5040 => verdict is :conflict(_)
      5047 | 5050 => verdict is :doubtful(points) and points.size == 2
      else => verdict == :certain(Point { x: 2005, y: 2005 })
    }
  }
}

test "a fix still settles a report that comes a week later, after forgetting" {
  var receiver = square_farm(0)
  for slot in [u32(0), 5039] {
    _ = receiver.receive(0, slot, receiver.rules.format.encode(0, slot, resting_place))
  }

  receiver.forget_before(5039)
  expect receiver.verdict(5039) == :certain(Point { x: 2005, y: 2005 })
}

test "a farm that's too large for its reports is refused, unless the caller allows it" {
  side = 1_000_000
  format = Format.new(Settings { width: side, height: side, fix_bits: 48 })
  vast = limits(ring([(0, 0), (side, 0), (0, side)]))
  expect Receiver.new(format, vast) fails :search_too_large(_)
  expect Receiver.new(format, vast, Options { max_search: 50_000_000 }) succeeds
}

// The farm has 401 by 301 cells. The grid that's 19 by 13 repeats most: 22 by 24 times.
test "max_search is the most cells that one report may need tried" {
  whole = limits(rectangle(0, 0, 4000, 3000))
  expect Receiver.new(farm(), whole, Options { max_search: 527 }) fails :search_too_large(528)
  expect Receiver.new(farm(), whole, Options { max_search: 528 }) succeeds
}

test "an animal that stands still is found, with settings and limits of any size" (
  settings: Settings,
  distances: [Metres; 3],
  tags: [Tag; 2],
  slots: [Slot; 3],
  corner: (Bool, Bool),
) {
  format = Format.new(settings) catch _ { return }
  Settings { width, height, cell_size, .. } = settings
  var receiver = Receiver.new(
    format,
    inside(rectangle(0, 0, width, height), max_walk: distances[0], position_error: distances[1]),
    Options { herd_radius: distances[2], max_search: 300 },
  ) catch :search_too_large(_) {
    return
  }

  position = Point { x: if corner.0 { width } else { 0 }, y: if corner.1 { height } else { 0 } }
  for tag in tags {
    for slot in slots {
      _ = receiver.receive(tag, slot, format.encode(tag, slot, position))
    }
  }

  truth = cell_at(position.x, position.y, cell_size).centre(cell_size)
  for report in receiver.tracks().flat_map(each => each.reports) {
    expect report.verdict == :certain(truth)
      or (report.verdict is :doubtful(points) and points.has(truth))
  }
}
