// Random farms, on which the whole package is compared with the plain version and the truth.

import random
import ./geometry { max_metres }
import ./herd
import ./herdcode {
  ChangeReceipt, Format, Limits, Message, Options, Point, Receiver, Scope, Settings, Slot, Tag,
  Track, Verdict,
}
import ./plain { Change, Land, Plan, Sighting, Spot, Terms }
import ./test/farms

data Sent { tag: Tag, slot: Slot, position: Point, message: Message }

data World {
  format: Format,
  unit: Int,

  // The farm as it's first set up. No change has a paddock beyond the bounds of these.
  land: Land,
  plan: Plan,
  herd_radius: Int,
  max_votes: Size,
  slots: List<Slot>,
  sent: List<Sent> = [],
}

fn pick<T: Copy>(edit rng: random.Rng, choices: [T]) -> T {
  rng.choice(choices) else panic("there's nothing to pick")
}

// A ring with its corners anywhere in a square. It may touch itself, but a receiver would refuse
// one that crossed itself.
fn any_ring(edit rng: random.Rng, low: Spot, side: Int) -> List<Spot> {
  corners = rng.between(3, 6)
  loop {
    ring =
      List.filled_by(corners, _ => (low.0 + rng.between(0, side), low.1 + rng.between(0, side)))
    if plain.crossings(ring).is_empty() { return ring }
  }
}

// One farm in four is an L with a pond in its corner, near the map's origin. The others have up to
// three paddocks, which may overlap or lie far apart, each with up to two ponds, anywhere on the
// largest map. Everything is measured in units, so that a farm of any size has few enough cells.
fn any_land(edit rng: random.Rng, unit: Int) -> Land {
  var land = Land {
    paddocks: [],
    exclusions: [],
    cell_size: rng.between(2 * unit, 4 * unit),
    error: rng.between(0, 2 * unit),
  }

  if rng.chance(0.25) {
    paddock: List<Spot> = [(2, 2), (38, 2), (38, 20), (20, 20), (20, 38), (2, 38)]
    pond: List<Spot> = [(6, 6), (16, 6), (16, 16), (6, 16)]
    land.paddocks.push(paddock.map(((x, y)) => (x * unit, y * unit)))
    land.exclusions.push(pond.map(((x, y)) => (x * unit, y * unit)))
    return land
  }

  spread = pick(edit rng, [0, 20, 150]) * unit
  room = max_metres - spread - 30 * unit
  west = pick(edit rng, [0, rng.below(room), room])
  south = pick(edit rng, [0, rng.below(room), room])
  for _ in 0..rng.between(1, 3) {
    (x, y) = (west + rng.between(0, spread), south + rng.between(0, spread))
    land.paddocks.push(any_ring(edit rng, (x, y), 30 * unit))
    for _ in 0..rng.between(0, 2) {
      (left, low) = (x + rng.between(0, 15 * unit), y + rng.between(0, 15 * unit))
      (right, high) = (left + 15 * unit, low + 15 * unit)
      square: List<Spot> = [(left, low), (right, low), (right, high), (left, high)]
      land.exclusions.push(pick(edit rng, [square, any_ring(edit rng, (left, low), 15 * unit)]))
    }
  }

  land
}

// The map ends at the farm's last corner, just past it, or as far away as it can.
fn any_format(edit rng: random.Rng, land: Land) -> Format {
  corners = (land.paddocks + land.exclusions).flatten()
  sides = [corners.map(each => each.0), corners.map(each => each.1)].map(ends => {
    min((ends.max() else 0) + pick(edit rng, [0, land.cell_size, max_metres]), max_metres)
  })

  check_bits = rng.between(0, 2)
  Format.new(Settings {
    width: sides[0],
    height: sides[1],
    cell_size: land.cell_size,
    report_bits: check_bits + rng.between(3, 6),
    fix_bits: if (sides[0] / land.cell_size + 1) * (sides[1] / land.cell_size + 1) > 1 << 30 {
      64
    } else {
      32
    },
    check_bits,
    fix_every: pick(edit rng, [rng.between(1, 9), rng.between(1, 9), 16, 0xffff_ffff]),
  })
}

// They start at the first slot, end at the last or lie in between, and have a few silences.
fn any_slots(edit rng: random.Rng) -> List<Slot> {
  var offsets: List<Int> = [0]
  for i in 1..rng.between(8, 20) {
    offsets.push(offsets[i - 1] + if rng.chance(0.1) { pick(edit rng, [2, 5, 65_537]) } else { 1 })
  }

  room = 0xffff_ffff - offsets[offsets.size - 1]
  first = pick(edit rng, [0, rng.below(room), room])
  offsets.map(offset => u32(first + offset))
}

fn nudged(edit rng: random.Rng, from: Spot, metres: Int) -> Spot {
  loop {
    (x, y) = (rng.between(-metres, metres), rng.between(-metres, metres))
    if x * x + y * y <= metres * metres { return (from.0 + x, from.1 + y) }
  }
}

// The south-west and north-east corners of the rectangle around a ring.
fn bounds(ring: [Spot]) -> (Spot, Spot) {
  (xs, ys) = (ring.map(each => each.0).sorted(), ring.map(each => each.1).sorted())
  ((xs[0], ys[0]), (xs[ring.size - 1], ys[ring.size - 1]))
}

// A spot that's near a paddock, and may or may not be in it.
fn any_spot(edit rng: random.Rng, land: Land) -> Spot {
  (low, high) = bounds(pick(edit rng, land.paddocks))
  (rng.between(low.0, high.0), rng.between(low.1, high.1))
}

fn World.new(edit rng: random.Rng, is_unruly: Bool) -> World {
  unit = pick(edit rng, [1, 1, 7, 50_000])
  land = any_land(edit rng, unit)
  var world = World {
    format: any_format(edit rng, land),
    unit,
    land,
    plan: Plan { initial: Terms { land, max_walk: rng.between(0, 6 * unit) } },
    herd_radius: rng.between(0, 30 * unit),
    slots: any_slots(edit rng),
    max_votes: if rng.chance(0.5) { 250_000 } else { rng.below(30) },
  }

  world.add_herd(edit rng, 3, is_unruly)
  world
}

// On half of the farms, the limits change.
fn World.add_herd(edit self, edit rng: random.Rng, size: Int, is_unruly: Bool) {
  most_changes = pick(edit rng, [0, 4])
  @add_changes(edit rng, none, most_changes)
  for _ in 0..size {
    tag = rng.next()
    @add_changes(edit rng, tag, most_changes)
    @add_animal(edit rng, tag, is_unruly)
  }
}

fn World.add_changes(edit self, edit rng: random.Rng, tag: Tag?, most: Int) {
  for _ in 0..rng.between(0, most) {
    change = @any_change(edit rng, tag)
    @plan.changes.retain(each => each.tag != tag or each.slot != change.slot)
    @plan.changes.push(change)
  }
}

// It's for a slot that may be heard, or one beside it. Its land may lack some paddocks and ponds,
// and have a new paddock.
fn World.any_change(self, edit rng: random.Rng, tag: Tag?) -> Change {
  slot = (Int(pick(edit rng, @slots)) + rng.between(-1, 1)).clamp(0, 0xffff_ffff)
  if tag is not none and rng.chance(0.4) { return Change { tag, slot, terms: none } }
  var land = Land { ..@land, error: rng.between(0, 2 * @unit) }
  land.exclusions.retain(_ => rng.chance(0.7))
  land.paddocks.retain(_ => rng.chance(0.8))
  if land.paddocks.is_empty() or rng.chance(0.3) {
    (low, high) = bounds(pick(edit rng, @land.paddocks))
    land.paddocks.push(any_ring(edit rng, low, min(high.0 - low.0, high.1 - low.1)))
  }

  Change { tag, slot, terms: Terms { land, max_walk: rng.between(0, 6 * @unit) } }
}

// An animal wanders, and a quarter of its messages are lost. An unruly one sometimes jumps, or has
// a bit of a message flipped. Any other is silent while a change leaves it beyond the fence.
fn World.add_animal(edit self, edit rng: random.Rng, tag: Tag, is_unruly: Bool) {
  starts = List.filled_by(20, _ => any_spot(edit rng, @land))
  var place = starts.first_where(spot => @land.is_pasture(spot)) else return
  for i, slot in @slots {
    land = @plan.terms(tag, slot).land
    reach = if i == 0 { 0 } else { min(@plan.walk(tag, @slots[i - 1], slot), max_metres) }

    // After a long silence it may turn up in another paddock.
    far = any_spot(edit rng, land)
    is_in_reach = (far.0 - place.0).pow(2) + (far.1 - place.1).pow(2) <= reach * reach
    next = if is_in_reach { far } else { nudged(edit rng, place, reach) }
    if land.is_pasture(next) { place = next }
    if not is_unruly and not land.is_pasture(place) { continue }
    if is_unruly and rng.chance(0.08) { place = any_spot(edit rng, @land) }
    (x, y) = nudged(edit rng, place, land.error)
    var message = @format.encode(tag, slot, Point { x, y }) catch _ { continue }
    if is_unruly and rng.chance(0.03) { message.bits ^= u64(1) << rng.below(message.size) }
    if rng.chance(0.75) {
      @sent.push(Sent { tag, slot, position: Point { x, y }, message })
    }
  }
}

fn limits(terms: Terms) -> Limits {
  Limits {
    paddocks: terms.land.paddocks.map(ring => farms.ring(ring)),
    exclusions: terms.land.exclusions.map(ring => farms.ring(ring)),
    max_walk: terms.max_walk,
    position_error: terms.land.error,
  }
}

fn scope(change: Change) -> Scope {
  if change.tag is some(tag) { :tag(tag) } else { :herd }
}

fn give(edit receiver: Receiver, change: Change) -> ChangeReceipt {
  slot = u32(change.slot)
  if change.terms is some(terms) {
    return receiver.change_limits(scope(change), slot, limits(terms))
  }

  receiver.return_to_herd(change.tag else panic("the herd has no other limits to go back to"), slot)
}

fn World.receiver(self, arrivals: [Sent]) -> Receiver {
  options = Options { herd_radius: @herd_radius, max_votes: @max_votes }
  var receiver = Receiver.new(@format, limits(@plan.initial), options)
  for change in @plan.changes { _ = give(edit receiver, change) }
  for each in arrivals {
    _ = receiver.receive(each.tag, each.slot, each.message) catch :damaged { continue }
  }

  receiver
}

// Every cell of the map that's near a paddock. A cell is wider than the position error, so these
// include all that the fence could allow.
fn World.nearby_cells(self) -> List<Spot> {
  Settings { width, height, cell_size, .. } = @format.settings
  var cells = Set<Spot>()
  for ring in @land.paddocks {
    (low, high) = bounds(ring)
    for row in max(low.1 / cell_size - 3, 0)..=min(high.1 / cell_size + 3, height / cell_size) {
      for column in max(low.0 / cell_size - 3, 0)..=min(high.0 / cell_size + 3, width / cell_size) {
        cells.add((column, row))
      }
    }
  }

  cells.keys()
}

fn World.would_send(self, sent: Sent, cell: Spot) -> Bool {
  corner = Point { x: cell.0 * @land.cell_size, y: cell.1 * @land.cell_size }
  @format.encode(sent.tag, sent.slot, corner) == sent.message
}

fn World.sighting(self, sent: Sent, cells: [Spot]) -> Sighting {
  Sighting {
    slot: sent.slot,
    is_fix: @format.is_fix(sent.tag, sent.slot),
    cells: cells.filter(cell => @would_send(sent, cell)),
  }
}

fn World.cells(self, places: [Point]) -> List<Spot> {
  places.map(point => (point.x / @land.cell_size, point.y / @land.cell_size)).sorted()
}

test "the candidates are exactly those that satisfy the limits" (seed: u64, is_unruly: Bool) {
  var rng = random.new(seed)
  world = World(edit rng, is_unruly)
  nearby = world.nearby_cells()
  for track in world.receiver(world.sent).tracks() {
    heard = world.sent.filter(
      sent => sent.tag == track.tag and track.reports.any(each => each.slot == sent.slot)
    )
    sightings = heard.map(sent => world.sighting(sent, nearby))
    for i, report in track.reports {
      expected = world.plan.candidates(track.tag, sightings, i).sorted()
      land = world.plan.terms(track.tag, report.slot).land
      match report.verdict {
        :certain(point) => expect world.cells([point]) == expected
        :doubtful(several) => expect several.size > 1 and world.cells(several) == expected
        :conflict(guesses) => {
          expect expected == []
          fenced = sightings[i].cells.filter(cell => land.allows(cell))
          (first, last) = plain.fixes_around(sightings, i)
          is_overdue =
            sightings[last].slot - sightings[first].slot > 4 * world.format.settings.fix_every
          expect guesses.is_empty()
            == (fenced.is_empty() or (is_overdue and not sightings[i].is_fix))
          expect world.cells(guesses).all(cell => fenced.has(cell))
        }
        :outside(point) => {
          cell = world.cells([point])[0]
          expect sightings[i].is_fix and world.would_send(heard[i], cell)
          expect not land.allows(cell)
        }
      }
    }
  }
}

test "an animal that keeps to the limits is never ruled out, as each message arrives" (seed: u64) {
  var rng = random.new(seed)
  var world = World(edit rng, is_unruly: false)
  rng.shuffle(edit world.sent)
  for count in 0..=world.sent.size {
    tracks = world.receiver(world.sent[..count]).tracks()
    expect tracks.sum(track => track.reports.size) == count
    for sent in world.sent[..count] {
      track = tracks.first_where(each => each.tag == sent.tag) else panic("a tag is missing")
      report =
        track.reports.first_where(each => each.slot == sent.slot) else panic("a slot is missing")
      truth = world.cells([sent.position])[0]
      expect match report.verdict {
        :certain(point) => world.cells([point]) == [truth]
        :doubtful(several) => world.cells(several).has(truth)
        :conflict(_) | :outside(_) => false
      }
    }
  }
}

test "candidates go from south to north, until the herd within the chosen radius ranks them" (
  seed: u64,
  is_unruly: Bool,
) {
  var rng = random.new(seed)
  world = World(edit rng, is_unruly)
  var expected = World { ..world, herd_radius: 0 }.receiver(world.sent).tracks()
  for report in expected.flat_map(track => track.reports) {
    if report.verdict is :doubtful(several) | :conflict(several) {
      expect several == several.sorted_by(point => (point.y, point.x))
    }
  }

  herd.rank(edit expected, world.herd_radius, world.max_votes)
  expect world.receiver(world.sent).tracks() == expected
}

test "repeats and the order of arrival make no difference" (seed: u64, is_unruly: Bool) {
  var rng = random.new(seed)
  world = World(edit rng, is_unruly)
  var arrivals = world.sent + world.sent + rng.sample(world.sent, world.sent.size / 2)
  rng.shuffle(edit arrivals)
  expect world.receiver(arrivals).tracks() == world.receiver(world.sent).tracks()
}

test "asking for one slot gives the same answer as asking for all" (seed: u64, is_unruly: Bool) {
  var rng = random.new(seed)
  world = World(edit rng, is_unruly)
  receiver = world.receiver(world.sent)
  all = receiver.tracks()
  for slot in world.slots {
    expect receiver.tracks(slot, slot).flat_map(track => track.reports)
      == all.flat_map(track => track.reports.filter(report => report.slot == slot))
  }
}

test "a copy that's updated only where told stays up to date" (seed: u64, is_unruly: Bool) {
  var rng = random.new(seed)
  var world = World(edit rng, is_unruly)
  rng.shuffle(edit world.sent)
  var receiver = world.receiver([]), shown = Map<(Tag, Slot), Verdict>()
  for sent in world.sent {
    _ = receiver.receive(sent.tag, sent.slot, sent.message) catch :damaged { continue }
    (first, last) = receiver.slots_to_revisit(sent.tag, sent.slot) else panic("it was just stored")
    for track in receiver.tracks(first, last) {
      for report in track.reports { shown[(track.tag, report.slot)] = report.verdict }
    }

    for track in receiver.tracks() {
      expect track.reports.all(report => shown.get((track.tag, report.slot)) == report.verdict)
    }
  }
}

test "forgetting changes no later report, and can't be undone by repeats" (
  seed: u64,
  is_unruly: Bool,
) {
  var rng = random.new(seed)
  world = World(edit rng, is_unruly)
  at = rng.below(world.slots.size)
  horizon = world.slots[at].saturating_add(u32(rng.below(2)))
  now = Int(pick(edit rng, world.slots[at..])) + 1
  var receiver = world.receiver(world.sent.filter(sent => sent.slot < now))
  receiver.forget_before(horizon)
  receiver.forget_before(horizon / 2)
  for sent in world.sent {
    receipt = receiver.receive(sent.tag, sent.slot, sent.message) catch :damaged { continue }
    expect (receipt is :too_late) == (sent.slot < horizon)
  }

  expect receiver.tracks() == world.receiver(world.sent).tracks(horizon)
}

// The same farm for much longer, with most of its fixes lost, and its messages a little out of
// order.
fn World.with_few_fixes(self, edit rng: random.Rng, is_unruly: Bool) -> World {
  var world = World {
    ..self,
    format: Format.new(Settings { ..@format.settings, fix_every: rng.between(2, 4) }),
    slots: List.filled_by(60, slot => u32(slot)),
    plan: Plan { initial: @plan.initial },
    sent: [],
  }

  world.add_herd(edit rng, 2, is_unruly)
  format = world.format
  world.sent.retain(sent => not format.is_fix(sent.tag, sent.slot) or rng.chance(0.15))
  world.sent.sort_by(sent => Int(sent.slot) + rng.below(8))
  world
}

test "without fixes, forgetting still frees old messages and changes no report" (
  seed: u64,
  is_unruly: Bool,
) {
  var rng = random.new(seed)
  world = World(edit rng, is_unruly).with_few_fixes(edit rng, is_unruly)
  var forgetful = world.receiver([]), complete = world.receiver([]), horizon = u32(0)
  for sent in world.sent {
    receipt = forgetful.receive(sent.tag, sent.slot, sent.message) catch :damaged { continue }
    if receipt is :stored { _ = complete.receive(sent.tag, sent.slot, sent.message) }
    if rng.chance(0.3) {
      slot = sent.slot.saturating_sub(u32(rng.below(6)))
      forgetful.forget_before(slot)
      horizon = max(horizon, slot)
      expect forgetful.tracks() == complete.tracks(horizon)

      held = forgetful.histories.get(sent.tag).map(history => history.count_before(horizon)) else 0
      expect held <= 4 * world.format.settings.fix_every + 1
    }
  }

  expect forgetful.tracks() == complete.tracks(horizon)
}

// Gives a change, replaces one or cancels one, in the plan and at the receiver.
fn World.revise(
  edit self,
  edit rng: random.Rng,
  edit receiver: Receiver,
) -> (Change, ChangeReceipt) {
  tag: Tag? = if rng.chance(0.5) { none } else { rng.choice(@sent)?.tag }
  var change = @any_change(edit rng, tag)
  if rng.chance(0.5) and rng.choice(@plan.changes) is some(standing) {
    change = Change { ..@any_change(edit rng, standing.tag), slot: standing.slot }
  }

  is_cancelled = rng.chance(0.3)
  receipt = if is_cancelled {
    receiver.cancel_change(scope(change), u32(change.slot))
  } else {
    give(edit receiver, change)
  }

  if receipt is not :too_late {
    @plan.changes.retain(each => each.tag != change.tag or each.slot != change.slot)
    if not is_cancelled { @plan.changes.push(change) }
  }

  (change, receipt)
}

test "the tracks depend only on which changes stand" (seed: u64, is_unruly: Bool) {
  var rng = random.new(seed)
  var world = World(edit rng, is_unruly)
  rng.shuffle(edit world.sent)
  var receiver = world.receiver([])
  for sent in copy world.sent {
    if rng.chance(0.3) { _ = world.revise(edit rng, edit receiver) }
    _ = receiver.receive(sent.tag, sent.slot, sent.message) catch :damaged { continue }
  }

  rng.shuffle(edit world.plan.changes)
  expect receiver.tracks() == world.receiver(world.sent).tracks()
}

// The slots of the fixes on either side of those in which a change governs a tag.
fn World.fixes_around(self, change: Change, tag: Tag, stored: [Slot]) -> List<Slot> {
  // Who governs can only alter at a change, so these slots include the first and last.
  ends = (@plan.changes + [change]).flat_map(each => [each.slot - 1, each.slot]) + [0xffff_ffff]
  governed = ends.filter(slot => @plan.governs(change, tag, slot)).sorted()
  (first, last) = (governed.first() else return [], governed.last() else return [])
  fixes = stored.filter(slot => @format.is_fix(tag, slot))
  [
    fixes.last_where(slot => slot < first) else stored[0],
    fixes.first_where(slot => slot > last) else stored[stored.size - 1],
  ]
}

test "the slots to revisit have all that a change altered, and end at the fixes around it" (
  seed: u64,
  is_unruly: Bool,
) {
  var rng = random.new(seed)
  var world = World(edit rng, is_unruly)
  var receiver = world.receiver(world.sent)
  for _ in 0..8 {
    before = receiver.tracks()
    (change, receipt) = world.revise(edit rng, edit receiver)
    for i, track in receiver.tracks() {
      for j, report in track.reports {
        expect report == before[i].reports[j]
          or (receipt is :revisit(first, last) and first <= report.slot <= last)
      }
    }

    if receipt is :revisit(first, last) {
      fixes = before.flat_map(
        track => world.fixes_around(change, track.tag, track.reports.map(each => each.slot))
      )
      expect fixes.any(slot => slot <= first) and fixes.any(slot => slot >= last)
    }
  }
}

test "changes that come between forgetting and more messages count as if nothing was forgotten" (
  seed: u64,
  is_unruly: Bool,
) {
  var rng = random.new(seed)
  var world = World(edit rng, is_unruly).with_few_fixes(edit rng, is_unruly)
  var forgetful = world.receiver([]), stored = List<Sent>(), horizon = u32(0)
  for sent in copy world.sent {
    receipt = forgetful.receive(sent.tag, sent.slot, sent.message) catch :damaged { continue }
    if receipt is :stored { stored.push(sent) }
    if not rng.chance(0.2) { continue }
    horizon = max(horizon, sent.slot.saturating_sub(u32(rng.below(12))))
    forgetful.forget_before(horizon)
    before = forgetful.tracks()
    (change, answer) = world.revise(edit rng, edit forgetful)
    expect (answer is :too_late) == (change.slot < horizon)
    after = forgetful.tracks()
    expect after == world.receiver(stored).tracks(horizon)
    for i, track in after {
      for j, report in track.reports {
        expect report == before[i].reports[j]
          or (answer is :revisit(first, last) and horizon <= first <= report.slot <= last)
      }
    }
  }
}

// Each report but those of one tag, with its points from south to north.
fn others_unranked(receiver: Receiver, tag: Tag) -> List<Track> {
  var tracks = receiver.tracks().filter(track => track.tag != tag)
  for edit track in tracks {
    for edit report in track.reports {
      if edit report.verdict is :doubtful(several) | :conflict(several) {
        several.sort_by(point => (point.y, point.x))
      }
    }
  }

  tracks
}

test "a drop only reorders other tags' points, and only in the slots to revisit" (
  seed: u64,
  is_unruly: Bool,
) {
  var rng = random.new(seed)
  var world = World(edit rng, is_unruly)
  if rng.chance(0.5) { world = world.with_few_fixes(edit rng, is_unruly) }
  var before = world.receiver(world.sent)
  if rng.chance(0.5) { before.forget_before(pick(edit rng, world.slots)) }
  for tag in Set.of(world.sent.map(sent => sent.tag)) {
    var after = copy before
    revisit = after.drop_tag(tag)
    expect others_unranked(after, tag) == others_unranked(before, tag)

    reports = before.tracks().filter(track => track.tag == tag).flat_map(track => track.reports)
    expect revisit == reports.last().map(last => (reports[0].slot, last.slot))
    for slot in world.slots {
      expect after.slots_to_revisit(tag, slot) is none
      expect after.tracks(slot, slot) == before.tracks(slot, slot)
        or (revisit is some((first, last)) and first <= slot <= last)
    }
  }
}

test "among repeats, changes and forgetting, it's as if a sold animal had never been there" (
  seed: u64,
  is_unruly: Bool,
) {
  var rng = random.new(seed)
  var world = World(edit rng, is_unruly).with_few_fixes(edit rng, is_unruly)
  arrivals = (world.sent + world.sent).sorted_by(sent => Int(sent.slot) + rng.below(12))
  var receiver = world.receiver([]), kept = List<Sent>(), sold = List<Sent>(), horizon = u32(0)
  for sent in arrivals {
    receipt = receiver.receive(sent.tag, sent.slot, sent.message) catch :damaged { continue }
    expect (receipt is :too_late)
      == (sent.slot < horizon or sold.any(each => each.tag == sent.tag and each.slot >= sent.slot))
    if receipt is :stored { kept.push(sent) }
    match rng.below(30) {
      0 => {
        _ = receiver.drop_tag(sent.tag)
        sold.extend(kept.filter(each => each.tag == sent.tag))
        kept.retain(each => each.tag != sent.tag)
        world.plan.changes.retain(each => each.tag != sent.tag)
      }
      1 | 2 => {
        horizon = max(horizon, sent.slot.saturating_sub(u32(rng.below(12))))
        receiver.forget_before(horizon)
      }
      3 => _ = world.revise(edit rng, edit receiver)
      else => continue
    }

    expect receiver.tracks() == world.receiver(kept).tracks(horizon)
  }

  expect receiver.tracks() == world.receiver(kept).tracks(horizon)
}

// A sale may be entered early, late or twice, and with a slot that's wrong or forgotten.
test "whenever a sale is entered, the tag has just the messages from its slot on" (
  seed: u64,
  is_unruly: Bool,
) {
  var rng = random.new(seed)
  var world = World(edit rng, is_unruly).with_few_fixes(edit rng, is_unruly)
  arrivals = (world.sent + world.sent).sorted_by(sent => Int(sent.slot) + rng.below(12))
  var receiver = world.receiver([]), kept = List<Sent>(), horizon = u32(0)
  var sales = List<(Tag, Slot)>()
  for sent in arrivals {
    receipt = receiver.receive(sent.tag, sent.slot, sent.message) catch :damaged { continue }
    is_sold = sales.any(((tag, sale)) => tag == sent.tag and sent.slot < sale)
    expect (receipt is :too_late) == (sent.slot < horizon or is_sold)
    expect (receipt is :repeat) == (receipt is not :too_late and kept.has(sent))
    if receipt is :stored { kept.push(sent) }
    slots = kept.filter(each => each.tag == sent.tag).map(each => each.slot).sorted()
    match rng.below(30) {
      0 | 1 => {
        sale = u32(max(Int(sent.slot) + rng.between(-12, 4), 0))
        answer = receiver.drop_tag_before(sent.tag, sale)
        if sale < horizon {
          expect answer == :too_late
        } else {
          reported = slots.filter(slot => slot >= horizon)
          expect answer
            == if reported.last() is some(last) {
              :revisit(reported[0], last)
            } else {
              :nothing_to_revisit
            }

          sales.push((sent.tag, sale))
          kept.retain(each => each.tag != sent.tag or each.slot >= sale)
          world.plan.changes.retain(each => each.tag != sent.tag)
        }
      }
      2 if rng.chance(0.3) => {
        _ = receiver.drop_tag(sent.tag)
        if slots.last() is some(last) { sales.push((sent.tag, last + 1)) }
        kept.retain(each => each.tag != sent.tag)
        world.plan.changes.retain(each => each.tag != sent.tag)
      }
      3 | 4 => {
        horizon = max(horizon, sent.slot.saturating_sub(u32(rng.below(12))))
        receiver.forget_before(horizon)
      }
      5 => _ = world.revise(edit rng, edit receiver)
      else => continue
    }

    expect receiver.tracks() == world.receiver(kept).tracks(horizon)
  }

  expect receiver.tracks() == world.receiver(kept).tracks(horizon)
}

fn reports_by_slot(tracks: [Track]) -> Map<(Tag, Slot), Verdict> {
  var verdicts = Map<(Tag, Slot), Verdict>()
  for track in tracks {
    for report in track.reports { verdicts[(track.tag, report.slot)] = report.verdict }
  }

  verdicts
}

fn slots_in(receipt: ChangeReceipt) -> (Slot, Slot)? {
  if receipt is :revisit(first, last) { (first, last) } else { none }
}

test "a copy that's replaced where any call says stays up to date, and keeps what was forgotten" (
  seed: u64,
  is_unruly: Bool,
) {
  var rng = random.new(seed)
  var world = World(edit rng, is_unruly)
  if rng.chance(0.5) { world = world.with_few_fixes(edit rng, is_unruly) }
  var receiver = world.receiver([]), horizon = u32(0)
  var shown = Map<(Tag, Slot), Verdict>(), archive = Map<(Tag, Slot), Verdict>()
  for sent in world.sent.sorted_by(sent => Int(sent.slot) + rng.below(8)) {
    nearby = sent.slot.saturating_sub(u32(rng.below(8)))
    if rng.chance(0.2) {
      horizon = max(horizon, nearby)
      receiver.forget_before(horizon)
      archive = copy shown
      archive.retain(((_, slot), _) => slot < horizon)
    }

    revisit = match rng.below(30) {
      0 => receiver.drop_tag(sent.tag)
      1 => slots_in(receiver.drop_tag_before(sent.tag, nearby))
      2 | 3 => slots_in(world.revise(edit rng, edit receiver).1)
      4 | 5 => receiver.slots_to_revisit(sent.tag, nearby)
      else => {
        _ = receiver.receive(sent.tag, sent.slot, sent.message) catch :damaged { continue }
        receiver.slots_to_revisit(sent.tag, sent.slot)
      }
    }

    if revisit is some((first, last)) {
      shown.retain(((_, slot), _) => slot < first or slot > last)
      for key, verdict in reports_by_slot(receiver.tracks(first, last)) { shown[key] = verdict }
    }

    var expected = reports_by_slot(receiver.tracks())
    for key, verdict in archive { expected[key] = verdict }
    expect shown == expected
  }
}
