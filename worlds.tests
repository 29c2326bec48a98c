// Makes random farms, with herds that wander on them, for the tests that take a seed.

import random
import ./geometry { max_metres }
import ./herdcode {
  ChangeReceipt, Format, Limits, Message, Options, Point, Receiver, Scope, Settings, Slot, Tag,
}
import ./plain { Change, Land, Plan, Spot, Terms }
import ./test/farms

pub data Sent { tag: Tag, slot: Slot, position: Point, message: Message }

pub data World {
  format: Format,
  unit: Int,

  // The farm as it's first set up. No change has a paddock beyond the bounds of these.
  land: Land,
  plan: Plan,
  herd_radius: Int,
  max_votes: Size,
  slots: List<Slot>,
  sent: List<Sent> = [],
}

pub fn pick<T: Copy>(edit rng: random.Rng, choices: [T]) -> T {
  rng.choice(choices) else panic("there's nothing to pick")
}

// A ring with its corners anywhere in a square. It may touch itself, but a receiver would refuse
// one that crossed itself.
fn any_ring(edit rng: random.Rng, low: Spot, side: Int) -> List<Spot> {
  corners = rng.between(3, 6)
  loop {
    ring =
      List.filled_by(corners, _ => (low.0 + rng.between(0, side), low.1 + rng.between(0, side)))
    if plain.crossings(ring).is_empty() { return ring }
  }
}

// One farm in four is an L with a pond in its corner, near the map's origin. The others have up to
// three paddocks, which may overlap or lie far apart, each with up to two ponds, anywhere on the
// largest map. Everything is measured in units, so that a farm of any size has few enough cells.
fn any_land(edit rng: random.Rng, unit: Int) -> Land {
  var land = Land {
    paddocks: [],
    exclusions: [],
    cell_size: rng.between(2 * unit, 4 * unit),
    error: rng.between(0, 2 * unit),
  }

  if rng.chance(0.25) {
    paddock: List<Spot> = [(2, 2), (38, 2), (38, 20), (20, 20), (20, 38), (2, 38)]
    pond: List<Spot> = [(6, 6), (16, 6), (16, 16), (6, 16)]
    land.paddocks.push(paddock.map(((x, y)) => (x * unit, y * unit)))
    land.exclusions.push(pond.map(((x, y)) => (x * unit, y * unit)))
    return land
  }

  spread = pick(edit rng, [0, 20, 150]) * unit
  room = max_metres - spread - 30 * unit
  west = pick(edit rng, [0, rng.below(room), room])
  south = pick(edit rng, [0, rng.below(room), room])
  for _ in 0..rng.between(1, 3) {
    (x, y) = (west + rng.between(0, spread), south + rng.between(0, spread))
    land.paddocks.push(any_ring(edit rng, (x, y), 30 * unit))
    for _ in 0..rng.between(0, 2) {
      (left, low) = (x + rng.between(0, 15 * unit), y + rng.between(0, 15 * unit))
      (right, high) = (left + 15 * unit, low + 15 * unit)
      square: List<Spot> = [(left, low), (right, low), (right, high), (left, high)]
      land.exclusions.push(pick(edit rng, [square, any_ring(edit rng, (left, low), 15 * unit)]))
    }
  }

  land
}

// The map ends at the farm's last corner, just past it, or as far away as it can.
fn any_format(edit rng: random.Rng, land: Land) -> Format {
  corners = (land.paddocks + land.exclusions).flatten()
  sides = [corners.map(each => each.0), corners.map(each => each.1)].map(ends => {
    min((ends.max() else 0) + pick(edit rng, [0, land.cell_size, max_metres]), max_metres)
  })

  check_bits = rng.between(0, 2)
  Format.new(Settings {
    width: sides[0],
    height: sides[1],
    cell_size: land.cell_size,
    report_bits: check_bits + rng.between(3, 6),
    fix_bits: if (sides[0] / land.cell_size + 1) * (sides[1] / land.cell_size + 1) > 1 << 30 {
      64
    } else {
      32
    },
    check_bits,
    fix_every: pick(edit rng, [rng.between(1, 9), rng.between(1, 9), 16, 0xffff_ffff]),
  })
}

// They start at the first slot, end at the last or lie in between, and have a few silences.
fn any_slots(edit rng: random.Rng) -> List<Slot> {
  var offsets: List<Int> = [0]
  for i in 1..rng.between(8, 20) {
    offsets.push(offsets[i - 1] + if rng.chance(0.1) { pick(edit rng, [2, 5, 65_537]) } else { 1 })
  }

  room = 0xffff_ffff - offsets[offsets.size - 1]
  first = pick(edit rng, [0, rng.below(room), room])
  offsets.map(offset => u32(first + offset))
}

fn nudged(edit rng: random.Rng, from: Spot, metres: Int) -> Spot {
  loop {
    (x, y) = (rng.between(-metres, metres), rng.between(-metres, metres))
    if x * x + y * y <= metres * metres { return (from.0 + x, from.1 + y) }
  }
}

// The south-west and north-east corners of the rectangle around a ring.
pub fn bounds(ring: [Spot]) -> (Spot, Spot) {
  (xs, ys) = (ring.map(each => each.0).sorted(), ring.map(each => each.1).sorted())
  ((xs[0], ys[0]), (xs[ring.size - 1], ys[ring.size - 1]))
}

// A spot that's near a paddock, and may or may not be in it.
fn any_spot(edit rng: random.Rng, land: Land) -> Spot {
  (low, high) = bounds(pick(edit rng, land.paddocks))
  (rng.between(low.0, high.0), rng.between(low.1, high.1))
}

pub fn World.new(edit rng: random.Rng, is_unruly: Bool) -> World {
  unit = pick(edit rng, [1, 1, 7, 50_000])
  land = any_land(edit rng, unit)
  var world = World {
    format: any_format(edit rng, land),
    unit,
    land,
    plan: Plan { initial: Terms { land, max_walk: rng.between(0, 6 * unit) } },
    herd_radius: rng.between(0, 30 * unit),
    slots: any_slots(edit rng),
    max_votes: if rng.chance(0.5) { 250_000 } else { rng.below(30) },
  }

  world.add_herd(edit rng, 3, is_unruly)
  world
}

// On half of the farms, the limits change.
fn World.add_herd(edit self, edit rng: random.Rng, size: Int, is_unruly: Bool) {
  most_changes = pick(edit rng, [0, 4])
  @add_changes(edit rng, none, most_changes)
  for _ in 0..size {
    tag = rng.next()
    @add_changes(edit rng, tag, most_changes)
    @add_animal(edit rng, tag, is_unruly)
  }
}

fn World.add_changes(edit self, edit rng: random.Rng, tag: Tag?, most: Int) {
  for _ in 0..rng.between(0, most) {
    change = @any_change(edit rng, tag)
    @plan.changes.retain(each => each.tag != tag or each.slot != change.slot)
    @plan.changes.push(change)
  }
}

// It's for a slot that may be heard, or one beside it. Its land may lack some paddocks and ponds,
// and have a new paddock.
fn World.any_change(self, edit rng: random.Rng, tag: Tag?) -> Change {
  slot = (Int(pick(edit rng, @slots)) + rng.between(-1, 1)).clamp(0, 0xffff_ffff)
  if tag is not none and rng.chance(0.4) { return Change { tag, slot, terms: none } }
  var land = Land { ..@land, error: rng.between(0, 2 * @unit) }
  land.exclusions.retain(_ => rng.chance(0.7))
  land.paddocks.retain(_ => rng.chance(0.8))
  if land.paddocks.is_empty() or rng.chance(0.3) {
    (low, high) = bounds(pick(edit rng, @land.paddocks))
    land.paddocks.push(any_ring(edit rng, low, min(high.0 - low.0, high.1 - low.1)))
  }

  Change { tag, slot, terms: Terms { land, max_walk: rng.between(0, 6 * @unit) } }
}

// An animal wanders, and a quarter of its messages are lost. An unruly one sometimes jumps, or has
// a bit of a message flipped. Any other is silent while a change leaves it beyond the fence.
fn World.add_animal(edit self, edit rng: random.Rng, tag: Tag, is_unruly: Bool) {
  starts = List.filled_by(20, _ => any_spot(edit rng, @land))
  var place = starts.first_where(spot => @land.is_pasture(spot)) else return
  for i, slot in @slots {
    land = @plan.terms(tag, slot).land
    reach = if i == 0 { 0 } else { min(@plan.walk(tag, @slots[i - 1], slot), max_metres) }

    // After a long silence it may turn up in another paddock.
    far = any_spot(edit rng, land)
    is_in_reach = (far.0 - place.0).pow(2) + (far.1 - place.1).pow(2) <= reach * reach
    next = if is_in_reach { far } else { nudged(edit rng, place, reach) }
    if land.is_pasture(next) { place = next }
    if not is_unruly and not land.is_pasture(place) { continue }
    if is_unruly and rng.chance(0.08) { place = any_spot(edit rng, @land) }
    (x, y) = nudged(edit rng, place, land.error)
    var message = @format.encode(tag, slot, Point { x, y }) catch _ { continue }
    if is_unruly and rng.chance(0.03) { message.bits ^= u64(1) << rng.below(message.size) }
    if rng.chance(0.75) {
      @sent.push(Sent { tag, slot, position: Point { x, y }, message })
    }
  }
}

fn limits(terms: Terms) -> Limits {
  Limits {
    paddocks: terms.land.paddocks.map(ring => farms.ring(ring)),
    exclusions: terms.land.exclusions.map(ring => farms.ring(ring)),
    max_walk: terms.max_walk,
    position_error: terms.land.error,
  }
}

fn scope(change: Change) -> Scope {
  if change.tag is some(tag) { :tag(tag) } else { :herd }
}

fn give(edit receiver: Receiver, change: Change) -> ChangeReceipt {
  slot = u32(change.slot)
  if change.terms is some(terms) {
    return receiver.change_limits(scope(change), slot, limits(terms))
  }

  receiver.return_to_herd(change.tag else panic("the herd has no other limits to go back to"), slot)
}

pub fn World.receiver(self, arrivals: [Sent]) -> Receiver {
  options = Options { herd_radius: @herd_radius, max_votes: @max_votes }
  var receiver = Receiver.new(@format, limits(@plan.initial), options)
  for change in @plan.changes { _ = give(edit receiver, change) }
  for each in arrivals {
    _ = receiver.receive(each.tag, each.slot, each.message) catch :damaged { continue }
  }

  receiver
}

// The same farm for much longer, with most of its fixes lost, and its messages a little out of
// order.
pub fn World.with_few_fixes(self, edit rng: random.Rng, is_unruly: Bool) -> World {
  var world = World {
    ..self,
    format: Format.new(Settings { ..@format.settings, fix_every: rng.between(2, 4) }),
    slots: List.filled_by(60, slot => u32(slot)),
    plan: Plan { initial: @plan.initial },
    sent: [],
  }

  world.add_herd(edit rng, 2, is_unruly)
  format = world.format
  world.sent.retain(sent => not format.is_fix(sent.tag, sent.slot) or rng.chance(0.15))
  world.sent.sort_by(sent => Int(sent.slot) + rng.below(8))
  world
}

// Gives a change, replaces one or cancels one, in the plan and at the receiver.
pub fn World.revise(
  edit self,
  edit rng: random.Rng,
  edit receiver: Receiver,
) -> (Change, ChangeReceipt) {
  tag: Tag? = if rng.chance(0.5) { none } else { rng.choice(@sent)?.tag }
  var change = @any_change(edit rng, tag)
  if rng.chance(0.5) and rng.choice(@plan.changes) is some(standing) {
    change = Change { ..@any_change(edit rng, standing.tag), slot: standing.slot }
  }

  is_cancelled = rng.chance(0.3)
  receipt = if is_cancelled {
    receiver.cancel_change(scope(change), u32(change.slot))
  } else {
    give(edit receiver, change)
  }

  if receipt is not :too_late {
    @plan.changes.retain(each => each.tag != change.tag or each.slot != change.slot)
    if not is_cancelled { @plan.changes.push(change) }
  }

  (change, receipt)
}
