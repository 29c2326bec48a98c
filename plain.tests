// The slow and obvious versions that the tests compare the package with. They call none of its
// code.

pub type Spot = (Int, Int)

fn turn(a: Spot, b: Spot, c: Spot) -> Int {
  ((b.0 - a.0) * (c.1 - a.1) - (b.1 - a.1) * (c.0 - a.0)).sign()
}

fn is_on_segment(a: Spot, b: Spot, c: Spot) -> Bool {
  turn(a, b, c) == 0 and (a.0 - c.0) * (b.0 - c.0) <= 0 and (a.1 - c.1) * (b.1 - c.1) <= 0
}

fn segments_meet(a: Spot, b: Spot, c: Spot, d: Spot) -> Bool {
  (turn(a, b, c) * turn(a, b, d) < 0 and turn(c, d, a) * turn(c, d, b) < 0)
    or is_on_segment(a, b, c)
    or is_on_segment(a, b, d)
    or is_on_segment(c, d, a)
    or is_on_segment(c, d, b)
}

fn sides(ring: [Spot]) -> List<(Spot, Spot)> {
  List.filled_by(ring.size, i => (ring[i], ring[(i + 1) % ring.size]))
}

// The pairs of a ring's sides that meet, but not at an end of either. Parallel sides can't.
pub fn crossings(ring: [Spot]) -> List<((Spot, Spot), (Spot, Spot))> {
  var pairs = List<((Spot, Spot), (Spot, Spot))>()
  all = sides(ring)
  for i, (a, b) in all {
    for (c, d) in all[i + 1..] {
      is_at_an_end =
        [a, b].any(end => is_on_segment(c, d, end)) or [c, d].any(end => is_on_segment(a, b, end))
      if segments_meet(a, b, c, d) and not is_at_an_end { pairs.push(((a, b), (c, d))) }
    }
  }

  pairs
}

// For a spot that isn't on the ring, this counts the sides that pass to the north of it.
fn encloses(ring: [Spot], spot: Spot) -> Bool {
  north = sides(ring).count(((a, b)) => {
    (west, east) = if a.0 < b.0 { (a, b) } else { (b, a) }
    west.0 <= spot.0 < east.0 and turn(west, east, spot) < 0
  })

  north % 2 == 1
}

fn ring_meets_square(ring: [Spot], low: Spot, high: Spot) -> Bool {
  square = sides([low, (high.0, low.1), high, (low.0, high.1)])
  ring.any(((x, y)) => low.0 <= x <= high.0 and low.1 <= y <= high.1)
    or sides(ring).any(((a, b)) => square.any(((c, d)) => segments_meet(a, b, c, d)))
}

pub data Land {
  paddocks: List<List<Spot>>,
  exclusions: List<List<Spot>>,
  cell_size: Int,
  error: Int,
}

pub fn Land.allows(self, cell: Spot) -> Bool {
  low = (cell.0 * @cell_size - @error, cell.1 * @cell_size - @error)
  high = ((cell.0 + 1) * @cell_size + @error, (cell.1 + 1) * @cell_size + @error)
  @paddocks.any(ring => ring_meets_square(ring, low, high) or encloses(ring, low))
    and @exclusions.all(ring => ring_meets_square(ring, low, high) or not encloses(ring, low))
}

// Whether an animal may stand on a spot. It may stand on a fence, or on a pond's bank.
pub fn Land.is_pasture(self, spot: Spot) -> Bool {
  @paddocks.any(ring => ring_meets_square(ring, spot, spot) or encloses(ring, spot))
    and @exclusions.all(ring => ring_meets_square(ring, spot, spot) or not encloses(ring, spot))
}

pub data Terms { land: Land, max_walk: Int }

// With no tag it's for the herd, and with no terms it's "back to the herd's limits".
pub data Change { tag: u64?, slot: Int, terms: Terms? }

// The changes that stand, in any order.
pub data Plan { initial: Terms, changes: List<Change> = [] }

pub fn Plan.latest(self, tag: u64?, slot: Int) -> Change? {
  @changes.filter(each => each.tag == tag and each.slot <= slot).max_by(each => each.slot)
}

pub fn Plan.terms(self, tag: u64, slot: Int) -> Terms {
  @latest(tag, slot)?.terms else @latest(none, slot)?.terms else @initial
}

// Whether a change is what decides a tag's limits in a slot, or would be if it stood.
pub fn Plan.governs(self, change: Change, tag: u64, slot: Int) -> Bool {
  is_for_tag = if change.tag is none {
    @latest(tag, slot)?.terms is none
  } else {
    change.tag == tag
  }

  is_for_tag
    and change.slot <= slot
    and not @changes.any(each => each.tag == change.tag and change.slot < each.slot <= slot)
}

// Adds up the speed limits of the slots after one, up to and including another. Slots with no
// change between them are taken together.
pub fn Plan.walk(self, tag: u64, from: Int, to: Int) -> Int {
  cuts = @changes.map(each => each.slot - 1).filter(slot => from < slot < to).sorted() + [to]
  var total = 0, done = from
  for cut in cuts {
    total += @terms(tag, cut).max_walk * (cut - done)
    done = cut
  }

  total
}

// A report, with the cells from which the tag would have sent it.
pub data Sighting { slot: Int, is_fix: Bool, cells: List<Spot> }

// Tries the corners of the two cells. On a regular grid, the nearest points are always among them.
fn Land.can_walk(self, a: Spot, b: Spot, metres: Int) -> Bool {
  corners = [(0, 0), (0, 1), (1, 0), (1, 1)]
  corners.any(from => corners.any(to => {
    x = (a.0 + from.0 - b.0 - to.0) * @cell_size
    y = (a.1 + from.1 - b.1 - to.1) * @cell_size
    x * x + y * y <= i128(metres) * metres
  }))
}

// Strikes out any cell that has no partner in a neighbouring report, until there are no more.
fn Plan.survivors(self, tag: u64, stretch: [Sighting]) -> List<List<Spot>> {
  lands = stretch.map(sighting => @terms(tag, sighting.slot).land)
  steps = List.filled_by(stretch.size - 1, i => {
    @walk(tag, stretch[i].slot, stretch[i + 1].slot) + lands[i].error + lands[i + 1].error
  })

  var cells =
    List.filled_by(stretch.size, i => stretch[i].cells.filter(cell => lands[i].allows(cell)))
  loop {
    next = List.filled_by(cells.size, i => cells[i].filter(cell => {
      [i - 1, i + 1].all(j => {
        metres = steps.get(min(i, j)) else return true
        cells[j].any(partner => lands[i].can_walk(cell, partner, metres))
      })
    }))

    if next == cells { return cells }
    cells = next
  }
}

// The positions of the fixes on either side of a report, or else of the first and last reports.
pub fn fixes_around(sightings: [Sighting], index: Int) -> (Int, Int) {
  var first = max(index - 1, 0), last = min(index + 1, sightings.size - 1)
  while first > 0 and not sightings[first].is_fix { first -= 1 }
  while last < sightings.size - 1 and not sightings[last].is_fix { last += 1 }
  (first, last)
}

// The cells that satisfy the limits, judged from the fix before a report to the fix after it.
pub fn Plan.candidates(self, tag: u64, sightings: [Sighting], index: Int) -> List<Spot> {
  (first, last) = fixes_around(sightings, index)
  @survivors(tag, sightings[first..last + 1])[index - first]
}
