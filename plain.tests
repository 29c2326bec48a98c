// The slow and obvious versions that the tests compare the package with. They call none of its
// code.

pub type Spot = (Int, Int)

fn turn(a: Spot, b: Spot, c: Spot) -> Int {
  ((b.0 - a.0) * (c.1 - a.1) - (b.1 - a.1) * (c.0 - a.0)).sign()
}

fn is_on_segment(a: Spot, b: Spot, c: Spot) -> Bool {
  turn(a, b, c) == 0 and (a.0 - c.0) * (b.0 - c.0) <= 0 and (a.1 - c.1) * (b.1 - c.1) <= 0
}

fn segments_meet(a: Spot, b: Spot, c: Spot, d: Spot) -> Bool {
  (turn(a, b, c) * turn(a, b, d) < 0 and turn(c, d, a) * turn(c, d, b) < 0)
    or is_on_segment(a, b, c)
    or is_on_segment(a, b, d)
    or is_on_segment(c, d, a)
    or is_on_segment(c, d, b)
}

fn sides(ring: [Spot]) -> List<(Spot, Spot)> {
  List.filled_by(ring.size, i => (ring[i], ring[(i + 1) % ring.size]))
}

// For a spot that isn't on the ring, this counts the sides that pass to the north of it.
fn encloses(ring: [Spot], spot: Spot) -> Bool {
  north = sides(ring).count(((a, b)) => {
    (west, east) = if a.0 < b.0 { (a, b) } else { (b, a) }
    west.0 <= spot.0 < east.0 and turn(west, east, spot) < 0
  })

  north % 2 == 1
}

fn ring_meets_square(ring: [Spot], low: Spot, high: Spot) -> Bool {
  square = sides([low, (high.0, low.1), high, (low.0, high.1)])
  ring.any(((x, y)) => low.0 <= x <= high.0 and low.1 <= y <= high.1)
    or sides(ring).any(((a, b)) => square.any(((c, d)) => segments_meet(a, b, c, d)))
}

pub data Land {
  paddocks: List<List<Spot>>,
  exclusions: List<List<Spot>>,
  cell_size: Int,
  error: Int,
}

pub fn Land.allows(self, cell: Spot) -> Bool {
  low = (cell.0 * @cell_size - @error, cell.1 * @cell_size - @error)
  high = ((cell.0 + 1) * @cell_size + @error, (cell.1 + 1) * @cell_size + @error)
  @paddocks.any(ring => ring_meets_square(ring, low, high) or encloses(ring, low))
    and @exclusions.all(ring => ring_meets_square(ring, low, high) or not encloses(ring, low))
}
