// What the boundary limit means. Only claims use this, and fence.stet is proved to agree with it.
//
// A ring is a list of corners, and the last is joined to the first. A ray hits a side, which says
// whether a point is inside. Two sides cross, which is a fault in a ring.

import ./geometry { Cell, Point }

part proofs/boundary

// A rectangle in metres, which includes its border. It may be a single point.
pub spec data Area { west: Int, south: Int, east: Int, north: Int }
  where west <= east and south <= north

pub spec fn Area.of(point: Point) -> Area {
  Area { west: point.x, south: point.y, east: point.x, north: point.y }
}

// Where an animal may really be, if it reports from a cell.
pub spec fn Area.around(cell: Cell, cell_size: Int, error: Int) -> Area {
  require cell_size >= 1, error >= 0

  Area {
    west: cell.column * cell_size - error,
    south: cell.row * cell_size - error,
    east: cell.column * cell_size + cell_size + error,
    north: cell.row * cell_size + cell_size + error,
  }
}

pub spec fn Area.has(self, x: Int, y: Int) -> Bool { @west <= x <= @east and @south <= y <= @north }

// The area touches a paddock, and isn't wholly inside an exclusion.
pub spec fn Area.is_within(self, paddocks: [List<Point>], exclusions: [List<Point>]) -> Bool {
  (any ring in paddocks { @touches(ring) }) and not any ring in exclusions { @is_inside(ring) }
}

pub spec fn Area.touches(self, ring: [Point]) -> Bool {
  @meets_border(ring) or encloses(ring, @west, @south)
}

pub spec fn Area.is_inside(self, ring: [Point]) -> Bool {
  not @meets_border(ring) and encloses(ring, @west, @south)
}

pub spec fn Area.meets_border(self, ring: [Point]) -> Bool {
  any i in 0..ring.size { @meets(ring[i], corner_after(ring, i)) }
}

// A side misses the area if it lies beyond one of the area's borders, or if the area's corners are
// all on one side of it.
pub spec fn Area.meets(self, a: Point, b: Point) -> Bool {
  opaque

  (p, q) = (turn(a, b, @west, @south), turn(a, b, @east, @south))
  (r, s) = (turn(a, b, @west, @north), turn(a, b, @east, @north))
  @overlaps_bounds(a, b)
    and not (p > 0 and q > 0 and r > 0 and s > 0)
    and not (p < 0 and q < 0 and r < 0 and s < 0)
}

pub spec fn Area.overlaps_bounds(self, a: Point, b: Point) -> Bool {
  max(a.x, b.x) >= @west
    and min(a.x, b.x) <= @east
    and max(a.y, b.y) >= @south
    and min(a.y, b.y) <= @north
}

// A ray that goes east from an enclosed point hits an odd number of sides.
pub spec fn encloses(ring: [Point], x: Int, y: Int) -> Bool {
  sides_hit(ring, ring.size, x, y) % 2 == 1
}

// How many of a ring's first sides that ray hits.
pub spec fn sides_hit(ring: [Point], sides: Int, x: Int, y: Int) -> Int {
  require 0 <= sides <= ring.size
  claim result >= 0

  if sides == 0 { return 0 }
  sides_hit(ring, sides - 1, x, y)
    + if is_hit_by_ray(ring[sides - 1], corner_after(ring, sides - 1), x, y) { 1 } else { 0 }
}

pub spec fn is_hit_by_ray(a: Point, b: Point, x: Int, y: Int) -> Bool {
  opaque

  (a.y <= y < b.y and turn(a, b, x, y) > 0) or (b.y <= y < a.y and turn(a, b, x, y) < 0)
}

pub spec fn corner_after(ring: [Point], i: Int) -> Point {
  require 0 <= i < ring.size

  if i + 1 < ring.size { ring[i + 1] } else { ring[0] }
}

// This is positive to the left of the line from a to b, and negative to its right.
pub spec fn turn(a: Point, b: Point, x: Int, y: Int) -> Int {
  (b.x - a.x) * (y - a.y) - (b.y - a.y) * (x - a.x)
}

pub spec fn crosses_itself(ring: [Point]) -> Bool {
  any i in 0..ring.size {
    any j in 0..i {
      cross(ring[j], corner_after(ring, j), ring[i], corner_after(ring, i))
    }
  }
}

// The side from a to b and the one from c to d aren't parallel, and meet at a point that's an end
// of neither. By Cramer's rule, their lines meet `first / whole` of the way along one, and
// `second / whole` of the way along the other.
pub spec fn cross(a: Point, b: Point, c: Point, d: Point) -> Bool {
  opaque

  whole = (b.x - a.x) * (d.y - c.y) - (b.y - a.y) * (d.x - c.x)
  first = (c.x - a.x) * (d.y - c.y) - (c.y - a.y) * (d.x - c.x)
  second = (c.x - a.x) * (b.y - a.y) - (c.y - a.y) * (b.x - a.x)
  (0 < first < whole and 0 < second < whole) or (whole < first < 0 and whole < second < 0)
}

// If an animal may stand on a point, every area that has the point is within the fence.
pub proof fn pasture_is_never_ruled_out(
  area: Area,
  point: Point,
  paddocks: [List<Point>],
  exclusions: [List<Point>],
) {
  require area.has(point.x, point.y), Area.of(point).is_within(paddocks, exclusions)

  claim area.is_within(paddocks, exclusions)

  prove every ring in paddocks {
    if Area.of(point).touches(ring) { area.touches(ring) }
  } by {
    all_on_one_side(area, point, ring)
  }

  prove every ring in exclusions {
    if area.is_inside(ring) { Area.of(point).is_inside(ring) }
  } by {
    all_on_one_side(area, point, ring)
  }
}
