part of boundary

// If a ring's border misses an area, each point of the area is on the same side of it.
proof fn all_on_one_side(area: Area, point: Point, ring: [Point]) {
  require area.has(point.x, point.y)

  claim if not area.meets_border(ring) {
    not Area.of(point).meets_border(ring)
      and encloses(ring, point.x, point.y) == encloses(ring, area.west, area.south)
  }

  if not area.meets_border(ring) and ring.size > 0 {
    prove every i in 0..ring.size { not Area.of(point).meets(ring[i], corner_after(ring, i)) } by {
      side_that_misses(area, point, ring[i], corner_after(ring, i))
    }

    hits_pair_up(area, point, ring, ring.size)
  }
}

// Whether a corner is between two rays: one from the area's south-west corner, and one from a
// point.
spec fn is_between_rays(area: Area, point: Point, corner: Point) -> Bool {
  area.south < corner.y <= point.y and corner.x > area.east
}

// Just one of the two rays hits the border when that enters or leaves the strip between them.
proof fn hits_pair_up(area: Area, point: Point, ring: [Point], sides: Int) {
  require area.has(point.x, point.y), not area.meets_border(ring), 1 <= sides <= ring.size

  claim (sides_hit(ring, sides, point.x, point.y) % 2
      == sides_hit(ring, sides, area.west, area.south) % 2)
    == (is_between_rays(area, point, ring[0])
      == is_between_rays(area, point, corner_after(ring, sides - 1)))

  if sides > 1 { hits_pair_up(area, point, ring, sides - 1) }
  side_that_misses(area, point, ring[sides - 1], corner_after(ring, sides - 1))
}

proof fn side_that_misses(area: Area, point: Point, a: Point, b: Point) {
  require area.has(point.x, point.y), not area.meets(a, b)

  claim not Area.of(point).meets(a, b)
  claim (is_hit_by_ray(a, b, point.x, point.y) == is_hit_by_ray(a, b, area.west, area.south))
    == (is_between_rays(area, point, a) == is_between_rays(area, point, b))

  if area.overlaps_bounds(a, b) {
    turn_keeps_sign(area, a, b, point.x, point.y)
    if area.south < a.y <= point.y { turn_keeps_sign(area, a, b, area.east, a.y) }

    if area.south < b.y <= point.y { turn_keeps_sign(area, a, b, area.east, b.y) }
  } else {
    // The point and the area's corner are both beyond the side's bounds.
    ray_from_beyond(a, b, point.x, point.y)
    ray_from_beyond(a, b, area.west, area.south)
  }
}

// If an area's corners are all on one side of a line, so is the rest of it.
proof fn turn_keeps_sign(area: Area, a: Point, b: Point, x: Int, y: Int) {
  require area.has(x, y)

  spec low = min(
    min(turn(a, b, area.west, area.south), turn(a, b, area.east, area.south)),
    min(turn(a, b, area.west, area.north), turn(a, b, area.east, area.north)),
  )
  spec high = max(
    max(turn(a, b, area.west, area.south), turn(a, b, area.east, area.south)),
    max(turn(a, b, area.west, area.north), turn(a, b, area.east, area.north)),
  )

  claim low <= turn(a, b, x, y) <= high
}

// A ray hits a side only if it's level with it. It then does from the west of both ends, and
// doesn't from the east.
pub proof fn ray_from_beyond(a: Point, b: Point, x: Int, y: Int) {
  spec is_level = (a.y > y) != (b.y > y)
  claim if not is_level or x > max(a.x, b.x) { not is_hit_by_ray(a, b, x, y) }
  claim if is_level and x < min(a.x, b.x) { is_hit_by_ray(a, b, x, y) }
  claim if is_level and turn(a, b, x, y) == 0 { min(a.x, b.x) <= x <= max(a.x, b.x) }
}

// An area that lies beyond all of a ring's corners, in one direction, doesn't touch the ring.
pub proof fn beyond_every_corner(area: Area, ring: [Point]) {
  require (every corner in ring { corner.x < area.west })
    or (every corner in ring { corner.x > area.east })
    or (every corner in ring { corner.y < area.south })
    or (every corner in ring { corner.y > area.north })

  claim not area.touches(ring)

  if ring.size > 0 { hits_from_beyond(area, ring, ring.size) }
}

proof fn hits_from_beyond(area: Area, ring: [Point], sides: Int) {
  require 1 <= sides <= ring.size

  spec count = sides_hit(ring, sides, area.west, area.south)
  claim if every corner in ring { corner.x > area.east } {
    (count % 2 == 0) == ((ring[0].y > area.south) == (corner_after(ring, sides - 1).y > area.south))
  }

  claim if (every corner in ring { corner.x < area.west })
      or (every corner in ring { corner.y < area.south })
      or (every corner in ring { corner.y > area.north }) {
    count == 0
  }

  if sides > 1 { hits_from_beyond(area, ring, sides - 1) }
  ray_from_beyond(ring[sides - 1], corner_after(ring, sides - 1), area.west, area.south)
}
