part of fence

spec fn Square.area(self) -> Area {
  Area { west: @west, south: @south, east: @west + @side, north: @south + @side }
}

spec fn meet(edges: [Edge], area: Area) -> Bool {
  any edge in edges { area.meets(edge.from, edge.to) }
}

spec fn edges_hit(edges: [Edge], area: Area) -> Int {
  edges.count(edge => is_hit_by_ray(edge.from, edge.to, area.west, area.south))
}

spec fn placement_of(edges: [Edge], area: Area) -> Placement {
  if meet(edges, area) { return :across }
  if edges_hit(edges, area) % 2 == 1 { :inside } else { :outside }
}

spec fn touch_paddock(pieces: [Piece], area: Area) -> Bool {
  any each in pieces {
    not each.is_exclusion and placement_of(each.edges, area) is not :outside
  }
}

spec fn exclude(pieces: [Piece], area: Area) -> Bool {
  any each in pieces {
    each.is_exclusion and placement_of(each.edges, area) is :inside
  }
}

spec fn is_allowed_by(pieces: [Piece], area: Area) -> Bool {
  touch_paddock(pieces, area) and not exclude(pieces, area)
}

// The pieces say the same about an area as the whole outlines do.
spec fn stand_for(pieces: [Piece], outlines: [Outline], area: Area) -> Bool {
  touch_paddock(pieces, area)
      == (any each in outlines { not each.is_exclusion and area.touches(each.corners) })
    and exclude(pieces, area)
      == (any each in outlines { each.is_exclusion and area.is_inside(each.corners) })
}

// The edges say the same about an area as a ring's first sides do.
spec fn are_enough(edges: [Edge], ring: [Point], sides: Int, area: Area) -> Bool {
  require 0 <= sides <= ring.size

  meet(edges, area) == (any i in 0..sides { area.meets(ring[i], corner_after(ring, i)) })
    and edges_hit(edges, area) == sides_hit(ring, sides, area.west, area.south)
}

spec fn are_between(ring: [Point], low: Point, high: Point) -> Bool {
  every corner in ring { low.x <= corner.x <= high.x and low.y <= corner.y <= high.y }
}

proof fn one_more_outline(
  before: [Piece],
  after: [Piece],
  outlines: [Outline],
  done: Int,
  edges: List<Edge>?,
  area: Area,
) {
  require 0 <= done < outlines.size, stand_for(before, outlines[..done], area)
  require are_enough(edges else [], outlines[done].corners, outlines[done].corners.size, area)
  require after
    == if edges is some(listed) {
      before + [Piece { edges: listed, is_exclusion: outlines[done].is_exclusion }]
    } else {
      before
    }

  claim stand_for(after, outlines[..done + 1], area)
}

// An edge can be left out if it isn't level with the area.
proof fn one_more_edge(before: [Edge], after: [Edge], ring: [Corner], i: Int, area: Area) {
  require 0 <= i < ring.size, are_enough(before, ring, i, area)

  spec (from, to) = (ring[i], corner_after(ring, i))

  require after == before + [Edge { from, to }]
    or (after == before and (max(from.y, to.y) < area.south or min(from.y, to.y) > area.north))

  claim are_enough(after, ring, i + 1, area)
}

proof fn paddocks_are_between(outlines: [Outline], low: Point, high: Point) {
  require every each in outlines { each.is_exclusion or are_between(each.corners, low, high) }

  claim every area: Area {
    if is_within(outlines, area) {
      area.east >= low.x and area.west <= high.x and area.north >= low.y and area.south <= high.y
    }
  } by {
    prove every each in outlines { each.is_exclusion or not area.touches(each.corners) } by {
      boundary.beyond_every_corner(area, each.corners)
    }
  }
}

// The code's test for a hit differs only for a point on the edge, which touches the area.
proof fn ray_test_is_right(edge: Edge, area: Area) {
  spec (from, to) = (edge.from, edge.to)
  claim if not area.meets(from, to) {
    is_hit_by_ray(from, to, area.west, area.south)
      == ((from.y > area.south) != (to.y > area.south)
        and (turn(from, to, area.west, area.south) > 0) == (to.y > from.y))
  }
}

proof fn bands_keep_order(a: CellIndex, b: CellIndex, window: Window, shift: Shift) {
  claim if a <= b { band_of(a, window, shift) <= band_of(b, window, shift) }
}
