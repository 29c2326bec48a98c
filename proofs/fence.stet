part of fence

spec fn Square.area(self) -> Area {
  Area { west: @west, south: @south, east: @west + @side, north: @south + @side }
}

spec fn meet(edges: [Edge], area: Area) -> Bool {
  any edge in edges { area.meets(edge.from, edge.to) }
}

spec fn edges_hit(edges: [Edge], area: Area) -> Int {
  edges.count(edge => is_hit_by_ray(edge.from, edge.to, area.west, area.south))
}

spec fn placement_of(edges: [Edge], area: Area) -> Placement {
  if meet(edges, area) { return :across }
  if edges_hit(edges, area) % 2 == 1 { :inside } else { :outside }
}

spec fn touch_paddock(pieces: [Piece], area: Area) -> Bool {
  any each in pieces {
    not each.is_exclusion and placement_of(each.edges, area) is not :outside
  }
}

spec fn exclude(pieces: [Piece], area: Area) -> Bool {
  any each in pieces {
    each.is_exclusion and placement_of(each.edges, area) is :inside
  }
}

spec fn is_allowed_by(pieces: [Piece], area: Area) -> Bool {
  touch_paddock(pieces, area) and not exclude(pieces, area)
}

// The pieces say the same about an area as the whole outlines do.
spec fn stand_for(pieces: [Piece], outlines: [Outline], area: Area) -> Bool {
  touch_paddock(pieces, area)
      == (any each in outlines { not each.is_exclusion and area.touches(each.corners) })
    and exclude(pieces, area)
      == (any each in outlines { each.is_exclusion and area.is_inside(each.corners) })
}

// The edges say the same about an area as a ring's first sides do.
spec fn are_enough(edges: [Edge], ring: [Point], sides: Int, area: Area) -> Bool {
  require 0 <= sides <= ring.size

  meet(edges, area) == (any i in 0..sides { area.meets(ring[i], corner_after(ring, i)) })
    and edges_hit(edges, area) == sides_hit(ring, sides, area.west, area.south)
}

// Each cell's band stands for the outlines.
spec fn Layout.bands_stand_for(self, bands: [List<Piece>], outlines: [Outline]) -> Bool {
  every cell: Cell {
    if @window.has(cell) {
      spec band = @band_of(cell.row)
      0 <= band < bands.size and stand_for(bands[band], outlines, @area_of(cell))
    }
  }
}

// Each cell's band has enough of a ring's first sides.
spec fn Layout.bands_have_enough(
  self,
  by_band: Map<Int, List<Edge>>,
  ring: [Point],
  sides: Int,
) -> Bool {
  require 0 <= sides <= ring.size

  every cell: Cell {
    if @window.has(cell) {
      are_enough(by_band.get(@band_of(cell.row)) else [], ring, sides, @area_of(cell))
    }
  }
}

spec fn are_between(ring: [Point], low: Point, high: Point) -> Bool {
  every corner in ring { low.x <= corner.x <= high.x and low.y <= corner.y <= high.y }
}

// Each band that an outline reaches into has gained a piece of it.
proof fn outline_is_banded(
  layout: Layout,
  before: [List<Piece>],
  after: [List<Piece>],
  outlines: [Outline],
  done: Int,
  by_band: Map<Int, List<Edge>>,
) {
  require 0 <= done < outlines.size, layout.bands_stand_for(before, outlines[..done])

  spec outline = outlines[done]

  require layout.bands_have_enough(by_band, outline.corners, outline.corners.size)
  require after.size == before.size,
    every band in 0..before.size {
      after[band]
        == if by_band.get(band) is some(edges) {
          before[band] + [Piece { edges, is_exclusion: outline.is_exclusion }]
        } else {
          before[band]
        }
    }

  claim layout.bands_stand_for(after, outlines[..done + 1])
}

// A side has been listed under the bands from one row to another, which have every cell that's
// level with it.
proof fn edge_is_banded(
  layout: Layout,
  before: Map<Int, List<Edge>>,
  after: Map<Int, List<Edge>>,
  ring: [Corner],
  i: Int,
  south: CellIndex,
  north: CellIndex,
) {
  require 0 <= i < ring.size, layout.bands_have_enough(before, ring, i)

  spec (from, to) = (ring[i], corner_after(ring, i))
  spec (first, last) = (layout.band_of(south), layout.band_of(north))

  require every band: Int {
    (after.get(band) else [])
      == (before.get(band) else []) + if first <= band <= last { [Edge { from, to }] } else { [] }
  }

  require every cell: Cell {
    spec area = layout.area_of(cell)
    if layout.window.has(cell)
        and area.south <= max(from.y, to.y)
        and area.north >= min(from.y, to.y) {
      south <= cell.row <= north
    }
  }

  claim layout.bands_have_enough(after, ring, i + 1)

  prove every cell: Cell {
    if layout.window.has(cell) {
      are_enough(after.get(layout.band_of(cell.row)) else [], ring, i + 1, layout.area_of(cell))
    }
  }
}

proof fn paddocks_are_between(outlines: [Outline], low: Point, high: Point) {
  require every each in outlines { each.is_exclusion or are_between(each.corners, low, high) }

  claim every area: Area {
    if is_within(outlines, area) {
      area.east >= low.x and area.west <= high.x and area.north >= low.y and area.south <= high.y
    }
  } by {
    prove every each in outlines { each.is_exclusion or not area.touches(each.corners) } by {
      boundary.beyond_every_corner(area, each.corners)
    }
  }
}

// The code's test for a hit differs only for a point on the edge, which touches the area.
proof fn ray_test_is_right(edge: Edge, area: Area) {
  spec (from, to) = (edge.from, edge.to)
  claim if not area.meets(from, to) {
    is_hit_by_ray(from, to, area.west, area.south)
      == ((from.y > area.south) != (to.y > area.south)
        and (turn(from, to, area.west, area.south) > 0) == (to.y > from.y))
  }
}
