// The boundary limit: which cells an animal could report from.
//
// A cell is judged as a square, widened on each side by the position error. It's allowed if that
// square touches a paddock, and isn't wholly inside an exclusion.

import ./boundary { Area, corner_after, sides_hit, is_hit_by_ray, turn }
import ./geometry { Cell, CellIndex, CellSize, Metres, Point, Window, max_metres }

part proofs/fence

pub type Corner = Point where 0 <= it.x <= max_metres and 0 <= it.y <= max_metres

// The last corner is joined to the first.
pub data Outline { corners: List<Corner>, is_exclusion: Bool }

// The window's rows are grouped in bands, so that a test looks only at the few edges that are level
// with its cell. If a band has several rows, there are from this many bands to twice as many. More
// would take more memory for little gain.
const fewest_bands = 512

// The bits in a band's number.
const band_bits = u64(fewest_bands).bit_width()

pub data Edge { from: Corner, to: Corner }

// The edges of one outline that reach into one band.
data Piece { edges: List<Edge>, is_exclusion: Bool }

type Shift = Int where 0 <= it <= 24

// These ranges hold a cell that's in the window, and keep the products below within an Int.
type Offset = Int where -max_metres <= it <= 2 * max_metres
type Side = Int where 1 <= it <= 3 * max_metres

data Square { west: Offset, south: Offset, side: Side }

type Placement = inside | across | outside

// Which cells a fence covers, and how it bands and widens them. A band has 2^shift rows.
data Layout { window: Window, shift: Shift, cell_size: CellSize, error: Metres }

// This is negative for a row that's south of the window.
fn Layout.band_of(self, row: CellIndex) -> Int { (row - @window.south) >> @shift }

spec fn Layout.area_of(self, cell: Cell) -> Area { Area.around(cell, @cell_size, @error) }

// A layout's fields are repeated here, since the search is slower if it has to reach through one.
pub type Fence {
  // Every allowed cell of the map is in this.
  pub readonly window: Window,
  cell_size: CellSize,
  error: Metres,
  shift: Shift,
  bands: List<List<Piece>>,
}
  claim @bands.size == (max(@window.north - @window.south, 0) >> @shift) + 1
  claim @window.east * @cell_size <= 2 * max_metres and @window.north * @cell_size <= 2 * max_metres

  // Wherever the farm lies, a band is one row, or else a thin slice of the farm.
  claim @shift == 0 or (@window.north - @window.south) >> @shift >= fewest_bands

fn Fence.layout(self) -> Layout {
  Layout { window: @window, shift: @shift, cell_size: @cell_size, error: @error }
}

// The area touches a paddock, and isn't wholly inside an exclusion.
pub spec fn is_within(outlines: [Outline], area: Area) -> Bool {
  (any each in outlines { not each.is_exclusion and area.touches(each.corners) })
    and not any each in outlines { each.is_exclusion and area.is_inside(each.corners) }
}

// Whether the search considers a cell.
pub spec fn Fence.has(self, cell: Cell) -> Bool {
  opaque

  @window.has(cell) and is_allowed_by(@bands[@layout().band_of(cell.row)], @layout().area_of(cell))
}

// The map ends at its last cell, in the north-east.
pub fn Fence.new(outlines: [Outline], last: Cell, cell_size: CellSize, error: Metres) -> Fence {
  claim every cell: Cell {
    result.has(cell)
      == (cell.column <= last.column
        and cell.row <= last.row
        and is_within(outlines, Area.around(cell, cell_size, error)))
  }

  var window = around_paddocks(outlines, cell_size, error)
  window.east = min(window.east, last.column)
  window.north = min(window.north, last.row)
  height = max(window.north - window.south, 0)
  shift = max(u64(height).bit_width() - band_bits, 0)
  layout = Layout { window, shift, cell_size, error }
  var bands = List.filled((height >> shift) + 1, List<Piece>())
  for done, outline in outlines {
    invariant bands.size == (height >> shift) + 1
    invariant layout.bands_stand_for(bands, outlines[..done])

    spec before = bands
    by_band = edges_by_band(outline.corners, layout)
    for band, edges in by_band {
      invariant bands.size == before.size
      invariant every b in 0..bands.size {
        bands[b]
          == if by_band.has(b) and not _rest.has(b) {
            before[b] + [Piece { edges: by_band[b], is_exclusion: outline.is_exclusion }]
          } else {
            before[b]
          }
      }

      bands[band].push(Piece { edges, is_exclusion: outline.is_exclusion })
    }

    proof outline_is_banded(layout, before, bands, outlines, done, by_band)
  }

  fence = Fence { window, cell_size, error, shift, bands }
  prove every cell: Cell {
    fence.has(cell)
      == (window.has(cell) and is_within(outlines, Area.around(cell, cell_size, error)))
  } by {
    unfold fence.has(cell)
  }

  fence
}

// A window with every cell that touches a paddock.
fn around_paddocks(outlines: [Outline], cell_size: CellSize, error: Metres) -> Window {
  claim result.east * cell_size <= 2 * max_metres and result.north * cell_size <= 2 * max_metres
  claim every cell: Cell {
    if is_within(outlines, Area.around(cell, cell_size, error)) { result.has(cell) }
  }

  var low: Corner = Point { x: max_metres, y: max_metres }
  var high: Corner = Point { x: 0, y: 0 }
  for outline in outlines {
    if outline.is_exclusion { continue }
    for corner in outline.corners {
      low = Point { x: min(low.x, corner.x), y: min(low.y, corner.y) }
      high = Point { x: max(high.x, corner.x), y: max(high.y, corner.y) }
    }
  }

  proof paddocks_are_between(outlines, low, high)
  touching(low, high, cell_size, error)
}

// Lists a ring's edges under each band that they reach into.
fn edges_by_band(corners: [Corner], layout: Layout) -> Map<Int, List<Edge>> {
  claim layout.bands_have_enough(result, corners, corners.size)

  Layout { window, cell_size, error, .. } = layout
  var by_band = Map<Int, List<Edge>>()
  for i, from in corners {
    invariant layout.bands_have_enough(by_band, corners, i)

    to = corners[(i + 1) % corners.size]
    rows = touching(
      Point { x: 0, y: min(from.y, to.y) },
      Point { x: 0, y: max(from.y, to.y) },
      cell_size,
      error,
    )

    spec before = by_band
    (south, north) = (max(rows.south, window.south), min(rows.north, window.north))
    (first, last) = (layout.band_of(south), layout.band_of(north))
    for band in first..last + 1 {
      invariant every b: Int {
        (by_band.get(b) else [])
          == (before.get(b) else []) + if first <= b < band { [Edge { from, to }] } else { [] }
      }

      by_band.get_or_insert(band, []).push(Edge { from, to })
    }

    prove to == corner_after(corners, i)
    proof edge_is_banded(layout, before, by_band, corners, i, south, north)
  }

  by_band
}

// The cells whose widened squares touch the rectangle between two corners.
fn touching(low: Corner, high: Corner, cell_size: CellSize, error: Metres) -> Window {
  claim result.east * cell_size <= 2 * max_metres and result.north * cell_size <= 2 * max_metres
  claim every cell: Cell {
    spec area = Area.around(cell, cell_size, error)
    (cell.column >= result.west) == (area.east >= low.x)
      and (cell.column <= result.east) == (area.west <= high.x)
      and (cell.row >= result.south) == (area.north >= low.y)
      and (cell.row <= result.north) == (area.south <= high.y)
  }

  Window {
    west: max(low.x - error - 1, 0) / cell_size,
    south: max(low.y - error - 1, 0) / cell_size,
    east: min((high.x + error) / cell_size, max_metres),
    north: min((high.y + error) / cell_size, max_metres),
  }
}

pub fn Fence.allows(self, cell: Cell) -> Bool {
  claim result == @has(cell)
  claim never panics

  Window { west, south, east, north } = @window
  if not (west <= cell.column <= east and south <= cell.row <= north) { return false }
  band = @bands[@layout().band_of(cell.row)]
  square = Square {
    west: cell.column * @cell_size - @error,
    south: cell.row * @cell_size - @error,
    side: @cell_size + 2 * @error,
  }

  var touches_paddock = false
  for done, piece in band {
    invariant not exclude(band[..done], square.area())

    placement = place(square, piece.edges)
    if piece.is_exclusion and placement is :inside { return false }
    if not piece.is_exclusion and placement is not :outside { touches_paddock = true }
  }

  touches_paddock
}

// If no edge touches the square, all of it is on one side. Then it's inside if a ray that goes east
// from its south-west corner hits an odd number of edges.
fn place(square: Square, edges: [Edge]) -> Placement {
  claim result == placement_of(edges, square.area())

  var is_inside = false
  for done, edge in edges {
    invariant not meet(edges[..done], square.area())
    invariant is_inside == (edges_hit(edges[..done], square.area()) % 2 == 1)

    proof ray_test_is_right(edge, square.area())
    if edge.touches(square) { return :across }
    (from, to) = (edge.from, edge.to)
    if (from.y > square.south) != (to.y > square.south) {
      is_on_left = edge.side_of(square.west, square.south) > 0
      if is_on_left == (to.y > from.y) { is_inside = not is_inside }
    }
  }

  if is_inside { :inside } else { :outside }
}

// This is positive to the left of the edge, and zero on its line.
internal fn Edge.side_of(self, x: Offset, y: Offset) -> Int {
  claim result == turn(@from, @to, x, y)

  (@to.x - @from.x) * (y - @from.y) - (@to.y - @from.y) * (x - @from.x)
}

fn Edge.touches(self, square: Square) -> Bool {
  claim result == square.area().meets(@from, @to)

  Square { west, south, side } = square
  if max(@from.x, @to.x) < west or min(@from.x, @to.x) > west + side { return false }
  if max(@from.y, @to.y) < south or min(@from.y, @to.y) > south + side { return false }

  // The edge's line misses the square only if all four corners are on the same side of it.
  at_corner = @side_of(west, south)
  going_east = (@from.y - @to.y) * side
  going_north = (@to.x - @from.x) * side
  at_corner + min(going_east, 0) + min(going_north, 0) <= 0
    and at_corner + max(going_east, 0) + max(going_north, 0) >= 0
}
