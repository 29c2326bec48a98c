// The boundary limit: which cells an animal could report from.
//
// A cell is judged as a square, widened on each side by the position error. It's allowed if that
// square touches a paddock, and isn't wholly inside an exclusion.

import ./geometry { Cell, CellIndex, CellSize, Metres, Window, max_metres }

pub data Corner { x: Metres, y: Metres }

// The last corner is joined to the first.
pub data Outline { corners: List<Corner>, is_exclusion: Bool }

// The rows of cells are grouped in bands, so that a test looks only at the few edges that are level
// with its cell. More bands than this would take more memory for little gain.
const band_bits = 10

data Edge { from: Corner, to: Corner }

// The edges of one outline that reach into one band.
data Piece { edges: List<Edge>, is_exclusion: Bool }

data Square { west: Int, south: Int, side: Int }

type Placement = inside | across | outside

pub type Fence {
  // Every allowed cell of the map is in this.
  pub readonly window: Window,
  cell_size: CellSize,
  error: Metres,
  shift: Int,
  bands: List<List<Piece>>,
}

// The map ends at its last cell, in the north-east.
pub fn Fence.new(outlines: [Outline], last: Cell, cell_size: CellSize, error: Metres) -> Fence {
  var low = Corner { x: max_metres, y: max_metres }, high = Corner { x: 0, y: 0 }
  for outline in outlines {
    if outline.is_exclusion { continue }
    for corner in outline.corners {
      low = Corner { x: min(low.x, corner.x), y: min(low.y, corner.y) }
      high = Corner { x: max(high.x, corner.x), y: max(high.y, corner.y) }
    }
  }

  var window = touching(low, high, cell_size, error)
  window.east = min(window.east, last.column)
  window.north = min(window.north, last.row)
  shift = max(u64(window.north).bit_width() - band_bits, 0)
  var bands = List.filled((window.north >> shift) + 1, List<Piece>())
  for outline in outlines {
    var by_band = Map<Int, List<Edge>>()
    for i, from in outline.corners {
      to = outline.corners[(i + 1) % outline.corners.size]
      rows = touching(
        Corner { x: 0, y: min(from.y, to.y) },
        Corner { x: 0, y: max(from.y, to.y) },
        cell_size,
        error,
      )

      for band in (rows.south >> shift)..=(min(rows.north, window.north) >> shift) {
        by_band.get_or_insert(band, []).push(Edge { from, to })
      }
    }

    for band, edges in by_band {
      bands[band].push(Piece { edges, is_exclusion: outline.is_exclusion })
    }
  }

  Fence { window, cell_size, error, shift, bands }
}

// The cells whose widened squares touch the rectangle between two corners.
fn touching(low: Corner, high: Corner, cell_size: CellSize, error: Metres) -> Window {
  Window {
    west: max(low.x - error - 1, 0) / cell_size,
    south: max(low.y - error - 1, 0) / cell_size,
    east: min((high.x + error) / cell_size, max_metres),
    north: min((high.y + error) / cell_size, max_metres),
  }
}

pub fn Fence.allows(self, cell: Cell) -> Bool {
  band = @bands.get(cell.row >> @shift) else return false
  square = Square {
    west: cell.column * @cell_size - @error,
    south: cell.row * @cell_size - @error,
    side: @cell_size + 2 * @error,
  }

  var touches_paddock = false
  for piece in band {
    placement = place(square, piece.edges)
    if piece.is_exclusion and placement is :inside { return false }
    if not piece.is_exclusion and placement is not :outside { touches_paddock = true }
  }

  touches_paddock
}

// If no edge touches the square, all of it is on one side. Then it's inside if a ray that goes east
// from its south-west corner crosses an odd number of edges.
fn place(square: Square, edges: [Edge]) -> Placement {
  var is_inside = false
  for edge in edges {
    if edge.touches(square) { return :across }
    (from, to) = (edge.from, edge.to)
    if (from.y > square.south) != (to.y > square.south) {
      is_on_left = edge.side_of(square.west, square.south) > 0
      if is_on_left == (to.y > from.y) { is_inside = not is_inside }
    }
  }

  if is_inside { :inside } else { :outside }
}

// This is positive to the left of the edge, and zero on its line.
fn Edge.side_of(self, x: Int, y: Int) -> Int {
  (@to.x - @from.x) * (y - @from.y) - (@to.y - @from.y) * (x - @from.x)
}

fn Edge.touches(self, square: Square) -> Bool {
  Square { west, south, side } = square
  if max(@from.x, @to.x) < west or min(@from.x, @to.x) > west + side { return false }
  if max(@from.y, @to.y) < south or min(@from.y, @to.y) > south + side { return false }

  // The edge's line misses the square only if all four corners are on the same side of it.
  at_corner = @side_of(west, south)
  going_east = (@from.y - @to.y) * side
  going_north = (@to.x - @from.x) * side
  at_corner + min(going_east, 0) + min(going_north, 0) <= 0
    and at_corner + max(going_east, 0) + max(going_north, 0) >= 0
}
