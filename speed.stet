// The speed limit: which cells an animal could have walked between.

import ./geometry { Cell, CellIndex, CellSize, Metres, Window, are_in_order, max_metres }

// No two points are this far apart, so a longer reach would allow nothing more.
const max_reach = 2 * max_metres

type Distance = Int where 0 <= it <= max_reach

// How far apart two reports of one animal can be.
pub data Reach { metres: Distance, cell_size: CellSize }

pub fn Reach.new(metres: Int, cell_size: CellSize) -> Reach {
  require metres >= 0

  Reach { metres: min(metres, max_reach), cell_size }
}

// Whether the nearest points of two cells are within reach.
pub fn Reach.joins(self, a: Cell, b: Cell) -> Bool {
  claim never panics

  across = gap(a.column, b.column, @cell_size)
  along = gap(a.row, b.row, @cell_size)
  proof if across <= @metres and along <= @metres {
    squares_keep_order(across, max_reach)
    squares_keep_order(along, max_reach)
  }

  across <= @metres and along <= @metres and across * across + along * along <= @metres * @metres
}

// The metres that lie between two columns, or two rows.
fn gap(a: CellIndex, b: CellIndex, size: CellSize) -> Int { max((a - b).abs() - 1, 0) * size }

// The most columns or rows by which two joined cells can differ.
fn Reach.in_cells(self) -> Int { @metres / @cell_size + 1 }

// Whether a cell is joined to any of the others, which have to be in order of their rows.
pub fn Reach.joins_any(self, cell: Cell, others: [Cell]) -> Bool {
  claim if are_in_order(others) {
    result == any other in others { @joins(cell, other) }
  }

  claim never panics

  proof joined_cells_are_near(self)

  // A report seldom has more than a few candidates, and then a division costs more than it saves.
  if others.size <= 8 { return others.any(other => @joins(cell, other)) }

  rows = @in_cells()
  for other in others[others.partition_point(other => other.row < cell.row - rows)..] {
    if other.row > cell.row + rows { break }
    if @joins(cell, other) { return true }
  }

  false
}

// Shrinks a window, and keeps every cell in it that's joined to one of these.
pub fn Reach.narrow(self, window: Window, cells: [Cell]) -> Window {
  claim every cell: Cell {
    if result.has(cell) { window.has(cell) }
  }

  claim every cell: Cell {
    if window.has(cell) and any other in cells { @joins(cell, other) } { result.has(cell) }
  }

  var west = max_metres, south = max_metres, east = 0, north = 0
  for cell in cells {
    (west, east) = (min(west, cell.column), max(east, cell.column))
    (south, north) = (min(south, cell.row), max(north, cell.row))
  }

  margin = @in_cells()
  Window {
    west: max(west - margin, window.west),
    south: max(south - margin, window.south),
    east: min(east + margin, window.east),
    north: min(north + margin, window.north),
  }
}

pub proof fn squares_keep_order(small: Int, large: Int) {
  require 0 <= small <= large or 0 <= small <= -large

  claim small * small <= large * large
}

proof fn joined_cells_are_near(reach: Reach) {
  claim every a: Cell {
    every b: Cell {
      if reach.joins(a, b) {
        (a.column - b.column).abs() <= reach.in_cells()
          and (a.row - b.row).abs() <= reach.in_cells()
      }
    }
  }
}

// On a map, the cap on a reach and the tests that guard against overflow change no answer.
pub proof fn joins_is_exact(reach: Reach, limit: Int, a: Cell, b: Cell) {
  require limit >= 0, reach.metres == min(limit, max_reach)
  require max(a.column, b.column) * reach.cell_size <= max_metres
  require max(a.row, b.row) * reach.cell_size <= max_metres

  spec across = max((a.column - b.column).abs() - 1, 0) * reach.cell_size
  spec along = max((a.row - b.row).abs() - 1, 0) * reach.cell_size
  claim reach.joins(a, b) == (across * across + along * along <= limit * limit)
  claim reach.joins(b, a) == reach.joins(a, b)

  cap_is_harmless(across, along, limit, reach.metres)
}

proof fn cap_is_harmless(across: Metres, along: Metres, limit: Int, cap: Int) {
  require limit >= 0, cap == min(limit, max_reach)

  claim (across <= cap and along <= cap and across * across + along * along <= cap * cap)
    == (across * across + along * along <= limit * limit)
}
