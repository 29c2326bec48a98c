// Positions on the map, and the cells that tags round them to.

// This is over 16,000 km. It keeps a position within 48 bits, and a squared distance within an Int.
pub const max_metres = (1 << 24) - 1

pub type Metres = Int where 0 <= it <= max_metres
pub type CellSize = Int where 1 <= it <= max_metres

// Whole metres east and north of the map's south-west corner.
pub data Point { x: Int, y: Int }

pub type CellIndex = Int where 0 <= it <= max_metres
pub data Cell { column: CellIndex, row: CellIndex }

// A rectangle of cells that includes both of its ends. It's empty if they're the wrong way round.
pub data Window { west: CellIndex, south: CellIndex, east: CellIndex, north: CellIndex }

pub spec fn Window.has(self, cell: Cell) -> Bool {
  @west <= cell.column <= @east and @south <= cell.row <= @north
}

// The cells go row by row from the south-west, and none is there twice.
pub spec fn are_in_order(cells: [Cell]) -> Bool {
  every i in 0..cells.size {
    every j in 0..i {
      cells[j].row < cells[i].row
        or (cells[j].row == cells[i].row and cells[j].column < cells[i].column)
    }
  }
}

pub fn cell_at(x: Metres, y: Metres, size: CellSize) -> Cell {
  claim result.column * size <= x < (result.column + 1) * size
  claim result.row * size <= y < (result.row + 1) * size

  Cell { column: x / size, row: y / size }
}

pub fn Cell.centre(self, size: CellSize) -> Point {
  claim result.x / size == @column and result.y / size == @row
  claim result.x % size == size / 2 and result.y % size == size / 2

  Point { x: @column * size + size / 2, y: @row * size + size / 2 }
}
