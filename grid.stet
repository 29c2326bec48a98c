// Turns a cell into the bits of a message, and those bits back into all the cells that share them.
//
//   low bits    (row % rows) * columns + column % columns
//   high bits   the check value: those bits of a hash of the whole cell and a salt
//
// A full fix is the same thing on a grid as large as the map, where no two cells share their
// digits.

import ./geometry { Cell, CellIndex, Window, are_in_order }

part proofs/grid

pub type BitCount = Int where 1 <= it <= 64
pub type DigitBits = Int where 0 <= it <= 48
pub type Modulus = Int where 1 <= it <= 1 << 48

pub data Grid { columns: Modulus, rows: Modulus, digit_bits: DigitBits, size: BitCount }
  where digit_bits <= size and i128(columns) * rows <= 1 << digit_bits

pub fn Grid.code(self, cell: Cell, salt: u64) -> u64 {
  claim result <= largest(@size)

  digits = (cell.row % @rows) * @columns + cell.column % @columns
  (hash(cell, salt) & @check_mask()) | u64(digits)
}

pub spec fn Grid.gives(self, cell: Cell, salt: u64, code: u64) -> Bool {
  opaque

  @code(cell, salt) == code
}

// Returns the remainders in a code, as a cell, or none if no cell could have them.
pub fn Grid.remainders(self, code: u64) -> Cell? {
  digits = Int(code & ((u64(1) << @digit_bits) - 1))
  (column, row) = (digits % @columns, digits / @columns)
  if code > largest(@size) or row >= @rows { return none }
  Cell { column: try CellIndex.of(column), row: try CellIndex.of(row) }
}

// A cell that has a code has the code's remainders.
pub proof fn Grid.remainders_are_kept(self, code: u64, salt: u64) {
  claim if @remainders(code) is some(lowest) { lowest.column < @columns and lowest.row < @rows }
  claim every cell: Cell {
    if @gives(cell, salt, code) {
      @remainders(code) is some(lowest)
        and cell.column % @columns == lowest.column
        and cell.row % @rows == lowest.row
    }
  }

  matches_are_found(self, code, salt)
}

// Fills a list with the cells of the window that have this code and pass a test.
pub inline fn Grid.list_matches(
  self,
  code: u64,
  salt: u64,
  window: Window,
  edit cells: List<Cell>,
  keep: pure fn(Cell) -> Bool,
) {
  claim every cell: Cell {
    cells.has(cell) == (window.has(cell) and @gives(cell, salt, code) and keep(cell))
  }

  claim are_in_order(cells)

  cells.clear()
  proof matches_are_found(self, code, salt)
  lowest = @remainders(code) else return
  first_column = first_from(window.west, lowest.column, @columns)
  first_row = first_from(window.south, lowest.row, @rows)
  for row in first_row..=window.north by @rows {
    invariant row % @rows == lowest.row
    invariant every cell: Cell {
      cells.has(cell)
        == (window.has(cell) and @gives(cell, salt, code) and keep(cell) and cell.row < row)
    }

    proof step_skips_nothing(row, @rows)
    for column in first_column..=window.east by @columns {
      invariant column % @columns == lowest.column
      invariant every cell: Cell {
        cells.has(cell)
          == (window.has(cell)
            and @gives(cell, salt, code)
            and keep(cell)
            and (cell.row < row or (cell.row == row and cell.column < column)))
      }

      proof step_skips_nothing(column, @columns)
      cell = Cell { column, row }
      if @passes_check(cell, salt, code) and keep(cell) { cells.push(cell) }
    }
  }
}

// The first number from a start on that has a remainder.
inline fn first_from(start: CellIndex, remainder: CellIndex, step: Modulus) -> Int {
  proved require remainder < step
  claim start <= result < start + step and result % step == remainder
  claim every n in start..result { n % step != remainder }

  start + (remainder - start).floor_mod(step)
}

inline fn Grid.passes_check(self, cell: Cell, salt: u64, code: u64) -> Bool {
  (hash(cell, salt) ^ code) & @check_mask() == 0
}

fn Grid.check_mask(self) -> u64 { largest(@size) & ~((u64(1) << @digit_bits) - 1) }

// The largest number that fits in this many bits.
pub fn largest(size: BitCount) -> u64 { u64.max_value() >> (64 - size) }

fn hash(cell: Cell, salt: u64) -> u64 { mix(salt ^ u64(cell.row << 24) ^ u64(cell.column)) }

// SplitMix64's finalizer. A CRC wouldn't do: being linear, it would keep confusing the same pairs
// of cells whatever the salt.
pub fn mix(seed: u64) -> u64 {
  var n = seed
  n = (n ^ (n >> 30)) *% 0xbf58_476d_1ce4_e5b9
  n = (n ^ (n >> 27)) *% 0x94d0_49bb_1331_11eb
  n ^ (n >> 31)
}
