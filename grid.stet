// Turns a cell into the bits of a message, and those bits back into all the cells that share them.
//
//   low bits    (row % rows) * columns + column % columns
//   high bits   the check value: those bits of a hash of the whole cell and a salt
//
// A full fix is the same thing on a grid as large as the map, where no two cells share their
// digits.

import ./geometry { Cell, CellIndex, Window }

pub type BitCount = Int where 1 <= it <= 64
pub type DigitBits = Int where 0 <= it <= 48
pub type Modulus = Int where 1 <= it <= 1 << 48

pub data Grid { columns: Modulus, rows: Modulus, digit_bits: DigitBits, size: BitCount }
  where digit_bits <= size and i128(columns) * rows <= 1 << digit_bits

pub fn Grid.code(self, cell: Cell, salt: u64) -> u64 {
  claim result <= largest(@size)

  digits = (cell.row % @rows) * @columns + cell.column % @columns
  (hash(cell, salt) & @check_mask()) | u64(digits)
}

// Returns the remainders in a code, as a cell, or none if no cell could have them.
pub fn Grid.remainders(self, code: u64) -> Cell? {
  digits = Int(code & ((u64(1) << @digit_bits) - 1))
  (column, row) = (digits % @columns, digits / @columns)
  if code > largest(@size) or row >= @rows { return none }
  Cell { column: try CellIndex.of(column), row: try CellIndex.of(row) }
}

// Visits each cell of the window that has this code, row by row from the south-west.
pub inline fn Grid.each_match(self, code: u64, salt: u64, window: Window, visit: fn(Cell)) {
  lowest = @remainders(code) else return
  mask = @check_mask()
  first_column = window.west + (lowest.column - window.west).floor_mod(@columns)
  first_row = window.south + (lowest.row - window.south).floor_mod(@rows)
  for row in first_row..=window.north by @rows {
    for column in first_column..=window.east by @columns {
      cell = Cell { column, row }
      if (hash(cell, salt) ^ code) & mask == 0 { visit(cell) }
    }
  }
}

fn Grid.check_mask(self) -> u64 { largest(@size) & ~((u64(1) << @digit_bits) - 1) }

// The largest number that fits in this many bits.
pub fn largest(size: BitCount) -> u64 { u64.max_value() >> (64 - size) }

fn hash(cell: Cell, salt: u64) -> u64 { mix(salt ^ u64(cell.row << 24) ^ u64(cell.column)) }

// SplitMix64's finalizer. A CRC wouldn't do: being linear, it would keep confusing the same pairs
// of cells whatever the salt.
pub fn mix(seed: u64) -> u64 {
  var n = seed
  n = (n ^ (n >> 30)) *% 0xbf58_476d_1ce4_e5b9
  n = (n ^ (n >> 27)) *% 0x94d0_49bb_1331_11eb
  n ^ (n >> 31)
}
