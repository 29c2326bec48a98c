part of grid

// A cell has a code exactly when it has the code's remainders and its check value.
proof fn matches_are_found(grid: Grid, code: u64, salt: u64) {
  claim if grid.remainders(code) is some(lowest) {
    lowest.column < grid.columns and lowest.row < grid.rows
  }

  claim every cell: Cell {
    grid.gives(cell, salt, code)
      == (grid.remainders(code) is some(lowest)
        and cell.column % grid.columns == lowest.column
        and cell.row % grid.rows == lowest.row
        and grid.passes_check(cell, salt, code))
  } by {
    match_is_found(grid, code, salt, cell)
  }
}

proof fn match_is_found(grid: Grid, code: u64, salt: u64, cell: Cell) {
  claim grid.gives(cell, salt, code)
    == (grid.remainders(code) is some(lowest)
      and cell.column % grid.columns == lowest.column
      and cell.row % grid.rows == lowest.row
      and grid.passes_check(cell, salt, code))

  digits = (cell.row % grid.rows) * grid.columns + cell.column % grid.columns
  index_splits(cell.row % grid.rows, cell.column % grid.columns, grid.columns)
  parts_are_separate(hash(cell, salt), u64(digits), code, grid.digit_bits, grid.size)
}

proof fn parts_are_separate(
  check: u64,
  digits: u64,
  code: u64,
  digit_bits: DigitBits,
  size: BitCount,
) {
  require digit_bits <= size, digits < u64(1) << digit_bits

  spec low = (u64(1) << digit_bits) - 1
  spec mask = largest(size) & ~low
  claim (((check & mask) | digits) == code)
    == (code <= largest(size) and code & low == digits and (check ^ code) & mask == 0) by bits
}

proof fn step_skips_nothing(from: Int, step: Int) {
  require from >= 0, step >= 1

  claim (from + step) % step == from % step
  claim every n in from + 1..from + step { n % step != from % step }
}
