type Small = Int where 0 <= it <= 40
type Side = Int where 1 <= it <= 8
type CheckBits = Int where 0 <= it <= 3

fn matches(grid: Grid, code: u64, salt: u64, window: Window) -> List<Cell> {
  var found = List<Cell>()
  grid.list_matches(code, salt, window, edit found, _ => true)
  found
}

// SplitMix64's first output for the seed 0, as published.
expect mix(0x9e37_79b9_7f4a_7c15) == 0xe220_a839_7b1d_cdaf

test "the low bits are the two remainders" {
  grid = Grid { columns: 11, rows: 23, digit_bits: 8, size: 8 }
  expect grid.code(Cell { column: 25, row: 50 }, 0) == 4 * 11 + 3
}

test "the matches are the cells that have the code" (
  sides: (Side, Side),
  check_bits: CheckBits,
  code: u8,
  salt: u64,
  corners: [Small; 4],
) {
  digit_bits = u64(sides.0 * sides.1).bit_width()
  grid = Grid { columns: sides.0, rows: sides.1, digit_bits, size: digit_bits + check_bits }
  window = Window { west: corners[0], south: corners[1], east: corners[2], north: corners[3] }

  // The first code may be one that no cell has, and the second is one that some cell does.
  for wanted in [u64(code), grid.code(Cell { column: window.east, row: window.north }, salt)] {
    var expected = List<Cell>()
    for row in window.south..=window.north {
      for column in window.west..=window.east {
        cell = Cell { column, row }
        if grid.code(cell, salt) == wanted { expected.push(cell) }
      }
    }

    expect matches(grid, wanted, salt, window) == expected
  }
}

test "four check bits rule out about fifteen look-alikes in sixteen" {
  grid = Grid { columns: 16, rows: 16, digit_bits: 8, size: 12 }
  window = Window { west: 0, south: 0, east: 2047, north: 2047 }
  salt = u64(each(0..8))
  found = matches(grid, grid.code(Cell { column: 5, row: 9 }, salt), salt, window)
  expect 900 <= found.size <= 1150  // 128 * 128 / 16 is 1024.
}
