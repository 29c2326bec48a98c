import random

const origin = Cell { column: 0, row: 0 }

test "the limit is on the gap between two cells, in a straight line" {
  reach = Reach.new(metres: 50, cell_size: 10)
  expect reach.metres == 50
  expect reach.joins(origin, Cell { column: 6, row: 1 })
  expect not reach.joins(origin, Cell { column: 7, row: 0 })
  expect reach.joins(origin, Cell { column: 4, row: 5 })
  expect not reach.joins(origin, Cell { column: 5, row: 5 })
}

test "after the longest silence, an animal may be anywhere" {
  reach = Reach.new(each(1, max_metres) * Int(u32.max_value()), cell_size: 1)
  expect reach.joins(origin, Cell { column: max_metres, row: max_metres })
}

test "the shortcuts miss no cell that's joined" (seed: u64) {
  var rng = random.new(seed)
  reach = Reach { metres: rng.below(20), cell_size: rng.between(1, 5) }
  window = Window { west: 0, south: 0, east: 50, north: 50 }
  others = List
    .filled_by(rng.below(30), _ => Cell { column: rng.below(50), row: rng.below(50) })
    .sorted_by(cell => cell.row)
  Window { west, south, east, north } = reach.narrow(window, others)
  for _ in 0..100 {
    cell = Cell { column: rng.below(51), row: rng.below(51) }
    is_joined = others.any(other => reach.joins(cell, other))
    expect reach.joins_any(cell, others) == is_joined
    if is_joined {
      expect west <= cell.column <= east and south <= cell.row <= north
    }
  }
}
