import ./geometry { Metres, Point }
import ./test/farms { lane_format, lane_limits }

fn lane_bounds(max_walk: Metres, end: Int = 499) -> Bounds {
  Bounds.new(lane_format(), lane_limits(max_walk, end), max_search: 100)
}

fn lane(max_walk: Metres) -> Rules { Rules.new(lane_format(), lane_bounds(max_walk)) }

// Each step is a slot, and the column that the animal was in.
fn solved(rules: Rules, steps: [(u32, Int)]) -> (Bool, List<List<Int>>) {
  var stretch = List<Heard>(), layers = List<Layer>()
  for (slot, column) in steps {
    message = rules.format.encode(0, slot, Point { x: column * 10, y: 5 })
    stretch.push(Heard { slot, is_fix: rules.format.is_fix(0, slot), bits: message.bits })
  }

  fits = rules.solve(0, none, stretch, edit layers)
  (fits, layers.map(layer => layer.cells.map(cell => Int(cell.column))))
}

test "a report by itself may be anywhere within the fence that has its remainders" {
  expect solved(lane(10), [(1, 25)]) == (true, [[3, 14, 25, 36, 47]])
}

test "the changing grid settles a slow animal without any fix" {
  expect solved(lane(0), [(1, 25), (2, 25)]) == (true, [[3, 25, 47], [4, 25, 46]])
  expect solved(lane(0), [(1, 25), (2, 25), (3, 25)]) == (true, [[25], [25], [25]])
}

test "a fix narrows the reports on both sides of it" {
  expect solved(lane(100), [(0, 25), (1, 25)]) == (true, [[25], [14, 25, 36]])
  expect solved(lane(100), [(3, 25), (4, 34)]) == (true, [[25, 39], [34]])
  expect solved(lane(100), [(3, 25), (4, 25)]) == (true, [[25], [25]])
}

test "lost messages lengthen the reach" {
  expect solved(lane(50), [(0, 25), (3, 25)]) == (true, [[25], [11, 25, 39]])
}

test "a jump breaks the stretch, and each part is narrowed by itself" {
  expect solved(lane(10), [(0, 5), (1, 5), (3, 40), (4, 40)]) == (false, [[5], [5], [40], [40]])
}

test "a fix beyond the fence has no candidates" {
  expect solved(lane(1000), [(0, 60)]) == (false, [[]])
}

test "a report is within its own slot's fence, and a silent slot's fence doesn't count" {
  var rules = lane(1000)
  rules.set(:herd, 1, :to(lane_bounds(1000, end: 199)))
  rules.set(:herd, 2, :to(lane_bounds(1000, end: 9)))
  rules.set(:herd, 3, :to(lane_bounds(1000, end: 299)))
  expect solved(rules, [(0, 40), (1, 14), (3, 25)]) == (true, [[40], [3, 14], [11, 25]])
}

// A fix at the end is where the search starts, so this also goes back in time.
test "the earlier report's speed limit doesn't count, and the later one's does" {
  var rules = lane(0)
  slot = u32(each(3, 4))
  rules.set(:tag(0), slot, :to(lane_bounds(130)))
  rules.set(:tag(0), slot + 1, :back_to_herd)
  columns: List<Int> = if slot == 4 { [11, 25, 39] } else { [25] }
  expect solved(rules, [(3, 25), (4, 25)]) == (true, [columns, [25]])
}
