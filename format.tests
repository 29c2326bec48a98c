const farm = Settings { width: 4000, height: 3000 }
const whole_farm = Window { west: 0, south: 0, east: 400, north: 300 }

type Easting = Int where 0 <= it <= 4000
type Northing = Int where 0 <= it <= 3000

fn matches(format: Format, tag: Tag, slot: Slot, message: Message) -> List<Cell> {
  var found = List<Cell>()
  format.list_matches(tag, slot, message.bits, whole_farm, edit found, _ => true)
  found
}

test "allowances that are too small are refused" {
  expect Format.new(Settings { ..farm, report_bits: 4 }) fails :report_too_small(5)

  // 401 by 301 cells need 17 bits, and the check value needs 4.
  expect Format.new(Settings { ..farm, fix_bits: 20 }) fails :fix_too_small(21)
  expect Format.new(Settings { ..farm, report_bits: 5, fix_bits: 21 }) succeeds
}

test "a position off the map is refused" {
  (x, y) = each((-1, 0), (0, -1), (4001, 0), (0, 3001), (Int.min_value(), Int.max_value()))
  expect Format.new(farm).encode(1, 1, Point { x, y }) fails OffMap {}
}

test "with any settings, a message fits and leads back to its cell" (
  settings: Settings,
  tag: Tag,
  slot: Slot,
  seed: (u32, u32),
) {
  format = Format.new(settings) catch _ { return }
  position = Point { x: Int(seed.0) % (settings.width + 1), y: Int(seed.1) % (settings.height + 1) }
  message = format.encode(tag, slot, position)
  expect message.bits.bit_width() <= message.size
  expect message.size
    == if format.is_fix(tag, slot) { settings.fix_bits } else { settings.report_bits }

  (column, row) = (position.x / settings.cell_size, position.y / settings.cell_size)
  var found = List<Cell>()
  only = Window { west: column, south: row, east: column, north: row }
  format.list_matches(tag, slot, message.bits, only, edit found, _ => true)
  expect found == [Cell { column, row }]
  expect format.is_plausible(tag, slot, message.bits)
}

test "the largest map and the smallest both work" {
  side = each(1, max_metres)
  cell_size = each(1, max_metres)
  format =
    Format.new(Settings { width: side, height: side, cell_size, report_bits: 64, fix_bits: 64 })
  expect format.encode(u64.max_value(), u32(each(0, 1, 0xffff_ffff)), Point {
    x: side,
    y: side,
  }).size == 64
}

test "a fix matches one cell, and a short report many" (
  tag: Tag,
  slot: Slot,
  x: Easting,
  y: Northing,
) {
  format = Format.new(farm)
  found = matches(format, tag, slot, format.encode(tag, slot, Point { x, y }))
  expect found.has(Cell { column: x / 10, row: y / 10 })
  expect (found.size == 1) == format.is_fix(tag, slot)
}

test "one slot in sixteen has a fix, and tags take turns" {
  format = Format.new(farm)
  slots = List.filled_by(40, slot => u32(slot))
  expect slots.filter(slot => format.is_fix(0, slot)) == [0, 16, 32]
  expect slots.filter(slot => format.is_fix(1, slot)) == [15, 31]
  expect slots.filter(slot => format.is_fix(u64.max_value(), slot)) == [1, 17, 33]
}

test "the grid changes from each slot to the next" (tag: Tag, slot: u16) {
  format = Format.new(farm)
  (now, next) = (format.grid_for(tag, slot), format.grid_for(tag, u32(slot) + 1))
  expect now.columns != next.columns and now.rows != next.rows
}

test "a fix means nothing under other settings, or for another tag or slot" {
  format = Format.new(farm)
  fix = format.encode(16, 16, Point { x: 1234, y: 567 })
  expect matches(Format.new(Settings { ..farm, width: 4001 }), 16, 16, fix) == []
  expect matches(format, 32, 16, fix) == [] and matches(format, 16, 32, fix) == []
}

test "a message survives as bytes" (bits: u64, size: BitCount) {
  message = Message { bits: bits & largest(size), size }
  expect Message.from_bytes(message.bytes(), size) == message
}

// Tags in the field can't be updated along with the receiver, so these must never change. They were
// worked out by a separate program. README.md describes the format.
test "the bytes on the air" {
  format = Format.new(farm)
  spot = Point { x: 1234, y: 567 }
  expect format.encode(7, 9, spot).bytes() == [0x33, 0x58, 0x4c, 0x19]
  expect format.encode(7, 10, spot).bytes() == [0x27, 0x0f]
  expect format.encode(7, 11, spot).bytes() == [0x93, 0x0e]
  expect format.encode(7, 12, spot).bytes() == [0xab, 0x0a]
  expect format.encode(7, 13, spot).bytes() == [0x55, 0x06]
  expect format.encode(7, 14, spot).bytes() == [0x8b, 0x08]
  expect format.encode(7, 15, spot).bytes() == [0x70, 0x0f]
  expect format.encode(7, 16, spot).bytes() == [0xba, 0x06]
}
