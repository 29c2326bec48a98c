// What the tags and the receiver agree on beforehand, and the tag's whole job: making a message.

import ./geometry { Cell, CellSize, Point, Window, are_in_order, cell_at, max_metres }
import ./grid { BitCount, DigitBits, Grid, largest, mix }

pub type Tag = u64

// Time is counted in slots, and a tag reports once in each.
pub type Slot = u32
pub const last_slot = 0xffff_ffff

pub type MapSide = Int where 1 <= it <= max_metres
pub type CheckBits = Int where 0 <= it <= 63
pub type Period = Int where 1 <= it <= 0xffff_ffff

pub data Settings {
  // The map's size in metres. Leave room around the fence, so that a stray can still report.
  width: MapSide,
  height: MapSide,

  // Positions are rounded to squares of this many metres.
  cell_size: CellSize = 10,

  // The allowances for a short report and for a full fix, with their check values.
  report_bits: BitCount = 12,
  fix_bits: BitCount = 32,

  // The least that a message spends on its check value. Bits that the position can't use go to it
  // too.
  check_bits: CheckBits = 4,

  // Each tag sends a full fix in one slot out of this many.
  fix_every: Period = 16,
}

// Each case has the fewest bits that would do.
pub type BadFormat = report_too_small(Int) | fix_too_small(Int)

BadFormat is Shown {
  fn text(self) -> Text {
    match self {
      :report_too_small(needed) => "report_bits has to be at least {needed}"
      :fix_too_small(needed) => "fix_bits has to be at least {needed} for this map"
    }
  }
}

pub data OffMap {}

OffMap is Shown {
  fn text(self) -> Text { "the position is off the map" }
}

// The message is the lowest `size` bits of `bits`.
pub data Message { bits: u64, size: BitCount }

// For a radio that takes whole bytes. The lowest bits come first, and the last byte is padded with
// zeros.
pub fn Message.bytes(self) -> List<u8> {
  claim result.size == @size.ceil_div(8)
  claim if @bits < 1 << @size { little_endian(result) == @bits }

  copy @bits.le_bytes()[..@size.ceil_div(8)]
}

internal fn Message.from_bytes(bytes: [u8], size: BitCount) -> Message? {
  claim (result is not none) == (bytes.size == size.ceil_div(8))
  claim if result is some(message) {
    message.size == size and message.bits == little_endian(bytes)
  }

  if bytes.size != size.ceil_div(8) { return none }
  var padded = [u8(0); 8]
  padded[..bytes.size].copy_from(bytes)
  Message { bits: padded.load_le64(0), size }
}

// The width of each grid in the cycle, in sixteenths of a square one's. On a grid that never
// changed, a look-alike would follow the animal step for step, and no speed limit could rule it
// out.
const widths = [16, 11, 21, 14, 24, 12, 19]

pub type Format {
  pub readonly settings: Settings,
  fix_grid: Grid,
  report_grids: [Grid; 7],
  fingerprint: u64,
}
  claim @fix_grid.size == @settings.fix_bits
  claim @fix_grid.columns == @settings.width / @settings.cell_size + 1
  claim @fix_grid.rows == @settings.height / @settings.cell_size + 1
  claim every each in @report_grids { each.size == @settings.report_bits }

pub fn Format.new(settings: Settings) -> Format fails BadFormat {
  claim if succeeds { result.settings == settings }

  columns = settings.width / settings.cell_size + 1
  rows = settings.height / settings.cell_size + 1
  map_bits = u64(columns * rows - 1).bit_width()
  if settings.report_bits <= settings.check_bits { fail :report_too_small(settings.check_bits + 1) }
  if settings.fix_bits < map_bits + settings.check_bits {
    fail :fix_too_small(map_bits + settings.check_bits)
  }

  digit_bits = min(settings.report_bits - settings.check_bits, map_bits)
  var report_grids = [report_grid(digit_bits, widths[0], settings.report_bits); 7]
  for i in 1..7 {
    report_grids[i] = report_grid(digit_bits, widths[i], settings.report_bits)
  }

  Format {
    settings,
    fix_grid: Grid { columns, rows, digit_bits: map_bits, size: settings.fix_bits },
    report_grids,
    fingerprint: fingerprint(settings),
  }
}

fn report_grid(digit_bits: DigitBits, sixteenths: Int, size: BitCount) -> Grid {
  codes = 1 << digit_bits
  columns = max(codes.isqrt() * sixteenths / 16, 1)
  Grid { columns, rows: codes / columns, digit_bits, size }
}

// This goes into every check value, so that a fix that was made with other settings passes only by
// chance. That's common on a large map, which leaves a fix few bits for its check value.
fn fingerprint(settings: Settings) -> u64 {
  Settings { width, height, cell_size, report_bits, fix_bits, check_bits, fix_every } = settings
  var hash = u64(0)
  for n in [width, height, cell_size, report_bits, fix_bits, check_bits, fix_every] {
    hash = mix(hash +% u64(n))
  }

  hash
}

// Makes the message that a tag sends in a slot. It needs nothing from earlier slots.
pub fn Format.encode(self, tag: Tag, slot: Slot, position: Point) -> Message fails OffMap {
  claim fails == not (0 <= position.x <= @settings.width and 0 <= position.y <= @settings.height)
  claim if succeeds {
    result.size == @allowance(tag, slot) and result.bits < 1 << result.size
  }

  claim if succeeds {
    @sends(tag, slot, cell_at(position.x, position.y, @settings.cell_size), result.bits)
  }

  claim never allocates
  claim never panics

  if not @is_on_map(position) { fail OffMap {} }
  cell = cell_at(position.x, position.y, @settings.cell_size)
  chosen = @grid_for(tag, slot)
  Message { bits: chosen.code(cell, @salt(tag, slot)), size: chosen.size }
}

// Tags take turns by their numbers, so that a herd's fixes are spread over the slots.
pub fn Format.is_fix(self, tag: Tag, slot: Slot) -> Bool {
  phase(tag, slot, @settings.fix_every) == 0
}

// The number of bits in a tag's message for a slot.
pub fn Format.allowance(self, tag: Tag, slot: Slot) -> BitCount {
  claim result
    == if (tag + slot) % @settings.fix_every == 0 {
      @settings.fix_bits
    } else {
      @settings.report_bits
    }

  if @is_fix(tag, slot) { @settings.fix_bits } else { @settings.report_bits }
}

internal fn Format.is_on_map(self, point: Point) -> Bool {
  0 <= point.x <= @settings.width and 0 <= point.y <= @settings.height
}

internal spec fn Format.has_cell(self, cell: Cell) -> Bool {
  cell.column <= @settings.width / @settings.cell_size
    and cell.row <= @settings.height / @settings.cell_size
}

// Returns the cell in a full fix, or none if its check value is wrong.
internal fn Format.read_fix(self, tag: Tag, slot: Slot, bits: u64) -> Cell? {
  claim if result is some(cell) { @has_cell(cell) }
  claim every cell: Cell {
    if @is_fix(tag, slot) and @has_cell(cell) { @sends(tag, slot, cell, bits) == (result == cell) }
  }

  proof @fix_grid.remainders_are_kept(bits, @salt(tag, slot))
  cell = try @fix_grid.remainders(bits)
  if @fix_grid.code(cell, @salt(tag, slot)) == bits { cell } else { none }
}

// A short report's check value covers digits that weren't sent, so it can't be tested yet.
internal fn Format.is_plausible(self, tag: Tag, slot: Slot, bits: u64) -> Bool {
  // An intact message is never taken for a damaged one.
  claim every cell: Cell {
    if @has_cell(cell) and @sends(tag, slot, cell, bits) { result }
  }

  // Padding has to be zero, and a fix has to be one that the tag could have sent.
  claim if result { bits < 1 << @allowance(tag, slot) }
  claim if result and @is_fix(tag, slot) {
    any cell: Cell { @has_cell(cell) and @sends(tag, slot, cell, bits) }
  }

  proof @grid_for(tag, slot).remainders_are_kept(bits, @salt(tag, slot))
  if @is_fix(tag, slot) { return @read_fix(tag, slot, bits) is not none }
  @grid_for(tag, slot).remainders(bits) is not none
}

// The most cells of a window that can share a short report's remainders.
internal fn Format.most_look_alikes(self, window: Window) -> Int {
  if @settings.fix_every == 1 { return 1 }
  (columns, rows) = (window.east - window.west + 1, window.north - window.south + 1)
  var most = 1
  for each in @report_grids {
    most = max(most, columns.ceil_div(each.columns) * rows.ceil_div(each.rows))
  }

  most
}

// Whether a tag that's in a cell sends these bits.
internal spec fn Format.sends(self, tag: Tag, slot: Slot, cell: Cell, bits: u64) -> Bool {
  @grid_for(tag, slot).gives(cell, @salt(tag, slot), bits)
}

// Fills a list with the cells of the window from which the tag would have sent these bits, and
// which pass a test.
internal inline fn Format.list_matches(
  self,
  tag: Tag,
  slot: Slot,
  bits: u64,
  window: Window,
  edit cells: List<Cell>,
  keep: pure fn(Cell) -> Bool,
) {
  claim every cell: Cell {
    cells.has(cell) == (window.has(cell) and @sends(tag, slot, cell, bits) and keep(cell))
  }

  claim are_in_order(cells)

  @grid_for(tag, slot).list_matches(bits, @salt(tag, slot), window, edit cells, keep)
}

// Neighbours use different grids, or their look-alikes would form a look-alike herd.
fn Format.grid_for(self, tag: Tag, slot: Slot) -> Grid {
  if @is_fix(tag, slot) { @fix_grid } else { @report_grids[phase(tag, slot, widths.size)] }
}

fn Format.salt(self, tag: Tag, slot: Slot) -> u64 { mix(mix(@fingerprint ^ tag) ^ u64(slot)) }

// This is (tag + slot) % period, where the sum may not fit in 64 bits.
inline fn phase(tag: Tag, slot: Slot, period: Period) -> Int {
  (Int(tag % u64(period)) + Int(slot)) % period
}
