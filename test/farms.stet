// The maps and paddocks that the tests and the scripts share.

import herdcode { Format, Limits, Metres, Point, Settings }
import math { tau }

pub fn at(x: Int, y: Int) -> Point { Point { x, y } }

pub fn ring(corners: [(Int, Int)]) -> List<Point> { corners.map(((x, y)) => at(x, y)) }

pub fn rectangle(west: Int, south: Int, east: Int, north: Int) -> List<Point> {
  ring([(west, south), (east, south), (east, north), (west, north)])
}

// A round paddock, as it might be traced from a map.
pub fn circle(centre: Point, radius: Int, corners: Size) -> List<Point> {
  List.filled_by(corners, i => {
    angle = tau * F64(i) / F64(corners)
    at(centre.x + rounded(F64(radius) * angle.cos()), centre.y + rounded(F64(radius) * angle.sin()))
  })
}

fn rounded(metres: F64) -> Int { metres.round().to_int() else panic("it's on the map") }

// Limits with one paddock and no exclusions.
pub fn inside(paddock: [Point], max_walk: Metres = 100, position_error: Metres = 10) -> Limits {
  Limits { paddocks: [paddock], max_walk, position_error }
}

// The usual farm has a west and an east paddock. Tags 0 and 16 send a fix in slots 0, 16, 32
// and 48.
pub fn farm() -> Format { Format.new(Settings { width: 4000, height: 3000 }) }

pub fn west() -> Limits { inside(rectangle(200, 200, 1900, 2800)) }
pub fn east() -> Limits { inside(rectangle(2100, 200, 3800, 2800)) }
pub fn both() -> Limits { inside(rectangle(200, 200, 3800, 2800)) }

// The lane is one cell wide, and has no check values, so that candidates can be worked out by hand.
// Tag 0 sends a fix in every fourth slot, and its grids have 11, 21 and 14 columns in slots 1 to 3.
pub fn lane_format() -> Format {
  Format.new(Settings { width: 1000, height: 1000, report_bits: 8, check_bits: 0, fix_every: 4 })
}

pub fn lane_limits(max_walk: Metres, end: Int = 499) -> Limits {
  inside(rectangle(1, 1, end, 9), max_walk, position_error: 0)
}
