// A paddock that was traced from a map has many corners, and checking that it doesn't cross itself
// may not take long.

import herdcode { Format, Limits, Point, Receiver, Settings }
import math { tau }

const corners = 10_000

fn metres(fraction: F64) -> Int {
  (50_000.0 + 45_000.0 * fraction).round().to_int() else panic("it's on the map")
}

fn main() -> u8 {
  format = Format.new(Settings { width: 100_000, height: 100_000 })
  paddock = List.filled_by(corners, i => {
    angle = tau * F64(i) / F64(corners)
    Point { x: metres(angle.cos()), y: metres(angle.sin()) }
  })

  start = Clock.monotonic()
  _ = Receiver.new(format, Limits { paddocks: [paddock], max_walk: 100, position_error: 10 })
  took = Clock.monotonic() - start
  Console.print("a paddock of {corners} corners is accepted in {took}")
  if took < 1s { 0 } else { 1 }
}
