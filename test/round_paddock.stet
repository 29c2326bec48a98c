// A paddock that was traced from a map has many corners, and checking that it doesn't cross itself
// may not take long.

import herdcode { Format, Receiver, Settings }
import ./farms { at, circle, inside }

const corners = 10_000

fn main() -> u8 {
  format = Format.new(Settings { width: 100_000, height: 100_000 })
  limits = inside(circle(at(50_000, 50_000), 45_000, corners))
  start = Clock.monotonic()
  _ = Receiver.new(format, limits)
  took = Clock.monotonic() - start
  Console.print("a paddock of {corners} corners is accepted in {took}")
  if took < 1s { 0 } else { 1 }
}
