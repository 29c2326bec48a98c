// The same farm should take about as long wherever it lies on a map as large as a country.

import herdcode { Format, Point, Receiver, Settings }
import random
import ./farms { circle, inside }

const cows = 100
const slots_in_a_month = 21_900
const width = 1_000_000
const height = 10_000_000

// The herd stands in a line that goes east from the centre.
fn graze(centre: Point, radius: Int, corners: Size, slots: Int) -> Receiver {
  format = Format.new(Settings { width, height, fix_bits: 48 })
  var receiver = Receiver.new(format, inside(circle(centre, radius, corners)))
  for slot in u32(0)..u32(slots) {
    for cow in 0..cows {
      position = Point { x: centre.x + 10 * cow, y: centre.y }
      _ = receiver.receive(u64(cow), slot, format.encode(u64(cow), slot, position))
    }
  }

  receiver
}

fn time_tracks(receiver: Receiver, slots: Int) -> Duration {
  start = Clock.monotonic()
  tracks = receiver.tracks()
  took = Clock.monotonic() - start
  found =
    tracks.sum(track => track.reports.count(each => each.verdict is :certain(_) | :doubtful(_)))
  if found != cows * slots { panic("only {found} reports were resolved") }
  took
}

// Whether neither place takes over twice as long as the other.
fn are_alike(here: Point, there: Point, radius: Int, corners: Size, slots: Int) -> Bool {
  (one, other) = (graze(here, radius, corners, slots), graze(there, radius, corners, slots))

  // Each is the best of a few runs, since the machine may be busy.
  var first = 1h, second = 1h
  for _ in 0..5 {
    first = min(first, time_tracks(one, slots))
    second = min(second, time_tracks(other, slots))
  }

  Console.print(
    "{corners} corners take {first} at ({here.x}, {here.y}), and {second} at ({there.x}, {there.y})"
  )
  max(first, second) <= min(first, second) * 2
}

fn main() -> u8 {
  (south, north) = (Point { x: 500_000, y: 3200 }, Point { x: 500_000, y: 6_000_000 })
  var is_even = are_alike(south, north, 3000, 10_000, slots_in_a_month)

  // Farms of other sizes go from the map's south-west corner to anywhere.
  var rng = random.new(1)
  for corners in [4, 30, 300, 3000, 10_000] {
    radius = rng.between(1500, 20_000)
    there = Point {
      x: rng.between(radius, width - radius),
      y: rng.between(radius, height - radius),
    }

    if not are_alike(Point { x: radius, y: radius }, there, radius, corners, 2000) {
      is_even = false
    }
  }

  if is_even { 0 } else { 1 }
}
