// Switches on a large herd's tags on a station that's 100 km across. Until its first fix, each
// animal has some 25,000 candidates, and ranking them may take a few times as long as finding them.
// A wide herd radius makes it plain if that time grows with the square of the herd.

import herdcode { Format, Options, Point, Receiver, Settings, Track }
import random
import ./farms { inside, rectangle }

const side = 100_000
const cows = 400

// Returns the tracks for the first slot, and how long they took.
fn first_slot(options: Options) -> (List<Track>, Duration) {
  format = Format.new(Settings { width: side, height: side })
  limits = inside(rectangle(0, 0, side, side), max_walk: 150)
  var receiver = Receiver.new(format, limits, options), rng = random.new(1)
  for cow in 0..cows {
    position = Point { x: rng.between(60_000, 60_099), y: rng.between(30_000, 30_099) }
    _ = receiver.receive(u64(cow), 0, format.encode(u64(cow), 0, position))
  }

  start = Clock.monotonic()
  tracks = receiver.tracks()
  (tracks, Clock.monotonic() - start)
}

fn is_put_with_the_herd(track: Track) -> Bool {
  first = match track.reports[0].verdict {
    :certain(point) => point
    :doubtful(points) => points[0]
    :conflict(_) | :outside(_) => return false
  }

  60_000 <= first.x <= 60_099 and 30_000 <= first.y <= 30_099
}

fn main() -> u8 {
  (_, unranked) = first_slot(Options { herd_radius: 0 })
  (tracks, ranked) = first_slot(Options { herd_radius: 500 })
  found = tracks.count(is_put_with_the_herd)
  Console.print("{unranked} unranked, {ranked} ranked, and {found} of {cows} are put with the herd")
  if ranked < unranked * 16 and found == cows { 0 } else { 1 }
}
