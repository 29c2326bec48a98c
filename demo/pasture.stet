// A made-up farm with a grazing herd, for the demo and the benchmark.

import herdcode { Limits, Point, Settings }
import random

// Tags report every two minutes, so a day has this many slots.
pub const slots_in_a_day = 720

pub fn settings() -> Settings { Settings { width: 4000, height: 3000 } }

pub fn limits() -> Limits {
  Limits {
    paddocks: [ring([(200, 200), (3800, 200), (3800, 1500), (2500, 2800), (200, 2800)])],
    exclusions: [ring([(1500, 1000), (1900, 1000), (1900, 1300), (1500, 1300)])],
    max_walk: 150,
    position_error: 10,
  }
}

fn ring(corners: [(Int, Int)]) -> List<Point> { corners.map(((x, y)) => Point { x, y }) }

fn is_pasture(point: Point) -> Bool {
  Point { x, y } = point
  is_in_pond = 1500 < x < 1900 and 1000 < y < 1300
  200 <= x <= 3800 and 200 <= y <= 2800 and x + y <= 5300 and not is_in_pond
}

// Each cow drifts at random, and is drawn toward a leader that heads for one spot after another.
pub type Herd { rng: random.Rng, leader: Point, goal: Point, cows: List<Point> }

pub fn Herd.new(size: Size, seed: u64) -> Herd {
  gate = Point { x: 600, y: 600 }
  Herd { rng: random.new(seed), leader: gate, goal: gate, cows: List.filled(size, gate) }
}

// Moves on by one slot, and returns what each cow's satellite receiver reads.
pub fn Herd.graze(edit self) -> List<Point> {
  if @leader == @goal or @rng.chance(0.01) {
    @goal = Point { x: @rng.between(300, 3700), y: @rng.between(300, 2700) }
  }

  @leader =
    step(@leader, (@goal.x - @leader.x).clamp(-12, 12), (@goal.y - @leader.y).clamp(-12, 12))
  for edit cow in @cows {
    east = ((@leader.x - cow.x) / 5).clamp(-60, 60) + @rng.between(-40, 40)
    north = ((@leader.y - cow.y) / 5).clamp(-60, 60) + @rng.between(-40, 40)
    cow = step(cow, east, north)
  }

  @cows.map(cow => Point { x: cow.x + @rng.between(-7, 7), y: cow.y + @rng.between(-7, 7) })
}

fn step(from: Point, east: Int, north: Int) -> Point {
  to = Point { x: from.x + east, y: from.y + north }
  if is_pasture(to) { to } else { from }
}
