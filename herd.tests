import random
import ./geometry { max_metres }
import ./track { Report }

const west = Point { x: 100, y: 500 }
const east = Point { x: 900, y: 500 }
const near_west = Point { x: 120, y: 480 }
const near_east = Point { x: 880, y: 530 }
const north = Point { x: 500, y: 900 }

// Each verdict is one animal's, in the same slot.
fn ranked(verdicts: [Verdict], radius: Metres = 100, max_votes: Size = 250_000) -> List<Verdict> {
  var tracks = List.filled_by(verdicts.size, i => {
    Track { tag: u64(i), reports: [Report { slot: 7, verdict: verdicts[i] }] }
  })

  rank(edit tracks, radius, max_votes)
  tracks.map(each => each.reports[0].verdict)
}

test "the candidate near the herd comes first, and stays doubtful however many are there" {
  herd = List.filled(each(1, 500), Verdict.certain(near_east))
  expect ranked(herd + [Verdict.doubtful([west, east])]) == herd + [Verdict.doubtful([east, west])]
}

test "two doubtful animals vouch for the places where they'd be together" {
  expect ranked([:doubtful([west, east]), :doubtful([north, near_east])])
    == [:doubtful([east, west]), :doubtful([near_east, north])]
}

test "a certain neighbour counts for more than a doubtful one" {
  verdicts = ranked([:doubtful([west, east]), :doubtful([west, north]), :certain(near_east)])
  expect verdicts[0] == :doubtful([east, west])
}

test "an animal doesn't vote for itself" {
  expect ranked([:doubtful([north, west, near_west])]) == [:doubtful([north, west, near_west])]
}

test "an animal that broke the limits is ranked, but has no vote" {
  expect ranked([:conflict([west, east]), :certain(east)])[0] == :conflict([east, west])
  expect ranked([:doubtful([west, east]), :conflict([east]), :outside(east)])[0]
    == :doubtful([west, east])
}

test "animals beyond the radius don't count" {
  expect ranked([:doubtful([west, east]), :certain(near_east)], each(0, 36))[0]
    == :doubtful([west, east])
  expect ranked([:doubtful([west, east]), :certain(near_east)], 37)[0] == :doubtful([east, west])
}

test "when votes run short, the most doubtful animal loses its vote, but is still ranked" {
  three = Verdict.doubtful([north, near_east, Point { x: 0, y: 0 }])
  (max_votes, first) = each((Size(5), east), (Size(4), west))
  verdicts = ranked([three, :doubtful([west, east])], max_votes: max_votes)
  expect verdicts[0] is :doubtful(points) and points[0] == near_east
  expect verdicts[1] is :doubtful(points) and points[0] == first
}

test "a certain animal always has its vote" {
  expect ranked([:doubtful([west, east]), :certain(near_east)], max_votes: 0)[0]
    == :doubtful([east, west])
}

// Counts a doubtful report's candidates, and those of the doubtful reports that go before it.
fn votes_up_to(tracks: [Track], slot: Slot, tag: u64, size: Size) -> Int {
  var votes = 0
  for other in tracks {
    for report in other.reports.filter(each => each.slot == slot) {
      if report.verdict is :doubtful(points) and (points.size, other.tag) <= (size, tag) {
        votes += points.size
      }
    }
  }

  votes
}

// This is exact. It's multiplied by every voter's number of candidates, so that nothing is rounded.
fn plain_support(
  tracks: [Track],
  tag: u64,
  slot: Slot,
  point: Point,
  radius: Int,
  max_votes: Size,
) -> Int {
  var total = 0, scale = 1
  for other in tracks.filter(each => each.tag != tag) {
    for report in other.reports.filter(each => each.slot == slot) {
      places: List<Point> = match report.verdict {
        :certain(place) => [place]
        :doubtful(several) if votes_up_to(tracks, slot, other.tag, several.size) <= max_votes =>
          several
        else => []
      }

      if places.is_empty() { continue }
      closeness = places.sum(place => {
        max(radius * radius - (place.x - point.x).pow(2) - (place.y - point.y).pow(2), 0)
      })

      (total, scale) = (total * places.size + closeness * scale, scale * places.size)
    }
  }

  total
}

// Where the points are far apart on a lattice, many of them tie.
test "it agrees with trying every pair of animals" (seed: u64) {
  var rng = random.new(seed), tracks = List<Track>()
  step = if rng.chance(0.5) { 1 } else { 50 }
  for tag in 0..rng.between(1, 8) {
    var reports = List<Report>()
    for slot in 0..4 {
      size = if rng.chance(0.5) { 1 << rng.below(6) } else { rng.between(1, 36) }
      points = List.filled_by(size, _ => {
        Point { x: rng.below(200 / step) * step, y: rng.below(200 / step) * step }
      })

      verdict: Verdict = if points.size == 1 { :certain(points[0]) } else { :doubtful(points) }
      if rng.chance(0.7) { reports.push(Report { slot: u32(slot), verdict }) }
    }

    tracks.push(Track { tag: u64(tag), reports })
  }

  radius = rng.between(1, 150)
  max_votes = if rng.chance(0.5) { 250_000 } else { Size(rng.below(100)) }
  var expected = copy tracks
  for edit each in expected {
    tag = each.tag
    for edit report in each.reports {
      slot = report.slot
      if edit report.verdict is :doubtful(points) {
        points.sort_by(point => -plain_support(tracks, tag, slot, point, radius, max_votes))
      }
    }
  }

  rank(edit tracks, radius, max_votes)
  expect tracks == expected
}

// Each neighbour's candidates come in pairs that mirror each other, so it supports a point and the
// point's mirror image equally.
test "equal support is a tie, for any number of candidates and any radius" (seed: u64) {
  var rng = random.new(seed)
  side = if rng.chance(0.5) { 200 } else { max_metres }
  neighbours = List.filled_by(rng.between(1, 4), _ => {
    half = List.filled_by(rng.between(1, 60), _ => Point { x: rng.below(side), y: rng.below(side) })
    Verdict.doubtful(half + half.map(point => Point { ..point, y: side - point.y }))
  })

  south = Point { x: rng.below(side), y: rng.below(side / 2) }
  tied = Verdict.doubtful([south, Point { ..south, y: side - south.y }])
  expect ranked([tied] + neighbours, rng.between(side / 2, side))[0] == tied
}
