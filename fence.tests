import random
import ./plain { Land, Spot }
import ./test/farms

fn outline(ring: [Spot], is_exclusion: Bool) -> Outline {
  Outline { corners: farms.ring(ring).map(point => Corner(point)), is_exclusion }
}

fn fence_for(land: Land) -> Fence {
  paddocks = land.paddocks.map(ring => outline(ring, false))
  exclusions = land.exclusions.map(ring => outline(ring, true))
  last = Cell { column: max_metres, row: max_metres }
  Fence.new(paddocks + exclusions, last, land.cell_size, land.error)
}

fn picture(fence: Fence, columns: Int, rows: Int) -> Text {
  var lines = List<Text>()
  for row in reverse 0..rows {
    var line = ""
    for column in 0..columns {
      line.push(if fence.allows(Cell { column, row }) { '#' } else { '.' })
    }

    lines.push(line)
  }

  lines.join("\n")
}

test "a paddock with a pond and a slanted side" {
  land = Land {
    paddocks: [[(15, 15), (99, 15), (59, 55), (15, 55)]],
    exclusions: [[(25, 25), (55, 25), (55, 45), (25, 45)]],
    cell_size: 10,
    error: 0,
  }

  expect picture(fence_for(land), 11, 7) == """
    ...........
    .######....
    .#######...
    .##..####..
    .#########.
    .#########.
    ...........
    """

  // With some error, an animal on the bank may report from anywhere in the pond.
  expect picture(fence_for(Land { ..land, error: 5 }), 11, 7) == """
    #######....
    ########...
    #########..
    ##########.
    ###########
    ###########
    ###########
    """
}

test "paddocks that overlap don't cancel out" {
  square: List<Spot> = [(0, 0), (50, 0), (50, 50), (0, 50)]
  land = Land { paddocks: [square, square], exclusions: [], cell_size: 10, error: 0 }
  expect fence_for(land).allows(Cell { column: 2, row: 2 })
}

fn random_rings(edit rng: random.Rng, count: Int, extent: Int) -> List<List<Spot>> {
  List.filled_by(count, _ => {
    List.filled_by(rng.between(3, 7), _ => (rng.between(0, extent), rng.between(0, extent)))
  })
}

// The small map has many ties, and the large ones have several rows in a band.
test "it agrees with the plain version, even on outlines that cross themselves" (seed: u64) {
  var rng = random.new(seed)
  for extent in [12, 60, 9000, max_metres] {
    land = Land {
      paddocks: random_rings(edit rng, rng.between(1, 3), extent),
      exclusions: random_rings(edit rng, rng.between(0, 2), extent),
      cell_size: rng.between(1, 4),
      error: rng.between(0, 2),
    }

    fence = fence_for(land)
    for _ in 0..60 {
      // Half of the cells are next to a corner.
      near = rng.choice(land.paddocks.flatten()) else panic("a paddock has corners")
      (x, y) = if rng.chance(0.5) { near } else { (rng.between(0, extent), rng.between(0, extent)) }
      column = (x / land.cell_size + rng.between(-3, 3)).clamp(0, max_metres)
      row = (y / land.cell_size + rng.between(-3, 3)).clamp(0, max_metres)
      allowed = fence.allows(Cell { column, row })
      expect allowed == land.allows((column, row))

      Window { west, south, east, north } = fence.window
      if allowed { expect west <= column <= east and south <= row <= north }
    }
  }
}
