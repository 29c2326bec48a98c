// A set of hard limits, as it's given and as the search uses it.

import ./boundary { Area, crosses_itself }
import ./crossing { find_crossing, is_crossing }
import ./fence { Corner, Edge, Fence, Outline, is_within }
import ./format { Format, Settings }
import ./geometry { Cell, Metres, Point, cell_at }

// The hard limits. A certain report is only as good as they are.
pub data Limits {
  // An animal is always in some paddock and in no exclusion, such as a pond. Each is a list of
  // corners, and the last is joined to the first. It may touch itself, but not cross itself.
  paddocks: List<List<Point>>,
  exclusions: List<List<Point>> = [],

  // The farthest that an animal can go in one slot.
  max_walk: Metres,

  // The farthest that a position given to a tag can be from the true one.
  position_error: Metres,
}

pub type BadLimits =
  | no_paddock
  | too_few_corners
  | corner_off_map(Point)
  | search_too_large(Int)
  // Two edges of one paddock or exclusion, in the order that it lists them.
  | crosses_itself(Edge, Edge)

BadLimits is Shown {
  fn text(self) -> Text {
    match self {
      :no_paddock => "there has to be a paddock"
      :too_few_corners => "a paddock or an exclusion needs at least three corners"
      :corner_off_map(point) => "the corner at ({point.x}, {point.y}) is off the map"
      :search_too_large(cells) =>
        "a report could need {cells} cells tried, which is over max_search"
      :crosses_itself(first, second) =>
        "a paddock or an exclusion crosses itself, where {describe(first)} meets {describe(second)}"
    }
  }
}

fn describe(edge: Edge) -> Text {
  "the edge from ({edge.from.x}, {edge.from.y}) to ({edge.to.x}, {edge.to.y})"
}

// Limits that have been checked, with their fence made ready for the search.
pub data Bounds { fence: Fence, max_walk: Metres, error: Metres, given: ProofOnly<Limits> }

pub fn Bounds.new(format: Format, limits: Limits, max_search: Int) -> Bounds fails BadLimits {
  claim if succeeds { result.given == limits and result.are_true(format) }
  claim if limits.are_well_formed(format) {
    succeeds or fails :search_too_large(_) or fails :crosses_itself(_, _)
  } else {
    fails :no_paddock or fails :too_few_corners or fails :corner_off_map(_)
  }

  spec rings = limits.paddocks + limits.exclusions
  claim if succeeds {
    every ring in rings { not crosses_itself(ring) }
  }

  claim if fails :crosses_itself(first, second) {
    any ring in rings { is_crossing(ring, first, second) }
  }

  if limits.paddocks.is_empty() { fail :no_paddock }
  paddocks = limits.paddocks.map(corners => outline(format, corners, is_exclusion: false))
  exclusions = limits.exclusions.map(corners => outline(format, corners, is_exclusion: true))
  outlines = paddocks + exclusions
  prove every area: Area {
    is_within(outlines, area) == area.is_within(limits.paddocks, limits.exclusions)
  }

  Settings { width, height, cell_size, .. } = format.settings
  fence = Fence.new(outlines, cell_at(width, height, cell_size), cell_size, limits.position_error)
  search = format.most_look_alikes(fence.window)
  if search > max_search { fail :search_too_large(search) }
  for each in outlines {
    if find_crossing(each.corners) is some((first, second)) { fail :crosses_itself(first, second) }
  }

  Bounds {
    fence,
    max_walk: limits.max_walk,
    error: limits.position_error,
    given: proof_only(limits),
  }
}

fn outline(format: Format, points: [Point], is_exclusion: Bool) -> Outline fails BadLimits {
  claim succeeds == is_ring(format, points)
  claim if succeeds {
    result.corners == points and result.is_exclusion == is_exclusion
  }

  if points.size < 3 { fail :too_few_corners }
  if points.first_where(point => not format.is_on_map(point)) is some(point) {
    fail :corner_off_map(point)
  }

  Outline { corners: points.map(point => Corner(point)), is_exclusion }
}

// The bounds are the limits that were given, with every paddock and every exclusion.
pub spec fn Bounds.are_true(self, format: Format) -> Bool {
  opaque

  @max_walk == @given.max_walk and @error == @given.position_error and every cell: Cell {
    spec area = Area.around(cell, format.settings.cell_size, @error)
    @fence.has(cell)
      == (format.has_cell(cell) and area.is_within(@given.paddocks, @given.exclusions))
  }
}

internal spec fn Limits.are_well_formed(self, format: Format) -> Bool {
  @paddocks.size > 0
    and (every ring in @paddocks { is_ring(format, ring) })
    and every ring in @exclusions { is_ring(format, ring) }
}

spec fn is_ring(format: Format, corners: [Point]) -> Bool {
  corners.size >= 3 and every corner in corners { format.is_on_map(corner) }
}
