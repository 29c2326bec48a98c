part of stretch

spec fn is_reached(
  rules: Rules,
  tag: Tag,
  before: Heard,
  from: [Cell],
  heard: Heard,
  cell: Cell,
) -> Bool {
  any other in from { is_step(rules, tag, before, other, heard, cell) }
}

spec fn leads_on(
  rules: Rules,
  tag: Tag,
  heard: Heard,
  cell: Cell,
  after: Heard,
  to: [Cell],
) -> Bool {
  any other in to { is_step(rules, tag, heard, cell, after, other) }
}

// What the pass forward makes true of the first layers, and the pass back keeps true.
spec fn is_swept(
  rules: Rules,
  tag: Tag,
  origins: [Cell]?,
  stretch: [Heard],
  layers: [Layer],
  done: Int,
  fits: Bool,
) -> Bool {
  0 <= done <= stretch.size <= layers.size
    and (every i in 0..done { rules.are_listed(tag, stretch[i], layers[i].cells) })
    and (origins is not none
      or every i in 0..done { rules.has_a_guess(tag, stretch[i], layers[i].cells) })
    and (every i in 1..done {
      not layers[i].is_linked or is_linked(rules, tag, stretch, layers, i)
    })
    and (not fits
      or every i in 0..done { layers[i].cells.size > 0 and (i == 0 or layers[i].is_linked) })
    and (done == 0
      or if origins is some(cells) {
        every cell in layers[0].cells { cells.has(cell) }
      })
    and keeps_walks(rules, tag, origins, stretch, layers, done, fits)
}

spec fn is_linked(rules: Rules, tag: Tag, stretch: [Heard], layers: [Layer], i: Int) -> Bool {
  require 0 < i < stretch.size <= layers.size

  layers[i].cells.size > 0 and every cell in layers[i].cells {
    is_reached(rules, tag, stretch[i - 1], layers[i - 1].cells, stretch[i], cell)
  }
}

// No walk has been ruled out.
spec fn keeps_walks(
  rules: Rules,
  tag: Tag,
  origins: [Cell]?,
  stretch: [Heard],
  layers: [Layer],
  done: Int,
  fits: Bool,
) -> Bool {
  require 0 <= done <= stretch.size <= layers.size

  every each: Walk {
    if each.fits_from(rules, tag, origins, stretch) {
      fits and every i in 0..done { layers[i].cells.has(each.cells[i]) }
    }
  }
}

// From an index on, every cell before a linked layer leads on to it.
spec fn lead_on(rules: Rules, tag: Tag, stretch: [Heard], layers: [Layer], from: Int) -> Bool {
  1 <= from and stretch.size <= layers.size and every i in from..stretch.size {
    not layers[i].is_linked or every cell in layers[i - 1].cells {
      leads_on(rules, tag, stretch[i - 1], cell, stretch[i], layers[i].cells)
    }
  }
}

proof fn one_more_layer(
  rules: Rules,
  tag: Tag,
  origins: [Cell]?,
  stretch: [Heard],
  before: [Layer],
  after: [Layer],
  i: Int,
  fitted: Bool,
  fits: Bool,
) {
  require is_swept(rules, tag, origins, stretch, before, i, fitted), i < stretch.size
  require after.size == before.size, every j in 0..i { after[j] == before[j] }
  require are_in_order(after[i].cells), rules.can_begin(tag, origins, stretch[0])
  require if after[i].is_linked {
    i > 0 and fits == fitted and after[i].cells.size > 0 and every cell: Cell {
      after[i].cells.has(cell)
        == (is_candidate(rules, tag, stretch[i], cell)
          and is_reached(rules, tag, stretch[i - 1], before[i - 1].cells, stretch[i], cell))
    }
  } else if i == 0 and origins is some(cells) {
    fits == (fitted and cells.size > 0) and after[i].cells == cells
  } else {
    fits == (fitted and i == 0 and after[i].cells.size > 0) and every cell: Cell {
      after[i].cells.has(cell) == is_candidate(rules, tag, stretch[i], cell)
        and not (i > 0
          and is_candidate(rules, tag, stretch[i], cell)
          and is_reached(rules, tag, stretch[i - 1], before[i - 1].cells, stretch[i], cell))
    }
  }

  claim is_swept(rules, tag, origins, stretch, after, i + 1, fits)
}

proof fn break_leaves_no_walk(
  rules: Rules,
  tag: Tag,
  origins: [Cell]?,
  stretch: [Heard],
  layers: [Layer],
  i: Int,
  fits: Bool,
) {
  require is_swept(rules, tag, origins, stretch, layers, i, fits), 0 < i < stretch.size
  require every cell: Cell {
    not (is_candidate(rules, tag, stretch[i], cell)
      and is_reached(rules, tag, stretch[i - 1], layers[i - 1].cells, stretch[i], cell))
  }

  claim not has_a_walk_from(rules, tag, origins, stretch)
}

proof fn one_layer_back(
  rules: Rules,
  tag: Tag,
  origins: [Cell]?,
  stretch: [Heard],
  before: [Layer],
  after: [Layer],
  i: Int,
  fits: Bool,
) {
  require is_swept(rules, tag, origins, stretch, before, stretch.size, fits), 0 < i < stretch.size
  require lead_on(rules, tag, stretch, before, i + 1)
  require after.size == before.size,
    every j in 0..stretch.size { j == i - 1 or after[j] == before[j] }
  require after[i - 1].is_linked == before[i - 1].is_linked, are_in_order(after[i - 1].cells)
  require if before[i].is_linked and before[i - 1].cells.size > 1 {
    every cell: Cell {
      after[i - 1].cells.has(cell)
        == (before[i - 1].cells.has(cell)
          and leads_on(rules, tag, stretch[i - 1], cell, stretch[i], before[i].cells))
    }
  } else {
    after[i - 1] == before[i - 1]
  }

  claim is_swept(rules, tag, origins, stretch, after, stretch.size, fits)
  claim lead_on(rules, tag, stretch, after, i)

  if before[i].is_linked {
    prove is_reached(
      rules,
      tag,
      stretch[i - 1],
      before[i - 1].cells,
      stretch[i],
      before[i].cells[0],
    )
    prove is_linked(rules, tag, stretch, after, i)
    prove after[i - 1].cells.size > 0
  }
}

// Every cell that's left can be traced back to the first message, and on to the last.
proof fn both_passes_solve(
  rules: Rules,
  tag: Tag,
  origins: [Cell]?,
  stretch: [Heard],
  layers: [Layer],
  fits: Bool,
) {
  require stretch.size > 0, is_swept(rules, tag, origins, stretch, layers, stretch.size, fits)
  require lead_on(rules, tag, stretch, layers, 1)

  claim rules.is_solved(tag, origins, stretch, layers, fits)

  if fits {
    prove every i in 0..stretch.size {
      every cell: Cell {
        layers[i].cells.has(cell) == is_on_a_walk_from(rules, tag, origins, stretch, i, cell)
      }
    } by {
      if layers[i].cells.has(cell) {
        spec (back, on) = (
          traced_back(rules, tag, origins, stretch, layers, i, cell),
          traced_on(rules, tag, origins, stretch, layers, i, cell),
        )
        walk.walk_from_is_witness(rules, tag, origins, stretch, Walk { cells: back[..i] + on }, i)
      }
    }

    prove is_on_a_walk_from(rules, tag, origins, stretch, 0, layers[0].cells[0])
  }
}

spec fn traced_back(
  rules: Rules,
  tag: Tag,
  origins: [Cell]?,
  stretch: [Heard],
  layers: [Layer],
  i: Int,
  cell: Cell,
) -> [Cell] {
  require is_swept(rules, tag, origins, stretch, layers, stretch.size, true)
  require 0 <= i < stretch.size, layers[i].cells.has(cell)
  claim Walk { cells: result }.fits_from(rules, tag, origins, stretch[..i + 1])
    and result[i] == cell

  if i == 0 { return [cell] }
  from = layers[i - 1].cells.first_where(
    each => is_step(rules, tag, stretch[i - 1], each, stretch[i], cell)
  ) else never
  traced_back(rules, tag, origins, stretch, layers, i - 1, from) + [cell]
}

spec fn traced_on(
  rules: Rules,
  tag: Tag,
  origins: [Cell]?,
  stretch: [Heard],
  layers: [Layer],
  i: Int,
  cell: Cell,
) -> [Cell] {
  require is_swept(rules, tag, origins, stretch, layers, stretch.size, true),
    lead_on(rules, tag, stretch, layers, 1)
  require 0 <= i < stretch.size, layers[i].cells.has(cell)
  decreases stretch.size - i
  claim Walk { cells: result }.fits(rules, tag, stretch[i..]) and result[0] == cell

  if i == stretch.size - 1 { return [cell] }
  to = layers[i + 1].cells.first_where(
    each => is_step(rules, tag, stretch[i], cell, stretch[i + 1], each)
  ) else never
  [cell] + traced_on(rules, tag, origins, stretch, layers, i + 1, to)
}

proof fn solved_in_reverse(
  rules: Rules,
  tag: Tag,
  stretch: [Heard],
  backwards: [Layer],
  layers: [Layer],
  fits: Bool,
) {
  require stretch.size > 0, rules.is_solved(tag, none, stretch.reversed(), backwards, fits)
  require layers.size == backwards.size
  require every i in 0..stretch.size { layers[i] == backwards[stretch.size - 1 - i] }

  claim rules.is_solved(tag, none, stretch, layers, fits)

  walk.time_can_be_reversed(rules, tag, stretch)
  walk.no_origins_allow_any_walk(rules, tag, stretch)
  walk.no_origins_allow_any_walk(rules, tag, stretch.reversed())
}

proof fn reach_is_right(rules: Rules, tag: Tag, a: Heard, b: Heard, reach: Reach) {
  spec limit = rules.schedule.distance_allowed(tag, a.slot, b.slot)

  require reach.metres == min(limit, 2 * geometry.max_metres),
    reach.cell_size == rules.format.settings.cell_size

  claim every from: Cell {
    every to: Cell {
      if rules.format.has_cell(from) and rules.format.has_cell(to) {
        reach.joins(from, to) == is_step(rules, tag, a, from, b, to)
          and reach.joins(to, from) == is_step(rules, tag, a, from, b, to)
      }
    }
  } by {
    speed.joins_is_exact(reach, limit, from, to)
  }
}
