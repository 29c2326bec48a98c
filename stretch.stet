// Applies the hard limits to a stretch: one tag's messages from a fix to the next, both included.
// A tag's first stretch may lack its opening fix, and its latest lacks the closing one.
//
// A pass forward keeps the cells that can be reached from the report before, and a pass back keeps
// those that lead on to the report after. What's left is exactly the cells that some walk through
// the whole stretch passes. A fix has only one cell, so nothing beyond it could narrow them more.
//
// If a stretch's first messages were released, its walks begin in the origins that they left.

import ./fence { Fence }
import ./format { Format, Slot, Tag }
import ./geometry { Cell, are_in_order }
import ./history { Heard }
import ./limits { Bounds }
import ./schedule { Change, Schedule, Scope, Span }
import ./speed { Reach }
import ./walk { Walk, has_a_walk_from, is_candidate, is_long, is_on_a_walk_from, is_step }

part proofs/stretch

// A stretch is overdue if it lasts longer than this many periods between fixes, so that it has
// missed at least as many in a row.
const patience = 4

pub type Rules { pub readonly format: Format, pub readonly schedule: Schedule }
  claim @schedule.is_for(@format)

pub fn Rules.new(format: Format, take bounds: Bounds) -> Rules {
  proved require bounds.are_true(format)
  claim result.format == format and result.schedule.initial == bounds

  Rules { format, schedule: Schedule(bounds) }
}

// Replaces any change that stands for a slot. With none, that's cancelled.
pub fn Rules.set(edit self, scope: Scope, slot: Slot, take change: Change?) {
  proved require if change is some(:to(bounds)) { bounds.are_true(@format) }
  claim @format == old @format and @schedule.differs_only_by(old @schedule, scope, slot, change)

  @schedule.set(scope, slot, change)
}

// Takes away all of a tag's own changes.
pub fn Rules.cancel_own_changes(edit self, tag: Tag) {
  claim @format == old @format and @schedule.lacks_only(old @schedule, tag)

  @schedule.cancel_own_changes(tag)
}

// One report's candidates, row by row. It's linked if they can be reached from the report before.
pub data Layer { cells: List<Cell> = [], is_linked: Bool = false }

// Only an overdue stretch is ever given origins.
pub fn Rules.is_overdue(self, origins: [Cell]?, stretch: [Heard]) -> Bool {
  proved require stretch.size > 0
  claim result == (origins is not none or is_long(self, stretch[0], stretch[stretch.size - 1]))

  slots = (Int(stretch[stretch.size - 1].slot) - stretch[0].slot).abs()
  origins is not none or slots > patience * @format.settings.fix_every
}

// Leaves each message's candidates in the layer with its index, and returns whether any walk fits
// the whole stretch. If none does, the layers have what fits each part between two breaks, or just
// the fixes if it's overdue. The caller keeps the layers from one stretch to the next, so that
// their memory is reused.
pub fn Rules.solve(
  self,
  tag: Tag,
  origins: [Cell]?,
  stretch: [Heard],
  edit layers: List<Layer>,
) -> Bool {
  proved require stretch.size > 0, @can_begin(tag, origins, stretch[0])
  claim @is_solved(tag, origins, stretch, layers, result)

  layers.grow_to(stretch.size, Layer {})
  if origins is not none or stretch[0].is_fix or not stretch[stretch.size - 1].is_fix {
    return @sweep(tag, origins, stretch, edit layers)
  }

  // Starting from the only fix saves searching the whole farm for the first report.
  fits = @sweep(tag, none, stretch.reversed(), edit layers)
  spec backwards = layers
  layers[..stretch.size].reverse()
  proof solved_in_reverse(self, tag, stretch, backwards, layers, fits)
  fits
}

// If any walk fits, each layer has just the cells that the walks pass. Either way, a layer is empty
// only if its message has no candidates, or is a short report in an overdue stretch.
pub spec fn Rules.is_solved(
  self,
  tag: Tag,
  origins: [Cell]?,
  stretch: [Heard],
  layers: [Layer],
  fits: Bool,
) -> Bool {
  layers.size >= stretch.size > 0
    and fits == has_a_walk_from(self, tag, origins, stretch)
    and (every i in 0..stretch.size { @are_listed(tag, stretch[i], layers[i].cells) })
    and (origins is not none
      or is_long(self, stretch[0], stretch[stretch.size - 1])
      or every i in 0..stretch.size { @has_a_guess(tag, stretch[i], layers[i].cells) })
    and (not fits or every i in 0..stretch.size {
      layers[i].cells.size > 0 and every cell: Cell {
        layers[i].cells.has(cell) == is_on_a_walk_from(self, tag, origins, stretch, i, cell)
      }
    })
}

// These are some of a message's candidates, in order. If it's a fix that has one, that's there.
pub spec fn Rules.are_listed(self, tag: Tag, heard: Heard, cells: [Cell]) -> Bool {
  are_in_order(cells)
    and (every cell in cells { is_candidate(self, tag, heard, cell) })
    and (not heard.is_fix or @has_a_guess(tag, heard, cells))
}

// There's a cell, unless the message has no candidates.
pub spec fn Rules.has_a_guess(self, tag: Tag, heard: Heard, cells: [Cell]) -> Bool {
  cells.size > 0 or every cell: Cell { not is_candidate(self, tag, heard, cell) }
}

pub spec fn Rules.can_begin(self, tag: Tag, origins: [Cell]?, first: Heard) -> Bool {
  if origins is some(cells) { not first.is_fix and @are_listed(tag, first, cells) } else { true }
}

// The limits are the same in both directions of time, so the messages may be in either order.
fn Rules.sweep(self, tag: Tag, origins: [Cell]?, stretch: [Heard], edit layers: [Layer]) -> Bool {
  proved require 0 < stretch.size <= layers.size, @can_begin(tag, origins, stretch[0])
  claim @is_solved(tag, origins, stretch, layers, result)

  var fits = true, span = @schedule.span_at(tag, stretch[0].slot)
  for i, heard in stretch {
    // No walk has been ruled out so far, and the span's limits are in force in all of its slots.
    invariant is_swept(self, tag, origins, stretch, layers, i, fits)
      and @schedule.agrees_with(tag, span)

    spec before = layers
    spec fitted = fits
    if not span.has(heard.slot) { span = @schedule.span_at(tag, heard.slot) }
    layers[i].cells.clear()
    if i > 0 and not layers[i - 1].cells.is_empty() {
      @list_reachable(tag, span, stretch[i - 1], layers[i - 1].cells, heard, edit layers[i].cells)
    }

    layers[i].is_linked = not layers[i].cells.is_empty()
    if not layers[i].is_linked {
      // Guessing takes a search of the whole farm after each break, which could go on for ever.
      if i > 0 and @is_overdue(origins, stretch) {
        proof break_leaves_no_walk(self, tag, origins, stretch, before, i, fitted)
        @list_only_fixes(tag, stretch, edit layers)
        return false
      }

      if i == 0 and origins is some(cells) {
        layers[i].cells.extend(cells)
      } else {
        @list_fenced(tag, span.bounds.fence, heard, edit layers[i].cells)
      }

      if i > 0 or layers[i].cells.is_empty() { fits = false }
    }

    proof one_more_layer(self, tag, origins, stretch, before, layers, i, fitted, fits)
  }

  for i in reverse 1..stretch.size {
    // What the pass forward found stays true.
    invariant is_swept(self, tag, origins, stretch, layers, stretch.size, fits)

    // This is what the pass back adds.
    invariant lead_on(self, tag, stretch, layers, i)

    spec before = layers

    // A lone candidate is the one that the next report was reached from, so it stays.
    if layers[i].is_linked and layers[i - 1].cells.size > 1 {
      @keep_joined(tag, span, stretch[i - 1], edit layers[i - 1].cells, stretch[i], layers[i].cells)
    }

    proof one_layer_back(self, tag, origins, stretch, before, layers, i, fits)
  }

  proof both_passes_solve(self, tag, origins, stretch, layers, fits)
  fits
}

fn Rules.reach(self, tag: Tag, span: Span, a: Heard, b: Heard) -> Reach {
  proved require @schedule.agrees_with(tag, span)
  claim every from: Cell {
    every to: Cell {
      if @format.has_cell(from) and @format.has_cell(to) {
        result.joins(from, to) == is_step(self, tag, a, from, b, to)
          and result.joins(to, from) == is_step(self, tag, a, from, b, to)
      }
    }
  }

  reach = Reach.new(@schedule.max_distance(tag, span, a.slot, b.slot), @format.settings.cell_size)
  proof reach_is_right(self, tag, a, b, reach)
  reach
}

fn Rules.list_fenced(self, tag: Tag, fence: Fence, heard: Heard, edit cells: List<Cell>) {
  proved require fence == @schedule.in_force(tag, heard.slot).fence
  claim are_in_order(cells)
  claim every cell: Cell { cells.has(cell) == is_candidate(self, tag, heard, cell) }

  @format.list_matches(tag, heard.slot, heard.bits, fence.window, edit cells, cell => {
    fence.allows(cell)
  })
}

fn Rules.list_only_fixes(self, tag: Tag, stretch: [Heard], edit layers: [Layer]) {
  proved require stretch.size <= layers.size
  claim every i in 0..stretch.size { @are_listed(tag, stretch[i], layers[i].cells) }

  for i, heard in stretch {
    layers[i].cells.clear()
    if heard.is_fix {
      fence = @schedule.span_at(tag, heard.slot).bounds.fence
      @list_fenced(tag, fence, heard, edit layers[i].cells)
    }
  }
}

fn Rules.list_reachable(
  self,
  tag: Tag,
  span: Span,
  before: Heard,
  from: [Cell],
  heard: Heard,
  edit cells: List<Cell>,
) {
  proved require @are_listed(tag, before, from),
    @schedule.agrees_with(tag, span),
    span.has(heard.slot)
  claim are_in_order(cells)
  claim every cell: Cell {
    cells.has(cell)
      == (is_candidate(self, tag, heard, cell) and is_reached(self, tag, before, from, heard, cell))
  }

  // A reach is exact only for cells on the map.
  proof {
    walk.candidates_are_on_the_map(self, tag, before)
    walk.candidates_are_on_the_map(self, tag, heard)
  }

  reach = @reach(tag, span, before, heard)
  window = reach.narrow(span.bounds.fence.window, from)
  @format.list_matches(tag, heard.slot, heard.bits, window, edit cells, cell => {
    reach.joins_any(cell, from) and span.bounds.fence.allows(cell)
  })
}

fn Rules.keep_joined(
  self,
  tag: Tag,
  span: Span,
  heard: Heard,
  edit cells: List<Cell>,
  after: Heard,
  to: [Cell],
) {
  proved require @schedule.agrees_with(tag, span)
  proved require @are_listed(tag, heard, cells), @are_listed(tag, after, to)
  claim are_in_order(cells)
  claim every cell: Cell {
    cells.has(cell) == ((old cells).has(cell) and leads_on(self, tag, heard, cell, after, to))
  }

  // A reach is exact only for cells on the map.
  proof {
    walk.candidates_are_on_the_map(self, tag, heard)
    walk.candidates_are_on_the_map(self, tag, after)
  }

  reach = @reach(tag, span, heard, after)
  cells.retain(cell => reach.joins_any(cell, to))
}
