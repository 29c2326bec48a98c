// Applies the hard limits to a stretch: one tag's messages from a fix to the next, both included.
// A tag's first stretch may lack its opening fix, and its latest lacks the closing one.
//
// A pass forward keeps the cells that can be reached from the report before, and a pass back keeps
// those that lead on to the report after. What's left is exactly the cells that some walk through
// the whole stretch passes. A fix has only one cell, so nothing beyond it could narrow them more.

import ./boundary { Area }
import ./fence { Fence, Outline, is_within }
import ./format { Format, Settings, Tag }
import ./geometry { Cell, Metres, cell_at }
import ./history { Heard }
import ./speed { Reach }

pub type Rules {
  pub readonly format: Format,
  pub readonly fence: Fence,
  pub readonly max_walk: Metres,
  pub readonly error: Metres,
}
  claim every cell: Cell {
    if @fence.has(cell) { @format.has_cell(cell) }
  }

pub fn Rules.new(format: Format, outlines: [Outline], max_walk: Metres, error: Metres) -> Rules {
  claim result.format == format and result.max_walk == max_walk and result.error == error
  claim every cell: Cell {
    result.fence.has(cell)
      == (format.has_cell(cell)
        and is_within(outlines, Area.around(cell, format.settings.cell_size, error)))
  }

  Settings { width, height, cell_size, .. } = format.settings
  fence = Fence.new(outlines, cell_at(width, height, cell_size), cell_size, error)
  Rules { format, fence, max_walk, error }
}

// One report's candidates, row by row. It's linked if they can be reached from the report before.
pub data Layer { cells: List<Cell> = [], is_linked: Bool = false }

// Leaves each message's candidates in the layer with its index, and returns whether any walk fits
// the whole stretch. If none does, the layers have what fits each part between two breaks. The
// caller keeps the layers from one stretch to the next, so that their memory is reused.
pub fn Rules.solve(self, tag: Tag, stretch: [Heard], edit layers: List<Layer>) -> Bool {
  layers.grow_to(stretch.size, Layer {})
  if stretch[0].is_fix or not stretch[stretch.size - 1].is_fix {
    return @sweep(tag, stretch, edit layers)
  }

  // Starting from the only fix saves searching the whole farm for the first report.
  fits = @sweep(tag, stretch.reversed(), edit layers)
  layers[..stretch.size].reverse()
  fits
}

// The limits are the same in both directions of time, so the messages may be in either order.
fn Rules.sweep(self, tag: Tag, stretch: [Heard], edit layers: [Layer]) -> Bool {
  var fits = true
  for i, heard in stretch {
    layers[i].cells.clear()
    if i > 0 and not layers[i - 1].cells.is_empty() {
      @list_reachable(
        tag,
        heard,
        @reach(stretch[i - 1], heard),
        layers[i - 1].cells,
        edit layers[i].cells,
      )
    }

    layers[i].is_linked = not layers[i].cells.is_empty()
    if not layers[i].is_linked {
      @list_fenced(tag, heard, edit layers[i].cells)
      if i > 0 or layers[i].cells.is_empty() { fits = false }
    }
  }

  for i in reverse 1..stretch.size {
    // A lone candidate is the one that the next report was reached from, so it stays.
    if layers[i].is_linked and layers[i - 1].cells.size > 1 {
      keep_joined(edit layers[i - 1].cells, layers[i].cells, @reach(stretch[i - 1], stretch[i]))
    }
  }

  fits
}

fn Rules.reach(self, a: Heard, b: Heard) -> Reach {
  slots = max(a.slot, b.slot) - min(a.slot, b.slot)
  Reach.new(@max_walk, slots, @error, @format.settings.cell_size)
}

fn Rules.list_fenced(self, tag: Tag, heard: Heard, edit cells: List<Cell>) {
  @format.list_matches(tag, heard.slot, heard.bits, @fence.window, edit cells, cell => {
    @fence.allows(cell)
  })
}

fn Rules.list_reachable(
  self,
  tag: Tag,
  heard: Heard,
  reach: Reach,
  from: [Cell],
  edit cells: List<Cell>,
) {
  window = reach.narrow(@fence.window, from)
  @format.list_matches(tag, heard.slot, heard.bits, window, edit cells, cell => {
    reach.joins_any(cell, from) and @fence.allows(cell)
  })
}

fn keep_joined(edit cells: List<Cell>, others: [Cell], reach: Reach) {
  cells.retain(cell => reach.joins_any(cell, others))
}
