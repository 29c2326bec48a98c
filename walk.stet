// What it means for a cell to satisfy the hard limits. Only claims use this, and it calls none of
// the search.

import ./format { Tag }
import ./geometry { Cell }
import ./history { Heard }
import ./stretch { Rules }

part proofs/walk

// One cell for each of some messages.
pub spec data Walk { cells: List<Cell> }

// The tag would have sent this message from the cell, and the cell is within the fence.
pub spec fn is_candidate(rules: Rules, tag: Tag, heard: Heard, cell: Cell) -> Bool {
  rules.format.sends(tag, heard.slot, cell, heard.bits) and rules.fence.has(cell)
}

// The nearest points of two cells are close enough for the time between two messages.
pub spec fn is_step(rules: Rules, a: Heard, from: Cell, b: Heard, to: Cell) -> Bool {
  opaque

  size = rules.format.settings.cell_size
  across = max((from.column - to.column).abs() - 1, 0) * size
  along = max((from.row - to.row).abs() - 1, 0) * size
  limit = rules.max_walk * (Int(a.slot) - b.slot).abs() + 2 * rules.error
  across * across + along * along <= limit * limit
}

pub spec fn Walk.fits(self, rules: Rules, tag: Tag, messages: [Heard]) -> Bool {
  @cells.size == messages.size
    and (every i in 0..messages.size { is_candidate(rules, tag, messages[i], @cells[i]) })
    and every i in 1..messages.size {
      is_step(rules, messages[i - 1], @cells[i - 1], messages[i], @cells[i])
    }
}

// Some walk that fits all of the messages is in this cell for one of them.
pub spec fn is_on_a_walk(rules: Rules, tag: Tag, messages: [Heard], at: Int, cell: Cell) -> Bool {
  opaque

  0 <= at < messages.size
    and any walk: Walk { walk.fits(rules, tag, messages) and walk.cells[at] == cell }
}

pub spec fn has_a_walk(rules: Rules, tag: Tag, messages: [Heard]) -> Bool {
  any walk: Walk { walk.fits(rules, tag, messages) }
}
