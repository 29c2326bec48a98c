// What it means for a cell to satisfy the hard limits. Only claims use this, and it calls none of
// the search.

import ./format { Slot, Tag }
import ./geometry { Cell }
import ./history { Heard }
import ./stretch { Rules }

part proofs/walk

// One cell for each of some messages.
pub spec data Walk { cells: List<Cell> }

// The tag would have sent this message from the cell, and the cell is within its slot's fence.
pub spec fn is_candidate(rules: Rules, tag: Tag, heard: Heard, cell: Cell) -> Bool {
  rules.format.sends(tag, heard.slot, cell, heard.bits)
    and rules.schedule.in_force(tag, heard.slot).fence.has(cell)
}

// The nearest points of two cells are close enough for the time between two messages.
pub spec fn is_step(rules: Rules, tag: Tag, a: Heard, from: Cell, b: Heard, to: Cell) -> Bool {
  opaque

  size = rules.format.settings.cell_size
  across = max((from.column - to.column).abs() - 1, 0) * size
  along = max((from.row - to.row).abs() - 1, 0) * size
  limit = rules.schedule.distance_allowed(tag, a.slot, b.slot)
  across * across + along * along <= limit * limit
}

pub spec fn Walk.fits(self, rules: Rules, tag: Tag, messages: [Heard]) -> Bool {
  @cells.size == messages.size
    and (every i in 0..messages.size { is_candidate(rules, tag, messages[i], @cells[i]) })
    and every i in 1..messages.size {
      is_step(rules, tag, messages[i - 1], @cells[i - 1], messages[i], @cells[i])
    }
}

// Some walk that fits all of the messages is in this cell for one of them.
pub spec fn is_on_a_walk(rules: Rules, tag: Tag, messages: [Heard], at: Int, cell: Cell) -> Bool {
  opaque

  0 <= at < messages.size
    and any walk: Walk { walk.fits(rules, tag, messages) and walk.cells[at] == cell }
}

pub spec fn has_a_walk(rules: Rules, tag: Tag, messages: [Heard]) -> Bool {
  any walk: Walk { walk.fits(rules, tag, messages) }
}

// The same three, for walks that begin in one of some cells, if any are given.
pub spec fn Walk.fits_from(
  self,
  rules: Rules,
  tag: Tag,
  origins: [Cell]?,
  messages: [Heard],
) -> Bool {
  @fits(rules, tag, messages)
    and if origins is some(cells) { @cells.size > 0 and cells.has(@cells[0]) }
}

pub spec fn is_on_a_walk_from(
  rules: Rules,
  tag: Tag,
  origins: [Cell]?,
  messages: [Heard],
  at: Int,
  cell: Cell,
) -> Bool {
  opaque

  0 <= at < messages.size and any walk: Walk {
    walk.fits_from(rules, tag, origins, messages) and walk.cells[at] == cell
  }
}

pub spec fn has_a_walk_from(rules: Rules, tag: Tag, origins: [Cell]?, messages: [Heard]) -> Bool {
  any walk: Walk { walk.fits_from(rules, tag, origins, messages) }
}

// Some walk from the fix before a message to the fix after it is in this cell at the time. Where
// there's no such fix, the walk goes as far as the messages do.
pub spec fn satisfies_limits(
  rules: Rules,
  tag: Tag,
  messages: [Heard],
  at: Int,
  cell: Cell,
) -> Bool {
  opaque

  require 0 <= at < messages.size

  (first, last) = (fix_before(messages, at), fix_after(messages, at))
  is_on_a_walk(rules, tag, messages[first..last + 1], at - first, cell)
}

// A stretch from one of these messages to the other is overdue.
pub spec fn is_long(rules: Rules, a: Heard, b: Heard) -> Bool {
  (Int(a.slot) - b.slot).abs() > 4 * rules.format.settings.fix_every
}

// The message is a short report in an overdue stretch.
pub spec fn may_lack_guesses(rules: Rules, messages: [Heard], at: Int) -> Bool {
  require 0 <= at < messages.size

  not messages[at].is_fix
    and is_long(rules, messages[fix_before(messages, at)], messages[fix_after(messages, at)])
}

pub spec fn fix_before(messages: [Heard], at: Int) -> Int {
  require 0 <= at < messages.size
  claim 0 <= result <= max(at - 1, 0) and (result == 0 or messages[result].is_fix)
  claim every i in result + 1..at { not messages[i].is_fix }

  if at == 0 { 0 } else if messages[at - 1].is_fix { at - 1 } else { fix_before(messages, at - 1) }
}

pub spec fn fix_after(messages: [Heard], at: Int) -> Int {
  require 0 <= at < messages.size
  decreases messages.size - at
  claim min(at + 1, messages.size - 1) <= result < messages.size
  claim result == messages.size - 1 or messages[result].is_fix
  claim every i in at + 1..result { not messages[i].is_fix }

  if at == messages.size - 1 { return at }
  if messages[at + 1].is_fix { at + 1 } else { fix_after(messages, at + 1) }
}
