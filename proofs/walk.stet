part of walk

pub proof fn steps_go_both_ways(rules: Rules, tag: Tag, a: Heard, b: Heard) {
  claim every from: Cell {
    every to: Cell {
      is_step(rules, tag, a, from, b, to) == is_step(rules, tag, b, to, a, from)
    }
  }
}

pub proof fn walk_is_witness(rules: Rules, tag: Tag, messages: [Heard], walk: Walk, at: Int) {
  require walk.fits(rules, tag, messages), 0 <= at < messages.size

  claim is_on_a_walk(rules, tag, messages, at, walk.cells[at]) and has_a_walk(rules, tag, messages)
}

// A walk for some messages is one for any run of them.
pub proof fn walk_is_cut(
  rules: Rules,
  tag: Tag,
  messages: [Heard],
  from: Int,
  to: Int,
  at: Int,
  cell: Cell,
) {
  require 0 <= from <= at < to <= messages.size, is_on_a_walk(rules, tag, messages, at, cell)

  claim is_on_a_walk(rules, tag, messages[from..to], at - from, cell)

  prove every walk: Walk {
    if walk.fits(rules, tag, messages) {
      is_on_a_walk(rules, tag, messages[from..to], at - from, walk.cells[at])
    }
  } by {
    walk_is_witness(rules, tag, messages[from..to], Walk { cells: walk.cells[from..to] }, at - from)
  }
}

// A walk up to a cell and a walk on from it make one walk.
pub proof fn walks_are_joined(rules: Rules, tag: Tag, messages: [Heard], at: Int, cell: Cell) {
  require 0 <= at < messages.size
  require is_on_a_walk(rules, tag, messages[..at + 1], at, cell)
  require is_on_a_walk(rules, tag, messages[at..], 0, cell)

  claim is_on_a_walk(rules, tag, messages, at, cell)

  prove every first: Walk {
    if first.fits(rules, tag, messages[..at + 1]) and first.cells[at] == cell {
      is_on_a_walk(rules, tag, messages, at, cell)
    }
  } by {
    prove every second: Walk {
      if second.fits(rules, tag, messages[at..]) and second.cells[0] == cell {
        is_on_a_walk(rules, tag, messages, at, cell)
      }
    } by {
      walk_is_witness(rules, tag, messages, Walk { cells: first.cells[..at] + second.cells }, at)
    }
  }
}

pub proof fn walk_is_reversed(rules: Rules, tag: Tag, messages: [Heard], at: Int, cell: Cell) {
  require is_on_a_walk(rules, tag, messages, at, cell)

  claim is_on_a_walk(rules, tag, messages.reversed(), messages.size - 1 - at, cell)

  prove every walk: Walk {
    if walk.fits(rules, tag, messages) {
      is_on_a_walk(rules, tag, messages.reversed(), messages.size - 1 - at, walk.cells[at])
    }
  } by {
    spec (back, cells) = (messages.reversed(), walk.cells.reversed())
    prove every i in 1..back.size {
      is_step(rules, tag, back[i - 1], cells[i - 1], back[i], cells[i])
    } by {
      steps_go_both_ways(rules, tag, back[i - 1], back[i])
    }

    walk_is_witness(rules, tag, back, Walk { cells }, messages.size - 1 - at)
  }
}

pub proof fn time_can_be_reversed(rules: Rules, tag: Tag, messages: [Heard]) {
  require messages.size > 0

  spec (back, last) = (messages.reversed(), messages.size - 1)
  claim has_a_walk(rules, tag, messages) == has_a_walk(rules, tag, back)
  claim every at in 0..messages.size {
    every cell: Cell {
      is_on_a_walk(rules, tag, messages, at, cell)
        == is_on_a_walk(rules, tag, back, last - at, cell)
    }
  }

  prove every at in 0..messages.size {
    every cell: Cell {
      is_on_a_walk(rules, tag, messages, at, cell)
        == is_on_a_walk(rules, tag, back, last - at, cell)
    }
  } by {
    if is_on_a_walk(rules, tag, messages, at, cell) {
      walk_is_reversed(rules, tag, messages, at, cell)
    }
  }

  walks_pass_somewhere(rules, tag, messages, 0)
  walks_pass_somewhere(rules, tag, back, last)
}

pub proof fn walks_pass_somewhere(rules: Rules, tag: Tag, messages: [Heard], at: Int) {
  require 0 <= at < messages.size

  claim has_a_walk(rules, tag, messages)
    == any cell: Cell { is_on_a_walk(rules, tag, messages, at, cell) }
  claim every cell: Cell {
    if is_on_a_walk(rules, tag, messages, at, cell) { is_candidate(rules, tag, messages[at], cell) }
  }

  prove every walk: Walk {
    if walk.fits(rules, tag, messages) { is_on_a_walk(rules, tag, messages, at, walk.cells[at]) }
  }
}

pub proof fn walk_from_is_witness(
  rules: Rules,
  tag: Tag,
  origins: [Cell]?,
  messages: [Heard],
  walk: Walk,
  at: Int,
) {
  require walk.fits_from(rules, tag, origins, messages), 0 <= at < messages.size

  claim is_on_a_walk_from(rules, tag, origins, messages, at, walk.cells[at])
  claim has_a_walk_from(rules, tag, origins, messages)
}

pub proof fn no_origins_allow_any_walk(rules: Rules, tag: Tag, messages: [Heard]) {
  claim has_a_walk_from(rules, tag, none, messages) == has_a_walk(rules, tag, messages)
  claim every at in 0..messages.size {
    every cell: Cell {
      is_on_a_walk_from(rules, tag, none, messages, at, cell)
        == is_on_a_walk(rules, tag, messages, at, cell)
    }
  }
}

// All that matters about the messages before one is where the walks up to it can end.
pub proof fn origins_stand_in(
  rules: Rules,
  tag: Tag,
  messages: [Heard],
  first: Int,
  origins: [Cell],
) {
  require 0 <= first < messages.size
  require every cell: Cell {
    origins.has(cell) == is_on_a_walk(rules, tag, messages[..first + 1], first, cell)
  }

  spec later = messages[first..]
  claim has_a_walk_from(rules, tag, origins, later) == has_a_walk(rules, tag, messages)
  claim every at in 0..later.size {
    every cell: Cell {
      is_on_a_walk_from(rules, tag, origins, later, at, cell)
        == is_on_a_walk(rules, tag, messages, first + at, cell)
    }
  }

  prove every at in 0..later.size {
    every walk: Walk {
      if walk.fits(rules, tag, messages) {
        is_on_a_walk_from(rules, tag, origins, later, at, walk.cells[first + at])
          and has_a_walk_from(rules, tag, origins, later)
      }
    }
  } by {
    walk_is_witness(
      rules,
      tag,
      messages[..first + 1],
      Walk { cells: walk.cells[..first + 1] },
      first,
    )
    walk_from_is_witness(rules, tag, origins, later, Walk { cells: walk.cells[first..] }, at)
  }

  prove every at in 0..later.size {
    every walk: Walk {
      if walk.fits_from(rules, tag, origins, later) {
        is_on_a_walk(rules, tag, messages, first + at, walk.cells[at])
          and has_a_walk(rules, tag, messages)
      }
    }
  } by {
    walk_is_extended(rules, tag, messages, first, walk, at)
  }
}

proof fn walk_is_extended(
  rules: Rules,
  tag: Tag,
  messages: [Heard],
  first: Int,
  walk: Walk,
  at: Int,
) {
  require 0 <= first <= first + at < messages.size, walk.fits(rules, tag, messages[first..])
  require is_on_a_walk(rules, tag, messages[..first + 1], first, walk.cells[0])

  claim is_on_a_walk(rules, tag, messages, first + at, walk.cells[at])
  claim has_a_walk(rules, tag, messages)

  prove every lead: Walk {
    if lead.fits(rules, tag, messages[..first + 1]) and lead.cells[first] == walk.cells[0] {
      is_on_a_walk(rules, tag, messages, first + at, walk.cells[at])
    }
  } by {
    walk_is_witness(
      rules,
      tag,
      messages,
      Walk { cells: lead.cells[..first] + walk.cells },
      first + at,
    )
  }
}

pub proof fn candidates_are_on_the_map(rules: Rules, tag: Tag, heard: Heard) {
  claim every cell: Cell {
    if is_candidate(rules, tag, heard, cell) { rules.format.has_cell(cell) }
  }

  rules.schedule.limits_in_force_are_true(rules.format, tag, heard.slot)
}

// Changes for later slots or other tags make no difference to the walks through some messages.
pub proof fn same_walks(before: Rules, after: Rules, tag: Tag, messages: [Heard], end: Int) {
  require after.format == before.format, after.schedule.has_same_changes(before.schedule, tag, end)
  require every heard in messages { heard.slot < end }

  claim every at in 0..messages.size {
    every cell: Cell {
      is_on_a_walk(after, tag, messages, at, cell) == is_on_a_walk(before, tag, messages, at, cell)
    }
  }

  prove every i in 0..messages.size {
    every cell: Cell {
      is_candidate(after, tag, messages[i], cell) == is_candidate(before, tag, messages[i], cell)
    }
  } by {
    after.schedule.same_changes_give_same_limits(before.schedule, tag, messages[i].slot, 0)
  }

  prove every i in 1..messages.size {
    every from: Cell {
      every to: Cell {
        is_step(after, tag, messages[i - 1], from, messages[i], to)
          == is_step(before, tag, messages[i - 1], from, messages[i], to)
      }
    }
  } by {
    after.schedule.same_changes_give_same_limits(
      before.schedule,
      tag,
      messages[i - 1].slot,
      messages[i].slot,
    )
  }

  prove every walk: Walk {
    walk.fits(after, tag, messages) == walk.fits(before, tag, messages)
  }
}
