part of walk

pub proof fn steps_go_both_ways(rules: Rules, a: Heard, b: Heard) {
  claim every from: Cell {
    every to: Cell {
      is_step(rules, a, from, b, to) == is_step(rules, b, to, a, from)
    }
  }
}

pub proof fn walk_is_witness(rules: Rules, tag: Tag, messages: [Heard], walk: Walk, at: Int) {
  require walk.fits(rules, tag, messages), 0 <= at < messages.size

  claim is_on_a_walk(rules, tag, messages, at, walk.cells[at]) and has_a_walk(rules, tag, messages)
}

// A walk for some messages is one for any run of them.
pub proof fn walk_is_cut(
  rules: Rules,
  tag: Tag,
  messages: [Heard],
  from: Int,
  to: Int,
  at: Int,
  cell: Cell,
) {
  require 0 <= from <= at < to <= messages.size, is_on_a_walk(rules, tag, messages, at, cell)

  claim is_on_a_walk(rules, tag, messages[from..to], at - from, cell)

  prove every walk: Walk {
    if walk.fits(rules, tag, messages) {
      is_on_a_walk(rules, tag, messages[from..to], at - from, walk.cells[at])
    }
  } by {
    walk_is_witness(rules, tag, messages[from..to], Walk { cells: walk.cells[from..to] }, at - from)
  }
}

// A walk up to a cell and a walk on from it make one walk.
pub proof fn walks_are_joined(rules: Rules, tag: Tag, messages: [Heard], at: Int, cell: Cell) {
  require 0 <= at < messages.size
  require is_on_a_walk(rules, tag, messages[..at + 1], at, cell)
  require is_on_a_walk(rules, tag, messages[at..], 0, cell)

  claim is_on_a_walk(rules, tag, messages, at, cell)

  prove every first: Walk {
    if first.fits(rules, tag, messages[..at + 1]) and first.cells[at] == cell {
      is_on_a_walk(rules, tag, messages, at, cell)
    }
  } by {
    prove every second: Walk {
      if second.fits(rules, tag, messages[at..]) and second.cells[0] == cell {
        is_on_a_walk(rules, tag, messages, at, cell)
      }
    } by {
      walk_is_witness(rules, tag, messages, Walk { cells: first.cells[..at] + second.cells }, at)
    }
  }
}

pub proof fn walk_is_reversed(rules: Rules, tag: Tag, messages: [Heard], at: Int, cell: Cell) {
  require is_on_a_walk(rules, tag, messages, at, cell)

  claim is_on_a_walk(rules, tag, messages.reversed(), messages.size - 1 - at, cell)

  prove every walk: Walk {
    if walk.fits(rules, tag, messages) {
      is_on_a_walk(rules, tag, messages.reversed(), messages.size - 1 - at, walk.cells[at])
    }
  } by {
    spec (back, cells) = (messages.reversed(), walk.cells.reversed())
    prove every i in 1..back.size {
      is_step(rules, back[i - 1], cells[i - 1], back[i], cells[i])
    } by {
      steps_go_both_ways(rules, back[i - 1], back[i])
    }

    walk_is_witness(rules, tag, back, Walk { cells }, messages.size - 1 - at)
  }
}

pub proof fn time_can_be_reversed(rules: Rules, tag: Tag, messages: [Heard]) {
  require messages.size > 0

  spec (back, last) = (messages.reversed(), messages.size - 1)
  claim has_a_walk(rules, tag, messages) == has_a_walk(rules, tag, back)
  claim every at in 0..messages.size {
    every cell: Cell {
      is_on_a_walk(rules, tag, messages, at, cell)
        == is_on_a_walk(rules, tag, back, last - at, cell)
    }
  }

  prove back.reversed() == messages
  prove every at in 0..messages.size {
    every cell: Cell {
      is_on_a_walk(rules, tag, messages, at, cell)
        == is_on_a_walk(rules, tag, back, last - at, cell)
    }
  } by {
    if is_on_a_walk(rules, tag, messages, at, cell) {
      walk_is_reversed(rules, tag, messages, at, cell)
    }
  }

  walks_pass_somewhere(rules, tag, messages, 0)
  walks_pass_somewhere(rules, tag, back, last)
}

pub proof fn walks_pass_somewhere(rules: Rules, tag: Tag, messages: [Heard], at: Int) {
  require 0 <= at < messages.size

  claim has_a_walk(rules, tag, messages)
    == any cell: Cell { is_on_a_walk(rules, tag, messages, at, cell) }
  claim every cell: Cell {
    if is_on_a_walk(rules, tag, messages, at, cell) { is_candidate(rules, tag, messages[at], cell) }
  }

  prove every walk: Walk {
    if walk.fits(rules, tag, messages) { is_on_a_walk(rules, tag, messages, at, walk.cells[at]) }
  }
}
