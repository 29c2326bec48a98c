part of track

// The reports are the right ones for the messages from an index on, as far as they go.
spec fn are_right_from(
  reports: [Report],
  rules: Rules,
  tag: Tag,
  messages: [Heard],
  from: Int,
) -> Bool {
  0 <= from and from + reports.size <= messages.size and every i in 0..reports.size {
    reports[i].slot == messages[from + i].slot
      and reports[i].verdict.is_right(rules, tag, messages, from + i)
  }
}

// Whether a walk fits the stretch that a message closes.
spec fn has_walk_up_to(rules: Rules, tag: Tag, messages: [Heard], at: Int) -> Bool {
  require 0 <= at < messages.size

  at == 0 or has_a_walk(rules, tag, messages[fix_before(messages, at)..at + 1])
}

// Solving a stretch settles each report in it. Its opening fix also needs a walk through the
// stretch before.
proof fn stretch_decides(
  rules: Rules,
  tag: Tag,
  history: History,
  horizon: Slot,
  start: Int,
  end: Int,
  at: Int,
  layers: [Layer],
  fits: Bool,
  earlier_fits: Bool,
) {
  spec (messages, all, skipped) = (history.held(), history.all_messages(), history.released.size)
  spec stop = min(end + 1, messages.size)

  require 0 <= start <= at < end <= messages.size
  require loses_nothing(rules, tag, history, horizon), messages[at].slot >= horizon
  require start == 0 or messages[start].is_fix, end == messages.size or messages[end].is_fix
  require every i in start + 1..end { not messages[i].is_fix }
  require messages[at].is_fix == rules.format.is_fix(tag, messages[at].slot)
  require at > start or earlier_fits == has_walk_up_to(rules, tag, all, skipped + start)
  require rules.is_solved(tag, history.origins_at(start), messages[start..stop], layers, fits)

  spec cells = layers[at - start].cells
  claim rules.are_listed(tag, messages[at], cells) and (cells.size > 0 or not fits)
  claim rules.has_a_guess(tag, messages[at], cells) or may_lack_guesses(rules, all, skipped + at)
  claim every cell: Cell {
    satisfies_limits(rules, tag, all, skipped + at, cell)
      == (fits and (at > start or earlier_fits) and cells.has(cell))
  }

  forgetting.solved_in_full(rules, tag, history, horizon, start, stop, layers, fits)
  spec opening = forgetting.true_start(history, start)

  walks_decide(rules, tag, all, opening, skipped + end, skipped + at, earlier_fits)
}

// The stretch that was solved is the one that its last fix closes.
proof fn stretch_is_closed(
  rules: Rules,
  tag: Tag,
  history: History,
  horizon: Slot,
  start: Int,
  end: Int,
  layers: [Layer],
  fits: Bool,
) {
  spec messages = history.held()

  require 0 <= start < end < messages.size, loses_nothing(rules, tag, history, horizon)
  require start == 0 or messages[start].is_fix, every i in start + 1..end { not messages[i].is_fix }
  require rules.is_solved(tag, history.origins_at(start), messages[start..end + 1], layers, fits)

  claim fits == has_walk_up_to(rules, tag, history.all_messages(), history.released.size + end)

  forgetting.solved_in_full(rules, tag, history, horizon, start, end + 1, layers, fits)
}

proof fn walks_decide(
  rules: Rules,
  tag: Tag,
  messages: [Heard],
  start: Int,
  end: Int,
  at: Int,
  earlier_fits: Bool,
) {
  require 0 <= start <= at < end <= messages.size
  require start == 0 or messages[start].is_fix, end == messages.size or messages[end].is_fix
  require every i in start + 1..end { not messages[i].is_fix }
  require messages[at].is_fix == rules.format.is_fix(tag, messages[at].slot)
  require at > start or earlier_fits == has_walk_up_to(rules, tag, messages, start)

  spec stop = min(end + 1, messages.size)
  spec stretch = messages[start..stop]

  claim every cell: Cell {
    satisfies_limits(rules, tag, messages, at, cell)
      == ((at > start or earlier_fits) and is_on_a_walk(rules, tag, stretch, at - start, cell))
  } by {
    spec first = fix_before(messages, at)
    if at == start and at > 0 {
      spec both = messages[first..stop]
      fix_joins_stretches(rules, tag, both, at - first, cell)
    }
  }
}

// A fix has only one cell, so any walk that leads up to it goes on with any walk that leads from
// it.
proof fn fix_joins_stretches(rules: Rules, tag: Tag, messages: [Heard], at: Int, cell: Cell) {
  require 0 <= at < messages.size, rules.format.is_fix(tag, messages[at].slot)

  spec (earlier, later) = (messages[..at + 1], messages[at..])
  claim is_on_a_walk(rules, tag, messages, at, cell)
    == (has_a_walk(rules, tag, earlier) and is_on_a_walk(rules, tag, later, 0, cell))

  if is_on_a_walk(rules, tag, messages, at, cell) {
    walk.walk_is_cut(rules, tag, messages, 0, at + 1, at, cell)
    walk.walk_is_cut(rules, tag, messages, at, messages.size, at, cell)
  }

  if has_a_walk(rules, tag, earlier) and is_on_a_walk(rules, tag, later, 0, cell) {
    walk.candidates_are_on_the_map(rules, tag, messages[at])
    prove rules.format.read_fix(tag, messages[at].slot, messages[at].bits) == cell
    walk.walks_are_joined(rules, tag, messages, at, cell)
  }
}

proof fn verdict_is_right(
  rules: Rules,
  tag: Tag,
  messages: [Heard],
  at: Int,
  cells: [Cell],
  fits: Bool,
  verdict: Verdict,
) {
  require 0 <= at < messages.size,
    rules.are_listed(tag, messages[at], cells),
    cells.size > 0 or not fits
  require rules.has_a_guess(tag, messages[at], cells) or may_lack_guesses(rules, messages, at)
  require messages[at].is_fix == rules.format.is_fix(tag, messages[at].slot)
  require every cell: Cell {
    satisfies_limits(rules, tag, messages, at, cell) == (fits and cells.has(cell))
  }

  spec size = rules.format.settings.cell_size

  require if cells.size == 0 and messages[at].is_fix {
    rules.format.read_fix(tag, messages[at].slot, messages[at].bits) is some(cell)
      and verdict == :outside(cell.centre(size))
  } else if not fits {
    verdict is :conflict(guesses) and guesses.size == cells.size
  } else if cells.size == 1 {
    verdict == :certain(cells[0].centre(size))
  } else {
    verdict is :doubtful(points) and points == cells.map(cell => cell.centre(size))
  }

  claim verdict.is_right(rules, tag, messages, at)

  centres_are_distinct(cells, size)
}

proof fn centres_are_distinct(cells: [Cell], size: CellSize) {
  require are_in_order(cells)

  claim every cell: Cell {
    cells.map(each => each.centre(size)).count_of(cell.centre(size))
      == if cells.has(cell) { 1 } else { 0 }
  }

  if cells.size > 0 { centres_are_distinct(cells[..cells.size - 1], size) }
}
