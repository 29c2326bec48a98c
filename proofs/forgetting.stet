part of forgetting

// Where the stretch that begins at an index really began, among all of the tag's messages.
pub spec fn true_start(history: History, start: Int) -> Int {
  if start == 0 and history.origins is not none {
    last_fix(history.released)
  } else {
    history.released.size + start
  }
}

// Solving what's left of a stretch gives the same cells as solving all of it.
pub proof fn solved_in_full(
  rules: Rules,
  tag: Tag,
  history: History,
  horizon: Slot,
  start: Int,
  stop: Int,
  layers: [Layer],
  fits: Bool,
) {
  require 0 <= start < stop <= history.held().size, loses_nothing(rules, tag, history, horizon)

  spec left = history.held()[start..stop]

  require rules.is_solved(tag, history.origins_at(start), left, layers, fits)

  spec whole = history.all_messages()[true_start(history, start)..history.released.size + stop]
  spec gone = whole.size - left.size
  claim fits == has_a_walk(rules, tag, whole)
  claim every i in 0..left.size {
    every cell: Cell {
      (fits and layers[i].cells.has(cell)) == is_on_a_walk(rules, tag, whole, gone + i, cell)
    }
  }

  prove whole[gone..] == left
  if history.origins_at(start) is some(cells) {
    walk.origins_stand_in(rules, tag, whole, gone, cells)
  } else {
    walk.no_origins_allow_any_walk(rules, tag, left)
  }
}

proof fn origins_move_on(
  rules: Rules,
  tag: Tag,
  before: History,
  after: History,
  horizon: Slot,
  count: Int,
  layers: [Layer],
  fits: Bool,
) {
  spec messages = before.held()

  require 2 <= count <= messages.size, messages[count - 1].slot < horizon
  require every i in 1..count { not messages[i].is_fix }
  require loses_nothing(rules, tag, before, horizon)
  require rules.is_solved(tag, before.origins_at(0), messages[..count], layers, fits)
  require before.origins is not none or is_long(rules, messages[0], messages[count - 1])
  require after.held() == messages[count - 1..]
  require after.released == before.released + messages[..count - 1]

  spec cells = if fits { layers[count - 1].cells[..] } else { [] }

  require after.origins is some(origins) and origins == cells

  claim loses_nothing(rules, tag, after, horizon)

  solved_in_full(rules, tag, before, horizon, 0, count, layers, fits)
}

// A change for a slot that isn't forgotten, or for another tag, leaves the origins right.
pub proof fn later_change_loses_nothing(
  before: Rules,
  after: Rules,
  tag: Tag,
  history: History,
  horizon: Slot,
) {
  require after.format == before.format,
    after.schedule.has_same_changes(before.schedule, tag, horizon)
  require loses_nothing(before, tag, history, horizon)

  claim loses_nothing(after, tag, history, horizon)

  if history.origins is some(cells) {
    spec (released, first) = (history.released[..], history.held()[0])
    spec stretch = released[last_fix(released)..] + [first]
    after.schedule.same_changes_give_same_limits(before.schedule, tag, first.slot, 0)
    walk.same_walks(before, after, tag, stretch, horizon)
  }
}
