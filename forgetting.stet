// Frees a tag's old messages, without changing any later report.
//
// Nothing before a fix matters to the reports after it. While no fix comes, all that matters about
// the old messages is where a walk through them can end, so those cells are kept in their place.

import ./format { Slot, Tag }
import ./geometry { Cell }
import ./history { Heard, History }
import ./stretch { Layer, Rules }
import ./walk { has_a_walk, is_long, is_on_a_walk }

part proofs/forgetting

// No more messages may be added before the horizon, since one that came between two others could
// mend a break. The layers are only scratch space.
pub fn forget(
  rules: Rules,
  tag: Tag,
  edit history: History,
  horizon: Slot,
  edit layers: List<Layer>,
) {
  proved require loses_nothing(rules, tag, history, horizon)
  claim loses_nothing(rules, tag, history, horizon)
    and history.all_messages() == (old history).all_messages()
  claim every heard in history.held() {
    heard.slot >= horizon
      or heard.slot - history.held()[0].slot <= 4 * rules.format.settings.fix_every
  }

  earlier = history.count_before(horizon)
  fix = history.opening_fix(earlier)
  if fix > 0 { history.release_before(fix, origins: none) }

  // A stretch that isn't overdue is kept whole, since a conflict's guesses rest on all of it.
  count = earlier - fix
  if count < 2 or not rules.is_overdue(history.origins_at(0), history.held()[..count]) { return }

  fits = rules.solve(tag, history.origins_at(0), history.held()[..count], edit layers)
  origins = if fits { copy layers[count - 1].cells } else { List<Cell>() }
  spec before = history
  history.release_before(count - 1, origins)
  proof origins_move_on(rules, tag, before, history, horizon, count, layers, fits)
}

// What's been released is before the horizon, and is cut off by a fix, or else is part of an
// overdue stretch and has the right origins.
pub spec fn loses_nothing(rules: Rules, tag: Tag, history: History, horizon: Slot) -> Bool {
  released = history.released[..]
  if released.size == 0 { return history.origins is none }
  first = history.held().first() else return false
  first.slot < horizon
    and (every heard in released { heard.slot < first.slot })
    and (every i in 1..released.size { released[i - 1].slot < released[i].slot })
    and if history.origins is some(cells) {
      rules.can_begin(tag, cells, first)
        and is_long(rules, released[last_fix(released)], first)
        and are_ends(rules, tag, released[last_fix(released)..] + [first], cells)
    } else {
      first.is_fix
    }
}

// These are the cells in which a walk through the messages can end.
spec fn are_ends(rules: Rules, tag: Tag, messages: [Heard], cells: [Cell]) -> Bool {
  opaque

  every cell: Cell {
    cells.has(cell) == is_on_a_walk(rules, tag, messages, messages.size - 1, cell)
  }
}

spec fn last_fix(messages: [Heard]) -> Int {
  claim 0 <= result <= max(messages.size - 1, 0) and (result == 0 or messages[result].is_fix)
  claim every i in result + 1..messages.size { not messages[i].is_fix }

  messages.find_last_where(heard => heard.is_fix) else 0
}
