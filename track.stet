// What the receiver says about each report, by the hard limits alone.

import ./forgetting { loses_nothing }
import ./format { Slot, Tag }
import ./geometry { Cell, CellSize, Point, are_in_order }
import ./history { Heard, History }
import ./stretch { Layer, Rules }
import ./walk {
  fix_after, fix_before, has_a_walk, is_candidate, is_on_a_walk, may_lack_guesses, satisfies_limits,
}

part proofs/track

// Each point is the centre of a cell.
pub type Verdict =
  // Exactly one candidate satisfies the limits.
  | certain(Point)
  // Several do. The herd puts the likeliest first.
  | doubtful(List<Point>)
  // No walk within the limits fits the reports between the fixes on either side. These points fit
  // the nearest reports. They may all be wrong, and there may be none, as for a short report whose
  // tag has missed several fixes in a row.
  | conflict(List<Point>)
  // A full fix from beyond the fence.
  | outside(Point)

pub data Report { slot: Slot, verdict: Verdict }

// A slot whose message hasn't arrived has no report.
pub data Track { tag: Tag, reports: List<Report> }

// The verdict that the hard limits give one of a tag's messages. It leaves open the order of a
// doubtful report's points, and which guesses a conflict has.
internal spec fn Verdict.is_right(
  self,
  rules: Rules,
  tag: Tag,
  messages: [Heard],
  at: Int,
) -> Bool {
  opaque

  require 0 <= at < messages.size

  size = rules.format.settings.cell_size
  is_stray = messages[at].is_fix
    and every cell: Cell { not is_candidate(rules, tag, messages[at], cell) }
  match self {
    :certain(point) => any cell: Cell {
      point == cell.centre(size) and every other: Cell {
        satisfies_limits(rules, tag, messages, at, other) == (other == cell)
      }
    }
    :doubtful(points) => points.size > 1
      and (every point in points {
        any cell: Cell { point == cell.centre(size) }
      })
      and every cell: Cell {
        points.count_of(cell.centre(size))
          == if satisfies_limits(rules, tag, messages, at, cell) { 1 } else { 0 }
      }
    :conflict(guesses) => not is_stray
      and (every cell: Cell { not satisfies_limits(rules, tag, messages, at, cell) })
      and (guesses.size > 0
        or may_lack_guesses(rules, messages, at)
        or every cell: Cell { not is_candidate(rules, tag, messages[at], cell) })
    :outside(point) => is_stray and any cell: Cell {
      point == cell.centre(size)
        and rules.format.has_cell(cell)
        and rules.format.sends(tag, messages[at].slot, cell, messages[at].bits)
    }
  }
}

// There's a report for each message in a range of slots and for no other, in order, and each has
// the right verdict.
pub spec fn are_right(
  reports: [Report],
  rules: Rules,
  tag: Tag,
  messages: [Heard],
  first: Slot,
  last: Slot,
) -> Bool {
  (every report in reports {
    first <= report.slot <= last and any at in 0..messages.size {
      messages[at].slot == report.slot and report.verdict.is_right(rules, tag, messages, at)
    }
  })
    and (every heard in messages {
      heard.slot < first or heard.slot > last or any report in reports { report.slot == heard.slot }
    })
    and every i in 1..reports.size { reports[i - 1].slot < reports[i].slot }
}

// Returns a tag's reports for the slots from first to last. The layers are only scratch space.
pub fn resolve(
  rules: Rules,
  tag: Tag,
  history: History,
  first: Slot,
  last: Slot,
  edit layers: List<Layer>,
) -> List<Report> {
  spec all = history.all_messages()
  spec skipped = history.released.size

  proved require every heard in all { heard.is_fix == rules.format.is_fix(tag, heard.slot) }
  proved require loses_nothing(rules, tag, history, first)
  claim are_right(result, rules, tag, all, first, last)

  messages = history.held()
  (from, to) = (history.count_before(first), history.count_before(Int(last) + 1))
  var reports = List<Report>()
  if from >= to { return reports }
  reports.reserve(to - from)

  // A fix belongs to two stretches, and is reported with the one that it opens.
  var start = history.opening_fix(from), earlier_fits = true
  while start < to {
    invariant 0 <= start <= messages.size and reports.size == max(min(start, to) - from, 0)

    // A fix needs a walk through the stretch that it closes, as well as the one that it opens.
    invariant start < from
      or start == messages.size
      or earlier_fits == has_walk_up_to(rules, tag, all, skipped + start)

    // The reports so far have the right verdicts.
    invariant are_right_from(reports, rules, tag, all, skipped + from)

    end = history.closing_fix(start)
    fits = rules.solve(
      tag,
      history.origins_at(start),
      messages[start..min(end + 1, messages.size)],
      edit layers,
    )
    for i in max(start, from)..min(end, to) {
      cells = layers[i - start].cells
      proof stretch_decides(rules, tag, history, first, start, end, i, layers, fits, earlier_fits)
      verdict = if cells.is_empty() and messages[i].is_fix {
        Verdict.outside(fix_position(rules, tag, messages[i]))
      } else {
        judge(cells, fits and (i > start or earlier_fits), rules.format.settings.cell_size)
      }

      prove verdict.is_right(rules, tag, all, skipped + i) by {
        verdict_is_right(
          rules,
          tag,
          all,
          skipped + i,
          cells,
          fits and (i > start or earlier_fits),
          verdict,
        )
      }

      reports.push(Report { slot: messages[i].slot, verdict })
    }

    proof if end < messages.size {
      stretch_is_closed(rules, tag, history, first, start, end, layers, fits)
    }

    (start, earlier_fits) = (end, fits)
  }

  reports
}

fn judge(candidates: [Cell], fits: Bool, size: CellSize) -> Verdict {
  claim (result is :certain(_)) == (fits and candidates.size == 1)
  claim if result is :certain(point) { point == candidates[0].centre(size) }

  if fits and candidates.size == 1 { return :certain(candidates[0].centre(size)) }
  points = candidates.map(cell => cell.centre(size))
  if fits { :doubtful(points) } else { :conflict(points) }
}

fn fix_position(rules: Rules, tag: Tag, fix: Heard) -> Point {
  cell = rules.format.read_fix(tag, fix.slot, fix.bits) else panic("a damaged fix was stored")
  cell.centre(rules.format.settings.cell_size)
}
