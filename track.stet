// What the receiver says about each report, by the hard limits alone.

import ./format { Slot, Tag }
import ./geometry { Cell, CellSize, Point }
import ./history { Heard, History }
import ./stretch { Layer, Rules }

// Each point is the centre of a cell.
pub type Verdict =
  // Exactly one candidate satisfies the limits.
  | certain(Point)
  // Several do. The herd puts the likeliest first.
  | doubtful(List<Point>)
  // No walk within the limits fits the reports between the fixes on either side. These points fit
  // the nearest reports. They may all be wrong, and there may be none.
  | conflict(List<Point>)
  // A full fix from beyond the fence.
  | outside(Point)

pub data Report { slot: Slot, verdict: Verdict }

// A slot whose message hasn't arrived has no report.
pub data Track { tag: Tag, reports: List<Report> }

// Returns a tag's reports for the slots from first to last. The layers are only scratch space.
pub fn resolve(
  rules: Rules,
  tag: Tag,
  history: History,
  first: Slot,
  last: Slot,
  edit layers: List<Layer>,
) -> List<Report> {
  messages = history.messages
  (from, to) = (history.count_before(first), history.count_before(Int(last) + 1))
  var reports = List<Report>()
  if from >= to { return reports }
  reports.reserve(to - from)

  // A fix belongs to two stretches, and is reported with the one that it opens.
  var start = history.opening_fix(from), earlier_fits = true
  while start < to {
    end = history.closing_fix(start)
    fits = rules.solve(tag, messages[start..min(end + 1, messages.size)], edit layers)
    for i in max(start, from)..min(end, to) {
      cells = layers[i - start].cells
      verdict = if cells.is_empty() and messages[i].is_fix {
        Verdict.outside(fix_position(rules, tag, messages[i]))
      } else {
        judge(cells, fits and (i > start or earlier_fits), rules.format.settings.cell_size)
      }

      reports.push(Report { slot: messages[i].slot, verdict })
    }

    (start, earlier_fits) = (end, fits)
  }

  reports
}

fn judge(candidates: [Cell], fits: Bool, size: CellSize) -> Verdict {
  claim (result is :certain(_)) == (fits and candidates.size == 1)
  claim if result is :certain(point) { point == candidates[0].centre(size) }

  if fits and candidates.size == 1 { return :certain(candidates[0].centre(size)) }
  points = candidates.map(cell => cell.centre(size))
  if fits { :doubtful(points) } else { :conflict(points) }
}

fn fix_position(rules: Rules, tag: Tag, fix: Heard) -> Point {
  cell = rules.format.read_fix(tag, fix.slot, fix.bits) else panic("a damaged fix was stored")
  cell.centre(rules.format.settings.cell_size)
}
