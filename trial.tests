// Follows a few tags on the usual farm, and compares their reports with where they really were.

import ./herdcode { Limits, Point, Receiver, Slot, Tag }
import ./test/farms { at, farm, west }

// A receiver, and where each message was really sent from.
pub data Trial { receiver: Receiver, truth: Map<(Tag, Slot), Point> = Map() }

pub fn Trial.new(limits: Limits = west()) -> Trial {
  Trial { receiver: Receiver.new(farm(), limits) }
}

pub fn Trial.send(edit self, tag: Tag, slot: Slot, position: Point) {
  expect @receiver.receive(tag, slot, farm().encode(tag, slot, position)) == :stored
  @truth[(tag, slot)] = position
}

pub fn Trial.stand(edit self, tag: Tag, first: Slot, last: Slot, position: Point) {
  for slot in first..=last { @send(tag, slot, position) }
}

pub fn Trial.follow(edit self, tag: Tag, position: fn(Int) -> Point) {
  for slot in 0..=48 { @send(tag, u32(slot), position(slot)) }
}

// A mark for each of a tag's reports: a dot if it's certain, how many candidates it has if it's
// doubtful, x for a conflict and o for outside. Any but a conflict has to include the true cell.
pub fn Trial.marks(self, tag: Tag) -> Text {
  var marks = ""
  for report in @receiver.tracks().filter(each => each.tag == tag).flat_map(each => each.reports) {
    position = @truth[(tag, report.slot)]
    centre = at(position.x / 10 * 10 + 5, position.y / 10 * 10 + 5)
    marks.add(match report.verdict {
      :certain(point) if point == centre => "."
      :doubtful(points) if points.has(centre) => "{points.size}"
      :conflict(_) => "x"
      :outside(point) if point == centre => "o"
      else => panic("tag {tag} is in the wrong place in slot {report.slot}")
    })
  }

  marks
}

// The marks for slots 0 to 48, if those from first to last are conflicts but for some that are
// outside, and the rest are certain but for some that have two candidates.
pub fn marks(conflicts: (Int, Int)? = none, outside: [Int] = [], doubtful: [Int] = []) -> Text {
  var text = ""
  for slot in 0..=48 {
    is_conflict = conflicts is some((first, last)) and first <= slot <= last
    text.add(
      if outside.has(slot) {
        "o"
      } else if is_conflict {
        "x"
      } else if doubtful.has(slot) {
        "2"
      } else {
        "."
      }
    )
  }

  text
}
