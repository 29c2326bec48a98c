// Enters a muster after the event, and finds a stray.

import herdcode { ChangeReceipt, Format, Limits, Point, Receiver, Settings }

fn rectangle(west: Int, south: Int, east: Int, north: Int) -> List<Point> {
  [(west, south), (east, south), (east, north), (west, north)].map(((x, y)) => Point { x, y })
}

// Prints a mark for each report: . if it's certain, ? if doubtful, x for a conflict, o if outside.
fn show(receiver: Receiver, title: Str) {
  Console.print(title)
  for track in receiver.tracks() {
    marks = track.reports.map(report => match report.verdict {
      :certain(_) => "."
      :doubtful(_) => "?"
      :conflict(_) => "x"
      :outside(_) => "o"
    })

    Console.print("  tag {track.tag.zero_pad(2)} {marks.join("")}")
  }
}

fn describe(receipt: ChangeReceipt) -> Text {
  match receipt {
    :revisit(first, last) => "look again at slots {first} to {last}"
    :nothing_to_revisit => "no report has changed"
    :too_late => "that slot has been forgotten"
  }
}

fn main() {
  format = Format.new(Settings { width: 4000, height: 3000 })
  usual = Limits { paddocks: [rectangle(200, 200, 1900, 2800)], max_walk: 100, position_error: 10 }
  var receiver = Receiver.new(format, usual)

  // Tag 0 is driven north in slots 20 to 27, and tag 16 wanders out through the west fence.
  for time in 0..=48 {
    slot = u32(time)
    driven = Point { x: 500, y: 500 + 250 * (time - 19).clamp(0, 8) }
    stray = Point { x: max(500 - 20 * time, 50), y: 1000 }
    _ = receiver.receive(0, slot, format.encode(0, slot, driven))
    _ = receiver.receive(16, slot, format.encode(16, slot, stray))
  }

  show(receiver, "With the usual limits:")

  // A muster: the herd may go 300 m a slot from slot 20, and has the usual limits again from 28.
  _ = receiver.change_limits(:herd, 28, usual)
  muster = receiver.change_limits(:herd, 20, Limits { ..usual, max_walk: 300 })
  show(receiver, "After the muster is entered, {describe(muster)}:")

  // A stray: tag 16 may be anywhere on the map from slot 1, until it's brought home in slot 60.
  anywhere = Limits { ..usual, paddocks: [rectangle(0, 0, 4000, 3000)] }
  search = receiver.change_limits(:tag(16), 1, anywhere)
  _ = receiver.return_to_herd(16, 60)
  show(receiver, "After the stray is given the whole map, {describe(search)}:")
}
