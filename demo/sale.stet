// Moves a tag from an animal that was sold to another, far away, and enters the sale afterwards.

import herdcode { Format, Limits, Point, Receiver, Settings }

fn main() {
  format = Format.new(Settings { width: 4000, height: 3000 })
  paddock = [(200, 200), (1900, 200), (1900, 2800), (200, 2800)].map(((x, y)) => Point { x, y })
  limits = Limits { paddocks: [paddock], max_walk: 100, position_error: 10 }
  var receiver = Receiver.new(format, limits)

  (sold, bought) = (Point { x: 500, y: 500 }, Point { x: 1500, y: 2500 })
  for slot in u32(0)..=48 {
    position = if slot < 21 { sold } else { bought }
    _ = receiver.receive(0, slot, format.encode(0, slot, position))
  }

  match receiver.drop_tag_before(0, 21) {
    :revisit(first, last) => Console.print("Look again at slots {first} to {last}.")
    :nothing_to_revisit => {}
    :too_late => Console.print("Slot 21 has been forgotten, so nothing was done.")
  }

  reports = receiver.tracks()[0].reports
  conflicts = reports.count(report => report.verdict is :conflict(_))
  Console.print("The track now starts in slot {reports[0].slot}, and has {conflicts} conflicts.")
}
