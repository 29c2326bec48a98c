// Moves a tag from an animal that was sold to another, far away. README.md quotes this.

import herdcode { Format, Limits, Point, Receiver, Settings }

fn main() {
  format = Format.new(Settings { width: 4000, height: 3000 })
  paddock = [(200, 200), (1900, 200), (1900, 2800), (200, 2800)].map(((x, y)) => Point { x, y })
  limits = Limits { paddocks: [paddock], max_walk: 100, position_error: 10 }
  var receiver = Receiver.new(format, limits)

  (sold, bought) = (Point { x: 500, y: 500 }, Point { x: 1500, y: 2500 })
  for slot in u32(0)..=20 { _ = receiver.receive(0, slot, format.encode(0, slot, sold)) }

  if receiver.drop_tag(0) is some((first, last)) {
    Console.print("Look again at slots {first} to {last}.")
  }

  for slot in u32(21)..=48 {
    _ = receiver.receive(0, slot, format.encode(0, slot, bought))
  }

  reports = receiver.tracks()[0].reports
  conflicts = reports.count(report => report.verdict is :conflict(_))
  Console.print("The track now starts in slot {reports[0].slot}, and has {conflicts} conflicts.")
}
