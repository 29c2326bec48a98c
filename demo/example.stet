// README.md quotes this whole, apart from the package's name.

import herdcode { Format, Limits, Point, Receiver, Settings }

fn main() {
  // Tags and the receiver share these settings. Positions are metres from the south-west corner.
  format = Format.new(Settings { width: 4000, height: 3000 })

  paddock = [(200, 200), (3800, 200), (3800, 2800), (200, 2800)].map(((x, y)) => Point { x, y })
  limits = Limits { paddocks: [paddock], max_walk: 100, position_error: 10 }
  var receiver = Receiver.new(format, limits)

  for slot in [u32(1), 2, 3] {
    var first = slot, last = slot
    for tag in [u64(12), 13] {
      // On the tag:
      bytes = format.encode(tag, slot, Point { x: 1200 + 30 * Int(slot), y: 800 }).bytes()

      // At the receiver. A bad message is no reason to stop.
      _ = receiver.receive_bytes(tag, slot, bytes) catch refusal {
        Log.line("tag {tag}: {refusal}")
        continue
      }

      (from, to) = receiver.slots_to_revisit(tag, slot) else continue
      (first, last) = (min(first, from), max(last, to))
    }

    // This resolves the whole herd, so call it once a slot, and not after every message.
    Console.print("After slot {slot}:")
    for track in receiver.tracks(first, last) {
      for report in track.reports {
        Console.print(
          "  tag {track.tag}, slot {report.slot}: " + match report.verdict {
            :certain(point) => "at {point.x}, {point.y}"
            :doubtful(points) => "one of {points.size} places"
            :conflict(_) => "the limits were broken"
            :outside(point) => "strayed to {point.x}, {point.y}"
          }
        )
      }
    }
  }
}
