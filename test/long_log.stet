// Loads a long log, and works through it, forgetting each part once it has its tracks. The
// forgetting may take no longer than the tracks do.

import herdcode { Format, Limits, Point, Receiver, Settings }

fn load(cows: Int, slots: Int) -> Receiver {
  format = Format.new(Settings { width: 4000, height: 3000 })
  paddock = [(200, 200), (1900, 200), (1900, 2800), (200, 2800)].map(((x, y)) => Point { x, y })
  var receiver =
    Receiver.new(format, Limits { paddocks: [paddock], max_walk: 100, position_error: 10 })
  for slot in u32(0)..u32(slots) {
    for cow in 0..cows {
      position = Point { x: 500 + 10 * cow, y: 500 }
      _ = receiver.receive(u64(cow), slot, format.encode(u64(cow), slot, position))
    }
  }

  receiver
}

fn is_quick(cows: Int, slots: Int, step: Int) -> Bool {
  require step > 0

  var receiver = load(cows, slots), reports = 0, resolving = 0s, forgetting = 0s
  for first in 0..slots by step {
    start = Clock.monotonic()
    reports += receiver.tracks(u32(first), u32(first + step - 1)).sum(track => track.reports.size)
    resolved = Clock.monotonic()
    receiver.forget_before(u32(first + step))
    resolving += resolved - start
    forgetting += Clock.monotonic() - resolved
  }

  Console.print("{cows} cows for {slots} slots, {step} at a time:")
  Console.print("  {reports} reports take {resolving}, and forgetting {forgetting}")
  reports == cows * slots and forgetting <= resolving
}

fn main() -> u8 {
  if is_quick(cows: 100, slots: 65_700, step: 30) { 0 } else { 1 }
}
