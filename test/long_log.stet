// Works through long logs, forgetting each part once it has its tracks. Whatever the log's shape,
// the forgetting may take no longer than the tracks do.

import herdcode { Point, Receiver }
import ./farms { farm, west }

const hour = 30
const day = 720
const quarter = 65_700

fn load(edit receiver: Receiver, cows: Int, from: Int, to: Int) {
  format = farm()
  for slot in u32(from)..u32(to) {
    for cow in 0..cows {
      position = Point { x: 500 + 10 * cow, y: 500 }
      _ = receiver.receive(u64(cow), slot, format.encode(u64(cow), slot, position))
    }
  }
}

// It takes a step's slots at a time, and loads the log so many slots ahead of them.
fn is_quick(cows: Int, slots: Int, step: Int, ahead: Int) -> Bool {
  require step > 0

  var receiver = Receiver.new(farm(), west())
  var reports = 0, resolving = 0s, forgetting = 0s
  load(edit receiver, cows, 0, ahead)
  for first in 0..slots by step {
    load(edit receiver, cows, first + ahead, min(first + ahead + step, slots))
    start = Clock.monotonic()
    reports += receiver.tracks(u32(first), u32(first + step - 1)).sum(track => track.reports.size)
    resolved = Clock.monotonic()
    receiver.forget_before(u32(first + step))
    resolving += resolved - start
    forgetting += Clock.monotonic() - resolved
  }

  Console.print("{cows} cows for {slots} slots, {step} at a time, loaded {ahead} ahead:")
  Console.print("  {reports} reports take {resolving}, and forgetting {forgetting}")
  reports == cows * slots and forgetting <= resolving
}

fn main() -> u8 {
  results = [
    is_quick(cows: 100, slots: quarter, step: hour, ahead: quarter),
    is_quick(cows: 10, slots: quarter, step: 1, ahead: quarter),
    is_quick(cows: 10, slots: 4 * quarter, step: day, ahead: 4 * quarter),
    is_quick(cows: 1, slots: 16 * quarter, step: hour, ahead: 16 * quarter),
    is_quick(cows: 10, slots: 4 * quarter, step: hour, ahead: quarter),
    is_quick(cows: 100, slots: 10 * day, step: hour, ahead: 0),
  ]

  if results.has(false) { 1 } else { 0 }
}
