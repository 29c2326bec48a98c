// Runs a receiver for a week on a station that's 100 km across, with a tag whose fixes are all
// refused. The seventh day may cost no more than the second, in receiving, forgetting or resolving.

import herdcode { Format, Point, Receiver, Settings }
import ./farms { inside, rectangle }

const side = 100_000
const slots_in_an_hour = 30
const slots_in_a_day = 720

fn main() -> u8 {
  settings = Settings { width: side, height: side }
  badly_set = Format.new(Settings { ..settings, fix_bits: 40 })
  limits = inside(rectangle(0, 0, side, side), max_walk: 150)
  var receiver = Receiver.new(Format.new(settings), limits)
  var days = List<Duration>(), stored = 0, refused = 0, conflicts = 0
  for day in 0..7 {
    start = Clock.monotonic()
    for time in day * slots_in_a_day..(day + 1) * slots_in_a_day {
      slot = u32(time)
      message = badly_set.encode(0, slot, Point { x: 2000, y: 2000 })
      receipt = receiver.receive(0, slot, message) catch :wrong_size {
        refused += 1
        continue
      }

      if receipt is :stored { stored += 1 }
      if time % slots_in_an_hour == slots_in_an_hour - 1 {
        receiver.forget_before(u32(time - time % slots_in_an_hour))
        if receiver.tracks(slot, slot)[0].reports[0].verdict is :conflict(_) { conflicts += 1 }
      }
    }

    days.push(Clock.monotonic() - start)
  }

  Console.print("{stored} stored, {refused} refused, and a conflict in {conflicts} hours")
  Console.print("the second day took {days[1]}, and the seventh {days[6]}")

  // The margin is for a busy machine.
  is_steady = days[6] < days[1] * 2 + 200ms
  if is_steady and stored == 4725 and refused == 315 and conflicts == 7 * 24 { 0 } else { 1 }
}
