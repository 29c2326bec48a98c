// Gives a receiver a year's rotations in advance, and each cow a spell with its own limits. That
// may not take long, and nor may it slow a day's work, at either end of the year.

import herdcode { Point, Receiver }
import ./farms { both, farm, west }

const cows = 100
const days = 365
const slots_in_a_day = 720

fn plan_season(edit receiver: Receiver) {
  (narrow, wide) = (west(), both())
  for day in 0..days {
    _ = receiver.change_limits(
      :herd,
      u32(day * slots_in_a_day),
      if day % 2 == 0 { narrow } else { wide },
    )
  }

  for cow in u64(0)..cows {
    _ = receiver.change_limits(:tag(cow), 1000, wide)
    _ = receiver.return_to_herd(cow, 2000)
  }
}

// Asks for each slot as it arrives, and returns how long the day took.
fn run_day(edit receiver: Receiver, day: Int) -> Duration {
  (format, start) = (farm(), Clock.monotonic())
  for time in day * slots_in_a_day..(day + 1) * slots_in_a_day {
    slot = u32(time)
    for cow in 0..cows {
      position = Point { x: 500 + 10 * cow, y: 1000 }
      _ = receiver.receive(u64(cow), slot, format.encode(u64(cow), slot, position))
    }

    found = receiver.tracks(slot, slot)
      .count(each => each.reports[0].verdict is :certain(_) | :doubtful(_))
    if found != cows { panic("only {found} cows were found in slot {slot}") }
    if time % 30 == 29 { receiver.forget_before(slot) }
  }

  Clock.monotonic() - start
}

fn main() -> u8 {
  // Each is the best of a few runs, since the machine may be busy.
  var planning = 1h, plain = 1h, first = 1h, last = 1h
  for _ in 0..5 {
    var unchanged = Receiver.new(farm(), west())
    var receiver = copy unchanged
    start = Clock.monotonic()
    plan_season(edit receiver)
    planning = min(planning, Clock.monotonic() - start)
    plain = min(plain, run_day(edit unchanged, 0))
    first = min(first, run_day(edit receiver, 0))

    // The cows were silent in between, so their first steps span the whole year's changes.
    last = min(last, run_day(edit receiver, days - 1))
  }

  Console.print("the changes took {planning}, and a day with none {plain}")
  Console.print("with them, the first day took {first}, and the last {last}")
  if planning < 1s and max(first, last) < plain * 2 and last < first * 3 / 2 { 0 } else { 1 }
}
