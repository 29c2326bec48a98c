// Times the package on an ordinary load, and on some hard ones.

import herdcode { Format, Limits, Message, Options, Point, Receiver, Settings }
import random
import ./pasture { Herd, slots_in_a_day }

fn time(title: Str, count: Int, work: fn() -> Int) {
  start = Clock.monotonic()
  answer = work()
  micros = (Clock.monotonic() - start).micros()
  Console.print("  {title.pad_end(24)} {micros * 1000 / count} ns each ({answer})")
}

fn count_certain(receiver: Receiver, first: u32, last: u32) -> Int {
  receiver.tracks(first, last)
    .sum(track => track.reports.count(each => each.verdict is :certain(_)))
}

fn run(title: Str, settings: Settings, limits: Limits, cows: Size, slots: Size) {
  Console.print("{title}: {cows} cows for {slots} slots")
  format = Format.new(settings)
  var herd = Herd(cows, seed: 1), radio = random.new(2)
  var positions = List<Point>()
  for _ in 0..slots { positions.append(herd.graze()) }
  heard = List.filled_by(positions.size, i => i).filter(_ => radio.chance(0.8))

  var messages = List.filled(positions.size, Message { bits: 0, size: 1 })
  time("encode", positions.size, () => {
    for i, position in positions {
      messages[i] = format.encode(u64(i % cows), u32(i / cows), position) catch e { panic("{e}") }
    }

    messages.size
  })

  for herd_radius in [0, 100] {
    var receiver = Receiver.new(format, limits, Options { herd_radius })
    time("receive", heard.size, () => {
      for i in heard {
        _ = receiver.receive(u64(i % cows), u32(i / cows), messages[i]) catch e { panic("{e}") }
      }

      heard.size
    })

    name = if herd_radius == 0 { "unranked" } else { "ranked" }
    time("{name}, all at once", heard.size, () => count_certain(receiver, 0, u32(slots)))
    latest = u32(slots - 1)
    time("{name}, latest slot", cows, () => count_certain(receiver, latest, latest))
  }
}

fn main() {
  (settings, limits) = (pasture.settings(), pasture.limits())
  run("A small herd for a month", settings, limits, 100, 30 * slots_in_a_day)
  run("A large herd in one crowd", settings, limits, 2000, slots_in_a_day)
  run(
    "Too few bits for the speed",
    settings,
    Limits { ..limits, max_walk: 1000 },
    100,
    slots_in_a_day,
  )
  run(
    "A speed limit that's always broken",
    settings,
    Limits { ..limits, max_walk: 0 },
    100,
    slots_in_a_day,
  )

  side = 100_000
  corners = [(0, 0), (side, 0), (side, side), (0, side)].map(((x, y)) => Point { x, y })
  station = Settings { width: side, height: side }
  run(
    "A station 100 km across",
    station,
    Limits { ..limits, paddocks: [corners] },
    100,
    slots_in_a_day,
  )
}
