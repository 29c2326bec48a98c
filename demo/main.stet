// Follows forty cows for a day, over a radio that loses one message in five, and compares what the
// receiver says with where they really were.

import herdcode { Format, Point, Receiver, Track }
import random
import ./pasture { Herd, slots_in_a_day }

data Score {
  certain: Int = 0,
  wrong: Int = 0,
  doubtful: Int = 0,
  ranked_first: Int = 0,
  other: Int = 0,
}

fn is_same_cell(a: Point, b: Point) -> Bool {
  size = pasture.settings().cell_size
  a.x / size == b.x / size and a.y / size == b.y / size
}

// The truth has a list of positions for each slot.
fn Score.add(edit self, tracks: [Track], truth: [List<Point>]) {
  for track in tracks {
    for report in track.reports {
      actual = truth[report.slot][Int(track.tag)]
      match report.verdict {
        :certain(point) => {
          @certain += 1
          if not is_same_cell(point, actual) { @wrong += 1 }
        }
        :doubtful(candidates) => {
          @doubtful += 1
          if is_same_cell(candidates[0], actual) { @ranked_first += 1 }
        }
        :conflict(_) | :outside(_) => @other += 1
      }
    }
  }
}

fn Score.print(self, title: Str) {
  Console.print(title)
  Console.print("  certain   {@certain}, of which {@wrong} wrong")
  Console.print("  doubtful  {@doubtful}, of which {@ranked_first} have the true cell first")
  Console.print("  other     {@other}")
}

fn main() {
  format = Format.new(pasture.settings())
  var receiver = Receiver.new(format, pasture.limits())
  var herd = Herd(40, seed: 1), radio = random.new(2)
  var truth = List<List<Point>>(), live = Score {}, sent = 0, bits = 0
  for time in 0..slots_in_a_day {
    slot = u32(time)
    truth.push(herd.graze())
    for cow, position in truth[time] {
      message = format.encode(u64(cow), slot, position)
      sent += 1
      bits += message.size
      if radio.chance(0.8) { _ = receiver.receive_bytes(u64(cow), slot, message.bytes()) }
    }

    live.add(receiver.tracks(slot, slot), truth)
  }

  Console.print("{sent} messages, of {(F64(bits) / F64(sent)).to_fixed(2)} bits on average")
  live.print("As each report arrived:")
  var later = Score {}
  later.add(receiver.tracks(), truth)
  later.print("Revisited at the end of the day:")
}
