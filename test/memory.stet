// Loads a quarter of a year of 100 tags and forgets it, again and again with new tags. What was
// forgotten should be free for them, so the peak may be at most twice that of the first round.

import herdcode { Format, Limits, Point, Receiver, Settings }
import unix { Process }

const cows = 100
const quarter = 65_700

fn farm() -> Format { Format.new(Settings { width: 4000, height: 3000 }) }

fn peak_megabytes() -> Int {
  :ok(_, _, bytes) = Process.resource_usage() else panic("the peak memory can't be read")
  bytes / 1_000_000
}

fn load(edit receiver: Receiver, round: Int) {
  format = farm()
  for slot in u32(round * quarter)..u32((round + 1) * quarter) {
    for cow in 0..cows {
      tag = u64(round * cows + cow)
      _ = receiver.receive(tag, slot, format.encode(tag, slot, Point { x: 500 + 10 * cow, y: 500 }))
    }
  }
}

fn main() -> u8 {
  paddock = [(200, 200), (1900, 200), (1900, 2800), (200, 2800)].map(((x, y)) => Point { x, y })
  var receiver =
    Receiver.new(farm(), Limits { paddocks: [paddock], max_walk: 100, position_error: 10 })
  var peaks = List<Int>()
  for round in 0..4 {
    load(edit receiver, round)
    receiver.forget_before(u32((round + 1) * quarter))
    peaks.push(peak_megabytes())
  }

  Console.print("the peaks in MB are {peaks}")
  if receiver.tracks().is_empty() and peaks[3] <= 2 * peaks[0] { 0 } else { 1 }
}
