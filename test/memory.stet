// Loads a quarter of a year of 100 tags and gets rid of it, again and again with new tags. However
// the messages go, their memory should be free for those, so the peak may be at most twice that of
// the first round.

import herdcode { Point, Receiver }
import unix { Process }
import ./farms { farm, west }

const cows = 100
const quarter = 65_700

table Way        | title: Str {
  at_once        | "forgetting it all"
  hourly         | "forgetting an hour at a time"
  all_but_a_week | "forgetting all but a week"
  without_fixes  | "forgetting tags that have no fixes"
  sold           | "dropping tags, with a slot"
  dropped        | "dropping tags"
}

fn peak_megabytes() -> Int {
  :ok(_, _, bytes) = Process.resource_usage() else panic("the peak memory can't be read")
  bytes / 1_000_000
}

// Each round has the next quarter's slots, and the next hundred tags.
fn run_round(edit receiver: Receiver, round: Int, way: Way) {
  format = farm()
  (start, end) = (u32(round * quarter), u32((round + 1) * quarter))
  tags = List.filled_by(cows, cow => u64(round * cows + cow))
  for slot in start..end {
    for cow, tag in tags {
      if way is :without_fixes and format.is_fix(tag, slot) { continue }
      _ = receiver.receive(tag, slot, format.encode(tag, slot, Point { x: 500 + 10 * cow, y: 500 }))
    }
  }

  match way {
    :at_once | :without_fixes => receiver.forget_before(end)
    :hourly => for slot in start..=end by 30 { receiver.forget_before(slot) }
    :all_but_a_week => receiver.forget_before(end - 7 * 720)
    :sold => for tag in tags { _ = receiver.drop_tag_before(tag, end - 1) }
    :dropped => for tag in tags { _ = receiver.drop_tag(tag) }
  }
}

fn main() -> u8 {
  var peaks = List<Int>()
  for way in Way.all {
    var receiver = Receiver.new(farm(), west())
    for round in 0..4 {
      run_round(edit receiver, round, way)
      peaks.push(peak_megabytes())
    }

    Console.print("after {way.title}, the peaks in MB are {peaks.last_items(4)}")
    if way is :at_once and not receiver.tracks().is_empty() { return 1 }
  }

  if peaks.all(peak => peak <= 2 * peaks[0]) { 0 } else { 1 }
}
