// Ranks candidates by how close they are to the rest of the herd in the same slot.
//
// Every animal has one vote, which a doubtful one splits evenly among its candidates. That helps
// even when no animal is certain, since true places cluster and look-alikes scatter. A vote counts
// in full on the spot, and fades to nothing at the herd radius. If a slot has too many candidates,
// the most doubtful animals don't vote, since they say the least and cost the most.

import ./format { Slot }
import ./geometry { Metres, Point, max_metres }
import ./track { Track, Verdict }

const short_list = 20

// Support is counted in whole numbers, since a sum of floats depends on its order, and would break
// ties. This is the least number that 1 to 36 all divide. A share that isn't whole is rounded down.
const whole_vote = 144_403_552_893_600

type Weight = Int where 0 <= it <= whole_vote

// A cell's centre may be beyond the map's edge.
type Coordinate = Int where 0 <= it <= 2 * max_metres

// The key sorts votes into strips that are one radius high, and from west to east in each.
data Vote { key: Int, x: Coordinate, y: Coordinate, weight: Weight, voter: Size }

// The votes for one slot, in order of their keys.
data Crowd { radius: Metres, votes: List<Vote> }

// The position of a report in a list of tracks.
data Member { track: Size, report: Size }

// Puts each report's likeliest candidate first. Ties keep their order.
pub fn rank(edit tracks: [Track], radius: Metres, max_votes: Size) {
  claim only_reordered(old tracks, tracks)

  if radius == 0 { return }
  var crowd = Crowd { radius, votes: [] }, members = List<Member>()
  var cursors = List.filled(tracks.size, Size(0))
  for slot in slots_to_rank(tracks) {
    find_members(tracks, slot, edit cursors, edit members)
    crowd.gather(tracks, members, max_votes)
    for member in members {
      invariant only_reordered(old tracks, tracks)

      crowd.reorder(edit tracks[member.track].reports[member.report].verdict, member.track)
    }
  }
}

fn slots_to_rank(tracks: [Track]) -> List<Slot> {
  var slots = Set<Slot>()
  for each in tracks {
    for report in each.reports {
      if report.verdict is :doubtful(_) | :conflict(_) { slots.add(report.slot) }
    }
  }

  slots.keys().sorted()
}

// Lists the reports for a slot. Slots come in order, so each track's cursor only moves forward.
fn find_members(tracks: [Track], slot: Slot, edit cursors: [Size], edit members: List<Member>) {
  members.clear()
  for i, each in tracks {
    var at = cursors[i]
    while at < each.reports.size and each.reports[at].slot < slot { at += 1 }
    cursors[i] = at
    if at < each.reports.size and each.reports[at].slot == slot {
      members.push(Member { track: i, report: at })
    }
  }
}

fn Crowd.gather(edit self, tracks: [Track], members: [Member], max_votes: Size) {
  // However many candidates there are, each is compared with a limited number of votes.
  claim @votes.size <= members.size + max_votes

  @votes.clear()
  var doubters = List<(Size, [Point])>()
  for member in members {
    match tracks[member.track].reports[member.report].verdict {
      :certain(point) => @add(point, whole_vote, member.track)
      :doubtful(points) => doubters.push((member.track, points[..]))

      // An animal that has broken the limits says nothing about those that haven't.
      :conflict(_) | :outside(_) => {}
    }
  }

  doubters.sort_by_int(((_, points)) => points.size)
  var left = max_votes
  for (voter, points) in doubters {
    if points.size > left { break }
    left -= points.size
    for point in points { @add(point, whole_vote / points.size, voter) }
  }

  @votes.sort_by_int(vote => vote.key)
}

fn Crowd.add(edit self, point: Point, weight: Weight, voter: Size) {
  key = key_of(point.y / @radius, point.x)
  @votes.push(Vote { key, x: point.x, y: point.y, weight, voter })
}

// A strip is far wider than any map, so that a search past its end finds nothing from the next.
fn key_of(strip: Int, x: Int) -> Int { strip * (1 << 32) + x }

fn Crowd.reorder(self, edit verdict: Verdict, voter: Size) {
  claim is_reordering(old verdict, verdict)

  match edit verdict {
    :doubtful(points) | :conflict(points) => @sort_by_support(edit points, voter)
    :certain(_) | :outside(_) => {}
  }
}

// On a short list, sort_by would work out the support again for every comparison.
fn Crowd.sort_by_support(self, edit points: [Point], voter: Size) {
  claim is_permutation(points, old points)

  if points.size > short_list {
    points.sort_by(point => -@support(point, voter))
    return
  }

  var supports = [i128(0); short_list]
  for i in 0..points.size {
    supports[i] = @support(points[i], voter)
    var at = i
    while at > 0 and supports[at] > supports[at - 1] {
      supports.swap(at, at - 1)
      points.swap(at, at - 1)
      at -= 1
    }
  }
}

// Adds up the other animals' votes for a point.
fn Crowd.support(self, point: Point, voter: Size) -> i128 {
  (x, y, limit) = (Coordinate(point.x), Coordinate(point.y), @radius * @radius)
  middle = point.y / @radius
  var total = i128(0)
  for strip in middle - 1..=middle + 1 {
    (west, east) = (key_of(strip, point.x - @radius), key_of(strip, point.x + @radius))
    for vote in @votes[@votes.partition_point(vote => vote.key < west)..] {
      if vote.key > east { break }
      closeness = max(limit - (vote.x - x) * (vote.x - x) - (vote.y - y) * (vote.y - y), 0)
      if vote.voter != voter { total += i128(vote.weight) * closeness }
    }
  }

  total
}

// The tracks have the same reports, and only the order of their candidates may differ.
pub spec fn only_reordered(before: [Track], after: [Track]) -> Bool {
  after.size == before.size and every i in 0..before.size {
    after[i].tag == before[i].tag
      and after[i].reports.size == before[i].reports.size
      and every j in 0..before[i].reports.size {
        after[i].reports[j].slot == before[i].reports[j].slot
          and is_reordering(before[i].reports[j].verdict, after[i].reports[j].verdict)
      }
  }
}

pub spec fn is_reordering(before: Verdict, after: Verdict) -> Bool {
  match before {
    :certain(_) | :outside(_) => after == before
    :doubtful(points) => after is :doubtful(ranked) and is_permutation(ranked, points)
    :conflict(points) => after is :conflict(ranked) and is_permutation(ranked, points)
  }
}
