// Answers that a user might not expect, and that README.md warns of.

import ./herdcode { Format, Limits, Receiver, Settings }
import ./test/farms { at, inside, rectangle, west }
import ./trial { Trial, marks }

test "a vote fades with distance, so one animal on the spot outweighs three at 90 m" {
  var trial = Trial()
  trial.send(0, 1, at(1000, 2000))
  for (tag, x, y) in [(15, 1090, 2000), (31, 910, 2000), (47, 1000, 2090), (63, 1550, 390)] {
    trial.send(u64(tag), 1, at(x, y))
  }

  expect trial.receiver.tracks()[0].reports[0].verdict is :doubtful(points)
    and points.size == 10
    and points[..2] == [at(1555, 395), at(1005, 2005)]
}

test "a paddock inside an exclusion is accepted, and has no land" {
  (island, lake) = (rectangle(900, 900, 1100, 1100), rectangle(700, 700, 1300, 1300))
  var trial = Trial(Limits { ..west(), paddocks: west().paddocks + [island], exclusions: [lake] })
  trial.stand(0, 0, 16, at(1000, 1000))
  expect trial.marks(0) == marks(conflicts: (0, 16), outside: [0, 16])[..17]
}

test "a ring that goes round twice is accepted, and has no land" {
  corners = west().paddocks[0]
  var trial = Trial(inside(corners + corners))
  trial.send(0, 0, at(1000, 1200))
  expect trial.marks(0) == "o"
}

test "on a large map, a fix that was made with other settings can be stored, and be certain" {
  side = 100_000
  settings = Settings { width: side, height: side }
  badly_set = Format.new(Settings { ..settings, width: 99_000 })
  var receiver = Receiver.new(Format.new(settings), inside(rectangle(0, 0, side, side)))
  position = at(50_000, 50_000)
  for slot in u32(0)..1376 by 16 {
    expect receiver.receive(0, slot, badly_set.encode(0, slot, position)) fails :damaged
  }

  expect receiver.receive(0, 1376, badly_set.encode(0, 1376, position)) == :stored
  expect receiver.tracks()[0].reports is [report] and report.verdict == :certain(at(50_505, 49_505))
}
