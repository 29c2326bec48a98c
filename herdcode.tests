import ./test/farms { at, inside, lane_format, lane_limits, rectangle }

fn lane(max_walk: Metres, options: Options = Options {}) -> Receiver {
  Receiver.new(lane_format(), lane_limits(max_walk), options)
}

fn send(edit receiver: Receiver, tag: Tag, slot: Slot, x: Int) {
  _ = receiver.receive(tag, slot, lane_format().encode(tag, slot, at(x, 5)))
}

fn verdicts(receiver: Receiver) -> List<Verdict> {
  receiver.tracks()[0].reports.map(report => report.verdict)
}

test "a later fix settles a doubtful report" {
  var receiver = lane(70)
  send(edit receiver, 0, 0, 250)
  send(edit receiver, 0, 3, 251)
  expect verdicts(receiver)
    == [:certain(at(255, 5)), :doubtful([at(115, 5), at(255, 5), at(395, 5)])]

  expect receiver.slots_to_revisit(0, 4) is none and receiver.slots_to_revisit(0, 2) is none
  send(edit receiver, 0, 4, 259)
  expect receiver.slots_to_revisit(0, 4) == (0, 4)
  expect verdicts(receiver) == [:certain(at(255, 5)), :certain(at(255, 5)), :certain(at(255, 5))]
}

test "a fix that can't be reached takes back the certainty of its stretch, and only that" {
  var receiver = lane(10)
  for slot in 0..=5 { send(edit receiver, 0, u32(slot), 50) }
  expect verdicts(receiver).all(verdict => verdict == :certain(at(55, 5)))

  for slot in 8..=9 { send(edit receiver, 0, u32(slot), 400) }
  expect receiver.slots_to_revisit(0, 8) == (4, 9)
  expect verdicts(receiver)[3..] == [
    :certain(at(55, 5)),
    :conflict([at(55, 5)]),
    :conflict([at(55, 5)]),
    :conflict([at(405, 5)]),
    :certain(at(405, 5)),
  ]
}

test "a short report has no guesses once its stretch lasts more than four periods between fixes" {
  var receiver = lane(0)
  for slot in 0..=1 { send(edit receiver, 0, u32(slot), 50) }
  closing = each(16, 20)
  send(edit receiver, 0, u32(closing), 400)
  guesses: List<Point> = if closing == 16 { [at(55, 5)] } else { [] }
  expect verdicts(receiver)[1] == :conflict(guesses)

  // The fixes keep theirs.
  expect verdicts(receiver)[0] == :conflict([at(55, 5)])
  expect verdicts(receiver)[2] == :conflict([at(405, 5)])
}

// Each step may be a cell longer than the limit, so one more report can bridge a gap.
test "a late report still mends a break after the slots before it are forgotten" {
  var receiver = lane(0)
  for slot in [u32(0), 21, 22] { send(edit receiver, 0, slot, 50) }
  send(edit receiver, 0, 25, 70)
  receiver.forget_before(23)
  expect verdicts(receiver) == [:conflict([])]

  send(edit receiver, 0, 23, 60)
  expect verdicts(receiver) == [:certain(at(65, 5)), :certain(at(75, 5))]
}

test "a fix from beyond the fence says where the stray is" {
  var receiver = lane(1000)
  send(edit receiver, 0, 0, 600)
  expect verdicts(receiver) == [:outside(at(605, 5))]
}

test "only tags and slots that were heard are reported" {
  var receiver = lane(10)
  expect receiver.tracks() == []
  send(edit receiver, 8, u32.max_value(), 50)
  send(edit receiver, 4, 0, 50)
  expect receiver.tracks().map(each => each.tag) == [4, 8]
  expect receiver.tracks(1).map(each => each.tag) == [8]
  expect receiver.tracks(1, 9) == [] and receiver.tracks(9, 0) == []
}

test "a neighbour's fix ranks a doubtful report, and doesn't settle it" {
  var receiver = lane(70)
  send(edit receiver, 0, 0, 250)
  send(edit receiver, 0, 3, 390)
  expect verdicts(receiver)[1] == :doubtful([at(115, 5), at(255, 5), at(395, 5)])

  send(edit receiver, 1, 3, 340)
  expect verdicts(receiver)[1] == :doubtful([at(395, 5), at(255, 5), at(115, 5)])
}

test "a neighbour counts only within the herd radius" {
  (herd_radius, first) = each((0, 115), (50, 115), (51, 395), (200, 395))
  var receiver = lane(70, Options { herd_radius })
  send(edit receiver, 0, 0, 250)
  send(edit receiver, 0, 3, 390)
  send(edit receiver, 1, 3, 340)
  expect verdicts(receiver)[1] is :doubtful(points) and points[0] == at(first, 5)
}

test "a cow in a later paddock isn't taken for its look-alike in the first" {
  paddocks = [21, 241, 461].map(x => rectangle(x, 1, x + 28, 9))
  var receiver = Receiver.new(lane_format(), Limits { paddocks, max_walk: 10, position_error: 0 })
  send(edit receiver, 0, 1, 250)
  expect verdicts(receiver) == [:doubtful([at(35, 5), at(255, 5), at(475, 5)])]
}

test "every exclusion rules out its look-alike" {
  var receiver = Receiver.new(lane_format(), Limits {
    paddocks: [rectangle(1, 11, 499, 19)],
    exclusions: [30, 140, 360, 470].map(x => rectangle(x - 5, 5, x + 15, 25)),
    max_walk: 10,
    position_error: 0,
  })

  _ = receiver.receive(0, 1, lane_format().encode(0, 1, at(250, 15)))
  expect verdicts(receiver) == [:certain(at(255, 15))]
}

test "no candidate is off the map, even when the fence runs along its edge" {
  format = Format.new(Settings { width: 99, height: 99, report_bits: 4, check_bits: 0 })
  var receiver =
    Receiver.new(format, inside(rectangle(0, 0, 99, 99), max_walk: 9, position_error: 90))
  _ = receiver.receive(0, 1, format.encode(0, 1, at(50, 50)))
  expect verdicts(receiver)[0] is :doubtful(points)
    and points.all(each => max(each.x, each.y) < 100)
}

test "candidates that a doubtful neighbour supports equally go from south to north" {
  format = Format.new(Settings { width: 300, height: 300, report_bits: 6, check_bits: 0 })
  limits = inside(rectangle(0, 0, 300, 300), max_walk: 50, position_error: 0)
  var receiver = Receiver.new(format, limits)
  _ = receiver.receive(0, 1, format.encode(0, 1, at(25, 115)))
  _ = receiver.receive(1, 1, format.encode(1, 1, at(195, 275)))
  :doubtful(points) = verdicts(receiver)[0] else panic("it has many look-alikes")
  expect points[..4] == [at(125, 115), at(225, 115), at(125, 235), at(225, 235)]
  expect points[4..8] == [at(175, 115), at(275, 115), at(175, 235), at(275, 235)]
  expect points[8..] == [at(75, 115), at(75, 235), at(25, 115), at(25, 235)]
}
