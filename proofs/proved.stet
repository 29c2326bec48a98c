part of proved

import ../speed

proof fn intact_was_sent(
  format: Format,
  tag: Tag,
  slot: Slot,
  truth: Map<Slot, Whereabouts>,
  delivery: Delivery,
) {
  require is_intact(format, tag, slot, truth, delivery)

  claim every heard: Heard {
    if heard.slot == slot and heard.bits == delivery.bits() { was_sent(format, tag, truth, heard) }
  }
}

// The cells that the animal reported from make a walk that fits all of its messages.
proof fn right_verdicts_include_truth(
  receiver: Receiver,
  format: Format,
  tag: Tag,
  truth: Map<Slot, Whereabouts>,
) {
  spec (rules, messages) = (receiver.rules, receiver.all_messages(tag))

  require rules.format == format, keeps_to(rules.schedule, tag, truth)
  require every heard in messages { was_sent(format, tag, truth, heard) }

  claim every at in 0..messages.size {
    every verdict: Verdict {
      if verdict.is_right(rules, tag, messages, at) {
        includes(verdict, truth[messages[at].slot].reading, format)
      }
    }
  }

  spec size = format.settings.cell_size
  spec cells = messages.map(heard => true_cell(format, truth, heard))
  prove every i in 0..messages.size { is_candidate(rules, tag, messages[i], cells[i]) } by {
    spec now = truth[messages[i].slot]
    rules.schedule.limits_in_force_are_true(format, tag, messages[i].slot)
    spec limits = rules.schedule.in_force(tag, messages[i].slot).given
    spec area = Area.around(cells[i], size, limits.position_error)
    within_in_each_direction(now.place, now.reading, limits.position_error)
    boundary.pasture_is_never_ruled_out(area, now.place, limits.paddocks, limits.exclusions)
    prove format.has_cell(cells[i])
  }

  prove every i in 1..messages.size {
    is_step(rules, tag, messages[i - 1], cells[i - 1], messages[i], cells[i])
  } by {
    receiver.messages_are_in_order(tag, i)
    honest_step(
      rules,
      tag,
      messages[i - 1],
      truth[messages[i - 1].slot],
      messages[i],
      truth[messages[i].slot],
    )
  }

  prove every at in 0..messages.size {
    every verdict: Verdict {
      if verdict.is_right(rules, tag, messages, at) {
        includes(verdict, truth[messages[at].slot].reading, format)
      }
    }
  } by {
    walk.walk_is_witness(rules, tag, messages, Walk { cells }, at)
    walk.walk_is_cut(
      rules,
      tag,
      messages,
      walk.fix_before(messages, at),
      walk.fix_after(messages, at) + 1,
      at,
      cells[at],
    )
    prove satisfies_limits(rules, tag, messages, at, cells[at])
    prove if verdict is :doubtful(points) { points.has(cells[at].centre(size)) }
  }
}

// Neither its tag's errors nor the rounding make an animal that kept to the limit seem too fast.
proof fn honest_step(
  rules: Rules,
  tag: Tag,
  a: Heard,
  was: Whereabouts,
  b: Heard,
  now: Whereabouts,
) {
  spec walked = rules.schedule.sum_of_speeds(tag, a.slot, b.slot)
  spec first_error = rules.schedule.in_force(tag, a.slot).error
  spec second_error = rules.schedule.in_force(tag, b.slot).error

  require a.slot < b.slot, are_within(was.place, now.place, walked)
  require are_within(was.place, was.reading, first_error),
    are_within(now.place, now.reading, second_error)
  require rules.format.is_on_map(was.reading), rules.format.is_on_map(now.reading)

  spec size = rules.format.settings.cell_size
  spec from = cell_at(was.reading.x, was.reading.y, size)
  spec to = cell_at(now.reading.x, now.reading.y, size)
  claim is_step(rules, tag, a, from, b, to)

  // From one reading to the next is an error, a walk and another error.
  distances_add(was.reading, was.place, now.place, first_error, walked)
  distances_add(was.reading, now.place, now.reading, first_error + walked, second_error)
  rounding_closes_gap(was.reading.x, now.reading.x, size)
  rounding_closes_gap(was.reading.y, now.reading.y, size)
}

proof fn rounding_closes_gap(a: Int, b: Int, size: Int) {
  require a >= 0, b >= 0, size >= 1

  spec gap = max((a / size - b / size).abs() - 1, 0) * size
  claim gap * gap <= (b - a) * (b - a)

  speed.squares_keep_order(gap, b - a)
}

proof fn within_in_each_direction(a: Point, b: Point, metres: Int) {
  require metres >= 0, are_within(a, b, metres)

  claim -metres <= b.x - a.x <= metres and -metres <= b.y - a.y <= metres
}

// The triangle inequality.
proof fn distances_add(a: Point, b: Point, c: Point, first: Int, second: Int) {
  require first >= 0, second >= 0, are_within(a, b, first), are_within(b, c, second)

  claim are_within(a, c, first + second)

  lengths_add(b.x - a.x, b.y - a.y, c.x - b.x, c.y - b.y, first, second)
}

proof fn lengths_add(p: Int, q: Int, u: Int, v: Int, r: Int, s: Int) {
  require r >= 0, s >= 0, p * p + q * q <= r * r, u * u + v * v <= s * s

  claim (p + u) * (p + u) + (q + v) * (q + v) <= (r + s) * (r + s)

  spec (dot, cross) = (p * u + q * v, p * v - q * u)

  // Lagrange's identity, which bounds the dot product.
  prove dot * dot + cross * cross == (p * p + q * q) * (u * u + v * v)
  products_keep_order(p * p + q * q, r * r, u * u + v * v, s * s)
  speed.squares_keep_order(0, cross)
  root_is_within(dot, r * s)
}

proof fn products_keep_order(a: Int, b: Int, c: Int, d: Int) {
  require 0 <= a <= b, 0 <= c <= d

  claim a * c <= b * d
}

proof fn root_is_within(n: Int, limit: Int) {
  require limit >= 0, n * n <= limit * limit

  claim -limit <= n <= limit
}

// Other tags' changes make no difference to a tag's verdicts.
proof fn same_verdicts(before: Rules, after: Rules, tag: Tag, messages: [Heard]) {
  spec end = 1 << 32

  require after.format == before.format, after.schedule.has_same_changes(before.schedule, tag, end)

  claim every at in 0..messages.size {
    every verdict: Verdict {
      verdict.is_right(after, tag, messages, at) == verdict.is_right(before, tag, messages, at)
    }
  } by {
    spec stretch = messages[walk.fix_before(messages, at)..walk.fix_after(messages, at) + 1]
    after.schedule.same_changes_give_same_limits(before.schedule, tag, messages[at].slot, 0)
    walk.same_walks(before, after, tag, stretch, end)
    prove every cell: geometry.Cell {
      satisfies_limits(after, tag, messages, at, cell)
        == satisfies_limits(before, tag, messages, at, cell)
    }
  }
}
