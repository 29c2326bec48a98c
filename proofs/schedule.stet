part of schedule

// This many changes are for a slot or an earlier one.
spec fn is_count_until(entries: [Entry], slot: Int, count: Int) -> Bool {
  0 <= count <= entries.size
    and (count == 0 or entries[count - 1].slot <= slot)
    and (count == entries.size or slot < entries[count].slot)
}

proof fn run_is_latest(schedule: Schedule, scope: Scope, count: Size, slot: Slot) {
  spec entries = schedule.entries(scope)

  require is_count_until(entries, slot, count)

  claim schedule.latest(scope, slot) == run(entries, count).bounds

  if slot > 0 and (count == 0 or entries[count - 1].slot < slot) {
    run_is_latest(schedule, scope, count, slot - 1)
  }
}

proof fn overlay_is_in_force(
  schedule: Schedule,
  tag: Tag,
  slot: Slot,
  own_count: Size,
  herd_count: Size,
) {
  spec (own, herd) = (schedule.entries(:tag(tag)), schedule.entries(:herd))

  require is_count_until(own, slot, own_count), is_count_until(herd, slot, herd_count)

  spec span = schedule.overlay(run(own, own_count), run(herd, herd_count))
  claim span.has(slot) and schedule.agrees_with(tag, span)

  prove every time: Slot {
    if span.has(time) { schedule.in_force(tag, time) == span.bounds }
  } by {
    run_is_latest(schedule, :tag(tag), own_count, time)
    run_is_latest(schedule, :herd, herd_count, time)
  }
}

// Each further slot of a span adds its speed limit.
proof fn span_adds_evenly(
  schedule: Schedule,
  tag: Tag,
  span: Span,
  from: Slot,
  slot: Slot,
  to: Slot,
) {
  require schedule.agrees_with(tag, span), from <= slot <= to <= span.last, span.first <= slot + 1

  claim schedule.sum_of_speeds(tag, from, to)
    == schedule.sum_of_speeds(tag, from, slot) + span.bounds.max_walk * (to - slot)

  if slot < to { span_adds_evenly(schedule, tag, span, from, slot, to - 1) }
}

pub proof fn Schedule.limits_in_force_are_true(self, format: Format, tag: Tag, slot: Slot) {
  require @is_for(format)

  claim @in_force(tag, slot).are_true(format)

  // They may be the tag's own, or the herd's.
  latest_is_true(self, format, :tag(tag), slot)
  latest_is_true(self, format, :herd, slot)
}

proof fn latest_is_true(schedule: Schedule, format: Format, scope: Scope, slot: Slot) {
  require schedule.is_for(format)

  claim if schedule.latest(scope, slot) is some(bounds) { bounds.are_true(format) }

  if slot > 0 { latest_is_true(schedule, format, scope, slot - 1) }
}

proof fn same_in_force(a: Schedule, b: Schedule, tag: Tag, slot: Slot) {
  require a.has_same_changes(b, tag, slot + 1)

  claim a.in_force(tag, slot) == b.in_force(tag, slot)
}

proof fn same_sum(a: Schedule, b: Schedule, tag: Tag, from: Slot, to: Slot) {
  require a.has_same_changes(b, tag, to + 1)

  claim a.sum_of_speeds(tag, from, to) == b.sum_of_speeds(tag, from, to)

  if from < to { same_sum(a, b, tag, from, to - 1) }
}
