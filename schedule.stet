// Which limits are in force for each tag in each slot.
//
// It keeps only the changes that stand, in order of their slots, so nothing can depend on when they
// were given.

import ./format { Format, Slot, Tag, last_slot }
import ./limits { Bounds }

part proofs/schedule

// Who a change is for.
pub type Scope = herd | tag(Tag)

pub type Change = to(Bounds) | back_to_herd

data Entry { slot: Slot, change: Change }

pub type Schedule { pub readonly initial: Bounds, by_scope: Map<Scope, List<Entry>> }
  claim every _, entries in @by_scope { are_in_order(entries) }

// Some slots, from first to last, in which one tag has the same limits.
pub data Span { first: Slot, last: Slot, bounds: read Bounds }

// The slots from one of a scope's changes until its next, and the limits that it sets, if any.
data Run { first: Slot, last: Slot, bounds: read Bounds? }

// The change that stands for a slot.
pub spec fn Schedule.change_at(self, scope: Scope, slot: Slot) -> Change? {
  opaque

  @entries(scope).first_where(entry => entry.slot == slot)?.change
}

// A change holds until the next one for the same scope.
pub spec fn Schedule.latest(self, scope: Scope, slot: Slot) -> Bounds? {
  match @change_at(scope, slot) {
    some(:to(bounds)) => bounds
    some(:back_to_herd) => none
    none => if slot == 0 { none } else { @latest(scope, slot - 1) }
  }
}

// A tag's own limits come first, then the herd's, and then those that the receiver was made with.
pub spec fn Schedule.in_force(self, tag: Tag, slot: Slot) -> Bounds {
  opaque

  @latest(:tag(tag), slot) else @latest(:herd, slot) else @initial
}

// The sum of a tag's speed limits in every slot after one, up to and including another.
pub spec fn Schedule.sum_of_speeds(self, tag: Tag, from: Slot, to: Slot) -> Int {
  claim result >= 0

  if to <= from {
    0
  } else {
    @sum_of_speeds(tag, from, to - 1) + @in_force(tag, to).max_walk
  }
}

// How far apart a tag's reports for two slots can be. Each may be off by its own slot's error.
pub spec fn Schedule.distance_allowed(self, tag: Tag, a: Slot, b: Slot) -> Int {
  @sum_of_speeds(tag, min(a, b), max(a, b)) + @in_force(tag, a).error + @in_force(tag, b).error
}

// The span's limits are in force for the tag in all of its slots.
pub spec fn Schedule.agrees_with(self, tag: Tag, span: Span) -> Bool {
  every slot: Slot {
    if span.has(slot) { @in_force(tag, slot) == span.bounds }
  }
}

// Every set of limits in it was prepared for this format.
pub spec fn Schedule.is_for(self, format: Format) -> Bool {
  opaque

  @initial.are_true(format) and every scope: Scope {
    every slot: Slot {
      if @change_at(scope, slot) is some(:to(bounds)) { bounds.are_true(format) }
    }
  }
}

// The same changes stand for the herd and for a tag, in every slot before one.
pub spec fn Schedule.has_same_changes(self, other: Schedule, tag: Tag, end: Int) -> Bool {
  @initial == other.initial and every slot: Slot {
    if slot < end {
      @change_at(:herd, slot) == other.change_at(:herd, slot)
        and @change_at(:tag(tag), slot) == other.change_at(:tag(tag), slot)
    }
  }
}

// The limits depend only on which changes stand, and not on any for a later slot or another tag.
pub proof fn Schedule.same_changes_give_same_limits(
  self,
  other: Schedule,
  tag: Tag,
  a: Slot,
  b: Slot,
) {
  require @has_same_changes(other, tag, max(a, b) + 1)

  claim @in_force(tag, a) == other.in_force(tag, a)
  claim @distance_allowed(tag, a, b) == other.distance_allowed(tag, a, b)

  // The distance has each end's error, and the speed limits between them.
  same_in_force(self, other, tag, a)
  same_in_force(self, other, tag, b)  // The other end.
  same_sum(self, other, tag, min(a, b), max(a, b))
}

// With no changes, the initial limits hold throughout.
pub proof fn Schedule.no_changes_leave_initial_limits(self, tag: Tag, from: Slot, to: Slot) {
  require from <= to,
    every scope: Scope {
      every slot: Slot { @change_at(scope, slot) is none }
    }

  claim @in_force(tag, to) == @initial
  claim @distance_allowed(tag, from, to) == @initial.max_walk * (to - from) + 2 * @initial.error
}

spec fn are_in_order(entries: [Entry]) -> Bool {
  every i in 0..entries.size {
    every j in 0..i { entries[j].slot < entries[i].slot }
  }
}

pub fn Schedule.new(take initial: Bounds) -> Schedule {
  claim result.initial == initial
  claim every scope: Scope {
    every slot: Slot { result.change_at(scope, slot) is none }
  }

  Schedule { initial, by_scope: Map() }
}

pub fn Schedule.has_change(self, scope: Scope, slot: Slot) -> Bool {
  claim result == (@change_at(scope, slot) is not none)

  entries = @entries(scope)
  count = count_until(entries, slot)
  count > 0 and entries[count - 1].slot == slot
}

// Replaces any change that stands for a slot. With none, that's cancelled.
pub fn Schedule.set(edit self, scope: Scope, slot: Slot, take change: Change?) {
  claim @differs_only_by(old self, scope, slot, change)

  edit entries = @by_scope.get_or_insert(scope, [])
  var at = count_until(entries, slot)
  if at > 0 and entries[at - 1].slot == slot {
    at -= 1
    entries.remove(at)
  }

  if take change is some(new) { entries.insert(at, Entry { slot, change: new }) }
}

pub spec fn Schedule.differs_only_by(
  self,
  before: Schedule,
  scope: Scope,
  slot: Slot,
  change: Change?,
) -> Bool {
  @initial == before.initial and every other: Scope {
    every time: Slot {
      @change_at(other, time)
        == if other == scope and time == slot { change } else { before.change_at(other, time) }
    }
  }
}

// Takes away all of a tag's own changes.
pub fn Schedule.cancel_own_changes(edit self, tag: Tag) {
  claim @lacks_only(old self, tag)

  @by_scope.swap_remove(:tag(tag))
}

// The same changes stand as before, except that the tag has none.
pub spec fn Schedule.lacks_only(self, before: Schedule, tag: Tag) -> Bool {
  @initial == before.initial and every scope: Scope {
    every slot: Slot {
      @change_at(scope, slot)
        == if scope == :tag(tag) { none } else { before.change_at(scope, slot) }
    }
  }
}

// The limits that are in force for a tag in a slot, and the slots around it that have the same.
pub fn Schedule.span_at(self, tag: Tag, slot: Slot) -> Span {
  claim result.has(slot) and @agrees_with(tag, result)

  proof overlay_is_in_force(
    self,
    tag,
    slot,
    count_until(@entries(:tag(tag)), slot),
    count_until(@entries(:herd), slot),
  )
  @overlay(@run_at(:tag(tag), slot), @run_at(:herd, slot))
}

pub fn Span.has(self, slot: Slot) -> Bool { @first <= slot <= @last }

// If the span has both slots, as it nearly always does, nothing needs looking up.
pub inline fn Schedule.max_distance(self, tag: Tag, span: Span, a: Slot, b: Slot) -> Int {
  proved require @agrees_with(tag, span)
  claim result == @distance_allowed(tag, a, b)

  (from, to) = (min(a, b), max(a, b))
  if span.first <= from and to <= span.last {
    proof span_adds_evenly(self, tag, span, from, from, to)
    return span.bounds.max_walk * Int(to - from) + 2 * span.bounds.error
  }

  @max_walk(tag, from, to) + @span_at(tag, a).bounds.error + @span_at(tag, b).bounds.error
}

// The farthest that a tag's animal can go from one slot to a later one.
fn Schedule.max_walk(self, tag: Tag, from: Slot, to: Slot) -> Int {
  claim result == @sum_of_speeds(tag, from, to)

  // A silence may last a season, so this steps through both lists, and doesn't search at each
  // change.
  (own, herd) = (@entries(:tag(tag)), @entries(:herd))
  var own_count = count_until(own, from), herd_count = count_until(herd, from)
  var slot = from, total = 0
  while slot < to {
    invariant from <= slot
      and (slot <= to or slot == from)
      and total == @sum_of_speeds(tag, from, slot)
    invariant is_count_until(own, slot, own_count) and is_count_until(herd, slot, herd_count)

    if run(own, own_count).last == slot { own_count += 1 }
    if run(herd, herd_count).last == slot { herd_count += 1 }
    span = @overlay(run(own, own_count), run(herd, herd_count))
    last = min(span.last, to)
    proof overlay_is_in_force(self, tag, slot + 1, own_count, herd_count)
    proof span_adds_evenly(self, tag, span, from, slot, last)
    total += span.bounds.max_walk * Int(last - slot)
    slot = last
  }

  total
}

// The last slot that a change governs, or would govern if it stood.
pub fn Schedule.end_of_change(self, scope: Scope, slot: Slot) -> Slot { @run_at(scope, slot).last }

// The first and last slots of a range in which a tag has the herd's limits, if it ever does.
pub fn Schedule.slots_with_herd(self, tag: Tag, first: Slot, last: Slot) -> (Slot, Slot)? {
  claim if first <= last and result is some((from, to)) { first <= from <= to <= last }

  own = @entries(:tag(tag))
  var low = count_until(own, first), high = count_until(own, last)
  while low <= high and run(own, low).bounds is not none { low += 1 }
  if low > high { return none }
  while run(own, high).bounds is not none { high -= 1 }
  (max(first, run(own, low).first), min(last, run(own, high).last))
}

fn Schedule.overlay(self, own: Run, herd: Run) -> Span {
  Span {
    first: max(own.first, herd.first),
    last: min(own.last, herd.last),
    bounds: own.bounds else herd.bounds else @initial,
  }
}

fn Schedule.entries(self, scope: Scope) -> [Entry] {
  if @by_scope.get(scope) is some(entries) { entries } else { [] }
}

fn Schedule.run_at(self, scope: Scope, slot: Slot) -> Run {
  entries = @entries(scope)
  run(entries, count_until(entries, slot))
}

// The number of changes that are for a slot or an earlier one.
fn count_until(entries: [Entry], slot: Slot) -> Size {
  entries.partition_point(entry => entry.slot <= slot)
}

// The run that follows a number of changes.
fn run(entries: [Entry], count: Size) -> Run {
  last: Slot = if count < entries.size { entries[count].slot - 1 } else { last_slot }
  if count == 0 { return Run { first: 0, last, bounds: none } }
  entry = entries[count - 1]
  match entry.change {
    :to(bounds) => Run { first: entry.slot, last, bounds }
    :back_to_herd => Run { first: entry.slot, last, bounds: none }
  }
}
