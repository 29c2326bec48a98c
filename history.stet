// The messages that have been heard from one tag, in order of their slots.

import ./format { Slot }
import ./geometry { Cell }

pub data Heard { slot: Slot, is_fix: Bool, bits: u64 }

// A history holds at least this many messages for each stale one. With more, memory would be freed
// sooner, but each message would be moved more often.
const kept_per_stale = 8

// A receiver that forgets in every slot has lists this short, and would be slowed by making new
// ones.
const short_list = 32

pub type History {
  // The first few of these are stale: they've been forgotten, but not yet removed. Removing them
  // moves all the rest, so it waits until there are enough to pay for that.
  stored: List<Heard>,
  stale: Size = 0,

  // If messages since the last fix were forgotten, these stand in for them. They're the cells in
  // which a walk through those can be, at the first message that's left. If there's no such walk,
  // the list is empty.
  pub readonly origins: List<Cell>? = none,

  pub readonly forgotten: ProofOnly<List<Heard>> = proof_only([]),
} where stale <= stored.size
  claim @stale * kept_per_stale <= @messages().size
  claim every i in 0..@messages().size {
    every j in 0..i { @messages()[j].slot < @messages()[i].slot }
  }

pub type Addition = added | repeat | differs

pub fn History.new() -> History { History { stored: [] } }

// The messages that it holds, in order of their slots.
pub fn History.messages(self) -> [Heard] { @stored[@stale..] }

// Every message that was ever added.
pub spec fn History.all(self) -> [Heard] { @forgotten + @messages() }

// Keeps a message, unless its slot already has one.
pub fn History.add(edit self, heard: Heard) -> Addition {
  claim (result is :repeat) == (old self).messages().has(heard)
  claim (result is :added) == every each in (old self).messages() { each.slot != heard.slot }
  claim if result is :added { @messages().has(heard) } else { identical(self, old self) }
  claim every each in (old self).messages() { @messages().has(each) }
  claim every each in @messages() { each == heard or (old self).messages().has(each) }
  claim @origins == old @origins and @forgotten == old @forgotten
  claim if (old self).messages().first() is some(first) and first.slot < heard.slot {
    @messages().first() == first
  }

  at = @count_before(heard.slot)
  if at < @messages().size and @messages()[at].slot == heard.slot {
    return if @messages()[at] == heard { :repeat } else { :differs }
  }

  @stored.insert(@stale + at, heard)
  :added
}

// The number of messages that are earlier than a slot.
pub fn History.count_before(self, slot: Int) -> Size {
  claim result <= @messages().size
  claim every i in 0..@messages().size { (@messages()[i].slot < slot) == (i < result) }

  // Messages usually arrive in order.
  if @messages().last() is some(latest) and latest.slot < slot { return @messages().size }
  @messages().partition_point(each => each.slot < slot)
}

// The index of the last fix before an index, or 0 if there's none.
pub fn History.opening_fix(self, index: Size) -> Size {
  claim result <= max(index - 1, 0) and (result == 0 or @messages()[result].is_fix)
  claim every i in result + 1..index { not @messages()[i].is_fix }

  @messages()[..index].find_last_where(each => each.is_fix) else 0
}

// The index of the first fix after an index, or the number of messages if there's none.
pub fn History.closing_fix(self, index: Size) -> Size {
  claim index < result <= @messages().size
    and (result == @messages().size or @messages()[result].is_fix)
  claim every i in index + 1..result { not @messages()[i].is_fix }

  later = @messages()[index + 1..]
  index + 1 + (later.find_where(each => each.is_fix) else later.size)
}

// The first and last slots that have a message, from one slot on, if any does.
pub fn History.slots_from(self, slot: Slot) -> (Slot, Slot)? {
  later = @messages()[@count_before(slot)..]
  ((try later.first()).slot, (try later.last()).slot)
}

// A new history with just the messages from a slot on, if there are any.
pub fn History.since(self, slot: Int) -> History? {
  later = @messages()[@count_before(slot)..]
  if later.is_empty() { none } else { History { stored: copy later } }
}

// The part of a range of slots that lies from the first message to the last, if any does.
pub fn History.clip(self, first: Slot, last: Slot) -> (Slot, Slot)? {
  from = max(first, (try @messages().first()).slot)
  to = min(last, (try @messages().last()).slot)
  if from <= to { (from, to) } else { none }
}

// The slots of the last fix before such a range and the first after it. Where there's none, it's
// the slot of the first or last message.
pub fn History.fixes_around(self, first: Slot, last: Slot) -> (Slot, Slot) {
  claim if first <= last { result.0 <= result.1 }

  opening = @opening_fix(@count_before(first))
  closing = min(@closing_fix(@count_before(Int(last) + 1) - 1), @messages().size - 1)
  (@messages()[opening].slot, @messages()[closing].slot)
}

// The origins of the stretch that begins at an index, if its beginning was forgotten.
pub fn History.origins_at(self, index: Size) -> [Cell]? {
  if index == 0 and @origins is some(cells) { cells[..] } else { none }
}

// Forgets the messages before an index. Unless that's a fix, origins have to stand in for them.
pub fn History.drop_before(edit self, index: Size, take origins: List<Cell>?) {
  proved require index < @messages().size
  claim @messages() == (old self).messages()[index..] and @origins == origins
  claim @forgotten == old @forgotten + (old self).messages()[..index]

  @forgotten = proof_only(@forgotten + @messages()[..index])
  @origins = origins
  @stale += index
  kept = @stored[@stale..]
  if @stale * kept_per_stale <= kept.size { return }

  // A list keeps its room as it shrinks, so unless it's short, the rest move to a new one.
  if @stored.size <= short_list { @stored.remove_range(0, @stale) } else { @stored = copy kept }

  @stale = 0
}
