// The messages that have been heard from one tag, in order of their slots.
//
// Slots before the receiver's horizon are forgotten, and have no reports. But later reports may
// rest on their messages, so a message is in one of two states:
// - It's held. Every message from the horizon on is, and so are those just before it that a later
//   report still needs. forgetting.stet decides which those are.
// - It's released, and only proofs can see it. It's before the horizon, and before all that are
//   held. Until its memory is freed, it's also called stale.

import ./format { Slot }
import ./geometry { Cell }

pub data Heard { slot: Slot, is_fix: Bool, bits: u64 }

// A history holds at least this many messages for each stale one. With more, memory would be freed
// sooner, but each message would be moved more often.
const kept_per_stale = 8

// A receiver that forgets in every slot has lists this short, and would be slowed by making new
// ones.
const short_list = 32

pub type History {
  // The stale messages, and then the held ones. Removing the stale ones moves all the rest, so it
  // waits until there are enough to pay for that.
  buffer: List<Heard>,
  stale: Size = 0,

  // If messages since the last fix were released, these stand in for them. They're the cells in
  // which a walk through those can be, at the first message that's held. If there's no such walk,
  // the list is empty.
  pub readonly origins: List<Cell>? = none,

  pub readonly released: ProofOnly<List<Heard>> = proof_only([]),
} where stale <= buffer.size
  claim @stale * kept_per_stale <= @held().size
  claim every i in 0..@held().size {
    every j in 0..i { @held()[j].slot < @held()[i].slot }
  }

pub type Addition = added | repeat | differs

pub fn History.new() -> History { History { buffer: [] } }

pub fn History.held(self) -> [Heard] { @buffer[@stale..] }

// Every message that was ever added, whether it's held or released.
pub spec fn History.all_messages(self) -> [Heard] { @released + @held() }

// Keeps a message, unless its slot already has one.
pub fn History.add(edit self, heard: Heard) -> Addition {
  claim (result is :repeat) == (old self).held().has(heard)
  claim (result is :added) == every each in (old self).held() { each.slot != heard.slot }
  claim if result is :added { @held().has(heard) } else { identical(self, old self) }
  claim every each in (old self).held() { @held().has(each) }
  claim every each in @held() { each == heard or (old self).held().has(each) }
  claim @origins == old @origins and @released == old @released
  claim if (old self).held().first() is some(first) and first.slot < heard.slot {
    @held().first() == first
  }

  at = @count_before(heard.slot)
  if at < @held().size and @held()[at].slot == heard.slot {
    return if @held()[at] == heard { :repeat } else { :differs }
  }

  @buffer.insert(@stale + at, heard)
  :added
}

// The number of held messages that are earlier than a slot.
pub fn History.count_before(self, slot: Int) -> Size {
  claim result <= @held().size
  claim every i in 0..@held().size { (@held()[i].slot < slot) == (i < result) }

  // Messages usually arrive in order.
  if @held().last() is some(latest) and latest.slot < slot { return @held().size }
  @held().partition_point(each => each.slot < slot)
}

// The index of the last fix before an index, or 0 if there's none.
pub fn History.opening_fix(self, index: Size) -> Size {
  claim result <= max(index - 1, 0) and (result == 0 or @held()[result].is_fix)
  claim every i in result + 1..index { not @held()[i].is_fix }

  @held()[..index].find_last_where(each => each.is_fix) else 0
}

// The index of the first fix after an index, or the number of messages if there's none.
pub fn History.closing_fix(self, index: Size) -> Size {
  claim index < result <= @held().size and (result == @held().size or @held()[result].is_fix)
  claim every i in index + 1..result { not @held()[i].is_fix }

  later = @held()[index + 1..]
  index + 1 + (later.find_where(each => each.is_fix) else later.size)
}

// The first and last slots that have a message, from one slot on, if any does.
pub fn History.slots_from(self, slot: Slot) -> (Slot, Slot)? {
  later = @held()[@count_before(slot)..]
  ((try later.first()).slot, (try later.last()).slot)
}

// A new history with just the messages from a slot on, if there are any. It's for a tag's next
// animal, which owes nothing to earlier messages, so it has no origins. That loses nothing of the
// new animal's if the slot isn't forgotten, since the origins stand in only for messages that are.
pub fn History.since(self, slot: Int) -> History? {
  later = @held()[@count_before(slot)..]
  if later.is_empty() { none } else { History { buffer: copy later } }
}

// The part of a range of slots that lies from the first message to the last, if any does.
pub fn History.clip(self, first: Slot, last: Slot) -> (Slot, Slot)? {
  from = max(first, (try @held().first()).slot)
  to = min(last, (try @held().last()).slot)
  if from <= to { (from, to) } else { none }
}

// The slots of the last fix before such a range and the first after it. Where there's none, it's
// the slot of the first or last message.
pub fn History.fixes_around(self, first: Slot, last: Slot) -> (Slot, Slot) {
  claim if first <= last { result.0 <= result.1 }

  opening = @opening_fix(@count_before(first))
  closing = min(@closing_fix(@count_before(Int(last) + 1) - 1), @held().size - 1)
  (@held()[opening].slot, @held()[closing].slot)
}

// The origins of the stretch that begins at an index, if its beginning was released.
pub fn History.origins_at(self, index: Size) -> [Cell]? {
  if index == 0 and @origins is some(cells) { cells[..] } else { none }
}

// Releases the messages before an index. Unless that's a fix, origins have to stand in for them.
pub fn History.release_before(edit self, index: Size, take origins: List<Cell>?) {
  proved require index < @held().size
  claim @held() == (old self).held()[index..] and @origins == origins
  claim @released == old @released + (old self).held()[..index]

  @released = proof_only(@released + @held()[..index])
  @origins = origins
  @stale += index
  kept = @buffer[@stale..]
  if @stale * kept_per_stale <= kept.size { return }

  // A list keeps its room as it shrinks, so unless it's short, the rest move to a new one.
  if @buffer.size <= short_list { @buffer.remove_range(0, @stale) } else { @buffer = copy kept }

  @stale = 0
}
