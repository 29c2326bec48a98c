// The messages that have been heard from one tag, in order of their slots.

import ./format { Slot }

pub data Heard { slot: Slot, is_fix: Bool, bits: u64 }

pub type History { pub readonly messages: List<Heard> }
  claim every i in 0..@messages.size {
    every j in 0..i { @messages[j].slot < @messages[i].slot }
  }

pub type Addition = added | repeat | differs

pub fn History.new() -> History { History { messages: [] } }

// Keeps a message, unless its slot already has one.
pub fn History.add(edit self, heard: Heard) -> Addition {
  claim (result is :repeat) == (old @messages).has(heard)
  claim (result is :added) == every each in old @messages { each.slot != heard.slot }
  claim if result is :added { @messages.has(heard) } else { identical(self, old self) }
  claim every each in old @messages { @messages.has(each) }
  claim every each in @messages { each == heard or (old @messages).has(each) }

  at = @count_before(heard.slot)
  if at < @messages.size and @messages[at].slot == heard.slot {
    return if @messages[at] == heard { :repeat } else { :differs }
  }

  @messages.insert(at, heard)
  :added
}

// The number of messages that are earlier than a slot.
pub fn History.count_before(self, slot: Int) -> Size {
  claim result <= @messages.size
  claim every i in 0..@messages.size { (@messages[i].slot < slot) == (i < result) }

  // Messages usually arrive in order.
  if @messages.last() is some(latest) and latest.slot < slot { return @messages.size }
  @messages.partition_point(each => each.slot < slot)
}

// The index of the last fix before an index, or 0 if there's none.
pub fn History.opening_fix(self, index: Size) -> Size {
  claim result <= max(index - 1, 0) and (result == 0 or @messages[result].is_fix)
  claim every i in result + 1..index { not @messages[i].is_fix }

  @messages[..index].find_last_where(each => each.is_fix) else 0
}

// The index of the first fix after an index, or the number of messages if there's none.
pub fn History.closing_fix(self, index: Size) -> Size {
  claim index < result <= @messages.size and (result == @messages.size or @messages[result].is_fix)
  claim every i in index + 1..result { not @messages[i].is_fix }

  later = @messages[index + 1..]
  index + 1 + (later.find_where(each => each.is_fix) else later.size)
}

// Drops the messages that can't affect any report from a slot on.
pub fn History.forget_before(edit self, slot: Slot) {
  claim every each in old @messages { each.slot < slot or @messages.has(each) }
  claim every each in @messages { (old @messages).has(each) }
  claim keeps_opening_fix(old @messages, @messages, slot)

  @messages.remove_range(0, @opening_fix(@count_before(slot)))
}

// A message is dropped only if it's earlier than a fix that's kept, and that's before the slot.
pub spec fn keeps_opening_fix(before: [Heard], after: [Heard], slot: Slot) -> Bool {
  every each in before {
    after.has(each) or (after.size > 0 and after[0].is_fix and each.slot < after[0].slot < slot)
  }
}
