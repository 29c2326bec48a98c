// The terms in which receiver.stet states its claims. None of this runs. A term that takes `before`
// compares the receiver after a call with how it was before.

part of receiver

// What the receiver knows of a tag.

// The messages that were stored for a tag and not dropped, forgotten or not, in order of slot.
internal spec fn Receiver.all_messages(self, tag: Tag) -> [Heard] {
  if @histories.get(tag) is some(history) { history.all_messages() } else { [] }
}

// Whether a tag's slot belongs to an animal that it has since been taken off.
internal spec fn Receiver.is_shut(self, tag: Tag, slot: Slot) -> Bool {
  @cutoffs.get(tag) is some(cutoff) and slot < cutoff
}

// Whether a tag's slot has its message, or has been forgotten or shut.
internal spec fn Receiver.is_done_with(self, tag: Tag, slot: Slot) -> Bool {
  slot < @horizon
    or @is_shut(tag, slot)
    or (@histories.get(tag) is some(history) and any heard in history.held() { heard.slot == slot })
}

// What its tracks and slots to revisit have to be.

// A track has its tag's reports for the slots that were asked for and haven't been forgotten.
internal spec fn Receiver.is_right(self, each: Track, first: Slot, last: Slot) -> Bool {
  each.reports.size > 0
    and are_right(
      each.reports,
      @rules,
      each.tag,
      @all_messages(each.tag),
      max(first, @horizon),
      last,
    )
}

internal spec fn Receiver.has_reports(self, tag: Tag, first: Slot, last: Slot) -> Bool {
  any heard in @all_messages(tag) { max(first, @horizon) <= heard.slot <= last }
}

// There's a slot in the range, and none that's forgotten. `tracks` has nothing for those, so a
// caller who replaced them in its own copy would erase them.
internal spec fn Receiver.can_revisit(self, first: Slot, last: Slot) -> Bool {
  @horizon <= first <= last
}

// These are the slots of a tag's first and last reports that haven't been forgotten, or it has
// none.
internal spec fn Receiver.is_extent(self, tag: Tag, slots: (Slot, Slot)?) -> Bool {
  (first, last) = slots else return not @has_reports(tag, 0, last_slot)
  @can_revisit(first, last)
    and (any heard in @all_messages(tag) { heard.slot == first })
    and (any heard in @all_messages(tag) { heard.slot == last })
    and every heard in @all_messages(tag) { heard.slot < @horizon or first <= heard.slot <= last }
}

// What a message may do to it.

// The answer that a message is due.
internal spec fn Receiver.receipt_for(self, tag: Tag, slot: Slot, message: Message) -> Receipt
    fails Refusal {
  if slot < @horizon or @is_shut(tag, slot) { return :too_late }
  if message.size != @rules.format.allowance(tag, slot) { fail :wrong_size }
  if not @rules.format.is_plausible(tag, slot, message.bits) { fail :damaged }
  if every heard in @all_messages(tag) { heard.slot != slot } { return :stored }
  if any heard in @all_messages(tag) { heard.slot == slot and heard.bits == message.bits } {
    return :repeat
  }

  fail :differs
}

// The message got the receipt that it was due, and its slot is now done with. Only a message that's
// stored changes anything, and none is stored for a slot that was already done with.
internal spec fn Receiver.accepted(
  self,
  before: Receiver,
  tag: Tag,
  slot: Slot,
  message: Message,
  receipt: Receipt,
) -> Bool {
  before.receipt_for(tag, slot, message) returns due
    and due == receipt
    and @is_done_with(tag, slot)
    and if receipt is :stored {
      not before.is_done_with(tag, slot) and @adds_only(before, tag, slot, message.bits)
    } else {
      identical(self, before)
    }
}

// The message got the refusal that it was due, and changed nothing.
internal spec fn Receiver.refused(
  self,
  before: Receiver,
  tag: Tag,
  slot: Slot,
  message: Message,
  refusal: Refusal,
) -> Bool {
  before.receipt_for(tag, slot, message) fails due and due == refusal and identical(self, before)
}

// The receiver has what it had before, and one more message.
internal spec fn Receiver.adds_only(
  self,
  before: Receiver,
  tag: Tag,
  slot: Slot,
  bits: u64,
) -> Bool {
  spec added = Heard { slot, is_fix: @rules.format.is_fix(tag, slot), bits }
  @horizon == before.horizon and identical(@cutoffs, before.cutoffs) and every other: Tag {
    every heard: Heard {
      @all_messages(other).has(heard)
        == (before.all_messages(other).has(heard) or (other == tag and heard == added))
    }
  }
}

// What a change of limits or a drop may do to it.

// The receiver is as it was before, but for the change that stands for one slot.
internal spec fn Receiver.changes_only(
  self,
  before: Receiver,
  scope: Scope,
  slot: Slot,
  change: Change?,
) -> Bool {
  @rules.schedule.differs_only_by(before.rules.schedule, scope, slot, change)
    and @has_same_messages(before)
}

internal spec fn Receiver.has_same_messages(self, before: Receiver) -> Bool {
  identical(@histories, before.histories)
    and @horizon == before.horizon
    and identical(@cutoffs, before.cutoffs)
}

// The tag has lost its own changes and its messages from before a cutoff, and those earlier slots
// are shut. Nothing else is lost or shut, and nothing is opened.
internal spec fn Receiver.starts_afresh(self, before: Receiver, tag: Tag, cutoff: Int) -> Bool {
  @rules.schedule.lacks_only(before.rules.schedule, tag)
    and @horizon == before.horizon
    and (every other: Tag {
      other == tag or @all_messages(other) == before.all_messages(other)
    })
    and (every heard: Heard {
      @all_messages(tag).has(heard)
        == (before.all_messages(tag).has(heard) and heard.slot >= cutoff)
    })
    and every other: Tag {
      every time: Slot {
        @is_shut(other, time) == (before.is_shut(other, time) or (other == tag and time < cutoff))
      }
    }
}
