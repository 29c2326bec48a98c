// This file is only here for its proofs, and the package's users can't import it.

import ./format { Format, Message, Slot, Tag }
import ./boundary { Area }
import ./geometry { Point, cell_at }
import ./history { Heard }
import ./stretch { Rules }
import ./track { Verdict }
import ./walk { Walk, is_candidate, is_step, satisfies_limits }
import ./limits { Limits }
import ./schedule { Schedule, Scope }
import ./receiver { Options, Receipt, Receiver, Refusal }

part proofs/proved

// A message can arrive by either of two calls.
pub type Delivery = as_bits(Message) | as_bytes(List<u8>)

spec fn Delivery.bits(self) -> Int {
  match self {
    :as_bits(message) => message.bits
    :as_bytes(bytes) => little_endian(bytes)
  }
}

pub type Revision = change_limits(Scope, Limits) | return_to_herd(Tag) | cancel_change(Scope)

pub type Event =
  | receive(Tag, Slot, Delivery)
  | forget_before(Slot)
  | revise(Slot, Revision)
  | drop_tag(Tag)
  | drop_tag_before(Tag, Slot)

fn revise(edit receiver: Receiver, slot: Slot, revision: Revision) {
  claim receiver.has_same_messages(old receiver)
    and receiver.rules.format == (old receiver).rules.format

  _ = match revision {
    :change_limits(scope, limits) => receiver.change_limits(scope, slot, limits) catch _ { return }
    :return_to_herd(tag) => receiver.return_to_herd(tag, slot)
    :cancel_change(scope) => receiver.cancel_change(scope, slot)
  }
}

inline fn deliver(edit receiver: Receiver, tag: Tag, slot: Slot, delivery: Delivery) -> Receipt
    fails Refusal {
  // Nothing is stored but what was delivered.
  claim every other: Tag {
    every heard in receiver.all_messages(other) {
      (old receiver).all_messages(other).has(heard)
        or (other == tag and heard.slot == slot and heard.bits == delivery.bits())
    }
  }

  match delivery {
    :as_bits(message) => receiver.receive(tag, slot, message)
    :as_bytes(bytes) => receiver.receive_bytes(tag, slot, bytes)
  }
}

inline fn apply(edit receiver: Receiver, event: Event) {
  match event {
    :receive(tag, slot, sent) => _ = deliver(edit receiver, tag, slot, sent) catch _ { return }
    :forget_before(slot) => receiver.forget_before(slot)
    :revise(slot, revision) => revise(edit receiver, slot, revision)
    :drop_tag(tag) => _ = receiver.drop_tag(tag)
    :drop_tag_before(tag, slot) => _ = receiver.drop_tag_before(tag, slot)
  }
}

// Once a message has been accepted, nothing more for its slot changes anything, whatever happened
// in between. That covers a repeat, by either call.
pub fn repeat_changes_nothing(
  edit receiver: Receiver,
  tag: Tag,
  slot: Slot,
  first: Delivery,
  between: [Event],
  again: Delivery,
) -> ProofOnly<Bool> {
  claim result

  _ = deliver(edit receiver, tag, slot, first) catch _ { return proof_only(true) }
  for event in between {
    invariant receiver.is_done_with(tag, slot)

    apply(edit receiver, event)
  }

  spec before = receiver
  _ = deliver(edit receiver, tag, slot, again) catch _ { :repeat }
  proof_only(identical(receiver, before))
}

// What a tag encodes is stored, and bit for bit, unless its slot has a message, was forgotten,
// or was shut by a drop.
pub fn good_message_is_stored(
  edit receiver: Receiver,
  format: Format,
  tag: Tag,
  slot: Slot,
  position: Point,
  is_bytes: Bool,
) -> ProofOnly<Bool> {
  proved require receiver.rules.format == format, not receiver.is_done_with(tag, slot)
  claim result

  spec before = receiver
  message = format.encode(tag, slot, position) catch _ { return proof_only(true) }
  delivery: Delivery = if is_bytes { :as_bytes(message.bytes()) } else { :as_bits(message) }
  receipt = deliver(edit receiver, tag, slot, delivery) catch _ { return proof_only(false) }
  proof_only(receipt is :stored and receiver.adds_only(before, tag, slot, message.bits))
}

// Where an animal really was in a slot, and the position that its tag was given.
pub data Whereabouts { place: Point, reading: Point }

// In each slot, the animal stays on that slot's pasture, walks no faster than its limit, and has
// its position read to within its error.
spec fn keeps_to(schedule: Schedule, tag: Tag, truth: Map<Slot, Whereabouts>) -> Bool {
  every slot, now in truth {
    spec limits = schedule.in_force(tag, slot).given
    Area.of(now.place).is_within(limits.paddocks, limits.exclusions)
      and are_within(now.place, now.reading, limits.position_error)
      and every later, then in truth {
        later <= slot or are_within(now.place, then.place, schedule.sum_of_speeds(tag, slot, later))
      }
  }
}

spec fn are_within(a: Point, b: Point, metres: Int) -> Bool {
  opaque

  (b.x - a.x) * (b.x - a.x) + (b.y - a.y) * (b.y - a.y) <= metres * metres
}

// What arrives is what the tag sent.
spec fn is_intact(
  format: Format,
  tag: Tag,
  slot: Slot,
  truth: Map<Slot, Whereabouts>,
  delivery: Delivery,
) -> Bool {
  truth.get(slot) is some(now)
    and format.encode(tag, slot, now.reading) returns sent
    and match delivery {
      :as_bits(message) => message == sent
      :as_bytes(bytes) => bytes == sent.bytes()
    }
}

// What was stored is what the tag sent.
spec fn was_sent(format: Format, tag: Tag, truth: Map<Slot, Whereabouts>, heard: Heard) -> Bool {
  opaque

  truth.get(heard.slot) is some(now)
    and format.is_on_map(now.reading)
    and format.sends(tag, heard.slot, true_cell(format, truth, heard), heard.bits)
}

spec fn true_cell(format: Format, truth: Map<Slot, Whereabouts>, heard: Heard) -> geometry.Cell {
  if truth.get(heard.slot) is some(now) and format.is_on_map(now.reading) {
    cell_at(now.reading.x, now.reading.y, format.settings.cell_size)
  } else {
    geometry.Cell { column: 0, row: 0 }
  }
}

// The verdict has the cell that a position is in, and doesn't say that a limit was broken.
spec fn includes(verdict: Verdict, position: Point, format: Format) -> Bool {
  size = format.settings.cell_size
  match verdict {
    :certain(point) => point.x / size == position.x / size and point.y / size == position.y / size
    :doubtful(points) => any point in points {
      point.x / size == position.x / size and point.y / size == position.y / size
    }
    :conflict(_) | :outside(_) => false
  }
}

// An animal that keeps to the limits is never ruled out, so a certain report of it is never wrong.
// Those are the limits that stand at the end, however they were changed on the way. Its messages
// may be lost, late or repeated, slots may be forgotten, tags may be dropped, and other tags may
// send anything at all.
pub fn animal_is_never_ruled_out(
  format: Format,
  limits: Limits,
  options: Options,
  tag: Tag,
  truth: Map<Slot, Whereabouts>,
  events: [Event],
  first: Slot,
  last: Slot,
) -> ProofOnly<Bool> {
  proved require every event in events {
    if event is :receive(sender, slot, delivery) and sender == tag {
      is_intact(format, tag, slot, truth, delivery)
    }
  }

  claim result

  var receiver = Receiver.new(format, limits, options) catch _ { return proof_only(true) }
  is_never_ruled_out(edit receiver, format, tag, truth, events, first, last)
}

// The same holds for the next animal to wear a tag, whatever the receiver held before. This law and
// the next differ in the kind of drop, and so in which messages may be false.
//
// A drop without a slot frees every stored message. Anything at all may arrive later for the slots
// up to the last of those, but a message for any later slot has to be the new animal's.
pub fn never_ruled_out_after_drop_without_slot(
  edit receiver: Receiver,
  format: Format,
  tag: Tag,
  truth: Map<Slot, Whereabouts>,
  events: [Event],
  first: Slot,
  last: Slot,
) -> ProofOnly<Bool> {
  proved require receiver.rules.format == format
  proved require every event in events {
    if event is :receive(sender, slot, delivery) and sender == tag {
      is_intact(format, tag, slot, truth, delivery)
        or any heard in receiver.all_messages(tag) { slot <= heard.slot }
    }
  }

  claim result

  _ = receiver.drop_tag(tag)
  is_never_ruled_out(edit receiver, format, tag, truth, events, first, last)
}

// A drop with the slot of the sale may be entered at any time. Anything at all may have been stored
// for earlier slots, or arrive for them later. Messages from that slot on have to be the new
// animal's, including those that are already stored, since they stay.
pub fn never_ruled_out_after_drop_with_slot(
  edit receiver: Receiver,
  format: Format,
  tag: Tag,
  sale: Slot,
  truth: Map<Slot, Whereabouts>,
  events: [Event],
  first: Slot,
  last: Slot,
) -> ProofOnly<Bool> {
  proved require receiver.rules.format == format
  proved require every heard in receiver.all_messages(tag) {
    heard.slot < sale or was_sent(format, tag, truth, heard)
  }

  proved require every event in events {
    if event is :receive(sender, slot, delivery) and sender == tag {
      slot < sale or is_intact(format, tag, slot, truth, delivery)
    }
  }

  claim result

  if receiver.drop_tag_before(tag, sale) is :too_late { return proof_only(true) }
  is_never_ruled_out(edit receiver, format, tag, truth, events, first, last)
}

// The three laws above rest on this. It follows a tag that has only true messages so far through
// some events, and returns whether its reports all include the truth, or else its animal broke the
// limits.
fn is_never_ruled_out(
  edit receiver: Receiver,
  format: Format,
  tag: Tag,
  truth: Map<Slot, Whereabouts>,
  events: [Event],
  first: Slot,
  last: Slot,
) -> ProofOnly<Bool> {
  proved require receiver.rules.format == format
  proved require every heard in receiver.all_messages(tag) { was_sent(format, tag, truth, heard) }
  proved require every event in events {
    if event is :receive(sender, slot, delivery) and sender == tag {
      is_intact(format, tag, slot, truth, delivery) or receiver.is_done_with(tag, slot)
    }
  }

  claim result

  spec start = receiver
  for event in events {
    // Only the tag's true messages are stored for it.
    invariant receiver.rules.format == format
      and every heard in receiver.all_messages(tag) { was_sent(format, tag, truth, heard) }
    invariant every slot: Slot {
      if start.is_done_with(tag, slot) { receiver.is_done_with(tag, slot) }
    }

    proof if event is :receive(sender, slot, sent)
        and sender == tag
        and not start.is_done_with(tag, slot) {
      intact_was_sent(format, tag, slot, truth, sent)
    }

    apply(edit receiver, event)
  }

  tracks = receiver.tracks(first, last)
  spec is_obedient = keeps_to(receiver.rules.schedule, tag, truth)
  proof if is_obedient {
    right_verdicts_include_truth(receiver, format, tag, truth)

    // Without this step, the search is slow.
    prove every each in tracks {
      each.tag != tag or every report in each.reports {
        any at in 0..receiver.all_messages(tag).size {
          receiver.all_messages(tag)[at].slot == report.slot
            and report.verdict.is_right(receiver.rules, tag, receiver.all_messages(tag), at)
        }
      }
    }
  }

  proof_only(
    not is_obedient or every each in tracks {
      each.tag != tag or every report in each.reports {
        truth.get(report.slot) is some(now) and includes(report.verdict, now.reading, format)
      }
    }
  )
}

// The verdicts rest on a tag's messages, forgotten or not. Whatever follows a sale, none of those
// is from before it.
pub fn old_animal_never_returns(
  edit receiver: Receiver,
  tag: Tag,
  sale: Slot,
  events: [Event],
) -> ProofOnly<Bool> {
  claim result

  if receiver.drop_tag_before(tag, sale) is :too_late { return proof_only(true) }
  for event in events {
    invariant every heard in receiver.all_messages(tag) { heard.slot >= sale }
    invariant every slot: Slot { slot >= sale or receiver.is_done_with(tag, slot) }

    apply(edit receiver, event)
  }

  proof_only(every heard in receiver.all_messages(tag) { heard.slot >= sale })
}

// Either kind of drop leaves another tag with the same messages, and the same verdicts are right
// for them. All that leaves open is the order of the points, and which guesses a conflict has.
pub fn drop_leaves_others_alone(
  edit receiver: Receiver,
  sold: Tag,
  sale: Slot?,
  tag: Tag,
) -> ProofOnly<Bool> {
  proved require tag != sold
  claim result

  spec (before, messages) = (receiver.rules, receiver.all_messages(tag))
  if sale is some(slot) {
    _ = receiver.drop_tag_before(sold, slot)
  } else {
    _ = receiver.drop_tag(sold)
  }

  proof same_verdicts(before, receiver.rules, tag, messages)
  proof_only(
    receiver.all_messages(tag) == messages and every at in 0..messages.size {
      every verdict: Verdict {
        verdict.is_right(receiver.rules, tag, messages, at)
          == verdict.is_right(before, tag, messages, at)
      }
    }
  )
}
