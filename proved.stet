// This file is only here for its proofs, and the package's users can't import it.

import ./format { Format, Message, Slot, Tag }
import ./geometry { Point }
import ./receiver { Receipt, Receiver, Refusal }

// A message can arrive by either of two calls.
pub type Delivery = as_bits(Message) | as_bytes(List<u8>)

pub type Event = receive(Tag, Slot, Delivery) | forget_before(Slot)

inline fn deliver(edit receiver: Receiver, tag: Tag, slot: Slot, delivery: Delivery) -> Receipt
    fails Refusal {
  match delivery {
    :as_bits(message) => receiver.receive(tag, slot, message)
    :as_bytes(bytes) => receiver.receive_bytes(tag, slot, bytes)
  }
}

// Once a message has been accepted, nothing more for its slot changes anything, whatever happened
// in between. That covers a repeat, by either call.
pub fn repeat_changes_nothing(
  edit receiver: Receiver,
  tag: Tag,
  slot: Slot,
  first: Delivery,
  between: [Event],
  again: Delivery,
) -> ProofOnly<Bool> {
  claim result

  _ = deliver(edit receiver, tag, slot, first) catch _ { return proof_only(true) }
  for event in between {
    invariant receiver.is_done_with(tag, slot)

    match event {
      :receive(other, time, sent) => _ = deliver(edit receiver, other, time, sent) catch _ {
        continue
      }
      :forget_before(time) => receiver.forget_before(time)
    }
  }

  spec before = receiver
  _ = deliver(edit receiver, tag, slot, again) catch _ { :repeat }
  proof_only(identical(receiver, before))
}

// What a tag encodes is stored, and bit for bit, unless its slot has a message or was forgotten.
pub fn good_message_is_stored(
  edit receiver: Receiver,
  format: Format,
  tag: Tag,
  slot: Slot,
  position: Point,
  is_bytes: Bool,
) -> ProofOnly<Bool> {
  proved require receiver.rules.format == format, not receiver.is_done_with(tag, slot)
  claim result

  spec before = receiver
  message = format.encode(tag, slot, position) catch _ { return proof_only(true) }
  delivery: Delivery = if is_bytes { :as_bytes(message.bytes()) } else { :as_bits(message) }
  receipt = deliver(edit receiver, tag, slot, delivery) catch _ { return proof_only(false) }
  proof_only(receipt is :stored and receiver.adds_only(before, tag, slot, message.bits))
}
