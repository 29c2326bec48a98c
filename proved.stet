// This file is only here for its proof, and the package's users can't import it.

import ./format { Message, Slot, Tag }
import ./receiver { Receiver }

pub type Event = receive(Tag, Slot, Message) | forget_before(Slot)

// Once a message has been accepted, repeating it changes nothing, whatever happened in between.
pub fn repeat_changes_nothing(
  edit receiver: Receiver,
  tag: Tag,
  slot: Slot,
  message: Message,
  between: [Event],
) -> ProofOnly<Bool> {
  claim result

  _ = receiver.receive(tag, slot, message) catch _ { return proof_only(true) }
  for event in between {
    invariant receiver.is_done_with(tag, slot)

    match event {
      :receive(other, time, sent) => _ = receiver.receive(other, time, sent) catch _ { continue }
      :forget_before(time) => receiver.forget_before(time)
    }
  }

  spec before = receiver
  _ = receiver.receive(tag, slot, message) catch _ { :repeat }
  proof_only(identical(receiver, before))
}
