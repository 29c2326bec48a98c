// A receiver on a random farm, with plain books of what it should hold. Each call here is made on
// both, and the receiver's answer is checked against the books.

import random
import ./herdcode { ChangeReceipt, Receiver, Slot, Tag }
import ./plain { Change }
import ./worlds { Sent, World }

pub data Ledger {
  receiver: Receiver,

  // Its plan has the changes of limits that stand.
  world: World,

  // The messages that were stored and not dropped, whether or not they've been forgotten.
  kept: List<Sent> = [],
  horizon: Slot = 0,

  // Each drop's tag, and the first slot that it left open.
  sales: List<(Tag, Int)> = [],
}

pub fn Ledger.new(take world: World) -> Ledger { Ledger { receiver: world.receiver([]), world } }

// The tracks are those of a receiver that was given only what stands, and forgot nothing.
pub fn Ledger.check_tracks(self) {
  expect @receiver.tracks() == @world.receiver(@kept).tracks(@horizon)
}

// Fails if the message is refused.
pub fn Ledger.receive(edit self, sent: Sent) {
  receipt = @receiver.receive(sent.tag, sent.slot, sent.message)
  is_shut = @sales.any(((tag, sale)) => tag == sent.tag and sent.slot < sale)
  if sent.slot < @horizon or is_shut {
    expect receipt == :too_late
  } else if @kept.has(sent) {
    expect receipt == :repeat
  } else {
    expect receipt == :stored and @receiver.slots_to_revisit(sent.tag, sent.slot) is not none
    @kept.push(sent)
  }
}

pub fn Ledger.forget_before(edit self, slot: Slot) {
  @receiver.forget_before(slot)
  @horizon = max(@horizon, slot)
}

// Gives, replaces or cancels some change. Its answer has to cover every report that it alters.
pub fn Ledger.revise(edit self, edit rng: random.Rng) -> (Change, ChangeReceipt) {
  before = @receiver.tracks()
  (change, receipt) = @world.revise(edit rng, edit @receiver)
  expect (receipt is :too_late) == (change.slot < @horizon)
  for i, track in @receiver.tracks() {
    for j, report in track.reports {
      expect report == before[i].reports[j]
        or (receipt is :revisit(first, last) and @horizon <= first <= report.slot <= last)
    }
  }

  (change, receipt)
}

pub fn Ledger.drop_tag(edit self, tag: Tag) -> (Slot, Slot)? {
  revisit = @receiver.drop_tag(tag)
  expect revisit == @extent(tag)
  @sell(tag, @slots(tag).last().map(last => Int(last) + 1) else 0)
  revisit
}

pub fn Ledger.drop_tag_before(edit self, tag: Tag, sale: Slot) -> ChangeReceipt {
  receipt = @receiver.drop_tag_before(tag, sale)
  if sale < @horizon {
    expect receipt == :too_late
  } else {
    expect receipt
      == if @extent(tag) is some((first, last)) {
        :revisit(first, last)
      } else {
        :nothing_to_revisit
      }

    @sell(tag, sale)
  }

  receipt
}

fn Ledger.sell(edit self, tag: Tag, sale: Int) {
  @sales.push((tag, sale))
  @kept.retain(each => each.tag != tag or each.slot >= sale)
  @world.plan.changes.retain(each => each.tag != tag)
}

fn Ledger.slots(self, tag: Tag) -> List<Slot> {
  @kept.filter(each => each.tag == tag).map(each => each.slot).sorted()
}

// The first and last slots in which a tag has a report.
fn Ledger.extent(self, tag: Tag) -> (Slot, Slot)? {
  reported = @slots(tag).filter(slot => slot >= @horizon)
  (try reported.first(), try reported.last())
}
