part of receiver

proof fn ranking_keeps_tracks_right(
  receiver: Receiver,
  before: [Track],
  after: [Track],
  first: Slot,
  last: Slot,
) {
  require herd.only_reordered(before, after)
  require every each in before { receiver.is_right(each, first, last) }

  claim every i in 0..after.size { receiver.is_right(after[i], first, last) } by {
    spec messages = receiver.all_messages(before[i].tag)
    spec (was, now) = (before[i].reports, after[i].reports)
    prove receiver.is_right(before[i], first, last)
    prove every j in 0..was.size {
      every at in 0..messages.size {
        if was[j].verdict.is_right(receiver.rules, before[i].tag, messages, at) {
          now[j].verdict.is_right(receiver.rules, before[i].tag, messages, at)
        }
      }
    } by {
      order_is_free(receiver.rules, before[i].tag, messages, at, was[j].verdict, now[j].verdict)
    }
  }
}

proof fn order_is_free(
  rules: Rules,
  tag: Tag,
  messages: [Heard],
  at: Int,
  before: track.Verdict,
  after: track.Verdict,
) {
  require 0 <= at < messages.size,
    herd.is_reordering(before, after),
    before.is_right(rules, tag, messages, at)

  claim after.is_right(rules, tag, messages, at)
}

internal proof fn Receiver.messages_are_in_order(self, tag: Tag, i: Int) {
  require 0 < i < @all_messages(tag).size

  claim @all_messages(tag)[i - 1].slot < @all_messages(tag)[i].slot
}
