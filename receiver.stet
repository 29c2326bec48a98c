// The receiver keeps only the limits, the messages, and what forgotten ones have settled. Tracks
// are worked out when they're asked for, so they can't depend on the order of arrival, or go stale.
//
// receiver_terms.stet defines the terms that the claims use.

import ./boundary { crosses_itself }
import ./crossing { is_crossing }
import ./forgetting { forget, loses_nothing }
import ./format { Format, Message, Slot, Tag, last_slot }
import ./geometry { Metres }
import ./herd
import ./history { Heard, History }
import ./limits { BadLimits, Bounds, Limits }
import ./schedule { Change, Scope }
import ./stretch { Layer, Rules }
import ./track { Track, are_right, resolve }

part receiver_terms, proofs/receiver

pub data Options {
  // Animals within this distance of a candidate speak for it. With 0, candidates aren't ranked.
  herd_radius: Metres = 100,

  // Before a tag's first fix, every cell on the farm that has a report's remainders has to be
  // tried. A receiver that would have to try more than this many isn't made, since it could fill
  // the memory.
  max_search: Int = 10_000_000,

  // Ranking compares each candidate with the other animals' candidates nearby. To keep that quick,
  // doubtful reports take part only until they have this many candidates in all for one slot, those
  // with the fewest first. The rest are still ranked, but don't speak for other animals.
  max_votes: Size = 250_000,
}

// A message is too late if its slot has been forgotten, or was shut by dropping its tag.
pub type Receipt = stored | repeat | too_late

// The answer to giving, replacing or cancelling a change of limits, or to a drop with a slot.
pub type ChangeReceipt =
  // The first and last slots whose reports may have been altered, for any tag.
  | revisit(Slot, Slot)
  | nothing_to_revisit
  // Its slot has been forgotten, so nothing was done.
  | too_late

pub type Refusal = wrong_size | damaged | differs

Refusal is Shown {
  fn text(self) -> Text {
    match self {
      :wrong_size => "the message isn't the size that its slot allows"
      :damaged => "the message is damaged, or was made with other settings"
      :differs => "the tag already has a different message for that slot"
    }
  }
}

// The first slot that a drop leaves open for the new animal. All earlier ones are shut, so this is
// one past the last slot if that's shut too.
type Cutoff = Int where 0 <= it <= last_slot + 1

pub type Receiver {
  internal readonly rules: Rules,
  options: Options,
  internal readonly histories: Map<Tag, History>,

  // The first slot that isn't forgotten.
  horizon: Slot = 0,

  // Each dropped tag's cutoff, until all the slots that it shuts are forgotten.
  cutoffs: Map<Tag, Cutoff>,
}
  claim every tag, history in @histories {
    loses_nothing(@rules, tag, history, @horizon) and every heard in history.all_messages() {
      heard.is_fix == @rules.format.is_fix(tag, heard.slot)
    }
  }

  claim every tag, cutoff in @cutoffs {
    every heard in @all_messages(tag) { heard.slot >= cutoff }
  }

  claim every method {
    @rules.format == old @rules.format and @options == old @options
  }
  claim every method except [
    change_limits,
    return_to_herd,
    cancel_change,
    set_change,
    drop_tag,
    drop_tag_before,
    start_afresh,
  ] { identical(@rules, old @rules) }

  // A slot that's done with stays so, whatever is received, changed, dropped or forgotten.
  claim every method {
    every sender: Tag {
      every time: Slot {
        if (old self).is_done_with(sender, time) { @is_done_with(sender, time) }
      }
    }
  }

pub fn Receiver.new(format: Format, limits: Limits, options: Options = Options {}) -> Receiver
    fails BadLimits {
  claim if succeeds { result.rules.format == format and result.options == options }
  claim if succeeds {
    result.rules.schedule.initial.given == limits and every scope: Scope {
      every slot: Slot { result.rules.schedule.change_at(scope, slot) is none }
    }
  }

  claim if succeeds {
    result.histories.is_empty() and result.cutoffs.is_empty() and result.horizon == 0
  }

  claim if limits.are_well_formed(format) {
    succeeds or fails :search_too_large(_) or fails :crosses_itself(_, _)
  } else {
    fails :no_paddock or fails :too_few_corners or fails :corner_off_map(_)
  }

  // No ring that crosses itself is accepted, and no other is refused as if it did.
  spec rings = limits.paddocks + limits.exclusions
  claim if succeeds {
    every ring in rings { not crosses_itself(ring) }
  }

  claim if fails :crosses_itself(first, second) {
    any ring in rings { is_crossing(ring, first, second) }
  }

  rules = Rules.new(format, Bounds.new(format, limits, options.max_search))
  Receiver { rules, options, histories: Map(), cutoffs: Map() }
}

// Takes in a message. The slot is the one in which the tag made it, however late it arrives.
pub fn Receiver.receive(edit self, tag: Tag, slot: Slot, message: Message) -> Receipt
    fails Refusal {
  claim if succeeds { @accepted(old self, tag, slot, message, result) }
  claim if fails refusal { @refused(old self, tag, slot, message, refusal) }

  spec is_well_formed = message.size == (old @rules).format.allowance(tag, slot)
    and (old @rules).format.is_plausible(tag, slot, message.bits)

  claim (succeeds and result is :stored)
    == (is_well_formed and not (old self).is_done_with(tag, slot))

  if slot < @horizon or slot < @cutoff(tag) { return :too_late }
  if message.size != @rules.format.allowance(tag, slot) { fail :wrong_size }
  if not @rules.format.is_plausible(tag, slot, message.bits) { fail :damaged }

  heard = Heard { slot, is_fix: @rules.format.is_fix(tag, slot), bits: message.bits }
  match @histories.get_or_insert(tag, History()).add(heard) {
    :added => :stored
    :repeat => :repeat
    :differs => fail :differs
  }
}

// The same, for a message that was sent as `message.bytes()`.
pub fn Receiver.receive_bytes(edit self, tag: Tag, slot: Slot, bytes: [u8]) -> Receipt
    fails Refusal {
  spec sent = Message.from_bytes(bytes, (old @rules).format.allowance(tag, slot))
  claim if sent is some(message) {
    (if succeeds { @accepted(old self, tag, slot, message, result) })
      and if fails refusal { @refused(old self, tag, slot, message, refusal) }
  } else {
    fails :wrong_size and identical(self, old self)
  }

  message = Message.from_bytes(bytes, @rules.format.allowance(tag, slot)) else fail :wrong_size
  @receive(tag, slot, message)
}

// Returns the reports for the slots from first to last, inclusive, in order of tag and then slot. A
// tag that has none is left out. Messages from outside that range still count as evidence.
pub fn Receiver.tracks(self, first: Slot = 0, last: Slot = 0xffff_ffff) -> List<Track> {
  claim every each in result { @is_right(each, first, last) }
  claim every tag: Tag {
    not @has_reports(tag, first, last) or any each in result { each.tag == tag }
  }

  claim every i in 1..result.size { result[i - 1].tag < result[i].tag }

  var tracks = List<Track>(), layers = List<Layer>()
  for tag, history in @histories {
    invariant every each in tracks { @is_right(each, first, last) and not _rest.has(each.tag) }
    invariant every other: Tag {
      _rest.has(other)
        or not @has_reports(other, first, last)
        or any each in tracks { each.tag == other }
    }

    invariant every i in 0..tracks.size {
      every j in 0..i { tracks[j].tag != tracks[i].tag }
    }

    reports = resolve(@rules, tag, history, max(first, @horizon), last, edit layers)
    if not reports.is_empty() { tracks.push(Track { tag, reports }) }
  }

  tracks.sort_by(each => each.tag)
  spec unranked = tracks
  herd.rank(edit tracks, @options.herd_radius, @options.max_votes)
  proof ranking_keeps_tracks_right(self, unranked, tracks, first, last)
  tracks
}

// Returns the first and last slots whose reports a stored message may have changed, for any tag,
// leaving out forgotten ones. It's none if that leaves none, or there's no such message. A fix can
// settle reports as far back as the fix before it.
pub fn Receiver.slots_to_revisit(self, tag: Tag, slot: Slot) -> (Slot, Slot)? {
  claim if result is some((first, last)) { @can_revisit(first, last) }
  claim if slot >= @horizon {
    (result is some((first, last)) and first <= slot <= last)
      == any heard in @all_messages(tag) { heard.slot == slot }
  }

  history = try @histories.get(tag)
  if (try history.held().get(history.count_before(slot))).slot != slot { return none }
  (first, last) = history.fixes_around(slot, slot)
  if last < @horizon { none } else { (max(first, @horizon), last) }
}

// Gives the herd or one tag other limits, from a slot until its next change. This replaces any
// change that it had for that slot. A tag's own limits come before the herd's.
pub fn Receiver.change_limits(edit self, scope: Scope, slot: Slot, limits: Limits) -> ChangeReceipt
    fails BadLimits {
  claim (succeeds and result is :too_late) == (slot < old @horizon)
  claim if succeeds and result is :revisit(first, last) { @can_revisit(first, last) }
  claim if fails or result is :too_late {
    identical(self, old self)
  } else {
    @rules.schedule.change_at(scope, slot) is some(:to(bounds))
      and bounds.given == limits
      and @changes_only(old self, scope, slot, :to(bounds))
  }

  // It's refused just as a new receiver would be.
  claim if fails refusal {
    Receiver.new(@rules.format, limits, @options) fails reason and reason == refusal
  }

  claim if succeeds and result is not :too_late {
    Receiver.new(@rules.format, limits, @options) returns _
  }

  if slot < @horizon { return :too_late }
  @set_change(scope, slot, :to(Bounds.new(@rules.format, limits, @options.max_search)))
}

// The same, for a change that puts a tag back to the herd's limits.
pub fn Receiver.return_to_herd(edit self, tag: Tag, slot: Slot) -> ChangeReceipt {
  claim (result is :too_late) == (slot < old @horizon)
  claim if result is :revisit(first, last) { @can_revisit(first, last) }
  claim if result is :too_late {
    identical(self, old self)
  } else {
    @changes_only(old self, :tag(tag), slot, :back_to_herd)
  }

  if slot < @horizon { return :too_late }
  @set_change(:tag(tag), slot, :back_to_herd)
}

// Takes back the herd's or a tag's change for a slot, as if it had never been given.
pub fn Receiver.cancel_change(edit self, scope: Scope, slot: Slot) -> ChangeReceipt {
  claim (result is :too_late) == (slot < old @horizon)
  claim if result is :revisit(first, last) { @can_revisit(first, last) }
  claim if result is :too_late or (old @rules).schedule.change_at(scope, slot) is none {
    identical(self, old self)
  } else {
    @changes_only(old self, scope, slot, none)
  }

  if slot < @horizon { return :too_late }
  if not @rules.schedule.has_change(scope, slot) { return :nothing_to_revisit }
  @set_change(scope, slot, none)
}

// What forgotten messages left behind rests on the limits of their slots, so those can't change.
fn Receiver.set_change(edit self, scope: Scope, slot: Slot, take change: Change?) -> ChangeReceipt {
  proved require slot >= @horizon
  proved require if change is some(:to(bounds)) { bounds.are_true(@rules.format) }
  claim result is not :too_late and @changes_only(old self, scope, slot, change)
  claim if result is :revisit(first, last) { @can_revisit(first, last) }

  spec before = @rules
  @rules.set(scope, slot, change)
  prove every tag, history in @histories { loses_nothing(@rules, tag, history, @horizon) } by {
    forgetting.later_change_loses_nothing(before, @rules, tag, history, @horizon)
  }

  (first, last) = @slots_altered_by(scope, slot) else return :nothing_to_revisit
  :revisit(max(first, @horizon), last)
}

// A change can alter a tag's reports as far as the fixes around the slots in which it governs that
// tag. That's so even if none of those was heard, since their speed limits count.
fn Receiver.slots_altered_by(self, scope: Scope, slot: Slot) -> (Slot, Slot)? {
  claim if result is some((first, last)) { first <= last and slot <= last }

  end = @rules.schedule.end_of_change(scope, slot)
  if scope is :tag(tag) {
    history = try @histories.get(tag)
    (from, to) = try history.clip(slot, end)
    return history.fixes_around(from, to)
  }

  var altered: (Slot, Slot)? = none
  for tag, history in @histories {
    (earliest, latest) = history.clip(slot, end) else continue
    (from, to) = @rules.schedule.slots_with_herd(tag, earliest, latest) else continue
    (opening, closing) = history.fixes_around(from, to)
    (first, last) = altered else (opening, closing)
    altered = (min(first, opening), max(last, closing))
  }

  altered
}

// Frees a tag's messages and its own changes of limits, so that it can go on another animal.
// Returns the first and last slots in which it had a report, where the others may now be ranked
// differently, or none if it had no report. From then on, a message is too late unless its slot is
// after all that the tag had, so a repeat can't bring the old animal back.
pub fn Receiver.drop_tag(edit self, tag: Tag) -> (Slot, Slot)? {
  claim @starts_afresh(old self, tag, (old self).cutoff_after_messages(tag))
  claim @all_messages(tag) == [] and (old self).is_extent(tag, result)

  @start_afresh(tag, @cutoff_after_messages(tag))
}

// The same, given the new animal's first slot. The tag's messages from that slot on stay, as its
// new track, and every earlier slot is too late from then on, heard or not.
pub fn Receiver.drop_tag_before(edit self, tag: Tag, slot: Slot) -> ChangeReceipt {
  claim (result is :too_late) == (slot < old @horizon)
  claim if result is :too_late {
    identical(self, old self)
  } else {
    @starts_afresh(old self, tag, slot)
  }

  claim match result {
    :revisit(first, last) => (old self).is_extent(tag, (first, last))
    :nothing_to_revisit => (old self).is_extent(tag, none)
    :too_late => true
  }

  if slot < @horizon { return :too_late }
  (first, last) = @start_afresh(tag, slot) else return :nothing_to_revisit
  :revisit(first, last)
}

// What forgotten messages left behind can't be split between two animals, so they all have to go.
fn Receiver.start_afresh(edit self, tag: Tag, cutoff: Cutoff) -> (Slot, Slot)? {
  proved require cutoff >= @horizon or every heard in @all_messages(tag) { heard.slot < cutoff }
  claim @starts_afresh(old self, tag, cutoff) and (old self).is_extent(tag, result)

  // This is asked first, since no method can be called while the receiver's claims are broken.
  shuts_more = cutoff > @cutoff(tag)

  spec before = @rules
  @rules.cancel_own_changes(tag)
  prove every other, kept in @histories {
    if other != tag { loses_nothing(@rules, other, kept, @horizon) }
  } by {
    forgetting.later_change_loses_nothing(before, @rules, other, kept, @horizon)
  }

  if shuts_more { @cutoffs[tag] = cutoff }
  history = try @histories.swap_remove(tag)
  if history.since(cutoff) is some(kept) { @histories[tag] = kept }
  history.slots_from(@horizon)
}

// A tag that was never dropped has every slot open.
fn Receiver.cutoff(self, tag: Tag) -> Cutoff { @cutoffs.get(tag) else 0 }

// The cutoff that shuts a tag's slots up to its last message. With no messages, it shuts nothing.
fn Receiver.cutoff_after_messages(self, tag: Tag) -> Cutoff {
  claim every slot: Slot {
    (slot < result) == any heard in @all_messages(tag) { slot <= heard.slot }
  }

  history = @histories.get(tag) else return 0
  latest = history.held().last() else return 0
  Int(latest.slot) + 1
}

// Frees the messages from before a slot, apart from those that later reports rest on. From then on,
// earlier slots have no reports, and their messages are ignored, so a repeat can't bring one back.
pub fn Receiver.forget_before(edit self, slot: Slot) {
  claim @horizon == max(old @horizon, slot)
  claim every tag: Tag {
    every time: Slot {
      time < @horizon or @is_shut(tag, time) == (old self).is_shut(tag, time)
    }
  }

  // The verdicts of `tracks` rest on these, so they're the same as if nothing had been forgotten.
  claim every tag: Tag { @all_messages(tag) == (old self).all_messages(tag) }

  // However long a tag goes without a fix, little is left of its forgotten slots.
  claim every _, history in @histories {
    every heard in history.held() {
      heard.slot >= @horizon
        or heard.slot - history.held()[0].slot <= 4 * @rules.format.settings.fix_every
    }
  }

  @horizon = max(@horizon, slot)
  @cutoffs.retain((_, cutoff) => cutoff > slot)
  var layers = List<Layer>()
  for tag, edit history in @histories { forget(@rules, tag, edit history, @horizon, edit layers) }
}
