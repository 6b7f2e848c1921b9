// The laws about whole streams. This file is only here for its proofs, and the package's users
// can't import it.
part proofs/counters, proofs/hangs, proofs/misses, proofs/repeats, proofs/steady

import ./bits { ByteOrder, FrameSize, bit_of, rank }
import ./classify { are_links_of, ever_set, has_right_number }
import ./field { Field, Pace, Stated }
import ./layout { Layout }
import ./links { Link }
import ./mirrors { Mirror }
import ./monitor { Monitor }
import ./pace { digit_at, fits_addition, is_pace_of, is_step_of, low_step }
import ./pattern { ConstantBit, Pattern, TogglingBit, has_counter_for, is_in_watched_counter }
import ./profile { BitCounts, PairCounts, Profile }
import ./rules { is_miss }
import ./stated { StatedField, are_alike, are_as_stated, is_acceptable, is_as_stated }

// Anything that a caller can do to a profile. A frame may have any size.
pub type Event = frame(List<u8>) | break_in_stream

// With an empty list, `Profile.with_fields` is proved to be `Profile.new`, so the laws cover both.
pub fn profile_of(size: FrameSize, stated: [StatedField], events: [Event]) -> Profile {
  claim fails == not is_acceptable(stated, size)
  claim if succeeds { result.frame_size == size }
  claim if succeeds { result.frame_count == frames_in(size, events).size }
  claim if succeeds {
    every bit in 0..8 * size {
      result.bits[bit].sets == frames_in(size, events).count(frame => bit_of(frame, bit) == 1)
    }
  }

  claim if succeeds { result.step_count == steps_in(size, events).size }
  claim if succeeds { result.repeat_count == repeats_in(size, events) }
  claim if succeeds {
    every bit in 0..8 * size {
      result.is_outlier(bit) == differs_once(fresh_frames_in(size, events), bit)
        and not (result.is_outlier(bit) and result.is_constant(bit))
    }
  }

  claim if succeeds {
    every bit in 0..8 * size {
      are_flips_exact(result.bits[bit], steps_in(size, events), bit)
    }
  }

  claim if succeeds {
    every bit in 0..8 * size {
      result.bits[bit].flips() == steps_in(size, events).count(step => step.flipped(bit))
    }
  }

  claim if succeeds { are_pairs_exact(result, steps_in(size, events)) }

  claim if succeeds {
    every frame in frames_in(size, events) { result.mirrors_hold_in(frame) }
  }

  claim if succeeds {
    every mirror: Mirror {
      if always_mirrored(frames_in(size, events), size, mirror) { result.allows(mirror) }
    }
  }

  // Each stated field's misses are exact.
  claim if succeeds { are_as_stated(result.stated_fields(), stated) }
  claim if succeeds {
    every field in result.stated_fields() { has_exact_misses(field, size, events) }
  }

  var profile = Profile.with_fields(size, stated)
  spec initial = profile.stated.fields
  for at, event in events {
    invariant profile.stated.fields.size == initial.size
    invariant every index, field in profile.stated.fields {
      are_alike(field, initial[index]) and has_exact_misses(field, size, events[..at])
    }

    invariant profile.frame_size == size
    invariant profile.frame_count == frames_in(size, events[..at]).size
    invariant profile.previous == latest_in(size, events[..at])
    invariant every bit in 0..8 * size {
      profile.bits[bit].sets
        == frames_in(size, events[..at]).count(frame => bit_of(frame, bit) == 1)
    }

    invariant profile.step_count == steps_in(size, events[..at]).size
    invariant profile.repeat_count == repeats_in(size, events[..at])
    invariant profile.frame_count - profile.repeat_count == fresh_frames_in(size, events[..at]).size
    invariant every bit in 0..8 * size {
      profile.repeat_sets[bit] <= profile.repeat_count
        and profile.bits[bit].sets - profile.repeat_sets[bit]
          == fresh_frames_in(size, events[..at]).count(frame => bit_of(frame, bit) == 1)
    }

    invariant every bit in 0..8 * size {
      are_flips_exact(profile.bits[bit], steps_in(size, events[..at]), bit)
    }

    invariant every bit in 0..8 * size {
      profile.bits[bit].flips() == steps_in(size, events[..at]).count(step => step.flipped(bit))
    }

    invariant are_pairs_exact(profile, steps_in(size, events[..at]))

    invariant every frame in frames_in(size, events[..at]) { profile.mirrors_hold_in(frame) }
    invariant every mirror: Mirror {
      if always_mirrored(frames_in(size, events[..at]), size, mirror) { profile.allows(mirror) }
    }

    spec before = profile.stated.fields
    match event {
      :frame(frame) => profile.add(frame) catch _ {}
      :break_in_stream => profile.mark_break()
    }

    // The proof about pairs is much quicker with the step's two frames at hand.
    prove if event is :frame(after)
        and after.size == size
        and latest_in(size, events[..at]) is some(last) {
      steps_in(size, events[..at + 1])
        == steps_in(size, events[..at]) + [Step { before: last, after }]
    } else {
      steps_in(size, events[..at + 1]) == steps_in(size, events[..at])
    }

    prove every index, field in profile.stated.fields {
      has_exact_misses(field, size, events[..at + 1])
    } by {
      alike_miss_as_often(before[index], field, size, events[..at + 1])
    }
  }

  profile
}

// A repeat changes no flips, and no other tally that a guess goes by.
pub fn repeat_last(edit profile: Profile) {
  claim profile.fresh_step_count() == (old profile).fresh_step_count()
  claim every bit in 0..profile.bits.size {
    profile.bits[bit].rises == old profile.bits[bit].rises
      and profile.bits[bit].falls == old profile.bits[bit].falls
      and profile.is_constant(bit) == (old profile).is_constant(bit)
      and profile.is_outlier(bit) == (old profile).is_outlier(bit)
      and (profile.bits[bit].sets > 0) == (old profile.bits[bit].sets > 0)
  }

  claim every order: ByteOrder {
    every bit in 0..profile.bits.size {
      profile.pair_above(bit, order) == (old profile).pair_above(bit, order)
    }
  }

  claim succeeds
    and profile.repeat_count == old profile.repeat_count + Int(old profile.previous is not none)

  if profile.previous is some(last) { profile.add(last) }
}

pub fn layout_of(size: FrameSize, stated: [StatedField], events: [Event]) -> Layout {
  spec frames = frames_in(size, events)
  spec fresh_steps = fresh_among(steps_in(size, events))

  claim fails == (not is_acceptable(stated, size) or frames.is_empty())

  // Each stated field is there as it was stated, and no other field is said to be stated.
  claim if succeeds {
    every given in stated {
      any field in result.fields { is_as_stated(field, given) }
    }
  }

  claim if succeeds {
    every field in result.fields {
      if field.kind is :stated(_) {
        has_exact_misses(field, size, events) and any given in stated { is_as_stated(field, given) }
      }
    }
  }

  claim if succeeds {
    every field in result.fields {
      if field.misses() is some(misses) {
        misses == misses_in(field, size, events)
      } else {
        field.kind is not :stated(_)
      }
    }
  }

  // A stated rule is a pattern exactly if no frame broke it.
  claim if succeeds {
    every field in result.fields {
      result.patterns.has(:stated(field))
        == (field.kind is :stated(Stated { kind: :counter(_) | :checksum(_), .. })
          and misses_in(field, size, events) == 0)
    }
  }

  // A guessed bit is in a constant field exactly if it has the same value in every frame.
  claim if succeeds {
    every field in result.fields {
      every bit in 0..8 * size {
        if field.covers(bit) and field.kind is not :stated(_) {
          (field.kind is :constant(_)) == never_changed(frames, bit)
        }
      }
    }
  }

  // A constant field's value is what it held in every frame.
  claim if succeeds {
    every field in result.fields {
      every frame in frames {
        if field.kind is :constant(value) { field.value_in(frame) == value }
      }
    }
  }

  // A guessed bit that differs in just one frame, repeats aside, is a flag or is in a counter that
  // has a step.
  claim if succeeds {
    every field in result.fields {
      every bit in 0..8 * size {
        if field.covers(bit) and differs_once(fresh_frames_in(size, events), bit) {
          field.kind is :flag | :counter(:every_frame(_) | :some_frames(_)) | :stated(_)
        }
      }
    }
  }

  // A counter's step held in every step of the stream but the repeats.
  claim if succeeds {
    every field in result.fields {
      every step in steps_in(size, events) {
        if field.kind is :counter(pace) { step.is_repeat() or keeps_pace(field, pace, step) }
      }
    }
  }

  // A counter that always moved by one amount, repeats aside, is given a step and isn't said to
  // hold.
  claim if succeeds {
    every field in result.fields { is_steadiness_seen(field, fresh_steps) }
  }

  // A bit is marked as a copy or an inverse only if it was one in every frame, and isn't constant.
  claim if succeeds {
    every mirror in result.mirrors {
      always_mirrored(frames, size, mirror) and not never_changed(frames, mirror.bit)
    }
  }

  // A changing bit that always copied or inverted an earlier one is marked, with the earliest.
  claim if succeeds {
    every mirror: Mirror {
      if always_mirrored(frames, size, mirror) and not never_changed(frames, mirror.bit) {
        any marked in result.mirrors { marked.bit == mirror.bit and marked.source <= mirror.source }
      }
    }
  }

  // No constant or mirror that names a stated bit is a pattern.
  claim if succeeds {
    every pattern in result.patterns {
      match pattern {
        :constant(constant) => not is_stated(stated, constant.bit)
        :mirror(mirror) => result.mirrors.has(mirror)
          and not is_stated(stated, mirror.bit)
          and not is_stated(stated, mirror.source)
        :counter(_) | :toggle(_) => true
        :stated(field) => result.fields.has(field)
      }
    }
  }

  // The patterns include every other bit that never changed, every other mirror, and each step.
  claim if succeeds {
    every bit in 0..8 * size {
      if never_changed(frames, bit) and not is_stated(stated, bit) {
        result.patterns.has(:constant(ConstantBit { bit, is_set: bit_of(frames[0], bit) == 1 }))
      }
    }
  }

  claim if succeeds {
    every mirror in result.mirrors {
      is_stated(stated, mirror.bit)
        or is_stated(stated, mirror.source)
        or result.patterns.has(:mirror(mirror))
    }
  }

  claim if succeeds {
    every field in result.fields {
      has_counter_for(result.patterns, field, repeats_in(size, events) > 0)
    }
  }

  // A bit is said to toggle exactly if it flipped in every step, and no counter's step covers it.
  claim if succeeds {
    every bit in 0..8 * size {
      result.patterns.has(:toggle(TogglingBit { bit }))
        == (always_flipped(steps_in(size, events), bit)
          and not is_in_watched_counter(result.fields, bit))
    }
  }

  profile = profile_of(size, stated, events)
  prove every bit: Int { profile.stated.has(bit) == is_stated(stated, bit) }
  prove every bit in 0..8 * size { profile.is_constant(bit) == never_changed(frames, bit) }
  prove every bit in 0..8 * size {
    if not frames.is_empty() and never_changed(frames, bit) {
      (profile.bits[bit].sets > 0) == (bit_of(frames[0], bit) == 1)
    }
  }

  prove every bit in 0..8 * size {
    profile.toggles(bit) == always_flipped(steps_in(size, events), bit)
  }

  layout = Layout.propose(profile)

  prove every field in layout.fields {
    every frame in frames {
      if field.kind is :constant(value) { field.value_in(frame) == value }
    }
  } by {
    if field.kind is :constant(_) { constant_is_read(profile, field, frame, field.width) }
  }

  prove every field in layout.fields {
    every step in steps_in(size, events) {
      if field.kind is :counter(pace) { step.is_repeat() or keeps_pace(field, pace, step) }
    }
  } by {
    counter_held_between_repeats(profile, field, steps_in(size, events))
  }

  prove every field in layout.fields { is_steadiness_seen(field, fresh_steps) } by {
    counter_held_between_repeats(profile, field, steps_in(size, events))
  }

  layout
}

proof fn constant_is_read(profile: Profile, field: Field, frame: [u8], count: Int) {
  require field.byte_order is none
  require every bit in field.low_bit..field.low_bit + count {
    bit < profile.bits.size and (profile.bits[bit].sets > 0) == (bit_of(frame, bit) == 1)
  }

  claim field.low_value(frame, count) == ever_set(profile, field.low_bit, count)
}

// Each pattern that a monitor checks held in every frame and every step that was profiled.
pub fn monitor_of(size: FrameSize, stated: [StatedField], events: [Event]) -> Monitor {
  claim fails == (not is_acceptable(stated, size) or frames_in(size, events).is_empty())
  claim if succeeds {
    every pattern in result.patterns {
      every frame in frames_in(size, events) { holds_in(pattern, frame) }
    }
  }

  claim if succeeds {
    every pattern in result.patterns {
      every step in steps_in(size, events) { holds_across(pattern, step) }
    }
  }

  layout = layout_of(size, stated, events)
  prove every field in layout.fields {
    if layout.patterns.has(:stated(field)) {
      every frame in frames_in(size, events) { not is_miss(field, none, frame) }
        and every step in steps_in(size, events) { not is_miss(field, step.before, step.after) }
    }
  } by {
    rule_held(field, size, events)
  }

  Monitor.new(layout)
}

// What a new monitor reports when an instrument hangs, and sends the same frame again.
pub fn report_of_hang(
  size: FrameSize,
  stated: [StatedField],
  events: [Event],
  frame: [u8],
) -> List<Pattern> {
  claim fails
    == (not is_acceptable(stated, size) or frames_in(size, events).is_empty() or frame.size != size)

  // If any bit had always flipped, the hang is noticed, whatever that bit was taken for.
  claim every bit in 0..8 * size {
    if succeeds and always_flipped(steps_in(size, events), bit) { not result.is_empty() }
  }

  layout = layout_of(size, stated, events)

  // If a bit always flipped, no frame was a repeat.
  prove every bit in 0..8 * size {
    if always_flipped(steps_in(size, events), bit) {
      repeats_in(size, events) == 0
        and fresh_among(steps_in(size, events)) == steps_in(size, events)
    }
  }

  // A stated counter's step isn't 0, and is less than a whole turn, so a repeat breaks its rule.
  prove every field in layout.fields {
    if field.kind is :stated(Stated { kind: :counter(_), misses: 0 }) {
      layout.patterns.has(:stated(field)) and is_miss(field, frame, frame)
    }
  }

  prove every field in layout.fields {
    every bit in 0..8 * size {
      if field.covers(bit) and always_flipped(steps_in(size, events), bit) {
        field.kind is not :counter(:some_frames(_))
          and if field.kind is :counter(:every_frame(amount)) {
            not moves_by(field, amount, Step { before: frame, after: frame })
          }
      }
    }
  } by {
    hang_breaks_step(field, steps_in(size, events), bit, frame)
  }

  var monitor = Monitor.new(layout)
  _ = monitor.check(frame)
  check_frame(edit monitor, frame)
}

// Anything that a caller can do to a monitor. A frame may have any size.
pub type Call = check(List<u8>) | mark_break | forget(Pattern)

// What a monitor reports for a frame, after any calls.
pub fn report_after(layout: Layout, calls: [Call], frame: [u8]) -> List<Pattern> {
  spec size = layout.frame_size

  claim never panics
  claim fails == (frame.size != size)

  // It reports just the layout's patterns that the frame breaks, unless they've been forgotten.
  claim if succeeds {
    every pattern: Pattern {
      result.has(pattern)
        == (layout.patterns.has(pattern)
          and not calls.has(:forget(pattern))
          and breaks(frame, pattern, last_checked(size, calls)))
    }
  }

  // No bit has to flip in the first frame, or across a break.
  claim if succeeds and (calls.is_empty() or calls.last() == :mark_break) {
    every pattern in result { pattern is not :toggle(_) }
  }

  var monitor = Monitor.new(layout)
  for at, call in calls {
    invariant monitor.frame_size == size and monitor.previous == last_checked(size, calls[..at])
    invariant every pattern: Pattern {
      monitor.patterns.has(pattern)
        == (layout.patterns.has(pattern) and not calls[..at].has(:forget(pattern)))
    }

    match call {
      :check(earlier) => _ = monitor.check(earlier) catch _ { continue }
      :mark_break => monitor.mark_break()
      :forget(pattern) => monitor.forget(pattern)
    }
  }

  check_frame(edit monitor, frame)
}

// A pattern is reported exactly if the frame breaks it.
pub fn check_frame(edit monitor: Monitor, frame: [u8]) -> List<Pattern> {
  claim if succeeds {
    every pattern in monitor.patterns {
      result.has(pattern) == breaks(frame, pattern, old monitor.previous)
    }
  }

  monitor.check(frame)
}

// The laws are written in terms of these definitions, and of `bit_of`, `Field.covers`,
// `Field.value_in`, `has_counter_for`, `is_in_steady_counter`, `is_miss`, `is_acceptable` and
// `is_as_stated`. None of them calls the package's code.

// The frames that have the right size.
spec fn frames_in(size: Int, events: [Event]) -> [List<u8>] {
  last = events.last() else return []
  earlier = frames_in(size, events[..events.size - 1])
  if last is :frame(frame) and frame.size == size { earlier + [frame] } else { earlier }
}

// The fresh ones, which aren't repeats.
spec fn fresh_frames_in(size: Int, events: [Event]) -> [List<u8>] {
  last = events.last() else return []
  earlier = events[..events.size - 1]
  if last is :frame(frame) and frame.size == size and latest_in(size, earlier) != some(frame) {
    fresh_frames_in(size, earlier) + [frame]
  } else {
    fresh_frames_in(size, earlier)
  }
}

// The last frame of the right size, unless a break has come since.
spec fn latest_in(size: Int, events: [Event]) -> List<u8>? {
  :frame(frame) = try events.last() else return none
  if frame.size == size { frame } else { latest_in(size, events[..events.size - 1]) }
}

// How many of the frames of the right size broke a stated field's rule.
spec fn misses_in(field: Field, size: Int, events: [Event]) -> Int {
  claim result >= 0

  last = events.last() else return 0
  earlier = events[..events.size - 1]
  misses_in(field, size, earlier) + Int(
    last is :frame(frame) and frame.size == size and is_miss(field, latest_in(size, earlier), frame)
  )
}

spec fn has_exact_misses(field: Field, size: Int, events: [Event]) -> Bool {
  field.kind is :stated(stated) and stated.misses == misses_in(field, size, events)
}

spec fn is_stated(stated: [StatedField], bit: Int) -> Bool {
  any given in stated { given.covers(bit) }
}

// Two frames in a row, with no break between them.
spec data Step { before: List<u8>, after: List<u8> }

spec fn steps_in(size: Int, events: [Event]) -> [Step] {
  last = events.last() else return []
  earlier = events[..events.size - 1]
  if last is :frame(after) and after.size == size and latest_in(size, earlier) is some(before) {
    steps_in(size, earlier) + [Step { before, after }]
  } else {
    steps_in(size, earlier)
  }
}

spec fn Step.is_repeat(self) -> Bool { @before == @after }

spec fn repeats_in(size: Int, events: [Event]) -> Int {
  steps_in(size, events).count(step => step.is_repeat())
}

spec fn fresh_among(steps: [Step]) -> [Step] { steps.filter(step => not step.is_repeat()) }

// It's 1 if the bit rose, -1 if it fell, and otherwise 0.
spec fn Step.move(self, bit: Int) -> Int { bit_of(@after, bit) - bit_of(@before, bit) }

spec fn Step.flipped(self, bit: Int) -> Bool { @move(bit) != 0 }

spec fn moves_in(steps: [Step], bit: Int, way: Int) -> Int {
  steps.count(step => step.move(bit) == way)
}

// How often the upper bit flipped when the lower moved this way.
spec fn flips_along(steps: [Step], lower: Int, way: Int, upper: Int) -> Int {
  steps.count(step => step.move(lower) == way and step.flipped(upper))
}

spec fn are_flips_exact(counts: BitCounts, steps: [Step], bit: Int) -> Bool {
  counts.rises == moves_in(steps, bit, 1) and counts.falls == moves_in(steps, bit, -1)
}

// The next more significant bit. After the top of a byte, a big-endian number goes on at the bottom
// of the byte before.
spec fn neighbor_above(bit: Int, order: ByteOrder) -> Int {
  if order is :big_endian and bit.floor_mod(8) == 7 { bit - 15 } else { bit + 1 }
}

// Whether every bit's counts with its neighbor are those of these steps, in either byte order.
spec fn are_pairs_exact(profile: Profile, steps: [Step]) -> Bool {
  every order: ByteOrder {
    every bit in 0..8 * profile.frame_size {
      is_pair_exact(
        profile.pair_above(bit, order),
        steps,
        profile.frame_size,
        bit,
        neighbor_above(bit, order),
      )
    }
  }
}

// There are counts exactly if the upper bit is in the frame.
spec fn is_pair_exact(
  found: PairCounts?,
  steps: [Step],
  size: Int,
  lower: Int,
  upper: Int,
) -> Bool {
  pair = found else return not (0 <= upper < 8 * size)
  0 <= upper < 8 * size
    and pair.with_rise == flips_along(steps, lower, 1, upper)
    and pair.with_fall == flips_along(steps, lower, -1, upper)
    and pair.same_way
      == steps.count(step => step.flipped(lower) and step.move(upper) == step.move(lower))
}

spec fn never_changed(frames: [List<u8>], bit: Int) -> Bool {
  every frame in frames { bit_of(frame, bit) == bit_of(frames[0], bit) }
}

// Whether a bit is set in just one frame of several, or in all but one.
spec fn differs_once(frames: [List<u8>], bit: Int) -> Bool {
  sets = frames.count(frame => bit_of(frame, bit) == 1)
  frames.size > 1 and (sets == 1 or sets == frames.size - 1)
}

spec fn always_flipped(steps: [Step], bit: Int) -> Bool {
  not steps.is_empty() and every step in steps { step.flipped(bit) }
}

spec fn always_mirrored(frames: [List<u8>], size: Int, mirror: Mirror) -> Bool {
  mirror.source < mirror.bit < 8 * size and every frame in frames { is_mirrored(mirror, frame) }
}

// A guessed counter or a toggling bit says nothing about a single frame.
spec fn holds_in(pattern: Pattern, frame: [u8]) -> Bool {
  match pattern {
    :constant(constant) => bit_of(frame, constant.bit) == Int(constant.is_set)
    :mirror(mirror) => is_mirrored(mirror, frame)
    :counter(_) | :toggle(_) => true
    :stated(field) => not is_miss(field, none, frame)
  }
}

spec fn keeps_pace(field: Field, pace: Pace, step: Step) -> Bool {
  match pace {
    :every_frame(size) => moves_by(field, size, step)
    :some_frames(size) => moves_by(field, size, step) or moves_by(field, 0, step)
    :uneven => true
  }
}

spec fn is_steadiness_seen(field: Field, steps: [Step]) -> Bool {
  :counter(pace) = field.kind else return true
  pace is :every_frame(_) or every amount: Int {
    not every step in steps { moves_by(field, amount, step) }
  }
}

// A field wraps at its width.
spec fn moves_by(field: Field, amount: Int, step: Step) -> Bool {
  (field.value_in(step.before) + amount).floor_mod(1 << field.width) == field.value_in(step.after)
}

// A constant or a mirror says nothing about a step.
spec fn holds_across(pattern: Pattern, step: Step) -> Bool {
  match pattern {
    :constant(_) | :mirror(_) => true
    :counter(counter) => moves_by(counter.field, counter.step, step)
      or (counter.may_hold and moves_by(counter.field, 0, step))
    :toggle(toggle) => step.flipped(toggle.bit)
    :stated(field) => not is_miss(field, step.before, step.after)
  }
}

spec fn breaks(frame: [u8], pattern: Pattern, previous: List<u8>?) -> Bool {
  not holds_in(pattern, frame)
    or (previous is some(before) and not holds_across(pattern, Step { before, after: frame }))
}

// The last frame of the right size that a monitor was given, unless a break has come since.
spec fn last_checked(size: Int, calls: [Call]) -> List<u8>? {
  match try calls.last() {
    :check(frame) if frame.size == size => frame
    :check(_) | :forget(_) => last_checked(size, calls[..calls.size - 1])
    :mark_break => none
  }
}

spec fn is_mirrored(mirror: Mirror, frame: [u8]) -> Bool {
  source = bit_of(frame, mirror.source)
  bit_of(frame, mirror.bit) == if mirror.is_inverse { 1 - source } else { source }
}
