// The terms in which the laws are written.
//
// They also use `bit_of`, `Field.covers`, `Field.value_in`, `has_counter_for`,
// `is_in_watched_counter`, `is_miss`, `is_acceptable` and `is_as_stated`. None of those calls the
// package's code, and nor does any term here, except to get the answer that it judges.

part of proved

// The frames that have the right size.
spec fn frames_in(size: Int, events: [Event]) -> [List<u8>] {
  last = events.last() else return []
  earlier = frames_in(size, events[..events.size - 1])
  if last is :frame(frame) and frame.size == size { earlier + [frame] } else { earlier }
}

// The fresh ones, which aren't repeats.
spec fn fresh_frames_in(size: Int, events: [Event]) -> [List<u8>] {
  last = events.last() else return []
  earlier = events[..events.size - 1]
  if last is :frame(frame) and frame.size == size and latest_in(size, earlier) != some(frame) {
    fresh_frames_in(size, earlier) + [frame]
  } else {
    fresh_frames_in(size, earlier)
  }
}

// The last frame of the right size, unless a break has come since.
spec fn latest_in(size: Int, events: [Event]) -> List<u8>? {
  :frame(frame) = try events.last() else return none
  if frame.size == size { frame } else { latest_in(size, events[..events.size - 1]) }
}

// How many of the frames of the right size broke a stated field's rule.
spec fn misses_in(field: Field, size: Int, events: [Event]) -> Int {
  claim result >= 0

  last = events.last() else return 0
  earlier = events[..events.size - 1]
  misses_in(field, size, earlier) + Int(
    last is :frame(frame) and frame.size == size and is_miss(field, latest_in(size, earlier), frame)
  )
}

spec fn has_exact_misses(field: Field, size: Int, events: [Event]) -> Bool {
  field.kind is :stated(stated)
    and stated.misses == misses_in(field, size, events)
    and field.misses() == stated.misses
}

spec fn is_stated(stated: [StatedField], bit: Int) -> Bool {
  any given in stated { given.covers(bit) }
}

// Two frames in a row, with no break between them.
spec data Step { before: List<u8>, after: List<u8> }

spec fn steps_in(size: Int, events: [Event]) -> [Step] {
  last = events.last() else return []
  earlier = events[..events.size - 1]
  if last is :frame(after) and after.size == size and latest_in(size, earlier) is some(before) {
    steps_in(size, earlier) + [Step { before, after }]
  } else {
    steps_in(size, earlier)
  }
}

spec fn Step.is_repeat(self) -> Bool { @before == @after }

spec fn repeats_in(size: Int, events: [Event]) -> Int {
  steps_in(size, events).count(step => step.is_repeat())
}

spec fn fresh_among(steps: [Step]) -> [Step] { steps.filter(step => not step.is_repeat()) }

// It's 1 if the bit rose, -1 if it fell, and otherwise 0.
spec fn Step.move(self, bit: Int) -> Int { bit_of(@after, bit) - bit_of(@before, bit) }

spec fn Step.flipped(self, bit: Int) -> Bool { @move(bit) != 0 }

spec fn moves_in(steps: [Step], bit: Int, way: Int) -> Int {
  steps.count(step => step.move(bit) == way)
}

// How often the upper bit flipped when the lower moved this way.
spec fn flips_along(steps: [Step], lower: Int, way: Int, upper: Int) -> Int {
  steps.count(step => step.move(lower) == way and step.flipped(upper))
}

spec fn are_flips_exact(counts: BitCounts, steps: [Step], bit: Int) -> Bool {
  counts.rises == moves_in(steps, bit, 1) and counts.falls == moves_in(steps, bit, -1)
}

// The next more significant bit. After the top of a byte, a big-endian number goes on at the bottom
// of the byte before.
spec fn neighbor_above(bit: Int, order: ByteOrder) -> Int {
  if order is :big_endian and bit.floor_mod(8) == 7 { bit - 15 } else { bit + 1 }
}

// Whether every bit's counts with its neighbor are those of these steps, in either byte order.
spec fn are_pairs_exact(profile: Profile, steps: [Step]) -> Bool {
  every order: ByteOrder {
    every bit in 0..8 * profile.frame_size {
      is_pair_exact(
        profile.pair_above(bit, order),
        steps,
        profile.frame_size,
        bit,
        neighbor_above(bit, order),
      )
    }
  }
}

// There are counts exactly if the upper bit is in the frame.
spec fn is_pair_exact(
  found: PairCounts?,
  steps: [Step],
  size: Int,
  lower: Int,
  upper: Int,
) -> Bool {
  pair = found else return not (0 <= upper < 8 * size)
  0 <= upper < 8 * size
    and pair.with_rise == flips_along(steps, lower, 1, upper)
    and pair.with_fall == flips_along(steps, lower, -1, upper)
    and pair.same_way
      == steps.count(step => step.flipped(lower) and step.move(upper) == step.move(lower))
}

spec fn never_changed(frames: [List<u8>], bit: Int) -> Bool {
  every frame in frames { bit_of(frame, bit) == bit_of(frames[0], bit) }
}

// Whether a bit is set in just one frame of several, or in all but one.
spec fn differs_once(frames: [List<u8>], bit: Int) -> Bool {
  sets = frames.count(frame => bit_of(frame, bit) == 1)
  frames.size > 1 and (sets == 1 or sets == frames.size - 1)
}

spec fn always_flipped(steps: [Step], bit: Int) -> Bool {
  not steps.is_empty() and every step in steps { step.flipped(bit) }
}

spec fn always_mirrored(frames: [List<u8>], size: Int, mirror: Mirror) -> Bool {
  mirror.source < mirror.bit < 8 * size and every frame in frames { is_mirrored(mirror, frame) }
}

// A guessed counter or a toggling bit says nothing about a single frame.
spec fn holds_in(pattern: Pattern, frame: [u8]) -> Bool {
  match pattern {
    :constant(constant) => bit_of(frame, constant.bit) == Int(constant.is_set)
    :mirror(mirror) => is_mirrored(mirror, frame)
    :counter(_) | :toggle(_) => true
    :stated(field) => not is_miss(field, none, frame)
  }
}

spec fn keeps_pace(field: Field, pace: Pace, step: Step) -> Bool {
  match pace {
    :every_frame(size) => moves_by(field, size, step)
    :some_frames(size) => moves_by(field, size, step) or moves_by(field, 0, step)
    :uneven => true
  }
}

spec fn is_steadiness_seen(field: Field, steps: [Step]) -> Bool {
  :counter(pace) = field.kind else return true
  pace is :every_frame(_) or every amount: Int {
    not every step in steps { moves_by(field, amount, step) }
  }
}

// A field wraps at its width.
spec fn moves_by(field: Field, amount: Int, step: Step) -> Bool {
  (field.value_in(step.before) + amount).floor_mod(1 << field.width) == field.value_in(step.after)
}

// A constant or a mirror says nothing about a step.
spec fn holds_across(pattern: Pattern, step: Step) -> Bool {
  match pattern {
    :constant(_) | :mirror(_) => true
    :counter(counter) => moves_by(counter.field, counter.step, step)
      or (counter.may_hold and moves_by(counter.field, 0, step))
    :toggle(toggle) => step.flipped(toggle.bit)
    :stated(field) => not is_miss(field, step.before, step.after)
  }
}

spec fn breaks(frame: [u8], pattern: Pattern, previous: List<u8>?) -> Bool {
  not holds_in(pattern, frame)
    or (previous is some(before) and not holds_across(pattern, Step { before, after: frame }))
}

// The last frame of the right size that a monitor was given, unless a break has come since.
spec fn last_checked(size: Int, calls: [Call]) -> List<u8>? {
  match try calls.last() {
    :check(frame) if frame.size == size => frame
    :check(_) | :forget(_) => last_checked(size, calls[..calls.size - 1])
    :mark_break => none
  }
}

spec fn is_mirrored(mirror: Mirror, frame: [u8]) -> Bool {
  source = bit_of(frame, mirror.source)
  bit_of(frame, mirror.bit) == if mirror.is_inverse { 1 - source } else { source }
}
