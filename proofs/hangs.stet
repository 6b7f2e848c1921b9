// Why a counter's step can stand in for the pattern of a bit in it that toggles.
//
// That bit changed the counter in every step. So the counter never held, and its step isn't a whole
// turn, and a repeated frame breaks it.

part of proved

proof fn hang_breaks_a_pattern(
  size: FrameSize,
  stated: [StatedField],
  events: [Event],
  frame: List<u8>,
) {
  claim if layout_of(size, stated, events) returns layout {
    every bit in 0..8 * size {
      if frame.size == size and always_flipped(steps_in(size, events), bit) {
        any pattern in layout.patterns { breaks(frame, pattern, frame) }
      }
    }
  }

  steps_always_held(size, stated, events)
  no_step_is_missed(size, stated, events)
  steps_are_watched(size, stated, events)
  toggles_are_watched(size, stated, events)
  if frame.size == size and layout_of(size, stated, events) returns layout {
    // If a bit always flipped, no frame was a repeat.
    prove every bit in 0..8 * size {
      if always_flipped(steps_in(size, events), bit) {
        repeats_in(size, events) == 0
          and fresh_among(steps_in(size, events)) == steps_in(size, events)
      }
    }

    // A stated counter's step isn't 0, and is less than a whole turn, so a repeat breaks its rule.
    prove every field in layout.fields {
      if field.kind is :stated(Stated { kind: :counter(_), misses: 0 }) {
        layout.patterns.has(:stated(field)) and is_miss(field, frame, frame)
      }
    }

    prove every field in layout.fields {
      every bit in 0..8 * size {
        if field.covers(bit) and always_flipped(steps_in(size, events), bit) {
          field.kind is not :counter(:some_frames(_))
            and if field.kind is :counter(:every_frame(amount)) {
              not moves_by(field, amount, Step { before: frame, after: frame })
            }
        }
      }
    } by {
      hang_breaks_step(field, steps_in(size, events), bit, frame)
    }
  }
}

proof fn hang_breaks_step(field: Field, steps: [Step], bit: Int, frame: List<u8>) {
  require field.covers(bit), always_flipped(steps, bit), is_steadiness_seen(field, steps)
  require every step in steps {
    if field.kind is :counter(pace) { keeps_pace(field, pace, step) }
  }

  claim field.kind is not :counter(:some_frames(_))
  claim if field.kind is :counter(:every_frame(amount)) {
    not moves_by(field, amount, Step { before: frame, after: frame })
  }

  // This is where the bit lies in the field.
  place = rank(bit, field.byte_order else :little_endian)
    - rank(field.low_bit, field.byte_order else :little_endian)
  prove every step in steps { gain(field, step, field.width) != 0 } by {
    flip_changes_value(field, step, place, field.width)
  }

  // A counter that never held always moved by one amount, so it isn't one that's allowed to hold.
  if field.kind is :counter(:some_frames(amount)) {
    prove every step in steps { moves_by(field, amount, step) }
  }

  if field.kind is :counter(:every_frame(amount)) { difference_is_amount(field, steps[0], amount) }
}

proof fn flip_changes_value(field: Field, step: Step, place: Int, count: Int) {
  require 0 <= place < count, step.flipped(field.bit_at(place))

  claim gain(field, step, count) != 0

  if place < count - 1 { flip_changes_value(field, step, place, count - 1) }
}
