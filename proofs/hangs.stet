// Why a counter's step can stand in for the pattern of a bit in it that toggles.
//
// That bit changed the counter in every step. So the counter never held, and its step isn't a whole
// turn, and a repeated frame breaks it.

part of proved

proof fn hang_breaks_step(field: Field, steps: [Step], bit: Int, frame: List<u8>) {
  require field.covers(bit), always_flipped(steps, bit), is_steadiness_seen(field, steps)
  require every step in steps {
    if field.kind is :counter(pace) { keeps_pace(field, pace, step) }
  }

  claim field.kind is not :counter(:some_frames(_))
  claim if field.kind is :counter(:every_frame(amount)) {
    not moves_by(field, amount, Step { before: frame, after: frame })
  }

  // This is where the bit lies in the field.
  place = rank(bit, field.byte_order else :little_endian)
    - rank(field.low_bit, field.byte_order else :little_endian)
  prove every step in steps { gain(field, step, field.width) != 0 } by {
    flip_changes_value(field, step, place, field.width)
  }

  // A counter that never held always moved by one amount, so it isn't one that's allowed to hold.
  if field.kind is :counter(:some_frames(amount)) {
    prove every step in steps { moves_by(field, amount, step) }
  }

  if field.kind is :counter(:every_frame(amount)) { difference_is_amount(field, steps[0], amount) }
}

proof fn flip_changes_value(field: Field, step: Step, place: Int, count: Int) {
  require 0 <= place < count, step.flipped(field.bit_at(place))

  claim gain(field, step, count) != 0

  if place < count - 1 { flip_changes_value(field, step, place, count - 1) }
}
