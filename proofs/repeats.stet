// Why what counters.stet shows of a stream's steps is true of its fresh steps.
//
// No bit flips in a repeat, so the tallies of all the steps are also those of the rest.

part of proved

proof fn counters_held(size: FrameSize, stated: [StatedField], events: [Event]) {
  spec steps = steps_in(size, events)

  claim if layout_of(size, stated, events) returns layout {
    every field in layout.fields { is_pace_true(field, steps) }
  }

  if profile_of(size, stated, events) returns profile
      and layout_of(size, stated, events) returns layout {
    prove every field in layout.fields { is_pace_true(field, steps) } by {
      counter_held_between_repeats(profile, field, steps)
    }
  }
}

proof fn counter_held_between_repeats(profile: Profile, field: Field, steps: [Step]) {
  require has_right_number(field, profile), profile.step_count == steps.size
  require profile.repeat_count == steps.count(step => step.is_repeat())
  require every bit in 0..8 * profile.frame_size { are_flips_exact(profile.bits[bit], steps, bit) }
  require are_pairs_exact(profile, steps)

  claim is_pace_true(field, steps)

  fresh_steps = fresh_among(steps)
  repeats_add_nothing(steps)
  counter_held(profile, field, fresh_steps)
}

proof fn repeats_add_nothing(steps: [Step]) {
  spec fresh_steps = fresh_among(steps)

  claim every bit: Int {
    moves_in(fresh_steps, bit, 1) == moves_in(steps, bit, 1)
      and moves_in(fresh_steps, bit, -1) == moves_in(steps, bit, -1)
  }

  claim every lower: Int {
    every upper: Int {
      flips_along(fresh_steps, lower, 1, upper) == flips_along(steps, lower, 1, upper)
        and flips_along(fresh_steps, lower, -1, upper) == flips_along(steps, lower, -1, upper)
        and fresh_steps.count(step => step.flipped(lower) and step.move(upper) == step.move(lower))
          == steps.count(step => step.flipped(lower) and step.move(upper) == step.move(lower))
    }
  }
}

spec fn is_pace_true(field: Field, steps: [Step]) -> Bool {
  is_steadiness_seen(field, fresh_among(steps)) and every step in steps {
    if field.kind is :counter(pace) { step.is_repeat() or keeps_pace(field, pace, step) }
  }
}
