// Why what counters.stet shows of a stream's steps is true of its fresh steps.
//
// No bit flips in a repeat, so the tallies of all the steps are also those of the rest.

part of proved

proof fn counter_held_between_repeats(profile: Profile, field: Field, steps: [Step]) {
  require has_right_number(field, profile), profile.step_count == steps.size
  require profile.repeat_count == steps.count(step => step.is_repeat())
  require every bit in 0..8 * profile.frame_size { are_flips_exact(profile.bits[bit], steps, bit) }
  require every order: ByteOrder {
    every bit in 0..8 * profile.frame_size {
      is_pair_exact(
        profile.pair_above(bit, order),
        steps,
        profile.frame_size,
        bit,
        neighbor_above(bit, order),
      )
    }
  }

  claim every step in steps {
    if field.kind is :counter(pace) { step.is_repeat() or keeps_pace(field, pace, step) }
  }

  claim is_steadiness_seen(field, fresh_among(steps))

  fresh_steps = fresh_among(steps)

  prove every order: ByteOrder {
    every bit in 0..8 * profile.frame_size {
      is_pair_exact(
        profile.pair_above(bit, order),
        fresh_steps,
        profile.frame_size,
        bit,
        neighbor_above(bit, order),
      )
    }
  } by {
    repeats_add_nothing(steps, bit, neighbor_above(bit, order))
  }

  counter_held(profile, field, fresh_steps)
}

proof fn repeats_add_nothing(steps: [Step], lower: Int, upper: Int) {
  spec fresh_steps = fresh_among(steps)

  claim moves_in(fresh_steps, lower, 1) == moves_in(steps, lower, 1)
  claim moves_in(fresh_steps, lower, -1) == moves_in(steps, lower, -1)
  claim flips_along(fresh_steps, lower, 1, upper) == flips_along(steps, lower, 1, upper)
  claim flips_along(fresh_steps, lower, -1, upper) == flips_along(steps, lower, -1, upper)
  claim fresh_steps.count(step => step.flipped(lower) and step.move(upper) == step.move(lower))
    == steps.count(step => step.flipped(lower) and step.move(upper) == step.move(lower))
}
