// The laws about what a profile counts.

part of proved

// Every bit's sets, rises, falls and flips are exact, and so are its counts with its neighbor in
// either byte order. No step spans a break, so none of those counts a flip across one.
pub proof fn counts_are_exact(size: FrameSize, stated: [StatedField], events: [Event]) {
  spec frames = frames_in(size, events)
  spec steps = steps_in(size, events)

  claim if profile_of(size, stated, events) returns profile {
    profile.frame_count == frames.size and profile.step_count == steps.size
  }

  claim if profile_of(size, stated, events) returns profile {
    every bit in 0..8 * size {
      profile.bits[bit].sets == frames.count(frame => bit_of(frame, bit) == 1)
        and are_flips_exact(profile.bits[bit], steps, bit)
        and profile.bits[bit].flips() == steps.count(step => step.flipped(bit))
    }
  }

  claim if profile_of(size, stated, events) returns profile {
    profile.frame_size == size and are_pairs_exact(profile, steps)
  }
}

// The count of repeats is exact.
pub proof fn repeats_are_exact(size: FrameSize, stated: [StatedField], events: [Event]) {
  claim if profile_of(size, stated, events) returns profile {
    profile.repeat_count == repeats_in(size, events)
  }
}

// A repeat changes no flips, and no other tally that a guess goes by.
pub fn repeat_last(edit profile: Profile) {
  claim profile.fresh_step_count() == (old profile).fresh_step_count()
  claim every bit in 0..profile.bits.size {
    profile.bits[bit].rises == old profile.bits[bit].rises
      and profile.bits[bit].falls == old profile.bits[bit].falls
      and profile.is_constant(bit) == (old profile).is_constant(bit)
      and profile.is_outlier(bit) == (old profile).is_outlier(bit)
      and (profile.bits[bit].sets > 0) == (old profile.bits[bit].sets > 0)
  }

  claim every order: ByteOrder {
    every bit in 0..profile.bits.size {
      profile.pair_above(bit, order) == (old profile).pair_above(bit, order)
    }
  }

  claim succeeds
    and profile.repeat_count == old profile.repeat_count + Int(old profile.previous is not none)

  if profile.previous is some(last) { profile.add(last) }
}
