// Why a profile's tallies are those of its stream: each event keeps them so.

part of proved

// With an empty list, `Profile.with_fields` is proved to be `Profile.new`, so the laws cover both.
pub fn profile_of(size: FrameSize, stated: [StatedField], events: [Event]) -> Profile {
  claim fails == not is_acceptable(stated, size)
  claim if succeeds { result.frame_size == size }
  claim if succeeds { result.frame_count == frames_in(size, events).size }
  claim if succeeds {
    every bit in 0..8 * size {
      result.bits[bit].sets == frames_in(size, events).count(frame => bit_of(frame, bit) == 1)
    }
  }

  claim if succeeds { result.step_count == steps_in(size, events).size }
  claim if succeeds { result.repeat_count == repeats_in(size, events) }
  claim if succeeds {
    every bit in 0..8 * size {
      result.is_outlier(bit) == differs_once(fresh_frames_in(size, events), bit)
        and not (result.is_outlier(bit) and result.is_constant(bit))
    }
  }

  claim if succeeds {
    every bit in 0..8 * size {
      are_flips_exact(result.bits[bit], steps_in(size, events), bit)
    }
  }

  claim if succeeds {
    every bit in 0..8 * size {
      result.bits[bit].flips() == steps_in(size, events).count(step => step.flipped(bit))
    }
  }

  claim if succeeds { are_pairs_exact(result, steps_in(size, events)) }

  claim if succeeds {
    every frame in frames_in(size, events) { result.mirrors_hold_in(frame) }
  }

  claim if succeeds {
    every mirror: Mirror {
      if always_mirrored(frames_in(size, events), size, mirror) { result.allows(mirror) }
    }
  }

  // Each stated field's misses are exact.
  claim if succeeds { are_as_stated(result.stated_fields(), stated) }
  claim if succeeds {
    every field in result.stated_fields() { has_exact_misses(field, size, events) }
  }

  var profile = Profile.with_fields(size, stated)
  spec initial = profile.stated.fields
  for at, event in events {
    invariant profile.stated.fields.size == initial.size
    invariant every index, field in profile.stated.fields {
      are_alike(field, initial[index]) and has_exact_misses(field, size, events[..at])
    }

    invariant profile.frame_size == size
    invariant profile.frame_count == frames_in(size, events[..at]).size
    invariant profile.previous == latest_in(size, events[..at])
    invariant every bit in 0..8 * size {
      profile.bits[bit].sets
        == frames_in(size, events[..at]).count(frame => bit_of(frame, bit) == 1)
    }

    invariant profile.step_count == steps_in(size, events[..at]).size
    invariant profile.repeat_count == repeats_in(size, events[..at])
    invariant profile.frame_count - profile.repeat_count == fresh_frames_in(size, events[..at]).size
    invariant every bit in 0..8 * size {
      profile.repeat_sets[bit] <= profile.repeat_count
        and profile.bits[bit].sets - profile.repeat_sets[bit]
          == fresh_frames_in(size, events[..at]).count(frame => bit_of(frame, bit) == 1)
    }

    invariant every bit in 0..8 * size {
      are_flips_exact(profile.bits[bit], steps_in(size, events[..at]), bit)
    }

    invariant every bit in 0..8 * size {
      profile.bits[bit].flips() == steps_in(size, events[..at]).count(step => step.flipped(bit))
    }

    invariant are_pairs_exact(profile, steps_in(size, events[..at]))

    invariant every frame in frames_in(size, events[..at]) { profile.mirrors_hold_in(frame) }
    invariant every mirror: Mirror {
      if always_mirrored(frames_in(size, events[..at]), size, mirror) { profile.allows(mirror) }
    }

    spec before = profile.stated.fields
    match event {
      :frame(frame) => profile.add(frame) catch _ {}
      :break_in_stream => profile.mark_break()
    }

    // The proof about pairs is much quicker with the step's two frames at hand.
    prove if event is :frame(after)
        and after.size == size
        and latest_in(size, events[..at]) is some(last) {
      steps_in(size, events[..at + 1])
        == steps_in(size, events[..at]) + [Step { before: last, after }]
    } else {
      steps_in(size, events[..at + 1]) == steps_in(size, events[..at])
    }

    prove every index, field in profile.stated.fields {
      has_exact_misses(field, size, events[..at + 1])
    } by {
      alike_miss_as_often(before[index], field, size, events[..at + 1])
    }
  }

  profile
}

// A profile knows which bits are stated.
proof fn stated_bits_are_known(size: FrameSize, stated: [StatedField], events: [Event]) {
  claim if profile_of(size, stated, events) returns profile {
    every bit: Int { profile.stated.has(bit) == is_stated(stated, bit) }
  }
}
