// The laws about the steps of guessed counters.

part of proved

// If a guessed counter has a step, it moved by that step from each frame to the next, breaks and
// repeats aside.
pub proof fn steps_always_held(size: FrameSize, stated: [StatedField], events: [Event]) {
  claim if layout_of(size, stated, events) returns layout {
    every field in layout.fields {
      every step in steps_in(size, events) {
        if field.kind is :counter(pace) { step.is_repeat() or keeps_pace(field, pace, step) }
      }
    }
  }

  counters_held(size, stated, events)
}

// If a guessed counter always moved by the same amount, breaks and repeats aside, it's given a step
// and isn't said to hold.
pub proof fn no_step_is_missed(size: FrameSize, stated: [StatedField], events: [Event]) {
  claim if layout_of(size, stated, events) returns layout {
    every field in layout.fields {
      is_steadiness_seen(field, fresh_among(steps_in(size, events)))
    }
  }

  counters_held(size, stated, events)
}
