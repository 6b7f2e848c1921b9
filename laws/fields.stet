// The laws about guessed fields. That the fields cover the frame is a claim on `Layout`.

part of proved

// A guessed bit is in a constant field exactly if it had the same value in every frame.
pub proof fn constants_never_changed(size: FrameSize, stated: [StatedField], events: [Event]) {
  claim if layout_of(size, stated, events) returns layout {
    every field in layout.fields {
      every bit in 0..8 * size {
        if field.covers(bit) and field.kind is not :stated(_) {
          (field.kind is :constant(_)) == never_changed(frames_in(size, events), bit)
        }
      }
    }
  }

  sets_show_constants(size, stated, events)
}

// A constant field's value is the one that it had in every frame.
pub proof fn constants_have_their_values(size: FrameSize, stated: [StatedField], events: [Event]) {
  claim if layout_of(size, stated, events) returns layout {
    every field in layout.fields {
      every frame in frames_in(size, events) {
        if field.kind is :constant(value) { field.value_in(frame) == value }
      }
    }
  }

  constants_are_read(size, stated, events)
}

// A guessed bit that differs in just one frame, repeats aside, is a flag or is in a counter that
// has a step.
pub proof fn outliers_stay_apart(size: FrameSize, stated: [StatedField], events: [Event]) {
  claim if layout_of(size, stated, events) returns layout {
    every field in layout.fields {
      every bit in 0..8 * size {
        if field.covers(bit) and differs_once(fresh_frames_in(size, events), bit) {
          field.kind is :flag | :counter(:every_frame(_) | :some_frames(_)) | :stated(_)
        }
      }
    }
  }
}
