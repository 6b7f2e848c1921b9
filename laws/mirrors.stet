// The laws about bits that copy or invert one another.

part of proved

// A bit is listed as a copy or an inverse only if it was one in every frame, and isn't constant.
pub proof fn mirrors_always_held(size: FrameSize, stated: [StatedField], events: [Event]) {
  spec frames = frames_in(size, events)

  claim if layout_of(size, stated, events) returns layout {
    every mirror in layout.mirrors {
      always_mirrored(frames, size, mirror) and not never_changed(frames, mirror.bit)
    }
  }
}

// Every changing bit that always mirrored an earlier one is listed, with the earliest as its
// source.
pub proof fn no_mirror_is_missed(size: FrameSize, stated: [StatedField], events: [Event]) {
  spec frames = frames_in(size, events)

  claim if layout_of(size, stated, events) returns layout {
    every mirror: Mirror {
      if always_mirrored(frames, size, mirror) and not never_changed(frames, mirror.bit) {
        any marked in layout.mirrors { marked.bit == mirror.bit and marked.source <= mirror.source }
      }
    }
  }
}
