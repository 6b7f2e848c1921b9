// Why a count of sets shows which bits are constant, and what a constant field held.

part of proved

proof fn sets_show_constants(size: FrameSize, stated: [StatedField], events: [Event]) {
  spec frames = frames_in(size, events)

  claim if profile_of(size, stated, events) returns profile {
    every bit in 0..8 * size { profile.is_constant(bit) == never_changed(frames, bit) }
  }

  claim if profile_of(size, stated, events) returns profile {
    every bit in 0..8 * size {
      if not frames.is_empty() and never_changed(frames, bit) {
        (profile.bits[bit].sets > 0) == (bit_of(frames[0], bit) == 1)
      }
    }
  }
}

proof fn constants_are_read(size: FrameSize, stated: [StatedField], events: [Event]) {
  spec frames = frames_in(size, events)

  claim if layout_of(size, stated, events) returns layout {
    every field in layout.fields {
      every frame in frames {
        if field.kind is :constant(value) { field.value_in(frame) == value }
      }
    }
  }

  sets_show_constants(size, stated, events)
  if profile_of(size, stated, events) returns profile
      and layout_of(size, stated, events) returns layout {
    prove every field in layout.fields {
      every frame in frames {
        if field.kind is :constant(value) { field.value_in(frame) == value }
      }
    } by {
      if field.kind is :constant(_) { constant_is_read(profile, field, frame, field.width) }
    }
  }
}

proof fn constant_is_read(profile: Profile, field: Field, frame: [u8], count: Int) {
  require field.byte_order is none
  require every bit in field.low_bit..field.low_bit + count {
    bit < profile.bits.size and (profile.bits[bit].sets > 0) == (bit_of(frame, bit) == 1)
  }

  claim field.low_value(frame, count) == ever_set(profile, field.low_bit, count)
}
