// The laws about which patterns a layout has.

part of proved

// Each constant bit and each listed mirror is a pattern, unless it names a stated bit.
pub proof fn constants_and_mirrors_are_watched(
  size: FrameSize,
  stated: [StatedField],
  events: [Event],
) {
  spec frames = frames_in(size, events)

  claim if layout_of(size, stated, events) returns layout {
    every bit in 0..8 * size {
      if never_changed(frames, bit) and not is_stated(stated, bit) {
        layout.patterns.has(:constant(ConstantBit { bit, is_set: bit_of(frames[0], bit) == 1 }))
      }
    }
  }

  claim if layout_of(size, stated, events) returns layout {
    every mirror in layout.mirrors {
      is_stated(stated, mirror.bit)
        or is_stated(stated, mirror.source)
        or layout.patterns.has(:mirror(mirror))
    }
  }

  sets_show_constants(size, stated, events)
  stated_bits_are_known(size, stated, events)
}

// No constant or mirror that names a stated bit is a pattern, and nor is a mirror or a stated field
// that the layout doesn't list.
pub proof fn no_pattern_is_out_of_place(size: FrameSize, stated: [StatedField], events: [Event]) {
  claim if layout_of(size, stated, events) returns layout {
    every pattern in layout.patterns {
      match pattern {
        :constant(constant) => not is_stated(stated, constant.bit)
        :mirror(mirror) => layout.mirrors.has(mirror)
          and not is_stated(stated, mirror.bit)
          and not is_stated(stated, mirror.source)
        :counter(_) | :toggle(_) => true
        :stated(field) => layout.fields.has(field)
      }
    }
  }

  stated_bits_are_known(size, stated, events)
}

// Each guessed step is a pattern, which lets its counter hold exactly if the counter's kind says so
// or there was a repeat.
pub proof fn steps_are_watched(size: FrameSize, stated: [StatedField], events: [Event]) {
  claim if layout_of(size, stated, events) returns layout {
    every field in layout.fields {
      has_counter_for(layout.patterns, field, repeats_in(size, events) > 0)
    }
  }
}

// A bit has a toggling pattern exactly if it toggled, and isn't in a guessed counter that has a
// step or a stated one with no misses.
pub proof fn toggles_are_watched(size: FrameSize, stated: [StatedField], events: [Event]) {
  claim if layout_of(size, stated, events) returns layout {
    every bit in 0..8 * size {
      layout.patterns.has(:toggle(TogglingBit { bit }))
        == (always_flipped(steps_in(size, events), bit)
          and not is_in_watched_counter(layout.fields, bit))
    }
  }
}

// A stated counter or checksum is a pattern exactly if it had no misses.
pub proof fn kept_rules_are_watched(size: FrameSize, stated: [StatedField], events: [Event]) {
  claim if layout_of(size, stated, events) returns layout {
    every field in layout.fields {
      layout.patterns.has(:stated(field))
        == (field.kind is :stated(Stated { kind: :counter(_) | :checksum(_), .. })
          and misses_in(field, size, events) == 0)
    }
  }
}
