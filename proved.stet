// The laws about whole streams. This file is only here for its proofs, and the package's users
// can't import it.
part laws/counts, laws/terms, laws/watching
part proofs/counters, proofs/hangs, proofs/misses, proofs/repeats, proofs/steady, proofs/tallies

import ./bits { ByteOrder, FrameSize, bit_of, rank }
import ./classify { are_links_of, ever_set, has_right_number }
import ./field { Field, Pace, Stated }
import ./layout { Layout }
import ./links { Link }
import ./mirrors { Mirror }
import ./monitor { Monitor }
import ./pace { digit_at, fits_addition, is_pace_of, is_step_of, low_step }
import ./pattern { ConstantBit, Pattern, TogglingBit, has_counter_for, is_in_watched_counter }
import ./profile { BitCounts, PairCounts, Profile }
import ./rules { is_miss }
import ./stated { StatedField, are_alike, are_as_stated, is_acceptable, is_as_stated }

// Anything that a caller can do to a profile. A frame may have any size.
pub type Event = frame(List<u8>) | break_in_stream

pub fn layout_of(size: FrameSize, stated: [StatedField], events: [Event]) -> Layout {
  spec frames = frames_in(size, events)
  spec fresh_steps = fresh_among(steps_in(size, events))

  claim fails == (not is_acceptable(stated, size) or frames.is_empty())

  // Each stated field is there as it was stated, and no other field is said to be stated.
  claim if succeeds {
    every given in stated {
      any field in result.fields { is_as_stated(field, given) }
    }
  }

  claim if succeeds {
    every field in result.fields {
      if field.kind is :stated(_) {
        has_exact_misses(field, size, events) and any given in stated { is_as_stated(field, given) }
      }
    }
  }

  claim if succeeds {
    every field in result.fields {
      if field.misses() is some(misses) {
        misses == misses_in(field, size, events)
      } else {
        field.kind is not :stated(_)
      }
    }
  }

  // A stated rule is a pattern exactly if no frame broke it.
  claim if succeeds {
    every field in result.fields {
      result.patterns.has(:stated(field))
        == (field.kind is :stated(Stated { kind: :counter(_) | :checksum(_), .. })
          and misses_in(field, size, events) == 0)
    }
  }

  // A guessed bit is in a constant field exactly if it has the same value in every frame.
  claim if succeeds {
    every field in result.fields {
      every bit in 0..8 * size {
        if field.covers(bit) and field.kind is not :stated(_) {
          (field.kind is :constant(_)) == never_changed(frames, bit)
        }
      }
    }
  }

  // A constant field's value is what it held in every frame.
  claim if succeeds {
    every field in result.fields {
      every frame in frames {
        if field.kind is :constant(value) { field.value_in(frame) == value }
      }
    }
  }

  // A guessed bit that differs in just one frame, repeats aside, is a flag or is in a counter that
  // has a step.
  claim if succeeds {
    every field in result.fields {
      every bit in 0..8 * size {
        if field.covers(bit) and differs_once(fresh_frames_in(size, events), bit) {
          field.kind is :flag | :counter(:every_frame(_) | :some_frames(_)) | :stated(_)
        }
      }
    }
  }

  // A counter's step held in every step of the stream but the repeats.
  claim if succeeds {
    every field in result.fields {
      every step in steps_in(size, events) {
        if field.kind is :counter(pace) { step.is_repeat() or keeps_pace(field, pace, step) }
      }
    }
  }

  // A counter that always moved by one amount, repeats aside, is given a step and isn't said to
  // hold.
  claim if succeeds {
    every field in result.fields { is_steadiness_seen(field, fresh_steps) }
  }

  // A bit is marked as a copy or an inverse only if it was one in every frame, and isn't constant.
  claim if succeeds {
    every mirror in result.mirrors {
      always_mirrored(frames, size, mirror) and not never_changed(frames, mirror.bit)
    }
  }

  // A changing bit that always copied or inverted an earlier one is marked, with the earliest.
  claim if succeeds {
    every mirror: Mirror {
      if always_mirrored(frames, size, mirror) and not never_changed(frames, mirror.bit) {
        any marked in result.mirrors { marked.bit == mirror.bit and marked.source <= mirror.source }
      }
    }
  }

  // No constant or mirror that names a stated bit is a pattern.
  claim if succeeds {
    every pattern in result.patterns {
      match pattern {
        :constant(constant) => not is_stated(stated, constant.bit)
        :mirror(mirror) => result.mirrors.has(mirror)
          and not is_stated(stated, mirror.bit)
          and not is_stated(stated, mirror.source)
        :counter(_) | :toggle(_) => true
        :stated(field) => result.fields.has(field)
      }
    }
  }

  // The patterns include every other bit that never changed, every other mirror, and each step.
  claim if succeeds {
    every bit in 0..8 * size {
      if never_changed(frames, bit) and not is_stated(stated, bit) {
        result.patterns.has(:constant(ConstantBit { bit, is_set: bit_of(frames[0], bit) == 1 }))
      }
    }
  }

  claim if succeeds {
    every mirror in result.mirrors {
      is_stated(stated, mirror.bit)
        or is_stated(stated, mirror.source)
        or result.patterns.has(:mirror(mirror))
    }
  }

  claim if succeeds {
    every field in result.fields {
      has_counter_for(result.patterns, field, repeats_in(size, events) > 0)
    }
  }

  // A bit is said to toggle exactly if it flipped in every step, and no counter's step covers it.
  claim if succeeds {
    every bit in 0..8 * size {
      result.patterns.has(:toggle(TogglingBit { bit }))
        == (always_flipped(steps_in(size, events), bit)
          and not is_in_watched_counter(result.fields, bit))
    }
  }

  profile = profile_of(size, stated, events)
  prove every bit: Int { profile.stated.has(bit) == is_stated(stated, bit) }
  prove every bit in 0..8 * size { profile.is_constant(bit) == never_changed(frames, bit) }
  prove every bit in 0..8 * size {
    if not frames.is_empty() and never_changed(frames, bit) {
      (profile.bits[bit].sets > 0) == (bit_of(frames[0], bit) == 1)
    }
  }

  prove every bit in 0..8 * size {
    profile.toggles(bit) == always_flipped(steps_in(size, events), bit)
  }

  layout = Layout.propose(profile)

  prove every field in layout.fields {
    every frame in frames {
      if field.kind is :constant(value) { field.value_in(frame) == value }
    }
  } by {
    if field.kind is :constant(_) { constant_is_read(profile, field, frame, field.width) }
  }

  prove every field in layout.fields {
    every step in steps_in(size, events) {
      if field.kind is :counter(pace) { step.is_repeat() or keeps_pace(field, pace, step) }
    }
  } by {
    counter_held_between_repeats(profile, field, steps_in(size, events))
  }

  prove every field in layout.fields { is_steadiness_seen(field, fresh_steps) } by {
    counter_held_between_repeats(profile, field, steps_in(size, events))
  }

  layout
}

proof fn constant_is_read(profile: Profile, field: Field, frame: [u8], count: Int) {
  require field.byte_order is none
  require every bit in field.low_bit..field.low_bit + count {
    bit < profile.bits.size and (profile.bits[bit].sets > 0) == (bit_of(frame, bit) == 1)
  }

  claim field.low_value(frame, count) == ever_set(profile, field.low_bit, count)
}
