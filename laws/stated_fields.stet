// The laws about stated fields. Which lists are refused is a claim on `Profile.with_fields`.

part of proved

// Each stated field is there as it was stated, and no other is called stated.
pub proof fn fields_are_as_stated(size: FrameSize, stated: [StatedField], events: [Event]) {
  claim if profile_of(size, stated, events) returns profile {
    are_as_stated(profile.stated_fields(), stated)
  }

  claim if layout_of(size, stated, events) returns layout {
    every given in stated {
      any field in layout.fields { is_as_stated(field, given) }
    }
  }

  claim if layout_of(size, stated, events) returns layout {
    every field in layout.fields {
      if field.kind is :stated(_) {
        any given in stated { is_as_stated(field, given) }
      }
    }
  }
}

// Each stated field's misses are exact, and a guessed field has none.
pub proof fn misses_are_exact(size: FrameSize, stated: [StatedField], events: [Event]) {
  claim if profile_of(size, stated, events) returns profile {
    every field in profile.stated_fields() { has_exact_misses(field, size, events) }
  }

  claim if layout_of(size, stated, events) returns layout {
    every field in layout.fields {
      if field.kind is :stated(_) {
        has_exact_misses(field, size, events)
      } else {
        field.misses() is none
      }
    }
  }
}
