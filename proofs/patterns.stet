// Why each of a layout's patterns held: there's a law for each kind.

part of proved

proof fn patterns_held(size: FrameSize, stated: [StatedField], events: [Event]) {
  claim if layout_of(size, stated, events) returns layout {
    every pattern in layout.patterns {
      every frame in frames_in(size, events) { holds_in(pattern, frame) }
        and every step in steps_in(size, events) { holds_across(pattern, step) }
    }
  }

  sets_show_constants(size, stated, events)
  mirrors_always_held(size, stated, events)
  steps_always_held(size, stated, events)
  toggles_are_watched(size, stated, events)
  kept_rules_are_watched(size, stated, events)
  if layout_of(size, stated, events) returns layout {
    prove every field in layout.fields {
      if layout.patterns.has(:stated(field)) {
        every frame in frames_in(size, events) { not is_miss(field, none, frame) }
          and every step in steps_in(size, events) { not is_miss(field, step.before, step.after) }
      }
    } by {
      rule_held(field, size, events)
    }
  }
}
