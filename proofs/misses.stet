// Why a count of misses says whether a stated rule held throughout a stream.

part of proved

// A field's own count of misses has no bearing on which frames break its rule.
proof fn alike_miss_together(field: Field, other: Field, previous: List<u8>?, frame: [u8]) {
  require are_alike(field, other)

  claim is_miss(field, previous, frame) == is_miss(other, previous, frame)
}

proof fn alike_miss_as_often(field: Field, other: Field, size: Int, events: [Event]) {
  require are_alike(field, other)

  claim misses_in(field, size, events) == misses_in(other, size, events)

  last = events.last() else return
  earlier = events[..events.size - 1]
  alike_miss_as_often(field, other, size, earlier)
  if last is :frame(frame) {
    alike_miss_together(field, other, latest_in(size, earlier), frame)
  }
}

proof fn rule_held(field: Field, size: Int, events: [Event]) {
  require misses_in(field, size, events) == 0

  claim every frame in frames_in(size, events) { not is_miss(field, none, frame) }
  claim every step in steps_in(size, events) { not is_miss(field, step.before, step.after) }

  if not events.is_empty() { rule_held(field, size, events[..events.size - 1]) }
}
