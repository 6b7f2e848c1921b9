// What a monitor reports.

part of proved

// Each pattern that a monitor checks held in every frame and every step that was profiled.
pub fn monitor_of(size: FrameSize, stated: [StatedField], events: [Event]) -> Monitor {
  claim fails == (not is_acceptable(stated, size) or frames_in(size, events).is_empty())
  claim if succeeds {
    every pattern in result.patterns {
      every frame in frames_in(size, events) { holds_in(pattern, frame) }
    }
  }

  claim if succeeds {
    every pattern in result.patterns {
      every step in steps_in(size, events) { holds_across(pattern, step) }
    }
  }

  proof patterns_held(size, stated, events)
  Monitor.new(layout_of(size, stated, events))
}

// What a new monitor reports when an instrument hangs, and sends the same frame again.
pub fn report_of_hang(
  size: FrameSize,
  stated: [StatedField],
  events: [Event],
  frame: [u8],
) -> List<Pattern> {
  claim fails
    == (not is_acceptable(stated, size) or frames_in(size, events).is_empty() or frame.size != size)

  // If any bit had always flipped, the hang is noticed, whatever that bit was taken for.
  claim every bit in 0..8 * size {
    if succeeds and always_flipped(steps_in(size, events), bit) { not result.is_empty() }
  }

  proof hang_breaks_a_pattern(size, stated, events, frame)
  var monitor = Monitor.new(layout_of(size, stated, events))
  _ = monitor.check(frame)
  check_frame(edit monitor, frame)
}

// Anything that a caller can do to a monitor. A frame may have any size.
pub type Call = check(List<u8>) | mark_break | forget(Pattern)

// What a monitor reports for a frame, after any calls.
pub fn report_after(layout: Layout, calls: [Call], frame: [u8]) -> List<Pattern> {
  spec size = layout.frame_size

  claim never panics
  claim fails == (frame.size != size)

  // It reports just the layout's patterns that the frame breaks, unless they've been forgotten.
  claim if succeeds {
    every pattern: Pattern {
      result.has(pattern)
        == (layout.patterns.has(pattern)
          and not calls.has(:forget(pattern))
          and breaks(frame, pattern, last_checked(size, calls)))
    }
  }

  // No bit has to flip in the first frame, or across a break.
  claim if succeeds and (calls.is_empty() or calls.last() == :mark_break) {
    every pattern in result { pattern is not :toggle(_) }
  }

  var monitor = Monitor.new(layout)
  for at, call in calls {
    invariant monitor.frame_size == size and monitor.previous == last_checked(size, calls[..at])
    invariant every pattern: Pattern {
      monitor.patterns.has(pattern)
        == (layout.patterns.has(pattern) and not calls[..at].has(:forget(pattern)))
    }

    match call {
      :check(earlier) => _ = monitor.check(earlier) catch _ { continue }
      :mark_break => monitor.mark_break()
      :forget(pattern) => monitor.forget(pattern)
    }
  }

  check_frame(edit monitor, frame)
}

// A pattern is reported exactly if the frame breaks it.
pub fn check_frame(edit monitor: Monitor, frame: [u8]) -> List<Pattern> {
  claim if succeeds {
    every pattern in monitor.patterns {
      result.has(pattern) == breaks(frame, pattern, old monitor.previous)
    }
  }

  monitor.check(frame)
}
