// Checks later frames against a layout's patterns.
import ./bits { FrameSize, WrongSize }
import ./layout { Layout }
import ./pattern { Pattern }

pub type Monitor {
  pub readonly frame_size: FrameSize,
  pub readonly patterns: List<Pattern>,

  // The frame that the next one will be compared with. It's none at the start and after a break.
  pub readonly previous: List<u8>?,
}
  claim every pattern in @patterns { pattern.fits(@frame_size) }
  claim if @previous is some(frame) { frame.size == @frame_size }

// The monitor's first frame is taken to follow a break.
pub fn Monitor.new(layout: Layout) -> Monitor {
  claim result.frame_size == layout.frame_size
  claim result.patterns == layout.patterns and result.previous is none

  Monitor { frame_size: layout.frame_size, patterns: layout.patterns, previous: none }
}

// Returns the patterns that the next frame breaks. They stay in force for the frames after it.
pub fn Monitor.check(edit self, frame: [u8]) -> List<Pattern> fails WrongSize {
  claim never panics
  claim fails == (frame.size != @frame_size)
  claim if fails { identical(self, old self) }
  claim if succeeds {
    identical(self, Monitor { ..old self, previous: frame })
      and result == @patterns.filter(pattern => pattern.is_broken_by(old @previous, frame))
  }

  if frame.size != @frame_size { fail WrongSize { expected: @frame_size, found: frame.size } }
  broken = @patterns.filter(pattern => pattern.is_broken_by(@previous, frame))
  @previous = frame
  broken
}

// Declares that the next frame doesn't follow the last one, so its counters and toggling bits may
// be anywhere.
pub fn Monitor.mark_break(edit self) {
  claim identical(self, Monitor { ..old self, previous: none })

  @previous = none
}

// Stops checking a pattern that turned out to be an accident, such as a counter's top bit that was
// constant only because the counter hadn't reached it yet.
pub fn Monitor.forget(edit self, pattern: Pattern) {
  claim @patterns == (old @patterns).filter(other => other != pattern)

  // It isn't a break, so the next frame is still compared with the last.
  claim identical(self, Monitor { ..old self, patterns: @patterns })

  @patterns.retain(other => other != pattern)
}
