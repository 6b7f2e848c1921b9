// Short ways to profile frames, and to see what the package makes of them.
import ../../field { Field }
import ../../layout { Layout }
import ../../monitor { Monitor }
import ../../pattern { Pattern }
import ../../profile { Profile }
import ../../stated { StatedField }
import ./signals { Signal, pack }
import ./streams { Run }

fn with_runs(take profile: Profile, runs: [Run]) -> Profile {
  for run in runs {
    for frame in run { profile.add(frame) }
    profile.mark_break()
  }

  profile
}

pub fn profile_runs(size: Int, runs: [Run]) -> Profile { with_runs(Profile.new(size), runs) }

pub fn stated_profile(size: Int, stated: [StatedField], runs: [Run]) -> Profile {
  with_runs(Profile.with_fields(size, stated), runs)
}

pub fn layout_of(frames: [List<u8>]) -> Layout {
  Layout.propose(profile_runs(frames[0].size, [copy frames]))
}

pub fn stated_layout(stated: [StatedField], frames: [List<u8>]) -> Layout {
  Layout.propose(stated_profile(frames[0].size, stated, [copy frames]))
}

pub fn fields_of(signals: [Signal]) -> List<Field> {
  layout_of(pack(:little_endian, signals)).fields
}

// The fields that the frames get when they're followed by a zero and a clock. No frame is then a
// repeat, so the guesses see every pause.
pub fn fields_beside_clock(frames: [List<u8>]) -> List<Field> {
  clocked = List.filled_by(frames.size, at => frames[at] + [0, u8.wrap(at)])
  layout_of(clocked).fields.filter(field => field.low_bit < 8 * frames[0].size)
}

// Each field's bits and kind, as in "0-7: counter, step 1".
pub fn kinds(layout: Layout) -> List<Text> {
  layout.fields.map(field => "{field.bits_text()}: {field.kind}")
}

pub fn printed(patterns: [Pattern]) -> List<Text> { patterns.map(pattern => "{pattern}") }

// What a new monitor reports for each of the frames.
pub fn reports(layout: Layout, frames: [List<u8>]) -> List<List<Text>> {
  var monitor = Monitor.new(layout)
  frames.map(frame => printed(monitor.check(frame)))
}

// Expects a new monitor to report none of the frames.
pub fn expect_quiet_replay(layout: Layout, runs: [Run]) {
  var monitor = Monitor.new(layout)
  for run in runs {
    for frame in run { expect monitor.check(frame) == [] }
    monitor.mark_break()
  }
}
