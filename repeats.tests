// Frames that equal the one before, as when an instrument is polled faster than it updates.
import ./profile { Profile }
import ./signals { layout_of }
import ./stating { kinds }
import ./streams { Run, profile_runs, without_repeats }

test "a break parts two equal frames, and a refused frame doesn't" {
  var profile = Profile.new(1)
  for value in [u8(1), 1, 5] { profile.add([value]) }
  expect profile.add([5, 5]) fails _
  profile.add([5])
  profile.mark_break()
  for value in [u8(5), 5, 21, 5] { profile.add([value]) }
  expect profile.frame_count == 8 and profile.repeat_count == 3
}

test "every frame of an idle instrument but the first is a repeat" {
  expect Profile.new(2).repeat_count == 0
  frames: Run = List.filled(500, [0x12, 0x34])
  expect profile_runs(2, [frames]).repeat_count == 499
  expect kinds(layout_of(frames)) == ["0-7: constant 0x12", "8-15: constant 0x34"]
}

test "a frame that differs in any one bit isn't a repeat" {
  bit = each(0, 7, 63, 64, 256, 79_999)
  first = List.filled(10_000, u8(0xff))
  var second = copy first
  second[bit / 8] ^= 1 << (bit % 8)
  expect profile_runs(10_000, [[first, second, second, first]]).repeat_count == 1
}

// With only four frames to choose from, there are plenty of repeats.
test "the count of repeats matches a model that keeps every frame" (flags: List<List<[Bool; 2]>>) {
  runs: List<Run> = flags.map(run => run.map(frame => frame.map(flag => u8(Int(flag)))))
  profile = profile_runs(2, runs)
  expect profile.frame_count == runs.sum(run => run.size)
  expect profile.frame_count - profile.repeat_count == without_repeats(runs).sum(run => run.size)
}
