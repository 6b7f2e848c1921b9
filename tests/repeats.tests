// Frames that equal the one before, as when an instrument is polled faster than it updates.
import ../layout { Layout }
import ../profile { Profile }
import ./helpers/fields { checksum, counter }
import ./helpers/layouts { kinds, layout_of, printed, profile_runs, reports, stated_layout }
import ./helpers/signals { draws }
import ./helpers/streams { Run, bytes, short_stream, short_stream_count, without_repeats }

test "a break parts two equal frames, and a refused frame doesn't" {
  var profile = Profile.new(1)
  for value in [u8(1), 1, 5] { profile.add([value]) }
  expect profile.add([5, 5]) fails _
  profile.add([5])
  profile.mark_break()
  for value in [u8(5), 5, 21, 5] { profile.add([value]) }
  expect profile.frame_count == 8 and profile.repeat_count == 3
}

test "every frame of an idle instrument but the first is a repeat" {
  expect Profile.new(2).repeat_count == 0
  frames: Run = List.filled(500, [0x12, 0x34])
  expect profile_runs(2, [frames]).repeat_count == 499
  expect kinds(layout_of(frames)) == ["0-7: constant 0x12", "8-15: constant 0x34"]
}

test "a frame that differs in any one bit isn't a repeat" {
  bit = each(0, 7, 63, 64, 256, 79_999)
  first = List.filled(10_000, u8(0xff))
  var second = copy first
  second[bit / 8] ^= 1 << (bit % 8)
  expect profile_runs(10_000, [[first, second, second, first]]).repeat_count == 1
}

// With only four frames to choose from, there are plenty of repeats.
test "the count of repeats matches a model that keeps every frame" (flags: List<List<[Bool; 2]>>) {
  runs: List<Run> = flags.map(run => run.map(frame => frame.map(flag => u8(Int(flag)))))
  profile = profile_runs(2, runs)
  expect profile.frame_count == runs.sum(run => run.size)
  expect profile.frame_count - profile.repeat_count == without_repeats(runs).sum(run => run.size)
}

// Gives frame n so many times in a row.
fn polled(frames: [List<u8>], times: fn(Int) -> Int) -> Run {
  List.filled_by(frames.size, n => List.filled(times(n), frames[n])).flat_map(run => run)
}

fn counts(frames: Run) -> (Int, Int) {
  profile = profile_runs(frames[0].size, [frames])
  (profile.frame_count, profile.repeat_count)
}

fn noise_frames() -> Run { draws()[..1000].map(byte => [0xa5, byte]) }

test "noise is still noise when each frame comes three times" {
  frames = polled(noise_frames(), _ => 3)
  expect counts(frames) == (3000, 2004)
  layout = layout_of(frames)
  expect kinds(layout) == ["0-7: constant 0xa5", "8-15: noise"]
  expect reports(layout, [[0xa5, 7], [0xa5, 7], [0xa4, 7]]) == [[], [], ["bit 0 is 1"]]
}

test "a long idle spell doesn't change the table" {
  frames = polled(noise_frames(), n => if n == 500 { 20_001 } else { 1 })
  expect counts(frames) == (21_000, 20_004)
  expect "{layout_of(frames)}" == "{layout_of(polled(noise_frames(), _ => 3))}"
}

test "a measured value keeps its bits and its order when it's polled unevenly" {
  r = draws()
  updates: Run = List.filled_by(1000, n => {
    v = 500 + min(n % 400, 400 - n % 400) + Int(r[n] % 4)
    [u8(v / 256), u8(v % 256), r[1000 + n]]
  })

  frames = polled(updates, n => 1 + n % 7)
  expect counts(frames) == (3997, 2998)
  expect "{layout_of(frames)}" == """
    bits      width  order  kind
    8-15 0-1  10     big    measured, unsigned
    2-7       6      -      constant 0x0
    16-23     8      -      noise
    """
}

test "repeats don't spoil the guesses beside a stated checksum" {
  r = draws()
  frames = polled(List.filled_by(1000, n => [r[n], r[1000 + n], r[n] ^ r[1000 + n]]), _ => 2)
  expect counts(frames) == (2000, 1000)
  expect kinds(stated_layout([checksum(16, 8, :xor, (0, 1))], frames))
    == ["0-7: noise", "8-15: noise", "16-23: stated xor of bytes 0-1"]
}

test "a frame isn't a repeat if only some of its bytes are" {
  r = draws()
  frames: Run = List.filled_by(3000, n => [u8.wrap(n), r[n / 3]])
  expect counts(frames) == (3000, 0)
  expect kinds(layout_of(frames))
    == ["0-7: counter, step 1"] + List.filled_by(8, bit => "{8 + bit}: flag")
}

test "a counter keeps its step through repeats, and its pattern lets it hold" {
  step = each(1, -1, 5)
  updates: Run = List.filled_by(1000, n => [u8.wrap(step * n)])
  frames = if each(false, true) { polled(updates, _ => 3) } else { updates + [updates[999]] }
  layout = layout_of(frames)
  expect kinds(layout) == ["0-7: counter, step {step}"]
  expect reports(layout, [updates[7], updates[7], updates[8], updates[10]])
    == [[], [], [], ["bits 0-7 step by {step} or 0"]]
}

test "after one repeat, a heartbeat isn't said to toggle" {
  beats = bytes(1000, n => n % 2)
  expect printed(layout_of(beats).patterns).has("bit 0 toggles")
  layout = layout_of(beats + [[1]])
  expect layout.fields == layout_of(beats).fields
  expect not printed(layout.patterns).has("bit 0 toggles")
}

test "each repeat is a miss for a stated counter, which then isn't watched" {
  layout = stated_layout([counter(0, 8, 1)], polled(bytes(1000, n => n % 256), _ => 2))
  expect kinds(layout) == ["0-7: stated counter, step 1 mod 256, missed 1000"]
  expect layout.patterns == []
}

test "each repeat of a wrong checksum is another miss" {
  frames = polled([[1, 1], [2, 3], [4, 4]], _ => 3)
  expect stated_layout([checksum(8, 8, :xor, (0, 0))], frames).fields.last()?.misses() == 3
}

// Short streams are where one step more or less is likeliest to tip a guess.
test "repeats change no field in any stream of five three-bit frames, with or without a break" {
  set_time_limit(120s)
  cut = each(0, 2)
  for number in 0..short_stream_count {
    frames = short_stream(number)
    runs = [copy frames[..cut], copy frames[cut..]]
    shorter = without_repeats(runs)
    if shorter == runs { continue }
    expect Layout.propose(profile_runs(1, runs)).fields
      == Layout.propose(profile_runs(1, shorter)).fields
  }
}
