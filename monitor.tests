import ./bits { ByteOrder }
import ./field { Field }
import ./mirrors { Mirror }
import ./pattern { ConstantBit, SteadyCounter, TogglingBit }
import ./tests/helpers/fields { within_byte }
import ./tests/helpers/layouts { expect_quiet_replay, layout_of, printed, profile_runs }
import ./tests/helpers/signals { dice, fixed, pack, signal, switch }
import ./tests/helpers/streams {
  bit_of, bytes, history, runs_of, short_stream, short_stream_count, toggling_bits, wide_runs,
  wide_size, without_repeats,
}

// Byte 0 counts. In byte 1, bit 8 is a flag, bit 15 is its inverse, and the others are 0, except
// for bit 12. That one is random, so the counter can hold in a frame that isn't a repeat.
fn sample_monitor(frames_per_count: Int) -> Monitor {
  flag = switch(0.1, 1)
  counter = signal(8, at => at / frames_per_count)
  inverse = signal(1, at => 1 - flag.values[at])
  signals = [counter, flag, fixed(3, 0), dice(1, 2), fixed(2, 0), inverse]
  Monitor.new(layout_of(pack(:little_endian, signals)))
}

fn steady(field: Field, may_hold: Bool) -> Pattern {
  :counter(SteadyCounter { field, step: 1, may_hold })
}

test "each kind of pattern is reported when it's broken, and every time" {
  var monitor = sample_monitor(1)
  counter = steady(within_byte(0, 8, :counter(:every_frame(1))), false)
  constant = Pattern.constant(ConstantBit { bit: 10, is_set: false })
  mirror = Pattern.mirror(Mirror { bit: 15, source: 8, is_inverse: true })
  expect monitor.check([255, 0x01]) == []
  expect monitor.check([0, 0x80]) == []
  expect monitor.check([1, 0x84]) == [constant]
  expect monitor.check([2, 0x81]) == [mirror]
  expect monitor.check([4, 0x80]) == [counter]
  expect monitor.check([5, 0x80]) == []
  expect monitor.check([5, 0x04]) == [constant, mirror, counter]
}

test "a counter that has held may hold again, but not skip or go back" {
  var monitor = sample_monitor(3)
  counter = steady(within_byte(0, 8, :counter(:some_frames(1))), true)
  reports = [u8(7), 7, 8, 10, 9].map(count => monitor.check([count, 0x01]))
  expect reports == [[], [], [], [counter], [counter]]
}

test "the step of a counter that moves by 5 or 0 isn't checked" {
  // Without the noise, each frame in which it held would be a repeat.
  layout = layout_of(pack(:little_endian, [signal(8, at => 5 * (at / 3)), dice(8, 1)]))
  expect layout.fields == [within_byte(0, 8, :counter(:uneven)), within_byte(8, 8, :noise)]
  expect layout.patterns == []
}

test "a break excuses a counter, but not a constant" {
  var monitor = sample_monitor(1)
  expect monitor.check([7, 0x01]) == []
  monitor.mark_break()
  expect monitor.check([90, 0x03]) == [:constant(ConstantBit { bit: 9, is_set: false })]
}

test "a frame of the wrong size is refused, and isn't a break" {
  var monitor = sample_monitor(1)
  expect monitor.check([7, 0x01]) == []
  expect monitor.check([8]) fails WrongSize { expected: 2, found: 1 }
  expect monitor.check([9, 0x01]) is [:counter(_)]
}

test "forgetting a pattern isn't a break, and leaves the others in force" {
  var monitor = sample_monitor(1)
  constant = Pattern.constant(ConstantBit { bit: 10, is_set: false })
  expect monitor.check([7, 0x05]) == [constant]
  monitor.forget(constant)
  expect monitor.check([9, 0x07]) == [
    :constant(ConstantBit { bit: 9, is_set: false }),
    steady(within_byte(0, 8, :counter(:every_frame(1))), false),
  ]
}

test "two bits whose mirrors are forgotten aren't checked against each other" {
  var monitor = Monitor.new(layout_of(bytes(3000, n => 0x15 * (n / 3 % 2))))
  broken = monitor.check([0x01])
  expect printed(broken) == ["bit 2 copies bit 0", "bit 4 copies bit 0"]
  for pattern in broken { monitor.forget(pattern) }
  expect monitor.check([0x04]) == []
  expect printed(monitor.check([0x02])) == ["bit 1 is 0"]
}

test "a counter that outgrows its field is reported until that's forgotten" {
  frames = pack(each(ByteOrder.all), [signal(16, at => at)])
  var monitor = Monitor.new(layout_of(frames[..1000])), reported = List<Int>()
  for at in 1000..frames.size {
    for pattern in monitor.check(frames[at]) {
      reported.push(at)
      monitor.forget(pattern)
    }
  }

  expect reported == [1024]
}

test "a skip is reported for a counter of any width, in either order" {
  order = each(ByteOrder.all)
  width = each(3, 8, 12, 16, 32, 63, 64)
  frames = pack(order, [fixed(64, 0), signal(width, at => 500 - at), fixed(64 - width, 0)])
  layout = layout_of(frames)
  [field] = layout.fields.filter(field => field.kind is not :constant(_)) else panic("one counter")
  expect field.width == width

  var monitor = Monitor.new(layout)
  expect monitor.check(frames[0]) == [] and monitor.check(frames[1]) == []
  expect monitor.check(frames[3]) == [:counter(SteadyCounter { field, step: -1, may_hold: false })]
}

test "a constant is checked at any place in a long frame" {
  bit = each(0, 63, 64, 255, 256, 65_536, 79_999)
  var frame = List.filled(10_000, u8(0xff))
  var monitor = Monitor.new(layout_of([frame]))
  frame[bit / 8] ^= 1 << (bit % 8)
  expect monitor.check(frame) == [:constant(ConstantBit { bit, is_set: true })]
}

test "a 64-bit counter is followed through zero" {
  frames = pack(each(ByteOrder.all), [signal(64, at => 500 - at)])
  var monitor = Monitor.new(layout_of(frames))
  expect frames.all(frame => monitor.check(frame).is_empty())
  expect monitor.check(frames[0]) is [:counter(SteadyCounter { step: -1, .. }), ..]
}

test "no frame that was profiled is reported" (arrays: List<List<[u8; 3]>>) {
  runs = runs_of(arrays)
  if runs.all(run => run.is_empty()) { return }
  expect_quiet_replay(Layout.propose(profile_runs(3, runs)), runs)
}

// Short streams are where a counter is likeliest to fit by accident.
test "no frame is reported in any stream of five three-bit frames, with or without a break" {
  set_time_limit(120s)
  for number in 0..short_stream_count {
    frames = short_stream(number)
    parted = [copy frames[..2], copy frames[2..]]
    expect_quiet_replay(layout_of(frames), [frames])
    expect_quiet_replay(Layout.propose(profile_runs(1, parted)), parted)
  }
}

test "a frame is reported if it changes a constant or parts two mirrored bits" (
  arrays: List<[u8; 3]>,
  frame: [u8; 3],
) {
  if arrays.is_empty() { return }
  runs = runs_of([arrays])
  histories = List.filled_by(24, bit => history(runs, bit))
  var is_novel = false
  for bit, values in histories {
    if not values.has(bit_of(frame, bit)) { is_novel = true }
    for other in 0..bit {
      sums = List.filled_by(values.size, at => (values[at] + histories[other][at]) % 2)
      if not sums.has((bit_of(frame, bit) + bit_of(frame, other)) % 2) { is_novel = true }
    }
  }

  var monitor = Monitor.new(Layout.propose(profile_runs(3, runs)))
  expect monitor.check(frame).is_empty() == not is_novel
}

// The laws say which patterns there are, but not that each comes once, or in what order.
test "the patterns are the constants, the mirrors, the counters and the toggles, once each" (
  seed: Int,
) {
  runs = wide_runs(seed)
  layout = Layout.propose(profile_runs(wide_size, runs))
  var expected = List<Pattern>()
  for bit in 0..8 * wide_size {
    values = Set.of(history(runs, bit))
    if values.size == 1 {
      expected.push(:constant(ConstantBit { bit, is_set: values.has(1) }))
    }
  }

  for mirror in layout.mirrors { expected.push(:mirror(mirror)) }
  var counter_bits = List<Int>()
  for field in layout.fields {
    :counter(pace) = field.kind else continue
    (:every_frame(step) | :some_frames(step)) = pace else continue
    may_hold = pace is :some_frames(_) or without_repeats(runs) != runs
    expected.push(:counter(SteadyCounter { field, step, may_hold }))
    counter_bits.append(field.bits())
  }

  for bit in toggling_bits(wide_size, runs) {
    if not counter_bits.has(bit) { expected.push(:toggle(TogglingBit { bit })) }
  }

  expect layout.patterns == expected
}

test "a pattern prints as what had always held" {
  var monitor = sample_monitor(3)
  _ = monitor.check([7, 0x01])
  expect monitor.check([9, 0x04]).map(pattern => "{pattern}")
    == ["bit 10 is 0", "bit 15 inverts bit 8", "bits 0-7 step by 1 or 0"]
}

test "a pattern prints a set bit, and a step's sign" {
  var monitor =
    Monitor.new(layout_of(pack(:little_endian, [signal(7, at => -3 * at), fixed(1, 1)])))
  _ = monitor.check([0x80])
  expect monitor.check([0x03]).map(pattern => "{pattern}") == ["bit 7 is 1", "bits 0-6 step by -3"]
}
