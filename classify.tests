import ./tests/helpers/fields { little, within_byte }
import ./tests/helpers/layouts { fields_beside_clock, fields_of, layout_of }
import ./tests/helpers/signals { dice, fixed, pack, signal, switch, tremor, wave, with_repeats }

test "packed measured values are told apart, with their noisy bits" {
  seed = each(0..5)
  noise = each(0.0, 1.0, 3.0, 10.0)
  first = wave(12, 2000.0, 1500.0, noise, seed)
  second = wave(12, 2000.0, 300.0, noise, seed + 100)
  expect fields_of([first, second])
    == [little(0, 12, :measured(:unsigned)), little(12, 12, :measured(:unsigned))]
}

// The tallies of these four bits are the same as those of a four-bit checksum.
test "noise ends with its byte, unless it's packed against another value" {
  expect fields_of([fixed(4, 0), wave(12, 2000.0, 300.0, 10.0, 100)]) == [
    within_byte(0, 4, :constant(0)),
    within_byte(4, 4, :noise),
    within_byte(8, 8, :measured(:unsigned)),
  ]
}

test "a value is only taken to be packed against the measured value just below it" {
  noisy = wave(12, 2000.0, 300.0, 10.0, 100)
  expect fields_of([dice(8, 1), wave(12, 2000.0, 1500.0, 1.0, 1), noisy])[2]
    == little(20, 12, :measured(:unsigned))
  expect fields_of([signal(4, at => at), noisy])[1..]
    == [within_byte(4, 4, :noise), within_byte(8, 8, :measured(:unsigned))]
}

test "packed noise crosses one byte's end at most" {
  fields = fields_of([wave(12, 2000.0, 1500.0, 1.0, 1), dice(12, 2), wave(8, 128.0, 50.0, 4.0, 3)])
  expect fields[1..] == [little(12, 12, :noise), within_byte(24, 8, :measured(:unsigned))]
}

test "the top bits that a value never reached are constant" {
  expect fields_of([wave(16, 500.0, 200.0, 2.0, 1)])
    == [little(0, 10, :measured(:unsigned)), within_byte(10, 6, :constant(0))]
}

test "a top bit that flipped only once stays with its value" {
  // It swings between 80 and 112, and then climbs past 128.
  value = signal(8, at => if at < 1920 { 80 + (at % 64 - 32).abs() } else { 112 + at - 1920 })
  expect fields_of([value]) == [within_byte(0, 8, :measured(:unsigned))]
}

test "a value that crosses zero is signed, and keeps its sign bits" {
  value = wave(32, 0.0, each(0.0, 50.0, 3000.0), 3.0, 1)
  frames = pack(:little_endian, [value])
  fields = layout_of(frames).fields
  expect fields == [little(0, 32, :measured(:signed))]
  for at, frame in frames { expect fields[0].read(frame) == value.values[at] }
}

test "noise around zero is a signed value, by its sign bits alone" {
  noise = dice(4, 1)
  expect fields_of([signal(8, at => noise.values[at] - 8)])
    == [within_byte(0, 8, :measured(:signed))]
}

test "a faint carry joins a very noisy byte to the rest of its value" {
  expect fields_of([wave(16, 32_768.0, 5000.0, 80.0, each(0..5))])
    == [little(0, 16, :measured(:unsigned))]
}

test "a faint carry shows that a noisy byte is a value" {
  expect fields_of([wave(8, 128.0, 1000.0, 50.0, each(0..5))])
    == [within_byte(0, 8, :measured(:unsigned))]
}

test "a sensor at rest is one value, though its sign flips about every other frame" {
  expect fields_of([wave(16, 0.0, 0.0, 40.0, each(0..8))]) == [little(0, 16, :measured(:signed))]
}

test "packed sensors at rest are told apart" {
  expect fields_of([wave(12, 0.0, 0.0, 3.0, 1), wave(12, 0.0, 0.0, 3.0, 2)])
    == [little(0, 12, :measured(:signed)), little(12, 12, :measured(:signed))]
}

test "a signed value ends at its sign bits, even under a checksum that pauses with it" {
  frames = pack(:little_endian, [tremor(8, 10.0, 0.25, 1), dice(8, 2)])
  expected = [within_byte(0, 8, :measured(:signed)), within_byte(8, 8, :noise)]
  expect layout_of(with_repeats(frames, 20)).fields == expected
  expect fields_beside_clock(with_repeats(frames, 20)) == expected
}

test "a value that wraps around, as an angle does, is unsigned" {
  expect fields_of([wave(8, 128.0, 200.0, 1.0, each(0..5))])
    == [within_byte(0, 8, :measured(:unsigned))]
}

// It climbs to `top` by 1, and comes back down by `fall`.
fn ramp_at(n: Int, top: Int, fall: Int) -> Int {
  phase = n % (top + top / fall)
  if phase <= top { phase } else { top - fall * (phase - top) }
}

test "a value that climbs by 1 and falls by 10 is measured, and isn't a counter" {
  expect layout_of(List.filled_by(1000, n => [u8(ramp_at(n, 100, 10))])).fields
    == [within_byte(0, 7, :measured(:unsigned)), within_byte(7, 1, :constant(0))]
}

// With much steeper falls, it would look like a counter that starts over.
test "a value that both rises and falls is measured, whichever is the slower" {
  (top, width) = each((60, 6), (100, 7), (120, 7), (200, 8), (240, 8))
  fall = each(1..=5)
  value = within_byte(0, width, :measured(:unsigned))
  expect fields_of([signal(8, at => ramp_at(at, top, fall))])[0] == value
  expect fields_of([signal(8, at => top - ramp_at(at, top, fall))])[0] == value
}

test "a value that's only updated now and then keeps its noisy bits" {
  value = wave(8, 128.0, 50.0, 4.0, 1)
  frames = pack(:little_endian, [signal(8, at => value.values[at / 10 * 10])])
  expect layout_of(frames).fields == [within_byte(0, 8, :measured(:unsigned))]
  expect fields_beside_clock(frames) == [within_byte(0, 8, :measured(:unsigned))]
}

test "flags stay apart, even in falling order of activity" {
  flags = List.filled_by(8, bit => switch(0.25 / 2.0.powi(bit) + 0.003, bit))
  expect fields_of(flags) == List.filled_by(8, bit => within_byte(bit, 1, :flag))
}

test "flags that change rarely stay apart, even if they often change together" {
  states = List.filled_by(8, bit => dice(1, bit))
  frames = pack(:little_endian, states.map(state => signal(1, at => state.values[at / 20])))
  expect fields_beside_clock(frames) == List.filled_by(8, bit => within_byte(bit, 1, :flag))

  // With nothing else going on, they're just like a checksum that was polled 20 times too fast.
  expect layout_of(frames).fields == [within_byte(0, 8, :noise)]
}

// Taking the flag in would make the counter uneven, and then it wouldn't be monitored.
test "a flag that flipped once, along with a counter's top bit, isn't part of it" {
  expect fields_of([signal(6, at => at), signal(1, at => Int(at >= 640)), fixed(1, 0)])[..2]
    == [within_byte(0, 6, :counter(:every_frame(1))), within_byte(6, 1, :flag)]
}

// It goes 0, 3 and so on up to 15, and back down.
fn zigzag_at(n: Int) -> Int { 3 * (5 - (n % 10 - 5).abs()) }

test "a flag that flipped once, along with a value's top bit, isn't part of it" {
  expect layout_of(List.filled_by(1000, n => [u8(zigzag_at(n) + 16 * Int(n >= 103))])).fields == [
    within_byte(0, 4, :measured(:unsigned)),
    within_byte(4, 1, :flag),
    within_byte(5, 3, :constant(0)),
  ]
}

test "a flag that flipped once stays apart from a busy value, whenever and whichever way it did" {
  moment = each(100..110)
  was_set = each(false, true)
  flag = signal(1, at => Int((at < moment) == was_set))
  expect fields_of([signal(4, zigzag_at), flag, fixed(3, 0)])[..2]
    == [within_byte(0, 4, :measured(:unsigned)), within_byte(4, 1, :flag)]
}

test "a flag and its inverse are two flags" {
  flag = switch(each(0.01, 0.5, 1.0), 1)
  expect fields_of([flag, signal(1, at => 1 - flag.values[at]), fixed(6, 0)])
    == [within_byte(0, 1, :flag), within_byte(1, 1, :flag), within_byte(2, 6, :constant(0))]
}

test "a checksum isn't taken for part of the value beside it" {
  expect fields_of([dice(8, 1), wave(8, 128.0, 50.0, 4.0, 2), dice(8, 3)]) == [
    within_byte(0, 8, :noise),
    within_byte(8, 8, :measured(:unsigned)),
    within_byte(16, 8, :noise),
  ]
}

test "a checksum stays apart when some frames are repeated" {
  frames = pack(:little_endian, [dice(8, 1), wave(8, 128.0, 50.0, 4.0, 2)])
  expected = [within_byte(0, 8, :noise), within_byte(8, 8, :measured(:unsigned))]
  expect layout_of(with_repeats(frames, 25)).fields == expected
  expect fields_beside_clock(with_repeats(frames, 25)) == expected
}

test "a counter beside a checksum keeps its step when some frames are repeated" {
  width = each(8, 4)
  frames = pack(:little_endian, [dice(width, 1), signal(width, at => at)])
  expect layout_of(with_repeats(frames, 25)).fields
    == [within_byte(0, width, :noise), within_byte(width, width, :counter(:every_frame(1)))]
  expect fields_beside_clock(with_repeats(frames, 25))
    == [within_byte(0, width, :noise), within_byte(width, width, :counter(:some_frames(1)))]
}

test "a smooth value doesn't take in a checksum when some frames are repeated" {
  frames = pack(:little_endian, [dice(8, 1), wave(8, 128.0, 70.0, 0.0, 2)])
  expect layout_of(with_repeats(frames, 25)).fields[0] == within_byte(0, 8, :noise)
  expect fields_beside_clock(with_repeats(frames, 25))[0] == within_byte(0, 8, :noise)
}

test "no field is wider than 64 bits" {
  value = wave(64, 0.0, 50.0, 3.0, 1)
  fields = fields_of([value, signal(8, at => value.values[at] >> 63)])
  expect fields[0] == little(0, 64, :measured(:signed)) and fields.size == 9
}
