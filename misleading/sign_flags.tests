// Flags that show a value's sign, and the top bits that could pass for one.
import random
import ../bits { ByteOrder }
import ../layout { Layout }
import ../tests/helpers/fields { little, value, within_byte }
import ../tests/helpers/layouts { kinds, layout_of, profile_runs, stated_layout }
import ../tests/helpers/signals { current, dice, le, pack, signal, tremor, triangle, wave }
import ../tests/helpers/streams { Run }

test "a flag that shows a value's sign isn't joined to it" {
  layout = layout_of(current().map(c => le(c) + [u8(Int(c >= 0))]))
  expect kinds(layout) == ["0-15: measured, signed", "16: flag", "17-23: constant 0x0"]
  expect layout.byte_order() == :little_endian
  expect layout.fields[0].read([50, 0, 1]) == 50 and layout.fields[0].read([206, 255, 0]) == -50
  expect "{layout}".lines().has("bit 16 inverts bit 7")
}

test "a sign flag just before a big-endian value isn't joined to it" {
  layout = layout_of(current().map(c => [u8(Int(c >= 0))] + le(c).reversed()))
  expect kinds(layout) == ["0: flag", "1-7: constant 0x0", "16-23 8-15: measured, signed"]
  expect layout.byte_order() == :big_endian
}

test "a signed value of whole bytes reads back as it was sent, under a flag that inverts its sign" {
  set_time_limit(120s)
  var rng = random.new(each(0..4))
  width = each(16, 24, 32, 56, 64)
  order = each(ByteOrder.all)
  value = wave(width, 0.0, 2.0.pow(4.0 + 7.0 * rng.float()), 1.0, rng.below(1_000_000))
  charging = signal(1, at => Int(value.values[at] >= 0))

  // The rest of the flag's byte is idle, or is noise that might have taken the flag in.
  rest = each(signal(7, _ => 0), dice(7, rng.below(1_000_000)))
  signals = [value, charging, rest]
  frames = pack(order, if order is :big_endian { signals.reversed() } else { copy signals[..] })
  fields = layout_of(frames).fields
  expect fields.has(within_byte(if order is :big_endian { 0 } else { width }, 1, :flag))
  found = fields.first_where(field => field.width == width)
  for at, frame in frames { expect found?.read(frame) == value.values[at] }
}

test "a flag that inverts a sign starts no number, though the sign changes as often as noise does" {
  value = tremor(16, 10.0, 0.0, each(0..5))
  charging = signal(1, at => Int(value.values[at] >= 0))
  expect layout_of(pack(:little_endian, [value, charging, dice(7, 9)])).fields
    == [little(0, 16, :measured(:signed)), within_byte(16, 1, :flag), within_byte(17, 7, :noise)]
}

test "a counter that passes 65536 keeps its 17th bit" {
  frames: Run = List.filled_by(3000, n => le(64_000 + n) + le((64_000 + n) >> 16))
  expect kinds(layout_of(frames))[0] == "0-16: counter, step 1"
}

test "a value that wanders across 256 is unsigned" {
  expect kinds(layout_of(current().map(c => le(c + 256))))[0] == "0-8: measured, unsigned"
}

test "an unsigned value keeps a top bit that inverts the one below, unless it's over whole bytes" {
  (below, width) = each((0, 9), (0, 16), (0, 18), (4, 17), (4, 13))
  value = wave(width, F64(1 << (width - 1)), 100.0, 1.0, 1)
  frames = pack(:little_endian, [signal(below, _ => 0), value, signal(24 - below - width, _ => 0)])
  expect layout_of(frames).fields.has(little(below, width, :measured(:unsigned)))
}

// The two always flip together, so only the frames themselves show that they aren't inverses.
test "a value keeps its 17th bit if that once equaled the one below, across a break" {
  frames = pack(:little_endian, [wave(24, 65_536.0, 100.0, 1.0, 1)])
  expect layout_of(frames).fields[0] == little(0, 16, :measured(:signed))
  expect Layout.propose(profile_runs(3, [frames, [[0, 0x80, 1]]])).fields[0]
    == little(0, 17, :measured(:unsigned))
}

test "an unsigned value that wanders across 65536 reads as signed, unless it's stated" {
  frames: Run = triangle(65_436, 400).map(number => le(number) + [u8(number >> 16)])
  guessed = layout_of(frames)
  expect kinds(guessed)[..2] == ["0-15: measured, signed", "16: flag"]
  expect guessed.fields[0].read([50, 0, 1]) == 50
  expect stated_layout([value(0, 17, :little_endian)], frames).fields[0].read([50, 0, 1]) == 65_586
}
