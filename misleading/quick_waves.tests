// Signed waves with few frames to a cycle, and the flags that could pass for their sign bits.
import random
import ../bits { ByteOrder }
import ../tests/helpers/fields { value, within_byte }
import ../tests/helpers/layouts { kinds, layout_of, stated_layout }
import ../tests/helpers/signals { dice, le, level, pack, signal, switch, vibration, wave }
import ../tests/helpers/streams { Run }

fn quick_wave() -> Run {
  List.filled_by(3000, n => {
    le((1000.0 * (0.77 * F64(n)).sin()).round().to_int() else panic("a wave is finite"))
  })
}

test "a wave of eight frames to a cycle keeps its sign" {
  layout = layout_of(quick_wave())
  expect kinds(layout) == ["0-15: measured, signed"] and layout.byte_order() == :little_endian
  expect layout.fields[0].read([117, 253]) == -651
}

test "a quick wave is still signed if all but its lowest sign bit are stated" {
  expect kinds(stated_layout([value(11, 5)], quick_wave()))
    == ["0-10: measured, signed", "11-15: stated value, unsigned"]
}

// A quick value's low bits may be split off, so this allows for that.
test "a quick wave's top field is signed, and reads as the top of what was sent" {
  set_time_limit(120s)
  var rng = random.new(each(0..100))
  swing = 2.0.pow(4.0 + 9.5 * rng.float())
  value = vibration(16, swing, 4.0 + 8.0 * rng.float(), rng.below(1_000_000))
  order = each(ByteOrder.all)
  frames = pack(order, [value])
  sign_bit = if order is :little_endian { 15 } else { 7 }
  top = layout_of(frames).fields.first_where(field => field.bits().has(sign_bit))
    else panic("every bit is in a field")

  expect top.kind == :measured(:signed)
  for at, frame in frames {
    expect top.read(frame) == value.values[at] >> (16 - top.width)
  }
}

test "two mirrored flags above a value aren't its sign" {
  values = level()
  frames: Run = List.filled_by(3000, n => le(values[n] + 7400 + 0xc000 * (n / 70 % 2)))
  expect kinds(layout_of(frames)) == ["0-13: measured, unsigned", "14: flag", "15: flag"]
}

test "mirrored flags that flip often aren't the sign of a value, a checksum or a counter" {
  flag = switch(0.15, each(0..5))
  below = each(wave(8, 128.0, 100.0, 2.0, 11), dice(8, 12), signal(8, at => at))
  frames = pack(:little_endian, [below, flag, flag, signal(6, _ => 0)])
  expect layout_of(frames).fields[1..3] == [within_byte(8, 1, :flag), within_byte(9, 1, :flag)]
}

test "mirrored flags aren't the sign of a heartbeat that they keep time with" {
  flag = signal(1, at => at / 5)
  frames = pack(:little_endian, [signal(1, at => at), flag, flag, signal(5, _ => 0)])
  expect layout_of(frames).fields[..3] == List.filled_by(3, bit => within_byte(bit, 1, :flag))
}
