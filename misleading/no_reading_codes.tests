// Values that now and then give way to a code such as 0xffff.
import random
import ../bits { ByteOrder }
import ../tests/helpers/fields { little, within_byte }
import ../tests/helpers/layouts { layout_of }
import ../tests/helpers/signals { draws, le, level, pack, signal, wave }
import ../tests/helpers/streams { Run }

test "an occasional 0xffff doesn't cut a value short" {
  values = level()
  frames: Run = List.filled_by(3000, n => le(if n % 200 == 199 { 0xffff } else { values[n] }))
  field = layout_of(frames).fields[0]
  expect field.kind is :measured(_) and field.byte_order == :little_endian
  expect field.low_bit == 0 and field.width >= 10 and field.read([132, 3]) == 900
}

test "a \"no reading\" code doesn't cut the top bit off a value that only just crosses 256" {
  code = each(0xffff, 0x8000)
  noise = draws()
  values = List.filled_by(3000, n => 230 + min(n % 1000, 1000 - n % 1000) / 10 + Int(noise[n] % 2))
  frames: Run = List.filled_by(3000, n => le(if n % 100 == 37 { code } else { values[n] }))
  field = layout_of(frames).fields[0]
  expect field.read(le(240)) == 240 and field.read(le(270)) == 270
}

test "a smooth value reads back as it was sent, whatever its \"no reading\" code is" {
  set_time_limit(120s)
  var rng = random.new(each(0..12))
  code = each(0xffff, 0x8000, 0x7fff, 0)

  // It's either signed, or fills most of the range of 9 to 12 bits.
  half = F64(256 << rng.below(4))
  value = wave(16, each(0.0, half), 0.9 * half, 2.0 * rng.float(), rng.below(1_000_000))
  chance = 0.002 + 0.008 * rng.float()
  sent = signal(16, at => if rng.chance(chance) { code } else { value.values[at] })
  order = each(ByteOrder.all)
  low_bit = if order is :little_endian { 0 } else { 8 }
  field = layout_of(pack(order, [sent])).fields.first_where(field => field.low_bit == low_bit)
  for at, frame in pack(order, [value]) { expect field?.read(frame) == value.values[at] }
}

// Near the middle of its range, the alarm often flips along with the value's top bit.
test "an alarm isn't taken for a top bit that a \"no reading\" code has spoiled" {
  value = wave(8, 128.0, 100.0, 2.0, each(0..5))
  limit = each(122, 124, 132, 134)
  alarm = signal(8, at => Int(value.values[at] > limit))
  expect layout_of(pack(:little_endian, [value, alarm])).fields[..2]
    == [within_byte(0, 8, :measured(:unsigned)), within_byte(8, 1, :flag)]
}

test "a flag that shows when a noisy value is a little above zero isn't taken for its top bit" {
  value = wave(16, 0.0, 30.0, 4.0, each(0..5))
  limit = each(2..=4)
  charging = signal(8, at => Int(value.values[at] > limit))
  expect layout_of(pack(:little_endian, [value, charging])).fields[..2]
    == [little(0, 16, :measured(:signed)), within_byte(16, 1, :flag)]
}
