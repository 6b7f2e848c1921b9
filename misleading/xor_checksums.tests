// An xor of a value, beside that value's high byte.
import random
import ../bits { ByteOrder }
import ../field { Field }
import ../tests/helpers/fields { big }
import ../tests/helpers/layouts { kinds, layout_of }
import ../tests/helpers/signals { Signal, fixed, le, level, pack, signal, switch, wave }

test "an xor checksum isn't taken for a value's low byte" {
  values = level()
  layout = layout_of(List.filled_by(3000, n => {
    status: u8 = if n % 1000 < 500 { 0x80 } else { 0 }
    sent = le(values[n])
    [status, sent[0], sent[1], status ^ sent[0] ^ sent[1]]
  }))

  expect kinds(layout)[1..3] == ["7: flag", "8-17: measured, unsigned"]
  expect layout.byte_order() == :little_endian
  expect layout.fields[2].read([0x80, 90, 2, 216]) == 602
}

// The xor is next to the high byte, so it's last in a little-endian frame and first in the other.
test "an xor of a value and a status byte leaves the value's field as it was" {
  set_time_limit(120s)
  var rng = random.new(each(0..25))
  swing = 300.0 + 1500.0 * rng.float()
  sent = wave(16, swing + 50.0, swing, 2.0 * rng.float(), rng.below(1_000_000))

  // The status shows which way the value is going, or changes at random.
  rising = signal(1, at => Int(sent.values[at] > sent.values[max(at - 20, 0)]))
  flag = if each(false, true) { rising } else { switch(0.005, rng.below(1_000_000)) }
  place = 6 + rng.below(2)
  status = signal(8, at => flag.values[at] << place)
  xor = signal(8, at => status.values[at] ^ sent.values[at] ^ (sent.values[at] >> 8))
  order = each(ByteOrder.all)
  plain = fields_in(order, [status, fixed(8, 0), sent, fixed(8, 0)])
  value_field = plain.max_by(field => field.width) else panic("a layout has fields")
  expect value_field.byte_order == order
  expect fields_in(order, [status, fixed(8, 0), sent, xor]).has(value_field)
}

// A big-endian frame is the little-endian one backward.
fn fields_in(order: ByteOrder, signals: [Signal]) -> List<Field> {
  layout_of(
    pack(order, if order is :big_endian { signals.reversed() } else { copy signals })
  ).fields
}

test "an xor just before a big-endian counter isn't its low byte" {
  frames = pack(:big_endian, [signal(8, at => at ^ (at >> 8)), signal(16, at => at)])
  expect layout_of(frames).fields.has(big(16, 11, :counter(:every_frame(1))))
}
