import ./field { Field, Kind }
import ./tests/helpers/fields { big, little, value, within_byte }
import ./tests/helpers/layouts { layout_of, stated_layout }
import ./tests/helpers/signals { dice, fixed, pack, wave }

test "packed big-endian values are found" {
  seed = each(0..5)
  values = [wave(12, 2000.0, 1500.0, 1.0, seed), wave(12, 2000.0, 300.0, 3.0, seed + 100)]
  layout = layout_of(pack(:big_endian, values))
  expect layout.fields == [big(12, 12, :measured(:unsigned)), big(16, 12, :measured(:unsigned))]
  expect layout.byte_order() == :big_endian
}

test "one frame can have both orders" {
  first = pack(:big_endian, [wave(16, 0.0, 900.0, 2.0, 1)])
  second = pack(:little_endian, [wave(16, 0.0, 900.0, 2.0, 2)])
  layout = layout_of(List.filled_by(first.size, at => first[at] + second[at] + first[at]))
  signed = Kind.measured(:signed)
  expect layout.fields == [big(8, 16, signed), little(16, 16, signed), big(40, 16, signed)]
  expect layout.byte_order() is none
}

test "a layout has no order if just one of its fields disagrees" {
  odd_one = each(0..3)
  parts = List.filled_by(3, index => {
    pack(if index == odd_one { :little_endian } else { :big_endian }, [
      wave(16, 0.0, 900.0, 2.0, index),
    ])
  })

  layout = layout_of(List.filled_by(parts[0].size, at => parts.flat_map(part => part[at])))
  expect layout.fields.map(field => field.width) == [16, 16, 16]
  expect layout.byte_order() is none
}

test "the order is found far into a long frame" {
  order = each(ByteOrder.all)
  frames = pack(order, [wave(16, 0.0, 900.0, 2.0, 1)]).map(frame => List.filled(300, u8(0)) + frame)
  field = if order is :big_endian {
    big(2408, 16, :measured(:signed))
  } else {
    little(2400, 16, :measured(:signed))
  }

  expect layout_of(frames).fields.last() == field
}

// Any two of the sign bytes fit either order equally well.
test "bytes that only hold the sign follow the rest of their number" {
  order = each(ByteOrder.all)
  layout = layout_of(pack(order, [wave(32, 0.0, 20.0, 2.0, 1), wave(32, 0.0, 20.0, 2.0, 2)]))
  expect layout.fields.map(field => field.width) == [32, 32]
  expect layout.byte_order() == order
}

// The second value's low byte carries into the first value's high byte too.
test "a value that's sent twice isn't read backward" {
  order = each(ByteOrder.all)
  sent = wave(16, 0.0, 900.0, 2.0, 1)
  layout = layout_of(pack(order, [sent, sent]))
  expect layout.fields.map(field => field.width) == [16, 16]
  expect layout.byte_order() == order
}

// After the first value, only noise crosses the end of a byte.
test "the last bytes of a big-endian frame are big-endian too" {
  layout = layout_of(pack(:big_endian, [
    wave(16, 0.0, 900.0, 2.0, 1),
    wave(12, 2000.0, 300.0, 10.0, 100),
    wave(4, 8.0, 6.0, 0.3, 2),
    dice(8, 3),
  ]))

  expect layout.fields[1..] == [
    big(28, 12, :measured(:unsigned)),
    within_byte(24, 4, :measured(:unsigned)),
    within_byte(32, 8, :noise),
  ]

  expect layout.byte_order() == :big_endian
}

test "no order is proposed if no field spans bytes" {
  layout = layout_of(pack(:big_endian, [fixed(8, 0), wave(8, 128.0, 50.0, 1.0, 1)]))
  expect layout.fields == [within_byte(0, 8, :constant(0)), within_byte(8, 8, :measured(:unsigned))]
  expect layout.byte_order() is none
}

// The stated byte is a copy of the value's low byte, so it seems to carry into the high byte too.
test "a carry from a stated field doesn't split the number beside it" {
  frames = pack(:big_endian, [wave(16, 0.0, 900.0, 2.0, 1)])
  before = stated_layout([value(0, 8)], frames.map(frame => [frame[1]] + frame))
  expect before.fields[1..] == [big(16, 16, :measured(:signed))]
  after = stated_layout([value(16, 8)], frames.map(frame => frame.reversed() + [frame[1]]))
  expect after.fields[..1] == [little(0, 16, :measured(:signed))]
}

test "bytes that show no order take a stated field's, even if it never changed" {
  frames =
    pack(:big_endian, [fixed(16, 0), wave(12, 2000.0, 300.0, 10.0, 100), wave(4, 8.0, 6.0, 0.3, 2)])

  expect stated_layout([value(8, 16, :big_endian)], frames).fields[1]
    == big(28, 12, :measured(:unsigned))
}

test "a number that shows its order keeps it beside a stated field of the other" {
  frames = pack(:big_endian, [fixed(16, 0), wave(16, 0.0, 900.0, 2.0, 1), fixed(16, 0)])
  stated = [value(0, 16, :little_endian), value(32, 16, :little_endian)]
  expect stated_layout(stated, frames).fields[1] == big(24, 16, :measured(:signed))
}

test "a value's noisy bottom stays with it when the value packed below it is stated" {
  frames = pack(:big_endian, [
    wave(16, 0.0, 900.0, 2.0, 1),
    wave(12, 2000.0, 300.0, 10.0, 100),
    wave(4, 8.0, 6.0, 0.3, 2),
  ])

  expect stated_layout([value(24, 4)], frames).fields[1] == big(28, 12, :measured(:unsigned))
}
