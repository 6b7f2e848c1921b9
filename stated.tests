// Which lists of stated fields are accepted, and how they're laid out.
import ./layout { Layout }
import ./profile { Profile }
import ./tests/helpers/fields { checksum, counter, value }
import ./tests/helpers/layouts { kinds, layout_of, printed, reports, stated_layout }
import ./tests/helpers/streams { bytes }

fn refusal(list: [StatedField]) -> Text {
  _ = Profile.with_fields(4, list) catch error { return "{error}" }
  "accepted"
}

test "a field has to lie inside the frame" {
  field = each(
    value(24, 16, :little_endian),
    value(0, 16, :big_endian),
    value(25, 8, :little_endian),
    value(9, 16, :big_endian),
    value(32, 16, :big_endian),
    value(-1, 1),
    value(32, 1),
    value(Int.min_value(), 8),
    value(Int.max_value(), 8),
  )

  expect refusal([field]) == "stated field 0 runs off the frame"
}

test "a field may reach either end of the frame" {
  field = each(value(0, 32, :little_endian), value(24, 32, :big_endian), value(0, 1), value(31, 1))
  expect refusal([field]) == "accepted"
}

test "a field has from 1 to 64 bits" {
  width = each(Int.min_value(), -1, 0, 65, Int.max_value())
  expect refusal([value(0, 1), value(1, width, :little_endian)])
    == "stated field 1 needs a width from 1 to 64"
}

test "only a field that spans bytes needs a byte order, or has one" {
  expect refusal([value(7, 2)]) == "stated field 0 spans bytes, so it needs a byte order"
  layout = stated_layout([value(6, 2, each(ByteOrder.all))], [[0]])
  expect layout.fields[1].bits() == [6, 7] and layout.byte_order() is none
}

test "the later of two fields that overlap is refused" {
  expect refusal([value(0, 8), value(7, 3, :little_endian)])
    == "stated field 1 overlaps stated field 0"
  expect refusal([value(24, 8), value(8, 1), value(12, 1), value(20, 5, :big_endian)])
    == "stated field 3 overlaps stated field 1"

  // The big-endian field has bits 20-23 and 8, so the others fit between them.
  expect refusal([value(20, 5, :big_endian), value(9, 11, :little_endian)]) == "accepted"
}

test "a counter's modulus is from 2 up to 2 to the power of its width" {
  expect refusal([counter(0, 4, 1, each(i128(-16), 0, 1, 17, 1 << 126))])
    == "stated field 0 needs a modulus from 2 up to 2 to the power of its width"
  expect refusal([counter(0, 4, 1, 2), counter(4, 4, 1, 16), counter(8, 1, -1)]) == "accepted"
}

test "a counter's step isn't 0, and is smaller in size than its modulus" {
  field = each(
    counter(0, 4, 0),
    counter(0, 4, 16),
    counter(0, 4, -16),
    counter(0, 4, -10, 10),
    counter(0, 4, 10, 10),
    counter(0, 4, -(1 << 126) - (1 << 126)),
  )

  expect refusal([field])
    == "stated field 0 needs a step that isn't 0, and is smaller in size than its modulus"
  expect refusal([counter(0, 4, -9, 10), counter(4, 4, 9, 10), counter(8, 4, 15)]) == "accepted"
}

test "a checksum has a width that suits its method" {
  method = each(Method.all)
  width = each(1, 4, 8, 12, 16, 24)
  is_suited = [(Method.sum, 8), (:sum, 16), (:xor, 8), (:crc16, 16)].has((method, width))
  expect refusal([checksum(8, width, method, (0, 0), :little_endian)])
    == if is_suited {
      "accepted"
    } else {
      "stated field 0 has the wrong width: a sum has 8 or 16 bits, an xor 8 and a crc16 16"
    }
}

test "a checksum fills whole bytes" {
  expect refusal([checksum(4, 8, :sum, (2, 3), :little_endian)])
    == "stated field 0 is a checksum, so it has to fill whole bytes"
}

test "a checksum's range has at least one byte, and lies inside the frame" {
  expect refusal([checksum(0, 8, :sum, (2, 1))]) == "stated field 0 has a range with no bytes"
  range = each((1, 4), (-1, -1), (4, 4), (1, Int.max_value()), (Int.min_value(), -1))
  expect refusal([checksum(0, 8, :sum, range)])
    == "stated field 0 has a range that runs off the frame"
}

test "a checksum lies outside its range" {
  field = each(
    checksum(24, 8, :sum, (0, 3)),
    checksum(8, 8, :xor, (0, 2)),
    checksum(0, 16, :sum, (1, 3), :little_endian),
    checksum(16, 16, :sum, (0, 2), :little_endian),
    checksum(24, 16, :crc16, (0, 2), :big_endian),
    checksum(8, 16, :crc16, (1, 3), :big_endian),
  )

  expect refusal([field]) == "stated field 0 has a byte inside its own range"
}

test "a checksum's range may be on either side of it, and take in other stated fields" {
  expect refusal([checksum(0, 8, :xor, (1, 3)), checksum(24, 16, :sum, (1, 1), :big_endian)])
    == "accepted"
}

test "an empty list gives the same layout as none" {
  frames: List<List<u8>> = List.filled_by(1000, n => [0x7e, u8.wrap(n), u8(n / 256)])
  expect stated_layout([], frames) == layout_of(frames)
}

test "a stated field doesn't make a layout out of no frames" {
  expect Layout.propose(Profile.with_fields(1, [value(0, 8)])) fails _
}

test "a stated value is laid out whole, and read with its stated sign" {
  frames: List<List<u8>> =
    List.filled_by(1000, n => if n % 100 == 0 { [0, 0] } else { [0xff, 0x0e] })
  unsigned = stated_layout([value(0, 16, :little_endian)], frames)
  expect kinds(unsigned) == ["0-15: stated value, unsigned"]
  expect unsigned.fields[0].read([0xff, 0x0e]) == 3839 and unsigned.patterns == []

  signed =
    stated_layout([StatedField { ..value(0, 12, :little_endian), kind: :value(:signed) }], frames)
  expect kinds(signed) == ["0-11: stated value, signed", "12-15: constant 0x0"]
  expect signed.fields[0].read([0xff, 0x0e]) == -257
  expect signed.fields.map(field => field.misses()) == [0, none]
}

test "the bits on both sides of a stated field are still guessed" {
  expect kinds(stated_layout([value(3, 2)], bytes(1000, n => n % 256)))
    == ["0-2: counter, step 1", "3-4: stated value, unsigned", "5-7: counter, step 1 or 0"]
}

test "a stated field that never changed splits a constant, and fields are listed by their bits" {
  layout = stated_layout([value(20, 6, :big_endian), value(3, 2)], [[0xff, 0xff, 0xff]])
  expect "{layout}" == """
    bits       width  order  kind
    0-2        3      -      constant 0x7
    3-4        2      -      stated value, unsigned
    5-7        3      -      constant 0x7
    20-23 8-9  6      big    stated value, unsigned
    10-15      6      -      constant 0x3f
    16-19      4      -      constant 0xf
    """
}

test "no constant is a pattern in a stated field" {
  layout = stated_layout([value(1, 6)], [[0xff]])
  expect printed(layout.patterns) == ["bit 0 is 1", "bit 7 is 1"]
}

test "a mirror that names a stated bit is listed, but neither it nor a stand-in is a pattern" {
  frames: List<List<u8>> = [[0x00], [0x00], [0x15]]
  source_stated = stated_layout([value(0, 1)], frames)
  expect source_stated.mirrors == layout_of(frames).mirrors
  expect reports(source_stated, [[0x04]]) == [[]]

  copy_stated = stated_layout([value(2, 1)], frames)
  expect copy_stated.mirrors == layout_of(frames).mirrors
  expect reports(copy_stated, [[0x01]]) == [["bit 4 copies bit 0"]]
}

test "a bit that toggles in a stated value has its pattern" {
  expect printed(stated_layout([value(0, 8)], bytes(1000, n => n % 256)).patterns)
    == ["bit 0 toggles"]
}
