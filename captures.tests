// Captures that are easy to misread, with the numbers that were really sent.
import ./tests/helpers/fields { value }
import ./tests/helpers/layouts { kinds, layout_of, stated_layout }
import ./tests/helpers/signals { draws }
import ./tests/helpers/streams { Run }

fn le(number: Int) -> List<u8> { [u8.wrap(number), u8.wrap(number >> 8)] }

// It climbs by 1 from `low` for half the period and comes back, with a little noise.
fn triangle(low: Int, period: Int) -> List<Int> {
  noise = draws()
  List.filled_by(3000, n => low + min(n % period, period - n % period) + Int(noise[n] % 4))
}

fn current() -> List<Int> { triangle(-100, 400) }

fn level() -> List<Int> { triangle(500, 1000) }

test "a counter keeps a top bit that's set in just one frame" {
  expect kinds(layout_of(List.filled_by(257, n => le(n))))[0] == "0-8: counter, step 1"
}

test "a counter that passes 65536 keeps its 17th bit" {
  frames: Run = List.filled_by(3000, n => le(64_000 + n) + le((64_000 + n) >> 16))
  expect kinds(layout_of(frames))[0] == "0-16: counter, step 1"
}

test "a value that wanders across 256 is unsigned" {
  expect kinds(layout_of(current().map(c => le(c + 256))))[0] == "0-8: measured, unsigned"
}

test "two mirrored flags above a value aren't its sign" {
  values = level()
  frames: Run = List.filled_by(3000, n => le(values[n] + 7400 + 0xc000 * (n / 70 % 2)))
  expect kinds(layout_of(frames)) == ["0-13: measured, unsigned", "14: flag", "15: flag"]
}

test "a blank first frame adds no bit to a value" {
  blanks: Run = List.filled(each(1, 5), [0, 0, 0])
  layout = layout_of(blanks + current().map(c => le(c) + [0x0d]))
  expect kinds(layout) == [
    "0-15: measured, signed",
    "16: flag",
    "17: constant 0x0",
    "18: flag",
    "19: flag",
    "20-23: constant 0x0",
  ]

  expect layout.byte_order() == :little_endian and layout.fields[0].read([53, 0, 0x0d]) == 53
}

test "a blank first frame adds no bit to a counter" {
  frames: Run = List.filled_by(3000, n => [0xa5, u8.wrap(n)])
  fields = layout_of([[0, 0]] + frames).fields
  expect fields.filter(field => field.kind is :flag).map(field => field.low_bit) == [0, 2, 5, 7]
  counter = fields[fields.size - 1]
  expect counter.kind is :counter(_) and counter.low_bit == 8 and counter.width == 8
  expect counter.read([0xa5, 100]) == 100
}

test "an occasional 0xffff doesn't cut a value short" {
  values = level()
  frames: Run = List.filled_by(3000, n => le(if n % 200 == 199 { 0xffff } else { values[n] }))
  field = layout_of(frames).fields[0]
  expect field.kind is :measured(_) and field.byte_order == :little_endian
  expect field.low_bit == 0 and field.width >= 10 and field.read([132, 3]) == 900
}

test "an xor checksum isn't taken for a value's low byte" {
  values = level()
  layout = layout_of(List.filled_by(3000, n => {
    status: u8 = if n % 1000 < 500 { 0x80 } else { 0 }
    sent = le(values[n])
    [status, sent[0], sent[1], status ^ sent[0] ^ sent[1]]
  }))

  expect kinds(layout)[1..3] == ["7: flag", "8-17: measured, unsigned"]
  expect layout.byte_order() == :little_endian
  expect layout.fields[2].read([0x80, 90, 2, 216]) == 602
}

fn quick_wave() -> Run {
  List.filled_by(3000, n => {
    le((1000.0 * (0.77 * F64(n)).sin()).round().to_int() else panic("a wave is finite"))
  })
}

test "a wave of eight frames to a cycle keeps its sign" {
  layout = layout_of(quick_wave())
  expect kinds(layout) == ["0-15: measured, signed"] and layout.byte_order() == :little_endian
  expect layout.fields[0].read([117, 253]) == -651
}

test "it's still signed if all but its lowest sign bit are stated" {
  expect kinds(stated_layout([value(11, 5)], quick_wave()))
    == ["0-10: measured, signed", "11-15: stated value, unsigned"]
}

test "a flag that shows a value's sign isn't joined to it" {
  layout = layout_of(current().map(c => le(c) + [u8(Int(c >= 0))]))
  expect kinds(layout) == ["0-15: measured, signed", "16: flag", "17-23: constant 0x0"]
  expect layout.byte_order() == :little_endian
  expect layout.fields[0].read([50, 0, 1]) == 50 and layout.fields[0].read([206, 255, 0]) == -50
  expect "{layout}".lines().has("bit 16 inverts bit 7")
}

test "nor is one that comes just before a big-endian value" {
  layout = layout_of(current().map(c => [u8(Int(c >= 0))] + le(c).reversed()))
  expect kinds(layout) == ["0: flag", "1-7: constant 0x0", "16-23 8-15: measured, signed"]
  expect layout.byte_order() == :big_endian
}

test "a code doesn't cut the top bit off a value that only just crosses 256" {
  code = each(0xffff, 0x8000)
  noise = draws()
  values = List.filled_by(3000, n => 230 + min(n % 1000, 1000 - n % 1000) / 10 + Int(noise[n] % 2))
  frames: Run = List.filled_by(3000, n => le(if n % 100 == 37 { code } else { values[n] }))
  field = layout_of(frames).fields[0]
  expect field.read(le(240)) == 240 and field.read(le(270)) == 270
}
