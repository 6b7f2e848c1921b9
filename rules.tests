// The misses of stated counters and checksums.
import ./bits { ByteOrder }
import ./layout { Layout }
import ./profile { Profile }
import ./tests/helpers/fields { checksum, counter, value }
import ./tests/helpers/layouts { kinds, stated_layout, stated_profile }
import ./tests/helpers/signals { pack, signal }
import ./tests/helpers/streams { bytes }

fn misses(profile: Profile) -> List<Size?> { profile.stated_fields().map(field => field.misses()) }

test "a stated counter keeps the bits that it hasn't reached" {
  frames: List<List<u8>> = List.filled_by(1000, n => [0x7e, u8.wrap(n), u8.wrap(n / 256)])
  expect kinds(stated_layout([counter(8, 16, 1, byte_order: :little_endian)], frames))
    == ["0-7: constant 0x7e", "8-23: stated counter, step 1 mod 65536"]
}

test "a counter that starts over early misses only with the wrong modulus" {
  frames = bytes(1000, n => n % 100)
  expect kinds(stated_layout([counter(0, 8, 1, 100)], frames))
    == ["0-7: stated counter, step 1 mod 100"]
  expect kinds(stated_layout([counter(0, 8, 1, 128)], frames))
    == ["0-7: stated counter, step 1 mod 128, missed 9"]
}

test "a break excuses a stated counter's step, and a refused frame changes nothing" {
  has_breaks = each(false, true)
  refused_at = each(0, 1, 50, 99, 100, 999)
  var profile = Profile.with_fields(1, [counter(0, 8, 1, 128)])
  for n in 0..1000 {
    if has_breaks and n % 100 == 0 { profile.mark_break() }
    if n == refused_at { expect profile.add([200, 200]) fails _ }
    profile.add([u8(n % 100)])
  }

  expect misses(profile) == [if has_breaks { 0 } else { 9 }]
}

test "a count that isn't below the modulus is one miss, even in a first frame" {
  stated = [counter(0, 8, 1, 100)]
  expect misses(stated_profile(1, stated, [[[100]], [[99]], [[255]]])) == [2]
  expect misses(stated_profile(1, stated, [[[99], [100]]])) == [1]
  expect misses(stated_profile(1, stated, [[[5], [200]]])) == [1]
}

test "a frame that misses is tallied, and the next is compared with it" {
  profile = stated_profile(1, [counter(0, 8, 1, 100)], [[[5], [205], [6], [9], [10]]])
  expect misses(profile) == [2]
  expect profile.frame_count == 5 and profile.bits[7].flips() == 2
}

test "a stated counter may count down" {
  expect kinds(stated_layout([counter(4, 4, -1, 15)], bytes(1000, n => 16 * (14 - n % 15))))
    == ["0-3: constant 0x0", "4-7: stated counter, step -1 mod 15"]
}

test "a 64-bit counter is followed through zero, by a step of any size" {
  order = each(ByteOrder.all)
  frames = pack(order, [signal(64, at => 500 - at)])
  low_bit = if order is :big_endian { 56 } else { 0 }
  step = each(i128(-1), (1 << 64) - 1)
  expect kinds(stated_layout([counter(low_bit, 64, step, byte_order: order)], frames))[0]
    .ends_with("stated counter, step {step} mod 18446744073709551616")
  expect misses(stated_profile(8, [counter(low_bit, 64, -step, byte_order: order)], [frames]))
    == [frames.size - 1]
}

test "a profile gives each field's misses, in the order in which they were stated" {
  stated = [counter(7, 1, 1), value(4, 3), counter(0, 4, 1)]
  expect misses(stated_profile(1, stated, [[[0x00], [0x11], [0x23]]])) == [2, 0, 1]
}

test "a CRC-16 is MODBUS's, in the stated byte order" {
  frame = concat(["123456789", [0x37, 0x4b]])
  expect kinds(stated_layout([checksum(72, 16, :crc16, (0, 8), :little_endian)], [frame])).last()
    == "72-87: stated crc16 of bytes 0-8"
  expect kinds(stated_layout([checksum(80, 16, :crc16, (0, 8), :big_endian)], [frame])).last()
    == "80-87 72-79: stated crc16 of bytes 0-8, missed 1"
}

test "an 8-bit sum wraps, and each frame that differs from it is a miss" {
  var frames: List<List<u8>> = List.filled_by(1000, n => [u8.wrap(n), 200, u8.wrap(n + 200)])
  stated = [checksum(16, 8, :sum, (0, 1))]
  expect kinds(stated_layout(stated, frames)).last() == "16-23: stated sum of bytes 0-1"
  expect frames[500][2] == 188
  frames[500][2] = 190
  expect kinds(stated_layout(stated, frames)).last() == "16-23: stated sum of bytes 0-1, missed 1"
}

test "an xor may take in a 16-bit sum" {
  stated = [checksum(40, 8, :xor, (0, 4)), checksum(32, 16, :sum, (0, 2), :big_endian)]
  expect kinds(stated_layout(stated, [[0xf0, 0xff, 0x13, 0x02, 0x02, 0x1c]]))[3..]
    == ["32-39 24-31: stated sum of bytes 0-2", "40-47: stated xor of bytes 0-4"]
}

// 300 times 0xff is 0x12ad4.
test "a 16-bit sum wraps, and leaves out the bytes on both sides of its range" {
  frame = concat([[0xd4, 0x2a, 7], List.filled(300, u8(0xff)), [7]])
  stated = [checksum(0, 16, :sum, (3, 302), :little_endian)]
  expect misses(stated_profile(304, stated, [[frame]])) == [0]
}

test "a checksum of one byte still prints a range" {
  expect kinds(stated_layout([checksum(0, 8, :xor, (1, 1))], [[9, 9]]))[0]
    == "0-7: stated xor of bytes 1-1"
}

test "a layout keeps the misses that it was proposed with, while its profile goes on" {
  var profile = stated_profile(1, [counter(0, 8, 1, 100)], [[[100]]])
  layout = Layout.propose(profile)
  profile.add([100])
  expect layout.fields[0].misses() == 1 and misses(profile) == [2]
}
