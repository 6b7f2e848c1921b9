// The misses of stated counters and checksums.
import ./bits { ByteOrder }
import ./profile { Profile }
import ./signals { pack, signal }
import ./stating { bytes, counter, kinds, stated_layout, stated_profile, value }

fn misses(profile: Profile) -> List<Size?> { profile.stated_fields().map(field => field.misses()) }

test "a stated counter keeps the bits that it hasn't reached" {
  frames: List<List<u8>> = List.filled_by(1000, n => [0x7e, u8.wrap(n), u8.wrap(n / 256)])
  expect kinds(stated_layout([counter(8, 16, 1, byte_order: :little_endian)], frames))
    == ["0-7: constant 0x7e", "8-23: stated counter, step 1 mod 65536"]
}

test "a counter that starts over early misses only with the wrong modulus" {
  frames = bytes(1000, n => n % 100)
  expect kinds(stated_layout([counter(0, 8, 1, 100)], frames))
    == ["0-7: stated counter, step 1 mod 100"]
  expect kinds(stated_layout([counter(0, 8, 1, 128)], frames))
    == ["0-7: stated counter, step 1 mod 128, missed 9"]
}

test "a break excuses a stated counter's step, and a refused frame changes nothing" {
  has_breaks = each(false, true)
  refused_at = each(0, 1, 50, 99, 100, 999)
  var profile = Profile.with_fields(1, [counter(0, 8, 1, 128)])
  for n in 0..1000 {
    if has_breaks and n % 100 == 0 { profile.mark_break() }
    if n == refused_at { expect profile.add([200, 200]) fails _ }
    profile.add([u8(n % 100)])
  }

  expect misses(profile) == [if has_breaks { 0 } else { 9 }]
}

test "a count that isn't below the modulus is one miss, even in a first frame" {
  stated = [counter(0, 8, 1, 100)]
  expect misses(stated_profile(1, stated, [[[100]], [[99]], [[255]]])) == [2]
  expect misses(stated_profile(1, stated, [[[99], [100]]])) == [1]
  expect misses(stated_profile(1, stated, [[[5], [200]]])) == [1]
}

test "a frame that misses is tallied, and the next is compared with it" {
  profile = stated_profile(1, [counter(0, 8, 1, 100)], [[[5], [205], [6], [9], [10]]])
  expect misses(profile) == [2]
  expect profile.frame_count == 5 and profile.bits[7].flips() == 2
}

test "a stated counter may count down" {
  expect kinds(stated_layout([counter(4, 4, -1, 15)], bytes(1000, n => 16 * (14 - n % 15))))
    == ["0-3: constant 0x0", "4-7: stated counter, step -1 mod 15"]
}

test "a 64-bit counter is followed through zero, by a step of any size" {
  order = each(ByteOrder.all)
  frames = pack(order, [signal(64, at => 500 - at)])
  low_bit = if order is :big_endian { 56 } else { 0 }
  step = each(i128(-1), (1 << 64) - 1)
  expect kinds(stated_layout([counter(low_bit, 64, step, byte_order: order)], frames))[0]
    .ends_with("stated counter, step {step} mod 18446744073709551616")
  expect misses(stated_profile(8, [counter(low_bit, 64, -step, byte_order: order)], [frames]))
    == [frames.size - 1]
}

test "a profile gives each field's misses, in the order in which they were stated" {
  stated = [counter(7, 1, 1), value(4, 3), counter(0, 4, 1)]
  expect misses(stated_profile(1, stated, [[[0x00], [0x11], [0x23]]])) == [2, 0, 1]
}
