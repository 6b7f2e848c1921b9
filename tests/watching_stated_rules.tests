// What a monitor makes of stated counters and checksums.
import ../monitor { Monitor }
import ./helpers/fields { checksum, counter }
import ./helpers/layouts { printed, reports, stated_layout }
import ./helpers/streams { bytes }

fn counted_frame(n: Int) -> List<u8> { [0x7e, u8.wrap(n), u8.wrap(n / 256)] }

test "a stated counter is followed past where it had reached, and through its wrap" {
  stated = [counter(8, 16, 1, byte_order: :little_endian)]
  var monitor = Monitor.new(stated_layout(stated, List.filled_by(1000, n => counted_frame(n))))
  for n in 1000..70_000 { expect monitor.check(counted_frame(n)) == [] }
  expect printed(monitor.check(counted_frame(69_999))) == ["bits 8-23 step by 1 mod 65536"]
}

test "a break excuses a stated counter's step but not its modulus, and a refused frame neither" {
  refused_at = each(0..7)
  var monitor = Monitor.new(stated_layout([counter(0, 8, 1, 100)], bytes(1000, n => n % 100)))
  var found = List<List<Text>>()
  for at, count in [u8(98), 99, 0, 2, 50, 100] {
    if at >= 4 { monitor.mark_break() }
    if at == refused_at { expect monitor.check([1, 1]) fails _ }
    found.push(printed(monitor.check([count])))
  }

  rule = "bits 0-7 step by 1 mod 100"
  expect found == [[], [], [], [rule], [], [rule]]
}

test "a stated counter with misses has no pattern, so its bit that toggles gets one" {
  layout = stated_layout([counter(0, 8, 1, 128)], bytes(1000, n => n % 100))
  expect printed(layout.patterns) == ["bit 0 toggles"]
}

test "a stated counter that counts down is reported at its modulus" {
  layout = stated_layout([counter(4, 4, -1, 15)], bytes(1000, n => 16 * (14 - n % 15)))
  expect reports(layout, [[0x00], [0xe0], [0xf0]]) == [[], [], ["bits 4-7 step by -1 mod 15"]]
}

test "a stated counter is a pattern though no step was seen, and forgetting it adds no toggle" {
  stated = [counter(0, 8, 1)]
  expect reports(stated_layout(stated, [[5]]), [[5], [5]]) == [[], ["bits 0-7 step by 1 mod 256"]]

  var monitor = Monitor.new(stated_layout(stated, bytes(1000, n => n % 256)))
  monitor.forget(monitor.patterns[0])
  expect monitor.patterns == []
}

test "a CRC is a pattern after one frame" {
  var frame = concat(["123456789", [0x37, 0x4b]])
  layout = stated_layout([checksum(72, 16, :crc16, (0, 8), :little_endian)], [frame])
  frame[0] = 0x30
  expect reports(layout, [frame]) == [["bit 0 is 1", "bits 72-87 are the crc16 of bytes 0-8"]]
}

test "a sum is checked only if it never missed, and its bit that toggles either way" {
  var frames: List<List<u8>> = List.filled_by(1000, n => [u8.wrap(n), 200, u8.wrap(n + 200)])
  stated = [checksum(16, 8, :sum, (0, 1))]
  later: List<List<u8>> = [[5, 200, 205], [6, 200, 207]]
  layout = stated_layout(stated, frames)
  expect layout.mirrors.any(mirror => "{mirror}" == "bit 16 copies bit 0")
  expect reports(layout, later) == [[], ["bit 16 toggles", "bits 16-23 are the sum of bytes 0-1"]]

  frames[500][2] = 190
  expect reports(stated_layout(stated, frames), later) == [[], ["bit 16 toggles"]]
}

test "stated rules are reported in the order of the layout's fields, and can be forgotten" {
  stated = [checksum(40, 8, :xor, (0, 4)), checksum(32, 16, :sum, (0, 2), :big_endian)]
  var monitor = Monitor.new(stated_layout(stated, [[0xf0, 0xff, 0x13, 0x02, 0x02, 0x1c]]))
  frame: List<u8> = [0xf0, 0xff, 0x13, 0x02, 0x03, 0x1c]
  broken = monitor.check(frame)
  expect printed(broken)
    == ["bits 32-39 24-31 are the sum of bytes 0-2", "bits 40-47 are the xor of bytes 0-4"]
  monitor.forget(broken[0])
  expect monitor.check(frame) == [broken[1]]
}
