// Bits that flip in every step, as a heartbeat does.
import ../bits { ByteOrder }
import ../layout { Layout }
import ../monitor { Monitor }
import ./helpers/fields { within_byte }
import ./helpers/layouts { layout_of, printed, profile_runs, reports }
import ./helpers/signals { fixed, pack, signal }
import ./helpers/streams { Run, runs_of, short_stream, short_stream_count, toggling_bits }

fn heartbeat_layout() -> Layout { layout_of(List.filled_by(1000, n => [0xa5, u8(n % 2)])) }

fn byte_layout(value_at: fn(Int) -> Int) -> Layout {
  layout_of(List.filled_by(1000, n => [u8(value_at(n))]))
}

fn printed_toggles(layout: Layout) -> List<Text> {
  printed(layout.patterns).filter(text => text.ends_with("toggles"))
}

test "a heartbeat is reported in each frame where it has stopped" {
  expect reports(heartbeat_layout(), [[0xa5, 0], [0xa5, 1], [0xa5, 1], [0xa5, 1], [0xa5, 0]])
    == [[], [], ["bit 8 toggles"], ["bit 8 toggles"], []]
}

test "a heartbeat is still a flag, and has a line in the printed layout" {
  expect "{heartbeat_layout()}" == """
    bits  width  order  kind
    0-7   8      -      constant 0xa5
    8     1      -      flag
    9-15  7      -      constant 0x0
    bit 8 toggles
    """
}

test "a heartbeat is excused by a break or by being forgotten, but not by a refused frame" {
  var monitor = Monitor.new(heartbeat_layout())
  expect monitor.check([0xa5, 0]) == []
  monitor.mark_break()
  expect monitor.check([0xa5, 0]) == []
  expect monitor.check([0xa5, 1]) == []
  expect monitor.check([0xa5]) fails _
  broken = monitor.check([0xa5, 1])
  expect printed(broken) == ["bit 8 toggles"]
  monitor.forget(broken[0])
  expect monitor.check([0xa5, 1]) == []
}

test "a bit toggles if it flipped in every step, and there was a step" {
  before: List<List<u8>> = [[0], [1], [0], [1]]
  after: List<List<u8>> = [[1], [0], [1], [0]]
  expect printed_toggles(Layout.propose(profile_runs(1, [before, after]))) == ["bit 0 toggles"]
  expect printed_toggles(layout_of(before + after)) == []
  lone_frames = profile_runs(1, (before + after).map(frame => [frame]))
  expect printed_toggles(Layout.propose(lone_frames)) == []
}

test "a counter's step covers its bit that toggles" {
  layout = byte_layout(n => n % 256)
  expect printed_toggles(layout) == []
  expect reports(layout, [[5], [5]]) == [[], ["bits 0-7 step by 1"]]
}

test "an uneven counter is watched by its bit that toggles" {
  layout = byte_layout(n => n % 100)
  expect layout.fields[0] == within_byte(0, 7, :counter(:uneven))
  expect reports(layout, [[5], [5], [40]]) == [[], ["bit 0 toggles"], []]
}

test "toggling bits are reported last, and each of two that mirror one another has its own" {
  layout = byte_layout(n => if n % 2 == 0 { 0x01 } else { 0x04 })
  expect reports(layout, [[0x01], [0x01], [0x85]]) == [
    [],
    ["bit 0 toggles", "bit 2 toggles"],
    ["bit 7 is 0", "bit 2 inverts bit 0", "bit 0 toggles"],
  ]
}

test "a step covers only its counter's own bits, in either order" {
  order = each(ByteOrder.all)
  expected: List<Text> = match order {
    :little_endian => ["bits 4-15 step by 1", "bit 0 toggles", "bit 23 toggles"]
    :big_endian => ["bits 8-15 0-3 step by 1", "bit 7 toggles", "bit 16 toggles"]
  }

  beat = signal(1, at => at % 2)
  frames = pack(order, [beat, fixed(3, 0), signal(12, at => at + 1000), fixed(7, 0), beat])
  expect reports(layout_of(frames), [frames[0], frames[0]]) == [[], expected]
}

// Replays each step with one bit stuck, and everything else as it should be.
fn expect_stuck_bits_reported(size: Int, runs: [Run]) {
  bits = toggling_bits(size, runs)
  if bits.is_empty() { return }
  layout = Layout.propose(profile_runs(size, runs))
  for bit in bits {
    for run in runs {
      for at in 1..run.size {
        var stuck = copy run[at]
        stuck[bit / 8] ^= 1 << (bit % 8)
        expect not reports(layout, [run[at - 1], stuck])[1].is_empty()
      }
    }
  }
}

test "any bit that had always flipped is reported when it sticks" (arrays: List<List<[u8; 3]>>) {
  expect_stuck_bits_reported(3, runs_of(arrays))
}

// Short streams put such a bit in fields of every kind, and at the top of counters.
test "a bit that sticks is reported in any stream of five three-bit frames" {
  set_time_limit(120s)
  for number in 0..short_stream_count {
    frames = short_stream(number)
    expect_stuck_bits_reported(1, [frames])
    expect_stuck_bits_reported(1, [copy frames[..2], copy frames[2..]])
  }
}
